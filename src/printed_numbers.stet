// What a reader takes for one number in a filled message, whichever slots or text it came from.
// That's wider than an amount: 2027-01-28 is one printed number, and so is "5 сая".
part proofs/printed_numbers

import ./amounts { spaces }
import ./units { is_unit_char }

// Whether these are digits, taking in any single character between two of them, as in 5,000.50.
spec fn is_figures(chars: [Char], start: Int, end: Int) -> Bool {
  0 <= start < end <= chars.size
    and chars[start].is_digit()
    and chars[end - 1].is_digit()
    and every at in start + 1..end { chars[at - 1].is_digit() or chars[at].is_digit() }
}

// Whether these could be a number's tail: letters, currency signs and %, perhaps after one space.
spec fn is_tail(chars: [Char], start: Int, end: Int) -> Bool {
  0 <= start < end <= chars.size
    and (is_unit_char(chars[start])
      or (chars[start] is ' ' | '\u{a0}' | '\u{202f}' and start + 1 < end))
    and every at in start + 1..end { is_unit_char(chars[at]) }
}

// A printed number is its figures, and any tail that follows them.
spec fn is_printed_number(chars: [Char], start: Int, end: Int) -> Bool {
  is_figures(chars, start, end) or any middle in start..end {
    is_figures(chars, start, middle) and is_tail(chars, middle, end)
  }
}

// Whether a text that's cut after this many characters has some of a number, and not all of it.
pub spec fn splits_printed_number(chars: [Char], cut: Int) -> Bool {
  any start in 0..cut {
    any end in cut + 1..=chars.size { is_printed_number(chars, start, end) }
  }
}

// Whether a number goes on from the digit before this character, across it, to the one after it.
fn is_bridge(chars: [Char], at: Int) -> Bool {
  0 < at < chars.size - 1
    and chars[at - 1].is_digit()
    and (chars[at + 1].is_digit() or (spaces.has(chars[at]) and is_unit_char(chars[at + 1])))
}

// Says for each cut, from 0 to `last` characters, whether it would split a number.
pub fn printed_number_splits(text: Str, last: Int) -> List<Bool> {
  proved require 0 <= last < text.char_count()
  claim result.size == last + 1
  claim every cut, is_split in result { is_split == splits_printed_number(text.char_list(), cut) }

  // The two characters after a cut are enough to show whether a number goes on.
  chars = text.first_chars(last + 2).char_list()
  spec whole = text.char_list()
  proof start_has_first_chars(text, text.first_chars(last + 2))
  var splits: List<Bool> = [false], is_in_tail = false
  for at in 1..last + 1 {
    invariant splits.size == at and is_in_tail == has_tail_up_to(whole, at)

    prove is_bridge(chars, at) == is_bridge(whole, at)
    proof tail_goes_on(whole, at)
    proof split_is_seen_nearby(whole, at)
    follows_figures = chars[at - 1].is_digit() or is_bridge(chars, at - 1)
    is_in_tail = (follows_figures or is_in_tail) and is_unit_char(chars[at])
    splits.push(is_in_tail or is_bridge(chars, at) or (follows_figures and chars[at].is_digit()))
  }

  splits
}
