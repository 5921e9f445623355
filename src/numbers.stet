// What counts as one number in a message, whichever slots or text it came from.
part proofs/numbers

import ./amounts { space_chars }
import ./units { is_unit_char }

// Whether these are digits, taking in any single character between two of them, as in 5,000.50.
spec fn is_figures(chars: [Char], start: Int, end: Int) -> Bool {
  0 <= start < end <= chars.size
    and chars[start].is_digit()
    and chars[end - 1].is_digit()
    and every at in start + 1..end { chars[at - 1].is_digit() or chars[at].is_digit() }
}

// Whether these are letters, currency signs and %, perhaps after one space that groups thousands.
spec fn is_word(chars: [Char], start: Int, end: Int) -> Bool {
  0 <= start < end <= chars.size
    and (is_unit_char(chars[start])
      or (chars[start] is ' ' | '\u{a0}' | '\u{202f}' and start + 1 < end))
    and every at in start + 1..end { is_unit_char(chars[at]) }
}

// A number is its figures, and any word that follows them.
spec fn is_number(chars: [Char], start: Int, end: Int) -> Bool {
  is_figures(chars, start, end) or any middle in start..end {
    is_figures(chars, start, middle) and is_word(chars, middle, end)
  }
}

// Whether a text that's cut after this many characters has some of a number, and not all of it.
pub spec fn splits_number(chars: [Char], cut: Int) -> Bool {
  any start in 0..cut {
    any end in cut + 1..=chars.size { is_number(chars, start, end) }
  }
}

// Whether a number goes on from the digit before this character, across it, to the one after it.
fn is_bridge(chars: [Char], at: Int) -> Bool {
  0 < at < chars.size - 1
    and chars[at - 1].is_digit()
    and (chars[at + 1].is_digit() or (space_chars.has(chars[at]) and is_unit_char(chars[at + 1])))
}

// Says for each cut, from 0 to `last` characters, whether it would split a number.
pub fn number_splits(text: Str, last: Int) -> List<Bool> {
  proved require 0 <= last < text.char_count()
  claim result.size == last + 1
  claim every cut, is_split in result { is_split == splits_number(text.char_list(), cut) }

  // The two characters after a cut are enough to show whether a number goes on.
  chars = text.first_chars(last + 2).char_list()
  spec whole = text.char_list()
  proof start_has_first_chars(text, text.first_chars(last + 2))
  var splits: List<Bool> = [false], is_in_word = false
  for at in 1..last + 1 {
    invariant splits.size == at and is_in_word == has_word_up_to(whole, at)

    prove is_bridge(chars, at) == is_bridge(whole, at)
    proof word_goes_on(whole, at)
    proof split_is_seen_nearby(whole, at)
    follows_figures = chars[at - 1].is_digit() or is_bridge(chars, at - 1)
    is_in_word = (follows_figures or is_in_word) and is_unit_char(chars[at])
    splits.push(is_in_word or is_bridge(chars, at) or (follows_figures and chars[at].is_digit()))
  }

  splits
}
