// What counts as one number in a message, whichever slots or text it came from.
import ./units { is_unit_char }

// Whether these are digits, taking in any single character between two of them, as in 5,000.50.
spec fn is_figures(chars: [Char], start: Int, end: Int) -> Bool {
  0 <= start < end <= chars.size
    and chars[start].is_digit()
    and chars[end - 1].is_digit()
    and every at in start + 1..end { chars[at - 1].is_digit() or chars[at].is_digit() }
}

// Whether these are letters, currency signs and %, perhaps after one space that groups thousands.
spec fn is_word(chars: [Char], start: Int, end: Int) -> Bool {
  0 <= start < end <= chars.size
    and (is_unit_char(chars[start])
      or (chars[start] is ' ' | '\u{a0}' | '\u{202f}' and start + 1 < end))
    and every at in start + 1..end { is_unit_char(chars[at]) }
}

// A number is its figures, and any word that follows them.
spec fn is_number(chars: [Char], start: Int, end: Int) -> Bool {
  is_figures(chars, start, end) or any middle in start..end {
    is_figures(chars, start, middle) and is_word(chars, middle, end)
  }
}

// Whether a text that's cut after this many characters has some of a number, and not all of it.
pub spec fn splits_number(chars: [Char], cut: Int) -> Bool {
  any start in 0..cut {
    any end in cut + 1..=chars.size { is_number(chars, start, end) }
  }
}
