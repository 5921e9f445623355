// Lemmas for the claim in printed_numbers.stet, that one pass over a text finds its numbers.
part of printed_numbers

proof fn start_has_first_chars(text: Str, start: Str) {
  require text.starts_with(start)
  claim start.char_list().size == start.char_count() and text.char_list().size == text.char_count()
  claim every at, char in start.char_list() { text.char_list().get(at) == char }
}

// Whether the characters before `end` finish with a digit and a tail, or the start of one.
spec fn has_tail_up_to(chars: [Char], end: Int) -> Bool {
  any middle in 1..end { is_tail(chars, middle, end) and chars[middle - 1].is_digit() }
}

proof fn tail_goes_on(chars: [Char], at: Int) {
  require 0 < at < chars.size
  claim has_tail_up_to(chars, at + 1)
    == (is_unit_char(chars[at])
      and (chars[at - 1].is_digit() or is_bridge(chars, at - 1) or has_tail_up_to(chars, at)))
}

// What printed_number_splits tests at each cut.
spec fn looks_split(chars: [Char], cut: Int) -> Bool {
  0 < cut < chars.size
    and (has_tail_up_to(chars, cut + 1)
      or is_bridge(chars, cut)
      or ((chars[cut - 1].is_digit() or is_bridge(chars, cut - 1)) and chars[cut].is_digit()))
}

proof fn number_is_split(chars: [Char], start: Int, middle: Int, end: Int, cut: Int) {
  require start < cut < end
  require is_figures(chars, start, middle), middle == end or is_tail(chars, middle, end)
  claim splits_printed_number(chars, cut)
}

proof fn split_is_seen_nearby(chars: [Char], cut: Int) {
  require 0 < cut < chars.size
  claim splits_printed_number(chars, cut) == looks_split(chars, cut)

  // Each way of looking split shows a number that is.
  prove every middle in 1..cut + 1 {
    if is_tail(chars, middle, cut + 1) and chars[middle - 1].is_digit() {
      splits_printed_number(chars, cut)
    }
  } by {
    number_is_split(chars, middle - 1, middle, cut + 1, cut)
  }

  if is_bridge(chars, cut) {
    figures_end = if chars[cut + 1].is_digit() { cut + 2 } else { cut }
    number_is_split(chars, cut - 1, figures_end, cut + 2, cut)
  } else if chars[cut].is_digit() and is_bridge(chars, cut - 1) {
    number_is_split(chars, cut - 2, cut + 1, cut + 1, cut)
  }
}
