// Lemmas for the claims in amounts/reading.stet, that a number and its unit are told apart.
part of amounts

spec fn is_unsigned_number(text: [u8]) -> Bool {
  not text.has('-') and unit_chars_in(text).is_empty()
}

spec fn is_gap(text: [u8]) -> Bool {
  text.is_empty() or text == " " or text == "\u{a0}" or text == "\u{202f}"
}

// Whether the text has no digit, point or minus, and so adds nothing to a number.
spec fn has_no_figures(text: [u8]) -> Bool {
  every byte in text { byte is not '0'..='9' | '.' | '-' }
}

spec fn has_same_number(a: [u8], b: [u8]) -> Bool {
  a.has('-') == b.has('-')
    and whole_digits(a) == whole_digits(b)
    and fraction_digits(a) == fraction_digits(b)
}

spec fn is_cut_into(written: [u8], plain: [u8], unit: [u8]) -> Bool {
  has_same_number(written, plain)
    and if unit_chars_in(plain).is_empty() { unit_chars_in(written) == utf8_chars(unit) }
}

proof fn separators_are_dropped(text: [u8], separator: [u8]) {
  require separator.size > 0, digits_in(separator).is_empty()
  require every group in text.text_parts(separator) { only_digits(group) }
  decreases text.size
  claim text.text_parts(separator).join("") == digits_in(text)

  at = first_split_index(text, separator, 0)
  if at < 0 { return }

  (group, rest) = (text[..at], text[at + separator.size..])
  prove text == group + separator + rest
  prove only_digits(group)
  prove digits_in(text) == group + digits_in(rest)
  separators_are_dropped(rest, separator)
}

proof fn digits_are_unsigned(text: [u8]) {
  decreases text.size
  claim if only_digits(text) { is_unsigned_number(text) }

  if text.is_empty() or not only_digits(text) { return }
  digits_are_unsigned(text[1..])
}

proof fn separator_is_no_unit(text: [u8]) {
  require is_gap(text) or text == ","
  claim is_utf8(text) and has_no_figures(text) and unit_chars_in(text).is_empty()

  prove not is_unit_code(' ') and not is_unit_code(',')
  prove not is_unit_code(0xa0) and not is_unit_code(0x202f)
}

proof fn groups_are_unsigned(text: [u8], separator: [u8]) {
  require separator.size > 0, is_gap(separator) or separator == ","
  require every group in text.text_parts(separator) { only_digits(group) }
  decreases text.size
  claim is_unsigned_number(text)

  at = first_split_index(text, separator, 0)
  if at < 0 { return }

  (group, rest) = (text[..at], text[at + separator.size..])
  prove text == group + (separator + rest)
  prove only_digits(group)
  digits_are_unsigned(group)
  separator_is_no_unit(separator)
  groups_are_unsigned(rest, separator)
}

proof fn sign_and_point_are_no_unit(written: Str, unsigned: Str) {
  require written == unsigned
    or written.bytes == ['-'] + unsigned.bytes
    or written.bytes == ['+'] + unsigned.bytes
  require is_unsigned_number(unsigned.cut('.').0), is_unsigned_number(unsigned.cut('.').1 else "")
  claim unit_chars_in(written).is_empty() and not unsigned.has('-')

  if unsigned.bytes.find('.') is some(at) { utf8_chars_around(unsigned, at, is_unit_code) }
  if written != unsigned { utf8_chars_around(written, 0, is_unit_code) }
}

proof fn ascii_byte_is_a_char(text: [u8], at: Int) {
  require is_utf8(text), 0 <= at < text.size, text[at] < 128
  claim utf8_chars(text).has(Int(text[at]))

  utf8_chars_cut(text, at)
}

proof fn unit_has_no_figures(unit: Str) {
  require is_unit(unit)
  claim has_no_figures(unit) and unit_chars_in(unit) == utf8_chars(unit)

  prove every char in unit.char_list() { is_unit_char(char) }
  prove every at in 0..unit.size { unit[at] is not '0'..='9' | '.' | '-' } by {
    if unit[at] < 128 { ascii_byte_is_a_char(unit, at) }
  }
}

proof fn number_skips(before: [u8], skipped: [u8], after: [u8]) {
  require has_no_figures(skipped)
  claim has_same_number(before + skipped + after, before + after)

  (written, plain) = (before + skipped + after, before + after)
  if before.find('.') is some(at) {
    prove written.cut('.') == (before[..at], some(before[at + 1..] + skipped + after))
    prove plain.cut('.') == (before[..at], some(before[at + 1..] + after))
  } else if after.find('.') is some(at) {
    prove written.cut('.') == (before + skipped + after[..at], some(after[at + 1..]))
    prove plain.cut('.') == (before + after[..at], some(after[at + 1..]))
  }
}

// `spaced` is the unit with any space on one side of it.
proof fn unit_is_cut_out(before: Str, spaced: Str, after: Str, unit: Str) {
  require (spaced.ends_with(unit) and is_gap(spaced.bytes[..spaced.size - unit.size]))
    or (spaced.starts_with(unit) and is_gap(spaced.bytes[unit.size..]))
  claim if is_unit(unit) {
    is_cut_into(before.bytes + spaced.bytes + after.bytes, before.bytes + after.bytes, unit)
  }

  if not is_unit(unit) { return }
  unit_has_no_figures(unit)
  if spaced.starts_with(unit) and is_gap(spaced.bytes[unit.size..]) {
    gap = spaced.bytes[unit.size..]
    prove spaced.bytes == unit.bytes + gap
    separator_is_no_unit(gap)
  } else {
    gap = spaced.bytes[..spaced.size - unit.size]
    separator_is_no_unit(gap)
    utf8_chars_join(gap, unit)
  }

  // With or without its space, the unit adds its own characters and nothing to the number.
  prove has_no_figures(spaced) and unit_chars_in(spaced) == utf8_chars(unit)
  number_skips(before, spaced, after)
  utf8_chars_join(before, after)
  utf8_chars_join(spaced, after)
  utf8_chars_join(before, spaced.bytes + after.bytes)
}
