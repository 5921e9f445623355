// Lemmas about strings of digits, for the claims in amounts.stet.
part of amounts

proof fn join_first(first: [u8], others: [[u8]]) {
  claim ([first] + others).join("") == first + others.join("")

  if others.size > 0 { join_first(first, others[..others.size - 1]) }
}

proof fn separators_are_dropped(text: [u8], separator: [u8]) {
  require separator.size > 0, digits_in(separator).is_empty()
  require every group in text.text_parts(separator) { only_digits(group) }
  decreases text.size
  claim text.text_parts(separator).join("") == digits_in(text)

  at = first_split_index(text, separator, 0)
  if at < 0 {
    prove text.text_parts(separator) == [text]
    prove only_digits(text)
    return
  }

  (group, rest) = (text[..at], text[at + separator.size..])
  prove text == group + separator + rest
  prove text.text_parts(separator) == [group] + rest.text_parts(separator)
  prove only_digits(group)
  prove digits_in(text) == group + digits_in(rest)
  separators_are_dropped(rest, separator)
  join_first(group, rest.text_parts(separator))
}
