// Lemmas about strings of digits, for the claims in amounts.stet.
part of amounts

proof fn join_first(first: [u8], others: [[u8]]) {
  claim ([first] + others).join("") == first + others.join("")

  if others.size > 0 { join_first(first, others[..others.size - 1]) }
}

proof fn separators_are_dropped(text: [u8], separator: [u8]) {
  require separator.size > 0, digits_in(separator).is_empty()
  require every group in text.text_parts(separator) { only_digits(group) }
  decreases text.size
  claim text.text_parts(separator).join("") == digits_in(text)

  at = first_split_index(text, separator, 0)
  if at < 0 {
    prove text.text_parts(separator) == [text]
    prove only_digits(text)
    return
  }

  (group, rest) = (text[..at], text[at + separator.size..])
  prove text == group + separator + rest
  prove text.text_parts(separator) == [group] + rest.text_parts(separator)
  prove only_digits(group)
  prove digits_in(text) == group + digits_in(rest)
  separators_are_dropped(rest, separator)
  join_first(group, rest.text_parts(separator))
}

proof fn zeros_are_zero(digits: [u8]) {
  require only_digits(digits)
  claim (value(digits) == 0) == only_zeros(digits)

  if digits.size > 0 { zeros_are_zero(digits[..digits.size - 1]) }
}

proof fn zero_prefix_adds_nothing(digits: [u8], start: Int) {
  require 0 <= start <= digits.size, only_zeros(digits[..start])
  claim value(digits[start..]) == value(digits)

  if start < digits.size {
    zero_prefix_adds_nothing(digits[..digits.size - 1], start)
  } else {
    zeros_are_zero(digits)
  }
}

proof fn leading_zeros_add_nothing(digits: [u8]) {
  claim value(digits.trim_start_chars("0")) == value(digits)

  zero_prefix_adds_nothing(digits, digits.skip(0, "0"))
}

// `at` is the last digit that isn't 0. Each silent group of 000 raises the scale.
proof fn last_word_by_place(digits: [u8], at: Int, scale: Int) {
  require only_digits(digits), 0 <= at < digits.size, digits[at] != '0'
  require only_zeros(digits[at + 1..]), scale >= 0, scale % 3 == 0
  decreases digits.size

  spec zeros = scale + digits.size - 1 - at
  claim value(digits) > 0
  claim say_scaled(value(digits), scale).last() == Said {
    digit: if zeros < 2 { digits[at] - '0' } else { 1 },
    zeros: if zeros < 3 { zeros } else { zeros - zeros % 3 },
  }

  size = digits.size
  if size - at > 3 {
    prove value(digits) == 10 * value(digits[..size - 1])
    prove value(digits[..size - 1]) == 10 * value(digits[..size - 2])
    prove value(digits[..size - 2]) == 10 * value(digits[..size - 3])
    last_word_by_place(digits[..size - 3], at, scale + 3)
    prove say_scaled(value(digits), scale) == say_scaled(value(digits[..size - 3]), scale + 3)
    return
  }

  leading = value(digits[..at + 1])
  prove leading == 10 * value(digits[..at]) + digits[at] - '0'
  prove leading % 10 == digits[at] - '0'
  if size - at == 1 {
    prove value(digits) == leading
    prove value(digits) % 1000 % 10 == digits[at] - '0'
  } else if size - at == 2 {
    prove value(digits) == 10 * leading
    prove value(digits) % 1000 % 10 == 0
    prove value(digits) % 1000 / 10 % 10 == digits[at] - '0'
  } else {
    prove value(digits[..size - 1]) == 10 * leading
    prove value(digits) == 100 * leading
    prove value(digits) % 1000 == 100 * (digits[at] - '0')
  }
}
