// The lemma for the claims in amounts/last_word.stet.
part of amounts

// `at` is the last digit that isn't 0. Each silent group of 000 raises the scale.
proof fn last_word_by_place(digits: [u8], at: Int, scale: Int) {
  require only_digits(digits), 0 <= at < digits.size, digits[at] != '0'
  require only_zeros(digits[at + 1..]), scale >= 0, scale % 3 == 0
  decreases digits.size

  spec zeros = scale + digits.size - 1 - at
  claim value(digits) > 0
  claim say_scaled(value(digits), scale).last() == Said {
    digit: if zeros < 2 { digits[at] - '0' } else { 1 },
    zeros: if zeros < 3 { zeros } else { zeros - zeros % 3 },
  }

  size = digits.size
  if size - at > 3 {
    prove value(digits[..size - 1]) == 10 * value(digits[..size - 2])
    last_word_by_place(digits[..size - 3], at, scale + 3)
    return
  }

  leading = value(digits[..at + 1])
  prove leading == 10 * value(digits[..at]) + digits[at] - '0'

  // The digit is in the last group, as its ones, its tens or its hundreds.
  if size - at == 2 { prove value(digits) == 10 * leading }
  if size - at == 3 {
    prove value(digits[..size - 1]) == 10 * leading
    prove value(digits) == 100 * leading
  }
}
