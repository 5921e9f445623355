// Lemmas about zeros, for both finding the last word and ordering.
part of amounts

proof fn zeros_are_zero(digits: [u8]) {
  require only_digits(digits)
  claim (value(digits) == 0) == only_zeros(digits)

  if digits.size > 0 { zeros_are_zero(digits[..digits.size - 1]) }
}

proof fn leading_zeros_add_nothing(digits: [u8]) {
  claim value(digits.trim_start_chars("0")) == value(digits)
}
