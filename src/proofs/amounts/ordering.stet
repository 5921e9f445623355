// Lemmas for the claims in amounts/ordering.stet, that digits sort as their values do.
part of amounts

spec fn ten_to(places: Int) -> Int { Int(10).power(places) }

proof fn value_of_join(high: [u8], low: [u8]) {
  claim value(high + low) == value(high) * ten_to(low.size) + value(low)

  if low.size > 0 { value_of_join(high, low[..low.size - 1]) }
}

proof fn value_is_bounded(digits: [u8]) {
  require only_digits(digits)
  claim value(digits) < ten_to(digits.size)
  claim if digits.size > 0 and digits[0] != '0' { ten_to(digits.size - 1) <= value(digits) }

  if digits.size > 0 { value_is_bounded(digits[..digits.size - 1]) }
}

// A number with a fraction, as its digits over a power of ten.
spec data Ratio { top: Int, bottom: Int }

spec fn ratio(whole: [u8], fraction: [u8]) -> Ratio {
  Ratio { top: value(whole + fraction), bottom: ten_to(fraction.size) }
}

spec fn Ratio.is_below(self, other: Ratio) -> Bool { @top * other.bottom < other.top * @bottom }
spec fn Ratio.equals(self, other: Ratio) -> Bool { @top * other.bottom == other.top * @bottom }

spec fn Amount.decimals(self) -> [u8] { @number.fraction.trim_end_chars("0") }
spec fn Amount.as_sorted(self) -> Ratio { ratio(@number.whole, @decimals()) }

spec fn Amount.as_written(self) -> Ratio {
  ratio(whole_digits(@written), fraction_digits(@written))
}

proof fn same_ratios_same_order(a: Ratio, same_a: Ratio, b: Ratio, same_b: Ratio) {
  require a.bottom > 0, same_a.bottom > 0, b.bottom > 0, same_b.bottom > 0
  require a.equals(same_a), b.equals(same_b)
  claim a.is_below(b) == same_a.is_below(same_b)

  // The two differences have the same sign, since the denominators are positive.
  gap = b.top * a.bottom - a.top * b.bottom
  same_gap = same_b.top * same_a.bottom - same_a.top * same_b.bottom
  prove gap * (same_a.bottom * same_b.bottom) == same_gap * (a.bottom * b.bottom)
}

proof fn Amount.keeps_its_value(self) {
  claim @as_written().equals(@as_sorted())
  claim only_digits(@decimals()) and not @decimals().ends_with("0")

  (whole, fraction, kept) = (whole_digits(@written), fraction_digits(@written), @decimals())
  dropped = fraction[kept.size..]
  prove fraction == kept + dropped and only_zeros(dropped)
  zeros_are_zero(dropped)
  leading_zeros_add_nothing(whole)
  value_of_join(whole, kept)
  value_of_join(whole + kept, dropped)
  prove whole + fraction == whole + kept + dropped
  power_of_sum(10, kept.size, dropped.size)
}

// Fractions with no trailing zeros sort as text does.
proof fn fractions_sort_as_text(a: [u8], b: [u8]) {
  require only_digits(a), only_digits(b), not a.ends_with("0"), not b.ends_with("0")
  decreases a.size
  claim a.less(b) == (value(a) * ten_to(b.size) < value(b) * ten_to(a.size))

  if a.is_empty() or b.is_empty() { return }

  fractions_sort_as_text(a[1..], b[1..])
  first_digit_leads(a)
  first_digit_leads(b)
  highest_part_decides(a[0] - '0', ratio([], a[1..]), b[0] - '0', ratio([], b[1..]))
}

proof fn first_digit_leads(digits: [u8]) {
  require only_digits(digits), digits.size > 0
  claim value(digits) == (digits[0] - '0') * ten_to(digits.size - 1) + value(digits[1..])
  claim value(digits[1..]) < ten_to(digits.size - 1)
  claim ten_to(digits.size) == 10 * ten_to(digits.size - 1)
}

// Orders two numbers that are each a whole part and a ratio below 1.
proof fn highest_part_decides(whole_a: Int, a: Ratio, whole_b: Int, b: Ratio) {
  require 0 <= a.top < a.bottom, 0 <= b.top < b.bottom
  claim ((whole_a * a.bottom + a.top) * b.bottom < (whole_b * b.bottom + b.top) * a.bottom)
    == (whole_a < whole_b or (whole_a == whole_b and a.is_below(b)))
}

proof fn equal_lengths_sort_as_text(a: [u8], b: [u8]) {
  require only_digits(a), only_digits(b), a.size == b.size
  decreases a.size
  claim a.less(b) == (value(a) < value(b))

  if a.is_empty() { return }
  equal_lengths_sort_as_text(a[1..], b[1..])
  first_digit_leads(a)
  first_digit_leads(b)
}

proof fn wholes_sort_by_length(a: [u8], b: [u8]) {
  require only_digits(a), only_digits(b), not a.starts_with("0"), not b.starts_with("0")
  claim (value(a) < value(b)) == (a.size < b.size or (a.size == b.size and a.less(b)))

  value_is_bounded(a)
  value_is_bounded(b)
  if a.size == b.size { equal_lengths_sort_as_text(a, b) }
}

proof fn keys_order_decimals(whole_a: [u8], a: [u8], whole_b: [u8], b: [u8]) {
  require only_digits(whole_a), not whole_a.starts_with("0"), only_digits(a), not a.ends_with("0")
  require only_digits(whole_b), not whole_b.starts_with("0"), only_digits(b), not b.ends_with("0")
  claim ratio(whole_a, a).is_below(ratio(whole_b, b))
    == (whole_a.size < whole_b.size
      or (whole_a.size == whole_b.size and whole_a.less(whole_b))
      or (whole_a == whole_b and a.less(b)))

  wholes_sort_by_length(whole_a, whole_b)
  wholes_sort_by_length(whole_b, whole_a)
  fractions_sort_as_text(a, b)

  // Each number is its whole part and a fraction below 1.
  value_of_join(whole_a, a)
  value_of_join(whole_b, b)
  value_is_bounded(a)
  value_is_bounded(b)
  highest_part_decides(value(whole_a), ratio([], a), value(whole_b), ratio([], b))
}
