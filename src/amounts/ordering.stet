// Orders amounts by their distance from zero.
part of amounts

// A key that sorts numbers by their distance from zero.
pub fn Number.magnitude(self) -> (Int, Str, Str) {
  (@whole.size, @whole[..], @fraction.trim_end_chars("0"))
}

// Compares two amounts' distances from zero exactly. Each is its digits over a power of ten, so
// this multiplies out the denominators.
pub spec fn Amount.is_nearer_zero_than(self, other: Amount) -> Bool {
  opaque
  (own, others) = (fraction_digits(@written), fraction_digits(other.written))
  value(whole_digits(@written) + own) * Int(10).power(others.size)
    < value(whole_digits(other.written) + others) * Int(10).power(own.size)
}

pub proof fn magnitude_orders_by_size(a: Amount, b: Amount) {
  claim (a.number.magnitude() < b.number.magnitude()) == a.is_nearer_zero_than(b)

  a.keeps_its_value()
  b.keeps_its_value()
  keys_order_decimals(a.number.whole, a.decimals(), b.number.whole, b.decimals())
  same_ratios_same_order(a.as_written(), a.as_sorted(), b.as_written(), b.as_sorted())
}

pub proof fn nearer_zero_is_transitive(a: Amount, b: Amount, c: Amount) {
  claim if a.is_nearer_zero_than(b) and b.is_nearer_zero_than(c) { a.is_nearer_zero_than(c) }

  // The sort keys are in the same order, and theirs is transitive.
  magnitude_orders_by_size(a, b)
  magnitude_orders_by_size(b, c)
  magnitude_orders_by_size(a, c)
}
