fn codes_in(category: Str) -> Set<Int> {
  ranges = unicode.category_ranges(category) else panic("Unicode has this category")
  var codes = Set<Int>()
  for range in ranges.chunks(2) {
    for code in range[0]..=range[1] { codes.add(code) }
  }

  codes
}

// The claims about units take this on trust.
test "units are made of just the letters, the currency signs and %" {
  (letters, currency_signs) = (codes_in("L"), codes_in("Sc"))
  for code in 0..=0x10_ffff {
    char = Char.of(u32(code)) else continue
    expect is_unit_symbol(char) == (char == '%' or currency_signs.has(code))
    expect is_unit_char(char) == (is_unit_symbol(char) or letters.has(code))
  }
}
