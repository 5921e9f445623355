import ./drawn { DrawnAmount }

// Reading an amount

test "formatting is kept, and doesn't change the number" {
  written = each("1000", "+1,000", "01000", "1 000.00", "1\u{a0}000", "1\u{202f}000")
  amount = Amount.parse(written)
  expect amount.written == written
  expect amount.number == Number { is_negative: false, whole: "1000", fraction: "" }
}

test "every way of writing an amount is accepted" (drawn: DrawnAmount) {
  amount = Amount.parse(drawn.written())
  number = amount.number
  expect amount.unit == drawn.unit()
  expect number.is_negative == (drawn.sign == :minus)
  expect number.whole == drawn.whole().trim_start_chars("0")
  expect number.fraction == if drawn.decimals.sum() == 0 { "" } else { drawn.fraction() }
}

test "anything else is refused" {
  written = each(
    "",
    "-",
    "-+5",
    "1,5",
    "1,0000",
    "1000,000",
    ",100",
    "1,000 000",
    "5.",
    ".5",
    "1.000.000",
    "1e3",
    " 5",
    "᠕",
  )
  expect Amount.parse(written) fails NotAnAmount { .. }
}

test "a unit goes before or after the number, with one space or none" {
  unit = each("₮", "%", "USD", "US$", "төг", "元")
  gap = each("", " ", "\u{a0}", "\u{202f}")
  sign = each("", "+", "-")
  plain = Amount.parse("{sign}1 000.20")
  for written in [
    "{sign}1 000.20{gap}{unit}",
    "{sign}{unit}{gap}1 000.20",
    "{unit}{gap}{sign}1 000.20",
  ] {
    expect Amount.parse(written) == Amount { written, number: plain.number, unit }
  }
}

test "any other use of a unit is refused" {
  two_units = ["$5₮", "$5$", "5 US $", "US $5", "5k5"]
  stray_signs = ["-$-5", "+$-5", "--$5", "$--5", "- $5", "$- 5", "5$-", "5-$", "U-S5"]
  stray_spaces = ["$  5", "5  $", "5 \u{a0}$", "5\t$", "5\u{2009}$", " $5", "5$ ", "5 ", "- 5"]
  bad_numbers = ["$", "-$", "$1,5", "$.5", "5.$", "$,100", "5,$"]
  not_units = ["5 төг.", "5м²", "5‰", "5°C", "5e\u{301}", "#5"]
  for kind in [two_units[..], stray_signs[..], stray_spaces[..], bad_numbers[..], not_units[..]] {
    for written in kind { expect Amount.parse(written) fails NotAnAmount { .. } }
  }
}

// Finding its last word

fn last(written: Str) -> Text { "{Amount.parse(written).number.last_numeral()}" }

test "ones, tens, hundreds and each scale end in different words" {
  expect last("0") == "0" and last("7") == "7" and last("1,000,007") == "7"
  expect last("10") == "10" and last("120") == "20" and last("2,500") == "100"
  expect last("1,000") == "1000" and last("20,000") == "1000" and last("1,500,000") == "1000"
  expect last("300 000 000") == "1000000" and last("5000000000") == "1000000000"
}

test "an amount may be longer than any integer type" {
  expect last("25{"0".repeat(61)}") == "1{"0".repeat(60)}"
}

test "a fraction is spoken last, unless it's all zeros" {
  expect last("12.5") == "5" and last("12.50") == "50" and last("12.05") == "5"
  expect last("1,000.00") == "1000" and last("0.00") == "0"
}

// Says the whole number, from its first word to its last, by arithmetic.
fn spoken(number: Int) -> List<Int> {
  for scale in [1_000_000_000_000_000, 1_000_000_000_000, 1_000_000_000, 1_000_000, 1000, 100] {
    if number < scale { continue }
    rest: List<Int> = if number % scale == 0 { [] } else { spoken(number % scale) }
    return spoken(number / scale) + [scale] + rest
  }

  if number < 10 or number % 10 == 0 { [number] } else { [number - number % 10, number % 10] }
}

expect spoken(120_045) == [1, 100, 20, 1000, 40, 5]

test "the last word is the one that saying the whole number ends in" {
  for leading in 0..1100 {
    for zeros in 0..15 {
      number = leading * 10.pow(zeros)
      expect last(number.with_commas()).to_int() == spoken(number).last()
    }
  }
}

test "a number has a word of its own only if it's the word that it ends in" {
  for leading in 0..120 {
    for zeros in 0..15 {
      number = leading * 10.pow(zeros)
      named = Amount.parse("{number}").number.as_numeral().map(numeral => "{numeral}")
      expect named == if spoken(number).last() == number { "{number}" } else { none }
    }
  }
}

test "no text crashes the reader" (written: Text) {
  _ = last(written) catch _ { "" }
}

// Ordering amounts

fn of_cents(cents: Int) -> Number {
  sign = if cents < 0 { "-" } else { "" }
  Amount.parse("{sign}{(cents.abs() / 100).with_commas()}.{(cents.abs() % 100).zero_pad(2)}").number
}

test "magnitudes are ordered as the amounts' distances from zero are" (a: i32, b: i32) {
  expect (of_cents(a).magnitude() < of_cents(b).magnitude()) == (Int(a).abs() < Int(b).abs())
}

expect Amount.parse("1.5").number.magnitude() == Amount.parse("-01.50").number.magnitude()

test "magnitudes are ordered however the amounts are written" (a: DrawnAmount, b: DrawnAmount) {
  (first, second) = (Amount.parse(a.written()).number, Amount.parse(b.written()).number)
  expect (first.magnitude() < second.magnitude()) == (a.distance() < b.distance())
}

test "fractions of different lengths are ordered by value" {
  rising = ["0", "0.001", "-0.01", "0.0999", "0.1", "0.100001", "0.25", "0.3", "0009.99", "10"].map(
    written => Amount.parse(written).number
  )
  for i, a in rising {
    for j, b in rising { expect (a.magnitude() < b.magnitude()) == (i < j) }
  }
}
