// Amounts for generated tests to draw, written in every way that's allowed.

pub table Sign | text: Str {
  unsigned     | ""
  plus         | "+"
  minus        | "-"
}

pub table Separator | text: Str {
  ungrouped         | ""
  comma             | ","
  space             | " "
  no_break          | "\u{a0}"
  narrow            | "\u{202f}"
}

type Digit = Int where 0 <= it <= 9
type Zeros = Int where 0 <= it <= 16
type FewDigits = List<Digit> where it.size <= 3

// Zeros are drawn apart from the other digits, so that round and padded amounts are common.
pub data DrawnAmount {
  sign: Sign,
  padding: Digit,
  digits: FewDigits,
  zeros: Zeros,
  separator: Separator,
  decimals: FewDigits,
}

fn joined(digits: [Digit]) -> Text { digits.map(digit => "{digit}").join("") }

pub fn DrawnAmount.whole(self) -> Text {
  ("0".repeat(@padding % 4) + joined(@digits) + "0".repeat(@zeros)).pad_start(1, '0')
}

pub fn DrawnAmount.fraction(self) -> Text { joined(@decimals) }

// The distance from zero, in thousandths.
pub fn DrawnAmount.distance(self) -> i128 {
  var total: i128 = 0
  for digit in (@whole() + @fraction().pad_end(3, '0')).bytes { total = total * 10 + (digit - '0') }
  total
}

pub fn DrawnAmount.written(self) -> Text {
  whole = @whole()
  var written: Text = @sign.text
  for at, digit in whole.bytes {
    if at > 0 and (whole.size - at) % 3 == 0 { written.add(@separator.text) }
    written.push_char(Char(digit))
  }

  if @decimals.is_empty() { written } else { "{written}.{@fraction()}" }
}

expect DrawnAmount {
  sign: :minus,
  padding: 2,
  digits: [5],
  zeros: 3,
  separator: :comma,
  decimals: [5, 0],
}.written() == "-005,000.50"
