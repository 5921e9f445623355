// Amounts for generated tests to draw, written in every way that's allowed.

pub table Sign | text: Str {
  unsigned     | ""
  plus         | "+"
  minus        | "-"
}

pub table Separator | text: Str {
  ungrouped         | ""
  comma             | ","
  space             | " "
  no_break          | "\u{a0}"
  narrow            | "\u{202f}"
}

pub table Unit | text: Str {
  tugrik       | "₮"
  dollar       | "$"
  usd          | "USD"
  percent      | "%"
  thousand     | "k"
  euro         | "€"
}

pub table Gap | text: Str {
  joined      | ""
  space       | " "
  no_break    | "\u{a0}"
  narrow      | "\u{202f}"
}

pub type Place = before_sign | after_sign | after_digits
pub data DrawnUnit { unit: Unit, place: Place, gap: Gap }

type Digit = Int where 0 <= it <= 9
type Zeros = Int where 0 <= it <= 16
type FewDigits = List<Digit> where it.size <= 3

// Zeros are drawn apart from the other digits, so that round and padded amounts are common.
pub data DrawnAmount {
  sign: Sign,
  padding: Digit,
  digits: FewDigits,
  zeros: Zeros,
  separator: Separator,
  decimals: FewDigits,
  with_unit: DrawnUnit? = none,
}

fn joined(digits: [Digit]) -> Text { digits.map(digit => "{digit}").join("") }

pub fn DrawnAmount.whole(self) -> Text {
  ("0".repeat(@padding % 4) + joined(@digits) + "0".repeat(@zeros)).pad_start(1, '0')
}

pub fn DrawnAmount.fraction(self) -> Text { joined(@decimals) }

// The distance from zero, in thousandths.
pub fn DrawnAmount.distance(self) -> i128 {
  var total: i128 = 0
  for digit in (@whole() + @fraction().pad_end(3, '0')).bytes { total = total * 10 + (digit - '0') }
  total
}

fn DrawnAmount.unsigned(self) -> Text {
  whole = @whole()
  var written = ""
  for at, digit in whole.bytes {
    if at > 0 and (whole.size - at) % 3 == 0 { written.add(@separator.text) }
    written.push_char(Char(digit))
  }

  if @decimals.is_empty() { written } else { "{written}.{@fraction()}" }
}

pub fn DrawnAmount.unit(self) -> Text? { @with_unit.map(drawn => "{drawn.unit.text}") }

pub fn DrawnAmount.written(self) -> Text {
  drawn = @with_unit else return @sign.text + @unsigned()
  (sign, unit, gap) = (@sign.text, drawn.unit.text, drawn.gap.text)
  match drawn.place {
    :before_sign => "{unit}{gap}{sign}{@unsigned()}"
    :after_sign => "{sign}{unit}{gap}{@unsigned()}"
    :after_digits => "{sign}{@unsigned()}{gap}{unit}"
  }
}

expect DrawnAmount {
  sign: :minus,
  padding: 2,
  digits: [5],
  zeros: 3,
  separator: :comma,
  decimals: [5, 0],
}.written() == "-005,000.50"
