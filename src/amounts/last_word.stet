// Finds the last word that is spoken in an amount's number.
part of amounts

pub type Digit = Int where 0 <= it <= 9

// The number that one word names, as a digit and the zeros after it: 7, 20, 100 or 1000000.
pub data Numeral { digit: Digit, zeros: Size }

pub spec fn Numeral.said(self) -> Said { Said { digit: @digit, zeros: @zeros } }

Numeral is Shown {
  fn text(self) -> Text { "{@digit}{"0".repeat(@zeros)}" }
}

// Words are spoken from the largest to the smallest and zeros are silent, so the place of the last
// digit that isn't 0 decides.
fn last_numeral_of(digits: [u8]) -> Numeral {
  proved require only_digits(digits)
  claim say(value(digits)).last() == result.said()

  proof zeros_are_zero(digits)
  at = digits.find_last_where(digit => digit != '0') else return Numeral { digit: 0, zeros: 0 }
  proof last_word_by_place(digits, at, 0)
  zeros = digits.size - 1 - at
  match zeros {
    0 | 1 => Numeral { digit: Int(digits[at]) - '0', zeros }  // 7 and 70 each have a word.
    2 => Numeral { digit: 1, zeros }                          // 300 is "three hundred".
    else => Numeral { digit: 1, zeros: zeros - zeros % 3 }    // 30,000 is "thirty thousand".
  }
}

// A fraction's digits are spoken last: 1.25 is "one, of a hundred twenty five".
pub fn Number.last_numeral(self) -> Numeral {
  claim last_said(value(@whole), value(@fraction)) == result.said()

  last_numeral_of(if @fraction.is_empty() { @whole } else { @fraction })
}

// Returns none unless one word names the whole number.
pub fn Number.as_numeral(self) -> Numeral? {
  claim if result is some(found) { found == @last_numeral() }

  numeral = @last_numeral()
  if self == numeral.number() { numeral } else { none }
}

pub fn Numeral.number(self) -> Number {
  Number { is_negative: false, whole: "{self}".trim_start_chars("0"), fraction: "" }
}

// The word that saying this amount's number aloud ends in.
pub spec fn last_spoken(written: [u8]) -> Said? {
  last_said(value(whole_digits(written)), value(fraction_digits(written)))
}

// The word that's looked up for a number is the last one that's spoken.
pub proof fn Amount.ends_as_spoken(self) {
  claim last_spoken(@written) == @number.last_numeral().said()

  leading_zeros_add_nothing(whole_digits(@written))
}
