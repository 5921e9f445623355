// Reads amounts, and finds the last word that is spoken in each. An amount is kept as text, so it
// can have any number of digits, and none is ever rounded.
part proofs/amounts, proofs/units

import unicode
import ./speech { Said, last_said, say, say_scaled }
import ./units { is_unit, is_unit_char }

pub type Digit = Int where 0 <= it <= 9

// The number that one word names, as a digit and the zeros after it: 7, 20, 100 or 1000000.
pub data Numeral { digit: Digit, zeros: Size }

pub spec fn Numeral.said(self) -> Said { Said { digit: @digit, zeros: @zeros } }

Numeral is Shown {
  fn text(self) -> Text { "{@digit}{"0".repeat(@zeros)}" }
}

// An amount without its formatting, so that 1,000 and +01000.00 are the same Number.
pub type Number { is_negative: Bool, whole: Text, fraction: Text }
  // The whole part has no leading zeros, so it's empty for 0.
  claim only_digits(@whole) and not @whole.starts_with("0")

  // A fraction of only zeros isn't spoken, so it's left empty.
  claim only_digits(@fraction) and (@fraction.is_empty() or not only_zeros(@fraction))

pub type Amount {
  pub readonly written: Text,
  pub readonly number: Number,
  pub readonly unit: Text?,
}
  // The number is the one that's written, with no digit lost, added or moved across the point.
  claim @number.is_written_in(@written)

  // The unit is every letter, currency sign and % that's written, so none of them is ignored.
  claim utf8_chars(@unit else "") == unit_chars_in(@written) and @unit != ""

spec fn Number.is_written_in(self, written: [u8]) -> Bool {
  @is_negative == written.has('-')
    and @whole == whole_digits(written).trim_start_chars("0")
    and @fraction
      == if only_zeros(fraction_digits(written)) { [] } else { fraction_digits(written) }
}

spec fn only_digits(text: [u8]) -> Bool {
  every byte in text { '0' <= byte <= '9' }
}

spec fn only_zeros(text: [u8]) -> Bool {
  every byte in text { byte == '0' }
}

spec fn digits_in(text: [u8]) -> [u8] { text.filter(byte => '0' <= byte <= '9') }
spec fn whole_digits(written: [u8]) -> [u8] { digits_in(written.cut('.').0) }
spec fn fraction_digits(written: [u8]) -> [u8] { digits_in(written.cut('.').1 else []) }

spec fn is_unit_code(code: Int) -> Bool {
  0 <= code <= 0x10_ffff and Char.of(u32(code)) is some(char) and is_unit_char(char)
}

spec fn unit_chars_in(text: [u8]) -> [Int] { utf8_chars(text).filter(is_unit_code) }

spec fn value(digits: [u8]) -> Int { value_of_digits(digits, 10) }

// The word that saying this amount's number aloud ends in.
pub spec fn last_spoken(written: [u8]) -> Said? {
  last_said(value(whole_digits(written)), value(fraction_digits(written)))
}

// The word that's looked up for a number is the last one that's spoken.
pub proof fn Amount.ends_as_spoken(self) {
  claim last_spoken(@written) == @number.last_numeral().said()

  leading_zeros_add_nothing(whole_digits(@written))
}

// No other amount is written the same way, since the text decides the number and the unit.
pub proof fn Amount.is_decided_by_text(self) {
  claim every other: Amount {
    if other.written == @written { other == self }
  } by {
    // The two units have the same characters, and so the same bytes.
    unicode.utf8_round_trips_text(@unit else "")
    unicode.utf8_round_trips_text(other.unit else "")
  }
}

pub data NotAnAmount { written: Text }

NotAnAmount is Shown {
  fn text(self) -> Text { "\"{@written}\" isn't an amount, such as 1500 or -1,500.25" }
}

fn is_digits(text: Str) -> Bool {
  not text.is_empty() and text.bytes.all(byte => byte.is_digit())
}

// The spaces that may group thousands, or stand between a number and its unit.
pub const space_chars: List<Char> = [' ', '\u{a0}', '\u{202f}']
const spaces: List<Text> = space_chars.map(char => "{char}")
const separators: List<Text> = [","] + spaces

// Groups must have three digits, so that a decimal comma, as in 1,5, isn't misread.
fn ungrouped(text: Str) -> Text? {
  claim if result is some(digits) { digits == digits_in(text) and is_unsigned_number(text) }

  proof digits_are_unsigned(text)
  if is_digits(text) { return text }
  for separator in separators {
    groups = text.split_text(separator)
    if groups.all(group => is_digits(group))
        and groups[0].size <= 3
        and groups[1..].all(group => group.size == 3) {
      proof separators_are_dropped(text, separator)
      proof groups_are_unsigned(text, separator)
      return groups.join("")
    }
  }

  none
}

fn parse_number(written: Str) -> Number? {
  claim if result is some(number) { number.is_written_in(written) }
  claim if result is not none { unit_chars_in(written).is_empty() }

  unsigned = written.strip_prefix("-") else written.trim_prefix("+")
  (before_point, after_point) = unsigned.cut('.')
  whole = try ungrouped(before_point)
  fraction = after_point else "0"
  if not is_digits(fraction) { return none }

  proof digits_are_unsigned(fraction)
  proof sign_and_point_are_no_unit(written, unsigned)
  Number {
    is_negative: written.starts_with("-"),
    whole: whole.trim_start_chars("0"),
    fraction: if fraction.bytes.all(digit => digit == '0') { "" } else { fraction },
  }
}

fn without_first_space(text: Str) -> Str {
  claim text.ends_with(result) and is_gap(text.bytes[..text.size - result.size])

  for space in spaces {
    if text.strip_prefix(space) is some(rest) { return rest }
  }

  text
}

fn without_last_space(text: Str) -> Str {
  claim text.starts_with(result) and is_gap(text.bytes[result.size..])

  for space in spaces {
    if text.strip_suffix(space) is some(rest) { return rest }
  }

  text
}

const signs = ascii_set("+-")
const signs_and_digits = ascii_set("+-0123456789")

// Returns what stands for the number and for the unit, and checks neither. A sign before the unit
// goes to the number, so -$5 gives -5, and -$-5 gives --5.
fn cut_unit(written: Str) -> (Text, Str?) {
  claim if result.1 is none { result.0 == written }
  claim if only_digits(written) { result.1 is none }
  claim if result.1 is some(unit) and is_unit(unit) { is_cut_into(written, result.0, unit) }

  last_digit = written.bytes.find_last_where(byte => byte.is_digit()) else return (written, none)
  (number, after) = (written[..last_digit + 1], written[last_digit + 1..])
  if not after.is_empty() {
    unit = without_first_space(after)
    proof unit_is_cut_out(number, after, "", unit)
    return (number, unit)
  }

  unsigned = written.trim_start_chars(signs)
  sign = written[..written.size - unsigned.size]
  at = unsigned.find_in(signs_and_digits) else panic("it ends in a digit")
  if at == 0 { return (written, none) }
  unit = without_last_space(unsigned[..at])
  proof unit_is_cut_out(sign, unsigned[..at], unsigned[at..], unit)
  (sign + unsigned[at..], unit)
}

pub fn Amount.parse(written: Str) -> Amount {
  claim if succeeds { result.written == written }
  claim if not written.is_empty() and only_digits(written) { succeeds }
  claim if written.is_empty() { fails }

  (plain, unit) = cut_unit(written)
  if unit is some(text) and not is_unit(text) { fail NotAnAmount { written } }
  number = parse_number(plain) else fail NotAnAmount { written }
  Amount { written, number, unit }
}

// Words are spoken from the largest to the smallest and zeros are silent, so the place of the last
// digit that isn't 0 decides.
fn last_numeral_of(digits: [u8]) -> Numeral {
  proved require only_digits(digits)
  claim say(value(digits)).last() == result.said()

  proof zeros_are_zero(digits)
  at = digits.find_last_where(digit => digit != '0') else return Numeral { digit: 0, zeros: 0 }
  proof last_word_by_place(digits, at, 0)
  zeros = digits.size - 1 - at
  match zeros {
    0 | 1 => Numeral { digit: Int(digits[at]) - '0', zeros }  // 7 and 70 each have a word.
    2 => Numeral { digit: 1, zeros }                          // 300 is "three hundred".
    else => Numeral { digit: 1, zeros: zeros - zeros % 3 }    // 30,000 is "thirty thousand".
  }
}

// A fraction's digits are spoken last: 1.25 is "one, of a hundred twenty five".
pub fn Number.last_numeral(self) -> Numeral {
  claim last_said(value(@whole), value(@fraction)) == result.said()

  last_numeral_of(if @fraction.is_empty() { @whole } else { @fraction })
}

// Returns none unless one word names the whole number.
pub fn Number.as_numeral(self) -> Numeral? {
  claim if result is some(found) { found == @last_numeral() }

  numeral = @last_numeral()
  if self == numeral.number() { numeral } else { none }
}

pub fn Numeral.number(self) -> Number {
  Number { is_negative: false, whole: "{self}".trim_start_chars("0"), fraction: "" }
}

// A key that sorts numbers by their distance from zero.
pub fn Number.magnitude(self) -> (Int, Str, Str) {
  (@whole.size, @whole[..], @fraction.trim_end_chars("0"))
}

// Compares two amounts' distances from zero exactly. Each is its digits over a power of ten, so
// this multiplies out the denominators.
pub spec fn Amount.is_nearer_zero_than(self, other: Amount) -> Bool {
  opaque
  (own, others) = (fraction_digits(@written), fraction_digits(other.written))
  value(whole_digits(@written) + own) * Int(10).power(others.size)
    < value(whole_digits(other.written) + others) * Int(10).power(own.size)
}

pub proof fn magnitude_orders_by_size(a: Amount, b: Amount) {
  claim (a.number.magnitude() < b.number.magnitude()) == a.is_nearer_zero_than(b)

  a.keeps_its_value()
  b.keeps_its_value()
  keys_order_decimals(a.number.whole, a.decimals(), b.number.whole, b.decimals())
  same_ratios_same_order(a.as_written(), a.as_sorted(), b.as_written(), b.as_sorted())
}

pub proof fn nearer_zero_is_transitive(a: Amount, b: Amount, c: Amount) {
  claim if a.is_nearer_zero_than(b) and b.is_nearer_zero_than(c) { a.is_nearer_zero_than(c) }

  // The sort keys are in the same order, and theirs is transitive.
  magnitude_orders_by_size(a, b)
  magnitude_orders_by_size(b, c)
  magnitude_orders_by_size(a, c)
}
