// Reads an amount from its text.
part of amounts

pub data NotAnAmount { written: Text }

NotAnAmount is Shown {
  fn text(self) -> Text { "\"{@written}\" isn't an amount, such as 1500 or -1,500.25" }
}

fn is_digits(text: Str) -> Bool {
  not text.is_empty() and text.bytes.all(byte => byte.is_digit())
}

// The spaces that may group thousands, or stand between a number and its unit.
pub const spaces: List<Char> = [' ', '\u{a0}', '\u{202f}']
const separators: List<Text> = ([','] + spaces).map(char => "{char}")

// Groups must have three digits, so that a decimal comma, as in 1,5, isn't misread.
fn ungrouped(text: Str) -> Text? {
  claim if result is some(digits) { digits == digits_in(text) and is_unsigned_number(text) }

  proof digits_are_unsigned(text)
  if is_digits(text) { return text }
  for separator in separators {
    groups = text.split_text(separator)
    if groups.all(group => is_digits(group))
        and groups[0].size <= 3
        and groups[1..].all(group => group.size == 3) {
      proof separators_are_dropped(text, separator)
      proof groups_are_unsigned(text, separator)
      return groups.join("")
    }
  }

  none
}

fn parse_number(written: Str) -> Number? {
  claim if result is some(number) { number.is_written_in(written) }
  claim if result is not none { unit_chars_in(written).is_empty() }

  unsigned = written.strip_prefix("-") else written.trim_prefix("+")
  (before_point, after_point) = unsigned.cut('.')
  whole = try ungrouped(before_point)
  fraction = after_point else "0"
  if not is_digits(fraction) { return none }

  proof digits_are_unsigned(fraction)
  proof sign_and_point_are_no_unit(written, unsigned)
  Number {
    is_negative: written.starts_with("-"),
    whole: whole.trim_start_chars("0"),
    fraction: if fraction.bytes.all(digit => digit == '0') { "" } else { fraction },
  }
}

fn without_first_space(text: Str) -> Str {
  claim text.ends_with(result) and is_gap(text.bytes[..text.size - result.size])

  var rest = text
  if rest.next_char() is some(first) and spaces.has(first) { rest } else { text }
}

fn without_last_space(text: Str) -> Str {
  claim text.starts_with(result) and is_gap(text.bytes[result.size..])

  var rest = text
  if rest.next_back() is some(last) and spaces.has(last) { rest } else { text }
}

const signs = ascii_set("+-")
const signs_and_digits = ascii_set("+-0123456789")

// Returns what stands for the number and for the unit, and checks neither. A sign before the unit
// goes to the number, so -$5 gives -5, and -$-5 gives --5.
fn cut_unit(written: Str) -> (Text, Str?) {
  claim if result.1 is none { result.0 == written }
  claim if only_digits(written) { result.1 is none }
  claim if result.1 is some(unit) and is_unit(unit) { is_cut_into(written, result.0, unit) }

  last_digit = written.bytes.find_last_where(byte => byte.is_digit()) else return (written, none)
  (number, after) = (written[..last_digit + 1], written[last_digit + 1..])
  if not after.is_empty() {
    unit = without_first_space(after)
    proof unit_is_cut_out(number, after, "", unit)
    return (number, unit)
  }

  unsigned = written.trim_start_chars(signs)
  sign = written[..written.size - unsigned.size]
  at = unsigned.find_in(signs_and_digits) else panic("it ends in a digit")
  if at == 0 { return (written, none) }
  unit = without_last_space(unsigned[..at])
  proof unit_is_cut_out(sign, unsigned[..at], unsigned[at..], unit)
  (sign + unsigned[at..], unit)
}

pub fn Amount.parse(written: Str) -> Amount {
  claim if succeeds { result.written == written }
  claim if not written.is_empty() and only_digits(written) { succeeds }
  claim if written.is_empty() { fails }

  (plain, unit) = cut_unit(written)
  if unit is some(text) and not is_unit(text) { fail NotAnAmount { written } }
  number = parse_number(plain) else fail NotAnAmount { written }
  Amount { written, number, unit }
}
