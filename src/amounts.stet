// An amount, as its text and the number and unit that the text holds. The digits are kept as text,
// so there can be any number of them, and none is ever rounded. Each job on amounts has a part.
part amounts/reading, amounts/last_word, amounts/ordering
part proofs/amounts/digits
part proofs/amounts/reading
part proofs/amounts/last_word
part proofs/amounts/ordering

import unicode
import ./speech { Said, last_said, say, say_scaled }
import ./units { is_unit, is_unit_char }

// An amount without its formatting, so that 1,000 and +01000.00 are the same Number.
pub type Number { is_negative: Bool, whole: Text, fraction: Text }
  // The whole part has no leading zeros, so it's empty for 0.
  claim only_digits(@whole) and not @whole.starts_with("0")

  // A fraction of only zeros isn't spoken, so it's left empty.
  claim only_digits(@fraction) and (@fraction.is_empty() or not only_zeros(@fraction))

pub type Amount {
  pub readonly written: Text,
  pub readonly number: Number,
  pub readonly unit: Text?,
}
  // The number is the one that's written, with no digit lost, added or moved across the point.
  claim @number.is_written_in(@written)

  // The unit is every letter, currency sign and % that's written, so none of them is ignored.
  claim utf8_chars(@unit else "") == unit_chars_in(@written) and @unit != ""

spec fn Number.is_written_in(self, written: [u8]) -> Bool {
  @is_negative == written.has('-')
    and @whole == whole_digits(written).trim_start_chars("0")
    and @fraction
      == if only_zeros(fraction_digits(written)) { [] } else { fraction_digits(written) }
}

spec fn only_digits(text: [u8]) -> Bool {
  every byte in text { '0' <= byte <= '9' }
}

spec fn only_zeros(text: [u8]) -> Bool {
  every byte in text { byte == '0' }
}

spec fn digits_in(text: [u8]) -> [u8] { text.filter(byte => '0' <= byte <= '9') }
spec fn whole_digits(written: [u8]) -> [u8] { digits_in(written.cut('.').0) }
spec fn fraction_digits(written: [u8]) -> [u8] { digits_in(written.cut('.').1 else []) }

spec fn is_unit_code(code: Int) -> Bool {
  0 <= code <= 0x10_ffff and Char.of(u32(code)) is some(char) and is_unit_char(char)
}

spec fn unit_chars_in(text: [u8]) -> [Int] { utf8_chars(text).filter(is_unit_code) }

spec fn value(digits: [u8]) -> Int { value_of_digits(digits, 10) }

// No other amount is written the same way, since the text decides the number and the unit.
pub proof fn Amount.is_decided_by_text(self) {
  claim every other: Amount {
    if other.written == @written { other == self }
  } by {
    // The two units have the same characters, and so the same bytes.
    unicode.utf8_round_trips_text(@unit else "")
    unicode.utf8_round_trips_text(other.unit else "")
  }
}
