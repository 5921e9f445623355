// What a unit, such as ₮, % or USD, is made of.
import unicode

pub fn is_unit_sign(char: Char) -> Bool {
  char == '%' or unicode.category(char) is :currency_symbol
}

pub fn is_unit_char(char: Char) -> Bool { unicode.is_letter(char) or is_unit_sign(char) }

pub fn is_unit(text: Str) -> Bool { not text.is_empty() and text.chars.all(is_unit_char) }
