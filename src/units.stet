// What a unit, such as ₮, % or USD, is made of.
import unicode

// A symbol is a currency sign or %. A plain "sign" is always the + or - of a number.
pub fn is_unit_symbol(char: Char) -> Bool {
  char == '%' or unicode.category(char) is :currency_symbol
}

pub fn is_unit_char(char: Char) -> Bool { unicode.is_letter(char) or is_unit_symbol(char) }

pub fn is_unit(text: Str) -> Bool { not text.is_empty() and text.chars.all(is_unit_char) }
