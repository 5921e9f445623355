// The tables in sample/, and filling by them, for other tests to use.
import ./grammar { Grammar }
import ./sheets { Sheet }
import ./shortening { Limit, fill_within }
import ./tables
import ./templates { Template }

pub const words_csv: Str = embed "../sample/tables/words.csv"
pub const endings_csv: Str = embed "../sample/tables/endings.csv"
pub const exceptions_csv: Str = embed "../sample/tables/exceptions.csv"
pub const units_csv: Str = embed "../sample/tables/units.csv"

// The sample units and two more, which share their words with another unit and with a number.
pub const more_units_csv: Text = units_csv + "USD,доллар,a\nk,мянга,a\n"

pub fn grammar_of(
  words: Str = words_csv,
  endings: Str = endings_csv,
  exceptions: Str = exceptions_csv,
  units: Str = units_csv,
) -> Grammar {
  tables.read_grammar(
    Sheet { name: "words.csv", text: words },
    Sheet { name: "endings.csv", text: endings },
    Sheet { name: "exceptions.csv", text: exceptions },
    Sheet { name: "units.csv", text: units },
  )
}

// Fills a template by the sample tables, and shortens it if there's a limit.
pub fn fill(source: Str, values: [(Text, Text)], limit: Limit? = none) -> Text {
  (template, given) = (Template.parse(source), Map.of_pairs(values))
  match limit {
    none => template.fill(given, grammar_of())
    some(most) => fill_within(template, given, grammar_of(), most)
  }
}
