// The files in sample/, for other tests to use.
import ./grammar { Grammar }
import ./sheets { Sheet }
import ./tables
import ./templates { Template }

pub const words_csv: Str = embed "../sample/tables/words.csv"
pub const endings_csv: Str = embed "../sample/tables/endings.csv"
pub const exceptions_csv: Str = embed "../sample/tables/exceptions.csv"
pub const units_csv: Str = embed "../sample/tables/units.csv"

pub fn grammar_of(
  words: Str = words_csv,
  endings: Str = endings_csv,
  exceptions: Str = exceptions_csv,
  units: Str = units_csv,
) -> Grammar {
  tables.read_grammar(
    Sheet { name: "words.csv", text: words },
    Sheet { name: "endings.csv", text: endings },
    Sheet { name: "exceptions.csv", text: exceptions },
    Sheet { name: "units.csv", text: units },
  )
}

// Fills a template by the sample tables.
pub fn fill(source: Str, values: [(Text, Text)]) -> Text {
  Template.parse(source).fill(Map.of_pairs(values), grammar_of())
}
