// Builds a Grammar from the translator's CSV files.
import csv
import unicode
import ./amounts { Amount, Number, Numeral }
import ./grammar { Ending, Grammar, Refusal, Subject, Word }
import ./sheets { InvalidRow, Sheet }
import ./units { is_unit }

fn is_one_word(text: Str) -> Bool {
  text.chars.any(char => not unicode.is_default_ignorable(char))
    and text.chars.all(char => unicode.is_printable(char) and not char.is_space())
}

type OneWordCell = Text where is_one_word(it), "must be one word"

// A few letters are invisible, and a cell of those is as blank as an empty one.
type Unit = Text
  where is_unit(it) and is_one_word(it), "must be made of letters, currency signs and %"

data WordRow { number: Text, word: OneWordCell, class: OneWordCell }
data UnitRow { unit: Unit, word: OneWordCell, class: OneWordCell }
data EndingRow { class: OneWordCell, case: OneWordCell, ending: Ending }
data ExceptionRow { subject: Text, case: OneWordCell, ending: Ending }

WordRow is csv.Csv
UnitRow is csv.Csv
EndingRow is csv.Csv
ExceptionRow is csv.Csv { subject as "for" }

fn plain_number(amount: Amount) -> Number {
  if amount.unit is not none {
    fail InvalidRow {
      reason: "{amount.written} has a unit, which a number in this table can't have",
    }
  }

  amount.number
}

// A row for a number such as 25 would never be looked up, so it's refused.
fn parse_numeral(written: Str) -> Numeral {
  amount = Amount.parse(written) catch e { fail InvalidRow { reason: "{e}" } }
  plain_number(amount).as_numeral() else fail InvalidRow {
    reason: "{written} has no word of its own, as 0 to 9, the tens, 100 and each power of 1000 do",
  }
}

fn parse_subject(text: Str, grammar: Grammar) -> Subject {
  amount = Amount.parse(text) catch _ { return :word(text) }

  // A word may have digits, so w5 could be either a word or an amount with a unit.
  if amount.unit is not none and grammar.has_word(text) { return :word(text) }
  :number(plain_number(amount))
}

pub fn read_grammar(words: Sheet, endings: Sheet, exceptions: Sheet, units: Sheet?) -> Grammar {
  var grammar = Grammar.new()
  words.each_row<WordRow>(row => {
    numeral = parse_numeral(row.number)
    grammar.add_word(numeral, Word { text: row.word, class: row.class }) catch e { refuse(e) }
  })

  if units is some(sheet) {
    sheet.each_row<UnitRow>(row => {
      grammar.add_unit(row.unit, Word { text: row.word, class: row.class }) catch e { refuse(e) }
    })
  }

  endings.each_row<EndingRow>(row => {
    grammar.add_ending(row.class, row.case, row.ending) catch e { refuse(e) }
  })

  exceptions.each_row<ExceptionRow>(row => {
    subject = parse_subject(row.subject, grammar)
    grammar.add_exception(subject, row.case, row.ending) catch e { refuse(e) }
  })

  grammar
}

fn refuse(refusal: Refusal) { fail InvalidRow { reason: "{refusal}" } }
