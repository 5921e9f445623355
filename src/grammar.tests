import ./amounts { Amount }

fn amount(written: Str) -> Amount { Amount.parse(written) }
fn number(written: Str) -> Number { amount(written).number }
fn numeral(written: Str) -> Numeral { number(written).last_numeral() }

fn small_grammar() -> Grammar {
  var grammar = Grammar.new()
  grammar.add_word(numeral("20"), Word { text: "хорь", class: "o" })
  grammar.add_word(numeral("90"), Word { text: "ер", class: "e" })
  grammar.add_word(numeral("1000"), Word { text: "мянга", class: "a" })
  grammar.add_ending("o", "ablative", "оос")
  grammar.add_ending("a", "ablative", "аас")
  grammar.add_ending("a", "genitive", "ын")
  grammar
}

test "the ending comes from the last word's class" {
  grammar = small_grammar()
  expect grammar.ending(amount("1,020"), "ablative") == "оос"
  expect grammar.ending(amount("20,000"), "ablative") == "аас"
  expect grammar.ending(amount("20,000"), "genitive") == "ын"
}

test "a number's exception beats its word's, which beats its class's ending" {
  var grammar = small_grammar()
  grammar.add_exception(:word("мянга"), "genitive", "ны")
  grammar.add_exception(:number(number("1000")), "genitive", "ий")
  expect grammar.ending(amount("1,000.00"), "genitive") == "ий"
  expect grammar.ending(amount("-1,000"), "genitive") == "ны"
  expect grammar.ending(amount("21,000"), "genitive") == "ны"
  expect grammar.ending(amount("1,000"), "ablative") == "аас"
}

test "a missing entry is named, and no other stands in for it" {
  grammar = small_grammar()
  expect grammar.ending(amount("20,000,000"), "ablative") fails Missing.word(Numeral {
    digit: 1,
    zeros: 6,
  })

  expect grammar.ending(amount("90"), "ablative") fails Missing.ending("e", "ablative")
  expect grammar.ending(amount("20"), "genitive") fails Missing.ending("o", "genitive")
}

test "an amount with a unit gets its unit's ending, and never its number's" {
  var grammar = small_grammar()
  grammar.add_unit("$", Word { text: "доллар", class: "a" })
  grammar.add_exception(:word("доллар"), "genitive", "ийн")
  grammar.add_exception(:word("хорь"), "ablative", "иос")
  grammar.add_exception(:number(number("20")), "ablative", "ноос")
  written = each("$20", "20 $", "$120", "$7")  // There's no word for 7.
  expect grammar.ending(amount(written), "ablative") == "аас"
  expect grammar.ending(amount(written), "genitive") == "ийн"
  expect grammar.ending(amount(written), "dative") fails Missing.ending("a", "dative")
  expect grammar.ending(amount("20€"), "ablative") fails Missing.unit("€")
}

test "an entry can't be given twice" {
  var grammar = small_grammar()
  grammar.add_exception(:word("ер"), "ablative", "ээс")
  expect grammar.add_word(numeral("20"), Word { text: "хорин", class: "o" }) fails :repeated
  expect grammar.add_ending("o", "ablative", "иос") fails :repeated
  expect grammar.add_exception(:word("ер"), "ablative", "нээс") fails :repeated
}

test "two numerals may share a word, but only with one class" {
  var grammar = small_grammar()
  million = numeral("1000000")
  expect grammar.add_word(million, Word { text: "мянга", class: "o" }) fails :second_class
  grammar.add_word(million, Word { text: "мянга", class: "a" })
}

test "a numeral can't give a unit's word another class" {
  var grammar = small_grammar()
  grammar.add_unit("M", Word { text: "сая", class: "a" })
  expect grammar.add_word(numeral("1000000"), Word { text: "сая", class: "o" }) fails :second_class
}

test "an exception with a misspelled word or case is refused" {
  var grammar = small_grammar()
  expect grammar.add_exception(:word("мянг"), "genitive", "ны") fails :unknown_word
  expect grammar.add_exception(:word("Мянга"), "genitive", "ны") fails :unknown_word
  expect grammar.add_exception(:word("мянга"), "genetive", "ны") fails :unknown_case
}
