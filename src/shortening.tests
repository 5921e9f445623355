import ./drawn { DrawnAmount, DrawnUnit, Gap, Place }
import ./samples { fill, grammar_of, more_units_csv, words_csv }
import ./templates { NoValue }
import ./units { is_unit_char }

test "a message is shortened only if it has too many code points" {
  expect fill("ө🏦\nи\u{306}", [], each(5, 6, Int.max_value())) == "ө🏦\nи\u{306}"
  expect fill("ө🏦\nи\u{306}", [], 4) == "ө🏦\n…"
  expect fill("Сайн уу", [], 6) == "Сайн …"
  expect fill("Сайн уу", [], 1) == "…"
  expect fill("ө", [], 1) == "ө"
  expect fill("", [], 1) == ""
}

test "an amount that doesn't fit is left out whole, with its sign and its unit" {
  written = each("20", "5,000,000", "-1 000.20", "20₮", "20 %", "-$20", "$ -20")
  source = each(`Дүн: {n:ablative} их`, `Дүн: {n}, их`)
  length = written.char_count()
  expect fill(source, [("n", written)], each(6..6 + length)) == "Дүн: …"
  expect fill(source, [("n", written)], 6 + length) == "Дүн: {written}…"
}

test "an amount that's longer than the limit leaves only the ellipsis" {
  expect fill(`{n}`, [("n", "5,000")], each(1..5)) == "…"
  expect fill(`{n}`, [("n", "5,000")], 5) == "5,000"
}

test "an ending is cut like any word" {
  expect fill(`{n:ablative} их`, [("n", "20₮")], 5) == "20₮-…"
  expect fill(`{n:ablative} их`, [("n", "20₮")], 7) == "20₮-өө…"
}

test "a number in any text is kept whole or left out whole" {
  number = each(
    "1800-1888",
    "2027-01-08",
    "5,000.50",
    "1 2x3🏦4",
    "5₮",
    "5 сая",
    "5\u{a0}%",
    "5\u{202f}US$",
  )
  source = each("Дүн: {number}. их", `Дүн: {n} их`)
  values: List<(Text, Text)> = [("n", "{number}.")]
  length = number.char_count()
  expect fill(source, values, each(6..6 + length)) == "Дүн: …"
  expect fill(source, values, 6 + length) == "Дүн: {number}…"
}

test "a number takes in one character between digits, and one word after one space" {
  expect fill("5, 6 их", [], 3) == "5,…"
  expect fill("5ab6 их", [], 4) == "5ab…"
  expect fill("5 зуун мянга", [], 7) == "5 зуун…"
  expect fill(each("5  сая", "5\nсая", "5\u{2009}сая", "5-аас"), [], 2) == "5…"
  expect fill("᠑᠒᠓᠔", [], 3) == "᠑᠒…"
}

test "numbers and amounts that overlap are left out together" {
  expect fill(`Дүн: 5 {n} их`, [("n", "$20")], each(6..11)) == "Дүн: …"
  expect fill(`Дүн: {n} сая.`, [("n", "-$20")], each(6..14)) == "Дүн: …"
}

test "a slot that would be cut off still needs its value and its entries" {
  expect fill(`Сайн уу {n}`, [], 3) fails NoValue { name: "n" }
  expect fill(`Сайн уу {n:directive}`, [("n", "5")], 3) fails Incomplete { .. }
}

table Words | source: Str | printed: Str {
  letters   | "их ө"      | "их ө"
  figures   | "100"       | "100"
  digit     | "7"         | "7"
  point     | "."         | "."
  space     | " "         | " "
  no_break  | "\u{a0}"    | "\u{a0}"
  symbol    | "x%x"       | "x%x"
  open      | `{{`        | `{`
  line_end  | "\r\n"      | "\r\n"
  emoji     | "🏦"        | "🏦"
  ellipsis  | "…"         | "…"
  name      | `{name}`    | "Бат-Эрдэнэ"
  nothing   | `{nothing}` | ""
  price     | `{price}`   | "5,000 төг."
}

// Units that the tables don't list.
table Unlisted | text: Str | has_letter: Bool {
  shop         | "Номин"   | true
  lowercase    | "usd"     | true
  mixed        | "$US"     | true
  yen          | "¥"       | false
  symbols      | "%%"      | false
}

type Drawn =
  | words(Words)
  | amount(DrawnAmount, takes_ending: Bool)
  | unlisted(DrawnAmount, Unlisted, Place, Gap)

type FewDrawn = List<Drawn> where it.size <= 8

// With these rows, every amount that can be drawn has an ending.
fn full_grammar() -> Grammar {
  grammar_of(
    words: words_csv + "1000000000000000,тунамал,a\n1000000000000000000,ингүүмэл,e\n",
    units: more_units_csv + "€,евро,o\n",
  )
}

// Where each number starts and ends. It reads from the left, and takes all that it can.
fn number_spans(chars: [Char]) -> List<(Int, Int)> {
  padded = chars + ['.', '.']
  var spans = List<(Int, Int)>(), end = 0
  for start, char in chars {
    if start < end or not char.is_digit() { continue }
    end = start + 1
    while padded[end].is_digit() or padded[end + 1].is_digit() { end += 1 }
    if padded[end] is ' ' | '\u{a0}' | '\u{202f}' and is_unit_char(padded[end + 1]) { end += 1 }
    while is_unit_char(padded[end]) { end += 1 }
    spans.push((start, end))
  }

  spans
}

// The model lists where the amounts and the numbers are, and tries every cut that's outside them.
test "every limit agrees with a plain model" (drawn: FewDrawn) {
  grammar = full_grammar()
  var values = Map<Text, Text>(), source = "", message = "", spans = List<(Int, Int)>()
  values["name"] = "Бат-Эрдэнэ"
  values["nothing"] = ""
  values["price"] = "5,000 төг."
  for at, item in drawn {
    match item {
      :words(words) => {
        source.add(words.source)
        message.add(words.printed)
      }
      :amount(amount, takes_ending) => {
        written = amount.written()
        values["n{at}"] = written
        source.add(if takes_ending { "\{n{at}:dative}" } else { "\{n{at}}" })
        spans.push((message.char_count(), message.char_count() + written.char_count()))
        message.add(written)
        if takes_ending {
          message.add("-{grammar.ending(Amount.parse(written), "dative")}")
        }
      }
      :unlisted(amount, unit, place, gap) => {
        with_unit = DrawnUnit { unit: :euro, place, gap }
        written = DrawnAmount { ..amount, with_unit }.written().replace("€", unit.text)
        values["n{at}"] = written
        source.add("(\{n{at}})")  // The brackets keep a symbol from any slot with an ending.
        start = message.char_count() + 1
        if place == :after_digits or not unit.has_letter {
          spans.push((start, start + written.char_count()))
        }

        message.add("({written})")
      }
    }
  }

  template = Template.parse(source)
  length = message.char_count()
  spans.append(number_spans(message.char_list()))
  cuts = List
    .filled_by(length, cut => cut)
    .filter(cut => not spans.any(((start, end)) => start < cut < end))
  candidates = cuts.map(cut => "{message.first_chars(cut)}…") + [message]
  for limit in 1..length + 3 {
    expect fill_within(template, values, grammar, limit)
      == candidates.last_where(candidate => candidate.char_list().size <= limit)
  }
}
