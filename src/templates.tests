import ./amounts { NotAnAmount, Numeral }
import ./old_filler { OldFiller }
import ./samples { grammar_of }

fn fill(source: Str, values: [(Text, Text)]) -> Text {
  Template.parse(source).fill(Map.of_pairs(values), grammar_of())
}

test "each amount gets its own ending" {
  values: List<(Text, Text)> = [("нэр", "Бат"), ("low", "20"), ("high", "1,000")]
  expect fill(`{нэр}: {low:ablative} {high:dative}`, values) == "Бат: 20-оос 1,000-д"
}

test "an amount is printed just as it was given" {
  written = each("005", "+5", "-5.000", "0.5", "1 005", "123456789012345678901234567890.05")
  expect fill(`{n:ablative} {n}`, [("n", written)]) == "{written}-аас {written}"
}

test "braces in a value aren't filled" {
  expect fill(`{{{a}}}`, [("a", `{b}`), ("b", "x")]) == `{{b}}`
}

test "a malformed template is refused" {
  expect Template.parse(each(`{`, `a}`, `{a`, `{a}}`)) fails :unmatched_brace
  expect Template.parse(
    each(`{}`, `{:dative}`, `{a:}`, `{a:b:c}`, `{a{b}`, `{a b}`, `{a=b}`)
  ) fails :invalid_slot(_)
}

test "a currency sign or % can't touch a slot that takes an ending" {
  sign = each('$', '₮', '€', '%', '\u{1ecb0}')
  (before, after) = each(("", ""), ("ө US", " их"), (`{b}`, `{b}`), (`{{`, `}}`))
  source = each("{before}{sign}\{a:dative}{after}", "{before}\{a:dative}{sign}{after}")
  expect Template.parse(source) fails :touching_sign(shown) and shown == sign
}

test "a sign may stand anywhere else" {
  values: List<(Text, Text)> = [("a", "20"), ("b", "$")]
  expect fill(`${a}₮ {a}% {a:dative}`, values) == "$20₮ 20% 20-д"
  expect fill(`$ {a:dative} ₮`, values) == "$ 20-д ₮"
  expect fill(`${{{a:dative}}}%`, values) == `${20-д}%`
  expect fill(`{b}{a} №{a:dative} k{a:dative}`, values) == "$20 №20-д k20-д"
}

test "a sign may touch if it's part of another slot's amount" {
  values: List<(Text, Text)> = [("a", "20"), ("b", "5₮"), ("c", "€5"), ("d", "$5"), ("e", "")]
  expect fill(`{b}{e}{a:dative}{c}`, values) == "5₮20-д€5"
  expect fill(`{a:dative}{d:dative}`, values) == "20-д$5-т"
}

test "a slot needs a value, and an ending needs an amount" {
  expect fill(each(`{n}`, `{n:dative}`), []) fails NoValue { name: "n" }
  expect fill(`{n:dative}`, [("n", "тав")]) fails NotAnAmount { written: "тав" }
}

test "every missing entry is reported, once" {
  values: List<(Text, Text)> = [("a", "5"), ("b", "1,000,000,000,000,000")]
  expected: List<Missing> = [:ending("a", "directive"), :word(Numeral { digit: 1, zeros: 15 })]
  source = `{a:directive} {a:dative} {b:dative} {b:ablative}`
  expect fill(source, values) fails Incomplete { missing: expected }
}

table Fragment | text: Str {
  open         | `{`
  close        | `}`
  colon        | ":"
  name         | "n"
  letter       | "ө"
  line_end     | "\n"
  plain        | `{n}`
  inflected    | `{n:ablative}`
}

// The two versions agree on the ending for 5, so any difference is in how they read the template.
test "a template means what it meant to the old filler" (fragments: List<Fragment>) {
  source = fragments.map(fragment => fragment.text).join("")
  message = fill(source, [("n", "5")]) catch _ { return }
  expect message == OldFiller.fill(source, Map.of_pairs([("n", "5")]))
}

table Part  | source: Str    | filled: Str {
  open      | `{{`           | `{`
  close     | `}}`           | `}`
  text      | "ө: 007="      | "ө: 007="
  plain     | `{n}`          | "05"
  inflected | `{n:ablative}` | "05-аас"
}

test "a well-formed template is never refused" (parts: List<Part>) {
  expect fill(parts.map(part => part.source).join(""), [("n", "05")])
    == parts.map(part => part.filled).join("")
}

// A shape has < or > for an edge that is a sign and no amount's, and E for a slot with an ending.
table Neighbor | source: Str    | shape: Str {
  with_ending  | `{n:dative}`   | "E"
  with_unit    | `{usd:dative}` | "E"
  empty        | `{empty}`      | ""
  text         | " "            | "."
  sign         | "%"            | "<>"
  sign_value   | `{sign}`       | "<>"
  sign_first   | `{first}`      | "<."
  sign_last    | `{last}`       | ".>"
  dollars      | `{usd}`        | "."
  tugriks      | `{mnt}`        | "."
}

test "a message is refused just when a stray sign would touch a slot with an ending" {
  values: List<(Text, Text)> = [
    ("n", "5"),
    ("empty", ""),
    ("sign", "€"),
    ("first", "₮/сар"),
    ("last", "1,5₮"),
    ("usd", "$5"),
    ("mnt", "5₮"),
  ]
  row = [each(Neighbor.all), each(Neighbor.all), each(Neighbor.all), each(Neighbor.all)]
  (source, shape) = (row.map(item => item.source).join(""), row.map(item => item.shape).join(""))
  if shape.contains(">E") or shape.contains("E<") {
    expect fill(source, values) fails InvalidTemplate.touching_sign(_)
  } else {
    _ = fill(source, values)
  }
}
