import ./amounts { NotAnAmount, Numeral }
import ./old_filler { OldFiller }
import ./samples { fill }

test "each amount gets its own ending" {
  values: List<(Text, Text)> = [("нэр", "Бат"), ("low", "20"), ("high", "1,000")]
  expect fill(`{нэр}: {low:ablative} {high:dative}`, values) == "Бат: 20-оос 1,000-д"
}

test "an amount is printed just as it was given" {
  written = each("005", "+5", "-5.000", "0.5", "1 005", "123456789012345678901234567890.05")
  expect fill(`{n:ablative} {n}`, [("n", written)]) == "{written}-аас {written}"
}

test "braces in a value aren't filled" {
  expect fill(`{{{a}}}`, [("a", `{b}`), ("b", "x")]) == `{{b}}`
}

test "a malformed template is refused" {
  expect Template.parse(each(`{`, `a}`, `{a`, `{a}}`)) fails :unmatched_brace
  expect Template.parse(
    each(`{}`, `{:dative}`, `{a:}`, `{a:b:c}`, `{a{b}`, `{a b}`, `{a=b}`)
  ) fails :invalid_slot(_)
}

test "a slot needs a value, and an ending needs an amount" {
  expect fill(each(`{n}`, `{n:dative}`), []) fails NoValue { name: "n" }
  expect fill(`{n:dative}`, [("n", "тав")]) fails NotAnAmount { written: "тав" }
}

test "every missing entry is reported, once" {
  values: List<(Text, Text)> = [("a", "5"), ("b", "1,000,000,000,000,000")]
  expected: List<Missing> = [:ending("a", "directive"), :word(Numeral { digit: 1, zeros: 15 })]
  source = `{a:directive} {a:dative} {b:dative} {b:ablative}`
  expect fill(source, values) fails Incomplete { missing: expected }
}

table Fragment | text: Str {
  open         | `{`
  close        | `}`
  colon        | ":"
  name         | "n"
  letter       | "ө"
  line_end     | "\n"
  plain        | `{n}`
  inflected    | `{n:ablative}`
}

// The two versions agree on the ending for 5, so any difference is in how they read the template.
test "a template means what it meant to the old filler" (fragments: List<Fragment>) {
  source = fragments.map(fragment => fragment.text).join("")
  message = fill(source, [("n", "5")]) catch _ { return }
  expect message == OldFiller.fill(source, Map.of_pairs([("n", "5")]))
}

table Part  | source: Str    | filled: Str {
  open      | `{{`           | `{`
  close     | `}}`           | `}`
  text      | "ө: 007="      | "ө: 007="
  plain     | `{n}`          | "05"
  inflected | `{n:ablative}` | "05-аас"
}

test "a well-formed template is never refused" (parts: List<Part>) {
  expect fill(parts.map(part => part.source).join(""), [("n", "05")])
    == parts.map(part => part.filled).join("")
}
