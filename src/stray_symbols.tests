import ./samples { fill }
import ./templates { Template }

test "a currency sign or % can't touch a slot that takes an ending" {
  symbol = each('$', '₮', '€', '%', '\u{1ecb0}')
  (before, after) = each(("", ""), ("ө US", " их"), (`{b}`, `{b}`), (`{{`, `}}`))
  source = each("{before}{symbol}\{a:dative}{after}", "{before}\{a:dative}{symbol}{after}")
  expect Template.parse(source) fails StraySymbol { symbol: shown } and shown == symbol
}

test "a symbol may stand anywhere else" {
  values: List<(Text, Text)> = [("a", "20"), ("b", "$")]
  expect fill(`${a}₮ {a}% {a:dative}`, values) == "$20₮ 20% 20-д"
  expect fill(`$ {a:dative} ₮`, values) == "$ 20-д ₮"
  expect fill(`${{{a:dative}}}%`, values) == `${20-д}%`
  expect fill(`{b}{a} №{a:dative} k{a:dative}`, values) == "$20 №20-д k20-д"
}

test "a symbol may touch if it's part of another slot's amount" {
  values: List<(Text, Text)> = [("a", "20"), ("b", "5₮"), ("c", "€5"), ("d", "$5"), ("e", "")]
  expect fill(`{b}{e}{a:dative}{c}`, values) == "5₮20-д€5"
  expect fill(`{a:dative}{d:dative}`, values) == "20-д$5-т"
}

// A shape has < or > for an edge that is a symbol and no amount's, and E for a slot with an ending.
table Neighbor | source: Str    | shape: Str {
  with_ending  | `{n:dative}`   | "E"
  with_unit    | `{usd:dative}` | "E"
  empty        | `{empty}`      | ""
  text         | " "            | "."
  symbol       | "%"            | "<>"
  symbol_value | `{symbol}`     | "<>"
  symbol_first | `{first}`      | "<."
  symbol_last  | `{last}`       | ".>"
  dollars      | `{usd}`        | "."
  tugriks      | `{mnt}`        | "."
}

test "a message is refused just when a stray symbol would touch a slot with an ending" {
  values: List<(Text, Text)> = [
    ("n", "5"),
    ("empty", ""),
    ("symbol", "€"),
    ("first", "₮/сар"),
    ("last", "1,5₮"),
    ("usd", "$5"),
    ("mnt", "5₮"),
  ]
  row = [each(Neighbor.all), each(Neighbor.all), each(Neighbor.all), each(Neighbor.all)]
  (source, shape) = (row.map(item => item.source).join(""), row.map(item => item.shape).join(""))
  if shape.contains(">E") or shape.contains("E<") {
    expect fill(source, values) fails StraySymbol { .. }
  } else {
    _ = fill(source, values)
  }
}
