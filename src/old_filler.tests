// These tests call the real Python, in its sandbox.

fn fill(template: Str, amount: Text) -> Text {
  OldFiller.fill(template, Map.of_pairs([("n", amount)]))
}

test "the old filler picks an ending from the final digit" {
  expect fill(`{n:ablative} их`, "5") == "5-аас их"
  expect fill(`{n:ablative} их`, "12") == "12-оос их"
}

test "it treats tens, thousands and millions alike" {
  amount = each("0", "20", "1,000", "1,000,000")
  expect fill(`{n:ablative}`, amount) == "{amount}-ээс"
}

test "it fills a slot with no case, and reads a doubled brace as one" {
  expect fill(`{{{n}}}`, "Бат") == `{Бат}`
}

test "an exception comes back as a failure" {
  expect fill(`{n:directive}`, "5") fails glue.LibraryError { message: "KeyError: 'directive'" }
}
