import glue
import ./amounts { Numeral }
import ./samples { grammar_of }

// Each template is named by its position.
fn compared(sources: [Str], written: [Text]) -> Comparison {
  var named = List<NamedTemplate>()
  for at, source in sources {
    named.push(NamedTemplate { name: "{at}", template: Template.parse(source) })
  }

  compare(named, written.map(text => Amount.parse(text)), grammar_of())
}

fn Comparison.totals(self) -> (Int, Int, Int) { (@changed, @unchanged, @not_compared) }

test "changes are grouped by spoken word, each with its smallest example" {
  result = compared([`{who}: {n:ablative}`], ["10,000", "5", "120", "-50,000", "9000", "90"])
  expect result.totals() == (4, 2, 0)
  expect result.groups.size == 2 and result.groups[:changed("хорь")].count == 1
  thousands = result.groups[:changed("мянга")]
  expect thousands.count == 3
  expect thousands.smallest.before == `{who}: 9000-ээс`
    and thousands.smallest.after == `{who}: 9000-аас`
}

test "a tie goes to the first amount, and then the first template" {
  result = compared([`{n:dative}`, `{n:ablative}`, `{n:genitive}`], ["-10", "10.0"])
  group = result.groups[:changed("арав")]
  expect group.templates.keys() == ["1", "2"]
  expect group.smallest.amount.written == "-10" and group.smallest.template == "1"
}

test "a name that takes an ending anywhere gets the amount everywhere" {
  result = compared([`{n} {n:ablative} {n} {m:dative}`], ["20"])
  expect result.groups[:changed("хорь")].smallest.after == "20 20-оос 20 20-д"
}

test "a missing entry is reported, and the other messages are still compared" {
  result = compared([`{n:ablative}`], ["7{"0".repeat(16)}", "2{"0".repeat(15)}", "20"])
  expect result.totals() == (1, 0, 2)
  group = result.groups[:missing(:word(Numeral { digit: 1, zeros: 15 }))]
  expect group.count == 2 and group.smallest.amount.written == "2000000000000000"
  expect group.smallest.after is none
}

test "a message that neither version can fill is listed for both, and counted once" {
  result = compared([`{n:directive}`], ["5"])
  expect result.totals() == (0, 0, 1)
  expect result.groups.has(:old_filler_failed("KeyError: 'directive'"))
  expect result.groups.has(:missing(:ending("a", "directive")))
}

test "a message is listed under every one of its reasons, and once under each" {
  result = compared([`{n:directive} {n:vocative} {n:dative} {n:privative} {n:vocative}`], ["5"])
  expect result.totals() == (0, 0, 1)
  expect result.groups.keys() == [
    :old_filler_failed("KeyError: 'directive'"),
    :missing(:ending("a", "directive")),
    :missing(:ending("a", "vocative")),
    :missing(:ending("a", "privative")),
  ]
  expect result.groups.all((_, group) => group.count == 1)
}

test "a failure of the old filler isn't taken for a change" {
  OldFiller.fill.answer_next(glue.LibraryError { message: "broken" })
  result = compared([`{n:ablative}`], ["20", "20"])
  expect result.totals() == (1, 0, 1)
  expect result.groups[:old_filler_failed("broken")].smallest.after == "20-оос"
}

test "a change that has no word to be grouped under is still reported" {
  OldFiller.fill.answer_next("other")
  result = compared(["text"], ["1{"0".repeat(15)}"])
  expect result.totals() == (0, 0, 1) and result.groups.size == 1
}

// The ablative endings of numbers that end in 0, written out by hand. The old filler gives them all
// "ээс".
table Round | step: Int | offset: Int | word: Str | ending: Str {
  twenty    | 100       | 20          | "хорь"    | "оос"
  ninety    | 100       | 90          | "ер"      | "ээс"
  hundred   | 1000      | 300         | "зуу"     | "гаас"
  thousand  | 1_000_000 | 40_000      | "мянга"   | "аас"
}

test "the groups match a simple model" (drawn: List<(Round, u8)>) {
  numbers = drawn.map(((round, steps)) => (round, round.step * steps + round.offset))
  result = compared([`{n:ablative}`], numbers.map(((_, number)) => number.with_commas()))
  changed = drawn.count(((round, _)) => round.ending != "ээс")
  expect result.totals() == (changed, drawn.size - changed, 0)
  expect result.groups.values().sum(group => group.count) == changed

  for round in Round.all {
    members = numbers.filter(pair => pair.0 == round and round.ending != "ээс").map(pair => pair.1)
    smallest = members.min() else continue
    group = result.groups[:changed(round.word)]
    expect group.count == members.size
    expect group.smallest.after == "{smallest.with_commas()}-{round.ending}"
  }
}
