// A plain model of all that the compare command prints, on tables with rows left out. It
// calls none of the program's code, and knows the sample tables only as lines of text.
import server/scenarios { CommandResult }
import ./drawn { DrawnAmount, Unit }
import ./samples

pub type Rows = List<List<Text>>

fn rows_of(csv: Str) -> Rows {
  csv.lines().map(line => line.split(',').map(cell => "{cell}"))
}

pub data Tables { words: Rows, endings: Rows, exceptions: Rows, units: Rows }

fn ending_in(rows: Rows, key: Str, case: Str) -> Text? {
  rows.first_where(row => row[0] == key and row[1] == case).map(row => row[2])
}

// The number that an amount's last word names.
fn last_named(amount: DrawnAmount) -> i128 {
  fraction = amount.fraction().to_int() else 0
  var rest: i128 = if fraction > 0 { fraction } else { amount.distance() / 1000 }, scale: i128 = 1
  if rest == 0 { return 0 }
  while rest % 1000 == 0 { (rest, scale) = (rest / 1000, scale * 1000) }
  if scale > 1 { return scale }
  if rest % 100 == 0 { 100 } else if rest % 10 == 0 { rest % 100 } else { rest % 10 }
}

data Lack { reason: Text }

fn Tables.word(self, amount: DrawnAmount) -> List<Text> {
  if amount.unit() is some(unit) {
    return @units.first_where(row => row[0] == unit)
      else fail Lack { reason: "no word for the unit {unit}" }
  }

  named = "{last_named(amount)}"
  @words.first_where(row => row[0] == named) else fail Lack { reason: "no word for {named}" }
}

fn Tables.ending(self, amount: DrawnAmount, case: Str) -> Text {
  row = @word(amount)
  (word, class) = (row[1], row[2])
  ending_in(@exceptions, word, case)
    else ending_in(@endings, class, case)
    else fail Lack { reason: "no {case} ending for the class {class}" }
}

// The old filler's endings, by final digit. It knows no directive.
fn old_ending(written: Str, case: Str) -> Text? {
  endings = match case {
    "dative" => "т д т т т д д д д д"
    "ablative" => "ээс ээс оос аас өөс аас гаас гоос аас өөс"
    else => return none
  }

  try endings.split(' ').get(try written[written.size - 1].to_digit(10))
}

// Every template begins with a case that it knows, so it meets a final unit before any directive.
fn old_error(written: Str) -> Text {
  last = written.chars.last() else panic("an amount has a digit")
  if last.is_digit() { return "KeyError: 'directive'" }
  "ValueError: invalid literal for int() with base 10: '{last}'"
}

// Each template is one amount in each of these cases.
pub table Form | cases: Str {
  from         | "ablative"
  to           | "dative"
  both         | "ablative dative ablative"
  toward       | "dative directive ablative"
}

const titles = ["Changed, by last spoken word", "Missing from the tables", "The old filler failed"]

data Line { form: Form, amount: DrawnAmount, shown: Text, filed: List<(Int, Text)> }

fn line_for(form: Form, amount: DrawnAmount, tables: Tables) -> Line {
  written = amount.written()
  cases = form.cases.split(' ').list()
  before = cases.filter_map(case => old_ending(written, case))
  var after = List<Text>(), filed = List<(Int, Text)>(), shown = ""
  if before.size < cases.size { filed.push((2, old_error(written))) }
  for case in cases {
    after.push(tables.ending(amount, case)) catch lack { filed.push_unique((1, lack.reason)) }
  }

  if filed.is_empty() and before != after { filed.push((0, tables.word(amount)[1])) }
  for (version, endings) in [("old", before), ("new", after)] {
    if endings.size < cases.size { continue }
    shown.add("    {version}: {endings.map(ending => "{written}-{ending}").join(" ")}\n")
  }

  Line { form, amount, shown, filed }
}

fn messages(count: Int) -> Text {
  if count == 1 { "1 message" } else { "{count} messages" }
}

fn section(lines: [Line], index: Int) -> Text {
  var labels = List<Text>(), groups = List<(i128, Text)>()
  for line in lines {
    for (its_index, label) in line.filed {
      if its_index == index { labels.push_unique(label) }
    }
  }

  for label in labels {
    members = lines.filter(line => line.filed.has((index, label)))
    least = members.sorted_by(line => line.amount.distance())[0]
    names = Set.of(members.map(line => "{line.form.name}")).keys().join(", ")
    text = "  {label}: {messages(members.size)} ({names})\n"
      + "    smallest: {least.amount.written()} in {least.form.name}\n{least.shown}"
    groups.push((least.amount.distance(), text))
  }

  if groups.is_empty() { return "" }
  "\n{titles[index]}:\n" + groups.sorted_by(group => group.0).map(group => group.1).join("")
}

pub fn expected_result(forms: [Form], amounts: [DrawnAmount], tables: Tables) -> CommandResult {
  var lines = List<Line>()
  for amount in amounts {
    for form in forms { lines.push(line_for(form, amount, tables)) }
  }

  changed = lines.count(line => line.filed.any(place => place.0 == 0))
  unchanged = lines.count(line => line.filed.is_empty())
  left = lines.count(line => line.filed.any(place => place.0 > 0))
  CommandResult {
    exit_code: if left > 0 { 1 } else { 0 },
    stdout: "{messages(lines.size)}: {changed} changed, {unchanged} unchanged, {left} not compared\n"
      + section(lines, 0)
      + section(lines, 1)
      + section(lines, 2),
    stderr: if left > 0 { "endings: {messages(left)} couldn't be compared\n" } else { "" },
  }
}

pub table Class | text: Str {
  a             | "a"
  e             | "e"
  o             | "o"
}

// The rows to leave out: words by their position, a unit, and the ablative or dative of a class.
pub data Gaps { words: List<u8>, unit: Unit?, ablative: Class?, dative: Class? }

pub fn sample_without(gaps: Gaps) -> Tables {
  var words = rows_of(samples.words_csv), endings = rows_of(samples.endings_csv)
  for at in gaps.words.first_items(4) { _ = words.remove(1 + at % (words.size - 1)) }
  for (gap, case) in [(gaps.ablative, "ablative"), (gaps.dative, "dative")] {
    if gap is some(class) {
      endings.retain(row => row[0] != class.text or row[1] != case)
    }
  }

  // € is never listed.
  units = rows_of(samples.more_units_csv)
    .filter(row => gaps.unit is not some(unit) or row[0] != unit.text)

  // An exception for a word that was left out would be refused.
  exceptions = rows_of(samples.exceptions_csv)
    .filter(row => row[0] == "for" or (words + units).any(word => word[1] == row[0]))
  Tables { words, endings, exceptions, units }
}

pub fn Tables.files(self) -> List<(Text, Text)> {
  [("words", @words), ("endings", @endings), ("exceptions", @exceptions), ("units", @units)].map(
    ((name, rows)) => {
      ("{name}.csv", rows.map(row => row.join(",") + "\n").join(""))
    }
  )
}

pub fn Form.row(self) -> Text {
  "{@name},{@cases.split(' ').map(case => "\{n:{case}}").join(" ")}"
}
