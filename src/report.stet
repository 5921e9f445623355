// Writes a Comparison for a translator to read.
import printf
import ./comparison { Comparison, Group, Heading }

table Section | title: Str {
  changed     | "Changed, by last spoken word"
  missing     | "Missing from the tables"
  failed      | "The old filler failed"
}

fn section_and_label(heading: Heading) -> (Section, Text) {
  match heading {
    :changed(word) => (:changed, word)
    :missing(entry) => (:missing, "{entry}")
    :old_filler_failed(reason) => (:failed, reason)
  }
}

// Keeps a message with several lines on one line of the report.
fn one_line(text: Str) -> Text {
  printf.replace_control_chars(text.replace("\r", `\r`).replace("\n", `\n`).replace("\t", `\t`))
}

fn group_lines(label: Str, group: Group) -> List<Text> {
  smallest = group.smallest
  var lines: List<Text> = [
    "  {label}: {group.count.with_noun("message", "messages")} ({group.templates.keys().join(", ")})",
    "    smallest: {smallest.amount.written} in {smallest.template}",
  ]

  if smallest.before is some(text) { lines.push("    old: {text}") }
  if smallest.after is some(text) { lines.push("    new: {text}") }
  lines
}

fn summary(result: Comparison) -> Text {
  total = result.changed + result.unchanged + result.not_compared
  "{total.with_noun("message", "messages")}: {result.changed.with_commas()} changed, "
    + "{result.unchanged.with_commas()} unchanged, {result.not_compared.with_commas()} not compared"
}

pub fn render(result: Comparison) -> Text {
  var groups = result.groups.entry_list(), lines: List<Text> = [summary(result)]
  groups.sort_by(entry => entry.value.smallest.amount.number.magnitude())
  for section in Section.all {
    var body = List<Text>()
    for entry in groups {
      (its_section, label) = section_and_label(entry.key)
      if its_section == section { body.append(group_lines(label, entry.value)) }
    }

    if not body.is_empty() { lines.append(["", "{section.title}:"] + body) }
  }

  lines.map(line => one_line(line) + "\n").join("")
}
