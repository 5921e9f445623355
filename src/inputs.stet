// Reads the templates and the amounts that the two fillers are compared on.
import csv
import ./amounts { Amount }
import ./comparison { NamedTemplate }
import ./sheets { InvalidRow, Sheet }
import ./templates { Template }

type TemplateName = Text where not it.is_blank(), "can't be blank"
data TemplateRow { name: TemplateName, template: Text }
TemplateRow is csv.Csv

pub fn read_templates(sheet: Sheet) -> List<NamedTemplate> {
  var named = List<NamedTemplate>(), names = Set<Text>()
  sheet.each_row<TemplateRow>(row => {
    if names.has(row.name) {
      fail InvalidRow { reason: "an earlier template has this name" }
    }

    template = Template.parse(row.template) catch e { fail InvalidRow { reason: "{e}" } }
    names.add(row.name)
    named.push(NamedTemplate { name: row.name, template })
  })

  named
}

spec fn entries(lines: [Str]) -> [[u8]] {
  lines.filter(line => not line.is_blank()).map(line => line.trim())
}

// This file has an amount on each line. It isn't CSV, so that 1,000 needs no quotes.
pub fn read_amounts(sheet: Sheet) -> List<Amount> {
  // Each line that isn't blank gives one amount, in order, and only the spaces around it are lost.
  claim if succeeds {
    result.map(amount => amount.written.bytes)
      == entries(sheet.text.trim_prefix("\u{feff}").lines())
  }

  var found = List<Amount>()
  lines = sheet.text.trim_prefix("\u{feff}").lines()
  for at, line in lines {
    invariant found.map(amount => amount.written.bytes) == entries(lines[..at])

    if line.is_blank() { continue }
    found.push(Amount.parse(line.trim()) catch e { fail sheet.invalid(at + 1, "{e}") })
  }

  found
}
