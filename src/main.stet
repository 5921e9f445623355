// endings fill [--max N] TABLES TEMPLATE NAME=VALUE...
// endings compare TABLES TEMPLATES AMOUNTS
//
// Only this module reads files and prints.
import cli
import io
import system
import ./amounts
import ./comparison
import ./grammar { Grammar }
import ./inputs
import ./report
import ./sheets { Sheet }
import ./shortening { Limit }
import ./stray_symbols
import ./tables
import ./templates { Incomplete, Template }

// Chooses the Mongolian ending after a number by how the number is spoken. TABLES is the folder
// that has the translator's words.csv, endings.csv and exceptions.csv, and any units.csv.
data Options { command: Command }

type Command =
  | fill(Fill)        // fill one template
  | compare(Compare)  // list what changes from the old filler

// std/cli escapes bytes that aren't UTF-8, and a message mustn't show those escapes.
type Argument = Text where system.raw_name_bytes(it) == it.bytes, "must be UTF-8 text"

data Fill {
  tables: cli.File,
  template: Argument,      // such as "{amount:ablative} их"
  values: List<Argument>,  // such as amount=20,000
  max: Text?,              // shorten the message to at most N characters
}

data Compare {
  tables: cli.File,
  templates: cli.File,  // a CSV file with the columns name and template
  amounts: cli.File,    // a file with an amount on each line
}

Options is cli.Cli { command as "COMMAND" }

Fill is cli.Cli {
  tables as "TABLES", template as "TEMPLATE", values as "VALUE", max as "--max N"
}

Compare is cli.Cli {
  tables as "TABLES", templates as "TEMPLATES", amounts as "AMOUNTS"
}

const exit_incomplete: u8 = 1
const exit_bad_input: u8 = 2
const exit_output_lost: u8 = 3

// Why a run ends early, with a line for the user about each thing that's wrong.
data Stop { exit_code: u8, reasons: List<Text> }

claim never uses Stdout except [print, cli.read, cli.report]
claim never uses print except [fill, compare]

fn bad_input(reason: Text) -> Stop { Stop { exit_code: exit_bad_input, reasons: [reason] } }

fn read_text(path: Path) -> Text {
  io.read_text(path) catch e { fail bad_input("{e}") }
}

fn read_sheet(file: cli.File) -> Sheet { Sheet { name: file.text(), text: read_text(file.path()) } }

// Whether a sheet has the text that was read from this file.
spec fn is_read_from(sheet: Sheet, file: cli.File) -> Bool {
  any io.read_text(path) returned text {
    path.display() == file.path().display() and text == sheet.text
  }
}

fn read_table(folder: Path, name: Text) -> Sheet {
  Sheet { name, text: read_text("{folder}/{name}") }
}

// A link that leads nowhere exists, so it's reported and isn't taken for an absent table.
fn read_optional_table(folder: Path, name: Text) -> Sheet? {
  exists = io.exists("{folder}/{name}") catch e { fail bad_input("{e}") }
  if exists { read_table(folder, name) } else { none }
}

fn read_grammar(folder: Path) -> Grammar {
  words = read_table(folder, "words.csv")
  endings = read_table(folder, "endings.csv")
  exceptions = read_table(folder, "exceptions.csv")
  units = read_optional_table(folder, "units.csv")
  tables.read_grammar(words, endings, exceptions, units) catch e { fail bad_input("{e}") }
}

fn print(text: Str) {
  claim if succeeds { io.printed() == text.bytes }

  io.write_stdout(text) catch e {
    fail Stop { exit_code: exit_output_lost, reasons: ["the output is incomplete: {e}"] }
  }
}

spec fn has_pair(values: Map<Text, Text>, argument: Str) -> Bool {
  argument.cut('=') is (name, some(given)) and values.get(name) is some(value) and value == given
}

fn parse_values(arguments: [Text]) -> Map<Text, Text> {
  // Each NAME=VALUE gives that name just that value, and there are no other values.
  claim if succeeds {
    result.size == arguments.size and every argument in arguments { has_pair(result, argument) }
  }

  var values = Map<Text, Text>()
  for at, argument in arguments {
    invariant values.size == at and every done in arguments[..at] { has_pair(values, done) }

    (name, some(value)) = argument.cut('=') else fail bad_input("\"{argument}\" isn't NAME=VALUE")
    if values.has(name) { fail bad_input("{name} has two values") }
    values[name] = value
  }

  values
}

// A number that's too large for a Size becomes the largest one, which every message fits too.
fn parse_limit(given: Str) -> Limit {
  claim succeeds == (parsed_int(given) is some(written) and written >= 1)
  claim if succeeds {
    parsed_int(given) is some(written) and result == min(written, Size.largest())
  }

  number = given.trim_prefix("+").bytes.parse_size_clamped()
  if number is some(limit) and limit >= 1 { return limit }
  fail bad_input("--max must be a whole number, 1 or more")
}

fn fill(options: Fill) {
  // All that's printed is the given template, filled with the given values by the given tables.
  claim print.calls.size <= 1 and if succeeds { print returned _ }
  claim before print(text) {
    last read_grammar(folder) returned grammar
      and folder.display() == options.tables.path().display()
      and Template.parse(options.template) returns template
      and parse_values(options.values) returns values
      and match options.max {
        none => template.fill(values, grammar) returns message and text == message + "\n"
        some(given) => parse_limit(given) returns limit
          and shortening.fill_within(template, values, grammar, limit) returns message
          and text == message + "\n"
      }
  }

  limit: Limit? = if options.max is some(given) { parse_limit(given) } else { none }
  template = Template.parse(options.template) catch e { fail bad_input("{e}") }
  values = parse_values(options.values)
  grammar = read_grammar(options.tables.path())
  message = match limit {
    none => template.fill(values, grammar)
    some(most) => shortening.fill_within(template, values, grammar, most)
  } catch e {
    fail match e {
      Incomplete(incomplete) => Stop {
        exit_code: exit_incomplete,
        reasons: incomplete.missing.map(entry => "the tables have {entry}"),
      }
      stray_symbols.StraySymbol(reason) => bad_input("{reason}")
      templates.NoValue(reason) => bad_input("{reason}")
      amounts.NotAnAmount(reason) => bad_input("{reason}")
    }
  }

  print("{message}\n")
}

fn compare(options: Compare) {
  // All that's printed is the report on the templates, amounts and tables that were read.
  claim print.calls.size <= 1 and if succeeds { print returned _ }
  claim before inputs.read_templates(sheet) { is_read_from(sheet, options.templates) }
  claim before inputs.read_amounts(sheet) { is_read_from(sheet, options.amounts) }
  claim before comparison.compare(compared_templates, compared_amounts, used) {
    (last inputs.read_templates returned found and found == compared_templates)
      and (last inputs.read_amounts returned listed and listed == compared_amounts)
      and (last read_grammar returned supplied and identical(supplied, used))
  }

  claim before print(text) {
    last comparison.compare returned found and text == report.render(found)
  }

  // It only succeeds if every message was compared.
  claim if succeeds {
    last comparison.compare returned found and found.not_compared == 0
  }

  grammar = read_grammar(options.tables.path())
  template_sheet = read_sheet(options.templates)
  amount_sheet = read_sheet(options.amounts)
  named_templates = inputs.read_templates(template_sheet) catch e { fail bad_input("{e}") }
  all_amounts = inputs.read_amounts(amount_sheet) catch e { fail bad_input("{e}") }

  result = comparison.compare(named_templates, all_amounts, grammar)
  print(report.render(result))
  if result.not_compared > 0 {
    reason = "{result.not_compared.with_noun("message", "messages")} couldn't be compared"
    fail Stop { exit_code: exit_incomplete, reasons: [reason] }
  }
}

fn run(command: Command) {
  match command {
    :fill(options) => fill(options)
    :compare(options) => compare(options)
  }
}

fn main() -> u8 {
  // At most one command is run, and it gets just what the command line gave.
  claim fill.calls.size + compare.calls.size <= 1
  claim before fill(given) {
    last cli.read<Options> returned options and identical(options.command, :fill(given))
  }

  claim before compare(given) {
    last cli.read<Options> returned options and identical(options.command, :compare(given))
  }

  options = cli.read<Options>("endings", reject_repeats: true) catch e { return cli.report(e) }
  run(options.command) catch stop {
    for reason in stop.reasons { Log.line("endings: {system.unquoted_line(reason)}") }
    return stop.exit_code
  }

  0
}
