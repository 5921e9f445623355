// Reads the rows of a CSV file, and says where any mistake in one is.
import csv

pub data Sheet { name: Text, text: Text }
pub data InvalidSheet { name: Text, reason: Text }

InvalidSheet is Shown {
  fn text(self) -> Text { "{@name}: {@reason}" }
}

// What a row's handler fails with.
pub data InvalidRow { reason: Text }

pub fn Sheet.invalid(self, line: Int, reason: Str) -> InvalidSheet {
  InvalidSheet { name: @name, reason: "line {line}: {reason}" }
}

pub fn Sheet.each_row<Row: csv.Csv + Owned>(self, handle: fn(Row) fails InvalidRow) {
  {
    var reader = csv.named_reader(@text, ',')
    for column in csv.column_names<Row>() {
      if not reader.names.has(column) {
        fail InvalidSheet { name: @name, reason: "the header has no column {column}" }
      }
    }

    while reader.next() {
      // A spreadsheet saves an empty row as just its commas.
      if reader.row.all(cell => cell.is_blank()) { continue }
      row = reader.decode<Row>()
      handle(row) catch e { fail @invalid(reader.line, e.reason) }
    }
  } catch e {
    fail match e {
      InvalidSheet(invalid) => invalid
      csv.ParseError(error) => @invalid(error.line, "{error.kind.message()}")
      csv.RecordError(error) => @invalid(error.line, "{error.column} {error.message}")
    }
  }
}
