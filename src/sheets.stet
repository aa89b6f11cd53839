// Reads the rows of a CSV file by column name, and says where anything is wrong.
import csv
import unicode

pub data InputError { file: Text, line: Size?, problem: Text }

pub InputError is Shown {
  fn text(self) -> Text {
    if @line is some(line) { "{@file}:{line}: {@problem}" } else { "{@file}: {@problem}" }
  }
}

pub data Sheet { name: Str, text: Str }

pub type Row { file: Str, reader: read csv.Reader }

pub fn Sheet.error(self, problem: Str) -> InputError {
  InputError { file: @name, line: none, problem }
}

// The header must have all of `columns`, so that a misspelled one isn't taken for blank cells.
// Other columns are ignored.
pub fn Sheet.each_row(self, columns: [Str], visit: fn(Row) fails InputError) {
  // A spreadsheet in Chile saves with semicolons.
  (header, _) = @text.trim_start().cut('\n')
  {
    var reader = csv.named_reader(@text, csv.guess_separator(header))
    reader.rename_columns(name => unicode.trim(name).lower_ascii())
    for column in columns {
      if not reader.names.any(name => name == column) {
        fail @error("there's no column called {column}")
      }
    }

    while reader.next() {
      if reader.row.all(cell => cell.is_blank()) { continue }
      row = Row { file: @name, reader }

      // Two lists of trucks that were joined would otherwise gain one that's called "truck".
      if columns.all(column => is_heading(row.optional(column) else "", column)) {
        fail row.error("the header is repeated")
      }

      visit(row)
    }
  } catch csv.ParseError(e) {
    fail InputError { file: @name, line: e.line, problem: "{e.kind.message()}" }
  }
}

// A file's first heading may still have its byte-order mark.
fn is_heading(cell: Str, column: Str) -> Bool {
  unicode.trim(cell.trim_prefix("\u{feff}")).equals_no_case_ascii(column)
}

pub fn Row.line(self) -> Size { @reader.line }

pub fn Row.error(self, problem: Str) -> InputError {
  InputError { file: @file, line: @line(), problem }
}

// Returns none for a blank cell.
pub fn Row.optional(self, column: Str) -> Str? {
  cell = @reader.get(column) else panic("each_row was told of this column")
  if cell.is_blank() { none } else { unicode.trim(cell) }
}

pub fn Row.required(self, column: Str) -> Str {
  @optional(column) else fail @error("the {column} is blank")
}
