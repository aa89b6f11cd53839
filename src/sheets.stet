// Reads the rows of a CSV file by column name, and says where anything is wrong.
import csv
import unicode

const separators: List<csv.Separator> = [',', ';', '\t', '|']

pub data InputError { file: Text, line: Size?, problem: Text }

pub InputError is Shown {
  fn text(self) -> Text {
    if @line is some(line) { "{@file}:{line}: {@problem}" } else { "{@file}: {@problem}" }
  }
}

pub data Sheet { name: Str, text: Str }

// What a file's header says of its rows. `positions` says where each of `columns` is.
data Layout { separator: csv.Separator, width: Size, columns: [Str], positions: List<Size> }

pub type Row { sheet: Sheet, reader: read csv.Reader, layout: read Layout }

pub fn Sheet.error(self, problem: Str) -> InputError {
  InputError { file: @name, line: none, problem }
}

pub fn Sheet.error_at(self, line: Size, problem: Str) -> InputError {
  InputError { file: @name, line, problem }
}

// Visits each row that isn't blank. Columns other than `columns` are ignored.
pub fn Sheet.each_row(self, columns: [Str], visit: fn(Row) fails InputError) {
  separator = @separator_for(columns)
  {
    var reader = csv.reader(@text, separator)
    layout = @read_header(edit reader, columns, separator)
    while reader.next() {
      row = Row { sheet: self, reader, layout }
      row.check()
      if not is_blank(reader.row) { visit(row) }
    }
  } catch csv.ParseError(e) {
    fail @error_at(e.line, "{e.kind.message()}")
  }
}

// A spreadsheet in Chile saves with semicolons. The guess only chooses which mistake is reported.
fn Sheet.separator_for(self, columns: [Str]) -> csv.Separator {
  separators.first_where(candidate => @has_columns(columns, candidate))
    else csv.guess_separator(@text)
}

fn Sheet.has_columns(self, columns: [Str], separator: csv.Separator) -> Bool {
  var reader = csv.reader(@text, separator)
  has_header = reader.next() catch _ { return false }
  has_header and columns.all(column => reader.row.any(cell => is_heading(cell, column)))
}

// The header must have each of `columns` once, so that a misspelled one isn't taken for blank
// cells. It mustn't hold the records, as it would if the file had lost its line breaks.
fn Sheet.read_header(
  self,
  edit reader: csv.Reader,
  columns: [Str],
  separator: csv.Separator,
) -> Layout {
  header = if reader.next() { copy reader.row } else { [] }
  @check_dittos(header, reader.line, separator)
  if header.any(heading => has_date(heading)) and not @has_rows(separator) {
    fail @error_at(
      reader.line,
      "the header has a date in it, and there are no rows."
        + " If records are on its line, give each a line of its own",
    )
  }

  positions = columns.map(column => @position_of(column, header, reader.line))
  Layout { separator, width: header.size, columns, positions }
}

fn Sheet.position_of(self, column: Str, header: [Text], line: Size) -> Size {
  at = header.find_where(cell => is_heading(cell, column))
    else fail @error("there's no column called {column}")
  if header[at + 1..].any(cell => is_heading(cell, column)) {
    fail @error_at(line, "two columns are called {column}")
  }

  at
}

// A file's first heading may still have its byte-order mark.
fn is_heading(cell: Str, column: Str) -> Bool {
  unicode.trim(cell.trim_prefix("\u{feff}")).equals_no_case_ascii(column)
}

fn Sheet.has_rows(self, separator: csv.Separator) -> Bool {
  var reader = csv.reader(@text, separator)
  _ = reader.next()
  while reader.next() {
    if not is_blank(reader.row) { return true }
  }

  false
}

// Only the shape counts, since a record with a mistyped date mustn't be lost either.
fn has_date(heading: Str) -> Bool {
  shape = heading.bytes.map(byte => if byte.is_digit() { u8('0') } else { byte })
  shape.contains("0000-00-00")
}

// Refuses a row that isn't just one record, whatever the file is for.
fn Row.check(self) {
  @sheet.check_dittos(@reader.row, @line(), @layout.separator)
  if @reader.row.size != @layout.width {
    fail @error("a row has a different number of cells than the header")
  }

  // Two lists of trucks that were joined would otherwise gain one that's called "truck".
  if @layout.columns.all(column => is_heading(@cell(column), column)) {
    fail @error("the header is repeated")
  }
}

fn is_blank(cells: [Text]) -> Bool { cells.all(cell => cell.is_blank()) }

// Two ditto marks are valid CSV, for one cell that holds all the rows from one to the other.
fn Sheet.check_dittos(self, cells: [Text], first_line: Size, separator: csv.Separator) {
  at = cells.find_where(cell => is_between_dittos(cell, separator)) else return
  fail @error_at(
    first_line + cells[..at].sum(cell => cell.count("\n")),
    "a lone quote joins this line to a later one."
      + " If they're ditto marks, write out what they stand for",
  )
}

// A cell with a line break was quoted, so each quote has a separator or a line's edge outside it.
// It stands alone if it has one on the inside too.
fn is_between_dittos(cell: Str, separator: csv.Separator) -> Bool {
  last = cell.bytes.last() else return false
  (last == separator or last == '\n')
    and (cell[0] == separator or cell[0] == '\n' or cell.starts_with("\r\n"))
    and cell.has('\n')
}

pub fn Row.line(self) -> Size { @reader.line }

pub fn Row.error(self, problem: Str) -> InputError { @sheet.error_at(@line(), problem) }

fn Row.cell(self, column: Str) -> Str {
  at = @layout.columns.find(column) else panic("each_row was told of this column")
  @reader.row[@layout.positions[at]]
}

// Returns none for a blank cell.
pub fn Row.optional(self, column: Str) -> Str? {
  cell = @cell(column)
  if cell.is_blank() { none } else { unicode.trim(cell) }
}

pub fn Row.required(self, column: Str) -> Str {
  @optional(column) else fail @error("the {column} is blank")
}
