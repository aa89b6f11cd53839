import time

fn read_pairs(text: Str) -> Text {
  var seen = List<Text>()
  Sheet { name: "x.csv", text }.each_row(["a", "b"], row => {
    seen.push("{row.line()} {row.required("a")} {row.optional("b") else "-"}")
  }) catch e {
    return "{e}"
  }

  seen.join(", ")
}

test "a spreadsheet's habits are accepted" {
  expect read_pairs("a,b\n1,2\n3,\n") == "2 1 2, 3 3 -"
  expect read_pairs("\u{feff}B; A ;note\r\n 2,5 ;1;x\r\n;;\r\n\r\n4;3;\r\n") == "2 1 2,5, 5 3 4"
  expect read_pairs("a;b;;\n1;2;;\n") == "2 1 2"
  expect read_pairs("a,b\n") == ""
}

test "columns that aren't read may share a name" {
  expect read_pairs("a,note,b,Note\n1,x,2,y\n") == "2 1 2"
}

test "a heading that isn't read doesn't hide the separator" {
  (text, expected) = each(
    ("a;b;\"work\norder\"\n1;2;x\n", "3 1 2"),
    ("a;b;make, model, year, size\n1;2;x\n", "2 1 2"),
    ("\u{feff}\r\na;b\r\n1;2\r\n", "3 1 2"),
  )
  expect read_pairs(text) == expected
}

test "a mistake is reported with its place" {
  expect read_pairs("") == "x.csv: there's no column called a"
  expect read_pairs("a,c\n") == "x.csv: there's no column called b"
  expect read_pairs("a,b\n1,2\n ,3\n") == "x.csv:3: the a is blank"
  expect read_pairs("a,b\n1,2,3\n").starts_with("x.csv:2: ")
  expect read_pairs("a,b,A\n1,2,3\n").starts_with("x.csv:1: ")
}

const ditto = "a lone quote joins this line to a later one. If they're ditto marks, write out what they stand for"

test "lone quotes that join lines are refused at the first one's line" {
  (text, line) = each(
    ("a,b\n1,\"\n2,\"", 2),
    ("a,b\r\n\r\n1,\"\r\n2,3\r\n4,\"\r\n5,\"\r\n", 3),
    ("a;n;b\n1;\";2\n3;\";4\n", 2),
    ("n,a,b\n\",1,2\n\",3,4\n", 2),
    ("a,b,n\n1,\"x\ny\",\"\n3,4,\"\n", 3),  // The row begins on an earlier line.
    ("a,b,n\n1,2,\"\n3,\",4\n", 2),         // The joined row has too many cells.
    ("a,b\n\"\n\",\n", 2),                  // The joined row is blank.
    ("\u{feff}\",a,b\n\",1,2\n", 1),        // The header is joined to a row.
  )
  expect read_pairs(text) == "x.csv:{line}: {ditto}"
}

test "other quoted cells are read, even over several lines" {
  note = each(",", "", "x\ny", "\nx", "x,\n", ";\n;", "\"\"\n\"\"", ",\n,\"\"", " \n ")
  expect read_pairs("a,n,b\n1,\"{note}\",2\n") == "2 1 2"
}

// Where a row has a ditto mark, if it has one.
type Ditto = before | between | after

test "ditto marks never lose a row" (marks: List<Ditto?>) {
  separator = each(",", ";", "\t", "|")
  line_end = each("\n", "\r\n")
  rows = marks.map(mark => {
    notes = Ditto.all.map(place => if mark == place { "\"" } else { "x" })
    "{notes[0]},1,{notes[1]},2,{notes[2]}{line_end}"
  })

  outcome = read_pairs("n,a,n,b,n{line_end}{rows.join("")}".replace(",", separator))
  if marks.find_where(mark => mark is not none) is some(first) {
    expect outcome.starts_with("x.csv:{first + 2}: ")
  } else {
    expect outcome.count("1 2") == marks.size
  }
}

test "a header alone is refused if a heading has a date in it, and not otherwise" {
  ending = each("", "\n", "\r\n\r\n", "\n,,\n")
  dated = each("2026-03-31", "note2026-03-31T17:20", "\"as of\n2026-03-31\"", "2026-31-03")
  expect read_pairs("a,b,{dated}{ending}").starts_with("x.csv:1: the header has a date in it")
  expect read_pairs("a,b,{dated}\n1,2,x{ending}").ends_with(" 1 2")

  other = each("note", "2026", "2026-03", "2026-3-31", "31-03-2026", "2026/03/31", "OT-4411")
  expect read_pairs("a,b,{other}{ending}") == ""
}

// What's left where a line break was lost.
table Joint | text: Str {
  nothing   | ""
  space     | " "
  separator | ","
}

data Paste { dates: List<Day>, joint: Joint, has_note: Bool, blank_lines: Few, empty_rows: Few }
type Day = Int where 0 <= it <= 20_000
type Few = Int where 0 <= it <= 2

test "rows that are joined to the header are never lost" (paste: Paste, lost: u8) {
  separator = each(",", ";", "\t", "|")
  note = if paste.has_note { ",note" } else { "" }
  rows = paste.dates.map(day => "{time.date(Moment.from_seconds(day * 86_400))} 08:00,x{note}")
  joined = min(Int(lost), rows.size)
  header = (["a,b{note}"] + rows[..joined]).join(paste.joint.text)
  empty_row = ",".repeat(header.count(",")) + "\n"
  text = "\n".repeat(paste.blank_lines)
    + "{header}\n{empty_row.repeat(paste.empty_rows)}{rows[joined..].join("\n")}"

  outcome = read_pairs(text.replace(",", separator))
  if joined == 0 {
    expect outcome.count(" 08:00 x") == rows.size and not outcome.contains("x.csv")
  } else if joined == rows.size {
    expect outcome.starts_with("x.csv:{paste.blank_lines + 1}: ")
  } else {
    expect outcome.starts_with("x.csv:")
  }
}

test "a second file's header is never read as a row" {
  columns: List<Str> = each(["truck"], ["truck", "start"])
  separator = each(",", ";")
  second = each("truck,start,kind", "\u{feff}truck,start,kind", " Truck ,START,other")
  text = "truck,start,kind\nT1,start,truck\n{second}\nT2,1,truck".replace(",", separator)
  expect Sheet { name: "x.csv", text }.each_row(columns, _ => {}) fails InputError {
    line: 3,
    problem: "the header is repeated",
    ..,
  }
}

// A heading or a cell is made of these.
table Piece | text: Str {
  word      | "note"
  comma     | ","
  semicolon | ";"
  tab       | "\t"
  bar       | "|"
  quote     | "\""
  new_line  | "\n"
}

data Column { heading: List<Piece>, cell: List<Piece> }

fn spelled(pieces: [Piece]) -> Text { pieces.map(piece => piece.text).join("") }

// Walks through the text as it's written, and returns the line of the first lone quote that opens
// a cell which another closes on a later line.
fn model_ditto_line(text: Str, separator: csv.Separator) -> Int? {
  padded = "\n{text.replace("\r\n", "\n")}\n".into_bytes()
  var line = 1, opened_alone_on: Int? = none, quotes = 0
  for at in 1..padded.size - 1 {
    if padded[at] == '\n' { line += 1 }
    if padded[at] != '"' { continue }
    is_alone = [padded[at - 1], padded[at + 1]].all(side => side == separator or side == '\n')
    quotes += 1
    if quotes % 2 == 0 {
      if is_alone and opened_alone_on is some(first) and first < line { return first }
    } else if padded[at - 1] != '"' {
      opened_alone_on = if is_alone { line } else { none }
    }
  }

  none
}

test "other columns change nothing, whatever they hold, unless it looks like ditto marks" (
  before: List<Column>,
  after: List<Column>,
) {
  separator: csv.Separator = each(',', ';', '\t', '|')
  var writer = csv.Writer.for_programs(separator)
  writer.write_row(
    before.map(other => spelled(other.heading))
      + ["a", "b"]
      + after.map(other => spelled(other.heading))
  )
  writer.write_row(
    before.map(other => spelled(other.cell)) + ["1", "2"] + after.map(other => spelled(other.cell))
  )

  text = writer.take_text()
  sheet = Sheet { name: "x.csv", text }
  if model_ditto_line(text, separator) is some(line) {
    expect read_pairs(text) == "x.csv:{line}: {ditto}"
    return
  }

  var seen = List<Text>()
  sheet.each_row(["a", "b"], row => { seen.push("{row.required("a")} {row.required("b")}") })
  expect seen == ["1 2"]
}
