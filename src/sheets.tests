fn read_pairs(text: Str) -> Text {
  var seen = List<Text>()
  Sheet { name: "x.csv", text }.each_row(["a", "b"], row => {
    seen.push("{row.line()} {row.required("a")} {row.optional("b") else "-"}")
  }) catch e {
    return "{e}"
  }

  seen.join(", ")
}

test "a spreadsheet's habits are accepted" {
  expect read_pairs("a,b\n1,2\n3,\n") == "2 1 2, 3 3 -"
  expect read_pairs("\u{feff}B; A ;note\r\n 2,5 ;1;x\r\n;;\r\n\r\n4;3;\r\n") == "2 1 2,5, 5 3 4"
  expect read_pairs("a;b;;\n1;2;;\n") == "2 1 2"
  expect read_pairs("a,b\n") == ""
}

test "columns that aren't read may share a name" {
  expect read_pairs("a,note,b,Note\n1,x,2,y\n") == "2 1 2"
}

test "a heading that isn't read doesn't hide the separator" {
  (text, expected) = each(
    ("a;b;\"work\norder\"\n1;2;x\n", "3 1 2"),
    ("a;b;make, model, year, size\n1;2;x\n", "2 1 2"),
    ("\u{feff}\r\na;b\r\n1;2\r\n", "3 1 2"),
  )
  expect read_pairs(text) == expected
}

test "a mistake is reported with its place" {
  expect read_pairs("") == "x.csv: there's no column called a"
  expect read_pairs("a,c\n") == "x.csv: there's no column called b"
  expect read_pairs("a,b\n1,2\n ,3\n") == "x.csv:3: the a is blank"
  expect read_pairs("a,b\n1,2,3\n").starts_with("x.csv:2: ")
  expect read_pairs("a,b,A\n1,2,3\n").starts_with("x.csv:1: ")
}

test "a second file's header is never read as a row" {
  columns: List<Str> = each(["truck"], ["truck", "start"])
  separator = each(",", ";")
  second = each("truck,start,kind", "\u{feff}truck,start,kind", " Truck ,START,other")
  text = "truck,start,kind\nT1,start,truck\n{second}\nT2,1,truck".replace(",", separator)
  expect Sheet { name: "x.csv", text }.each_row(columns, _ => {}) fails InputError {
    line: 3,
    problem: "the header is repeated",
    ..,
  }
}

// A heading or a cell is made of these.
table Piece | text: Str {
  word      | "note"
  comma     | ","
  semicolon | ";"
  tab       | "\t"
  bar       | "|"
  quote     | "\""
  new_line  | "\n"
}

data Column { heading: List<Piece>, cell: List<Piece> }

fn spelled(pieces: [Piece]) -> Text { pieces.map(piece => piece.text).join("") }

test "other columns change nothing, whatever they hold" (
  before: List<Column>,
  after: List<Column>,
) {
  separator: csv.Separator = each(',', ';', '\t', '|')
  var writer = csv.Writer.for_programs(separator)
  writer.write_row(
    before.map(other => spelled(other.heading))
      + ["a", "b"]
      + after.map(other => spelled(other.heading))
  )
  writer.write_row(
    before.map(other => spelled(other.cell)) + ["1", "2"] + after.map(other => spelled(other.cell))
  )

  var seen = List<Text>()
  Sheet { name: "x.csv", text: writer.take_text() }.each_row(["a", "b"], row => {
    seen.push("{row.required("a")} {row.required("b")}")
  })

  expect seen == ["1 2"]
}
