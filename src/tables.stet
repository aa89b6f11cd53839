// Writes a report's rows for a person or a spreadsheet.
import csv
import unicode
import ./accounts { Figure }

// A `nested` cell is indented for a person, and not in CSV.
pub type Cell =
  | words(Text)
  | nested(depth: Size, Text)
  | minutes(Int)
  | count(Int)
  | figure(Figure?)

// Lines the columns up, and shows minutes as hours and minutes, which is just as exact.
pub fn aligned(columns: [Text], rows: [List<Cell>]) -> Text {
  alignments = if rows.first() is some(sample) {
    sample.map(cell => if cell is :words(_) | :nested(_, _) { unicode.Align.left } else { :right })
  } else {
    columns.map(_ => unicode.Align.left)
  }

  var lines: List<List<Text>> = [copy columns]
  for row in rows { lines.push(row.map(cell => cell.for_reading())) }
  unicode.format_table(lines, alignments)
}

pub fn as_csv(rows: [List<Cell>]) -> Text {
  var writer = csv.Writer.for_people(',', line_ending: :lf)
  for row in rows { writer.write_row(row.map(cell => cell.for_csv())) }
  writer.take_text()
}

fn Cell.for_reading(self) -> Text {
  match self {
    :nested(depth, text) => "  ".repeat(depth) + text
    :minutes(minutes) => "{minutes / 60}:{(minutes % 60).zero_pad(2)}"
    :figure(none) => "-"
    else => @for_csv()
  }
}

fn Cell.for_csv(self) -> Text {
  match self {
    :words(text) | :nested(_, text) => text
    :minutes(number) | :count(number) => "{number}"
    :figure(some(figure)) => "{figure}"
    :figure(none) => ""
  }
}

expect as_csv([[:words("T1"), :minutes(61), :figure(none)]]) == "T1,61,\n"
expect as_csv([[:words("=1+1")]]) == "\"'=1+1\"\n"  // A spreadsheet won't run it.

expect aligned(["a", "b", "c"], [[:words("xy"), :minutes(61), :figure(none)]])
  == "a      b  c\nxy  1:01  -\n"

expect aligned(["a", "b"], []) == "a  b\n"
expect Cell.minutes(525_601).for_reading() == "8760:01"
