// Writes a report's rows for a person or a spreadsheet.
import csv
import unicode
import ./accounts { Figure }

// A `nested` cell is indented for a person, and not in CSV.
pub type Cell =
  | words(Text)
  | nested(depth: Size, Text)
  | minutes(Int)
  | count(Int)
  | figure(Figure?)

// Lines the columns up, and shows minutes as hours and minutes, which is just as exact.
pub fn aligned(columns: [Text], rows: [List<Cell>]) -> Text {
  alignments = if rows.first() is some(sample) {
    sample.map(cell => if cell is :words(_) | :nested(_, _) { unicode.Align.left } else { :right })
  } else {
    columns.map(_ => unicode.Align.left)
  }

  var lines: List<List<Text>> = [copy columns]
  for row in rows { lines.push(row.map(cell => cell.for_reading())) }
  unicode.format_table(lines, alignments)
}

pub fn as_csv(rows: [List<Cell>]) -> Text {
  var writer = csv.Writer.for_people(',', line_ending: :lf), text = ""
  for row in rows {
    cells = row.map(cell => cell.for_csv())

    // That writer would quote a whole row for its minus sign. Only a name can hold a formula.
    if row.any(cell => cell is :minutes(minutes) and minutes < 0) and has_harmless_words(row) {
      text.add(writer.take_text())
      csv.add_exact_row(edit text, cells, ',', :lf)
    } else {
      writer.write_row(cells)
    }
  }

  text + writer.take_text()
}

// They're harmless if a writer that guards against formulas leaves them as they are.
fn has_harmless_words(row: [Cell]) -> Bool {
  words = row.filter(cell => cell is :words(_) | :nested(_, _)).map(cell => cell.for_csv())
  var guarded = csv.Writer.for_people(','), exact = csv.Writer.for_programs(',')
  guarded.write_row(words)
  exact.write_row(words)
  guarded.take_text() == exact.take_text()
}

fn Cell.for_reading(self) -> Text {
  match self {
    :nested(depth, text) => "  ".repeat(depth) + text
    :minutes(minutes) => {
      sign = if minutes < 0 { "-" } else { "" }
      "{sign}{minutes.abs() / 60}:{(minutes.abs() % 60).zero_pad(2)}"
    }
    :figure(none) => "-"
    else => @for_csv()
  }
}

fn Cell.for_csv(self) -> Text {
  match self {
    :words(text) | :nested(_, text) => text
    :minutes(number) | :count(number) => "{number}"
    :figure(some(figure)) => "{figure}"
    :figure(none) => ""
  }
}

expect as_csv([[:words("T1"), :minutes(61), :figure(none)]]) == "T1,61,\n"
expect as_csv([[:words("=1+1")]]) == "\"'=1+1\"\n"  // A spreadsheet won't run it.

expect aligned(["a", "b", "c"], [[:words("xy"), :minutes(61), :figure(none)]])
  == "a      b  c\nxy  1:01  -\n"

expect aligned(["a", "b"], []) == "a  b\n"
expect Cell.minutes(525_601).for_reading() == "8760:01"
expect Cell.minutes(-30).for_reading() == "-0:30" and Cell.minutes(-61).for_reading() == "-1:01"

expect as_csv([[:words("T1")], [:words("T,2"), :minutes(-30)], [:words("T3")]])
  == "T1\n\"T,2\",-30\nT3\n"

expect as_csv([[:words("=1+1"), :minutes(-30)]]) == "\"'=1+1\",\"-30\"\n"
