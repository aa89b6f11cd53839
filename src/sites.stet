// Reads a mine's CSV files, and resolves its trucks' records. README.md gives their columns.
import zone { Zone }
import ./accounts { Figure, Truck }
import ./calendars { Calendar, Period }
import ./categories { Definition, Leaf, Role, Tree }
import ./clocks
import ./contracts { Contract, Term }
import ./rules
import ./sheets { InputError, Row, Sheet }
import ./slips { Contradiction }
import ./spans { Minute, Span }
import ./verdicts { Record, Source }

// The text of each file.
pub data Files {
  categories: Str,
  trucks: Str,
  shifts: Str,
  dispatch: Str,
  workshop: Str,
  blasts: Str,
  contract: Str? = none,
}

pub data Site { tree: Tree, calendar: Calendar, trucks: List<Truck>, local: Zone }

// Times that have no offset are read in `local`.
pub fn Site.new(files: Files, local: Zone) -> Site fails InputError {
  // No report is given over a contradicted open record, or a silence that's too long.
  claim if succeeds {
    every truck in result.trucks {
      not rules.has_contradiction(truck.history.records, result.calendar.whole)
        and not rules.has_long_silence(truck.history.records, truck.contract, result.calendar.whole)
    }
  }

  // Nor over a record that was left open. Only one of the contractor's is believed for over a day.
  claim if succeeds {
    every truck in result.trucks {
      every record in truck.history.records {
        not rules.is_left_open(record, result.calendar.whole)
      }
    }
  }

  tree = read_tree(Sheet { name: "categories.csv", text: files.categories })
  calendar = read_calendar(Sheet { name: "shifts.csv", text: files.shifts }, local)

  var fleet = read_fleet(Sheet { name: "trucks.csv", text: files.trucks })

  // The order settles a tie. If two records of one category start together, `explain` cites the one
  // that was read first, and that has to be the workshop's.
  read_records(edit fleet, files.workshop, :workshop, tree, local)
  read_records(edit fleet, files.dispatch, :dispatch, tree, local)
  read_blasts(edit fleet, files.blasts, tree, local)

  var contracts_by_truck = Map<Text, Contract>()
  if files.contract is some(text) {
    contracts_by_truck = read_contracts(Sheet { name: "contract.csv", text }, fleet.keys(), local)
  }

  var trucks = List<Truck>()
  for name, records in take fleet {
    contract = contracts_by_truck.swap_remove(name)
    check_open_records(name, records, calendar.whole)
    check_silences(name, records, contract, calendar.whole, tree, local)
    trucks.push(Truck(name, records, tree, contract))
  }

  Site { tree, calendar, trucks, local }
}

fn check_open_records(truck: Str, records: [Record], report: Span) {
  if slips.contradiction(records, report) is some(Contradiction { open, work }) {
    fail needs_an_end(open, "{truck} starts work after it at {work.place()}")
  }

  if slips.left_open(records, report) is some(open) {
    fail needs_an_end(open, "it starts more than 24 hours before the report ends")
  }
}

fn needs_an_end(open: Record, reason: Str) -> InputError {
  InputError {
    file: "{open.source}.csv",
    line: open.line,
    problem: "this record is open, but {reason}, so write its end",
  }
}

fn check_silences(
  truck: Str,
  records: [Record],
  contract: Contract?,
  report: Span,
  tree: Tree,
  local: Zone,
) {
  Span { start, end } = slips.long_silence(records, contract, report) else return
  scope = if contract is none { "" } else { " while it's under contract" }
  fail InputError {
    file: "trucks.csv",
    line: none,
    problem: "{truck} has no dispatch or workshop record from {clocks.show(local, start)}"
      + " to {clocks.show(local, end)}{scope}. If that was a shutdown or lost data,"
      + " cover it with a record in the category {tree.categories[tree.unrecorded.position].code}",
  }
}

fn read_tree(sheet: Sheet) -> Tree {
  var definitions = List<Definition>()
  sheet.each_row(["category", "parent", "rank", "role"], row => {
    var definition = Definition { code: row.required("category"), parent: row.optional("parent") }
    if row.optional("rank") is some(rank) {
      definition.rank = rank.to_int() else fail row.error("the rank {rank} isn't a whole number")
    }

    if row.optional("role") is some(role) {
      definition.role = Role.from_name(role) else fail row.error(
        "the role {role} isn't one of {Role.all.map(known => "{known}").join(", ")}"
      )
    }

    definitions.push(definition)
  })

  Tree(definitions) catch e { fail sheet.error("{e}") }
}

fn read_calendar(sheet: Sheet, local: Zone) -> Calendar {
  var shifts = List<Period>()
  sheet.each_row(["shift", "start", "end"], row => {
    shifts.push(Period { name: row.required("shift"), span: read_span(row, local) })
  })

  Calendar(shifts, local) catch e {
    fail sheet.error(match e {
      :no_shifts => "there are no shifts"
      :empty(shift) => "{describe(shift, local)} has no minutes"
      :overlap(first, second) => "{describe(first, local)} overlaps {describe(second, local)}"
    })
  }
}

fn describe(shift: Period, local: Zone) -> Text {
  "{shift.name} of {clocks.show(local, shift.span.start)}"
}

// Each truck's records, by its name.
type Fleet = Map<Text, List<Record>>

fn read_fleet(sheet: Sheet) -> Fleet {
  var fleet: Fleet = Map()
  sheet.each_row(["truck"], row => {
    name = row.required("truck")
    if fleet.has(name) { fail row.error("the truck {name} is listed twice") }
    fleet[name] = []
  })

  if fleet.is_empty() { fail sheet.error("there are no trucks") }
  fleet
}

// Returns the list of the truck that the row names. `by_truck` has one for each that's listed.
fn list_for<T>(edit by_truck: Map<Text, List<T>>, row: Row) -> edit List<T> fails InputError {
  truck = row.required("truck")
  edit list = by_truck.get(truck) else fail row.error("the truck {truck} isn't in trucks.csv")
  list
}

const record_columns: List<Str> = ["truck", "start", "end", "category"]

// Reads dispatch's records or the workshop's.
fn read_records(edit fleet: Fleet, text: Str, source: Source, tree: Tree, local: Zone) {
  name = "{source}.csv"
  Sheet { name, text }.each_row(record_columns, row => {
    category = read_category(row, tree)
    (span, is_open) = read_span_or_open(row, local)
    list_for(edit fleet, row).push(Record { span, category, source, line: row.line(), is_open })
  })
}

// Unlike other records, a blast must be a mine_stop, can't be open, and may be for every truck.
fn read_blasts(edit fleet: Fleet, text: Str, tree: Tree, local: Zone) {
  Sheet { name: "blasts.csv", text }.each_row(record_columns, row => {
    category = read_category(row, tree)

    // Under another role, a blast could be charged to the contractor, or put fit trucks down.
    if category.role != :mine_stop {
      code = row.required("category")
      fail row.error("a blast's category needs the role mine_stop, and {code} has {category.role}")
    }

    blast = Record { span: read_span(row, local), category, source: :blasts, line: row.line() }
    if row.optional("truck") is none {
      for _, edit records in fleet { records.push(blast) }
    } else {
      list_for(edit fleet, row).push(blast)
    }
  })
}

fn read_category(row: Row, tree: Tree) -> Leaf {
  code = row.required("category")
  tree.leaf(code) else fail row.error("{code} isn't a leaf of categories.csv")
}

// Returns a contract for each of `trucks`.
fn read_contracts(sheet: Sheet, trucks: [Text], local: Zone) -> Map<Text, Contract> {
  var rows = Map.of(trucks, truck => (truck, List<Term>()))
  sheet.each_row(["truck", "start", "end", "target", "service_hours"], row => {
    edit terms = list_for(edit rows, row)
    terms.push(read_term(row, local))
  })

  var by_truck = Map<Text, Contract>()
  for truck, terms in rows {
    by_truck[truck] = Contract(terms) catch e {
      fail match e {
        :no_terms => sheet.error("the truck {truck} has no row")
        :empty(term) => sheet.error_at(term.line, "it has no minutes")
        :overlap(first, second) =>
          sheet.error_at(second.line, "it overlaps {truck}'s row at {sheet.name}:{first.line}")
      }
    }
  }

  by_truck
}

fn read_term(row: Row, local: Zone) -> Term {
  (span, _) = read_span_or_open(row, local)
  target = read_number(row, "target", 100)
  service_hours = read_number(row, "service_hours", 744)
  Term { span, target, service_hours, line: row.line() }
}

fn read_number(row: Row, column: Str, most: Figure) -> Figure {
  text = row.required(column)
  number = parse_number(text)
  if number is some(value) and value <= most { return value }
  fail row.error(
    "the {column} {text} isn't a number from 0 to {most.text().without_trailing_zeros()}"
      + " with at most two decimals"
  )
}

// A third decimal is refused even if it's zero, since 1,000 and 1.000 may mean a thousand.
fn parse_number(text: Str) -> Figure? {
  with_point = text.replace(",", ".")
  (whole, decimals) = with_point.cut('.')
  if not is_digits(whole) { return none }
  if decimals is some(digits) and not (is_digits(digits) and digits.size <= 2) { return none }
  Figure.read(with_point)
}

fn is_digits(text: Str) -> Bool { text.size > 0 and text.bytes.all(byte => byte.is_digit()) }

// Also says whether the end is open, and then the span runs to the end of time. That takes a word,
// since a blank that was left by mistake would run to the end of the report.
fn read_span_or_open(row: Row, local: Zone) -> (Span, Bool) {
  if row.optional("end") != "open" { return (read_span(row, local), false) }
  (Span { start: read_time(row, "start", local), end: spans.latest }, true)
}

fn read_span(row: Row, local: Zone) -> Span {
  start = read_time(row, "start", local)
  end = read_time(row, "end", local)
  if end < start { fail row.error("it ends before it starts") }
  Span { start, end }
}

fn read_time(row: Row, column: Str, local: Zone) -> Minute {
  text = row.required(column)
  clocks.read(local, text) catch e { fail row.error("the {column} {text} {e.message}") }
}
