import ./accounts { Account }
import ./contracts { ServiceHours, Target }
import ./headers
import ./helpers { chile }

// A truck needs some record. These have the worst rank, and so take no minute from another.
const owned_up = headers.records + """
  T1,2026-03-02 08:00,2026-03-02 20:00,gaps
  T2,2026-03-02 08:00,2026-03-02 20:00,gaps

  """

const small_tree = headers.categories + """
  down,,,
  repair,down,1,repair
  blast,,2,mine_stop
  haul,,3,working
  gaps,,4,unrecorded
  """
const two_trucks = headers.trucks + "T1\nT2\n"
const one_shift = headers.shifts + "day,2026-03-02 08:00,2026-03-02 20:00\n"

fn plain() -> Files {
  Files {
    categories: small_tree,
    trucks: two_trucks,
    shifts: one_shift,
    dispatch: owned_up,
    workshop: headers.records,
    blasts: headers.records,
  }
}

// Each truck's minutes in down, repair, blast, haul and gaps, or else the error.
fn outcome(files: Files) -> Text {
  site = Site(files, chile()) catch e { return "{e}" }
  site.trucks
    .map(truck => "{Account(site.tree, [truck], site.calendar.whole).by_category}")
    .join(" ")
}

test "a blast stops the truck that it names, or else all of them" {
  blasts = headers.records
    + ",2026-03-02 12:00,2026-03-02 12:30,blast\nT2,2026-03-02 12:20,2026-03-02 12:45,blast\n"
  expect outcome(Files { ..plain(), blasts }) == "[0, 0, 30, 0, 690] [0, 0, 45, 0, 675]"
}

test "an open record lasts to the end of the report" {
  dispatch = owned_up + "T1,2026-03-01 20:00,open,haul\n"
  workshop = headers.records + "T1,2026-03-02 19:00,open,repair\nT2,2026-03-09 10:00,open,repair\n"
  expect outcome(Files { ..plain(), dispatch, workshop }) == "[60, 60, 0, 660, 0] [0, 0, 0, 0, 720]"
}

test "an open repair doesn't lapse" {
  expect outcome(Files { ..plain(), workshop: headers.records + "T1,1990-01-01 00:00,open,repair" })
    == "[720, 720, 0, 0, 0] [0, 0, 0, 0, 720]"
}

test "work contradicts an open record if it starts later, and before the report ends" {
  (work, is_refused) = each(
    ("T1,2026-03-01 20:00:29,2026-03-02 20:00", false),  // This starts in the same minute.
    ("T1,2026-03-01 20:00:30,2026-03-01 21:00", true),   // This is over before the report begins.
    ("T1,2026-03-02 09:00,2026-03-02 09:00:29", false),  // This counts for nothing.
    ("T1,2026-03-02 19:59:29,open", true),
    ("T1,2026-03-02 19:59:30,open", false),
    ("T2,2026-03-02 09:00,2026-03-02 10:00", false),
  )
  category = each("repair", "blast", "haul", "gaps")
  dispatch = headers.records + "T1,2026-03-01 20:00,open,{category}"
  workshop = headers.records + "T2,2026-03-02 08:00,2026-03-02 20:00,gaps\n{work},haul"
  files = Files { ..plain(), dispatch, workshop }
  if is_refused {
    expect outcome(files)
      == "dispatch.csv:2: this record is open, but T1 starts work after it"
        + " at workshop.csv:3, so write its end"
  } else {
    expect Site(files, chile()) succeeds
  }
}

test "later work contradicts an open repair, however long that may stay open" {
  dispatch = owned_up + "T1,2026-03-02 09:00,2026-03-02 10:00,haul"
  expect outcome(Files {
    ..plain(),
    dispatch,
    workshop: headers.records + "T1,1990-01-01 00:00,open,repair",
  })
    == "workshop.csv:2: this record is open, but T1 starts work after it"
      + " at dispatch.csv:4, so write its end"
}

test "a record that has an end isn't open, however late that is" {
  dispatch = headers.records + """
    T1,2026-03-02 09:00,2026-03-02 10:00,haul
    T2,2026-03-02 09:00,2026-03-02 10:00,haul
    """
  workshop = headers.records + "T1,2026-03-01 10:00,9999-12-31 23:59:59Z,repair"
  expect outcome(Files { ..plain(), dispatch, workshop })
    == "[720, 720, 0, 0, 0] [0, 0, 0, 60, 660]"
}

test "a breakdown that was under way before the first shift isn't a new failure" {
  // The first record ends the day before, so only what the truck did since then tells them apart.
  workshop = headers.records + """
    T1,2026-03-01 10:00,2026-03-01 11:00,repair
    T1,2026-03-02 09:00,2026-03-02 10:00,repair
    T2,2026-03-01 10:00,2026-03-01 11:00,repair
    T2,2026-03-02 09:00,2026-03-02 10:00,repair
    """
  dispatch = headers.records + "T2,2026-03-01 11:00,2026-03-01 12:00,haul\n"
  site = Site(Files { ..plain(), dispatch, workshop }, chile())
  expect site.trucks.map(truck => Account(site.tree, [truck], site.calendar.whole).failures)
    == [0, 1]
}

test "the work that ends a breakdown may be partly before the first shift" {
  workshop = headers.records + """
    T1,2026-03-02 07:00,2026-03-02 07:50,repair
    T1,2026-03-02 08:04,2026-03-02 10:00,repair
    T2,2026-03-02 07:00,2026-03-02 07:50,repair
    T2,2026-03-02 08:05,2026-03-02 10:00,repair
    """
  dispatch = headers.records + "T1,2026-03-02 07:00,open,haul\nT2,2026-03-02 07:00,open,haul"
  site = Site(Files { ..plain(), dispatch, workshop }, chile())
  expect site.trucks.map(truck => Account(site.tree, [truck], site.calendar.whole).failures)
    == [0, 1]
}

test "records that are cut at 11:59:59 and go on at 12:00:00 leave no gap" {
  dispatch = headers.records + "T1,2026-03-02 08:00,2026-03-02 20:00,haul"
  workshop = headers.records + """
    T1,2026-03-02 11:00:00,2026-03-02 11:59:59,repair
    T1,2026-03-02 12:00:00,2026-03-02 12:59:59,repair
    T2,2026-03-02 11:00:00,2026-03-02 13:00:00,repair
    """
  blasts = headers.records + """
    T2,2026-03-02 11:00:00,2026-03-02 11:59:59,blast
    T2,2026-03-02 12:00:00,2026-03-02 12:59:59,blast
    """
  site = Site(Files { ..plain(), dispatch, workshop, blasts }, chile())
  accounts = site.trucks.map(truck => Account(site.tree, [truck], site.calendar.whole))
  expect accounts.map(account => (account.failures, account.contractor_downtime))
    == [(1, 120), (1, 0)]
}

test "shifts that end at 19:59:59 and begin at 20:00:00 leave no gap" {
  shifts = headers.shifts + """
    day,2026-03-02 08:00:00,2026-03-02 19:59:59
    night,2026-03-02 20:00:00,2026-03-03 07:59:59
    """
  expect Site(Files { ..plain(), shifts }, chile()).calendar.shifts
      .map(shift => shift.span.minutes())
    == [720, 720]
}

// Counted from 08:00.
type Second = Int where 0 <= it <= 240

fn clock(second: Second) -> Text {
  "2026-03-02 08:{(second / 60).zero_pad(2)}:{(second % 60).zero_pad(2)}"
}

test "a record has each minute that it covers most of, and none that it doesn't touch" (
  one: Second,
  other: Second,
) {
  (start, end) = (min(one, other), max(one, other))
  row = "T1,{clock(start)},{clock(end)},blast"
  files = each(
    Files { ..plain(), dispatch: owned_up + row },
    Files { ..plain(), workshop: headers.records + row },
    Files { ..plain(), blasts: headers.records + row },
  )
  site = Site(files, chile())
  for at in 0..5 {
    minute = site.calendar.whole.start + at
    account = Account(site.tree, site.trucks[..1], Span { start: minute, end: minute + 1 })
    is_recorded = account.by_category[site.tree.unrecorded.position] == 0
    seconds_covered = min(end, 60 * at + 60) - max(start, 60 * at)
    if seconds_covered > 30 { expect is_recorded }
    if seconds_covered <= 0 { expect not is_recorded }
  }
}

// A time near a whole day after 2026-03-30 08:00, so that gaps are often within a minute of 72
// hours. The clocks go back on the sixth day.
data Mark { day: Day, minutes: Nudge }
type Day = Int where 0 <= it <= 8
type Nudge = Int where -1 <= it <= 1
data Marked { source: Source, category: Code, one_end: Mark, other_end: Mark }
type Code = repair | blast | haul | gaps

fn Mark.minute(self) -> Minute { 29_581_140 + 1440 * @day + @minutes }

fn between(one: Mark, other: Mark) -> Span {
  Span { start: min(one.minute(), other.minute()), end: max(one.minute(), other.minute()) }
}

// Paints the report's minutes, and returns each run of bare ones that the rule doesn't allow.
fn model_silences(recorded: [Span], report: Span) -> List<Span> {
  var is_heard = List.filled(report.minutes(), false)
  for span in recorded {
    for minute in max(span.start, report.start)..min(span.end, report.end) {
      is_heard[minute - report.start] = true
    }
  }

  var silences = List<Span>(), start: Int = report.start
  for run in is_heard.chunks_by(heard => heard) {
    if not run[0] and (run.size > 72 * 60 or run.size == report.minutes()) {
      silences.push(Span { start, end: start + run.size })
    }

    start += run.size
  }

  silences
}

test "a site is refused exactly if a silence is over 72 hours, or fills the report" (
  rows: List<Marked>,
  one_end: Mark,
  other_end: Mark,
) {
  local = chile()

  // The report has a minute's shift at each end, and no shift in between.
  inner = between(one_end, other_end)
  report = Span { start: inner.start - 1, end: inner.end + 1 }
  shifts = headers.shifts
    + "first,{clocks.show(local, report.start)},{clocks.show(local, inner.start)}\n"
    + "last,{clocks.show(local, inner.end)},{clocks.show(local, report.end)}"

  var texts = List.filled(Source.all.size, Text(headers.records)), recorded = List<Span>()
  for row in rows {
    span = between(row.one_end, row.other_end)
    category = if row.source == :blasts { Code.blast } else { row.category }
    times = "{clocks.show(local, span.start)},{clocks.show(local, span.end)}"
    texts[Int(row.source)].add("T1,{times},{category}\n")
    if row.source != :blasts { recorded.push(span) }
  }

  [dispatch, workshop, blasts] = texts else panic("there are three sources")
  files = Files { ..plain(), trucks: headers.trucks + "T1", shifts, dispatch, workshop, blasts }
  messages = model_silences(recorded, report).map(silence => {
    "trucks.csv: T1 has no dispatch or workshop record from {clocks.show(local, silence.start)}"
      + " to {clocks.show(local, silence.end)}. If that was a shutdown or lost data,"
      + " cover it with a record in the category gaps"
  })

  if messages.is_empty() {
    expect Site(files, local) succeeds
  } else {
    expect messages.has(outcome(files))
  }
}

// Half a minute is rounded up.
type Rounding = exact | early | late

test "an open record is believed for 24 hours, or for any length if it's the contractor's" (
  role: Role,
  is_workshops: Bool,
  start: Mark,
  rounding: Rounding,
  contract_end: Mark?,
) {
  local = chile()
  report = between(Mark { day: 5, minutes: 0 }, Mark { day: 7, minutes: 0 })
  (first, last) = (clocks.show(local, report.start), clocks.show(local, report.end))
  (minute, seconds) = match rounding {
    :exact => (start.minute(), "00")
    :early => (start.minute() - 1, "30")
    :late => (start.minute(), "29")
  }

  shown = clocks.show(local, minute)
  row = "T1,{shown[..16]}:{seconds}{shown[16..]},open,{role}"
  lapses = clocks.show(local, contract_end?.minute() else report.end)
  contract = "{headers.contract}T1,2020-01-01 00:00,{lapses},90,24"
  idle = headers.records + "T1,{first},{last},standby\n"
  files = Files {
    categories: headers.categories + Role.all.map(leaf => "{leaf},,{Int(leaf)},{leaf}\n").join(""),
    trucks: headers.trucks + "T1",
    shifts: headers.shifts + "all,{first},{last}",
    dispatch: if is_workshops { idle } else { idle + row },
    workshop: if is_workshops { idle + row } else { idle },
    blasts: headers.records,
    contract: if contract_end is none { none } else { contract[..] },
  }

  if role is :repair | :service | :contractor_wait or start.minute() + 1440 >= report.end {
    expect Site(files, local) succeeds
  } else {
    expect outcome(files)
      == "{if is_workshops { "workshop" } else { "dispatch" }}.csv:3: this record is open, but it"
        + " starts more than 24 hours before the report ends, so write its end"
  }
}

fn workshop_error(row: Str) -> Text {
  outcome(Files { ..plain(), workshop: headers.records + row })
}

test "a record that can't be understood stops the report" {
  expect workshop_error("T3,2026-03-02 09:00,open,repair")
    == "workshop.csv:2: the truck T3 isn't in trucks.csv"
  expect workshop_error(",2026-03-02 09:00,open,repair") == "workshop.csv:2: the truck is blank"
  expect workshop_error("T1,2026-03-02 09:00,,repair") == "workshop.csv:2: the end is blank"
  expect workshop_error("T1,2026-03-02 09:00,open,down")
    == "workshop.csv:2: down isn't a leaf of categories.csv"
  expect workshop_error("T1,2026-03-02 09:00,2026-03-02 08:59,repair")
    == "workshop.csv:2: it ends before it starts"
  expect workshop_error("T1,noon,open,repair")
    == "workshop.csv:2: the start noon isn't a date and time such as 2026-04-30 20:00"
}

test "a stand-in for no end is refused with what to write instead" {
  expect workshop_error("T1,2026-03-02 09:00,9999-12-31 23:59,repair")
    == "workshop.csv:2: the end 9999-12-31 23:59 is outside the years 0 to 9999 in UTC."
      + " A dispatch or workshop record that has no end should say open"
}

test "no file's doubtful row is skipped or guessed at" {
  (row, problem) = each(
    ("T3,2026-03-02 09:00,2026-03-02 10:00,blast", "the truck T3 isn't in trucks.csv"),
    ("t1,2026-03-02 09:00,2026-03-02 10:00,blast", "the truck t1 isn't in trucks.csv"),
    ("T1,2026-03-02 09:00,2026-03-02 10:00,Blast", "Blast isn't a leaf of categories.csv"),
    ("T1,2026-03-02 09:00,2026-03-02 10:00,", "the category is blank"),
    ("T1,,2026-03-02 10:00,blast", "the start is blank"),
    ("T1,2026-03-02 09:00,,blast", "the end is blank"),
    ("T1,2026-03-02 09:00,2026-03-02 08:59,blast", "it ends before it starts"),
    (
      "T1,2026-03-02 09:00,2026-03-02 10:00",
      "a row has a different number of cells than the header",
    ),
    ("T1,2026-03-02 09:00,2026-03-02 10:00,\"blast", "a quote isn't closed"),
    // These are outside the report, and still aren't passed over.
    ("T3,2020-03-02 09:00,2020-03-02 10:00,blast", "the truck T3 isn't in trucks.csv"),
    (
      "T1,2026-09-06 00:30,2026-09-06 02:00,blast",
      "the start 2026-09-06 00:30 never happened, as the clocks went forward",
    ),
  )
  good = "T1,2026-03-02 09:00,2026-03-02 10:00,blast\n"
  text = "{headers.records}{good}{row}\n{good}"
  expect outcome(Files { ..plain(), dispatch: text }) == "dispatch.csv:3: {problem}"
  expect outcome(Files { ..plain(), workshop: text }) == "workshop.csv:3: {problem}"
  expect outcome(Files { ..plain(), blasts: text }) == "blasts.csv:3: {problem}"
}

test "only a blast may be for all trucks" {
  expect outcome(Files { ..plain(), dispatch: headers.records + ",2026-03-02 09:00,open,haul" })
    == "dispatch.csv:2: the truck is blank"
}

test "a wait for the crane can't be a blast, which would put fit trucks down" {
  categories = plain().categories + "\ncrane,,5,mine_wait"
  blasts = headers.records + ",2026-03-02 12:00,2026-03-02 12:30,crane"
  expect outcome(Files { ..plain(), categories, blasts })
    == "blasts.csv:2: a blast's category needs the role mine_stop, and crane has mine_wait"
}

test "a blast has an end, and is the mine's" {
  expect outcome(Files { ..plain(), blasts: headers.records + ",2026-03-02 12:00,open,blast" })
    == "blasts.csv:2: the end open isn't a date and time such as 2026-04-30 20:00"
  expect outcome(Files {
    ..plain(),
    blasts: headers.records + ",2026-03-02 12:00,2026-03-02 12:30,repair",
  }) == "blasts.csv:2: a blast's category needs the role mine_stop, and repair has repair"
}

test "a mistake in the tree, the trucks or the shifts stops the report" {
  expect outcome(Files { ..plain(), categories: headers.categories + "a,,first,repair" })
    == "categories.csv:2: the rank first isn't a whole number"
  expect outcome(Files { ..plain(), categories: headers.categories + "a,,1,idle" })
    .starts_with("categories.csv:2: the role idle isn't one of working, standby, ")
  expect outcome(Files { ..plain(), categories: headers.categories + "a,b,1,repair" })
    == "categories.csv: the parent of a isn't listed"
  expect outcome(Files { ..plain(), trucks: headers.trucks + "T1\nT1" })
    == "trucks.csv:3: the truck T1 is listed twice"
  expect outcome(Files { ..plain(), trucks: "truck" }) == "trucks.csv: there are no trucks"
  expect outcome(Files { ..plain(), shifts: "shift,start,end" })
    == "shifts.csv: there are no shifts"

  shifts = plain().shifts + "night,2026-03-02 19:00,2026-03-03 08:00"
  expect outcome(Files { ..plain(), shifts })
    == "shifts.csv: day of 2026-03-02 08:00-03:00 overlaps night of 2026-03-02 19:00-03:00"
}

test "a space that isn't ASCII doesn't make a second truck" {
  space = each("\u{a0}", "\u{202f}", "\u{3000}")
  expect outcome(Files { ..plain(), trucks: headers.trucks + "T1\nT2\nT2{space}" })
    == "trucks.csv:4: the truck T2 is listed twice"

  workshop =
    "truck{space},start,end,category\n{space}T2,2026-03-02 19:00{space},open{space},repair{space}"
  expect outcome(Files { ..plain(), workshop }) == "[0, 0, 0, 0, 720] [60, 60, 0, 0, 660]"
}

test "the header of a second list isn't taken for a truck" {
  expect outcome(Files { ..plain(), trucks: headers.trucks + "T1\ntruck\nT2" })
    == "trucks.csv:3: the header is repeated"
}

test "a shift needs an end, and some minutes" {
  expect outcome(Files { ..plain(), shifts: headers.shifts + "day,2026-03-02 08:00,open" })
    == "shifts.csv:2: the end open isn't a date and time such as 2026-04-30 20:00"
  expect outcome(Files {
    ..plain(),
    shifts: headers.shifts + "day,2026-03-02 08:00,2026-03-02 08:00:29",
  }) == "shifts.csv: day of 2026-03-02 08:00-03:00 has no minutes"
}

test "a tree's mistake names the category to mend" {
  (rows, problem) = each(
    ("a,,1,repair\na,,2,repair", "the category a is listed twice"),
    ("a,b,,\nb,a,,", "the parents of a go round in a circle"),
    ("a,,1,", "a has no children, so it needs a rank and a role"),
    ("a,,1,\nb,a,1,repair", "a has children, so it can't have a rank or a role"),
    ("a,,1,repair\nb,,1,working", "a and b have the same rank"),
    ("a,,1,repair", "exactly one category must have the role unrecorded"),
  )
  expect outcome(Files { ..plain(), categories: headers.categories + rows })
    == "categories.csv: {problem}"
}

const second_truck = "T2,2026-01-01 00:00,open,90,24\n"

// The rows begin on line 3.
fn with_terms(rows: Str) -> Text {
  outcome(Files { ..plain(), contract: headers.contract + second_truck + rows })
}

test "a truck has the minutes of its own rows, rounded like any others" {
  rows = "T1,2026-03-02 18:59:30,open,90,24\nT1,2026-03-01 00:00,2026-03-02 08:09:59,90,24"
  expect with_terms(rows) == "[0, 0, 0, 0, 70] [0, 0, 0, 0, 720]"
}

test "a contract's numbers are read exactly, after a point or a comma" (
  target: Target,
  service_hours: ServiceHours,
) {
  mark = each(".", ",")
  numbers = "{target};{service_hours.text().without_trailing_zeros()}".replace(".", mark)
  contract =
    (headers.contract + second_truck).replace(",", ";") + "T1;2026-01-01 00:00;open;{numbers}"
  terms = Site(Files { ..plain(), contract }, chile()).trucks[0].contract?.terms else []
  expect terms.map(term => (term.target, term.service_hours)) == [(target, service_hours)]
}

test "a contract's numbers may reach their limits, and no further" {
  always = "T1,2026-01-01 00:00,open"
  expect with_terms("{always},{each("0,0", "100,744", "\"100,00\",0744.0")}")
    == "[0, 0, 0, 0, 720] [0, 0, 0, 0, 720]"
  expect with_terms("{always},100.01,24")
    == "contract.csv:3: the target 100.01 isn't a number from 0 to 100 with at most two decimals"
  expect with_terms("{always},90,744.01").starts_with("contract.csv:3: the service_hours 744.01 ")
}

test "a doubtful number in the contract isn't guessed at" {
  number = each(
    "-1",
    "-0",
    "+90",
    "90%",
    "9e1",
    "1.e1",
    "9 0",
    ".5",
    "90.",
    "90.125",
    "1,000",
    "1.0,0",
    "ninety",
    "99999999999999999999",
  )
  expect with_terms("T1,2026-01-01 00:00,open,\"{number}\",24")
    == "contract.csv:3: the target {number} isn't a number from 0 to 100 with at most two decimals"
  expect with_terms("T1,2026-01-01 00:00,open,90,\"{number}\"")
    == "contract.csv:3: the service_hours {number} isn't a number from 0 to 744"
      + " with at most two decimals"
}

test "a mistake in the contract is cited, even outside the report" {
  (row, problem) = each(
    ("T3,2020-01-01 00:00,2021-01-01 00:00,90,24", "the truck T3 isn't in trucks.csv"),
    (",2020-01-01 00:00,2021-01-01 00:00,90,24", "the truck is blank"),
    ("T1,2020-01-01 00:00,,90,24", "the end is blank"),
    ("T1,2020-01-01 00:00,open,,24", "the target is blank"),
    ("T1,2020-01-01 00:00,open,90,", "the service_hours is blank"),
    ("T1,2020-01-01 00:00,2019-01-01 00:00,90,24", "it ends before it starts"),
    ("T1,2020-01-01 00:00,2020-01-01 00:00:29,90,24", "it has no minutes"),
    ("T1,9999-12-31 23:59:59Z,open,90,24", "it has no minutes"),
  )
  expect with_terms(row) == "contract.csv:3: {problem}"
}

test "two rows that overlap are both cited" {
  rows = """
    T1,2021-01-01 00:00,2022-01-01 00:00,90,24
    T1,2026-01-01 00:00,open,90,24
    T1,2020-01-01 00:00,2021-01-01 00:01,90,24
    """
  expect with_terms(rows) == "contract.csv:3: it overlaps T1's row at contract.csv:5"
}

test "a listed truck needs a row, and an empty contract isn't a missing one" {
  expect with_terms("") == "contract.csv: the truck T1 has no row"
  expect outcome(Files { ..plain(), contract: headers.contract })
    == "contract.csv: the truck T1 has no row"
  expect outcome(Files { ..plain(), contract: "" })
    == "contract.csv: there's no column called truck"
}

test "a minute outside the contract breaks a silence, but a record there doesn't answer for one" {
  shifts = headers.shifts + "week,2026-03-02 00:00,2026-03-09 00:00"
  contract = headers.contract + """
    T1,2026-03-02 00:00,2026-03-05 00:00,90,24
    T1,2026-03-05 00:01,2026-03-08 00:01,90,24
    T2,2025-01-01 00:00,2026-03-02 00:00,90,24
    """
  files = Files { ..plain(), shifts, contract }
  expect outcome(Files {
    ..files,
    dispatch: headers.records + "T1,2026-03-05 00:00,2026-03-05 00:02,haul",
  }) == "[0, 0, 0, 1, 8639] [0, 0, 0, 0, 0]"

  expect outcome(Files {
    ..files,
    dispatch: headers.records + "T1,2026-03-05 00:00,2026-03-05 00:01,haul",
  })
    .starts_with(
      "trucks.csv: T1 has no dispatch or workshop record from 2026-03-02 00:00-03:00"
        + " to 2026-03-08 00:01-03:00 while it's under contract."
    )
}

test "a site is refused exactly if a silence under contract is over 72 hours, or fills it" (
  rows: List<(Mark, Mark)>,
  changes: List<(Mark, Bool)>,
) {
  local = chile()
  report = between(Mark { day: 0, minutes: 0 }, Mark { day: 8, minutes: 0 })
  shifts =
    headers.shifts + "all,{clocks.show(local, report.start)},{clocks.show(local, report.end)}"

  // A row of the contract runs from each change to the next, unless the contract lapses there.
  var cuts = changes.map(((mark, lapses)) => (mark.minute(), lapses)).sorted_by(cut => cut.0)
  cuts.dedup_by(cut => cut.0)
  var contract = headers.contract + "T1,2020-01-01 00:00,2021-01-01 00:00,90,24\n"
  var terms = List<Span>()
  for at, (start, lapses) in cuts {
    if lapses { continue }
    end: Minute = if cuts.get(at + 1) is some(next) { next.0 } else { report.end + 9 }
    contract.add("T1,{clocks.show(local, start)},{clocks.show(local, end)},90,24\n")
    terms.push(Span { start, end })
  }

  recorded = rows.map(((one, other)) => between(one, other))
  dispatch = headers.records
    + recorded
      .map(span => "T1,{clocks.show(local, span.start)},{clocks.show(local, span.end)},haul\n")
      .join("")

  var covered = List<Int>(), silent = List<Int>(), run = 0, too_long: Span? = none
  for minute in report.start..report.end {
    is_covered = terms.any(term => term.has(minute))
    is_silent = is_covered and not recorded.any(span => span.has(minute))
    if is_covered { covered.push(minute) }
    if is_silent { silent.push(minute) }
    run = if is_silent { run + 1 } else { 0 }
    if run > 72 * 60 and (too_long?.end else minute) == minute {
      too_long = Span { start: minute + 1 - run, end: minute + 1 }
    }
  }

  if covered.size > 0 and silent == covered {
    too_long = Span { start: covered[0], end: covered[covered.size - 1] + 1 }
  }

  files = Files { ..plain(), trucks: headers.trucks + "T1", shifts, dispatch, contract }
  if too_long is some(silence) {
    expect outcome(files).contains(
      " from {clocks.show(local, silence.start)} to {clocks.show(local, silence.end)} while"
    )
  } else {
    expect Site(files, local) succeeds
  }
}
