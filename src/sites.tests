import ./accounts { Account }
import ./helpers { chile }

const tree_header = "category,parent,rank,role\n"
const header = "truck,start,end,category\n"

fn plain() -> Files {
  Files {
    categories: """
      category,parent,rank,role
      down,,,
      repair,down,1,repair
      blast,,2,mine_stop
      haul,,3,working
      gaps,,4,unrecorded
      """,
    trucks: "truck\nT1\nT2\n",
    shifts: "shift,start,end\nday,2026-03-02 08:00,2026-03-02 20:00\n",
    dispatch: header,
    workshop: header,
    blasts: header,
  }
}

// Each truck's minutes in down, repair, blast, haul and gaps, or else the error.
fn outcome(files: Files) -> Text {
  site = Site(files, chile()) catch e { return "{e}" }
  site.trucks
    .map(truck => "{Account(site.tree, [truck], site.calendar.whole).by_category}")
    .join(" ")
}

test "a blast stops the truck that it names, or else all of them" {
  blasts = header
    + ",2026-03-02 12:00,2026-03-02 12:30,blast\nT2,2026-03-02 12:20,2026-03-02 12:45,blast\n"
  expect outcome(Files { ..plain(), blasts }) == "[0, 0, 30, 0, 690] [0, 0, 45, 0, 675]"
}

test "an open record lasts to the end of the report" {
  dispatch = header + "T1,2026-03-01 08:00,open,haul\n"
  workshop = header + "T1,2026-03-02 19:00,open,repair\nT2,2026-03-09 10:00,open,repair\n"
  expect outcome(Files { ..plain(), dispatch, workshop }) == "[60, 60, 0, 660, 0] [0, 0, 0, 0, 720]"
}

test "a breakdown that was under way before the first shift isn't a new failure" {
  // The first record ends the day before, so only what the truck did since then tells them apart.
  workshop = header + """
    T1,2026-03-01 10:00,2026-03-01 11:00,repair
    T1,2026-03-02 09:00,2026-03-02 10:00,repair
    T2,2026-03-01 10:00,2026-03-01 11:00,repair
    T2,2026-03-02 09:00,2026-03-02 10:00,repair
    """
  dispatch = header + "T2,2026-03-01 11:00,2026-03-01 12:00,haul\n"
  site = Site(Files { ..plain(), dispatch, workshop }, chile())
  expect site.trucks.map(truck => Account(site.tree, [truck], site.calendar.whole).failures)
    == [0, 1]
}

fn workshop_error(row: Str) -> Text { outcome(Files { ..plain(), workshop: header + row }) }

test "a record that can't be understood stops the report" {
  expect workshop_error("T3,2026-03-02 09:00,open,repair")
    == "workshop.csv:2: the truck T3 isn't in trucks.csv"
  expect workshop_error(",2026-03-02 09:00,open,repair") == "workshop.csv:2: the truck is blank"
  expect workshop_error("T1,2026-03-02 09:00,,repair") == "workshop.csv:2: the end is blank"
  expect workshop_error("T1,2026-03-02 09:00,open,down")
    == "workshop.csv:2: down isn't a leaf of categories.csv"
  expect workshop_error("T1,2026-03-02 09:00,2026-03-02 08:59,repair")
    == "workshop.csv:2: it ends before it starts"
  expect workshop_error("T1,noon,open,repair")
    == "workshop.csv:2: the start noon isn't a date and time such as 2026-04-30 20:00"
}

test "a blast has an end, and is the mine's" {
  expect outcome(Files { ..plain(), blasts: header + ",2026-03-02 12:00,open,blast" })
    == "blasts.csv:2: the end open isn't a date and time such as 2026-04-30 20:00"
  expect outcome(Files { ..plain(), blasts: header + ",2026-03-02 12:00,2026-03-02 12:30,repair" })
    == "blasts.csv:2: a blast's category needs the role mine_stop, and repair has repair"
}

test "a mistake in the tree, the trucks or the shifts stops the report" {
  expect outcome(Files { ..plain(), categories: tree_header + "a,,first,repair" })
    == "categories.csv:2: the rank first isn't a whole number"
  expect outcome(Files { ..plain(), categories: tree_header + "a,,1,idle" })
    .starts_with("categories.csv:2: the role idle isn't one of working, standby, ")
  expect outcome(Files { ..plain(), categories: tree_header + "a,b,1,repair" })
    == "categories.csv: the parent of a isn't listed"
  expect outcome(Files { ..plain(), trucks: "truck\nT1\nT1" })
    == "trucks.csv:3: the truck T1 is listed twice"
  expect outcome(Files { ..plain(), trucks: "truck" }) == "trucks.csv: there are no trucks"
  expect outcome(Files { ..plain(), shifts: "shift,start,end" })
    == "shifts.csv: there are no shifts"

  shifts = plain().shifts + "night,2026-03-02 19:00,2026-03-03 08:00"
  expect outcome(Files { ..plain(), shifts })
    == "shifts.csv: day of 2026-03-02 08:00-03:00 overlaps night of 2026-03-02 19:00-03:00"
}
