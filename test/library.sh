#!/bin/sh
# Adds the library to a new project, as README.md says to, and runs README.md's example there with
# tests that read the example's files, and a claim of its own. It runs in an empty folder.
set -eu

project=$(cd "$(dirname "$0")/.." && pwd)
stet new caller tool empty
cd caller
stet add "$project" mine/haul_hours
cp -R "$project/example" example
sed -n '/^```stet$/,/^```$/p' "$project/README.md" | grep -v '^```' > src/readme.stet
cat > src/files.stet <<'END'
import tzdata
import mine/haul_hours { Files, Request, Site, Statement }

const categories: Str = embed "../example/categories.csv"
const trucks: Str = embed "../example/trucks.csv"
const shifts: Str = embed "../example/shifts.csv"
const dispatch: Str = embed "../example/dispatch.csv"
const workshop: Str = embed "../example/workshop.csv"
const blasts: Str = embed "../example/blasts.csv"
const contract: Str = embed "../example/contract.csv"

test "a caller gets the command's report, and its refusals" {
  local = tzdata.load("America/Santiago") else panic("that's a zone")
  files = Files { categories, trucks, shifts, dispatch, workshop, blasts }
  site = Site(files, local)
  request = Request { report: :summary, grouping: :all, is_csv: true }
  var report = ""
  haul_hours.write_report(site, site.trucks, request, text => report.add(text))
  expect report.contains("all trucks,2880,2030,330,520,15,490,180,90,1,82.99,73.61,95.75,33.83")
  expect Site(Files { ..files, trucks: "" }, local) fails haul_hours.InputError { .. }
}

test "a caller gets the command's statement, as figures or as a report" {
  local = tzdata.load("America/Santiago") else panic("that's a zone")
  site = Site(Files { categories, trucks, shifts, dispatch, workshop, blasts, contract }, local)
  march = Statement(site.tree, site.trucks, site.calendar.months[0])
  expect (march.allowance, march.excused, march.charged(), march.margin()) == (60, 30, 330, -119)
  expect march.paid_availability() == 82.81 and march.target() == 89.00 and march.is_met() == false

  request = Request { report: :statement, is_csv: true }
  var report = ""
  haul_hours.write_report(site, site.trucks, request, text => report.add(text))
  expect report.contains("all trucks,1920,360,120,60,30,330,82.81,89.00,-119,missed")
}
END
cat > src/claims.stet <<'END'
import mine/haul_hours { History, Period, Verdict }

// A caller's claims can name any of these, so each has to keep its name and its meaning.
pub proof fn names_are_kept(history: History, minute: Int, month: Period, verdict: Verdict) {
  claim history.fails_at(minute)
    == (history.is_breakdown_at(minute) and not history.is_unmended_at(minute))
  claim history.worked(minute, minute + 1) == Int(history.is_working_at(minute))
  claim history.minutes(:working, minute, minute + 1)
    == Int(history.is_covered_at(minute) and history.counts_at(:working, minute))
  claim history.failures(minute, minute + 1)
    == Int(history.is_covered_at(minute) and history.fails_at(minute))
  claim history.counting_at(minute).size >= history.at(minute).size
  claim if history.is_handover_at(minute) { history.counting_at(minute).size == 0 }
  claim if history.is_from_one_tree() { history.unrecorded.role == :unrecorded }
  claim history.excused(month) <= history.allowance(month)
  claim if history.terms().size == 0 { history.weighted_target(month.span) == 0 }
  claim Verdict { ..verdict, is_carried: true, is_handover: false }.is_carried
}
END
stet prove src/claims.stet
stet test src/readme.stet
stet test src/files.stet
