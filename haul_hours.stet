// Accounts for every minute of a mine's haul trucks. This is all that other projects can use.
pub module

import ./src/accounts
import ./src/calendars
import ./src/categories
import ./src/contracts
import ./src/failures
import ./src/reports
import ./src/rules
import ./src/sheets
import ./src/sites
import ./src/spans
import ./src/statements
import ./src/timelines
import ./src/verdicts

// The tree of categories.
pub type Tree = categories.Tree
pub type TreeError = categories.TreeError
pub type Definition = categories.Definition
pub type Category = categories.Category
pub type Leaf = categories.Leaf
pub type Role = categories.Role
pub type State = categories.State
pub type Party = categories.Party

// Time, shifts and months.
pub type Minute = spans.Minute
pub type Span = spans.Span
pub type Calendar = calendars.Calendar
pub type ShiftError = calendars.ShiftError
pub type Period = calendars.Period
pub type MonthMinutes = calendars.MonthMinutes

// A truck's contract.
pub type Contract = contracts.Contract
pub type ContractError = contracts.ContractError
pub type Term = contracts.Term
pub type Target = contracts.Target
pub type ServiceHours = contracts.ServiceHours

// A truck's records, and what they come to.
pub type Record = verdicts.Record
pub type Source = verdicts.Source
pub type Truck = accounts.Truck
pub type Timeline = timelines.Timeline
pub type Stretch = timelines.Stretch
pub type Verdict = verdicts.Verdict
pub type Failures = failures.Failures
pub type Account = accounts.Account
pub type Statement = statements.Statement
pub type Figure = accounts.Figure

// Only for claims.
pub type History = rules.History
pub type Measure = rules.Measure

// The files, and the reports.
pub type Files = sites.Files
pub type Site = sites.Site
pub type InputError = sheets.InputError
pub type Request = reports.Request
pub type Report = reports.Report
pub type Grouping = reports.Grouping

// Passes the report on `trucks`, which are some or all of the site's, to `add` in pieces. A
// statement is always by month, and needs a contract.
pub fn write_report<E>(site: Site, trucks: [Truck], request: Request, add: fn(Str) fails E)
    fails E {
  require trucks.size > 0
  require if request.report == :statement {
    request.grouping == :month and trucks.all(truck => truck.contract is not none)
  }

  reports.write(site, trucks, request, add)
}
