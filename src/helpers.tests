// Builds trees, records and contracts for the other tests.
import tzdata
import zone { Zone }
import ./accounts { Truck }
import ./categories { Definition, Role, Tree }
import ./contracts { Contract, ServiceHours, Target, Term }
import ./spans { Span }
import ./verdicts { Record, Source }

pub fn chile() -> Zone { tzdata.load("America/Santiago") else panic("that's a zone") }

// Has a leaf for each role, named after it. Those in `first` get the best ranks, in that order.
pub fn tree_ranking(first: [Role] = []) -> Tree {
  var ranking = List<Role>()
  for role in first { ranking.push_unique(role) }
  for role in Role.all.reversed() { ranking.push_unique(role) }

  var definitions: List<Definition> = [
    Definition { code: "up" },
    Definition { code: "down" },
    Definition { code: "waits", parent: "down" },
  ]
  for role in Role.all {
    parent: Text? = match role {
      :unrecorded => none
      :working | :standby => "up"
      :mine_stop | :mine_wait | :contractor_wait => "waits"
      :repair | :service | :damage => "down"
    }

    definitions.push(Definition { code: role.name, parent, rank: ranking.find(role), role })
  }

  Tree(definitions) catch _ { panic("the sample tree is valid") }
}

pub fn record(tree: Tree, role: Role, start: Int, end: Int, source: Source = :dispatch) -> Record {
  category = tree.leaf(role.name) else panic("each role has a leaf")
  Record { span: Span { start, end }, category, source }
}

// Has a record for each role, start and end. The roles in `first` get the best ranks.
pub fn truck_from(
  history: [(Role, Int, Int)],
  first: [Role] = [],
  contract: Contract? = none,
) -> Truck {
  tree = tree_ranking(first)
  records = history.map(((role, start, end)) => record(tree, role, start, end))
  Truck("T", records, tree, contract)
}

// With so few minutes to choose from, generated records often overlap and touch.
pub const last_minute = 40
pub type Early = Int where 0 <= it <= last_minute
pub data Sketch { role: Role, one_end: Early, other_end: Early }

pub fn records_of(tree: Tree, sketches: [Sketch]) -> List<Record> {
  sketches.map(
    sketch => record(
      tree,
      sketch.role,
      min(sketch.one_end, sketch.other_end),
      max(sketch.one_end, sketch.other_end),
    )
  )
}

pub fn term(start: Int, end: Int, target: Target = 90, service_hours: ServiceHours = 0) -> Term {
  Term { span: Span { start, end }, target, service_hours }
}

// The terms change at this minute, or lapse.
pub data Change { at: Early, lapses: Bool, target: Target, service_hours: ServiceHours }

// Each term lasts until the next change, and the last has no end. One more is over before minute 0,
// so that there's always a row.
pub fn terms_of(changes: [Change]) -> List<Term> {
  var in_order = changes.sorted_by(change => change.at), terms: List<Term> = [term(-9, -1)]
  in_order.dedup_by(change => change.at)
  for at, change in in_order {
    end: Int = if in_order.get(at + 1) is some(next) { next.at } else { spans.latest }
    if not change.lapses {
      terms.push(term(change.at, end, change.target, change.service_hours))
    }
  }

  terms
}
