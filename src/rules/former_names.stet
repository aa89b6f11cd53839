// History is part of the library, so other projects' claims may still use these names for its
// methods. They add no rule, and nothing in this project uses them.
part of rules

pub spec fn History.counting_at(self, minute: Int) -> [Record] {
  claim if @is_from_one_tree() { has_distinct_ranks(result) }

  @in_force_at(minute)
}

pub spec fn History.counts_at(self, measure: Measure, minute: Int) -> Bool {
  @adds_to(measure, minute)
}

pub spec fn History.is_covered_at(self, minute: Int) -> Bool { @is_under_contract_at(minute) }
