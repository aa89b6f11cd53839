// The ranked tree of time categories. Records name its leaves, and its parents only add them up.

pub type State = working | waiting | broken
pub type Party = contractor | mine

// What a leaf's time means. `downtime` is who answers for it, and is none if the role doesn't by
// itself make a truck unfit to work.
pub table Role    | state: State | downtime: Party? {
  working         | :working     | none
  standby         | :waiting     | none         // fit but idle: a queue, no operator
  unrecorded      | :waiting     | none         // takes the minutes that no record covers
  mine_stop       | :waiting     | none         // stops fit trucks and repairs alike: blasting
  mine_wait       | :waiting     | :mine        // a repair waits for the mine's crane or access
  contractor_wait | :waiting     | :contractor  // a repair waits for parts or a mechanic
  repair          | :broken      | :contractor  // a breakdown
  service         | :broken      | :contractor  // planned maintenance
  damage          | :broken      | :mine        // an accident or misuse
}

pub fn Role.is_waiting_on_mine(self) -> Bool { self is :mine_stop | :mine_wait }

// A category as the user gives it. A leaf has a rank and a role, and a parent has neither.
pub data Definition { code: Text, parent: Text? = none, rank: Int? = none, role: Role? = none }

// A category that can hold minutes. `position` is its place in its tree's `categories`, and the
// lowest rank is the best.
pub data Leaf { position: Size, rank: Int, role: Role }

pub data Category { code: Text, parent: Size?, depth: Size, leaf: Leaf? }

// `categories` is in outline order: each parent is followed by all that's below it.
pub type Tree {
  pub readonly categories: List<Category>,
  pub readonly unrecorded: Leaf,
  leaves: Map<Text, Leaf>,
}
  claim is_outline(@categories), has_distinct_ranks(@categories)
  claim @unrecorded.role == :unrecorded and is_placed(@unrecorded, @categories)
  claim every code, leaf in @leaves {
    is_placed(leaf, @categories) and @categories[leaf.position].code == code
  }

spec fn is_placed(leaf: Leaf, categories: [Category]) -> Bool {
  leaf.position < categories.size and categories[leaf.position].leaf == leaf
}

spec fn has_distinct_ranks(categories: [Category]) -> Bool {
  every later in 0..categories.size {
    every earlier in 0..later {
      if categories[earlier].leaf is some(one) and categories[later].leaf is some(other) {
        one.rank != other.rank
      }
    }
  }
}

// Each category comes after its parent, and no leaf is a parent.
pub spec fn is_outline(categories: [Category]) -> Bool {
  every at, category in categories {
    if category.parent is some(parent) { parent < at and categories[parent].leaf is none }
  }
}

pub type TreeError =
  | repeated_code(Text)
  | unknown_parent(Text)
  | circular(Text)
  | incomplete_leaf(Text)
  | ranked_parent(Text)
  | shared_rank(Text, Text)
  | not_one_unrecorded

TreeError is Shown {
  fn text(self) -> Text {
    match self {
      :repeated_code(code) => "the category {code} is listed twice"
      :unknown_parent(code) => "the parent of {code} isn't listed"
      :circular(code) => "the parents of {code} go round in a circle"
      :incomplete_leaf(code) => "{code} has no children, so it needs a rank and a role"
      :ranked_parent(code) => "{code} has children, so it can't have a rank or a role"
      :shared_rank(first, second) => "{first} and {second} have the same rank"
      :not_one_unrecorded => "exactly one category must have the role unrecorded"
    }
  }
}

// The definitions may come in any order, and siblings keep theirs.
pub fn Tree.new(definitions: [Definition]) -> Tree fails TreeError {
  claim if succeeds { are_as_defined(result.categories, definitions) }
  claim if succeeds {
    every definition in definitions {
      any category in result.categories { category.code == definition.code }
    }
  }

  check_codes(definitions)
  categories = outline(definitions)
  check_ranks(categories)

  var leaves = Map<Text, Leaf>()
  for category in categories {
    invariant every code, leaf in leaves {
      is_placed(leaf, categories) and categories[leaf.position].code == code
    }

    if category.leaf is some(leaf) { leaves[category.code] = leaf }
  }

  defaults = leaves.values().filter(leaf => leaf.role == :unrecorded)
  [unrecorded] = defaults else fail TreeError.not_one_unrecorded
  Tree { categories, unrecorded, leaves }
}

// Each category has the rank, the role and the parent that the user gave it.
pub spec fn are_as_defined(categories: [Category], definitions: [Definition]) -> Bool {
  every category in categories {
    any definition in definitions {
      definition.code == category.code
        and definition.rank == category.leaf?.rank
        and definition.role == category.leaf?.role
        and is_parent(category.parent, definition, categories)
    }
  }
}

spec fn is_parent(parent: Size?, child: Definition, categories: [Category]) -> Bool {
  some(at) = parent else return child.parent is none
  at < categories.size and child.parent == categories[at].code
}

// Returns none for a parent, as well as for an unknown code.
pub fn Tree.leaf(self, code: Str) -> Leaf? {
  claim if result is some(leaf) { @has(leaf) and @categories[leaf.position].code == code }

  try @leaves.get(code)
}

pub fn Tree.has(self, leaf: Leaf) -> Bool {
  leaf.position < @categories.size and @categories[leaf.position].leaf == leaf
}

fn check_codes(definitions: [Definition]) {
  var codes = Set<Text>()
  for definition in definitions {
    if not codes.add(definition.code) { fail TreeError.repeated_code(definition.code) }
  }

  for definition in definitions {
    if definition.parent is some(parent) and not codes.has(parent) {
      fail TreeError.unknown_parent(definition.code)
    }
  }
}

// A shared rank is refused, since the order of two records would then decide who pays.
fn check_ranks(categories: [Category]) {
  claim succeeds == has_distinct_ranks(categories)

  var holders = Map<Int, Text>()
  for at, category in categories {
    invariant every rank: Int {
      holders.has(rank) == any earlier in 0..at { categories[earlier].leaf?.rank == rank }
    }

    Leaf { rank, .. } = category.leaf else continue
    if holders.get(rank) is some(holder) { fail TreeError.shared_rank(holder, category.code) }
    holders[rank] = category.code
  }
}

// A definition that's yet to be placed in the outline.
data Pending { definition: Definition, parent: Size?, depth: Size }

fn outline(definitions: [Definition]) -> List<Category> {
  claim if succeeds { is_outline(result) and are_as_defined(result, definitions) }
  claim if succeeds {
    every at, category in result {
      if category.leaf is some(leaf) { leaf.position == at }
    }
  }

  claim if succeeds {
    every definition in definitions {
      any category in result { category.code == definition.code }
    }
  }

  var placed = List<Category>(), stack = List<Pending>()
  for definition in reverse definitions {
    if definition.parent is none { stack.push(Pending { definition, parent: none, depth: 0 }) }
  }

  while stack.pop() is some(next) {
    invariant every pending in stack {
      if pending.parent is some(above) { above < placed.size and placed[above].leaf is none }
    }

    invariant every pending in stack {
      definitions.has(pending.definition) and is_parent(pending.parent, pending.definition, placed)
    }

    Pending { definition, parent, depth } = next
    position = placed.size
    children = definitions.filter(child => child.parent == definition.code)
    if children.is_empty() {
      leaf = leaf_of(definition, position)
      placed.push(Category { code: definition.code, parent, depth, leaf })
      continue
    }

    if definition.rank is not none or definition.role is not none {
      fail TreeError.ranked_parent(definition.code)
    }

    placed.push(Category { code: definition.code, parent, depth, leaf: none })
    for child in reverse children {
      stack.push(Pending { definition: child, parent: position, depth: depth + 1 })
    }
  }

  // Every parent is listed, so only a circle can keep a category from being reached.
  for definition in definitions {
    if not placed.any(category => category.code == definition.code) {
      fail TreeError.circular(definition.code)
    }
  }

  placed
}

fn leaf_of(definition: Definition, position: Size) -> Leaf {
  rank = definition.rank else fail TreeError.incomplete_leaf(definition.code)
  role = definition.role else fail TreeError.incomplete_leaf(definition.code)
  Leaf { position, rank, role }
}
