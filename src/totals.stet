// Adds stretches of time up the tree of categories.
import ./categories { Category, Tree }
import ./timelines { Stretch }

// Returns the minutes of each of the tree's categories, in the tree's order.
pub fn by_category(tree: Tree, stretches: [Stretch]) -> List<Int> {
  require every stretch in stretches { tree.has(stretch.verdict.category) }
  claim adds_up(tree.categories, result, stretches.sum(stretch => stretch.span.minutes()))

  // Each leaf has the minutes that were judged to be its own.
  claim every at, category in tree.categories {
    if category.leaf is not none { result[at] == minutes_in(stretches, at) }
  }

  own = by_leaf(tree.categories, stretches)
  roll_up(tree.categories, own)
}

// The top categories add up to `elapsed`, and each parent equals its children.
pub spec fn adds_up(tree: [Category], minutes: [Int], elapsed: Int) -> Bool {
  minutes.size == tree.size
    and sum_below(tree, minutes, none, 0) == elapsed
    and every at, category in tree {
      if category.leaf is none { minutes[at] == sum_below(tree, minutes, at, 0) }
    }
}

// Adds up the children of `parent`, or the top categories if it's none, from position `from` on.
spec fn sum_below(tree: [Category], minutes: [Int], parent: Int?, from: Int) -> Int {
  decreases tree.size - from

  if not (0 <= from < min(tree.size, minutes.size)) { return 0 }
  sum_below(tree, minutes, parent, from + 1)
    + if tree[from].parent == parent { minutes[from] } else { 0 }
}

spec fn minutes_in(stretches: [Stretch], position: Int) -> Int {
  stretches.sum(stretch => if stretch.verdict.category.position == position {
    stretch.span.minutes()
  } else {
    0
  })
}

fn by_leaf(tree: [Category], stretches: [Stretch]) -> List<Int> {
  proved require every stretch in stretches {
    stretch.verdict.category.position < tree.size
      and tree[stretch.verdict.category.position].leaf is not none
  }

  claim result.size == tree.size
  claim result.sum() == stretches.sum(stretch => stretch.span.minutes())
  claim every at in 0..tree.size { result[at] == minutes_in(stretches, at) }
  claim every at, category in tree {
    if category.leaf is none { result[at] == 0 }
  }

  var minutes = List.filled(tree.size, 0)
  for stretch in stretches {
    minutes[stretch.verdict.category.position] += stretch.span.minutes()
  }

  minutes
}

// Children come after their parents, so going backward finishes each before it's added to one.
fn roll_up(tree: [Category], own: [Int]) -> List<Int> {
  proved require categories.is_outline(tree), own.size == tree.size
  proved require every at, category in tree {
    if category.leaf is none { own[at] == 0 }
  }

  claim adds_up(tree, result, own.sum())
  claim every at, category in tree {
    if category.leaf is not none { result[at] == own[at] }
  }

  var minutes = copy own
  for child in reverse 0..tree.size {
    invariant minutes.size == tree.size
    invariant minutes[..child].sum() + sum_below(tree, minutes, none, child) == own.sum()
    invariant every at, category in tree {
      minutes[at]
        == if category.leaf is none { sum_below(tree, minutes, at, child) } else { own[at] }
    }

    spec before = minutes
    if tree[child].parent is some(parent) { minutes[parent] += minutes[child] }
    proof ignores_earlier(tree, before, minutes, none, child + 1)
    prove every at in 0..tree.size {
      sum_below(tree, minutes, at, child + 1) == sum_below(tree, before, at, child + 1)
    } by {
      ignores_earlier(tree, before, minutes, at, child + 1)
    }
  }

  minutes
}

proof fn ignores_earlier(tree: [Category], a: [Int], b: [Int], parent: Int?, from: Int) {
  require from >= 0, a.size == b.size, every at in from..a.size { a[at] == b[at] }
  decreases a.size - from
  claim sum_below(tree, a, parent, from) == sum_below(tree, b, parent, from)

  if from < a.size { ignores_earlier(tree, a, b, parent, from + 1) }
}
