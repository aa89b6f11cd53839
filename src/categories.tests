const gaps = Definition { code: "gaps", rank: 9, role: :unrecorded }

fn repair(code: Str, parent: Text?, rank: Int) -> Definition {
  Definition { code, parent, rank, role: :repair }
}

test "definitions in any order become an outline" {
  tree = Tree([
    repair("engine", "unplanned", 1),
    Definition { code: "down" },
    gaps,
    Definition { code: "unplanned", parent: "down" },
    repair("other", "down", 3),
    repair("tyres", "unplanned", 2),
  ])

  expect tree.categories.map(category => "{category.depth} {category.code}").join(", ")
    == "0 down, 1 unplanned, 2 engine, 2 tyres, 1 other, 0 gaps"
  expect tree.categories.map(category => category.parent) == [none, 0, 1, 1, 0, none]
  expect tree.leaf("tyres") == Leaf { position: 3, rank: 2, role: :repair }
  expect tree.leaf("down") is none and tree.leaf("absent") is none
  expect tree.unrecorded.position == 5
}

test "a tree that leaves a minute in doubt is refused" {
  expect Tree([]) fails :not_one_unrecorded
  expect Tree([gaps, Definition { ..gaps, code: "more", rank: 1 }]) fails :not_one_unrecorded
  expect Tree([gaps, repair("gaps", none, 1)]) fails :repeated_code("gaps")
  expect Tree([gaps, repair("a", "b", 1)]) fails :unknown_parent("a")
  expect Tree([gaps, repair("a", none, 9)]) fails :shared_rank("gaps", "a")
  expect Tree([gaps, repair("a", "gaps", 1)]) fails :ranked_parent("gaps")
  expect Tree([gaps, Definition { code: "a", rank: 1 }]) fails :incomplete_leaf("a")
  expect Tree([gaps, Definition { code: "a", role: :repair }]) fails :incomplete_leaf("a")
  expect Tree([gaps, repair("a", "a", 1)]) fails :circular("a")
  expect Tree([gaps, repair("a", "b", 1), repair("b", "a", 2)]) fails :circular("a")
}
