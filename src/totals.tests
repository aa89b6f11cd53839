import ./helpers { record }
import ./spans { Span }
import ./timelines { Timeline }

test "each parent has its children's minutes" {
  tree = helpers.tree_ranking()
  records = [
    record(tree, :working, 0, 50),
    record(tree, :repair, 40, 90),
    record(tree, :mine_wait, 45, 60),
    record(tree, :contractor_wait, 85, 97),
  ]
  minutes =
    by_category(tree, Timeline(records, tree.unrecorded).during(Span { start: 0, end: 100 }))

  var shown = List<Text>()
  for at, category in tree.categories {
    if minutes[at] > 0 { shown.push("{category.code} {minutes[at]}") }
  }

  expect shown.join(", ")
    == "up 40, working 40, down 57, waits 22, mine_wait 15, contractor_wait 7, repair 35, unrecorded 3"
}
