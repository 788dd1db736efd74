import ./model { Drawn, Minutes, click, visit, visits_by_sorting }

test "a pause of exactly the gap stays in the visit, and a longer one ends it" {
  expect add_clicks([], [click(0), click(30), click(61)], 30m)
    == [visit(0, 30, 2), visit(61, 61, 1)]
}

test "a late click extends a visit, and takes the credit if it comes first" {
  visits = [visit(50, 60, 2, "email")]
  expect add_clicks(visits, [click(90, "ads")], 30m) == [visit(50, 90, 3, "email")]
  expect add_clicks(visits, [click(55, "ads")], 30m) == [visit(50, 60, 3, "email")]
  expect add_clicks(visits, [click(20, "search")], 30m) == [visit(20, 60, 3, "search")]
}

test "a late click joins two visits, and leaves the others alone" {
  visits = [visit(0, 0, 1), visit(100, 110, 2, "email"), visit(170, 175, 3), visit(300, 300, 1)]
  expect add_clicks(visits, [click(140, "ads")], 30m)
    == [visit(0, 0, 1), visit(100, 175, 6, "email"), visit(300, 300, 1)]
}

test "a tie for the first click goes to the campaign that sorts first" {
  expect add_clicks([visit(0, 0, 1, "email")], [click(0, "ads")], 30m) == [visit(0, 0, 2, "ads")]
  expect add_clicks([visit(0, 0, 1, "ads")], [click(0, "email")], 30m) == [visit(0, 0, 2, "ads")]
}

test "any named campaign wins a tie with direct, but not against an earlier click" {
  named = each("ads", "search", "Direct", "directory")
  expect add_clicks([visit(0, 0, 1)], [click(0, named)], 30m) == [visit(0, 0, 2, named)]
  expect add_clicks([visit(0, 0, 1, named)], [click(0)], 30m) == [visit(0, 0, 2, named)]
  expect add_clicks([visit(1, 1, 1, named)], [click(0)], 30m) == [visit(0, 1, 2)]
}

test "any batches give the visits that sorting gives" (batches: List<List<Drawn>>, gap: Minutes) {
  var visits = List<Visit>(), seen = List<Click>()
  for batch in batches {
    clicks = batch.map(drawn => drawn.click()).sorted_by(it => it.time)
    visits = add_clicks(visits, clicks, 1m * gap)
    seen.extend(clicks)
    expect visits == visits_by_sorting(seen, 1m * gap)
    expect visits == group_sorted(seen.sorted_by(it => it.time), 1m * gap)
  }
}
