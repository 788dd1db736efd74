// Why `add_clicks` keeps the rule for visits, and why the rule allows only one answer.
part of grouping

// No visit starts long after the click.
spec fn start_by(visits: [Visit], click: Click, gap: Gap) -> Bool {
  every visit in visits { visit.start - click.time <= gap }
}

// `visit` is what a click makes with its neighbors.
spec fn is_union(visit: Visit, neighbors: [Visit], click: Click, gap: Gap) -> Bool {
  match neighbors {
    [] => is_alone(visit, click)
    [only] => is_extension(visit, only, click, gap)
    [left, right] => is_join(visit, left, right, click, gap)
    else => false
  }
}

spec fn is_alone(visit: Visit, click: Click) -> Bool {
  visit.start == click.time
    and visit.end == click.time
    and visit.clicks == 1
    and visit.campaign == click.campaign
}

spec fn is_extension(visit: Visit, only: Visit, click: Click, gap: Gap) -> Bool {
  is_first = click.time < only.start
    or (click.time == only.start and wins_tie(click.campaign, only.campaign))
  only.start - click.time <= gap
    and click.time - only.end <= gap
    and visit.start == min(only.start, click.time)
    and visit.end == max(only.end, click.time)
    and visit.clicks == only.clicks + 1
    and visit.campaign == if is_first { click.campaign } else { only.campaign }
}

spec fn is_join(visit: Visit, left: Visit, right: Visit, click: Click, gap: Gap) -> Bool {
  left.end < click.time < right.start
    and click.time - left.end <= gap
    and right.start - click.time <= gap
    and visit.start == left.start
    and visit.end == right.end
    and visit.clicks == left.clicks + right.clicks + 1
    and visit.campaign == left.campaign
}

// The last visit of `after` has taken the place of the click's neighbors in `before`.
spec fn is_absorbed(before: [Visit], after: [Visit], click: Click, gap: Gap) -> Bool {
  kept = after.size - 1
  0 <= kept <= before.size
    and after[..kept] == before[..kept]
    and (kept == 0 or click.time - before[kept - 1].end > gap)
    and is_union(after[kept], before[kept..], click, gap)
}

proof fn extension_sums_up(visit: Visit, only: Visit, clicks: [Click], click: Click, gap: Gap) {
  require is_extension(visit, only, click, gap), sums_up(only, clicks, gap)
  require every other in clicks { covers(visit, other) == covers(only, other) }
  claim sums_up(visit, clicks + [click], gap)
}

proof fn counts_add_up(visit: Visit, left: Visit, right: Visit, clicks: [Click]) {
  require left.end < right.start
  require every it in clicks { covers(visit, it) == (covers(left, it) or covers(right, it)) }
  claim clicks.count(it => covers(visit, it))
    == clicks.count(it => covers(left, it)) + clicks.count(it => covers(right, it))
}

proof fn join_sums_up(
  visit: Visit,
  left: Visit,
  right: Visit,
  clicks: [Click],
  click: Click,
  gap: Gap,
) {
  require is_join(visit, left, right, click, gap)
  require sums_up(left, clicks, gap), sums_up(right, clicks, gap)
  require every it in clicks { covers(visit, it) == (covers(left, it) or covers(right, it)) }
  claim sums_up(visit, clicks + [click], gap)

  counts_add_up(visit, left, right, clicks)
}

proof fn union_sums_up(visit: Visit, neighbors: [Visit], clicks: [Click], click: Click, gap: Gap) {
  require is_union(visit, neighbors, click, gap), every it in neighbors { sums_up(it, clicks, gap) }
  require every other in clicks { covers(visit, other) == is_covered(other, neighbors) }
  claim sums_up(visit, clicks + [click], gap)

  // The click extends one visit or joins two, unless it stands alone.
  if neighbors.size == 1 {
    extension_sums_up(visit, neighbors[0], clicks, click, gap)
  } else if neighbors.size == 2 {
    join_sums_up(visit, neighbors[0], neighbors[1], clicks, click, gap)
  }
}

// The visits from `from` up to `to` are the click's neighbors, and `visit` takes their place.
proof fn replacing_keeps_grouping(
  visits: [Visit],
  from: Int,
  to: Int,
  visit: Visit,
  clicks: [Click],
  click: Click,
  gap: Gap,
) {
  require 0 <= from <= to <= visits.size, is_grouping(visits, clicks, gap)
  require is_union(visit, visits[from..to], click, gap)
  require from == 0 or click.time - visits[from - 1].end > gap
  require to == visits.size or visits[to].start - click.time > gap
  claim is_grouping(visits[..from] + [visit] + visits[to..], clicks + [click], gap)

  prove covers(visit, click)
  prove every i in 0..from { visit.start - visits[i].end > gap }
  prove every i in to..visits.size { visits[i].start - visit.end > gap }

  union_sums_up(visit, visits[from..to], clicks, click, gap)
  prove every i in 0..visits.size {
    if i < from or i >= to { sums_up(visits[i], clicks + [click], gap) }
  }
}

proof fn absorbing_keeps_grouping(
  before: [Visit],
  after: [Visit],
  later: [Visit],
  clicks: [Click],
  click: Click,
  gap: Gap,
) {
  require is_grouping(before + later, clicks, gap)
  require if are_apart(before, gap) { is_absorbed(before, after, click, gap) }
  require later.size == 0 or later[0].start - click.time > gap
  claim is_grouping(after + later, clicks + [click], gap)

  spec all = before + later
  spec kept = after.size - 1
  replacing_keeps_grouping(all, kept, before.size, after[kept], clicks, click, gap)
}

proof fn order_is_ignored(visits: [Visit], clicks: [Click], shuffled: [Click], gap: Gap) {
  require is_grouping(visits, clicks, gap), is_permutation(shuffled, clicks)
  claim is_grouping(visits, shuffled, gap)

  prove every visit in visits { sums_up(visit, shuffled, gap) }
}

// No click is within the gap of the visit without being in it.
spec fn is_isolated(visit: Visit, clicks: [Click], gap: Gap) -> Bool {
  every click in clicks {
    covers(visit, click) or visit.start - click.time > gap or click.time - visit.end > gap
  }
}

// Two visits that begin together end together, since neither can cross the pause after the other.
proof fn same_start(a: Visit, b: Visit, clicks: [Click], gap: Gap) {
  require sums_up(a, clicks, gap), sums_up(b, clicks, gap), a.start == b.start
  require is_isolated(a, clicks, gap), is_isolated(b, clicks, gap)
  claim a == b

  // The longer one would have a click just after the end of the shorter.
  prove if a.end != b.end { is_followed(min(a.end, b.end), clicks, gap) }
}

// Where two groupings have agreed so far, the click that begins one's next visit is in the other's
// next visit or in a later one.
proof fn next_starts_no_later(these: [Visit], those: [Visit], at: Int, clicks: [Click], gap: Gap) {
  require is_grouping(these, clicks, gap), is_grouping(those, clicks, gap)
  require 0 <= at < these.size, at <= those.size, these[..at] == those[..at]
  claim at < those.size and those[at].start <= these[at].start

  prove sums_up(these[at], clicks, gap)
  prove every i in 0..at { those[i] == these[i] and those[i].end < these[at].start }
}

proof fn prefixes_are_equal(these: [Visit], those: [Visit], size: Int, clicks: [Click], gap: Gap) {
  require is_grouping(these, clicks, gap), is_grouping(those, clicks, gap), 0 <= size <= these.size
  claim size <= those.size and these[..size] == those[..size]
  decreases size

  if size == 0 { return }
  at = size - 1
  prefixes_are_equal(these, those, at, clicks, gap)
  next_starts_no_later(these, those, at, clicks, gap)
  same_start(these[at], those[at], clicks, gap)
}

proof fn groupings_are_equal(these: [Visit], those: [Visit], clicks: [Click], gap: Gap) {
  require is_grouping(these, clicks, gap), is_grouping(those, clicks, gap)
  claim these == those

  prefixes_are_equal(these, those, these.size, clicks, gap)
}

proof fn last_visit_adds_its_clicks(visits: [Visit], clicks: [Click], gap: Gap) {
  require are_apart(visits, gap), visits.size > 0
  claim clicks.count(click => is_covered(click, visits))
    == clicks.count(click => is_covered(click, visits[..visits.size - 1]))
      + clicks.count(click => covers(visits[visits.size - 1], click))
  decreases clicks.size

  if clicks.size > 0 {
    last_visit_adds_its_clicks(visits, clicks[..clicks.size - 1], gap)
  }
}

proof fn covered_clicks_add_up(visits: [Visit], clicks: [Click], gap: Gap) {
  require are_apart(visits, gap)
  require every visit in visits { visit.clicks == clicks.count(click => covers(visit, click)) }
  claim clicks_in(visits) == clicks.count(click => is_covered(click, visits))
  decreases visits.size

  if visits.size == 0 { return }
  covered_clicks_add_up(visits[..visits.size - 1], clicks, gap)
  last_visit_adds_its_clicks(visits, clicks, gap)
}
