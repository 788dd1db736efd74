// Why a visitor's visits can be cut in two at a long pause, and put together again.
part of lateness

spec fn clicks_after(clicks: [Click], cut: Moment) -> [Click] {
  clicks.filter(click => click.time > cut)
}

proof fn earlier_clicks_are_ignored(visit: Visit, clicks: [Click], cut: Moment, gap: Gap) {
  require cut < visit.start
  claim sums_up(visit, clicks, gap) == sums_up(visit, clicks_after(clicks, cut), gap)

  spec later = clicks_after(clicks, cut)

  prove every click in later { clicks.has(click) }
}

proof fn later_visits_stand_alone(visits: [Visit], count: Int, clicks: [Click], gap: Gap) {
  require is_grouping(visits, clicks, gap), 0 < count <= visits.size
  claim is_grouping(visits[count..], clicks_after(clicks, visits[count - 1].end), gap)
  claim clicks_after(clicks, visits[count - 1].end)
    == clicks.filter(click => not is_covered(click, visits[..count]))

  spec cut = visits[count - 1].end
  prove every visit in visits[count..] { sums_up(visit, clicks_after(clicks, cut), gap) } by {
    earlier_clicks_are_ignored(visit, clicks, cut, gap)
  }

  prove every click in clicks { (click.time > cut) == not is_covered(click, visits[..count]) }
}

proof fn rejoining_keeps_grouping(
  final: [Visit],
  open: [Visit],
  updated: [Visit],
  earlier: [Click],
  clicks: [Click],
  gap: Gap,
) {
  require final.size > 0, is_grouping(final + open, earlier, gap)
  require is_grouping(updated, clicks_after(earlier, final[final.size - 1].end) + clicks, gap)
  require every click in clicks { click.time - final[final.size - 1].end > gap }
  claim is_grouping(final + updated, earlier + clicks, gap)

  spec cut = final[final.size - 1].end
  spec later = clicks_after(earlier, cut) + clicks
  prove every i in 0..final.size { (final + open)[i] == final[i] and final[i].end <= cut }
  prove clicks_after(earlier + clicks, cut) == later
  prove every click in earlier { is_covered(click, final) or click.time - cut > gap }
  prove every click in later { click.time - cut > gap }
  prove grouping.are_apart(final + updated, gap)

  // Each side of the cut ignores the other's clicks.
  prove every visit in final { sums_up(visit, earlier + clicks, gap) }

  prove every visit in updated { sums_up(visit, earlier + clicks, gap) } by {
    earlier_clicks_are_ignored(visit, earlier + clicks, cut, gap)
  }
}

spec fn is_untouched(visit: Visit, clicks: [Click], gap: Gap) -> Bool {
  every click in clicks { not touches(click.time, visit, gap) }
}

spec fn are_far_apart(a: Visit, b: Visit, gap: Gap) -> Bool {
  b.start - a.end > gap or a.start - b.end > gap
}

proof fn untouched_visit_is_apart(closed: Visit, visit: Visit, clicks: [Click], gap: Gap) {
  require is_untouched(closed, clicks, gap), sums_up(visit, clicks, gap)
  claim are_far_apart(closed, visit, gap)

  // A visit that spanned the closed one would have a click just after that one's start.
  prove not grouping.is_followed(closed.start, clicks, gap)
}

proof fn outside_clicks_are_ignored(visit: Visit, clicks: [Click], others: [Click], gap: Gap) {
  require sums_up(visit, clicks, gap), every click in others { not covers(visit, click) }
  claim sums_up(visit, clicks + others, gap)
}
