// Groups one visitor's clicks into visits.
import bytes { Bytes }

part proofs/grouping

// The campaign of a click that names none.
pub const direct = "direct"

pub data Click { time: Moment, campaign: Text }

// A string of clicks with no long pause. `start` and `end` are the times of its first and last
// clicks, and `campaign` is the first one's.
pub data Visit { start: Moment, end: Moment, clicks: Int, campaign: Text }
  where start <= end and clicks >= 1

pub Click is Bytes
pub Visit is Bytes

// The longest pause that a visit can have in it.
pub type Gap = Duration where it >= 0s, "can't be negative"

// The rule for visits: these are the visits that the clicks make, whatever order those are in.
pub spec fn is_grouping(visits: [Visit], clicks: [Click], gap: Gap) -> Bool {
  are_apart(visits, gap)
    and (every visit in visits { sums_up(visit, clicks, gap) })
    and (every click in clicks { is_covered(click, visits) })
}

// The visits are in order, with a long pause between any two.
pub spec fn are_apart(visits: [Visit], gap: Gap) -> Bool {
  every j in 0..visits.size {
    every i in 0..j { visits[j].start - visits[i].end > gap }
  }
}

pub spec fn covers(visit: Visit, click: Click) -> Bool { visit.start <= click.time <= visit.end }

pub spec fn is_covered(click: Click, visits: [Visit]) -> Bool {
  any visit in visits { covers(visit, click) }
}

// The visit counts the clicks that it covers, is credited to the first of them, ends with the last,
// and has no long pause.
pub spec fn sums_up(visit: Visit, clicks: [Click], gap: Gap) -> Bool {
  visit.clicks == clicks.count(click => covers(visit, click))
    and (any click in clicks {
      click.time == visit.start and click.campaign == visit.campaign
    })
    and (every click in clicks {
      click.time != visit.start or not wins_tie(click.campaign, visit.campaign)
    })
    and (any click in clicks { click.time == visit.end })
    and (every time: Moment {
      if visit.start <= time < visit.end { is_followed(time, clicks, gap) }
    })
}

// Any named campaign beats `direct`, and of two named ones, the one that sorts first wins.
pub spec fn wins_tie(campaign: Str, other: Str) -> Bool {
  campaign != direct and (other == direct or campaign < other)
}

pub spec fn is_followed(time: Moment, clicks: [Click], gap: Gap) -> Bool {
  any click in clicks { time < click.time and click.time - time <= gap }
}

pub spec fn differ_only_in_credit(these: [Visit], those: [Visit]) -> Bool {
  these.size == those.size and every i, visit in these {
    visit.start == those[i].start and visit.end == those[i].end and visit.clicks == those[i].clicks
  }
}

pub spec fn clicks_in(visits: [Visit]) -> Int { visits.sum(visit => visit.clicks) }

fn Visit.of(click: Click) -> Visit {
  Visit { start: click.time, end: click.time, clicks: 1, campaign: click.campaign }
}

// A tie is settled by the campaigns alone, so that the order of arrival doesn't matter.
fn Visit.began_before(self, other: Visit) -> Bool {
  if @start != other.start { return @start < other.start }
  other.campaign == direct or (@campaign != direct and @campaign <= other.campaign)
}

fn Visit.joined_with(self, other: Visit) -> Visit {
  Visit {
    start: min(@start, other.start),
    end: max(@end, other.end),
    clicks: @clicks + other.clicks,
    campaign: if @began_before(other) { @campaign } else { other.campaign },
  }
}

pub fn is_in_order(clicks: [Click]) -> Bool {
  every i in 1..clicks.size { clicks[i - 1].time <= clicks[i].time }
}

// Returns a visitor's visits once `clicks` have arrived too, in one pass over both lists. It
// doesn't need the clicks that made the old visits.
// allow(slow-guard): it goes through the same clicks anyway.
pub fn add_clicks(visits: [Visit], clicks: [Click], gap: Gap) -> List<Visit> {
  require is_in_order(clicks)

  // If the old visits were right for the earlier clicks, the new ones are right for them all.
  claim every earlier: List<Click> {
    if is_grouping(visits, earlier, gap) { is_grouping(result, earlier + clicks, gap) }
  }

  // Even if they weren't, no click is lost or counted twice.
  claim clicks_in(result) == clicks_in(visits) + clicks.size

  var merged = List<Visit>(), next = 0
  for at, click in clicks {
    invariant clicks_in(merged) == clicks_in(visits[..next]) + at
    invariant if at == 0 { merged.is_empty() } else { start_by(merged, clicks[at - 1], gap) }
    invariant every earlier: List<Click> {
      if is_grouping(visits, earlier, gap) {
        is_grouping(merged + visits[next..], earlier + clicks[..at], gap)
      }
    }

    while next < visits.size and visits[next].start - click.time <= gap {
      merged.push(visits[next])
      next += 1
    }

    spec reached = merged
    absorb(edit merged, click, gap)
    prove every earlier: List<Click> {
      if is_grouping(visits, earlier, gap) {
        is_grouping(merged + visits[next..], earlier + clicks[..at + 1], gap)
      }
    } by {
      absorbing_keeps_grouping(reached, merged, visits[next..], earlier + clicks[..at], click, gap)
    }
  }

  merged.extend(visits[next..])
  merged
}

// Adds a click to visits of which none starts long after it, so that its neighbors are the last
// ones. With no neighbor it begins a visit, with one it extends that, and with two it joins them.
fn absorb(edit visits: List<Visit>, click: Click, gap: Gap) {
  proved require start_by(visits, click, gap)
  claim start_by(visits, click, gap)
  claim if are_apart(old visits, gap) { is_absorbed(old visits, visits, click, gap) }
  claim clicks_in(visits) == clicks_in(old visits) + 1

  var visit = Visit.of(click)
  while visits.last() is some(neighbor) and click.time - neighbor.end <= gap {
    invariant clicks_in(visits) + visit.clicks == clicks_in(old visits) + 1

    // `visit` is what the click makes with the neighbors that have been taken off.
    invariant if are_apart(old visits, gap) {
      is_union(visit, (old visits)[visits.size..], click, gap)
    }

    visit = neighbor.joined_with(visit)
    visits.truncate(visits.size - 1)
  }

  visits.push(visit)
}

// Returns the visits of a visitor whose clicks are all at hand, by cutting them at each long pause.
// It's what `add_clicks` is checked against, so the two share no code.
// allow(slow-guard): it goes through the same clicks anyway.
pub fn group_sorted(clicks: [Click], gap: Gap) -> List<Visit> {
  require is_in_order(clicks)
  claim is_grouping(result, clicks, gap)

  var visits = List<Visit>()
  for at, click in clicks {
    // The visits so far are right for the clicks so far.
    invariant is_grouping(visits, clicks[..at], gap)

    spec before = visits
    if edit visits.last() is some(last) and click.time - last.end <= gap {
      if click.time == last.start
          and click.campaign != direct
          and (last.campaign == direct or click.campaign < last.campaign) {
        last.campaign = click.campaign
      }

      last.end = click.time
      last.clicks += 1
    } else {
      visits.push(Visit { start: click.time, end: click.time, clicks: 1, campaign: click.campaign })
    }

    proof absorbing_keeps_grouping(before, visits, [], clicks[..at], click, gap)
  }

  visits
}

// The rule allows only one answer, so visits that keep it are exactly those that sorting gives.
pub proof fn agrees_with_sorting(visits: [Visit], arrived: [Click], sorted: [Click], gap: Gap) {
  require is_grouping(visits, arrived, gap), is_permutation(sorted, arrived), is_in_order(sorted)
  claim visits == group_sorted(sorted, gap)

  order_is_ignored(visits, arrived, sorted, gap)
  groupings_are_equal(visits, group_sorted(sorted, gap), sorted, gap)
}

// The rule puts every click in just one visit, and the visits' counts add up to all the clicks.
pub proof fn counts_each_click_once(visits: [Visit], clicks: [Click], gap: Gap) {
  require is_grouping(visits, clicks, gap)
  claim every click in clicks { visits.count(visit => covers(visit, click)) == 1 }
  claim clicks_in(visits) == clicks.size

  covered_clicks_add_up(visits, clicks, gap)
}

// No campaign loses a visit to `direct` unless a direct click came strictly before all of its own.
pub proof fn direct_only_wins_alone(visits: [Visit], clicks: [Click], gap: Gap) {
  require is_grouping(visits, clicks, gap)
  claim every visit in visits {
    every click in clicks {
      if visit.campaign == "direct" and click.campaign != "direct" and covers(visit, click) {
        any first in clicks {
          first.campaign == "direct" and covers(visit, first) and first.time < click.time
        }
      }
    }
  }
}
