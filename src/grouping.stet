// Groups one visitor's clicks into visits.
import bytes { Bytes }

pub data Click { time: Moment, campaign: Text }

// A string of clicks with no long pause. `start` and `end` are the times of its first and last
// clicks, and `campaign` is the first one's.
pub data Visit { start: Moment, end: Moment, clicks: Int, campaign: Text }
  where start <= end and clicks >= 1

pub Click is Bytes
pub Visit is Bytes

// The longest pause that a visit can have in it.
pub type Gap = Duration where it >= 0s, "can't be negative"

fn Visit.of(click: Click) -> Visit {
  Visit { start: click.time, end: click.time, clicks: 1, campaign: click.campaign }
}

// A tie goes to the campaign that sorts first, so that the order of arrival doesn't matter.
fn Visit.began_before(self, other: Visit) -> Bool {
  @start < other.start or (@start == other.start and @campaign <= other.campaign)
}

fn Visit.joined_with(self, other: Visit) -> Visit {
  Visit {
    start: min(@start, other.start),
    end: max(@end, other.end),
    clicks: @clicks + other.clicks,
    campaign: if @began_before(other) { @campaign } else { other.campaign },
  }
}

pub fn is_in_order(clicks: [Click]) -> Bool {
  every i in 1..clicks.size { clicks[i - 1].time <= clicks[i].time }
}

// Returns a visitor's visits once `clicks` have arrived too, in one pass over both lists. It
// doesn't need the clicks that made the old visits.
pub fn add_clicks(visits: [Visit], clicks: [Click], gap: Gap) -> List<Visit> {
  require is_in_order(clicks)

  var merged = List<Visit>(), next = 0
  for click in clicks {
    while next < visits.size and visits[next].start - click.time <= gap {
      merged.push(visits[next])
      next += 1
    }

    absorb(edit merged, click, gap)
  }

  merged.extend(visits[next..])
  merged
}

// Adds a click to visits of which none starts long after it, so that its neighbors are the last
// ones. With no neighbor it begins a visit, with one it extends that, and with two it joins them.
fn absorb(edit visits: List<Visit>, click: Click, gap: Gap) {
  var visit = Visit.of(click)
  while visits.last() is some(neighbor) and click.time - neighbor.end <= gap {
    visit = neighbor.joined_with(visit)
    visits.truncate(visits.size - 1)
  }

  visits.push(visit)
}

// Returns the visits of a visitor whose clicks are all at hand, by cutting them at each long pause.
// It's what `add_clicks` is checked against, so the two share no code.
pub fn group_sorted(clicks: [Click], gap: Gap) -> List<Visit> {
  require is_in_order(clicks)

  var visits = List<Visit>()
  for click in clicks {
    if edit visits.last() is some(last) and click.time - last.end <= gap {
      if click.time == last.start and click.campaign < last.campaign {
        last.campaign = click.campaign
      }

      last.end = click.time
      last.clicks += 1
    } else {
      visits.push(Visit { start: click.time, end: click.time, clicks: 1, campaign: click.campaign })
    }
  }

  visits
}
