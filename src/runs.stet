// A run is a pair of sealed files. For each of its visitors, one has some raw clicks in order of
// time, and the other has all the visits that were open when it was sealed. So a visitor's clicks
// are spread over the runs, and their open visits are those in the newest run that has them.
import io
import ./grouping { Click, Visit }
import ./ownership
import ./sealed { Seal, Stack }

// No visit in the run ended before `earliest_end`.
pub data Run { clicks: Seal, visits: Seal, earliest_end: Moment }

pub type Writer { clicks: sealed.Writer, visits: sealed.Writer, earliest_end: Moment? = none }

pub fn Writer.new(folder: io.Folder, number: Int) -> Writer {
  Writer {
    clicks: sealed.Writer(folder, ownership.sealed_name(number, :clicks)),
    visits: sealed.Writer(folder, ownership.sealed_name(number, :visits)),
  }
}

// Visitors have to be added in order.
// allow(slow-guard): it goes through the same clicks anyway.
pub fn Writer.add(edit self, visitor: Str, clicks: [Click], visits: [Visit]) {
  require grouping.is_in_order(clicks), clicks.is_empty() == visits.is_empty()

  // `earliest_end` is no later than the end of any visit, this visitor's or an earlier one's.
  claim if succeeds and grouping.are_apart(visits, 0s) {
    every visit in visits { @earliest_end is some(end) and end <= visit.end }
  }

  claim if old @earliest_end is some(was) { @earliest_end is some(end) and end <= was }

  @clicks.add(visitor, clicks)
  @visits.add(visitor, visits)
  if visits.first() is some(first) { @earliest_end = min(@earliest_end else first.end, first.end) }
}

// Returns none if the run is empty.
pub fn Writer.seal(take self) -> Run? {
  claim if succeeds { result?.earliest_end == @earliest_end }

  Writer { clicks, visits, earliest_end: found } = take self
  earliest_end = try found
  Run { clicks: clicks.seal(), visits: visits.seal(), earliest_end }
}

// Reads the open visits of some runs, without touching their clicks.
pub type OpenVisits { stack: Stack }

pub fn OpenVisits.new(folder: io.Folder, runs: [Run]) -> OpenVisits {
  OpenVisits { stack: Stack(folder, runs.map(run => run.visits)) }
}

pub fn OpenVisits.next_visitor(edit self) -> Text? { @stack.next_visitor() }

pub fn OpenVisits.of(edit self, visitor: Str) -> List<Visit> {
  @stack.newest_rows_of<Visit>(visitor)
}

pub type RawClicks { stack: Stack }

pub fn RawClicks.new(folder: io.Folder, runs: [Run]) -> RawClicks {
  RawClicks { stack: Stack(folder, runs.map(run => run.clicks)) }
}

// Returns a visitor's clicks in order of time.
pub fn RawClicks.of(edit self, visitor: Str) -> List<Click> {
  var clicks = @stack.all_rows_of<Click>(visitor)
  clicks.sort_by(click => click.time)
  clicks
}
