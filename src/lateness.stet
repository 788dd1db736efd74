// Decides which clicks are too late, and so which visits can't change any more.
import bytes { Bytes }
import ./grouping { Click, Gap, Visit, clicks_in, covers, is_covered, is_grouping, sums_up }

part proofs/lateness

// How far behind its source's clock a click may be.
pub type Lateness = Duration where it >= 0s, "can't be negative"

// The limits, with a source's clock or the store's. That's none until something has set it.
pub type Timing {
  pub readonly gap: Gap,
  pub readonly lateness: Lateness,
  pub readonly clock: Moment?,
}
  // The limits are fixed, and the clock never goes back.
  claim every method { follows_with_same_limit(self, old self) }

pub Timing is Bytes

// The gap and the lateness limit are the same, and the clock is no earlier.
pub spec fn follows_with_same_limit(later: Timing, earlier: Timing) -> Bool {
  later.gap == earlier.gap
    and later.lateness == earlier.lateness
    and if earlier.clock is some(was) { later.clock is some(now) and was <= now }
}

// A click at this time would fall in the visit, or extend it.
pub spec fn touches(time: Moment, visit: Visit, gap: Duration) -> Bool {
  visit.start - time <= gap and time - visit.end <= gap
}

// The visits have to be one visitor's, in order of time.
pub fn touches_any(time: Moment, visits: [Visit], gap: Gap) -> Bool {
  claim if grouping.are_apart(visits, gap) {
    result == any visit in visits { touches(time, visit, gap) }
  }

  nearest = visits.partition_point(visit => time - visit.end > gap)
  visits.get(nearest) is some(visit) and visit.start - time <= gap
}

pub fn Timing.new(gap: Gap, lateness: Lateness, clock: Moment? = none) -> Timing {
  Timing { gap, lateness, clock }
}

pub fn Timing.is_too_late(self, time: Moment) -> Bool {
  // The other claims lean on this, so it's held to what a sender is promised: a click that's within
  // the limit of the real time is never too late, and one that's further behind the clock always
  // is.
  claim every now: Moment {
    if @is_no_later_than(now) and now - time <= @lateness { not result }
  }

  claim if @clock is some(clock) and time.micros() + @lateness.micros() < clock.micros() { result }

  @clock is some(clock) and clock - time > @lateness
}

// Returns whether a click is accepted. `now` is the real time, and a click that's dated after it
// doesn't move the clock, or one wrong date would make every honest click late.
pub fn Timing.admit(edit self, time: Moment, now: Moment) -> Bool {
  claim result == not (old self).is_too_late(time)
  claim @clock == if result and time <= now { max(old @clock else time, time) } else { old @clock }

  // Whatever clicks came before, one that's really within the limit isn't turned away.
  claim if (old self).is_no_later_than(now) {
    @is_no_later_than(now) and (result or now - time > @lateness)
  }

  if @is_too_late(time) { return false }
  if time <= now { @advance_to(time) }
  true
}

pub spec fn Timing.is_no_later_than(self, now: Moment) -> Bool {
  if @clock is some(clock) { clock <= now }
}

pub fn Timing.advance_to(edit self, time: Moment) { @clock = max(@clock else time, time) }

pub fn Timing.is_final(self, visit: Visit) -> Bool {
  // No click that's within this limit, now or at any later time, touches a final visit.
  claim if result {
    every later: Timing {
      every time: Moment {
        if follows_with_same_limit(later, self) and not later.is_too_late(time) {
          not touches(time, visit, @gap)
        }
      }
    }
  }

  // Any other visit could still be touched, by a click at the end of its gap.
  claim if not result {
    not @is_too_late(visit.end + @gap) and touches(visit.end + @gap, visit, @gap)
  }

  @is_too_late(visit.end + @gap)
}

// Whether a visit that ended at this time has waited long enough to be finalized. Finalizing
// rewrites every run, so it's put off for a quarter of the time that a visit stays open. That way a
// click is rewritten about five times, and not once for every batch.
pub fn Timing.is_overdue(self, end: Moment) -> Bool {
  claim result
    == (@clock is some(clock)
      and 4 * (clock - end).micros() > 5 * (@gap.micros() + @lateness.micros()))

  @is_too_late(end + @gap + (@lateness + @gap) / 4)
}

pub data Split { final: List<Visit>, open: List<Visit>, kept_clicks: List<Click> }

// Splits a visitor's visits into those that are final and those that aren't, and keeps just the
// clicks of the open ones.
pub fn Timing.split(self, visits: [Visit], clicks: [Click]) -> Split {
  claim result.final + result.open == visits

  // Just the clicks of final visits are dropped, and the open visits are right for the rest.
  claim if is_grouping(visits, clicks, @gap) {
    result.final.all(visit => @is_final(visit))
      and not result.open.any(visit => @is_final(visit))
      and result.kept_clicks == clicks.filter(click => not is_covered(click, result.final))
      and is_grouping(result.open, result.kept_clicks, @gap)
  }

  // So every click is still a raw one, or else is counted in a final visit.
  claim if is_grouping(visits, clicks, @gap) {
    result.kept_clicks.size + clicks_in(result.final) == clicks.size
  }

  count = visits.partition_point(visit => @is_final(visit))
  if count == 0 {
    return Split { final: [], open: visits, kept_clicks: clicks }
  }

  proof if is_grouping(visits, clicks, @gap) {
    later_visits_stand_alone(visits, count, clicks, @gap)
    grouping.counts_each_click_once(visits, clicks, @gap)
    grouping.counts_each_click_once(
      visits[count..],
      clicks_after(clicks, visits[count - 1].end),
      @gap,
    )
  }

  Split {
    final: visits[..count],
    open: visits[count..],
    kept_clicks: clicks.filter(click => click.time > visits[count - 1].end),
  }
}

// Setting final visits aside loses nothing. When clicks that aren't too late are added to the open
// visits alone, the final and the open ones together are right for every click, even the dropped.
pub proof fn final_visits_stay_right(
  timing: Timing,
  final: List<Visit>,
  open: List<Visit>,
  earlier: List<Click>,
  clicks: List<Click>,
  updated: List<Visit>,
) {
  require is_grouping(final + open, earlier, timing.gap), grouping.is_in_order(clicks)
  require every visit in final { timing.is_final(visit) }
  require every click in clicks { not timing.is_too_late(click.time) }
  require updated == grouping.add_clicks(open, clicks, timing.gap)
  claim is_grouping(final + updated, earlier + clicks, timing.gap)

  if final.is_empty() { return }
  later_visits_stand_alone(final + open, final.size, earlier, timing.gap)
  rejoining_keeps_grouping(final, open, updated, earlier, clicks, timing.gap)
}

// Under a longer limit, clicks may come before and between the final visits. So long as no kept
// click touches one of those, all the visits in order are still right for all the clicks.
pub proof fn untouched_visits_stay_right(
  final: [Visit],
  dropped: [Click],
  open: [Visit],
  kept: [Click],
  all: [Visit],
  gap: Gap,
) {
  require is_grouping(final, dropped, gap), is_grouping(open, kept, gap)
  require every visit in final { is_untouched(visit, kept, gap) }
  require every visit in all { final.has(visit) or open.has(visit) }
  require every visit in final + open { all.has(visit) }
  require every j in 0..all.size {
    every i in 0..j { all[i].start < all[j].start }
  }

  claim is_grouping(all, dropped + kept, gap)

  // No open visit comes near a final one, so each ignores the other's clicks.
  prove every closed in final {
    every visit in open { are_far_apart(closed, visit, gap) }
  } by {
    untouched_visit_is_apart(closed, visit, kept, gap)
  }

  prove every visit in final { sums_up(visit, dropped + kept, gap) } by {
    outside_clicks_are_ignored(visit, dropped, kept, gap)
  }
}
