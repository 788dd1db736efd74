// Works out what the feed has to say when a visitor's visits change, and records that.
import ./feed
import ./grouping { Click, Gap, Visit }
import ./runs

pub data Corrections { retracted: List<Visit>, added: List<Visit> }

pub spec fn starts_rise(visits: [Visit]) -> Bool {
  every j in 0..visits.size {
    every i in 0..j { visits[i].start < visits[j].start }
  }
}

// So the claims of `between` apply to any visits that keep the rule.
pub proof fn starts_rise_in_grouping(visits: [Visit], clicks: [Click], gap: Gap) {
  require grouping.is_grouping(visits, clicks, gap)
  claim starts_rise(visits)
}

pub fn between(before: [Visit], after: [Visit]) -> Corrections {
  // Just the visits that are gone are retracted, and just the new ones are added.
  claim if starts_rise(before) and starts_rise(after) {
    result.retracted == before.filter(visit => not after.has(visit))
      and result.added == after.filter(visit => not before.has(visit))
  }

  // A reader who had the old visits ends up with exactly the new ones.
  claim if starts_rise(before) and starts_rise(after) {
    every visit: Visit {
      is_kept = before.has(visit) and not result.retracted.has(visit)
      after.has(visit) == (is_kept or result.added.has(visit))
    }
  }

  Corrections {
    retracted: before.filter(visit => not is_among(visit, after)),
    added: after.filter(visit => not is_among(visit, before)),
  }
}

fn is_among(visit: Visit, visits: [Visit]) -> Bool {
  claim if starts_rise(visits) { result == visits.has(visit) }

  at = visits.partition_point(it => it.start < visit.start)
  at < visits.size and visits[at] == visit
}

// Gives the run a visitor's clicks and the visits that are now open, and corrects the feed to
// match.
pub fn record(
  visitor: Str,
  clicks: [Click],
  before: [Visit],
  after: [Visit],
  edit run: runs.Writer,
  edit entries: feed.Writer,
) {
  run.add(visitor, clicks, after)

  // Retractions go first, so that a reader never holds two visits that overlap.
  changes = between(before, after)
  entries.append(:retract, visitor, changes.retracted)
  entries.append(:add, visitor, changes.added)
}
