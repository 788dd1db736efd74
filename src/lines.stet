// The lines of JSON that the command reads and prints.
import format
import json { Json }
import time
import ./feed
import ./grouping { Click, Visit }
import ./manifest { Counts, Manifest }
import ./snapshot { Credit }
import ./sources { Source }
import ./store { Outcome }

pub type Visitor = Text where not it.is_empty(), "can't be empty"

data ClickLine is Json { visitor: Visitor, time: Moment, campaign: Text? }

// Returns a click and its visitor. Any other fields in the line are ignored. A lenient reader would
// replace half a surrogate pair with U+FFFD, and so take two visitors for one.
pub fn parse_click(line: [u8]) -> (Text, Click) {
  ClickLine { visitor, time: clicked, campaign } =
    json.decode_strict<ClickLine>(line, ignores_unknown_names: true)
  named = if campaign is some(name) and not name.is_empty() { name } else { grouping.direct }
  (visitor, Click { time: clicked, campaign: named })
}

pub fn click(visitor: Visitor, raw: Click) -> Text {
  json.encode(ClickLine { visitor, time: raw.time, campaign: raw.campaign })
}

data FeedLine is Json { entry: Int, action: feed.Action, visitor: Text, visit: format.Flat<Visit> }

pub fn feed_entry(number: Int, entry: feed.Entry) -> Text {
  feed.Entry { action, visitor, .. } = entry
  json.encode(FeedLine { entry: number, action, visitor, visit: format.Flat(entry.visit) })
}

data VisitLine is Json { visitor: Text, visit: format.Flat<Visit>, final: Bool }

pub fn visit(visitor: Str, found: Visit, final: Bool) -> Text {
  json.encode(VisitLine { visitor, visit: format.Flat(found), final })
}

data CreditLine is Json { campaign: Text, credit: format.Flat<Credit> }

pub fn credit(campaign: Str, earned: Credit) -> Text {
  json.encode(CreditLine { campaign, credit: format.Flat(earned) })
}

data OutcomeLine is Json { accepted: Int, late: Int, finalized: Int, feed_entries: Int }

// Says what one change added to the store's counts.
pub fn outcome(change: Outcome) -> Text {
  Outcome { before, after } = change
  json.encode(OutcomeLine {
    accepted: after.counts.accepted - before.counts.accepted,
    late: after.counts.late - before.counts.late,
    finalized: after.counts.final_visits - before.counts.final_visits,
    feed_entries: after.feed_end.entries - before.feed_end.entries,
  })
}

pub fn counts(confirmed: Counts) -> Text { json.encode(confirmed) }

data StatsLine is Json {
  gap_seconds: time.Seconds,
  lateness_seconds: time.Seconds,
  clock: Moment?,
  counts: format.Flat<Counts>,
  feed_entries: Int,
  runs: Int,
  archives: Int,
}

pub fn stats(manifest: Manifest) -> Text {
  timing = manifest.sources.timing()
  json.encode(StatsLine {
    gap_seconds: timing.gap,
    lateness_seconds: timing.lateness,
    clock: timing.clock,
    counts: format.Flat(manifest.counts),
    feed_entries: manifest.feed_end.entries,
    runs: manifest.runs.size,
    archives: manifest.archives.size,
  })
}

data SourceLine is Json {
  source: Text,
  active: Bool,
  clock: Moment?,
  accepted: Int,
  late: Int,
  last_batch: Size?,
}

pub fn source(name: Str, state: Source) -> Text {
  Source { active, clock, accepted, late, last_batch } = state
  json.encode(SourceLine {
    source: name,
    active,
    clock,
    accepted,
    late,
    last_batch: last_batch?.number,
  })
}
