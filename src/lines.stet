// The lines of JSON that the command reads and prints.
import json { Json }
import time
import ./manifest { Manifest }

data StatsLine is Json {
  gap_seconds: time.Seconds,
  lateness_seconds: time.Seconds,
  clock: Moment?,
  accepted: Int,
  late: Int,
  raw_clicks: Int,
  open_visits: Int,
  final_visits: Int,
  feed_entries: Int,
}

pub fn stats(manifest: Manifest) -> Text {
  Manifest { timing, counts, .. } = manifest
  json.encode(StatsLine {
    gap_seconds: timing.gap,
    lateness_seconds: timing.lateness,
    clock: timing.clock,
    accepted: counts.accepted,
    late: counts.late,
    raw_clicks: counts.raw_clicks,
    open_visits: counts.open_visits,
    final_visits: counts.final_visits,
    feed_entries: manifest.feed_end.entries,
  })
}
