import system { FakeDisk }
import ./sources { Source, Sources }
import ./model { Drawn, Minutes, Visitor, visits_by_sorting }
import ./store
import ./testing { folder }

with Fs, Disk, FileInfo, FileControl = FakeDisk.new()

type Batch = List<(Visitor, Drawn)>

fn clicks_of(visitor: Visitor, batches: [Batch]) -> List<Click> {
  own = batches.flat_map(batch => batch.filter(it => it.0 == visitor))
  own.map(it => it.1.click()).sorted_by(it => it.time)
}

// The old rule gave a visit to the first of its clicks by time and then by spelling.
fn old_visits(clicks: [Click], gap: Gap) -> List<Visit> {
  sorted = clicks.sorted_by(it => (it.time, it.campaign[..]))
  visits_by_sorting(clicks, gap).map(visit => {
    first = sorted.first_where(it => it.time == visit.start) else panic("a click began it")
    Visit { ..visit, campaign: first.campaign }
  })
}

// Writes a store by the old rule, with a run for each batch.
fn write_old_store(batches: [Batch], gap: Gap) {
  manifest.create("s", Sources(gap, 24h))
  var stored = Manifest { sources: Sources(gap, 24h) }
  var entries = feed.Writer(folder(), feed.End {})
  for at in 0..batches.size {
    var writer = runs.Writer(folder(), stored.new_number())
    for visitor in Visitor.all {
      clicks = clicks_of(visitor, batches[at..at + 1])
      if clicks.is_empty() { continue }
      writer.add(visitor.name, clicks, old_visits(clicks_of(visitor, batches[..at + 1]), gap))
    }

    if writer.seal() is some(run) { stored.runs.push(run) }
  }

  for visitor in Visitor.all {
    entries.append(:add, visitor.name, old_visits(clicks_of(visitor, batches), gap))
  }

  stored.feed_end = entries.sync()
  accepted = batches.sum(batch => batch.size)
  stored.sources = Sources.only_default(gap, 24h, Source { accepted })
  stored.counts = manifest.Counts {
    accepted,
    raw_clicks: accepted,
    open_visits: stored.feed_end.entries,
  }

  manifest.save(folder(), stored)
}

test "just the visits that the rules credit differently are corrected" (
  batches: List<Batch>,
  gap: Minutes,
) {
  write_old_store(batches, 1m * gap)
  counts = audit.check(folder())
  var expected = List<feed.Entry>(), found = List<feed.Entry>()
  for visitor in Visitor.all {
    clicks = clicks_of(visitor, batches)
    (before, after) = (old_visits(clicks, 1m * gap), visits_by_sorting(clicks, 1m * gap))
    for visit in before.filter(it => not after.has(it)) {
      expected.push(feed.Entry { action: :retract, visitor: visitor.name, visit })
    }

    for visit in after.filter(it => not before.has(it)) {
      expect visit.campaign > "direct"
      expected.push(feed.Entry { action: :add, visitor: visitor.name, visit })
    }
  }

  outcome = store.change(folder(), work: (edit draft) => draft.record_batch("default", none))
  feed.read(
    folder(),
    outcome.after.feed_end,
    outcome.before.feed_end.entries,
    (_, it) => found.push(it),
  )
  expect found == expected
  expect outcome.after.tie_rule == :named_first and audit.check(folder()) == counts
}
