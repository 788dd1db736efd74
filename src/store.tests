import system { FakeDisk }
import ./grouping { Visit }
import ./lateness { Timing }
import ./model { Drawn, Minutes, Model, Visitor, click, minute, visit }

with Fs, Disk, FileInfo, FileControl = FakeDisk.new()

const now = minute(100_000)

fn feed_after(after: Size) -> List<feed.Entry> {
  var entries = List<feed.Entry>()
  feed.read("s", manifest.load("s").feed_end, after, (_, entry) => entries.push(entry))
  entries
}

// Adds a batch of Ann's clicks, and returns what the feed says about it.
fn ingest(clicks: [Click]) -> List<(feed.Action, Visit)> {
  outcome = change("s", work: (edit draft) => for it in clicks { draft.add_click("ann", it, now) })
  feed_after(outcome.before.feed_end.entries).map(entry => (entry.action, entry.visit))
}

test "a late click joins two visits from different runs" {
  manifest.create("s", Timing(30m, 24h))
  expect ingest([click(0, "email")]) == [(:add, visit(0, 0, 1, "email"))]
  expect ingest([click(50), click(200)]) == [(:add, visit(50, 50, 1)), (:add, visit(200, 200, 1))]
  expect ingest([click(25, "ads")]) == [
    (:retract, visit(0, 0, 1, "email")),
    (:retract, visit(50, 50, 1)),
    (:add, visit(0, 50, 3, "email")),
  ]
  expect manifest.load("s").runs.size == 3
}

test "many runs are merged into one, which keeps their clicks and their latest visits" {
  manifest.create("s", Timing(30m, 24h))
  for at in reverse 0..9 { _ = ingest([click(10 * at)]) }
  expect io.list_names("s") == ["000010.clicks", "000010.visits", "feed", "manifest"]

  var raw = runs.RawClicks("s", manifest.load("s").runs)
  expect raw.of("ann") == List.filled_by(9, at => click(10 * at))
  expect ingest([click(90)]) == [(:retract, visit(0, 80, 9)), (:add, visit(0, 90, 10))]
}

type Abandoned {}

test "a change that fails leaves nothing, and other people's files are left alone" {
  manifest.create("s", Timing(30m, 24h))
  io.save("s/1.clicks", "not the store's")
  expect change("s", 1, (edit draft) => {
    draft.add_click("ann", click(0), now)
    fail Abandoned {}
  }) fails Abandoned {}

  expect io.list_names("s") == ["1.clicks", "feed", "manifest"]
  expect ingest([click(10)]) == [(:add, visit(10, 10, 1))]
}

// Applies the whole feed as a reader would, and returns the visits in order of visitor and time.
fn replay_feed() -> List<(Text, Visit)> {
  var visits = List<(Text, Visit)>()
  for entry in feed_after(0) {
    item = (entry.visitor, entry.visit)
    match entry.action {
      :add => {
        expect not visits.any(
          ((visitor, other)) => visitor == entry.visitor
            and other.start <= entry.visit.end
            and entry.visit.start <= other.end
        )
        visits.push(item)
      }
      :retract => _ = visits.remove(visits.find(item) else panic("it was never added"))
      :finalize => panic("nothing is finalized yet")
    }
  }

  visits.sorted_by(((visitor, it)) => (visitor[..], it.start))
}

type Batch = List<(Visitor, Drawn)>
type Batches = List<Batch> where it.size <= 14
type SmallRun = Int where 1 <= it <= 9

test "the feed agrees with sorting every accepted click" (
  batches: Batches,
  gap: Minutes,
  lateness: model.Minute,
  run_size: SmallRun,
) {
  manifest.create("s", Timing(1m * gap, 1m * lateness))
  var expected = Model { gap: 1m * gap, lateness: 1m * lateness }
  for batch in batches {
    Outcome { after, .. } = change(
      "s",
      run_size,
      (edit draft) => for (visitor, drawn) in batch {
        draft.add_click(visitor.name, drawn.click(), now)
        expected.add_click(visitor.name, drawn.click())
      },
    )

    expect replay_feed() == expected.visits()
    expect (after.counts.accepted, after.counts.late) == (expected.accepted.size, expected.late)
  }
}
