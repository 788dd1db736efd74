import system { FakeDisk }
import ./sources { Source, Sources }
import ./manifest { Manifest }
import ./model { click, minute, visit }
import ./sealed
import ./store
import ./testing { folder }

with Fs, Disk, FileInfo, FileControl = FakeDisk.new()

// Makes a store in which Ann has a final visit and an open one, and returns its manifest.
fn make_store() -> Manifest {
  manifest.create("s", Sources(30m, 60m))
  outcome = store.change(
    folder(),
    1,
    (edit draft) => for at in [0, 10, 200, 220] {
      draft.add_click("default", "ann", click(at), minute(1000))
    },
  )

  outcome.after
}

test "a sound store passes" {
  _ = make_store()
  expect check(folder()) == Counts { accepted: 4, raw_clicks: 2, open_visits: 1, final_visits: 1 }
}

test "a run that has gone missing is noticed" {
  var stored = make_store()
  _ = stored.runs.remove(each(0, 1))
  manifest.save(folder(), stored)
  expect check(folder()) fails Mismatch.open_visits("ann")
}

test "an archive that has gone missing is noticed" {
  manifest.save(folder(), Manifest { ..make_store(), archives: [] })
  expect check(folder()) fails Mismatch.final_visits
}

test "a wrong count is noticed" {
  var stored = make_store()
  error = each(-1, 1)
  match each(0..4) {
    0 => stored.counts.accepted += error
    1 => stored.counts.raw_clicks += error
    2 => stored.counts.open_visits += error
    else => stored.counts.final_visits += error
  }

  manifest.save(folder(), stored)
  expect check(folder()) fails Mismatch.counts
}

test "sources whose counts don't add up to the store's are noticed" {
  (accepted, late) = each((3, 0), (5, 0), (4, 1), (3, 1))
  miscounted = Sources.only_default(30m, 60m, Source { accepted, late })
  manifest.save(folder(), Manifest { ..make_store(), sources: miscounted })
  expect check(folder()) fails Mismatch.source_counts
}

test "a final visit that's archived for the wrong visitor, or altered, is noticed" {
  stored = make_store()
  (visitor, campaign) = each(("bo", "direct"), ("ann", "email"))
  var archive = sealed.Writer(folder(), "other.final")
  archive.add(visitor, [visit(0, 10, 2, campaign)])
  manifest.save(folder(), Manifest { ..stored, archives: [archive.seal()] })
  expect check(folder()) fails Mismatch.final_visits
}

test "a feed that retracts or adds the wrong visit is noticed" {
  stored = make_store()
  action = each(feed.Action.retract, feed.Action.add)
  var writer = feed.Writer(folder(), stored.feed_end)
  writer.append(action, "bo", [visit(0, 0, 1)])
  manifest.save(folder(), Manifest { ..stored, feed_end: writer.sync() })
  if action is :retract {
    expect check(folder()) fails Mismatch.feed_entry(8)
  } else {
    expect check(folder()) fails Mismatch.counts
  }
}

test "a tie that isn't credited by the store's own rule is noticed" {
  manifest.create("s", Sources(30m, 60m))
  outcome = store.change(
    folder(),
    work: (edit draft) => for campaign in ["direct", "email"] {
      draft.add_click("default", "ann", click(0, campaign), minute(1000))
    },
  )

  expect check(folder()) succeeds
  manifest.save(folder(), Manifest { ..outcome.after, tie_rule: :by_spelling })
  expect check(folder()) fails Mismatch.open_visits("ann")
}
