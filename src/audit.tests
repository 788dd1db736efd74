import system { FakeDisk }
import ./lateness { Timing }
import ./manifest { Manifest }
import ./model { click, minute, visit }
import ./store

with Fs, Disk, FileInfo, FileControl = FakeDisk.new()

// Makes a store in which Ann has a final visit and an open one, and returns its manifest.
fn make_store() -> Manifest {
  manifest.create("s", Timing(30m, 60m))
  outcome = store.change(
    "s",
    1,
    (edit draft) => for at in [0, 10, 200, 220] { draft.add_click("ann", click(at), minute(1000)) },
  )

  outcome.after
}

test "a sound store passes" {
  _ = make_store()
  expect check("s") == Counts { accepted: 4, raw_clicks: 2, open_visits: 1, final_visits: 1 }
}

test "a run that has gone missing is noticed" {
  var stored = make_store()
  _ = stored.runs.remove(each(0, 1))
  manifest.save("s", stored)
  expect check("s") fails Mismatch.open_visits("ann")
}

test "an archive that has gone missing is noticed" {
  manifest.save("s", Manifest { ..make_store(), archives: [] })
  expect check("s") fails Mismatch.final_visits
}

test "a feed that retracts or adds the wrong visit is noticed" {
  stored = make_store()
  action = each(feed.Action.retract, feed.Action.add)
  var writer = feed.Writer("s", stored.feed_end)
  writer.append(action, "bo", [visit(0, 0, 1)])
  manifest.save("s", Manifest { ..stored, feed_end: writer.sync() })
  if action is :retract {
    expect check("s") fails Mismatch.feed_entry(8)
  } else {
    expect check("s") fails Mismatch.counts
  }
}
