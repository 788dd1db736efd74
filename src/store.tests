import system { FakeDisk }
import ./audit
import ./grouping { Visit }
import ./sources { Sources, WrongSource }
import ./snapshot { Snapshot }
import ./model { Drawn, Minutes, Model, Visitor, click, minute, visit }
import ./testing { folder }
import ./sealed

with Fs, Disk, FileInfo, FileControl = FakeDisk.new()

const now = minute(100_000)

fn feed_after(after: Size) -> List<feed.Entry> {
  var entries = List<feed.Entry>()
  feed.read(folder(), manifest.load(folder()).feed_end, after, (_, entry) => entries.push(entry))
  entries
}

// Adds a batch of Ann's clicks, and returns what the feed says about it.
fn ingest(clicks: [Click]) -> List<(feed.Action, Visit)> {
  outcome = change(
    folder(),
    work: (edit draft) => for it in clicks { draft.add_click("default", "ann", it, now) },
  )
  feed_after(outcome.before.feed_end.entries).map(entry => (entry.action, entry.visit))
}

test "a late click joins two visits from different runs" {
  manifest.create("s", Sources(30m, 24h))
  expect ingest([click(0, "email")]) == [(:add, visit(0, 0, 1, "email"))]
  expect ingest([click(50), click(200)]) == [(:add, visit(50, 50, 1)), (:add, visit(200, 200, 1))]
  expect ingest([click(25, "ads")]) == [
    (:retract, visit(0, 0, 1, "email")),
    (:retract, visit(50, 50, 1)),
    (:add, visit(0, 50, 3, "email")),
  ]
  expect manifest.load(folder()).runs.size == 3
}

test "many runs are merged into one, which keeps their clicks and their latest visits" {
  manifest.create("s", Sources(30m, 24h))
  for at in reverse 0..9 { _ = ingest([click(10 * at)]) }
  expect io.list_names("s") == ["feed", "manifest", "sealed-000010.clicks", "sealed-000010.visits"]

  var raw = runs.RawClicks(folder(), manifest.load(folder()).runs)
  expect raw.of("ann") == List.filled_by(9, at => click(10 * at))
  expect ingest([click(90)]) == [(:retract, visit(0, 80, 9)), (:add, visit(0, 90, 10))]
}

test "a long change removes the files that it has replaced, and keeps the committed ones" {
  manifest.create("s", Sources(30m, 24h))
  _ = ingest([click(0)])
  _ = change(folder(), 1, (edit draft) => {
    for at in 1..9 { draft.add_click("default", "ann", click(at), now) }
    expect io.list_names("s").filter(name => name.ends_with(".clicks"))
      == ["sealed-000001.clicks", "sealed-000010.clicks"]
  })
}

type Abandoned {}

test "a change that fails leaves nothing, and other people's files are left alone" {
  manifest.create("s", Sources(30m, 24h))
  io.save("s/1.clicks", "not the store's")
  expect change(folder(), 1, (edit draft) => {
    draft.add_click("default", "ann", click(0), now)
    fail Abandoned {}
  }) fails Abandoned {}

  expect io.list_names("s") == ["1.clicks", "feed", "manifest"]
  expect ingest([click(10)]) == [(:add, visit(10, 10, 1))]
}

type Successor = report | same_size | other_run | folder

test "an old file that's named like a month is removed, but not what takes its name next" {
  manifest.create("s", Sources(30m, 24h))
  _ = ingest([click(0)])
  _ = ingest([click(1)])
  var earlier = manifest.load(folder())
  other_run = io.read("s/sealed-000002.clicks")
  io.rename("s/sealed-000001.clicks", "s/202601.clicks")
  earlier.runs[0].clicks.name = "202601.clicks"
  manifest.save(folder(), earlier)
  expect other_run.size == earlier.runs[0].clicks.size

  _ = change(folder(), work: (edit draft) => draft.compact())
  expect not io.exists("s/202601.clicks")

  match each(Successor.all) {
    :report => io.save("s/202601.clicks", "a report")
    :same_size => io.save("s/202601.clicks", "x".repeat(other_run.size))
    :other_run => io.save("s/202601.clicks", other_run)
    :folder => io.make_folders("s/202601.clicks")
  }

  saved = io.stat("s/202601.clicks")
  _ = ingest([click(2)])
  expect io.stat("s/202601.clicks") == saved
}

test "an overdue visit is finalized without being asked, and its raw clicks go" {
  manifest.create("s", Sources(30m, 90m))
  _ = ingest([click(0), click(10), click(160)])
  expect manifest.load(folder()).counts.final_visits == 0

  expect ingest([click(161)]).last() == (:finalize, visit(0, 10, 2))
  var raw = runs.RawClicks(folder(), manifest.load(folder()).runs)
  expect raw.of("ann") == [click(160), click(161)]
}

test "an overdue visit is finalized, whichever visitor and run it's in" {
  (early, other) = each(("ann", "bo"), ("bo", "ann"))
  (is_first, run_size) = (each(true, false), each(1, 2))
  manifest.create("s", Sources(30m, 90m))
  _ = change(folder(), run_size, (edit draft) => {
    if is_first { draft.add_click("default", early, click(0), now) }
    draft.add_click("default", other, click(80), now)
    if not is_first { draft.add_click("default", early, click(0), now) }
  })

  _ = ingest([click(151)])
  expect replay_feed().final == [(early, visit(0, 0, 1))]
}

test "a click that's still in memory is in its visit before that's finalized" {
  manifest.create("s", Sources(30m, 90m))
  _ = ingest([click(0)])
  _ = change(folder(), work: (edit draft) => {
    draft.add_click("default", "ann", click(10), now)
    draft.advance_to(minute(500))
    draft.compact()
  })

  expect replay_feed() == Replayed { open: [], final: [("ann", visit(0, 10, 2))] }
  expect io.list_names("s") == ["feed", "manifest", "sealed-000003.final"]
}

test "many archives are merged, with each visitor's visits in order" {
  manifest.create("s", Sources(30m, 90m))
  for i in 0..30 { _ = ingest([click(200 * i)]) }
  archives = manifest.load(folder()).archives
  var stack = sealed.Stack(folder(), archives)
  expect archives.size <= 8
  expect stack.all_rows_of<Visit>("ann") == List.filled_by(29, i => visit(200 * i, 200 * i, 1))
}

fn set_limit(limit: Lateness) {
  _ = change(folder(), work: (edit draft) => {
    draft.set_lateness(limit)
    draft.compact()
  })
}

test "under a longer limit, a click is only late if it touches a final visit" {
  (time, is_late) = each(
    (minute(70) - 1us, false),
    (minute(70), true),
    (minute(105), true),
    (minute(140), true),
    (minute(140) + 1us, false),
    (minute(230), true),
    (minute(230) + 1us, false),
  )

  manifest.create("s", Sources(30m, 70m - 1us))
  _ = ingest([click(100), click(110), click(200), click(300)])
  for limit in [70m - 1us, 2h, 24h] { set_limit(limit) }
  alone = Visit { start: time, end: time, clicks: 1, campaign: "ads" }
  entries = ingest([Click { time, campaign: "ads" }])
  expect if is_late { entries.is_empty() } else { entries == [(:add, alone)] }
  expect audit.check(folder()).late == if is_late { 1 } else { 0 }
}

test "doubtful clicks fill a run, and are in their visit before it's finalized" {
  manifest.create("s", Sources(30m, 60m))
  _ = ingest([click(300)])
  set_limit(24h)
  _ = change(folder(), 2, (edit draft) => {
    for at in 0..3 { draft.add_click("default", "ann", click(at), now) }
    expect draft.manifest.runs.size == 2
    draft.advance_to(minute(1500))
    draft.compact()
  })

  expect replay_feed().final == [("ann", visit(0, 2, 3))]
}

data Replayed { open: List<(Text, Visit)> = [], final: List<(Text, Visit)> = [] }

fn in_order(visits: [(Text, Visit)]) -> List<(Text, Visit)> {
  visits.sorted_by(((visitor, it)) => (visitor[..], it.start))
}

// Applies the whole feed as a strict reader would. Visits only grow, so one that's added a second
// time was retracted without having changed.
fn replay_feed() -> Replayed {
  var replayed = Replayed {}, ever_added = Set<(Text, Visit)>()
  for entry in feed_after(0) {
    item = (entry.visitor, entry.visit)
    if entry.action is :add {
      for (visitor, other) in replayed.open + replayed.final {
        expect visitor != item.0 or other.end < item.1.start or item.1.end < other.start
      }

      expect not ever_added.has(item)
      ever_added.add(item)
      replayed.open.push(item)
    } else {
      _ = replayed.open.remove(replayed.open.find(item) else panic("that visit isn't open"))
      if entry.action is :finalize { replayed.final.push(item) }
    }
  }

  replayed
}

// Checks the sealed files against the feed, and their raw clicks against the accepted ones.
fn check_files(replayed: Replayed, expected: Model) {
  var stored = Snapshot(folder()), found = Replayed {}
  while stored.next_visitor() is some(visitor) {
    history = stored.history_of(visitor)
    for it in history.final { found.final.push((visitor, it)) }
    for it in history.open { found.open.push((visitor, it)) }

    accepted = expected.accepted.filter(it => it.0 == visitor).map(it => it.1)
    needed = accepted.filter(raw => history.open.any(it => it.start <= raw.time <= it.end))
    expect stored.raw_clicks_of(visitor) == needed.sorted_by(it => it.time)
  }

  expect found.final == in_order(replayed.final)
  expect found.open == in_order(replayed.open)
}

// Time moves on by up to eight minutes before each step, so that visits keep becoming final.
// A batch may say when it was collected, and then some of its clicks are dated in the future.
type Step =
  | ingest(List<(Visitor, Drawn)>, as_of: model.Minute?)
  | advance
  | compact
  | set_lateness(model.Minute)

type Steps = List<(Minutes, Step)> where it.size <= 20
type SmallRun = Int where 1 <= it <= 9

// Takes the step in both the store and the model. Its times count from the minute `base`.
fn take_step(
  step: Step,
  base: Int,
  run_size: SmallRun,
  edit expected: Model,
  source: Str = "default",
) -> Manifest {
  outcome = change(folder(), run_size, (edit draft) => match step {
    :ingest(batch, as_of) => for (visitor, drawn) in batch {
      arrived = click(base + drawn.at, drawn.campaign.name)
      collected = as_of.map(at => minute(base + at)) else now
      draft.add_click(source, visitor.name, arrived, collected)
      expected.add_click(source, visitor.name, arrived, collected)
    }
    :advance => {
      draft.advance_to(minute(base + 30))
      expected.advance_all(minute(base + 30))
    }
    :compact => draft.compact()
    :set_lateness(limit) => {
      expected.announced = replay_feed().final
      expected.lateness = 1m * limit
      draft.set_lateness(1m * limit)
      draft.compact()
    }
  })

  outcome.after
}

fn check_step(step: Step, base: Int, run_size: SmallRun, edit expected: Model) {
  earlier_entries = feed_after(0)
  _ = take_step(step, base, run_size, edit expected)
  check_store(expected, earlier_entries, is_compacted: step is :compact | :set_lateness(_))
}

// Holds the feed, the files, the clocks and the counts to the model.
fn check_store(expected: Model, earlier_entries: [feed.Entry], is_compacted: Bool) {
  Manifest { counts, sources: stored, .. } = manifest.load(folder())
  expect (stored.gap, stored.lateness) == (expected.gap, expected.lateness)
  expect stored.timing().clock == expected.clock()
  expect stored.by_name.map((name, it) => (name, it.active, it.clock, it.accepted, it.late))
    == expected.senders.map(
      (name, it) => (name, it.active, it.advances.max(), it.accepted, it.late)
    )

  replayed = replay_feed()
  expect in_order(replayed.open + replayed.final) == expected.visits()
  check_files(replayed, expected)
  expect audit.check(folder()) == counts
  expect feed_after(0)[..earlier_entries.size] == earlier_entries
  expect not replayed.final[expected.announced.size..].any(it => expected.could_touch(it.1))
  expect not replayed.open.any(it => expected.is_overdue(it.1))
  if is_compacted { expect replayed.open.all(it => expected.could_touch(it.1)) }
  expect counts == manifest.Counts {
    accepted: expected.accepted.size,
    late: expected.late,
    raw_clicks: replayed.open.sum(it => it.1.clicks),
    open_visits: replayed.open.size,
    final_visits: replayed.final.size,
  }
}

test "the feed and the files agree with sorting every accepted click" (
  steps: Steps,
  gap: Minutes,
  lateness: model.Minute,
  run_size: SmallRun,
) {
  manifest.create("s", Sources(1m * gap, 1m * lateness))
  var expected = Model { gap: 1m * gap, lateness: 1m * lateness }, base = 0
  for (pause, step) in steps {
    base += pause
    check_step(step, base, run_size, edit expected)
  }
}

type Rounds = List<(model.Minute, List<(Visitor, Drawn)>)> where it.size <= 8

// Time stands still here, so that most clicks land among final visits.
test "the store agrees with the model while the limit swings to zero and back" (
  rounds: Rounds,
  gap: Minutes,
  run_size: SmallRun,
) {
  manifest.create("s", Sources(1m * gap, 0s))
  var expected = Model { gap: 1m * gap, lateness: 0s }
  for (limit, batch) in rounds {
    for step in [Step.set_lateness(limit), :ingest(batch, none), :set_lateness(0)] {
      check_step(step, 0, run_size, edit expected)
    }
  }
}

// Each source's clicks lag behind by its own number of minutes.
table Origin | lag: Int {
  web        | 0
  app        | 10
  till       | 40
}

type Turn = step(Step) | advance_alone | add | retire
type Turns = List<(Minutes, Origin, Turn)> where it.size <= 20

// Takes the turn in both the store and the model. Returns whether it has compacted the store.
fn take_turn(source: Str, turn: Turn, base: Int, run_size: SmallRun, edit expected: Model) -> Bool {
  match turn {
    :step(step) => _ = take_step(step, base, run_size, edit expected, source)
    :advance_alone => {
      _ = change(folder(), work: (edit draft) => draft.advance_to(minute(base + 30), source))
      expected.senders[source].advances.push(minute(base + 30))
    }
    :add => {
      _ = change(folder(), work: (edit draft) => draft.add_source(source))
      expected.add_source(source)
    }
    :retire => {
      _ = change(folder(), work: (edit draft) => {
        draft.retire_source(source)
        draft.compact()
      })

      expected.senders[source].active = false
    }
  }

  turn is :step(:compact | :set_lateness(_)) | :retire
}

fn refusal_of(source: Str, turn: Turn, expected: Model) -> WrongSource? {
  needs_active = turn is :advance_alone or (turn is :step(:ingest(batch, _)) and batch.size > 0)
  if not needs_active and turn is not :retire { return none }
  sender = expected.senders.get(source) else return :unknown(source)
  if needs_active {
    return if sender.active { none } else { :retired(source) }
  }

  is_last = sender.active and expected.senders.count((_, it) => it.active) == 1
  if is_last { :last_active(source) } else { none }
}

test "the store agrees with the model while sources lag, come and go" (
  turns: Turns,
  gap: Minutes,
  lateness: model.Minute,
  run_size: SmallRun,
) {
  manifest.create("s", Sources(1m * gap, 1m * lateness, ["web", "app"]))
  senders = Map.of(["web", "app"], name => (Text(name), model.Sender {}))
  var expected = Model { gap: 1m * gap, lateness: 1m * lateness, senders }, base = 0
  for (pause, origin, turn) in turns {
    base += pause
    (earlier_entries, final) = (feed_after(0), replay_feed().final)
    (was, refusal) = (copy expected, refusal_of(origin.name, turn, expected))
    var refused: WrongSource? = none
    is_compacted = take_turn(
      origin.name,
      turn,
      base - origin.lag,
      run_size,
      edit expected,
    ) catch WrongSource(wrong) {
      refused = wrong
      false
    }

    expect refused == refusal
    check_store(expected, earlier_entries, is_compacted)
    if was.clock() is some(clock) { expect expected.clock() is some(later) and clock <= later }
    for (_, arrived) in expected.accepted[was.accepted.size..] {
      expect final.all(it => arrived.time > it.1.end + expected.gap)
    }
  }
}

// Takes the steps in a new store, and returns each manifest that they commit.
fn commits_of(steps: Steps) -> List<Manifest> {
  io.remove_tree("s")
  manifest.create("s", Sources(2m, 10m))
  var expected = Model { gap: 2m, lateness: 10m }, base = 0
  steps.map(((pause, step)) => {
    base += pause
    take_step(step, base, 3, edit expected)
  })
}

test "under a manifest that doesn't fit the files, a change leaves them all as they are" (
  elsewhere: Steps,
  here: Steps,
) {
  foreign = commits_of(elsewhere)
  earlier = commits_of(here)
  for wrong in foreign + earlier {
    manifest.save(folder(), wrong)
    _ = audit.check(folder()) catch _ {
      files = copy Fs.files
      _ = change(
        folder(),
        work: (edit draft) => draft.add_click("default", "ann", click(500), now),
      ) catch _ {}
      expect Fs.files == files
    }
  }
}

// Generated histories are too short and busy to pile up many files. Here the first batch is large,
// so only the newer runs or archives are merged, and those have later visits of the same visitors.
test "merging just the newest files keeps each visitor's visits" {
  (gap, lateness) = each((5m, 24h), (0m, 0m))
  var expected = Model { gap, lateness }
  manifest.create("s", Sources(gap, lateness))
  oldest = change(
    folder(),
    work: (edit draft) => for at in 0..150 {
      draft.add_click("default", Visitor.all[at % 3].name, click(at), now)
      expected.add_click("default", Visitor.all[at % 3].name, click(at), now)
    },
  ).after

  for at in 0..20 {
    step = Step.ingest([(Visitor.all[at % 2], Drawn { at, campaign: :ads })], none)
    check_step(step, 150, 9, edit expected)
  }

  newest = manifest.load(folder())
  expect newest.runs.size <= 8 and newest.archives.size <= 8
  expect newest.runs[0] == oldest.runs[0] or newest.archives[0] == oldest.archives[0]
}
