// Changes a store. A change writes new sealed files and adds to the feed, and none of that counts
// until it has saved the manifest.
import io
import ./blocks { Damaged }
import ./cleanup
import ./compaction
import ./corrections
import ./feed
import ./folders { WrongFolder }
import ./grouping { Click, Gap, Visit }
import ./lateness { Lateness }
import ./manifest { Manifest }
import ./ownership
import ./recredit
import ./runs { OpenVisits }
import ./snapshot { FinalVisits }
import ./sources { Batch, Source }

// How many accepted clicks are held in memory before they're sealed as a run.
pub type RunSize = Int where it >= 1, "must be at least 1"

pub const default_run_size = 250_000

// A click that's within the limit, but that an earlier limit had ruled out. It counts as accepted
// until it's compared with the final visits, which can only be read in order of visitor.
data Doubtful { source: Text, visitor: Text, click: Click }

// A change in progress. `pending` has each visitor's clicks that aren't in a run yet.
// `has_new_batch` tells a batch that had no acceptable clicks from a retry.
pub type Draft {
  folder: read io.Folder,
  committed: Manifest,
  manifest: Manifest,
  feed: feed.Writer,
  run_size: RunSize,
  pending: Map<Text, List<Click>> = Map(),
  pending_count: Int = 0,
  doubtful: List<Doubtful> = [],
  has_new_batch: Bool = false,
}
  claim @pending_count == @pending.values().sum(clicks => clicks.size)

  // Nothing that's done to a draft puts the store's clock back, and only one method changes a
  // limit.
  claim every method {
    @manifest.sources.follows_with_any_limit(old @manifest.sources)
  }
  claim every method except [set_lateness] {
    lateness.follows_with_same_limit(@manifest.sources.timing(), (old @manifest.sources).timing())
  }

  // It keeps the latest commit, whose files it mustn't remove.
  claim every method { @committed == old @committed }

  // Credits that have been corrected stay so.
  claim every method {
    if old @manifest.tie_rule is :named_first { @manifest.tie_rule is :named_first }
  }

  // Clicks are only counted as they're added, and only a doubtful one is ever recounted.
  claim every method except [add_click, admit] { @received() == (old self).received() }
  claim every method except [add_click, admit, settle] {
    0 <= @manifest.counts.late - old @manifest.counts.late <= (old @doubtful).size - @doubtful.size
  }

pub spec fn Draft.received(self) -> Int { @manifest.counts.received() }

pub spec fn Draft.follows_with_any_limit(self, earlier: Draft) -> Bool {
  @manifest.sources.follows_with_any_limit(earlier.manifest.sources)
}

pub spec fn Draft.is_active(self, source: Str) -> Bool { @manifest.sources.state(source).active }

pub data Outcome { before: Manifest, after: Manifest }

// Commits all that `work` does to the draft, or none of it.
pub fn change<E>(
  folder: io.Folder,
  run_size: RunSize = default_run_size,
  work: fn(edit Draft) fails E | io.Error | Damaged | WrongFolder,
) -> Outcome {
  // It builds on the latest commit, since it only reads the manifest once it has the lock.
  claim before manifest.load(_) { manifest.lock(folder) returned _ }

  // The feed goes on from where that commit left it.
  claim before feed.Writer.new(_, end, _) {
    last manifest.load returned committed and end == committed.feed_end
  }

  // What's saved is the finished draft, and it has the old gap and a clock that's no earlier.
  claim before manifest.save(_, saved) { last Draft.finish returned saved }
  claim if succeeds {
    result.after.sources.follows_with_any_limit(result.before.sources)
  }

  // Success is only reported once the manifest is saved.
  claim if succeeds { manifest.save(folder, result.after) returned _ }

  _lock = manifest.lock(folder)
  before = manifest.load(folder)

  // These fail if the manifest is from another backup, which would make the real files look unused.
  _ = snapshot.open_files(folder, before)
  entries = feed.Writer(folder, before.feed_end)
  cleanup.remove_unused(folder, before)  // A crash may have left some.

  after = {
    var draft = Draft { folder, committed: before, manifest: before, feed: entries, run_size }

    work(edit draft)
    draft.finish()
  } catch e {
    cleanup.tidy(folder, before)
    fail e
  }

  manifest.save(folder, after)
  cleanup.tidy(folder, after)
  Outcome { before, after }
}

// Accepts a click, or counts it as too late. `now` is the real time.
pub fn Draft.add_click(edit self, source: Str, visitor: Str, take click: Click, now: Moment) {
  claim if (old self).is_active(source) {
    Draft.admit(source: source, visitor: visitor, click: old click, now: now) returned _
      and @received() == (old self).received() + 1
  }

  @admit(source, visitor, click, now)
  if @pending_count + @doubtful.size >= @run_size { @flush() }
}

fn Draft.admit(edit self, source: Str, visitor: Str, take click: Click, now: Moment) {
  spec is_late = (old @manifest.sources).is_too_late(source, (old click).time)
  spec is_doubtful = (old @manifest.sources).was_ruled_out((old click).time)

  // An active source's click is counted once, as late or as accepted.
  claim succeeds == (old self).is_active(source)
  claim if succeeds {
    @manifest.counts.late == old @manifest.counts.late + (if is_late { 1 } else { 0 })
      and @manifest.counts.accepted == old @manifest.counts.accepted + if is_late { 0 } else { 1 }
  }

  // Unless it's late, it joins its visitor's pending clicks, or else the doubtful ones. No other
  // click moves.
  claim every name: Text {
    is_added = succeeds and name == visitor and not is_late and not is_doubtful
    added: [Click] = if is_added { [old click] } else { [] }
    @pending_of(name) == (old self).pending_of(name) + added
  }

  claim if succeeds and not is_late and is_doubtful {
    @doubtful == old @doubtful + [Doubtful { source, visitor, click: old click }]
  } else {
    @doubtful == old @doubtful
  }

  if not @manifest.sources.admit(source, click.time, now) {
    @manifest.counts.late += 1
    return
  }

  @manifest.counts.accepted += 1
  if @manifest.sources.was_ruled_out(click.time) {
    @doubtful.push(Doubtful { source, visitor, click })
  } else {
    @add_pending(visitor, click)
  }
}

fn Draft.add_pending(edit self, visitor: Str, take click: Click) {
  @pending.get_or_insert(visitor, []).push(click)
  @pending_count += 1
}

// Looks up the final visits of each visitor who has doubtful clicks, and settles those clicks.
fn Draft.settle_doubtful(edit self) {
  // Each of them is settled once, by what all the archives have for its own visitor.
  claim before FinalVisits.new(_, searched) { searched == old @manifest.archives }
  claim before Draft.settle(_, settled, final) {
    last FinalVisits.of(_, settled.visitor) returned final
  }

  claim if succeeds {
    @doubtful.is_empty()
      and Draft.settle.calls.size == (old @doubtful).size
      and every it in old @doubtful { Draft.settle(doubtful: it) returned _ }
  }

  if @doubtful.is_empty() { return }
  var archived = FinalVisits(@folder, @manifest.archives), final = List<Visit>()
  var doubtful = replace(edit @doubtful, [])
  doubtful.sort_by(it => it.visitor[..])

  for at, it in doubtful {
    invariant every i in 0..at { Draft.settle(doubtful: doubtful[i]) returned _ }

    if at == 0 or doubtful[at - 1].visitor != it.visitor { final = archived.of(it.visitor) }
    @settle(it, final)
  }
}

// A click that touches one of its visitor's final visits is late, whatever the limit says.
fn Draft.settle(edit self, doubtful: Doubtful, final: [Visit]) {
  spec gap = old @manifest.sources.gap
  spec is_late = any visit in final { lateness.touches(doubtful.click.time, visit, gap) }

  // Any other click joins its visitor's pending ones.
  claim if grouping.are_apart(final, gap) {
    @manifest.counts.late == old @manifest.counts.late + (if is_late { 1 } else { 0 })
      and every name: Text {
        added: [Click] = if name == doubtful.visitor and not is_late {
          [doubtful.click]
        } else {
          []
        }

        @pending_of(name) == (old self).pending_of(name) + added
      }
  }

  if lateness.touches_any(doubtful.click.time, final, @manifest.sources.gap) {
    @manifest.sources.recount_as_late(doubtful.source)
    @manifest.counts.accepted -= 1
    @manifest.counts.late += 1
  } else {
    @add_pending(doubtful.visitor, doubtful.click)
  }
}

spec fn Draft.pending_of(self, visitor: Str) -> [Click] { @pending.get(visitor) else [] }

pub fn Draft.source(self, name: Str) -> Source {
  claim if succeeds { result == @manifest.sources.state(name) }

  @manifest.sources.get(name)
}

pub fn Draft.add_source(edit self, name: Str) { @manifest.sources.add(name) }

pub fn Draft.retire_source(edit self, name: Str) { @manifest.sources.retire(name) }

pub fn Draft.set_lateness(edit self, limit: Lateness) { @manifest.sources.set_lateness(limit) }

// Notes that a new batch has been added. `numbered` is none if its sender gave it no number.
pub fn Draft.record_batch(edit self, source: Str, numbered: Batch?) {
  claim if succeeds and numbered is not none {
    @manifest.sources.state(source).last_batch == numbered
  }

  @manifest.sources.record_batch(source, numbered)
  @has_new_batch = true
}

// Moves one source's clock forward, or else every active one's, as when no clicks have come for a
// while.
pub fn Draft.advance_to(edit self, time: Moment, only: Str? = none) {
  @manifest.sources.advance_to(time, only)
}

// Finalizes every visit that can be, without waiting until one is overdue.
pub fn Draft.compact(edit self) {
  claim before compaction.finalize(_, _, _) { Draft.seal_pending returned _ }
  claim before compaction.finalize(_, current, _) { current.tie_rule is :named_first }

  @settle_doubtful()
  @correct_credits()
  @seal_pending()  // These clicks may belong to a visit that looks final without them.
  compaction.finalize(@folder, edit @manifest, edit @feed)
}

fn Draft.flush(edit self) {
  @settle_doubtful()
  if @pending_count > 0 or @has_new_batch { @correct_credits() }
  @seal_pending()
  if compaction.is_due(@manifest) {
    @compact()
  } else {
    compaction.merge_runs(@folder, edit @manifest)
  }

  // A long change shouldn't fill the disk with files that it has both written and replaced.
  cleanup.remove_files_except(@folder, @committed.sealed_files() + @manifest.sealed_files())
}

// Corrects the open visits, if an earlier build credited them by another rule.
fn Draft.correct_credits(edit self) {
  claim if succeeds { @manifest.tie_rule is :named_first }

  if @manifest.tie_rule is :by_spelling {
    recredit.open_visits(@folder, edit @manifest, edit @feed)
  }
}

// Seals the pending clicks as a run, and corrects the feed for each visit that they change.
fn Draft.seal_pending(edit self) {
  // No click is left out because it's still doubtful.
  proved require @doubtful.is_empty()

  // No click is added to visits that are still credited by an earlier build's rule.
  proved require @pending_count == 0 or @manifest.tie_rule is :named_first

  // Each visitor's pending clicks are added once, to the open visits that the runs have for them.
  claim before OpenVisits.new(_, searched) { searched == old @manifest.runs }
  claim before add_to_run(visitor, clicks, before, gap, _, _) {
    is_permutation(clicks, (old self).pending_of(visitor))
      and gap == old @manifest.sources.gap
      and last OpenVisits.of(_, visitor) returned before
  }

  claim if succeeds and old @pending_count > 0 {
    add_to_run.calls.size == (old @pending).size
      and every visitor, _ in old @pending { add_to_run(visitor: visitor) returned _ }
  }

  claim never uses feed.Writer.append except [add_to_run]
  claim never uses runs.Writer.add except [add_to_run]

  // The new run becomes the newest, so its visits are the ones that count.
  claim if succeeds and old @pending_count > 0 {
    last runs.Writer.seal returned some(run) and @manifest.runs == old @manifest.runs + [run]
  }

  claim if succeeds {
    @pending_count == 0
      and @manifest.counts.raw_clicks == old @manifest.counts.raw_clicks + old @pending_count
  }

  if @pending_count == 0 { return }
  var open = OpenVisits(@folder, @manifest.runs)
  var writer = runs.Writer(@folder, @manifest.new_number())
  var pending = replace(edit @pending, Map()).entry_list()
  @manifest.counts.raw_clicks += replace(edit @pending_count, 0)
  pending.sort_by(entry => entry.key[..])
  spec sorted = pending
  prove every visitor, _ in old @pending {
    any entry in sorted { entry.key == visitor }
  }

  for at, edit entry in pending {
    invariant add_to_run.calls.size == at
    invariant every i in 0..at { add_to_run(visitor: sorted[i].key) returned _ }

    entry.value.sort_by(click => click.time)
    MapEntry { key: visitor, value: clicks } = entry
    before = open.of(visitor)
    after = add_to_run(visitor, clicks, before, @manifest.sources.gap, edit writer, edit @feed)
    @manifest.counts.open_visits += after.size - before.size
  }

  @manifest.runs.push(writer.seal() else panic("there were pending clicks"))
}

// Adds a visitor's sorted clicks to the visits that were open before, and returns the new ones.
fn add_to_run(
  visitor: Str,
  clicks: [Click],
  before: [Visit],
  gap: Gap,
  edit run: runs.Writer,
  edit entries: feed.Writer,
) -> List<Visit> {
  // The run gets the clicks, and the visits that they make.
  claim if succeeds {
    runs.Writer.add(visitor: visitor, clicks: clicks, visits: result) returned _
  }

  // If the old visits were right, so are the new ones. The feed retracts just those that are gone,
  // and then adds just those that are new.
  claim every earlier: List<Click> {
    if succeeds and grouping.is_grouping(before, earlier, gap) {
      grouping.is_grouping(result, earlier + clicks, gap)
        and entries.appended
          == old entries.appended
            + feed.entries_for(:retract, visitor, before.filter(visit => not result.has(visit)))
            + feed.entries_for(:add, visitor, result.filter(visit => not before.has(visit)))
    }
  }

  after = grouping.add_clicks(before, clicks, gap)
  corrections.record(visitor, clicks, before, after, edit run, edit entries)
  after
}

// Makes all that the draft has written durable, and returns the manifest that would commit it.
fn Draft.finish(take self) -> Manifest {
  // No click is left in memory, and the counts, the clock and the feed's end are the draft's.
  claim if succeeds { Draft.seal_pending returned _ }
  claim if succeeds { result.counts.received() == (old self).received() }
  claim if succeeds { result.sources.follows_with_any_limit(old @manifest.sources) }
  claim if succeeds {
    lateness.follows_with_same_limit(result.sources.timing(), (old @manifest.sources).timing())
  }

  claim if succeeds {
    last feed.Writer.sync returned end and end == result.feed_end
  }

  @flush()
  kept = @manifest.sealed_files()
  @manifest.replaced = @committed.seals()
    .filter(seal => not ownership.is_sealed_name(seal.name) and not kept.has(seal.name))
  @manifest.feed_end = @feed.sync()
  @folder.sync()
  @manifest
}
