import cli
import file_details
import io
import ./audit { Mismatch }
import ./batches { Ingest, WrongBatch }
import ./blocks { Damaged }
import ./cleanup
import ./compaction
import ./feed
import ./folders { WrongFolder }
import ./grouping { Gap }
import ./lateness { Lateness }
import ./lines
import ./manifest
import ./recredit
import ./sealed
import ./snapshot { Snapshot }
import ./sources { Sources, WrongSource }
import ./store
import ./traffic { Traffic }

// No command moves a source's clock past the real time, whatever its options and its clicks say.
claim before Sources.advance_to(_, time, _) { last Clock.now() returned now and time <= now }
claim before Sources.admit(_, _, _, as_of) { last Clock.now() returned now and as_of <= now }

// Apart from the input, a file is only reached through an open folder, since a path may come to
// lead to another store.
claim never uses files except [
  batches.read_clicks,
  folders.leads_to,
  file_details.link_target_in,
  file_details.metadata_in,
  io.Folder.open_to_read,
  io.Folder.open_to_edit,
  io.Folder.open_or_create,
  io.Folder.lock,
  io.Folder.stat,
  io.Folder.list,
  io.Folder.list_names,
  io.Folder.open,
  io.Folder.open_to_write,
  io.Folder.create_new,
  io.Folder.save,
  io.Folder.save_with,
  io.Folder.remove,
  io.Folder.sync,
  io.File.lock,
  io.File.size,
  io.File.read_with,
  io.File.read_exact,
  io.File.write_at,
  io.File.resize,
  io.File.sync,
]

// A change is committed by one save of the manifest, once the command has waited its turn.
claim before manifest.save(folder, _) inside store.change, manifest.create {
  manifest.lock(folder) returned _ and not manifest.save called
}

// By then, each new file's name has been synced, and the feed has been synced since its last entry.
claim before manifest.save(folder, _) {
  (after io.Folder.create_new returned _ { io.Folder.sync(folder, "") returned _ })
    and (after feed.Writer.append returned _ { feed.Writer.sync returned _ })
}

// There's no other way to change a file, since only `store.change` gives out a draft.
claim never uses files except [
  files.read,
  io.Folder.sync,
  io.Folder.open_to_edit,
  manifest.create,
  store.change,
  store.Draft.add_click,
  store.Draft.compact,
]

// Within those, a file is only written by appending blocks to it, with two exceptions. Saving the
// manifest replaces it, and opening the feed may replace it or cut it short.
claim never uses files except [
  files.read,
  io.Folder.sync,
  io.Folder.open_to_edit,
  io.Folder.open_or_create,
  io.Folder.create_new,
  io.Folder.remove,
  manifest.lock,
  manifest.save,
  feed.Writer.new,
  blocks.BlockFile.append,
  blocks.BlockFile.sync,
]

// No file is removed while the latest commit needs it.
claim never uses io.Folder.remove except [cleanup.remove_file, manifest.save]

claim before cleanup.remove_file(_, name) inside store.change {
  if manifest.save called {
    last manifest.save(_, saved) returned _ and not saved.needs(name)
  } else {
    last manifest.load returned committed and not committed.needs(name)
  }
}

// Nor is a user's file. One that's removed has the store's prefix, is an unfinished feed, or was
// seen to match its seal.
claim before cleanup.remove_file(folder, name) {
  name.starts_with("sealed-")
    or (name.starts_with(".feed.") and name.ends_with(".saving~"))
    or (last sealed.is_present(folder, seal) returned true and seal.name == name)
}

// Nothing is finalized while clicks are pending.
claim never uses compaction.finalize except [store.Draft.compact]

// The feed only grows as clicks are sealed, visits are finalized and old credits are corrected.
claim never uses recredit.open_visits except [store.Draft.correct_credits]

claim never uses feed.Writer.append except [
  store.Draft.seal_pending,
  compaction.finalize,
  recredit.open_visits,
]

// Groups clicks into visits, and corrects the visits when clicks come late.
type Command =
  | init(store: cli.File, Init)  // create a store in an empty folder
  | ingest(store: cli.File, file: cli.File?, Ingest)  // add clicks from a file or standard input
  | compact(store: cli.File, Compact)  // finalize every visit that can't change any more
  | set_lateness(store: cli.File, limit: Lateness)  // change the lateness limit, and compact
  | add_source(store: cli.File, name: sources.Name)  // add a source, or bring back a retired one
  | retire_source(store: cli.File, name: sources.Name)  // stop waiting for a source, and compact
  | feed(store: cli.File, Feed)  // print the feed of corrections
  | list(store: cli.File, visitor: Text?)  // print all the visits, or one visitor's
  | clicks(store: cli.File, visitor: lines.Visitor)  // print a visitor's raw clicks
  | campaigns(store: cli.File)  // print the visits that each campaign began
  | stats(store: cli.File)  // print the store's settings and counts
  | sources(store: cli.File)  // print each source's clock and counts
  | check(store: cli.File)  // read the whole store, and check that it's consistent
  | generate(Traffic)  // print made-up clicks, some of them late

data Init {
  gap: Gap = 30m,  // the longest pause within a visit
  lateness: Lateness = 24h,  // how far behind its source's clock a click may be
  sources: sources.NameList = sources.default_name,  // who sends clicks, such as web,app
}

data Compact {
  advance_to: Moment?,    // first move the active sources' clocks forward to this time
  source: sources.Name?,  // move only this source's clock
} where source is none or advance_to is not none, "--source needs --advance-to"

data Feed {
  after: Size = 0,  // the number of the last entry that you already have
}

Command is cli.Cli

const refused: u8 = 1
const file_failure: u8 = 3

// Something that the user asked for and that can't be done. The store is unchanged.
type Refusal = past_the_feed(entries: Int) | future_clock

Refusal is Shown {
  fn text(self) -> LogLine {
    match self {
      :past_the_feed(entries) => "--after is past the feed's last entry, which is {entries}"
      :future_clock => "the store's clock can't be moved into the future"
    }
  }
}

fn ingest(folder: io.Folder, file: Path?, options: Ingest) {
  Console.print(lines.outcome(batches.ingest(folder, file, options)))
}

fn compact(folder: io.Folder, options: Compact) {
  // The clock can't be put back, so a slip in the year would make every click late for good.
  if options.advance_to is some(time) and time > Clock.now() { fail Refusal.future_clock }
  outcome = store.change(folder, work: (edit draft) => {
    if options.advance_to is some(time) { draft.advance_to(time, options.source) }
    draft.compact()
  })

  Console.print(lines.outcome(outcome))
}

fn set_lateness(folder: io.Folder, limit: Lateness) {
  // Visits are finalized under the new limit, and that's only saved once they have been.
  claim before compaction.finalize(_, current, _) { current.sources.lateness == limit }
  claim before manifest.save(_, saved) {
    saved.sources.lateness == limit and compaction.finalize returned _
  }

  // The counts of clicks stay as they were, and so do each source's clock and last batch.
  claim before manifest.save(_, saved) {
    last manifest.load returned committed
      and saved.sources.by_name == committed.sources.by_name
      and saved.counts.accepted == committed.counts.accepted
      and saved.counts.late == committed.counts.late
  }

  outcome = store.change(folder, work: (edit draft) => {
    draft.set_lateness(limit)
    draft.compact()
  })

  Console.print(lines.outcome(outcome))
}

fn add_source(folder: io.Folder, name: Str) {
  _ = store.change(folder, work: (edit draft) => draft.add_source(name))
}

fn retire_source(folder: io.Folder, name: Str) {
  outcome = store.change(folder, work: (edit draft) => {
    draft.retire_source(name)
    draft.compact()
  })

  Console.print(lines.outcome(outcome))
}

fn print_feed(folder: io.Folder, after: Size) {
  end = manifest.load(folder).feed_end
  if after > end.entries { fail Refusal.past_the_feed(end.entries) }
  feed.read(folder, end, after, (number, entry) => Console.print(lines.feed_entry(number, entry)))
}

fn print_visits(folder: io.Folder, only: Text?) {
  var stored = Snapshot(folder)
  if only is some(visitor) { return print_history(visitor, stored.history_of(visitor)) }
  while stored.next_visitor() is some(visitor) {
    print_history(visitor, stored.history_of(visitor))
  }
}

fn print_history(visitor: Str, history: snapshot.History) {
  var next = 0
  for visit in history.final {
    while history.open.get(next) is some(earlier) and earlier.start < visit.start {
      Console.print(lines.visit(visitor, earlier, final: false))
      next += 1
    }

    Console.print(lines.visit(visitor, visit, final: true))
  }

  for visit in history.open[next..] { Console.print(lines.visit(visitor, visit, final: false)) }
}

fn print_clicks(folder: io.Folder, visitor: lines.Visitor) {
  var stored = Snapshot(folder)
  for click in stored.raw_clicks_of(visitor) { Console.print(lines.click(visitor, click)) }
}

fn print_campaigns(folder: io.Folder) {
  credits = Snapshot(folder).credits()
  for campaign in credits.keys().sorted() {
    Console.print(lines.credit(campaign, credits[campaign]))
  }
}

fn print_sources(folder: io.Folder) {
  by_name = manifest.load(folder).sources.by_name
  for name in by_name.keys().sorted() { Console.print(lines.source(name, by_name[name])) }
}

fn run(command: Command) {
  // A command opens just one folder, so all that it does is done to one store. Creating a folder
  // opens it to edit.
  claim io.Folder.open_to_read.calls.size + io.Folder.open_to_edit.calls.size <= 1

  // Only one command changes a store's lateness limit.
  claim before manifest.save(_, saved) {
    command is :init(_, _) | :set_lateness(_, _)
      or (last manifest.load returned committed
        and saved.sources.lateness == committed.sources.lateness)
  }

  match command {
    :init(folder, options) => manifest.create(
      folder.path(),
      Sources(options.gap, options.lateness, sources.names_in(options.sources)),
    )
    :ingest(folder, file, options) => ingest(folders.to_edit(folder.path()), file?.path(), options)
    :compact(folder, options) => compact(folders.to_edit(folder.path()), options)
    :set_lateness(folder, limit) => set_lateness(folders.to_edit(folder.path()), limit)
    :add_source(folder, name) => add_source(folders.to_edit(folder.path()), name)
    :retire_source(folder, name) => retire_source(folders.to_edit(folder.path()), name)
    :feed(folder, options) => print_feed(folders.to_read(folder.path()), options.after)
    :list(folder, visitor) => print_visits(folders.to_read(folder.path()), visitor)
    :clicks(folder, visitor) => print_clicks(folders.to_read(folder.path()), visitor)
    :campaigns(folder) => print_campaigns(folders.to_read(folder.path()))
    :stats(folder) => Console.print(lines.stats(manifest.load(folders.to_read(folder.path()))))
    :sources(folder) => print_sources(folders.to_read(folder.path()))
    :check(folder) => Console.print(lines.counts(audit.check(folders.to_read(folder.path()))))
    :generate(shop) =>
      shop.each_click((visitor, click) => Console.print(lines.click(visitor, click)))
  }
}

fn main() -> u8 {
  command = cli.read<Command>("visits") catch e { return cli.report(e) }
  run(command) catch e {
    return match e {
      Refusal(refusal) => io.report(refused, "visits: {refusal}")
      WrongFolder(:no_store) => io.report(refused, "visits: no store is there; init creates one")
      WrongFolder(:not_empty) => io.report(refused, "visits: a new store needs an empty folder")
      WrongBatch(wrong) => io.report(refused, "visits: {wrong}")
      WrongSource(wrong) => io.report(refused, "visits: {wrong}")
      Damaged(damage) => io.report(file_failure, "visits: {damage}")
      Mismatch(mismatch) => io.report(file_failure, "visits: {mismatch}")
      io.Error(failure) => io.report(file_failure, "visits: {failure}")
    }
  }

  0
}
