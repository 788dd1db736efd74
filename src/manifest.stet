// The manifest says what's in a store, and replacing it is what commits a change.
import bytes { Bytes }
import io
import json { Json }
import ./blocks { BlockFile }
import ./feed
import ./folders { WrongFolder, place_of }
import ./lateness { Timing }
import ./ownership { manifest_name }
import ./runs { Run }
import ./sealed { Seal }
import ./sources { Batch, Source, Sources }

pub data Counts {
  accepted: Int = 0,
  late: Int = 0,
  raw_clicks: Int = 0,
  open_visits: Int = 0,
  final_visits: Int = 0,
}

pub Counts is Json

pub spec fn Counts.received(self) -> Int { @accepted + @late }

// How the open visits were credited where their first clicks tie. Earlier builds went by spelling
// alone, so `direct` could beat a named campaign.
pub type TieRule = by_spelling | named_first

// `archives` hold the final visits. Like `runs`, they go from the oldest to the newest.
// `last_number` is the last that a sealed file was given. `replaced` has the files that this
// commit stopped using, if an earlier build named them. Their names don't show that they're the
// store's, so without it a crash could leave them there for good.
pub data Manifest {
  sources: Sources,
  counts: Counts = Counts {},
  feed_end: feed.End = feed.End {},
  runs: List<Run> = [],
  archives: List<Seal> = [],
  last_number: Int = 0,
  replaced: List<Seal> = [],
  tie_rule: TieRule = :by_spelling,
}

pub Manifest is Bytes {
  is_saved = true
  version = 2

  // An earlier store's clock, counts and last batch become the default source's.
  fn upgrade(take earlier: ManifestV1) -> Manifest {
    source = Source {
      clock: earlier.timing.clock,
      accepted: earlier.counts.accepted,
      late: earlier.counts.late,
      last_batch: earlier.last_batch,
    }

    Manifest {
      sources: Sources.only_default(earlier.timing.gap, earlier.timing.lateness, source),
      counts: earlier.counts,
      feed_end: earlier.feed_end,
      runs: earlier.runs,
      archives: earlier.archives,
      last_number: earlier.last_number,
      replaced: earlier.replaced,
      tie_rule: earlier.tie_rule,
    }
  }
}

// A manifest as it was saved before there were sources.
data ManifestV1 {
  timing: Timing,
  counts: Counts = Counts {},
  feed_end: feed.End = feed.End {},
  runs: List<Run> = [],
  archives: List<Seal> = [],
  last_number: Int = 0,
  last_batch: Batch? = none,
  replaced: List<Seal> = [],
  tie_rule: TieRule = :by_spelling,
}

pub ManifestV1 is Bytes

pub fn Manifest.new_number(edit self) -> Int {
  @last_number += 1
  @last_number
}

pub spec fn Manifest.needs(self, name: Str) -> Bool {
  (any run in @runs { run.clicks.name == name or run.visits.name == name })
    or (any archive in @archives { archive.name == name })
}

pub fn Manifest.sealed_files(self) -> List<Text> {
  claim every name: Text {
    if @needs(name) { result.has(name) }
  }

  @seals().map(seal => seal.name)
}

pub fn Manifest.seals(self) -> List<Seal> {
  @runs.map(run => run.clicks) + @runs.map(run => run.visits) + @archives
}

// Waits until no other command is changing the store.
pub fn lock(folder: io.Folder) -> io.Lock {
  claim if succeeds { io.Folder.lock(shared: false) returned _ }

  folder.lock()
}

pub fn create(path: Path, take first: Sources) {
  folder = io.Folder.open_or_create(path)
  _lock = lock(folder)
  if not ownership.counts_as_empty(folder) { fail WrongFolder.not_empty }
  save(folder, Manifest {
    sources: first,
    feed_end: feed.End.of_new_store(),
    tie_rule: :named_first,
  })
}

pub fn load(folder: io.Folder) -> Manifest {
  // The folder is synced once the manifest is open, so the one that's returned outlasts a power
  // cut.
  claim if succeeds {
    after io.Folder.open returned _ { io.Folder.sync(folder, "") returned _ }
  }

  opened = folder.open(place_of(folder, manifest_name)) catch io.Error { reason: :missing, .. } {
    if is_lost(folder) { fail folder.error(manifest_name, :missing) }
    fail WrongFolder.no_store
  }

  size = opened.size()
  file = BlockFile(opened, size)
  manifest = file.decode<Manifest>(file.block_at(0, digest: none).payload)

  // Once there's a page, the digests tie a manifest to its store. Until then only the mark does.
  if manifest.feed_end.last_block() is :mark(mark) and not is_home_of(folder, mark) {
    fail file.damaged()
  }

  // Whoever saved it may not have synced it yet. Nothing may be built on it, or shown to a reader
  // of the feed, while a power cut could still take it back.
  folder.sync()
  manifest
}

// Whether the folder's files could be what a crash left in the empty store that has this mark.
fn is_home_of(folder: io.Folder, mark: feed.Mark?) -> Bool {
  // A change saves the mark before it seals anything, so a reader has to look in the other order.
  sealed_names = ownership.sealed_among(folder.list_names())

  // A feed that begins with a sound block shows whose folder this is.
  if feed.has_mark(folder, mark) is some(answer) { return answer }

  // A store with no mark may seal files before its feed has a block, so a crash could leave any.
  if mark is none { return true }

  // With no mark in the feed, no crash of this store's could have left a sealed file. So a real one
  // means that the feed is damaged, and the next change mustn't erase what may be another store. A
  // file with no sound first block only has such a name, and shows nothing.
  sealed_names.all(name => blocks.first_payload(folder, name) is none)
}

// Whether the folder has sealed files, and no manifest to go with them.
fn is_lost(folder: io.Folder) -> Bool {
  names = folder.list_names()
  not ownership.sealed_among(names).is_empty() and not names.has(manifest_name)
}

pub fn save(folder: io.Folder, manifest: Manifest) {
  claim if succeeds { io.Folder.save(durable: true) returned _ }

  folder.save(place_of(folder, manifest_name), blocks.framed(bytes.encode(manifest), 0))
}
