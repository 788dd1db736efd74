// Reads a store as one commit left it. It takes no lock, so it never holds up a change: sealed
// files don't change, and one that's open stays readable after it has been removed.
import io
import ./grouping { Click, Visit }
import ./manifest { Manifest }
import ./runs { OpenVisits, RawClicks }
import ./sealed { Seal, Stack }

// Visitors have to be asked for in order.
pub type Snapshot {
  pub readonly manifest: Manifest,
  final: FinalVisits,
  open: OpenVisits,
  raw: RawClicks,
}

// Reads the final visits in some archives.
pub type FinalVisits { stack: Stack }

pub fn FinalVisits.new(folder: io.Folder, archives: [Seal]) -> FinalVisits {
  FinalVisits { stack: Stack(folder, archives) }
}

// Returns a visitor's visits in order of time, which needn't be the order they were finalized in.
pub fn FinalVisits.of(edit self, visitor: Str) -> List<Visit> {
  var visits = @stack.all_rows_of<Visit>(visitor)
  visits.sort_by(visit => visit.start)
  visits
}

// One visitor's visits. Each list is in order of time, but a longer lateness limit can let a visit
// open before a final one.
pub data History { final: List<Visit>, open: List<Visit> }

pub fn Snapshot.new(folder: io.Folder) -> Snapshot {
  var current = manifest.load(folder)
  loop {
    return open_files(folder, current) catch io.Error(failure) {
      // A compaction may have replaced the files since the manifest was read.
      latest = manifest.load(folder)
      if latest.sealed_files() == current.sealed_files() { fail failure }
      current = latest
      continue
    }
  }
}

// Fails unless the folder has each sealed file that this manifest names.
pub fn open_files(folder: io.Folder, current: Manifest) -> Snapshot {
  Snapshot {
    manifest: current,
    final: FinalVisits(folder, current.archives),
    open: OpenVisits(folder, current.runs),
    raw: RawClicks(folder, current.runs),
  }
}

// Returns the first visitor whose history hasn't been read.
pub fn Snapshot.next_visitor(edit self) -> Text? {
  sealed.first_of(@final.stack.next_visitor(), @open.next_visitor())
}

pub fn Snapshot.history_of(edit self, visitor: Str) -> History {
  History { final: @final.of(visitor), open: @open.of(visitor) }
}

pub fn Snapshot.raw_clicks_of(edit self, visitor: Str) -> List<Click> { @raw.of(visitor) }

pub data Credit { visits: Int = 0, clicks: Int = 0, final_visits: Int = 0 }

// Adds up the visits that each campaign began.
pub fn Snapshot.credits(take self) -> Map<Text, Credit> {
  var credits = Map<Text, Credit>()
  while @next_visitor() is some(visitor) {
    History { final, open } = @history_of(visitor)
    for i, visit in final + open {
      edit credit = credits.get_or_insert(visit.campaign, Credit {})
      credit.visits += 1
      credit.clicks += visit.clicks
      if i < final.size { credit.final_visits += 1 }
    }
  }

  credits
}
