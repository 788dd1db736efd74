// Rewrites a store's sealed files as fewer ones. The old files stay until the change is committed.
import ./feed
import ./grouping { Visit }
import ./manifest { Manifest }
import ./runs { OpenVisits, RawClicks }
import ./sealed { Stack }

// Up to this many files of a kind are left alone.
const few_files = 8

// Given some files' sizes from the oldest on, returns the first of the newest ones to merge. A file
// is only rewritten with at least as much newer data, so each row is rewritten about log n times.
fn first_to_merge(sizes: [Size]) -> Size? {
  if sizes.size <= few_files { return none }
  for first in 0..sizes.size - 1 {
    if sizes[first] <= sizes[first + 1..].sum() { return first }
  }

  none
}

// Merges the newest runs if there are too many, since a lookup has to try each of them.
pub fn merge_runs(folder: Path, edit manifest: Manifest) {
  sizes = manifest.runs.map(run => Size(run.clicks.size + run.visits.size))
  merged = manifest.runs.split_off(first_to_merge(sizes) else return)
  var open = OpenVisits(folder, merged), raw = RawClicks(folder, merged)
  var writer = runs.Writer(folder, manifest.new_number())
  while open.next_visitor() is some(visitor) {
    writer.add(visitor, raw.of(visitor), open.of(visitor))
  }

  manifest.runs.push(writer.seal() else panic("no run is empty"))
}

pub fn is_due(manifest: Manifest) -> Bool {
  // Finalizing is only put off while no run could have an overdue visit.
  claim every run in manifest.runs {
    every end: Moment {
      if run.earliest_end <= end and manifest.timing.is_overdue(end) { result }
    }
  }

  manifest.runs.any(run => manifest.timing.is_overdue(run.earliest_end))
}

// Moves every visit that can't change any more to a new archive, and drops its raw clicks. What's
// left becomes one run. This has to take all the runs, or an older one would bring a visit back.
pub fn finalize(folder: Path, edit manifest: Manifest, edit entries: feed.Writer) {
  merged = replace(edit manifest.runs, [])
  var open = OpenVisits(folder, merged), raw = RawClicks(folder, merged)
  number = manifest.new_number()
  var run = runs.Writer(folder, number)
  var archive = sealed.Writer(folder, sealed.file_name(number, :final))
  while open.next_visitor() is some(visitor) {
    clicks = raw.of(visitor)
    split = manifest.timing.split(open.of(visitor), clicks)
    run.add(visitor, split.kept_clicks, split.open)
    archive.add(visitor, split.final)
    entries.append(:finalize, visitor, split.final)

    edit counts = manifest.counts
    counts.raw_clicks -= clicks.size - split.kept_clicks.size
    counts.open_visits -= split.final.size
    counts.final_visits += split.final.size
  }

  if run.seal() is some(rest) { manifest.runs.push(rest) }
  if not archive.is_empty() { manifest.archives.push(archive.seal()) }
  merge_archives(folder, edit manifest)
}

// A visitor's visits are finalized in order of time, so joining their rows keeps that order.
fn merge_archives(folder: Path, edit manifest: Manifest) {
  first = first_to_merge(manifest.archives.map(seal => seal.size)) else return
  var merged = Stack(folder, manifest.archives.split_off(first))
  var archive = sealed.Writer(folder, sealed.file_name(manifest.new_number(), :final))
  while merged.next_visitor() is some(visitor) {
    archive.add(visitor, merged.all_rows_of<Visit>(visitor))
  }

  manifest.archives.push(archive.seal())
}
