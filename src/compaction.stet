// Rewrites a store's sealed files as fewer ones. The old files stay until the change is committed.
import ./manifest { Manifest }
import ./runs { OpenVisits, RawClicks }

// Up to this many files of a kind are left alone.
const few_files = 8

// Given some files' sizes from the oldest on, returns the first of the newest ones to merge. A file
// is only rewritten with at least as much newer data, so each row is rewritten about log n times.
fn first_to_merge(sizes: [Size]) -> Size? {
  if sizes.size <= few_files { return none }
  for first in 0..sizes.size - 1 {
    if sizes[first] <= sizes[first + 1..].sum() { return first }
  }

  none
}

// Merges the newest runs if there are too many, since a lookup has to try each of them.
pub fn merge_runs(folder: Path, edit manifest: Manifest) {
  sizes = manifest.runs.map(run => Size(run.clicks.size + run.visits.size))
  merged = manifest.runs.split_off(first_to_merge(sizes) else return)
  var open = OpenVisits(folder, merged), raw = RawClicks(folder, merged)
  var writer = runs.Writer(folder, manifest.new_number())
  while open.next_visitor() is some(visitor) {
    writer.add(visitor, raw.of(visitor), open.of(visitor))
  }

  manifest.runs.push(writer.seal() else panic("no run is empty"))
}
