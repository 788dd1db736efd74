// Rewrites a store's sealed files as fewer ones. The old files stay until the change is committed.
import io
import ./feed
import ./grouping { Click, Visit }
import ./lateness { Timing }
import ./manifest { Counts, Manifest }
import ./ownership
import ./runs { OpenVisits, RawClicks }
import ./sealed { Stack }

// Up to this many files of a kind are left alone.
const few_files = 8

// Given some files' sizes from the oldest on, returns the first of the newest ones to merge. A file
// is only rewritten with at least as much newer data, so each row is rewritten about log n times.
fn first_to_merge(sizes: [Size]) -> Size? {
  if sizes.size <= few_files { return none }
  for first in 0..sizes.size - 1 {
    if sizes[first] <= sizes[first + 1..].sum() { return first }
  }

  none
}

// Merges the newest runs if there are too many, since a lookup has to try each of them.
pub fn merge_runs(folder: io.Folder, edit manifest: Manifest) {
  sizes = manifest.runs.map(run => Size(run.clicks.size + run.visits.size))
  merged = manifest.runs.split_off(first_to_merge(sizes) else return)
  var open = OpenVisits(folder, merged), raw = RawClicks(folder, merged)
  var writer = runs.Writer(folder, manifest.new_number())
  while open.next_visitor() is some(visitor) {
    writer.add(visitor, raw.of(visitor), open.of(visitor))
  }

  manifest.runs.push(writer.seal() else panic("no run is empty"))
}

pub fn is_due(manifest: Manifest) -> Bool {
  // Finalizing is only put off while no run could have an overdue visit.
  claim every run in manifest.runs {
    every end: Moment {
      if run.earliest_end <= end and manifest.sources.timing().is_overdue(end) { result }
    }
  }

  timing = manifest.sources.timing()
  manifest.runs.any(run => timing.is_overdue(run.earliest_end))
}

// Moves every visit that can't change any more to a new archive, and drops its raw clicks. What's
// left becomes one run. This has to take all the runs, or an older one would bring a visit back.
pub fn finalize(folder: io.Folder, edit manifest: Manifest, edit entries: feed.Writer) {
  // Every visitor in the runs is looked at once, with the visits and the clicks that all of the
  // runs have for them, and is judged by the store's own clock.
  claim before OpenVisits.new(_, merged) { merged == old manifest.runs }
  claim before RawClicks.new(_, merged) { merged == old manifest.runs }
  claim before Finalizer.add(_, visitor, visits, clicks, judge, _, _) {
    judge == (old manifest.sources).timing()
      and (last OpenVisits.next_visitor returned some(next) and next == visitor)
      and last OpenVisits.of(_, visitor) returned visits
      and last RawClicks.of(_, visitor) returned clicks
  }

  claim if succeeds {
    last OpenVisits.next_visitor returned none
      and Finalizer.add.calls.size == OpenVisits.next_visitor.calls.size - 1
  }

  // The new run takes the place of all the old ones, and the new archive joins the others.
  claim if succeeds {
    last runs.Writer.seal returned rest
      and if rest is some(run) { manifest.runs == [run] } else { manifest.runs.is_empty() }
  }

  claim before merge_archives(_, unmerged) {
    last sealed.Writer.is_empty returned is_empty
      and if is_empty {
        unmerged.archives == old manifest.archives
      } else {
        last sealed.Writer.seal returned seal
          and unmerged.archives == old manifest.archives + [seal]
      }
  }

  claim never uses feed.Writer.append except [Finalizer.add]

  merged = replace(edit manifest.runs, [])
  var open = OpenVisits(folder, merged), raw = RawClicks(folder, merged)
  number = manifest.new_number()
  timing = manifest.sources.timing()
  var finalizer = Finalizer {
    run: runs.Writer(folder, number),
    archive: sealed.Writer(folder, ownership.sealed_name(number, :final)),
  }

  while open.next_visitor() is some(visitor) {
    finalizer.add(
      visitor,
      open.of(visitor),
      raw.of(visitor),
      timing,
      edit entries,
      edit manifest.counts,
    )
  }

  Finalizer { run, archive } = take finalizer
  if run.seal() is some(rest) { manifest.runs.push(rest) }
  if not archive.is_empty() { manifest.archives.push(archive.seal()) }
  merge_archives(folder, edit manifest)
}

// The files that take the place of the runs.
type Finalizer { run: runs.Writer, archive: sealed.Writer }

fn Finalizer.add(
  edit self,
  visitor: Str,
  visits: [Visit],
  clicks: [Click],
  timing: Timing,
  edit entries: feed.Writer,
  edit counts: Counts,
) {
  spec final = visits.filter(visit => timing.is_final(visit))
  spec open = visits.filter(visit => not timing.is_final(visit))
  spec is_sound = grouping.is_grouping(visits, clicks, timing.gap)

  // Just the final visits are announced in the feed, and are put in the archive.
  claim if succeeds and is_sound {
    entries.appended == old entries.appended + feed.entries_for(:finalize, visitor, final)
      and any sealed.Writer.add<Visit>(file, whose, rows) returned _ {
        file.name == @archive.name and whose == visitor and rows == final
      }
  }

  // The run keeps the other visits, and every click that isn't in a final one.
  claim if succeeds and is_sound {
    any runs.Writer.add(_, whose, kept, still_open) returned _ {
      whose == visitor
        and still_open == open
        and kept == clicks.filter(click => not grouping.is_covered(click, final))
    }
  }

  // A click only stops being counted as raw when a final visit counts it.
  claim if succeeds and is_sound {
    counts.raw_clicks == old counts.raw_clicks - grouping.clicks_in(final)
      and counts.open_visits == old counts.open_visits - final.size
      and counts.final_visits == old counts.final_visits + final.size
  }

  split = timing.split(visits, clicks)
  prove if is_sound { split.final == final }
  prove if is_sound { split.open == open }
  prove if is_sound {
    split.kept_clicks == clicks.filter(click => not grouping.is_covered(click, final))
  }

  @run.add(visitor, split.kept_clicks, split.open)
  @archive.add(visitor, split.final)
  entries.append(:finalize, visitor, split.final)

  counts.raw_clicks -= clicks.size - split.kept_clicks.size
  counts.open_visits -= split.final.size
  counts.final_visits += split.final.size
}

// Each visitor's visits stay in the order that they were finalized in.
fn merge_archives(folder: io.Folder, edit manifest: Manifest) {
  first = first_to_merge(manifest.archives.map(seal => seal.size)) else return
  var merged = Stack(folder, manifest.archives.split_off(first))
  var archive = sealed.Writer(folder, ownership.sealed_name(manifest.new_number(), :final))
  while merged.next_visitor() is some(visitor) {
    archive.add(visitor, merged.all_rows_of<Visit>(visitor))
  }

  manifest.archives.push(archive.seal())
}
