// Brings a store whose ties went by spelling under today's rule. Final visits keep their credit.
import io
import ./audit { Mismatch }
import ./corrections
import ./feed
import ./grouping { Click, Gap, Visit }
import ./manifest { Manifest }
import ./runs { OpenVisits, RawClicks }

// Rewrites all the runs as one, and corrects the feed for each visit whose credit changes.
pub fn open_visits(folder: io.Folder, edit manifest: Manifest, edit entries: feed.Writer) {
  // Every visitor in the runs is looked at once, with all their open visits and raw clicks.
  claim before OpenVisits.new(_, merged) { merged == old manifest.runs }
  claim before RawClicks.new(_, merged) { merged == old manifest.runs }
  claim before regroup(visitor, clicks, before, gap, _, _) {
    gap == old manifest.sources.gap
      and (last OpenVisits.next_visitor returned some(next) and next == visitor)
      and last OpenVisits.of(_, visitor) returned before
      and last RawClicks.of(_, visitor) returned clicks
  }

  claim if succeeds {
    last OpenVisits.next_visitor returned none
      and regroup.calls.size == OpenVisits.next_visitor.calls.size - 1
  }

  // The new run takes the place of the old ones. The archives, the counts and the clocks stay.
  claim if succeeds {
    last runs.Writer.seal returned sealed
      and manifest.tie_rule is :named_first
      and if sealed is some(run) { manifest.runs == [run] } else { manifest.runs.is_empty() }
  }

  claim manifest.archives == old manifest.archives
    and manifest.counts == old manifest.counts
    and identical(manifest.sources, old manifest.sources)

  claim never uses feed.Writer.append except [regroup]

  merged = replace(edit manifest.runs, [])
  var open = OpenVisits(folder, merged), raw = RawClicks(folder, merged)
  var writer = runs.Writer(folder, manifest.new_number())
  while open.next_visitor() is some(visitor) {
    _ = regroup(
      visitor,
      raw.of(visitor),
      open.of(visitor),
      manifest.sources.gap,
      edit writer,
      edit entries,
    )
  }

  if writer.seal() is some(run) { manifest.runs.push(run) }
  manifest.tie_rule = :named_first
}

// Groups a visitor's sorted clicks again. `before` has the visits that the old rule made of them.
fn regroup(
  visitor: Str,
  clicks: [Click],
  before: [Visit],
  gap: Gap,
  edit run: runs.Writer,
  edit entries: feed.Writer,
) -> List<Visit> {
  // The run gets the clicks, and the visits that they make now.
  claim if succeeds {
    grouping.is_grouping(result, clicks, gap)
      and runs.Writer.add(visitor: visitor, clicks: clicks, visits: result) returned _
  }

  // The feed retracts just the visits that are gone, and then adds just those that are new.
  claim if succeeds {
    entries.appended
      == old entries.appended
        + feed.entries_for(:retract, visitor, before.filter(visit => not result.has(visit)))
        + feed.entries_for(:add, visitor, result.filter(visit => not before.has(visit)))
  }

  // Nothing but a visit's credit changes.
  claim if succeeds { grouping.differ_only_in_credit(before, result) }

  // The first stores have no digests, and another store's clicks mustn't pass for a correction.
  if before != audit.expected_visits(clicks, gap, :by_spelling) {
    fail Mismatch.open_visits(visitor)
  }

  after = grouping.add_clicks([], clicks, gap)

  // These are the visits that were just compared, so they begin and end where the old ones do.
  prove grouping.is_grouping([], List<Click>(), gap) and List<Click>() + clicks == clicks
  proof grouping.agrees_with_sorting(after, clicks, clicks, gap)
  prove corrections.starts_rise(after)

  corrections.record(visitor, clicks, before, after, edit run, edit entries)
  after
}
