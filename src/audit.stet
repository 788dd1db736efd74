// Reads a whole store, and checks that its feed, its visits and its raw clicks tell one story.
import bytes
import io
import xxh
import ./feed
import ./grouping { Click, Gap, Visit }
import ./manifest { Counts, TieRule }
import ./snapshot { Snapshot }

pub type Mismatch = feed_entry(Int) | open_visits(Text) | final_visits | counts | source_counts

pub Mismatch is Shown {
  fn text(self) -> LogLine {
    match self {
      :feed_entry(number) => "entry {number} of the feed doesn't follow from the earlier ones"
      :open_visits(visitor) => "the open visits of {visitor} don't match the feed or the raw clicks"
      :final_visits => "the archives don't hold the visits that the feed finalized"
      :counts => "the store's counts don't match its contents"
      :source_counts => "the sources' counts don't add up to the store's"
    }
  }
}

// What a reader of the feed ends up with. There may be too many final visits to hold in memory, so
// they're compared by the sum of their hashes.
type Replay { open: Set<(Text, Visit)> = Set(), final_hash: u64 = 0 }

fn hash_of(visitor: Str, visit: Visit) -> u64 {
  xxh.xxh64(bytes.encode(visit), seed: xxh.xxh64(visitor))
}

fn replay_feed(folder: io.Folder, end: feed.End) -> Replay {
  var replay = Replay {}
  feed.read(folder, end, 0, (number, entry) => {
    item = (entry.visitor, entry.visit)
    is_adding = entry.action is :add
    if replay.open.has(item) == is_adding { fail Mismatch.feed_entry(number) }
    if is_adding { replay.open.add(item) } else { replay.open.swap_remove(item) }
    if entry.action is :finalize { replay.final_hash +%= hash_of(entry.visitor, entry.visit) }
  })

  replay
}

// Returns the open visits that a store with this rule should have for a visitor's sorted clicks.
pub fn expected_visits(clicks: [Click], gap: Gap, rule: TieRule) -> List<Visit> {
  claim grouping.differ_only_in_credit(result, grouping.group_sorted(clicks, gap))

  visits = grouping.group_sorted(clicks, gap)
  match rule {
    :named_first => visits
    :by_spelling =>
      visits.map(visit => Visit { ..visit, campaign: first_by_spelling(visit, clicks) })
  }
}

fn first_by_spelling(visit: Visit, clicks: [Click]) -> Text {
  var campaign = visit.campaign
  for click in clicks[clicks.partition_point(it => it.time < visit.start)..] {
    if click.time > visit.start { break }
    if click.campaign < campaign { campaign = click.campaign }
  }

  campaign
}

// Fails at the first mismatch, and otherwise returns the counts that it has confirmed.
pub fn check(folder: io.Folder) -> Counts {
  var stored = Snapshot(folder)
  manifest.Manifest { sources, counts, feed_end, tie_rule, .. } = copy stored.manifest
  var replay = replay_feed(folder, feed_end), found = Counts { late: counts.late }
  while stored.next_visitor() is some(visitor) {
    history = stored.history_of(visitor)
    clicks = stored.raw_clicks_of(visitor)
    if history.open != expected_visits(clicks, sources.gap, tie_rule)
        or not history.open.all(visit => replay.open.has((visitor, visit))) {
      fail Mismatch.open_visits(visitor)
    }

    for visit in history.final { replay.final_hash -%= hash_of(visitor, visit) }
    found.accepted += history.final.sum(visit => visit.clicks) + clicks.size
    found.raw_clicks += clicks.size
    found.open_visits += history.open.size
    found.final_visits += history.final.size
  }

  if replay.final_hash != 0 { fail Mismatch.final_visits }
  if found != counts or replay.open.size != counts.open_visits { fail Mismatch.counts }
  each_source = sources.by_name.values()
  if each_source.sum(source => source.accepted) != counts.accepted
      or each_source.sum(source => source.late) != counts.late {
    fail Mismatch.source_counts
  }

  counts
}
