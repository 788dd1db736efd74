# Notes

## Open questions about the spec
- Should a change notice files that are copied into its own folder while it runs, as by
  `cp backup/* shop/`? It doesn't, and the store can be damaged. The ticket only covers a folder
  that takes another's place, and a check could make that rarer but not rule it out.

## Rules that must always hold
1. Applying the feed's additions and retractions gives exactly the visits that I'd get by sorting
   all the accepted clicks, whatever order and batches they came in.
2. The feed only retracts a visit that it has added and that has really changed, and an entry that
   I've read is never rewritten.
3. A visit is finalized only when no acceptable click could still touch it, so it never changes.
4. Every click is either in one visit or counted as too late, and a click that comes within the
   lateness limit is never turned away, unless it touches a visit that was finalized under a shorter
   limit.
5. A raw click is compacted away when its visit is finalized, and never before.
6. A command that changes the store happens completely or not at all, even if the power fails or
   another command is running, and once it reports success the change is kept.
7. A damaged file is reported, and never read as other visits. A sound file in the wrong place, as
   when backups are mixed, counts as damaged.
8. No command removes or alters a file whose name isn't one of those that the store keeps for
   itself. What the store has replaced, or a crash leaves behind, is cleared away.
9. A visit's credit doesn't depend on the order or the batches that its clicks came in.
10. A final visit never changes, and an open one changes only through the feed.
11. Once a source is active, which of its clicks are accepted doesn't depend on what the others
    send, or when, apart from rule 4's exception.
12. No source, even one that's added or brought back later, can get a click accepted that touches a
    final visit, however the limit has changed. The store's clock never goes back.
13. A batch that's sent again is stored just once, whatever other sources have sent in between or at
    the same time.
14. A new lateness limit and its compaction are stored together or not at all.
15. Changing the limit never loses an accepted click, and never moves a clock.
16. A change to one store never damages another, or takes anything from it, even one that takes its
    folder's place or shares its files by hard links.
17. After a kill or a power cut, even during a store's first batch, the next command works with no
    repair by hand.
18. Stores that are already written still open and go on, with the same visits and feed.

## Other rules
- Lateness is measured against the clock of the click's own source, so that old clicks can be
  replayed. Visits are finalized by the store's clock, which is the earliest of the active sources'.
- "The real time" is when `ingest` reads a click, which is after any wait for another command. So a
  click that was dated in the future when it was sent may move its source's clock. The owner has
  settled that this stays, and that a sender who needs better passes `--as-of`.
- A click touches a final visit if it's the same visitor's, and is in that visit or no more than the
  gap before or after it. Such a click is late even if a longer limit reaches it. The owner has
  settled that this stays, with the exceptions that it makes to rules 4 and 11.
- The machine's clock is believed. If it and a click were both a year ahead, honest clicks are late
  for a year, since putting their source's clock back could reopen final visits.
- Clicks from the far future are accepted, and their visits stay open. The time to ingest grows with
  the square of one visitor's open visits: a million take 0.6 s, and four million take 10 s.
- The same click twice is two clicks.
- An old manifest whose files are all still there isn't detected, since that looks just like a crash
  before a commit. The next change drops the later batches, and reuses their feed numbers.
- Among the clicks at a visit's first instant, any named campaign beats `direct`, and among named
  ones the one that sorts first wins. Only that exact spelling is `direct`, so `Direct` is a named
  campaign. A direct click that's strictly earlier still begins the visit.
- A store from before that rule keeps its credits, and passes `check`, until its next successful
  `compact`, `retire-source`, `set-lateness`, or `ingest` of a new batch, even an empty one. That
  first corrects each open visit that the rule credits differently, by a retraction and an addition,
  which count in its `feed_entries`. Final visits keep their credit. Sending the last batch again
  corrects nothing, and nor does `add-source`.
- A pause of exactly the gap stays in the visit, and a click exactly at the lateness limit is
  accepted. Times are kept to the microsecond.
- Each click is judged as it's read, so an earlier line of a batch can make a later one too late.
- A click with no campaign, or an empty one, counts as `direct`. Other fields and blank lines are
  ignored. Visitors and campaigns are compared and sorted byte by byte.
- A visitor or a campaign with half a surrogate pair, such as `"\ud800"`, is a bad line, as invalid
  UTF-8 is.
- Only the number of late clicks is kept.
- The feed gives each run's net change. A visit that a hundred clicks extend in one run is retracted
  once, and a visitor's retractions come before the additions that replace them.
- `ingest` finalizes a visit at the latest when the store's clock is a quarter of the gap plus a
  quarter of the lateness limit past the time when it could have. Until then it's listed as open.
- `--advance-to` refuses a time in the future, and leaves alone a clock that's already past it.
- Only a source's latest numbered batch can be sent again. A lower number, or that number with other
  lines, is refused. A retired source is told that it's retired, whatever else is wrong with the
  lines or their number.
- `default` is a name like any other. A store that was made with `--sources` only has it if it's
  listed or added, and it can be retired.
- No command changes a store if a file that the manifest names is missing, or its last block is
  damaged, even one that it doesn't need.
- A folder with no manifest is a damaged store (exit 3) if it has a sealed file, and otherwise no
  store (exit 1). A name without `sealed-` only counts as one if there's a `feed` beside it.
- Every command refuses another store's manifest that has no clicks, and calls it damaged.
- Until a store has a click, a `feed` that doesn't begin with a sound block is replaced by the next
  change. But if the store has a mark, and there's a real sealed file too, it's damaged.
- An input that's one of the store's files by a hard link, or that an earlier build sealed, is
  refused like one with a sealed file's name. So is `feed` before there is one.
- One of the store's files may be a symbolic link straight to a file below its folder. A link that's
  absolute, has `..` in it or goes through another link isn't followed (exit 3).
- `feed` prints nothing if any of the entries that it would print are damaged.
- `feed --after` refuses a number that the feed hasn't reached, since that reader has another store
  or this one was restored from a backup.
