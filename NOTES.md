# Notes

## Rules that must always hold
1. Applying the feed's additions and retractions gives exactly the visits, with the credits, that
   sorting all the accepted clicks gives, whatever order and batches they came in.
2. An open visit changes only through the feed. The feed only retracts a visit that it has added and
   that has really changed, and an entry that has been read is never rewritten.
3. A final visit never changes. A visit is finalized only when no acceptable click could still touch
   it, and no click that touches it is accepted afterward, however the sources and the limit change.
4. Every click is either in one visit or counted as too late, however the limit changes. A click
   that comes within the limit is never turned away, unless it touches a visit that was finalized
   under a shorter limit. Apart from that, which of an active source's clicks are accepted doesn't
   depend on what the others send, or when.
5. A raw click is compacted away when its visit is finalized, and never before.
6. The store's clock never goes back, and changing the limit never moves a clock.
7. A change, such as a new limit with its compaction, happens completely or not at all, and is kept
   once it reports success. That holds if it's killed, the power fails or another command is
   running, even in a store's first batch, and the next command works with no repair by hand.
8. A numbered batch that's sent again is stored just once, whatever other sources have sent in
   between or at the same time.
9. A damaged file is reported, and never read as other visits. A sound file in the wrong place, as
   when backups are mixed, counts as damaged.
10. No command removes or alters a file whose name isn't one of those that the store keeps for
    itself. What the store has replaced, or a crash leaves behind, is cleared away.
11. A change to one store never damages another, or takes anything from it, even one that takes its
    folder's place or shares its files by hard links.
12. A store that any earlier build wrote opens and goes on, with the same visits and feed.

## Other rules
Clicks and clocks:
- A pause of exactly the gap stays in the visit, and a click exactly at the lateness limit is
  accepted. Times are kept to the microsecond.
- The same click twice is two clicks.
- Blank lines are ignored, and so are any other fields of a click.
- Visitors and campaigns are compared and sorted byte by byte, so `Direct` is a named campaign.
- A visitor or a campaign with half a surrogate pair, such as `"\ud800"`, is a bad line, as invalid
  UTF-8 is.
- Each click is judged as it's read, so an earlier line of a batch can make a later one too late.
- "The real time" is when `ingest` reads a click, which is after any wait for another command. So
  without `--as-of`, a click that was dated in the future when it was sent may move its source's
  clock.
- The machine's clock is believed. If it and a click were both a year ahead, honest clicks are late
  for a year, since putting their source's clock back could reopen final visits.
- Clicks from the far future are accepted, and their visits stay open. The time to ingest grows with
  the square of one visitor's open visits: a million take 0.6 s, and four million take 10 s.
- `--advance-to` refuses a time in the future, and leaves alone a clock that's already past it.

Sources and batches:
- Only a source's latest numbered batch can be sent again. A lower number, or that number with other
  lines, is refused. A retired source is told that it's retired, whatever else is wrong with the
  lines or their number.
- `default` is a name like any other. A store that was made with `--sources` only has it if it's
  listed or added, and it can be retired.

The feed:
- The feed gives each run's net change. A visit that a hundred clicks extend in one run is retracted
  once, and a visitor's retractions come before the additions that replace them.
- `ingest` finalizes a visit at the latest when the store's clock is a quarter of the gap plus a
  quarter of the lateness limit past the time when it could have. Until then it's listed as open.
- A store whose ties went by spelling passes `check` until they're corrected. Each correction is a
  retraction and an addition, which count in that change's `feed_entries`. Even an empty new batch
  makes them, as do `retire-source` and `set-lateness`, but a retry and `add-source` don't.
- `feed` prints nothing if any of the entries that it would print are damaged.
- `feed --after` refuses a number that the feed hasn't reached, since that reader has another store
  or this one was restored from a backup.

Files:
- No command changes a store if a file that the manifest names is missing, or its last block is
  damaged, even one that it doesn't need.
- A folder with no manifest is a damaged store (exit 3) if it has a sealed file, and otherwise no
  store (exit 1). A name without `sealed-` only counts as one if there's a `feed` beside it.
- `init` counts a folder as empty if it only has unfinished saves, such as `.notes.X.saving~`,
  whether or not they're a store's.
- Every command refuses another store's manifest that has no clicks, and calls it damaged.
- Until a store has a click, a `feed` that doesn't begin with a sound block is replaced by the next
  change. But if the store has a mark, and there's a real sealed file too, it's damaged.
- An input that's one of the store's files by a hard link, or that an earlier build sealed, is
  refused like one with a sealed file's name. So is `feed` before there is one.
- One of the store's files may be a symbolic link straight to a file below its folder. A link that's
  absolute, has `..` in it or goes through another link isn't followed (exit 3).
