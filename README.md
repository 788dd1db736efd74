# Visits From Late Clicks

`visits` is a store that groups click events into visits. A visit is a string of one visitor's
clicks with no pause longer than the *gap*, credited to the campaign that began it. When a late
click extends a visit or joins two, the store's feed retracts the old visits and adds the new one.
Once no acceptable click could touch a visit, it's finalized and its raw clicks are dropped.

If several clicks share a visit's first instant, any named campaign beats `direct`, and among named
ones the one that sorts first wins. Earlier builds went by spelling alone. In a store that they
wrote, the next `compact`, or `ingest` of a new batch, first corrects the open visits through the
feed, which takes about as long as a compaction. Final visits keep their credit.

## Try it

Build it with `stet build -o tmp/visits`, and go to the folder tmp/. Then:

```console
$ ./visits init shop --gap 30m --lateness 2h
$ ./visits ingest shop <<END
{"visitor":"ann","time":"2026-01-01T09:00:00Z","campaign":"email"}
{"visitor":"ann","time":"2026-01-01T09:50:00Z","campaign":"search"}
END
{"accepted":2,"late":0,"finalized":0,"feed_entries":2}
$ ./visits ingest shop <<END
{"visitor":"ann","time":"2026-01-01T09:25:00Z"}
{"visitor":"bo","time":"2026-01-01T06:00:00Z"}
END
{"accepted":1,"late":1,"finalized":0,"feed_entries":3}
$ ./visits compact shop --advance-to 2026-01-01T13:00:00Z
{"accepted":0,"late":0,"finalized":1,"feed_entries":1}
$ ./visits feed shop --after 2
{"entry":3,"action":"retract","visitor":"ann","start":"2026-01-01T09:00:00.000Z","end":"2026-01-01T09:00:00.000Z","clicks":1,"campaign":"email"}
{"entry":4,"action":"retract","visitor":"ann","start":"2026-01-01T09:50:00.000Z","end":"2026-01-01T09:50:00.000Z","clicks":1,"campaign":"search"}
{"entry":5,"action":"add","visitor":"ann","start":"2026-01-01T09:00:00.000Z","end":"2026-01-01T09:50:00.000Z","clicks":3,"campaign":"email"}
{"entry":6,"action":"finalize","visitor":"ann","start":"2026-01-01T09:00:00.000Z","end":"2026-01-01T09:50:00.000Z","clicks":3,"campaign":"email"}
```

For more to look at, make up some clicks:

```sh
./visits init big
./visits generate --clicks 1000000 --visitors 100000 | ./visits ingest big
./visits campaigns big
./visits check big
```

## Several sources

If clicks come from several places, name them as the store's *sources*. Each has its own clock and
its own batch numbers, so one that uploads first doesn't make the others late. A visit still groups
a visitor's clicks from all of them. Here the app is six hours behind the web servers:

```console
$ ./visits init both --lateness 2h --sources web,app
$ ./visits ingest both --source web --batch 7 <<END
{"visitor":"ann","time":"2026-01-01T09:00:00Z","campaign":"email"}
{"visitor":"bo","time":"2026-01-01T15:00:00Z","campaign":"ads"}
END
{"accepted":2,"late":0,"finalized":0,"feed_entries":2}
$ ./visits ingest both --source app --batch 1 <<END
{"visitor":"ann","time":"2026-01-01T09:05:00Z"}
END
{"accepted":1,"late":0,"finalized":0,"feed_entries":2}
$ ./visits sources both
{"source":"app","active":true,"clock":"2026-01-01T09:05:00.000Z","accepted":1,"late":0,"last_batch":1}
{"source":"web","active":true,"clock":"2026-01-01T15:00:00.000Z","accepted":2,"late":0,"last_batch":7}
$ ./visits compact both --source app --advance-to 2026-01-01T12:00:00Z
{"accepted":0,"late":0,"finalized":1,"feed_entries":1}
```

A name is 1 to 64 ASCII letters, digits, dots, hyphens or underscores, and begins with a letter or a
digit. Case matters. Without `--sources`, a store has the one source `default`, and so does a store
from an earlier build. Without `--source`, a batch is `default`'s.

**A silent source holds up finalizing for all of them.** Visits are finalized by the store's clock,
which is the earliest of the active sources' clocks, and there's none until each of them has one.
Meanwhile no click is lost, and the feed's additions and retractions go on. But the newer visits
stay open, their raw clicks stay on disk, and `check` holds those visits in memory. With ten million
clicks over 90 days and a limit of two hours, that was 344 MB of disk in place of 275 MB, and 285 MB
of memory for `check` in place of 13 MB. The late source's own ten million then took 25 seconds in
place of 5, since each round of finalizing rewrites all that's still open. That time grows with the
square of the backlog, and a larger `--run-size` makes fewer rounds.

`sources` shows who's behind. Then:
- **If it's only delayed,** wait for its logs.
- **If it had nothing to send,** run `compact --source NAME --advance-to TIME`. Its clicks that are
  more than the lateness limit before TIME will then be late.
- **If it's gone,** run `retire-source`. Its clicks and visits stay. It can't ingest or be advanced,
  though it can still send its last numbered batch again. The last active source can't be retired.

`add-source` adds a source at the store's clock. It brings a retired one back with its counts and
its last batch, at the later of its own clock and the store's. Either way, clicks that are more than
the lateness limit behind that are late, so add a source before the others pass its oldest logs.

## Changing the lateness limit

`set-lateness STORE LIMIT` gives every source a new limit, which may be longer, shorter or zero. In
the same change it compacts the store under that limit, so a shorter one may finalize visits at
once. Clicks that have been counted stay as they were counted, and no clock or last batch changes.

**A longer limit doesn't reopen final visits.** A click that's in one of its visitor's final visits,
or within the gap of one, is still late. Every other click within the new limit is accepted. In the
store `shop` above, Ann's visit from 09:00 to 09:50 is final, so her click is late and Bo's isn't:

```console
$ ./visits set-lateness shop 48h
{"accepted":0,"late":0,"finalized":0,"feed_entries":0}
$ ./visits ingest shop <<END
{"visitor":"ann","time":"2026-01-01T10:00:00Z"}
{"visitor":"bo","time":"2026-01-01T06:00:00Z"}
END
{"accepted":1,"late":1,"finalized":0,"feed_entries":1}
```

So after you lengthen the limit, a day whose visits were all final can gain new ones. Don't send a
whole log again to recover its late clicks, since those in open visits would be stored twice.

## Commands

| Command | What it does |
|-|-|
| `init STORE [--gap 30m] [--lateness 24h] [--sources A,B]` | Creates a store in an empty folder. Its gap can't be changed later |
| `ingest STORE [FILE] [--source NAME] [--batch N] [--as-of TIME] [--run-size N]` | Adds a batch of clicks, one JSON object to a line. It stores all of them or none, when the input ends |
| `compact STORE [--advance-to TIME [--source NAME]]` | Finalizes every visit that can be. `ingest` also does that from time to time. `--advance-to` first moves every active source's clock forward, or just that one's |
| `set-lateness STORE LIMIT` | Changes the lateness limit, and does all that `compact` does |
| `add-source STORE NAME` | Makes a source active |
| `retire-source STORE NAME` | Stops a source from holding the store's clock back, and does all that `compact` does |
| `feed STORE [--after N]` | Prints the feed, or what has come since entry N |
| `list STORE [VISITOR]` | Prints the visits, and whether each is final |
| `clicks STORE VISITOR` | Prints the raw clicks of a visitor's open visits |
| `campaigns STORE` | Adds up the visits that each campaign began |
| `stats STORE` | Prints the limits, the store's clock and the counts, including the clicks that came too late |
| `sources STORE` | Prints each source's clock, counts and last batch, and whether it's active |
| `check STORE` | Reads everything, and compares the feed, the visits, the raw clicks and the counts |
| `generate` | Prints made-up clicks, some of them late. `--help` lists its options |

The exit code is 1 if the request is refused, 2 for a wrong command line, and 3 if a file is damaged
or can't be read or written. It's 101 if the output can't be written, or 141 if that's a closed
pipe. `ingest`, `compact`, `set-lateness` and `retire-source` have already committed by then.

**A source's clock** is the time of its newest accepted click, or a later one from `--advance-to` or
`add-source`. A click that's more than the lateness limit behind its source's clock is counted and
dropped. A click that's dated after the real time, or after `--as-of`, doesn't move the clock. So
pass `--as-of` when you replay old clicks that may have wrong dates.

**To retry safely,** give each batch a higher `--batch` number than its source's last. An `ingest`
that's killed or that fails may already have committed, and sending the same lines with the same
number again stores them just once.

## How it's stored

| File | What it holds |
|-|-|
| `sealed-N.clicks`, `sealed-N.visits` | A sealed run: raw clicks sorted by visitor and time, and those visitors' open visits. A late click's neighbors are looked up in the newest run that has its visitor |
| `sealed-N.final` | A sealed archive of final visits |
| `feed` | The store's mark, and then the additions, retractions and finalizations. It only grows |
| `manifest` | Which sealed files count, where the feed ends, the sources and the counts. Replacing it commits a change |
| `.manifest.X.saving~`, `.feed.X.saving~` | A manifest or a feed that's being saved |

**Those are all the names that the store keeps for itself,** where N is six or more digits, and X is
sixteen hexadecimal ones. A change may write over them or clear them away, so `ingest` refuses a
FILE that has one of them there, by whatever path it's given. Any other file in the folder is yours,
such as `20260101.clicks` or `202601.final`, and no command removes or alters it.

The one exception is for earlier builds, which left out `sealed-`, so a name such as `000012.clicks`
can't settle whose a file is. **It's only the store's if it's the very file that the manifest
lists,** and then it's removed once it has been replaced. So what a crash of an earlier build left
behind stays, for you to remove.

Commands that change a store take turns, and readers never wait.

Every block has a checksum, and is tied to the manifest by a chain of digests, so a file from
another store or backup is reported as damaged. An old manifest whose files are all still there
isn't, and undoes the later changes. So **restore a whole folder,** and have the feed's readers
start again. The first builds wrote no digests. What they wrote is still read, without that check,
but an earlier build may not be able to use a store that this one has created or changed.

Ten million clicks from a million visitors took 12 seconds and 50 MB of memory to ingest. A
visitor's visits and raw clicks have to fit in memory, at about 140 bytes a click, and `check` also
holds all the open visits. Each run repeats all the open visits of its visitors, so a visitor who
has millions makes `ingest` slow.

## Copies and restores

**A command stays in the folder that it started in,** even while it waits its turn. If you move that
folder, or point a link elsewhere, the change is stored in the old folder, and the store that takes
its place isn't touched. If you remove the folder, the change fails.

That doesn't cover copying files *into* a folder while a change runs there, which can still damage
it. So restore by putting a whole folder in its place. A copy that's taken *from* a folder during a
change may be incomplete, which `check` shows.

**A copy by hard links** (`cp -al`) is a store of its own. Whichever folder is changed first copies
the feed that they share, so it needs room for that. A feed of 260 MB took 0.2 seconds.

**Another store's manifest is refused.** `check` and every change exit 3 and alter no file, so
putting the right one back recovers everything. Stores are told apart by a *mark*, a random number
that `init` puts in the manifest, and that the first change puts in the feed. That has limits:
- A copy of a store has the same mark. So its manifest is taken for an old one of the original's, if
  the files that it lists are there, and undoes the later changes. Make each new store with `init`.
- Stores that earlier builds created never get a mark, so they count as copies of one another.
  **The manifest of such a store that has no clicks passes `check` in another such store, and the
  next change erases that store,** since it looks just like a crash during a first batch. A marked
  store's manifest is refused there, and an unmarked one is refused in a marked store.
- A store with no clicks has nothing to tell by if it has never been changed, or has no mark. It
  takes any other manifest with no clicks, and its next change makes it that store.

## What's proved and what's tested

**Proved,** for one visitor's clicks and visits in memory:
- In whatever order and batches the clicks come, the visits are exactly those that sorting them all
  gives. That still holds once final visits have been set aside and their clicks dropped, so long as
  no later click touches one.
- A visit that has a named campaign's click only goes to `direct` if a direct click in it is
  strictly earlier.
- Every click is in just one visit, and the visits' counts add up to the number of clicks.
- The corrections retract just the visits that are gone and add just the new ones, so applying them
  to the old visits gives the new ones.
- While the limit stays the same, no click that's within it touches a visit that's been judged
  final, and any other visit is still within such a click's reach.
- Compacting drops the clicks of final visits, and no others.

**Proved,** for the sources in memory:
- The store's clock is the earliest of the active sources' clocks. It never goes back, and adding a
  source doesn't move it.
- Whether an active source's click is within the limit depends only on its time, the limit and that
  source's clock. A source's clicks and batches change no other source, and nor does adding,
  retiring or advancing just that one. A retired or unknown source's click is refused.
- No source, whenever it joined, gets a click accepted that touches a visit which became final under
  the present limit. A click that's within the limit, but touches a visit which became final under
  any earlier one, is always picked out to be compared with the final visits.
- A source's last batch only changes when another of its own is recorded.

**Proved,** for each step of a command:
- No click or option moves a source's clock past the machine's, and no change puts the store's clock
  back or alters the gap.
- While no clock is ahead of the real time, an active source's click that's within the limit of the
  real time is either accepted or picked out for that comparison.
- A click that's picked out is compared once, before its run is sealed. It's late just if it touches
  one of the final visits that were found for its visitor, provided those are in order and more than
  the gap apart.
- Only `set-lateness` changes a store's limit. It finalizes under the new limit before it saves
  that, and leaves every source's clock, counts and last batch as they were.
- `ingest` only skips a batch that has the number of its source's last one. It never adds a numbered
  batch unless the number is higher, and it notes that number for that source before it commits.
  That a skipped batch also has the same lines is only tested.
- In a batch that's added, each click that's parsed is counted once, as accepted or as late, and an
  accepted one waits in memory under its own visitor. A line that doesn't parse stops the batch from
  being committed. That every line is read, and read correctly, is only tested.
- When a run is sealed, each visitor's waiting clicks are added once to the open visits that were
  found for them. If those were right, the run is given the right visits, and the feed is given
  just the retractions and then the additions.
- Visits are only finalized once the waiting clicks have been sealed. If the visits and clicks that
  were read for a visitor agree, just the final visits go to the feed and the archive, and the new
  run is given all the rest. That run replaces the old ones, and the archive joins the others.
- An older store's credits are corrected before any click is added to its visits, or any is
  finalized. Each visitor's visits become those that their raw clicks make, and the feed is given
  just the retractions and then the additions. The archives stay. That only credits change is
  checked for each visitor as it runs.
- The feed writes the entries that it's given, in order. It goes on from its committed end, and
  nothing before that is cut off or written over. It's only cut short or added to once its file has
  been seen to have just one name. That a shared feed is copied correctly is only tested.
- A command opens just one folder, and reaches every file but its input through that.
- A change takes an exclusive lock before it reads the manifest, saves the manifest at most once,
  and only succeeds if it has. The feed and the folder are synced before that, and a file is synced
  as it's sealed. A manifest that's read isn't used until its folder has been synced.
- A change never removes a sealed file that's listed in the manifest which it last read or saved.
- Apart from an unfinished manifest or feed, a change only removes a file whose name begins with
  `sealed-`, or one that it has just recognized as an earlier build's. Recognizing those is only
  tested.
- Data is only read from a block whose checksum fits, and that has the digest that was asked for.
  That the right digest is asked for, and that the two catch damage, is only tested.

**Where the proofs stop.** They cover those steps one at a time, and not the whole path from the
clicks to what a reader of the feed sees. So it's only tested that:
- A valid command succeeds, and no waiting click is lost between one step and the next.
- The manifest that's saved lists the files that the steps made, and has the batch's number.
- A file reads back as it was written, a lookup finds all of a visitor's clicks and visits, and
  merging files loses nothing.
- The totals in `stats` and `sources` are right.
- The syncs are enough to survive a power cut, the lock is held to the end, and only the store's own
  files are removed.
- Another store's manifest is refused, and so is an input that has one of the store's names.
- `ingest` finalizes a visit by its deadline.

The proofs believe the machine's clock, and assume that nothing else writes the store's files during
a change.

**Only tested,** in these ways:
- Generated histories, with ties and clicks from the future, are compared after each step with a
  model that sorts every accepted click. So are a million clicks that are sent to the built program
  while it's being killed. In some of the histories, sources lag, retire and come back, and the
  limit changes.
- The built program's limit is changed before each of ten batches. It has to lose just the clicks
  that are beyond the limit or that touch a final visit.
- Two sources' logs are sent to the built program in turn and at once. Each has to lose as many
  clicks as it does alone.
- A kill, a power cut and a failing disk are tried at each file operation. A change has to be whole
  or absent, and a power cut mustn't take back what a reader has seen.
- Commands are run at once, including two `init`s, two retirements, two changes of limit, and two
  sources' batches beside their own retries.
- Files are altered, cut short, removed and mixed with another store's. A command then has to print
  the right answer or name the file, and `check` has to fail. `check` also has to notice wrong
  counts and visits. Under a manifest that doesn't fit the files, a change has to leave them alone.
- Two stores are swapped, by a move or a link, before each file operation of each change. Just one
  has to take it, whole.
- Manifests are swapped between stores at five stages, and with earlier builds' stores. `check` and
  each change have to fail, and alter no file.
- Copies by hard links are changed in generated orders, at once and under faults, and are taken at
  each file operation of a change. They have to go on as whole copies do.
- Each file that a whole or killed `ingest` leaves is given as input, by five kinds of path.
- Files that are named by generated dates are put in a new store, an old one and a bare folder. They
  have to stay as they were, and change no command's answer.
- Stores with the old rule for ties, both generated and written by an earlier build, have to pass
  `check`, and be corrected just once, even by an empty batch, and not by a retry.
- A store from before sources has to keep its clock, its counts and its last batch as `default`'s.
- Visits that earlier builds finalized have to stay out of a longer limit's reach.
- The JSON and the command line have examples.

**Checked at run time:** each block's checksum and digest as it's read, the order of visitors and
clicks as they're sealed, and that an older store's visits fit its raw clicks before they're
corrected. Late clicks aren't kept, so `check` can only confirm that the sources' counts of them add
up to the store's.
