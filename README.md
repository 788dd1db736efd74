# Visits From Late Clicks

`visits` is a command that groups a shop's clicks into visits, and keeps them in a folder called a
*store*. A visit is a string of one visitor's clicks with no pause longer than the *gap*, and it's
credited to the campaign that began it.

Clicks may arrive late and out of order. When one extends a visit or joins two, the store's *feed*
retracts the old visits and adds the new one, so a report that follows the feed stays right. A click
that's further behind than the *lateness limit* is only counted. Once no acceptable click could
touch a visit, that visit becomes *final* and its raw clicks are dropped.

## Try it

A click is one line of JSON, with these fields:

| Field | What it holds |
|-|-|
| `visitor` | Who clicked, as any text that isn't empty |
| `time` | When they clicked, in RFC 3339, such as `2026-01-01T09:00:00Z` |
| `campaign` | What brought them. If it's missing or empty, the campaign is `direct` |

Build the program with `stet build -o tmp/visits`, and go to the folder tmp/. Then create a store,
and give it a batch of two clicks. They're 50 minutes apart, so they make two visits.

```console
$ ./visits init shop --gap 30m --lateness 2h
$ ./visits ingest shop <<END
{"visitor":"ann","time":"2026-01-01T09:00:00Z","campaign":"email"}
{"visitor":"ann","time":"2026-01-01T09:50:00Z","campaign":"search"}
END
{"accepted":2,"late":0,"finalized":0,"feed_entries":2}
```

In the next batch, Ann's click joins her two visits, and Bo's is more than two hours behind, so it's
counted as late. Moving the clock on to 13:00 then makes Ann's visit final.

```console
$ ./visits ingest shop <<END
{"visitor":"ann","time":"2026-01-01T09:25:00Z"}
{"visitor":"bo","time":"2026-01-01T06:00:00Z"}
END
{"accepted":1,"late":1,"finalized":0,"feed_entries":3}
$ ./visits compact shop --advance-to 2026-01-01T13:00:00Z
{"accepted":0,"late":0,"finalized":1,"feed_entries":1}
$ ./visits feed shop --after 2
{"entry":3,"action":"retract","visitor":"ann","start":"2026-01-01T09:00:00.000Z","end":"2026-01-01T09:00:00.000Z","clicks":1,"campaign":"email"}
{"entry":4,"action":"retract","visitor":"ann","start":"2026-01-01T09:50:00.000Z","end":"2026-01-01T09:50:00.000Z","clicks":1,"campaign":"search"}
{"entry":5,"action":"add","visitor":"ann","start":"2026-01-01T09:00:00.000Z","end":"2026-01-01T09:50:00.000Z","clicks":3,"campaign":"email"}
{"entry":6,"action":"finalize","visitor":"ann","start":"2026-01-01T09:00:00.000Z","end":"2026-01-01T09:50:00.000Z","clicks":3,"campaign":"email"}
```

For more to look at, make up some clicks:

```sh
./visits init big
./visits generate --clicks 1000000 --visitors 100000 | ./visits ingest big
./visits campaigns big
./visits check big
```

## Commands

| Command | What it does |
|-|-|
| `init STORE [--gap 30m] [--lateness 24h] [--sources A,B]` | Creates a store in an empty folder. Its gap can't be changed later |
| `ingest STORE [FILE] [--source NAME] [--batch N] [--as-of TIME] [--run-size N]` | Adds a batch of clicks. It stores all of them or none, when the input ends |
| `compact STORE [--advance-to TIME [--source NAME]]` | Finalizes every visit that can be. `ingest` also does that from time to time. `--advance-to` first moves every active source's clock forward, or just that one's |
| `set-lateness STORE LIMIT` | Changes the lateness limit, and does all that `compact` does |
| `add-source STORE NAME` | Makes a source active |
| `retire-source STORE NAME` | Stops a source from holding the store's clock back, and does all that `compact` does |
| `feed STORE [--after N]` | Prints the feed, or what has come since entry N |
| `list STORE [VISITOR]` | Prints the visits, and whether each is final |
| `clicks STORE VISITOR` | Prints the raw clicks of a visitor's open visits |
| `campaigns STORE` | Adds up the visits that each campaign began |
| `stats STORE` | Prints the limits, the store's clock and the counts, including the clicks that came too late |
| `sources STORE` | Prints each source's clock, counts and last batch, and whether it's active |
| `check STORE` | Reads everything, and compares the feed, the visits, the raw clicks and the counts |
| `generate` | Prints made-up clicks, some of them late. `--help` lists its options |

Commands that change a store take turns, and readers never wait.

The exit code is 1 if the request is refused, 2 for a wrong command line, and 3 if a file is damaged
or can't be read or written. It's 101 if the output can't be written, or 141 if that's a closed
pipe, but a change has already been stored by then.

**Lateness is judged by the clock of a click's source,** which is whoever sent it. That clock is the
time of the source's newest accepted click, or a later one from `--advance-to` or `add-source`. A
click that's dated after the real time, or after `--as-of`, doesn't move it. So pass `--as-of` when
you replay old clicks that may have wrong dates.

**If several clicks share a visit's first instant,** any named campaign beats `direct`, and among
named ones the one that sorts first wins.

**To retry safely,** give each batch a higher `--batch` number than its source's last. An `ingest`
that's killed or that fails may already have stored its batch, and sending the same lines with the
same number again stores them just once.

## What's proved and what's only tested

These rules are **proved** for every input:
- **The visits are right.** In whatever order and batches a visitor's clicks come, their visits and
  credits are those that sorting them all gives.
- **The corrections are precise.** The feed retracts just the visits that are gone, and then adds
  just the new ones. New entries only go after those that are stored.
- **Each click is counted once,** as accepted or as late, and a batch with a bad line isn't stored.
  Whether a click is within the limit doesn't depend on any other source.
- **A visit is only finalized once no click within the limit could touch it,** and just its own raw
  clicks are dropped. If a longer limit brings it back within reach, a click that touches it is
  late.
- **The store's clock never goes back,** and no command moves a source's clock past the machine's.
- **A numbered batch is only added if its number is higher** than its source's last.
- **A change waits its turn, and is committed by one save,** after its files are synced. It never
  removes a file that the store still lists.

The proofs cover one step of a command at a time, and not the whole path from the clicks to a reader
of the feed. Each assumes that its step was given the right clicks and visits. They also believe the
machine's clock, and assume that nothing else writes the store's files during a change.

The rest is **only tested:**
- **The steps fit together.** A valid command succeeds, reads every line correctly, finds all of a
  visitor's stored clicks and visits, saves all that it should and prints the right totals.
  Generated histories, and a million clicks through the built program, are compared with sorting.
- **A change is whole or absent** after a kill, a power cut or a failing disk, and commands that run
  at once act as if they ran in turn. A batch is only taken for a retry if it has the same lines.
- **Damage is reported,** as is a file from another store. Checksums are checked on every read.
- **Your own files, and other stores, are left alone,** even as folders are moved or copied.
- **`ingest` finalizes visits on time,** and the stores of earlier builds still open and go on.

`stet prove` checks the proofs, and `stet test --scripts` runs the tests. The tests of whole
commands are in src/scenarios/, with a file for each topic, and those of the built program are in
test/.

## Several sources

If clicks come from several places, name them as the store's *sources*. Each has its own clock and
its own batch numbers, so one that uploads first doesn't make the others late. A visit still groups
a visitor's clicks from all of them. Here the app is six hours behind the web servers:

```console
$ ./visits init both --lateness 2h --sources web,app
$ ./visits ingest both --source web --batch 7 <<END
{"visitor":"ann","time":"2026-01-01T09:00:00Z","campaign":"email"}
{"visitor":"bo","time":"2026-01-01T15:00:00Z","campaign":"ads"}
END
{"accepted":2,"late":0,"finalized":0,"feed_entries":2}
$ ./visits ingest both --source app --batch 1 <<END
{"visitor":"ann","time":"2026-01-01T09:05:00Z"}
END
{"accepted":1,"late":0,"finalized":0,"feed_entries":2}
$ ./visits sources both
{"source":"app","active":true,"clock":"2026-01-01T09:05:00.000Z","accepted":1,"late":0,"last_batch":1}
{"source":"web","active":true,"clock":"2026-01-01T15:00:00.000Z","accepted":2,"late":0,"last_batch":7}
```

A name is 1 to 64 ASCII letters, digits, dots, hyphens or underscores, and begins with a letter or a
digit. Case matters. Without `--sources`, a store has the one source `default`, and without
`--source`, a batch is `default`'s.

**A silent source holds up finalizing for all of them.** Visits are finalized by the store's clock,
which is the earliest of the active sources' clocks, and there's none until each of them has one.
Meanwhile no click is lost and the feed's corrections go on, but the newer visits stay open.
`sources` shows who's behind.
- **If it's only delayed,** wait for its logs.
- **If it had nothing to send,** run `compact --source NAME --advance-to TIME`. Its clicks that are
  more than the lateness limit before TIME will then be late.
- **If it's gone,** run `retire-source`. Its clicks and visits stay. It can't ingest or be advanced,
  though it can still send its last numbered batch again. The last active source can't be retired.

`add-source` adds a source at the store's clock. It brings a retired one back with its counts and
its last batch, at the later of its own clock and the store's. Either way, clicks that are more than
the lateness limit behind that are late, so add a source before the others pass its oldest logs.

## Changing the lateness limit

`set-lateness` gives every source a new limit, which may be longer, shorter or zero, and compacts
the store under it. Clicks stay as they were counted, and no clock or last batch changes. **A
mistyped shorter limit, such as `48m` for `48h`, finalizes visits for good.**

A longer limit doesn't reopen final visits. A click that's in one of its visitor's final visits, or
within the gap of one, is still late. Every other click within the new limit is accepted, so a day
whose visits were all final can gain new ones. Don't send a whole log again to recover its late
clicks, since those in open visits would be stored twice.

## The store's folder

| File | What it holds |
|-|-|
| `sealed-N.clicks`, `sealed-N.visits` | A *run* of raw clicks, sorted by visitor and time, and those visitors' open visits |
| `sealed-N.final` | An archive of final visits |
| `feed` | The additions, retractions and finalizations |
| `manifest` | Which sealed files count, where the feed ends, the sources and the counts. Replacing it commits a change |
| `.manifest.X.saving~`, `.feed.X.saving~` | A manifest or a feed that's being saved |

**Those are all the names that the store keeps for itself,** where N is six or more digits, and X is
sixteen hexadecimal ones. A change may write over them or clear them away, so `ingest` refuses a
FILE that has one of them there, by whatever path it's given. Any other file in the folder is yours,
such as `20260101.clicks`, and no command removes or alters it.

**Take a backup between changes, and `check` it,** since a copy that's taken during a change may be
incomplete. A copy by hard links (`cp -al`) is a store of its own. Whichever of the two is changed
first copies the feed that they share, so it needs room for that.

**Restore by putting a whole folder in the store's place,** and have the feed's readers start again.
A command stays in the folder that it started in, even while it waits its turn. So if you move that
folder or point a link elsewhere, the change is stored in the old folder, and if you remove it, the
change fails. **Copying files into a folder while a change runs there can damage the store.**

**A file from another store or backup is reported as damaged.** Under another store's manifest,
`check` and every change exit 3 and alter no file, so putting the right one back recovers
everything. Stores are told apart by a *mark*, a random number that `init` draws. That has limits:
- The store's own old manifest is accepted if its files are all still there. The next change then
  drops the later batches, and reuses their numbers in the feed.
- A copy of a store has the same mark, so its manifest counts as an old one of the original's. Make
  each new store with `init`.
- A store that has never been changed takes any other manifest with no clicks, and its next change
  makes it that store.

## Other limits

- An `ingest` that waits for input holds up every other change, so splitting one log between two
  sources by `tee` can hang.
- A pipe whose writer dies between lines stores part of a batch under its number.
- An option that's given twice takes its last value.
- Late clicks aren't kept, so `check` can only confirm that the sources' counts of them add up to
  the store's.
- Ten million clicks from a million visitors took 12 seconds and 50 MB of memory to ingest. One
  visitor's visits and raw clicks have to fit in memory, at about 140 bytes a click, and `check`
  also holds all the open visits.
- Each run repeats all the open visits of its visitors, so a visitor who has millions makes `ingest`
  slow.
- A visit that never ends makes ingesting slow, and a visitor's name of a megabyte slows the whole
  store.
- A silent source costs space and time. With ten million clicks over 90 days and a limit of two
  hours, the store took 344 MB of disk in place of 275 MB, and `check` took 285 MB of memory in
  place of 13 MB. That source's own ten million then took 25 seconds in place of 5. That time grows
  with the square of the backlog, and a larger `--run-size` shortens it.

## Stores from earlier builds

A store that an earlier build wrote still opens and goes on, but an earlier build may not be able to
use a store that this one has created or changed. Depending on its age, such a store differs in
these ways:
- **It has the one source `default`,** which keeps its clock, its counts and its last batch.
- **Its ties went by spelling alone,** so `direct` could beat a named campaign. The next `compact`,
  or `ingest` of a new batch, first corrects the open visits through the feed, which takes about as
  long as a compaction. Final visits keep their credit.
- **Its sealed files have no `sealed-` in their names.** A file such as `000012.clicks` is only the
  store's if it's the very file that the manifest lists, and then it's removed once it has been
  replaced. So what a crash of an earlier build left behind stays, for you to remove.
- **Its files aren't tied to its manifest by digests,** so they're read without the check that
  refuses another store's file.
- **It has no mark, and never gets one,** so all such stores count as copies of one another, and one
  with no clicks takes any other manifest with no clicks. **The manifest of such a store that has no
  clicks passes `check` in another such store, and the next change erases that store,** since it
  looks just like a crash during a first batch. Otherwise, marked and unmarked stores refuse each
  other's manifests.
