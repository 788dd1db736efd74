# Visits From Late Clicks

`visits` is a store that groups click events into visits. A visit is a string of one visitor's
clicks with no pause longer than the *gap*, credited to the campaign that began it. When a late
click extends a visit or joins two, the store's feed retracts the old visits and adds the new one.
Once no acceptable click could touch a visit, it's finalized and its raw clicks are dropped.

If several clicks share a visit's first instant, any named campaign beats `direct`, and among named
ones the one that sorts first wins. Earlier builds went by spelling alone. In a store that they
wrote, the next `compact`, or `ingest` of a new batch, first corrects the open visits through the
feed, which takes about as long as a compaction. Final visits keep their credit.

## Try it

Build it with `stet build -o tmp/visits`, and go to the folder tmp/. Then:

```console
$ ./visits init shop --gap 30m --lateness 2h
$ ./visits ingest shop <<END
{"visitor":"ann","time":"2026-01-01T09:00:00Z","campaign":"email"}
{"visitor":"ann","time":"2026-01-01T09:50:00Z","campaign":"search"}
END
{"accepted":2,"late":0,"finalized":0,"feed_entries":2}
$ ./visits ingest shop <<END
{"visitor":"ann","time":"2026-01-01T09:25:00Z"}
{"visitor":"bo","time":"2026-01-01T06:00:00Z"}
END
{"accepted":1,"late":1,"finalized":0,"feed_entries":3}
$ ./visits compact shop --advance-to 2026-01-01T13:00:00Z
{"accepted":0,"late":0,"finalized":1,"feed_entries":1}
$ ./visits feed shop --after 2
{"entry":3,"action":"retract","visitor":"ann","start":"2026-01-01T09:00:00.000Z","end":"2026-01-01T09:00:00.000Z","clicks":1,"campaign":"email"}
{"entry":4,"action":"retract","visitor":"ann","start":"2026-01-01T09:50:00.000Z","end":"2026-01-01T09:50:00.000Z","clicks":1,"campaign":"search"}
{"entry":5,"action":"add","visitor":"ann","start":"2026-01-01T09:00:00.000Z","end":"2026-01-01T09:50:00.000Z","clicks":3,"campaign":"email"}
{"entry":6,"action":"finalize","visitor":"ann","start":"2026-01-01T09:00:00.000Z","end":"2026-01-01T09:50:00.000Z","clicks":3,"campaign":"email"}
```

For more to look at, make up some clicks:

```sh
./visits init big
./visits generate --clicks 1000000 --visitors 100000 | ./visits ingest big
./visits campaigns big
./visits check big
```

## Commands

| Command | What it does |
|-|-|
| `init STORE [--gap 30m] [--lateness 24h]` | Creates a store in an empty folder. Its limits can't be changed later |
| `ingest STORE [FILE] [--batch N] [--as-of TIME] [--run-size N]` | Adds a batch of clicks, one JSON object to a line. It stores all of them or none, when the input ends |
| `compact STORE [--advance-to TIME]` | Finalizes every visit that can be. `ingest` also does that from time to time |
| `feed STORE [--after N]` | Prints the feed, or what has come since entry N |
| `list STORE [VISITOR]` | Prints the visits, and whether each is final |
| `clicks STORE VISITOR` | Prints the raw clicks of a visitor's open visits |
| `campaigns STORE` | Adds up the visits that each campaign began |
| `stats STORE` | Prints the limits, the clock and the counts, including the clicks that came too late |
| `check STORE` | Reads everything, and compares the feed, the visits and the raw clicks |
| `generate` | Prints made-up clicks, some of them late. `--help` lists its options |

The exit code is 1 if the request is refused, 2 for a wrong command line, and 3 if a file is damaged
or can't be read or written. It's 101 if the output can't be written, or 141 if that's a closed
pipe. `ingest` and `compact` have already committed by then.

**The store's clock** is the time of the newest accepted click, or a later one from `--advance-to`.
A click that's more than the lateness limit behind it is counted and dropped. A click that's dated
after the real time, or after `--as-of`, doesn't move the clock. So pass `--as-of` when you replay
old clicks that may have wrong dates.

**To retry safely,** give each batch a higher `--batch` number than the last. An `ingest` that's
killed or that fails may already have committed, and sending the same lines with the same number
again stores them just once.

## How it's stored

| File | What it holds |
|-|-|
| `sealed-N.clicks`, `sealed-N.visits` | A sealed run: raw clicks sorted by visitor and time, and those visitors' open visits. A late click's neighbors are looked up in the newest run that has its visitor |
| `sealed-N.final` | A sealed archive of final visits |
| `feed` | The additions, retractions and finalizations. It only grows |
| `manifest` | Which sealed files count, where the feed ends, the clock and the counts. Replacing it commits a change |
| `.manifest.X.saving~` | A manifest that's being saved |

**Those are all the names that the store keeps for itself,** where N is six or more digits, and X is
sixteen hexadecimal ones. A change clears away the unused ones, so `ingest` refuses a FILE there
that has a sealed file's name. Any other file in the folder is yours, such as `20260101.clicks` or
`202601.final`, and no command removes or alters it.

The one exception is for earlier builds, which left out `sealed-`, so a name such as `000012.clicks`
can't settle whose a file is. **It's only the store's if it's the very file that the manifest
lists,** and then it's removed once it has been replaced. So what a crash of an earlier build left
behind stays, for you to remove.

Commands that change a store take turns, and readers never wait.

Every block has a checksum, and is tied to the manifest by a chain of digests, so a file from
another store or backup is reported as damaged. An old manifest whose files are all still there
isn't, and undoes the later changes. So **restore a whole folder,** and have the feed's readers
start again. The first builds wrote no digests. What they wrote is still read, without that check,
but no earlier build can read a store that this one has changed.

Ten million clicks from a million visitors took 12 seconds and 50 MB of memory to ingest. A
visitor's visits and raw clicks have to fit in memory, at about 140 bytes a click, and `check` also
holds all the open visits. Each run repeats all the open visits of its visitors, so a visitor who
has millions makes `ingest` slow.

## What's proved and what's tested

**Proved,** for one visitor's clicks and visits in memory:
- In whatever order and batches the clicks come, the visits are exactly those that sorting them all
  gives. That still holds once final visits have been set aside and their clicks dropped.
- A visit that has a named campaign's click only goes to `direct` if a direct click in it is
  strictly earlier.
- Every click is in just one visit, and the visits' counts add up to the number of clicks.
- The corrections retract just the visits that are gone and add just the new ones, so applying them
  to the old visits gives the new ones.
- No click that's accepted, then or later, touches a visit that's judged final, and any other visit
  could still be touched.
- Compacting drops the clicks of final visits, and no others.

**Proved,** for the commands:
- No click or option moves the store's clock past the machine's, and no change puts it back or
  alters the limits. While it isn't ahead of the real time, a click that's within the lateness limit
  of the real time is accepted.
- `ingest` only skips a batch that has the number of the one that was stored last. In any other,
  each click that it parses is counted once, as accepted or as late, and an accepted one is held for
  its own visitor. A line that doesn't parse stops the batch from being committed.
- When a run is sealed, each visitor's held clicks are added once to the open visits that were
  looked up for them. If those were right, the run is given the right visits, and the feed is given
  just the retractions and then the additions.
- Visits are only finalized once the held clicks have been sealed. If the visits and clicks that
  were read for a visitor agree, just the final visits go to the feed and the archive, and the new
  run is given all the rest. That run replaces the old ones, and the archive joins the others.
- An older store's credits are corrected before any click is added to its visits, or any is
  finalized. Each visitor's visits become those that their raw clicks make, and the feed is given
  just the retractions and then the additions. The archives stay. That only credits change is
  checked for each visitor as it runs.
- The feed puts the entries that it's given in its pages, in order. It's opened at its committed
  end, and nothing before that is cut off or written over.
- A change takes an exclusive lock before it reads the manifest, saves the manifest at most once,
  and only succeeds if it has. The feed and the folder are synced before that, and a file is synced
  as it's sealed. A manifest that's read isn't used until its folder has been synced.
- A change never removes a sealed file that the latest manifest it read or saved still names. Apart
  from an unfinished manifest, it only removes a file whose name begins with `sealed-`, or one that
  it has just matched to a seal. That the match is right, and the seal the manifest's, is only
  tested.
- A block is only returned if the file has it at that place, framed just as it would be written and
  with the digest that was asked for. That the right digest is asked for, and that it and the
  checksum catch damage, is only tested.

**Where the proofs stop.** They cover each of those steps, and don't follow data through the disk.
So it's only tested that a file reads back as it was written, that a lookup or a scan finds the
right rows, and that merging files loses nothing. The same goes for the whole path from the clicks
to what a reader of the feed sees, and for the totals in `stats`. The order of the syncs is proved,
but that it's enough, that the lock is the store's and is held to the end, and that only sealed
files are removed are tested. So is the deadline by which `ingest` finalizes a visit, though its
arithmetic is proved. The machine's clock is believed.

**Only tested,** in these ways:
- Generated histories, with ties and clicks from the future, are compared after each step with a
  model that sorts every accepted click. So are a million clicks that are sent to the built program
  while it's being killed.
- A kill, a power cut and a failing disk are tried at each file operation. A change has to be whole
  or absent, and a power cut mustn't take back what a reader has seen.
- Commands are run at once, including two `init`s, and a batch beside its own retry.
- Files are altered, cut short, removed and mixed with another store's. A command then has to print
  the right answer or name the file, and `check` has to fail. `check` also has to notice wrong
  counts and visits. Under a manifest that doesn't fit the files, a change has to leave them alone.
- Files that are named by generated dates are put in a new store, an old one and a bare folder. They
  have to stay as they were, and change no command's answer.
- Stores with the old rule for ties, both generated and written by an earlier build, have to pass
  `check`, and be corrected just once, even by an empty batch, and not by a retry.
- The JSON and the command line have examples.

**Checked at run time:** each block's checksum and digest as it's read, the order of visitors and
clicks as they're sealed, and that an older store's visits fit its raw clicks before they're
corrected. Nothing can confirm the count of late clicks, since they aren't kept.
