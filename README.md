# Visits From Late Clicks

`visits` is a store that groups click events into visits. A visit is a string of one visitor's
clicks with no pause longer than the *gap*, credited to the campaign that began it. When a late
click extends a visit or joins two, the store's feed retracts the old visits and adds the new one.
Once no acceptable click could touch a visit, it's finalized and its raw clicks are dropped.

## Try it

Build it with `stet build -o tmp/visits`, and go to the folder tmp/. Then:

```console
$ ./visits init shop --gap 30m --lateness 2h
$ ./visits ingest shop <<END
{"visitor":"ann","time":"2026-01-01T09:00:00Z","campaign":"email"}
{"visitor":"ann","time":"2026-01-01T09:50:00Z","campaign":"search"}
END
{"accepted":2,"late":0,"finalized":0,"feed_entries":2}
$ ./visits ingest shop <<END
{"visitor":"ann","time":"2026-01-01T09:25:00Z"}
{"visitor":"bo","time":"2026-01-01T06:00:00Z"}
END
{"accepted":1,"late":1,"finalized":0,"feed_entries":3}
$ ./visits compact shop --advance-to 2026-01-01T13:00:00Z
{"accepted":0,"late":0,"finalized":1,"feed_entries":1}
$ ./visits feed shop --after 2
{"entry":3,"action":"retract","visitor":"ann","start":"2026-01-01T09:00:00.000Z","end":"2026-01-01T09:00:00.000Z","clicks":1,"campaign":"email"}
{"entry":4,"action":"retract","visitor":"ann","start":"2026-01-01T09:50:00.000Z","end":"2026-01-01T09:50:00.000Z","clicks":1,"campaign":"search"}
{"entry":5,"action":"add","visitor":"ann","start":"2026-01-01T09:00:00.000Z","end":"2026-01-01T09:50:00.000Z","clicks":3,"campaign":"email"}
{"entry":6,"action":"finalize","visitor":"ann","start":"2026-01-01T09:00:00.000Z","end":"2026-01-01T09:50:00.000Z","clicks":3,"campaign":"email"}
```

For more to look at, make up some clicks:

```sh
./visits init big
./visits generate --clicks 1000000 --visitors 100000 | ./visits ingest big
./visits campaigns big
./visits check big
```

## Commands

| Command | What it does |
|-|-|
| `init STORE [--gap 30m] [--lateness 24h]` | Creates a store in an empty folder. Its limits can't be changed later |
| `ingest STORE [FILE] [--batch N] [--as-of TIME] [--run-size N]` | Adds a batch of clicks, one JSON object to a line. It stores all of them or none, when the input ends |
| `compact STORE [--advance-to TIME]` | Finalizes every visit that can be. `ingest` also does that from time to time |
| `feed STORE [--after N]` | Prints the feed, or what has come since entry N |
| `list STORE [VISITOR]` | Prints the visits, and whether each is final |
| `clicks STORE VISITOR` | Prints the raw clicks of a visitor's open visits |
| `campaigns STORE` | Adds up the visits that each campaign began |
| `stats STORE` | Prints the limits, the clock and the counts, including the clicks that came too late |
| `check STORE` | Reads everything, and compares the feed, the visits and the raw clicks |
| `generate` | Prints made-up clicks, some of them late. `--help` lists its options |

The exit code is 1 if the request is refused, 2 for a wrong command line, and 3 if a file is damaged
or can't be read or written.

**The store's clock** is the time of the newest accepted click, or a later one from `--advance-to`.
A click that's more than the lateness limit behind it is counted and dropped. A click that's dated
after the real time, or after `--as-of`, doesn't move the clock. So pass `--as-of` when you replay
old clicks that may have wrong dates.

**To retry safely,** give each batch a higher `--batch` number than the last. An `ingest` that's
killed or that fails may already have committed, and sending the same lines with the same number
again stores them just once.

## How it's stored

| File | What it holds |
|-|-|
| `N.clicks`, `N.visits` | A sealed run: raw clicks sorted by visitor and time, and those visitors' open visits. A late click's neighbors are looked up in the newest run that has its visitor |
| `N.final` | A sealed archive of final visits |
| `feed` | The additions, retractions and finalizations. It only grows |
| `manifest` | Which sealed files count, where the feed ends, the clock and the counts. Replacing it commits a change |

Every block has a checksum. Commands that change a store take turns, and readers never wait.

Ten million clicks from a million visitors took 12 seconds and 50 MB of memory to ingest. A
visitor's visits and raw clicks have to fit in memory, at about 140 bytes a click, and `check` also
holds all the open visits.

## What's proved and what's tested

**Proved,** for one visitor's clicks and visits in memory:
- In whatever order and batches the clicks come, the visits are exactly those that sorting them all
  gives. That still holds once final visits have been set aside and their clicks dropped.
- The corrections retract just the visits that are gone and add just the new ones, so applying them
  to the old visits gives the new ones.
- No click that's accepted, then or later, touches a visit that's judged final, and any other visit
  could still be touched. The clock never goes back.
- Compacting drops the clicks of final visits, and no others.
- While the store's clock isn't ahead of the real time, no click can put it ahead, and a click
  that's within the lateness limit of the real time is accepted.

**Only tested:** that the engine passes those functions the right clicks and visits, and writes
their answers to the files and the feed. Generated histories are compared with a model that sorts
every accepted click, and so are a million clicks that are sent to the built program while it's
being killed. Also only tested are the counts, the JSON, commands that run at once, damaged files,
and that a change is whole or absent after a kill, a power cut or a failing disk.

**Checked at run time:** each block's checksum as it's read, and the order of visitors and clicks
as they're sealed.
