# Reviews

Bugs 1 to 4 below have since been fixed, and so has the damage from copies by hard links. The owner
wants no change on the other questions.

## 2027-01-07, of commit a46ac97

Two bugs, both of which lose data. I found none in the grouping, the feed or `set-lateness`. The
examples use this:

```sh
click() { echo "{\"visitor\":\"$1\",\"time\":\"2026-01-01T09:00:00Z\"}"; }
```

### Bug 1: a running change wrecks the store that takes its folder's place

```sh
visits init old; visits init new; click ann | visits ingest new; ln -s old current
(sleep 2; click bo) | visits ingest current &
sleep 1; ln -sfn new current; wait
visits list new
```

**Right:** Ann's visit is listed. Bo's batch is stored whole in one of the stores, or it's refused
and nothing changes (rule 6).

**Seen:** `ingest` exits 3 with `"current/sealed-000001.clicks": it already exists`, and **deletes
every sealed file of `new`**. `list` then exits 3.

It needs no link. Restoring a whole folder, as README.md advises, is enough if an `ingest` is still
reading its input:

```sh
visits init shop; click ann | visits ingest shop; cp -r shop backup
(sleep 2; click bo) | visits ingest shop &
sleep 1; mv shop shop.old; cp -r backup shop; wait
visits check shop
```

Here `ingest` prints `"accepted":1` and exits 0. From then on `check`, `feed`, `ingest` and
`compact` say `"shop/feed" is damaged`.

It can also be silent. Leave out `click bo`, so that the slow batch is empty, and run
`click cy | visits ingest shop` before the `wait`. Both commands exit 0 and `check` passes, but Cy's
accepted click is gone.

### Bug 2: a store's first `ingest` erases an input named `feed`, and reports success

```sh
visits init shop; click ann > shop/feed
visits ingest shop shop/feed --batch 1
```

**Right:** it's refused and the file is kept, as it is for an input with a sealed file's name.
README.md does reserve the name, so this is a small bug. But it allows logs in that folder, and
`init` leaves the name free.

**Seen:** it prints `"accepted":0,"late":0` and exits 0. The file is now empty, the click is neither
in a visit nor counted as late (rule 4), and batch 1 is recorded as stored.

### For the owner to decide

I saw each of these. README.md or NOTES.md names all but the last two.

- **Should a shorter limit ask first, or have a dry run?** A slip can't be undone. With Ann's click
  at 09:00 and the clock at 12:00, run `set-lateness shop 48m`, and at once `48h`. Of her clicks at
  09:20 and 09:40, the first is then late, and the second begins another visit. So one visit counts
  as two. This is what the open question in NOTES.md costs.
- **May one source decide another's late clicks?** After the limit went from 1h to 48h, the same
  click of `web`'s was accepted if `app`'s clock had been at 09:00, and late if at 12:00.
- **Should one wrong date in the past move a clock?** Without `--as-of`, a line dated October in a
  replay of January's log made the rest of it late, with exit 0. No command puts the clock back.
- **Should an old manifest be noticed?** With the manifest of one batch ago put back, `check`
  passes. The next `ingest` deletes the later batch, and gives its feed number to another visit.
- **Should the first builds' files be given digests?** With another such store's run copied in,
  `list` prints that store's visit. `check` does notice.
- **Is a silent source's catching up fast enough?** Ten million clicks took 26 s, and twenty
  million took 83 s. Ten million with no backlog take 6 s.
- **Is an upgrade with no way back all right?** The previous build calls this one's manifest
  damaged.
- **Should README.md warn of a pipe whose writer dies?** If that's between lines, part of the batch
  is stored under its number. The whole one is then told to use a higher number, and doing so
  stores the first part twice.
- **Should README.md warn against copies by hard links?** After `cp -al shop trial` and another
  batch in `shop`, `set-lateness trial 48h` cuts short the feed that they share. `shop` is then
  damaged, and takes no more changes.

### What else I tried, and found right

- 1,003 random histories of 70 commands on the built program, against a model of my own after each
  command. They had changes of limit, sources that came and went, retries, ties, future clicks,
  gaps of zero and a microsecond, and odd or 17 KB names.
- Limits from zero to the largest (320255973h), and malformed ones, beside `init`.
- Changes of limit in stores that three earlier builds wrote.
- Two senders, changes of limit and `check` all at once, with 403 kills. No click was lost or
  stored twice.
- 300 files with a bit flipped or their end cut off. Each command was right or exited 3.
- Odd JSON, a 50 MB line, years 0 and 9999, a store behind a link or inside another, and the
  program's output piped into it.
- Twenty million clicks across a change of limit, and one visitor with six million visits. No
  command took over 12 s.

## 2027-01-08, of commit 9c2c5a9

A second review of the same code, which looked where the first didn't. Its two bugs are still open.
Here are two more, of which one loses data. I too found none in the grouping or the feed.

### Bug 3: another store's manifest passes `check`, and the next change erases the store

```sh
visits init shop; visits generate | visits ingest shop
visits init fresh; cp fresh/manifest shop/
visits check shop; visits compact shop; ls -l shop
```

Someone might do this to replace a lost or damaged manifest, since `init` refuses that folder.

**Right:** both commands exit 3, and no file changes. By rule 7 a sound file in the wrong place is
damaged, and README.md says that "a file from another store or backup is reported as damaged". Its
one exception is an old manifest, which undoes the later changes. This manifest was never `shop`'s,
though the first review's question about old ones is closely related.

**Seen:** `check` prints `"accepted":0` and exits 0, and `list`, `campaigns` and `feed` print
nothing. `compact` exits 0 with no warning, **deletes every sealed file and empties the feed**. All
978 accepted clicks are gone, including 160 final visits.

### Bug 4: a store that's named with a trailing `/.` can be read, but not changed

```sh
visits init shop; visits stats shop/.; visits compact shop/.
```

**Right:** it compacts, as it does for `shop`, `shop/`, `shop/./`, or `.` inside that folder. A
script gets such a path by joining a folder to a setting of `.`. It's a small bug, and loses nothing.

**Seen:** `stats` works, but `compact` exits 3, the code for a damaged or unwritable file, with
`"(an invalid path, such as one with a name that's empty, . or .., or contains a slash)": the path
or the operation is invalid`. So do `init`, `ingest`, `set-lateness`, `add-source` and
`retire-source`.

### For the owner to decide

I saw each of these. README.md and NOTES.md warn of none of them.

- **Should an `ingest` that's waiting for input hold up every other change?** One stalled sender
  kept another waiting for all 330 s of its stall. And splitting one log between two sources hangs,
  with nothing stored and one line about the lock. I stopped this after 150 s, with a log of 20,000
  clicks:
  ```sh
  tee >(grep email | visits ingest both --source web) < log |
    grep -v email | visits ingest both --source app
  ```
- **Should README.md say how to take a backup?** It only says how to restore one. I ran `cp -r` 46
  times while batches came in. It reported an error 11 times, and 4 more copies were damaged though
  it exited 0. `check` on the copy does notice.
- **Is a visit that never ends fast enough?** A bot, or a shared name such as `anonymous`, may never
  pause for the gap, and the time to ingest then grows with the square of its clicks. Ten million
  clicks over 90 days took 3 s with no such visitor, 7 s if a fifth were its, and 17 s if all were.
  Twenty million of its clicks took 57 s and 2.7 GB.
- **Should a visitor's name have a longest length?** One junk click can slow the whole store. With
  three million clicks stored, I added one whose visitor was ten million `z`s. `campaigns` and
  `compact` then took 145 s each, in place of under a second, until that `compact` had ended. A
  name of 1 MB made it 13 s, and one of 8 KB made no difference. I don't count it as a bug, since
  no honest name is that long.
- **Should an option that's given twice be refused?** `init shop --sources web --sources app` exits
  0, and makes a store with only `app`.
- **May a store's files be links to another disk?** With `feed` or a sealed file moved out and
  linked back, `ingest` and `check` exit 3, and advise editing package.stet. Nothing is lost.

### What else I tried, and found right

- Input from a named pipe, `<(…)`, `/dev/stdin`, a non-blocking pipe, a partly read file, and a log
  that's renamed as it's read. A log that's truncated, a reset socket, a terminal that hangs up, a
  closed input and six fatal signals each stored nothing.
- Closed, full and non-blocking output, and a limit on file size that's hit during a batch.
- Kills that left an unfinished manifest. The next change cleared it, in a copy of the folder too.
- Odd paths to the store, names that aren't UTF-8, and dangling links, a pipe and near misses of the
  store's own names in its folder.
- Half a surrogate pair, repeated names and deep nesting in ignored fields. Leap seconds, offsets
  that cross years 0 and 9999, and the largest gap together with the largest limit.
- Ten thousand sources, batch numbers past 2^53, and the extremes of `generate`.
- A million clicks as 5,000 batches and as one, which gave the same visits.
