# Reviews

## 2027-01-07, of commit a46ac97

Two bugs, both of which lose data. I found none in the grouping, the feed or `set-lateness`. The
examples use this:

```sh
click() { echo "{\"visitor\":\"$1\",\"time\":\"2026-01-01T09:00:00Z\"}"; }
```

### Bug 1: a running change wrecks the store that takes its folder's place

```sh
visits init old; visits init new; click ann | visits ingest new; ln -s old current
(sleep 2; click bo) | visits ingest current &
sleep 1; ln -sfn new current; wait
visits list new
```

**Right:** Ann's visit is listed. Bo's batch is stored whole in one of the stores, or it's refused
and nothing changes (rule 6).

**Seen:** `ingest` exits 3 with `"current/sealed-000001.clicks": it already exists`, and **deletes
every sealed file of `new`**. `list` then exits 3.

It needs no link. Restoring a whole folder, as README.md advises, is enough if an `ingest` is still
reading its input:

```sh
visits init shop; click ann | visits ingest shop; cp -r shop backup
(sleep 2; click bo) | visits ingest shop &
sleep 1; mv shop shop.old; cp -r backup shop; wait
visits check shop
```

Here `ingest` prints `"accepted":1` and exits 0. From then on `check`, `feed`, `ingest` and
`compact` say `"shop/feed" is damaged`.

It can also be silent. Leave out `click bo`, so that the slow batch is empty, and run
`click cy | visits ingest shop` before the `wait`. Both commands exit 0 and `check` passes, but Cy's
accepted click is gone.

### Bug 2: a store's first `ingest` erases an input named `feed`, and reports success

```sh
visits init shop; click ann > shop/feed
visits ingest shop shop/feed --batch 1
```

**Right:** it's refused and the file is kept, as it is for an input with a sealed file's name.
README.md does reserve the name, so this is a small bug. But it allows logs in that folder, and
`init` leaves the name free.

**Seen:** it prints `"accepted":0,"late":0` and exits 0. The file is now empty, the click is neither
in a visit nor counted as late (rule 4), and batch 1 is recorded as stored.

### For the owner to decide

I saw each of these. README.md or NOTES.md names all but the last two.

- **Should a shorter limit ask first, or have a dry run?** A slip can't be undone. With Ann's click
  at 09:00 and the clock at 12:00, run `set-lateness shop 48m`, and at once `48h`. Of her clicks at
  09:20 and 09:40, the first is then late, and the second begins another visit. So one visit counts
  as two. This is what the open question in NOTES.md costs.
- **May one source decide another's late clicks?** After the limit went from 1h to 48h, the same
  click of `web`'s was accepted if `app`'s clock had been at 09:00, and late if at 12:00.
- **Should one wrong date in the past move a clock?** Without `--as-of`, a line dated October in a
  replay of January's log made the rest of it late, with exit 0. No command puts the clock back.
- **Should an old manifest be noticed?** With the manifest of one batch ago put back, `check`
  passes. The next `ingest` deletes the later batch, and gives its feed number to another visit.
- **Should the first builds' files be given digests?** With another such store's run copied in,
  `list` prints that store's visit. `check` does notice.
- **Is a silent source's catching up fast enough?** Ten million clicks took 26 s, and twenty
  million took 83 s. Ten million with no backlog take 6 s.
- **Is an upgrade with no way back all right?** The previous build calls this one's manifest
  damaged.
- **Should README.md warn of a pipe whose writer dies?** If that's between lines, part of the batch
  is stored under its number. The whole one is then told to use a higher number, and doing so
  stores the first part twice.
- **Should README.md warn against copies by hard links?** After `cp -al shop trial` and another
  batch in `shop`, `set-lateness trial 48h` cuts short the feed that they share. `shop` is then
  damaged, and takes no more changes.

### What else I tried, and found right

- 1,003 random histories of 70 commands on the built program, against a model of my own after each
  command. They had changes of limit, sources that came and went, retries, ties, future clicks,
  gaps of zero and a microsecond, and odd or 17 KB names.
- Limits from zero to the largest (320255973h), and malformed ones, beside `init`.
- Changes of limit in stores that three earlier builds wrote.
- Two senders, changes of limit and `check` all at once, with 403 kills. No click was lost or
  stored twice.
- 300 files with a bit flipped or their end cut off. Each command was right or exited 3.
- Odd JSON, a 50 MB line, years 0 and 9999, a store behind a link or inside another, and the
  program's output piped into it.
- Twenty million clicks across a change of limit, and one visitor with six million visits. No
  command took over 12 s.
