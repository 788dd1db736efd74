// Adds a batch of lines to a store: all of them or none, and just once if the batch has a number.
import cli
import crc
import io
import json
import ./grouping { Click }
import ./lines
import ./manifest
import ./ownership
import ./sources { Batch, Source, WrongSource }
import ./store { Outcome, RunSize }

pub data Ingest {
  source: sources.Name = sources.default_name,  // whose batch it is
  batch: Size?,  // a rising number that makes the command safe to repeat
  as_of: Moment?,  // when the clicks were collected, if not just now
  run_size: RunSize = store.default_run_size,  // how many clicks to seal in each run
}

pub Ingest is cli.Cli

pub type WrongBatch =
  | bad_line(number: Int, reason: json.Error)
  | out_of_order(last: Int)
  | input_in_store

pub WrongBatch is Shown {
  fn text(self) -> LogLine {
    match self {
      :bad_line(number, reason) => "nothing was stored, because of line {number}: {reason}"
      :out_of_order(last) => "batch {last} is stored, so other clicks need a higher number"
      :input_in_store => "the input is named like one of the store's files; move it out"
    }
  }
}

pub fn ingest(folder: io.Folder, file: Path?, options: Ingest) -> Outcome {
  // The lines are added once, unless their number is that of the source's last batch.
  claim add_lines.calls.size <= 1
  claim if succeeds {
    add_lines returned _
      or (last store.Draft.source(_, options.source) returned sender
        and sender.last_batch is some(last)
        and options.batch == last.number)
  }

  // They're only added for an active source that hasn't had their number, and that then has.
  claim before add_lines(_, source, _, _) {
    source == options.source
      and last store.Draft.source(_, source) returned sender
      and sender.active
      and if options.batch is some(number) and sender.last_batch is some(last) {
        last.number < number
      }
  }

  claim before manifest.save(_, _) {
    if add_lines called {
      last store.Draft.record_batch(_, source, numbered) returned _
        and source == options.source
        and numbered?.number == options.batch
    }
  }

  // Part of a batch is never committed.
  claim before manifest.save(_, _) { add_lines never failed }

  // The input is looked at first, since a change may write over the store's files as it begins.
  refuse_input(file, input => ownership.owns(folder, input))
  store.change(folder, options.run_size, (edit draft) => {
    // A path that led nowhere then may lead to the feed now, which a store's first change creates.
    refuse_input(file, input => ownership.is_feed(folder, input))

    sender = draft.source(options.source)
    if is_retry(sender, file, options.batch) { return }
    if not sender.active { fail WrongSource.retired(options.source) }
    if options.batch is some(number) and sender.last_batch is some(last) and number <= last.number {
      fail WrongBatch.out_of_order(last.number)
    }

    checksum = add_lines(edit draft, options.source, file, options.as_of)
    draft.record_batch(options.source, options.batch.map(number => Batch { number, checksum }))
  })
}

fn refuse_input<E>(file: Path?, is_in_store: fn(Path) -> Bool fails E | WrongBatch) {
  if file is some(input) and is_in_store(input) { fail WrongBatch.input_in_store }
}

// Whether this number and these lines are the source's last batch, sent again by someone who never
// heard that it was stored.
fn is_retry(sender: Source, file: Path?, batch: Size?) -> Bool {
  (some(number), some(last)) = (batch, sender.last_batch) else return false

  // An active source is told of a bad line even if its number is too low. A retired one is only
  // told that it's retired.
  must_read = if sender.active { number <= last.number } else { number == last.number }
  if not must_read { return false }
  checksum = read_clicks(file, (_, _) => {}) catch WrongBatch(wrong) {
    if sender.active { fail wrong }
    return false
  }

  last == Batch { number, checksum }
}

// Adds each line's click to the draft, and returns a checksum of the lines.
fn add_lines(edit draft: store.Draft, source: Str, file: Path?, as_of: Moment?) -> u64 {
  // Each click that's read is added as it is, and is counted once. A bad line isn't skipped.
  claim before store.Draft.add_click(_, sender, visitor, click, _) {
    sender == source
      and last lines.parse_click returned (named, parsed)
      and named == visitor
      and parsed == click
  }

  claim if succeeds {
    draft.received() == (old draft).received() + lines.parse_click.calls.size
  }

  claim if succeeds {
    lines.parse_click never failed and store.Draft.add_click never failed
  }

  claim draft.follows_with_any_limit(old draft)

  read_clicks(file, (visitor, click) => {
    invariant draft.follows_with_any_limit(old draft)

    now = Clock.now()
    draft.add_click(source, visitor, click, min(as_of else now, now))
  })
}

// Calls `f` with each click and its visitor, and returns a checksum of their lines.
fn read_clicks<E>(file: Path?, f: fn(Str, Click) fails E | io.Error | WrongBatch) -> u64 {
  var line_number = 0, checksum: u64 = 0
  io.reader_or_stdin(file).each_line(line => {
    line_number += 1
    if line.trim().is_empty() { return }
    (visitor, click) = lines.parse_click(line) catch e { fail WrongBatch.bad_line(line_number, e) }
    checksum = crc.crc64(checksum, line)
    f(visitor, click)
  })

  checksum
}
