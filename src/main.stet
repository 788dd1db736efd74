import cli
import io
import ./blocks { Damaged }
import ./grouping { Gap }
import ./lateness { Lateness, Timing }
import ./lines
import ./manifest { WrongFolder }

// Groups clicks into visits, and corrects the visits when clicks come late.
type Command =
  | init(store: cli.File, Init)  // create a store in an empty folder
  | stats(store: cli.File)       // print the store's settings and counts

data Init {
  gap: Gap = 30m,            // the longest pause within a visit
  lateness: Lateness = 24h,  // how far behind the store's clock a click may be
}

Command is cli.Cli

const refused: u8 = 1
const file_failure: u8 = 3

fn run(command: Command) {
  match command {
    :init(store, limits) => manifest.create(store.path(), Timing(limits.gap, limits.lateness))
    :stats(store) => Console.print(lines.stats(manifest.load(store.path())))
  }
}

fn main() -> u8 {
  command = cli.read<Command>("visits") catch e { return cli.report(e) }
  run(command) catch e {
    return match e {
      WrongFolder(:no_store) => io.report(refused, "visits: no store is there; init creates one")
      WrongFolder(:not_empty) => io.report(refused, "visits: a new store needs an empty folder")
      Damaged(damage) => io.report(file_failure, "visits: {damage}")
      io.Error(failure) => io.report(file_failure, "visits: {failure}")
    }
  }

  0
}
