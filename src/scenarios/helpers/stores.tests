// Makes stores, gives them clicks and commands, and reads what they hold.
import server/scenarios { check_concurrent, run_command, write_file }
import /src/main { failure, output_of, with_machine }

// Turns "ann 09:00 email, bo 09:05" into lines of JSON, for clicks on 2026-01-01.
pub fn clicks(list: Str) -> Text {
  var text = ""
  for item in list.split(',') {
    words = item.words().list()
    campaign = if words.get(2) is some(name) { `,"campaign":"` + name + `"` } else { "" }
    text += `{"visitor":"` + words[0] + `","time":"2026-01-01T` + words[1] + `:00Z"`
    text += "{campaign}}\n"
  }

  text
}

// Drops the punctuation, the fields' names and the date from lines of JSON.
pub fn values(output: Str) -> List<Text> {
  output.lines().map(line => {
    short = line.replace("2026-01-01T", "").replace(":00.000Z", "").replace(`"`, "")
    short[1..short.size - 1].split(',').map(member => member.cut(':').1 else "").join(" ")
  })
}

// Commands that a test can draw, and run on any folder. For `bad_batch`, it writes the file "bad".
pub table StoreCommand | arguments: Str {
  init                 | "init STORE"
  ingest               | "ingest STORE FILE"
  small_runs           | "ingest STORE FILE --run-size 1"
  numbered_batch       | "ingest STORE FILE --batch 1"
  empty_batch          | "ingest STORE --batch 1"
  bad_batch            | "ingest STORE bad --run-size 1"
  compact              | "compact STORE --advance-to 2026-01-01T13:00:00Z"
  set_lateness         | "set-lateness STORE 48h"
  add_source           | "add-source STORE till"
  retire_source        | "retire-source STORE app"
  list                 | "list STORE"
  check                | "check STORE"
}

pub fn StoreCommand.on(self, folder: Str, file: Str = "sample") -> Text {
  @arguments.replace("STORE", folder).replace("FILE", file)
}

// One of each kind of change.
pub const changes: List<StoreCommand> = [
  :ingest,
  :empty_batch,
  :compact,
  :set_lateness,
  :add_source,
  :retire_source,
]

// What's done to a new store: more `options` for `init`, a list of clicks for each of its
// `batches`, and `then` one more command. Its gap is 30 minutes, and its lateness limit is two
// hours.
pub data Setup { options: Text = "", batches: List<Text> = [], then: StoreCommand? = none }

pub const two_sources = Setup { options: "--sources web,app" }

// This store takes each of the `changes`.
pub const changeable = Setup { options: "--sources default,app" }

// This one has an archive, and two runs of which the newer has a longer visit of Ann's.
pub const filled = Setup { batches: ["ann 06:00, ann 10:00, bo 10:00", "ann 10:10"] }

// Also writes the file "sample", which is a `StoreCommand`'s usual input.
pub fn make_store(folder: Str, setup: Setup = Setup {}) {
  write_file("sample", clicks("bo 12:00"))
  _ = output_of("init {folder} --lateness 2h {setup.options}")
  for batch in setup.batches { _ = output_of("ingest {folder}", clicks(batch)) }
  if setup.then is some(command) { _ = output_of(command.on(folder)) }
}

// Runs the scene on a machine that has the store "s".
pub fn with_store(setup: Setup = Setup {}, scene: fn()) {
  with_machine(() => {
    make_store("s", setup)
    scene()
  })
}

pub fn ingest_clicks(list: Str, options: Str = "") -> Text {
  output_of("ingest s {options}", clicks(list)).trim()
}

// Retiring app, or a later click from it, lets Ann's visit be finalized.
pub fn with_app_behind(scene: fn()) {
  with_store(two_sources, () => {
    _ = ingest_clicks("ann 09:00, bo 15:00", "--source web --batch 1")
    _ = ingest_clicks("ann 09:10", "--source app --batch 1")
    write_file("joining", clicks("ann 09:30"))
    write_file("later", clicks("bo 14:40"))
    scene()
  })
}

// The commands that show what a store holds.
pub fn reads_of(folder: Str) -> List<Text> {
  ["stats", "sources", "feed", "list", "check"].map(read => "{read} {folder}")
    + ["clicks {folder} ann"]
}

// Returns what they print. The store has to pass `check`.
pub fn state_of(folder: Str) -> List<Text> { reads_of(folder).map(read => output_of(read)) }

// The store has to pass `check`.
pub fn visitors_in(folder: Str) -> Text {
  _ = output_of("check {folder}")
  values(output_of("list {folder}")).map(visit => visit.cut(' ').0).join(" ")
}

// The command has to be refused, and to leave the store as it was.
pub fn check_refused(command: Str, input: Str, message: Str) {
  before = state_of("s")
  expect run_command(command, input: input) == failure(1, message)
  expect state_of("s") == before
}

// Runs each of the first commands at the same time as each of the second, on the store "s".
pub fn check_each_pair(firsts: [Text], seconds: [Text]) {
  check_concurrent(each(firsts), each(seconds), reads: reads_of("s"))
}

// Returns the commands of an ordinary day, once it has written their input.
pub fn everyday_commands() -> List<Text> {
  write_file("joining", clicks("ann 09:30"))
  write_file("later", clicks("bo 14:00"))
  [
    "ingest s joining",
    "ingest s later",
    "compact s --advance-to 2026-01-01T12:00:00Z",
    "list s",
    "feed s",
  ]
}
