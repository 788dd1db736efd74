// A user's files in the store's folder are kept, and the store's own aren't taken as input.
import file_details
import io
import zone
import server/scenarios { run_command, write_file }
import /src/main { failure, output_of, with_machine }
import ./helpers/files { files_on_disk, names_in_store, on_machine, point_link }
import ./helpers/old_stores { store_without_digests, write_store }
import ./helpers/stores {
  StoreCommand, check_refused, clicks, ingest_clicks, make_store, values, with_store,
}

const own_name = "the input is named like one of the store's files; move it out"

table DateStyle | pattern: Str {
  day           | "%Y%m%d"
  short_day     | "%y%m%d"
  day_first     | "%d%m%y"
  dashed_day    | "%Y-%m-%d"
  month         | "%Y%m"
  month_first   | "%m%Y"
}

type Day = Int where 0 <= it < 36_525  // from 2000-01-01
type Ending = clicks | visits | final | jsonl
data DatedFile { day: Day, style: DateStyle, ending: Ending }

fn DatedFile.path(self) -> Text {
  date = Moment.from_seconds(946_684_800) + 24h * @day
  "s/{zone.format(@style.pattern, date)}.{@ending.name}"
}

type Uses = List<StoreCommand> where it.size <= 6
type Beginning = new_store | old_store | no_store

type Route = plain | roundabout | link | linked_folder | hard_link

// Returns a path that leads to this file of the store's.
fn path_to(name: Str, route: Route) -> Text {
  match route {
    :plain => return "s/{name}"
    :roundabout => return "/here/s/../s//{name}"
    :link => point_link("other", "s/{name}")
    :linked_folder => point_link("other", "s")
    :hard_link => on_machine(() => {
      io.remove("other")
      file_details.make_hard_link("s/{name}", "other")
    })
  }

  if route is :linked_folder { "other/{name}" } else { "other" }
}

test "logs and a report that are named by their dates stay in the store's folder" with scenarios {
  files: List<(Text, Text)> = [
    ("s/20260101.clicks", clicks("ann 09:00")),
    ("s/20260102.clicks", clicks("bo 09:00")),
    ("s/202601.final", "a report"),
  ]

  with_store(() => {
    for (path, contents) in files { write_file(path, contents) }
    expect values(ingest_clicks("ann 09:00")) == ["1 0 0 1"]
    for (path, contents) in files { expect scenarios.read_file(path) == contents }
  })
}

test "a folder that only has a day's clicks is no store" with scenarios {
  with_machine(() => {
    write_file("logs/20260101.clicks", clicks("ann 09:00 search"))
    expect run_command("list logs") == failure(1, "no store is there; init creates one")
  })
}

test "ingest doesn't delete a day's clicks that are in the store's folder" with scenarios {
  with_store(() => {
    write_file("s/20260101.clicks", clicks("ann 09:00"))
    outcome = run_command("ingest s s/20260101.clicks")
    expect scenarios.read_file("s/20260101.clicks") == clicks("ann 09:00")
    expect (outcome.exit_code, values(outcome.stdout)) == (0, ["1 0 0 1"])
  })
}

test "another program's unfinished save doesn't stop init, and isn't the store's" with scenarios {
  path = each("s/.notes.0123456789abcdef.saving~", "s/.partial-tree-of-site")
  with_machine(() => {
    write_file(path, clicks("ann 09:00"))
    _ = output_of("init s")
    expect values(output_of("ingest s {path}")) == ["1 0 0 1"]
    expect scenarios.read_file(path) == clicks("ann 09:00")
  })
}

test "a file that's named by a date is kept, and makes no difference to any command" (
  input: DatedFile,
  others: List<DatedFile>,
  beginning: Beginning,
  commands: Uses,
) with scenarios {
  log = clicks("ann 10:10, bo 12:00")
  paths = others.map(file => file.path()) + [input.path()]
  with_machine(() => {
    // The folder `t` has none of those files.
    for folder in ["s", "t"] {
      match beginning {
        :new_store => make_store(folder)
        :old_store => write_store(folder, store_without_digests)
        :no_store => {}
      }
    }

    write_file("bad", log + "not json")
    write_file("t/log", log)
    for path in paths { write_file(path, log) }
    for command in commands {
      expect run_command(command.on("s", input.path())) == run_command(command.on("t", "t/log"))
      for path in paths { expect scenarios.read_file(path) == log }
    }
  })
}

test "the input is kept, and is stored unless it has the place of a sealed file" with scenarios {
  (folder, is_inside) = each(("s", true), ("./s/../s", true), (".", false))
  stem =
    each("sealed-000001", "sealed-1", "sealed--00001", "000001", "-00001", "20260101", "monday")
  extension = each("clicks", "final", "x")
  path = "{folder}/{stem}.{extension}"
  is_refused = is_inside and stem == "sealed-000001" and extension != "x"
  with_store(() => {
    write_file(path, clicks("ann 09:00"))
    outcome = run_command("ingest s {path}")
    expect scenarios.read_file(path) == clicks("ann 09:00")
    expect outcome.exit_code == if is_refused { 1 } else { 0 }
    expect output_of("list s").is_empty() == is_refused
    if is_refused { expect outcome == failure(1, own_name) }
  })
}

test "a new store's first ingest keeps an input that's named feed" with scenarios {
  with_store(() => {
    write_file("s/feed", clicks("ann 09:00"))
    check_refused("ingest s s/feed --batch 1", "", own_name)
    check_refused("ingest s ./s/manifest", "", own_name)

    on_machine(() => io.rename("s/feed", "log"))
    expect values(output_of("ingest s log --batch 1")) == ["1 0 0 1"]
  })
}

test "no file that a store has written is taken as input, by any path" with scenarios {
  (route, is_old) = (each(Route.all), each(false, true))
  with_store(() => {
    if is_old { write_store("s", store_without_digests) }
    simulate(only: [:crash], () => _ = run_command("ingest s", input: clicks("ann 14:00")))
    for name in names_in_store() {
      (path, files) = (path_to(name, route), files_on_disk())
      expect run_command("ingest s {path} --batch 1") == failure(1, own_name)
      expect files_on_disk() == files
    }
  })
}

test "the feed that a first ingest creates isn't taken as its input" with scenarios {
  route = each(Route.plain, :roundabout, :link, :linked_folder)
  with_store(() => check_refused("ingest s {path_to("feed", route)} --batch 1", "", own_name))
}
