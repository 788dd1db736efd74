// Each source's own clock and batch numbers, and adding and retiring sources.
import json
import tasks
import server/scenarios { check_all_or_nothing, run_command, write_file }
import /src/main { output_of, with_machine }
import ./helpers/stores {
  check_each_pair, check_refused, clicks, ingest_clicks, reads_of, state_of, two_sources, values,
  with_app_behind, with_store,
}

// Each of these succeeds in the store that `with_app_behind` makes.
const source_changes: List<Text> = [
  "ingest s later --source app --batch 3",
  "compact s --advance-to 2026-01-01T12:00:00Z --source app",
  "add-source s till",
  "retire-source s app",
]

test "sources leaves out a clock and a last batch until there is one" with scenarios {
  with_store(() => {
    expect output_of("sources s").trim()
      == `{"source":"default","active":true,"accepted":0,"late":0}`
    _ = ingest_clicks("ann 09:00, bo 06:00", "--batch 0")
    expect output_of("sources s").trim()
      == `{"source":"default","active":true,"clock":"2026-01-01T09:00:00.000Z",`
        + `"accepted":1,"late":1,"last_batch":0}`
  })
}

test "a bad name, a bad list or a --source with nothing to move is a wrong command line"
    with scenarios {
  command = each(
    "init t --sources=",
    "init t --sources web,",
    "init t --sources web,app,web",
    "init t --sources web,.app",
    "ingest s --source=",
    "ingest s --source web,app",
    "compact s --advance-to 2026-01-01T09:00:00Z --source _web",
    "compact s --source web",
    "add-source s shop/eu",
    "retire-source s web,app",
  )

  with_store(two_sources, () => {
    expect run_command(command).exit_code == 2
    expect run_command("stats t").exit_code == 1
  })
}

test "sources are told apart and sorted byte by byte" with scenarios {
  with_machine(() => {
    _ = output_of("init s --sources web,a_b,Web,a.b,9,a-b,10")
    expect values(output_of("sources s"))
      == ["10", "9", "Web", "a-b", "a.b", "a_b", "web"].map(name => "{name} true 0 0")
  })
}

test "a click is only late by its own source's clock" with scenarios {
  with_store(two_sources, () => {
    expect values(ingest_clicks("ann 09:00, bo 15:00, cy 12:59", "--source web")) == ["2 1 0 2"]
    expect not output_of("stats s").contains("clock")
    expect values(ingest_clicks("ann 09:25, cy 07:25, cy 07:24", "--source app")) == ["2 1 0 3"]
    expect values(output_of("list s ann")) == ["ann 09:00 09:25 2 direct false"]
    expect values(output_of("stats s")) == ["1800 7200 09:25 4 2 4 3 0 5 2 0"]

    // Ann's visit is finalized as the slower source passes it.
    expect values(
      ingest_clicks("dee 23:00, dee 13:00", "--source app --as-of 2026-01-01T14:00:00Z")
    ) == ["2 0 2 4"]
    expect values(output_of("sources s")) == ["app true 13:00 4 1", "web true 15:00 2 1"]
  })
}

test "each source has its own batch numbers" with scenarios {
  with_store(two_sources, () => {
    expect values(ingest_clicks("ann 09:00", "--source web --batch 7")) == ["1 0 0 1"]
    for number in [1, 7, 8] {
      expect values(ingest_clicks("ann 09:00", "--source app --batch {number}")) == ["1 0 0 2"]
      expect values(ingest_clicks("ann 09:00", "--source web --batch 7")) == ["0 0 0 0"]
    }

    check_refused(
      "ingest s --source app --batch 7",
      clicks("ann 09:00"),
      "batch 8 is stored, so other clicks need a higher number",
    )
  })
}

test "--advance-to moves the clocks that are unset or behind, or just one" with scenarios {
  with_store(two_sources, () => {
    _ = ingest_clicks("ann 09:00", "--source web")
    expect values(output_of("compact s --advance-to 2026-01-01T15:00:00Z --source web"))
      == ["0 0 0 0"]
    expect values(output_of("sources s")) == ["app true 0 0", "web true 15:00 1 0"]
    expect values(output_of("compact s --advance-to 2026-01-01T12:00:00Z")) == ["0 0 1 1"]
    expect values(output_of("sources s")) == ["app true 12:00 0 0", "web true 15:00 1 0"]
    check_refused(
      "compact s --advance-to 2062-01-01T00:00:00Z --source app",
      "",
      "the store's clock can't be moved into the future",
    )
  })
}

test "an unknown source is refused, even for an empty batch" with scenarios {
  (command, name) = each(
    ("ingest s", "default"),
    ("ingest s --source Web --batch 1", "Web"),
    ("compact s --advance-to 2026-01-01T15:00:00Z --source shop", "shop"),
    ("retire-source s shop", "shop"),
  )

  input = each("", clicks("ann 09:00"), "not json")
  with_store(
    two_sources,
    () => check_refused(command, input, "the store has no source named {name}"),
  )
}

test "a source is retired and brought back, and can't reach what was finalized" with scenarios {
  with_store(two_sources, () => {
    web = "ann 09:00 email, ann 09:50 search, bo 15:00 ads, cy 12:59"
    expect values(ingest_clicks(web, "--source web --batch 7")) == ["3 1 0 3"]
    expect values(ingest_clicks("ann 09:25", "--source app --batch 1")) == ["1 0 0 3"]
    expect output_of("retire-source s app").trim()
      == `{"accepted":0,"late":0,"finalized":1,"feed_entries":1}`
    expect values(output_of("sources s")) == ["app false 09:25 1 0 1", "web true 15:00 3 1 7"]

    expect output_of("add-source s app") == ""
    expect values(ingest_clicks("ann 10:00, bo 14:45 email", "--source app --batch 2"))
      == ["1 1 0 2"]
    check_refused("ingest s", clicks("dee 15:00"), "the store has no source named default")
    expect values(output_of("sources s")) == ["app true 15:00 2 1 2", "web true 15:00 3 1 7"]
    expect values(output_of("list s"))
      == ["ann 09:00 09:50 3 email true", "bo 14:45 15:00 2 email false"]
  })
}

test "a source joins at the store's clock, unless its own is later" with scenarios {
  with_store(two_sources, () => {
    _ = ingest_clicks("ann 15:00", "--source web")
    _ = output_of("add-source s early")
    expect values(output_of("sources s"))
      == ["app true 0 0", "early true 0 0", "web true 15:00 1 0"]

    for command in [
      "retire-source s early",
      "retire-source s web",
      "compact s --advance-to 2026-01-01T09:00:00Z",
    ] {
      _ = output_of(command)
    }

    expect values(output_of("sources s"))
      == ["app true 09:00 0 0", "early false 0 0", "web false 15:00 1 0"]
    for name in ["web", "early", "new"] { _ = output_of("add-source s {name}") }
    expect values(output_of("sources s"))
      == ["app true 09:00 0 0", "early true 09:00 0 0", "new true 09:00 0 0", "web true 15:00 1 0"]
  })
}

test "adding an active source changes nothing, and retiring one again only compacts"
    with scenarios {
  with_store(two_sources, () => {
    _ = output_of("retire-source s app")
    _ = ingest_clicks("ann 09:00, bo 11:31", "--source web")
    before = state_of("s")
    expect output_of("add-source s web") == ""
    expect state_of("s") == before

    expect values(output_of("retire-source s app")) == ["0 0 1 1"]
    expect values(output_of("sources s")) == ["app false 0 0", "web true 11:31 2 0"]
  })
}

test "the last active source can't be retired" with scenarios {
  with_store(two_sources, () => {
    _ = output_of("retire-source s app")
    _ = ingest_clicks("ann 09:00, bo 11:31", "--source web")
    check_refused(
      "retire-source s web",
      "",
      "the source web is the last active one, so it can't be retired",
    )
  })
}

test "a retired source can only send its last batch again" with scenarios {
  (command, input) = each(
    ("ingest s", ""),
    ("ingest s", clicks("ann 09:00")),
    ("ingest s --batch 8", clicks("ann 09:00")),
    ("ingest s --batch 6", clicks("ann 09:00")),
    ("ingest s --batch 7", clicks("ann 09:01")),
    ("ingest s --batch 7", "not json"),
    ("compact s --advance-to 2026-01-01T08:00:00Z", ""),
  )

  with_store(two_sources, () => {
    _ = ingest_clicks("ann 09:00", "--source app --batch 7")
    _ = output_of("retire-source s app")
    message = "the source app is retired; add-source brings it back"
    check_refused("{command} --source app", input, message)
    expect values(ingest_clicks("ann 09:00", "--source app --batch 7")) == ["0 0 0 0"]
    expect values(output_of("sources s")) == ["app false 09:00 1 0 7", "web true 0 0"]
  })
}

test "a retired source's input is only read if it has the last batch's number" with scenarios {
  (number, exit_code) = each((6, 1), (7, 3), (8, 1))
  with_store(two_sources, () => {
    _ = ingest_clicks("ann 09:00", "--source app --batch 7")
    _ = output_of("retire-source s app")
    expect run_command("ingest s missing --source app --batch {number}").exit_code == exit_code
  })
}

test "whatever fails, a change to a source happens whole or not at all" with scenarios {
  change = each(source_changes)
  with_app_behind(() => check_all_or_nothing(change, reads: reads_of("s")))
}

test "two changes to sources at once act as if one ran after the other" with scenarios {
  // Whether one of these is refused depends on what ran before it.
  rivals: List<Text> = [
    "ingest s joining --source app --batch 2",
    "ingest s joining --source till",
    "retire-source s web",
  ]

  with_app_behind(() => check_each_pair(source_changes + rivals, source_changes + rivals))
}

test "two sources' batches and their retries at once store each click once" with scenarios {
  with_store(two_sources, () => {
    write_file("web", clicks("ann 09:00, bo 15:00"))
    write_file("app", clicks("ann 09:30"))
    senders = ["web", "app", "web", "app"]
    outputs = simulate(
      only: [],
      () => tasks.map(senders, name => output_of("ingest s {name} --source {name} --batch 1")),
    )

    accepted = outputs.map(output => json.parse(output).at("accepted").int())
    expect (accepted[0], accepted[2]) is (2, 0) | (0, 2)
    expect (accepted[1], accepted[3]) is (1, 0) | (0, 1)
    expect values(output_of("sources s")) == ["app true 09:30 1 0 1", "web true 15:00 2 0 1"]
    expect values(output_of("list s ann")) == ["ann 09:00 09:30 2 direct false"]
  })
}
