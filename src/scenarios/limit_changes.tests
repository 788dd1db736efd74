// Making the lateness limit longer or shorter.
import server/scenarios { check_all_or_nothing, run_command, write_file }
import /src/main { output_of }
import ./helpers/stores {
  check_each_pair, clicks, ingest_clicks, make_store, reads_of, values, with_app_behind, with_store,
}

test "the limit is made longer and then shorter" with scenarios {
  with_store(() => {
    expect values(ingest_clicks("ann 09:00 email")) == ["1 0 0 1"]
    expect values(output_of("set-lateness s 6h")) == ["0 0 0 0"]
    cy = `{"visitor":"cy","time":"2026-01-01T09:19:59Z"}`
    expect values(output_of("ingest s", clicks("bo 15:20 ads, ann 09:20") + cy)) == ["2 1 0 3"]
    expect output_of("set-lateness s 1h").trim()
      == `{"accepted":0,"late":0,"finalized":1,"feed_entries":1}`
    expect run_command("set-lateness s soon").exit_code == 2
    expect values(output_of("stats s")) == ["1800 3600 15:20 3 1 1 1 1 5 1 1"]
    dee = `{"visitor":"dee","time":"2026-01-01T14:19:59Z"}`
    expect values(output_of("ingest s", clicks("bo 14:20 search") + dee)) == ["1 1 0 1"]
  })
}

test "set-lateness takes just the limits that init does" with scenarios {
  (limit, exit_code) = each(
    ("0s", 0),
    ("1us", 0),
    ("1.5h", 0),
    ("300000000h", 0),
    ("", 2),
    ("-1h", 2),
    ("48", 2),
    ("soon", 2),
  )

  with_store(() => {
    expect run_command("init t --lateness={limit}").exit_code == exit_code
    if exit_code != 0 { make_store("t") }
    for folder in ["s", "t"] { _ = output_of("ingest {folder}", clicks("ann 09:00")) }
    for _ in 0..2 {
      outcome = run_command("set-lateness s {limit}")
      expect (outcome.exit_code, outcome.stdout.is_empty()) == (exit_code, exit_code != 0)
      expect output_of("stats s") == output_of("stats t")
    }
  })
}

test "setting the same limit only compacts, and a longer one keeps a visit open" with scenarios {
  (limit, compacted, ingested) = each(("2h", "0 0 1 1", "0 1 0 0"), ("3h", "0 0 0 0", "1 0 0 2"))
  with_store(() => {
    _ = ingest_clicks("ann 09:00, bo 11:31")
    expect values(output_of("set-lateness s {limit}")) == [compacted]
    expect values(ingest_clicks("ann 09:10")) == [ingested]
  })
}

test "a longer limit lets in all but the clicks that touch a final visit" with scenarios {
  run_size = each(1, 2, 100)
  with_store(() => {
    _ = ingest_clicks("ann 09:00 email, bo 15:00")
    _ = output_of("set-lateness s 12h")
    batch = "cy 09:00, ann 09:30, ann 09:31, ann 08:29, ann 08:30, cy 02:59"
    expect ingest_clicks(batch, "--batch 1 --run-size {run_size}")
      == `{"accepted":3,"late":3,"finalized":0,"feed_entries":3}`
    expect values(ingest_clicks(batch, "--batch 1")) == ["0 0 0 0"]
    expect values(output_of("sources s")) == ["default true 15:00 5 3 1"]

    // Ann's visits are listed by time, whichever was finalized first.
    for is_final in [false, true] {
      expect values(output_of("list s ann")) == [
        "ann 08:29 08:29 1 direct {is_final}",
        "ann 09:00 09:00 1 email true",
        "ann 09:31 09:31 1 direct {is_final}",
      ]
      _ = output_of("check s")
      _ = output_of("set-lateness s 0s")
    }

    _ = output_of("set-lateness s 12h")
    expect values(ingest_clicks("ann 07:59, ann 07:58")) == ["1 1 0 1"]
  })
}

test "a new limit is every source's, and leaves their clocks and batches alone" with scenarios {
  source = each("web", "app", "till")
  with_app_behind(() => {
    _ = output_of("retire-source s app")
    before = output_of("sources s")
    _ = output_of("set-lateness s 7h")
    expect output_of("sources s") == before

    _ = output_of("add-source s {source}")
    expect values(ingest_clicks("ann 09:40, cy 08:00, cy 07:59", "--source {source}"))
      == ["1 2 0 1"]
    expect values(output_of("list s ann")) == ["ann 09:00 09:10 2 direct true"]
  })
}

test "whatever fails, a new limit is stored with its compaction or not at all" with scenarios {
  limit = each("0s", "121m")
  with_store(() => {
    _ = ingest_clicks("ann 09:00, ann 10:00, bo 11:40", "--run-size 2")
    check_all_or_nothing("set-lateness s {limit}", reads: reads_of("s"))
  })
}

test "a change of limit and another command act as if one ran after the other" with scenarios {
  commands: List<Text> = ["set-lateness s 0s", "set-lateness s 6h", "ingest s in", "list s"]
  with_store(() => {
    _ = ingest_clicks("ann 06:00, ann 09:00, ann 10:00")
    write_file("in", clicks("ann 06:10, bo 06:10, ann 09:30"))
    check_each_pair(commands, commands)
  })
}
