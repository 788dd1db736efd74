// How the clock moves, which clicks it makes late, and which visits it makes final.
import server/scenarios { check_all_or_nothing, run_command }
import /src/grouping { Click }
import /src/lines
import /src/main { failure, output_of }
import ./helpers/stores { ingest_clicks, reads_of, values, with_store }

// Returns a line for a click at this distance from the real time.
fn click_from_now(visitor: Str, offset: Duration) -> Text {
  lines.click(visitor, Click { time: Clock.now() + offset, campaign: "direct" }) + "\n"
}

test "clicks that come too late are counted, and change no visit" with scenarios {
  with_store(() => {
    _ = ingest_clicks("ann 12:00")
    expect values(ingest_clicks("bo 10:00, bo 09:59")) == ["1 1 0 1"]
    expect values(output_of("feed s --after 1")) == ["2 add bo 10:00 10:00 1 direct"]
    expect output_of("stats s").contains(`"accepted":2,"late":1,`)
  })
}

test "a click that's dated after it was collected makes no other click late" with scenarios {
  with_store(() => {
    far_ahead = `{"visitor":"bo","time":"9999-12-31T23:59:59Z"}`
    expect values(output_of("ingest s", far_ahead)) == ["1 0 0 1"]
    expect values(ingest_clicks("bo 23:00, ann 09:00", "--as-of 2026-01-01T10:00:00Z"))
      == ["2 0 0 2"]
  })
}

test "an --as-of in the future doesn't let a click turn honest ones away" with scenarios {
  ahead = each(5m, 24h, 87_600h)
  with_store(() => {
    _ = output_of("ingest s --as-of 9999-01-01T00:00:00Z", click_from_now("bo", ahead))
    expect values(output_of("ingest s", click_from_now("ann", -119m))) == ["1 0 0 1"]
  })
}

test "a click that comes while ingest waits for input moves the clock" with scenarios {
  with_store(() => {
    command = scenarios.start_command("ingest s")
    command.type_text(click_from_now("ann", 0s))
    scenarios.wait(3h)
    command.type_text(click_from_now("bo", -1m) + click_from_now("cy", -122m))
    command.close_input()
    expect command.wait_for_exit(1m) == 0
    expect values(command.stdout()) == ["2 1 0 2"]
  })
}

test "the store's clock goes neither back nor into the future" with scenarios {
  with_store(() => {
    _ = ingest_clicks("ann 09:00")
    _ = output_of("compact s --advance-to 2025-01-01T00:00:00Z")
    for future in ["2062-01-01T00:00:00Z", "{Clock.now() + 1m}"] {
      expect run_command("compact s --advance-to {future}")
        == failure(1, "the store's clock can't be moved into the future")
    }

    expect output_of("stats s").contains(`"clock":"2026-01-01T09:00:00.000Z"`)
  })
}

test "compacting finalizes just the visits that are out of reach" with scenarios {
  with_store(() => {
    _ = ingest_clicks("ann 09:00, bo 09:01")
    expect values(output_of("compact s --advance-to 2026-01-01T11:31:00Z")) == ["0 0 1 1"]
    expect values(ingest_clicks("ann 09:30, bo 09:31")) == ["1 1 0 2"]
    expect values(output_of("feed s --after 2")) == [
      "3 finalize ann 09:00 09:00 1 direct",
      "4 retract bo 09:01 09:01 1 direct",
      "5 add bo 09:01 09:31 2 direct",
    ]
  })
}

test "whatever fails, a compaction happens whole or not at all" with scenarios {
  with_store(() => {
    _ = ingest_clicks("ann 09:00, bo 09:10, ann 10:00", "--run-size 2")
    check_all_or_nothing("compact s --advance-to 2026-01-01T12:00:00Z", reads: reads_of("s"))
  })
}

test "whatever fails, merging archives happens whole or not at all" with scenarios {
  with_store(() => {
    for hour in 10..=18 {
      _ = ingest_clicks("ann {hour}:00")
      _ = output_of("compact s --advance-to 2026-01-01T{hour + 1}:31:00Z")
    }

    _ = ingest_clicks("ann 20:00")
    expect output_of("stats s").contains(`"archives":8`)
    check_all_or_nothing("compact s --advance-to 2026-01-02T00:00:00Z", reads: reads_of("s"))
  })
}
