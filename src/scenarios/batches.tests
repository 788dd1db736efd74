// Reading a batch's lines, and storing them once despite retries, faults and other commands.
import json
import tasks
import server/scenarios { check_all_or_nothing, run_command, write_file }
import /src/main { failure, output_of }
import ./helpers/stores {
  check_each_pair, clicks, everyday_commands, ingest_clicks, reads_of, values, with_store,
}

test "blank lines and other fields are ignored, and times may have any offset" with scenarios {
  with_store(() => {
    line = `{"page":"/hats","visitor":"ann","time":"2026-01-01T10:00:00+01:00","campaign":""}`
    write_file("in", "\r\n{line}\r\n \n")
    _ = output_of("ingest s in")
    expect values(output_of("feed s")) == ["1 add ann 09:00 09:00 1 direct"]
  })
}

test "one bad line refuses the whole batch" with scenarios {
  bad = each("not json", `{"visitor":"bo"}`, `{"visitor":"","time":"2026-01-01T09:00:00Z"}`)
  with_store(() => {
    before = output_of("stats s")
    outcome = run_command("ingest s --run-size 1", input: clicks("ann 09:00") + bad)
    expect outcome.exit_code == 1
    expect outcome.stderr.starts_with("visits: nothing was stored, because of line 2: ")
    expect output_of("stats s") == before
  })
}

test "names with half a surrogate pair are refused, and not taken for one another" with scenarios {
  names = each(`"visitor":"\ud800"`, `"visitor":"ann","campaign":"\ud801"`)
  at_nine = `{"time":"2026-01-01T09:00:00Z",`
  with_store(() => {
    outcome = run_command("ingest s", input: at_nine + names + "}")
    expect outcome.exit_code == 1 and outcome.stderr.contains("half of a surrogate pair")

    _ = output_of("ingest s", at_nine + `"visitor":"\ud83d\ude00","page":"\ud800"}`)
    expect values(output_of("list s")) == ["😀 09:00 09:00 1 direct false"]
  })
}

test "a numbered batch is only stored once" with scenarios {
  with_store(() => {
    expect values(ingest_clicks("ann 09:00", "--batch 7")) == ["1 0 0 1"]
    _ = ingest_clicks("bo 09:00")
    expect values(ingest_clicks("ann 09:00", "--batch 7")) == ["0 0 0 0"]

    refusal = failure(1, "batch 7 is stored, so other clicks need a higher number")
    expect run_command("ingest s --batch 7", input: clicks("ann 09:01")) == refusal
    expect run_command("ingest s --batch 6", input: clicks("ann 09:00")) == refusal
    expect values(ingest_clicks("ann 09:00", "--batch 9")) == ["1 0 0 2"]
  })
}

test "a batch that differs in any line isn't taken for a retry" with scenarios {
  other = each("cy 09:00, bo 09:00", "bo 09:00, ann 09:00", "ann 09:00", "bo 09:00")
  with_store(() => {
    _ = ingest_clicks("ann 09:00, bo 09:00", "--batch 7")
    expect run_command("ingest s --batch 7", input: clicks(other))
      == failure(1, "batch 7 is stored, so other clicks need a higher number")
  })
}

test "under an old number, an active source is told what's wrong with its input" with scenarios {
  number = each(6, 7)
  with_store(() => {
    _ = ingest_clicks("ann 09:00", "--batch 7")
    bad = run_command("ingest s --batch {number}", input: "not json")
    expect bad.exit_code == 1 and bad.stderr.contains("because of line 1")
    expect run_command("ingest s missing --batch {number}").exit_code == 3
  })
}

test "a batch is retried after a refused one, and the next comes under a longer limit"
    with scenarios {
  first = clicks("cy 23:00 ads, ann 09:00 email")
    + `{"visitor":"ann","time":"2026-01-01T10:30:00+01:00"}`
    + "\n"
    + `{"visitor":"ann","time":"2026-01-01T10:00:00.000001Z","campaign":"social"}`
    + "\n"
    + clicks("bo 13:00 search")
  second = clicks("ann 08:30")
    + `{"visitor":"ann","time":"2026-01-01T08:29:59Z","campaign":"ads"}`
    + "\n"
    + clicks("bo 12:45 email")

  with_store(() => {
    send_first = "ingest s --batch 3 --as-of 2026-01-01T13:00:00Z"
    expect values(output_of(send_first, first)) == ["5 0 2 6"]
    bad = run_command("ingest s --batch 4", input: clicks("dee 12:00") + `{"visitor":"dee"}`)
    expect (bad.exit_code, bad.stdout) == (1, "") and bad.stderr.contains("line 2")
    expect values(output_of(send_first, first)) == ["0 0 0 0"]

    expect values(output_of("set-lateness s 48h")) == ["0 0 0 0"]
    expect values(output_of("ingest s --batch 4", second)) == ["2 1 0 3"]
    expect values(output_of("feed s --after 6")) == [
      "7 add ann 08:29:59.000Z 08:29:59.000Z 1 ads",
      "8 retract bo 13:00 13:00 1 search",
      "9 add bo 12:45 13:00 2 email",
    ]
    expect values(output_of("list s ann")) == [
      "ann 08:29:59.000Z 08:29:59.000Z 1 ads false",
      "ann 09:00 09:30 2 email true",
      "ann 10:00:00.000001Z 10:00:00.000001Z 1 social true",
    ]
  })
}

test "whatever fails, a batch is stored whole or not at all" with scenarios {
  with_store(() => {
    _ = ingest_clicks("ann 09:00, ann 10:00")
    write_file("in", clicks("ann 09:30, bo 10:00, bo 06:00, bo 10:10"))
    check_all_or_nothing("ingest s in --run-size 2", reads: reads_of("s"))
  })
}

test "whatever fails, a batch that merges runs is stored whole or not at all" with scenarios {
  with_store(() => {
    for minute in 0..8 { _ = ingest_clicks("ann 09:0{minute}") }
    write_file("in", clicks("ann 08:50 ads"))
    check_all_or_nothing("ingest s in", reads: reads_of("s"))
  })
}

test "whatever fails, sending a numbered batch again counts its clicks once" with scenarios {
  with_store(() => {
    _ = ingest_clicks("ann 09:00, ann 10:00")
    write_file("in", clicks("ann 09:30, bo 14:00"))
    simulate(() => _ = run_command("ingest s in --batch 1"))
    _ = output_of("ingest s in --batch 1")
    scenarios.power_loss()
    expect values(output_of("list s"))
      == ["ann 09:00 10:00 3 direct true", "bo 14:00 14:00 1 direct false"]
  })
}

test "whatever fails, a power cut doesn't take back what a reader has seen" with scenarios {
  read = each("feed s", "list s")
  with_store(() => {
    _ = ingest_clicks("ann 09:00")
    write_file("in", clicks("ann 09:30"))
    simulate(only: [:crash, :error], () => _ = run_command("ingest s in"))
    seen = output_of(read)
    scenarios.power_loss()
    expect output_of(read) == seen
  })
}

test "two commands at once act as if one ran after the other" with scenarios {
  with_store(() => {
    _ = ingest_clicks("ann 09:00, ann 10:00")
    commands = everyday_commands()
    check_each_pair(commands, commands)
  })
}

test "a batch, its retry and another sender at once store each click once" with scenarios {
  with_store(() => {
    write_file("numbered", clicks("ann 09:00, ann 10:00"))
    write_file("other", clicks("ann 09:30"))
    commands = [
      "ingest s numbered --batch 1",
      "ingest s numbered --batch 1",
      "ingest s other",
      "feed s",
    ]
    outputs = simulate(only: [], () => tasks.map(commands, command => output_of(command)))
    accepted = outputs[..3].map(output => json.parse(output).at("accepted").int())
    expect accepted == [2, 0, 1] or accepted == [0, 2, 1]
    expect output_of("feed s").starts_with(outputs[3])
    expect values(output_of("list s")) == ["ann 09:00 10:00 3 direct false"]
    expect values(output_of("check s")) == ["3 0 3 1 0"]
  })
}
