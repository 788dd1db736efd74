// Grouping clicks into visits, crediting them, and printing them.
import server/scenarios { run_command, write_file }
import /src/main { failure, output_of }
import ./helpers/stores { clicks, ingest_clicks, make_store, values, with_store }

test "late clicks extend and join visits, and the feed retracts the old ones" with scenarios {
  with_store(() => {
    expect ingest_clicks("ann 10:00 search, ann 09:00 email, bo 09:30")
      == `{"accepted":3,"late":0,"finalized":0,"feed_entries":3}`
    _ = ingest_clicks("ann 09:30")
    _ = ingest_clicks("bo 09:10 ads")
    expect values(output_of("feed s")) == [
      "1 add ann 09:00 09:00 1 email",
      "2 add ann 10:00 10:00 1 search",
      "3 add bo 09:30 09:30 1 direct",
      "4 retract ann 09:00 09:00 1 email",
      "5 retract ann 10:00 10:00 1 search",
      "6 add ann 09:00 10:00 3 email",
      "7 retract bo 09:30 09:30 1 direct",
      "8 add bo 09:10 09:30 2 ads",
    ]
    expect output_of("feed s --after 7").trim()
      == `{"entry":8,"action":"add","visitor":"bo","start":"2026-01-01T09:10:00.000Z",`
        + `"end":"2026-01-01T09:30:00.000Z","clicks":2,"campaign":"ads"}`
    expect output_of("feed s --after 8") == ""
    expect run_command("feed s --after 9")
      == failure(1, "--after is past the feed's last entry, which is 8")
  })
}

test "a named campaign wins a tie with direct, however that's written" with scenarios {
  with_store(() => {
    empty = `{"visitor":"bo","time":"2026-01-01T09:00:00Z","campaign":""}`
    write_file(
      "s/20260101.clicks",
      clicks("ann 09:00, ann 09:00 email, bo 09:00 search")
        + "{empty}\n"
        + clicks("bo 09:00 email, cy 09:00 direct, dee 09:01 email, dee 09:00"),
    )
    write_file("s/20260102.clicks", clicks("ann 23:00 search"))
    expect values(output_of("ingest s s/20260101.clicks")) == ["8 0 0 4"]
    expect values(output_of("clicks s bo"))
      == ["bo 09:00 search", "bo 09:00 direct", "bo 09:00 email"]
    expect values(ingest_clicks("cy 09:00 search")) == ["1 0 0 2"]
    expect values(output_of("compact s --advance-to 2026-01-01T13:00:00Z")) == ["0 0 4 4"]
    expect values(output_of("ingest s s/20260102.clicks")) == ["1 0 0 1"]
    expect values(output_of("feed s")) == [
      "1 add ann 09:00 09:00 2 email",
      "2 add bo 09:00 09:00 3 email",
      "3 add cy 09:00 09:00 1 direct",
      "4 add dee 09:00 09:01 2 direct",
      "5 retract cy 09:00 09:00 1 direct",
      "6 add cy 09:00 09:00 2 search",
      "7 finalize ann 09:00 09:00 2 email",
      "8 finalize bo 09:00 09:00 3 email",
      "9 finalize cy 09:00 09:00 2 search",
      "10 finalize dee 09:00 09:01 2 direct",
      "11 add ann 23:00 23:00 1 search",
    ]
    expect values(output_of("campaigns s")) == ["direct 1 2 1", "email 2 5 2", "search 2 3 1"]
  })
}

test "visitors are told apart and sorted byte by byte" with scenarios {
  with_store(() => {
    for _ in 0..2 {
      _ = ingest_clicks("😀 09:00, ann 09:00, ｚ 09:00, é 09:00, Ann 09:00, an 09:00")
    }

    expect values(output_of("list s"))
      == ["Ann", "an", "ann", "é", "ｚ", "😀"].map(name => "{name} 09:00 09:00 2 direct false")
  })
}

test "visits, raw clicks and campaigns are read from the archives and the runs" with scenarios {
  with_store(() => {
    _ = ingest_clicks("bo 06:00 email, bo 06:10, cy 06:00 ads, bo 10:00 ads")
    _ = ingest_clicks("ann 09:00, bo 09:50 email")
    bo: List<Text> = ["bo 06:00 06:10 2 email true", "bo 09:50 10:00 2 email false"]
    expect values(output_of("list s bo")) == bo
    expect values(output_of("list s"))
      == ["ann 09:00 09:00 1 direct false", bo[0], bo[1], "cy 06:00 06:00 1 ads true"]
    expect output_of("list s nobody") == ""
    expect values(output_of("clicks s bo")) == ["bo 09:50 email", "bo 10:00 ads"]
    expect values(output_of("campaigns s")) == ["ads 1 1 1", "direct 1 1 0", "email 2 4 1"]
  })
}

test "made-up clicks give the same visits in runs of any size" with scenarios {
  with_store(() => {
    write_file("in", output_of("generate --clicks 200 --visitors 5 --span 12h --max-delay 4h"))
    make_store("t")
    for arguments in ["ingest s in --run-size 7", "ingest t in", "compact s", "compact t"] {
      _ = output_of(arguments)
    }

    expect output_of("list s") == output_of("list t")
    expect output_of("check s") == output_of("check t")
    expect output_of("feed s").contains("retract")
  })
}
