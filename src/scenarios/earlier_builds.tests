// Stores that earlier builds wrote still open and go on, and their ties are corrected.
import json
import server/scenarios { check_all_or_nothing, run_command, write_file }
import /src/main { failure, output_of }
import ./helpers/files { contents_of, forge_manifest, manifest_of, names_in_store }
import ./helpers/old_stores {
  store_with_fixed_limit, store_with_old_ties, store_without_digests, store_without_sources,
  with_old_store,
}
import ./helpers/stores {
  check_each_pair, clicks, everyday_commands, ingest_clicks, reads_of, state_of, values,
}

const old_visits: List<Text> = [
  "ann 06:00 06:00 2 direct true",
  "ann 10:00 10:00 3 direct false",
  "bo 10:00 10:01 2 direct false",
]

const tie_corrections: List<Text> = [
  "7 retract ann 10:00 10:00 3 direct",
  "8 add ann 10:00 10:00 3 email",
]

test "a store that has no digests is still read and changed" with scenarios {
  with_old_store(store_without_digests, () => {
    expect values(output_of("check s")) == ["2 0 1 1 1"]
    earlier_feed = output_of("feed s")
    expect values(ingest_clicks("ann 10:10")) == ["1 0 0 2"]
    _ = output_of("compact s")
    expect output_of("feed s") == earlier_feed + output_of("feed s --after 3")
    expect values(output_of("list s"))
      == ["ann 06:00 06:00 1 direct true", "ann 10:00 10:10 2 direct false"]
    expect values(output_of("check s")) == ["3 0 2 1 1"]
  })
}

test "an old store that has lost its manifest isn't taken for no store" with scenarios {
  with_old_store(store_without_digests, () => {
    scenarios.remove_file("s/manifest")
    expect run_command("check s") == failure(3, `"s/manifest": no such file or folder`)
  })
}

test "whatever fails, a later change clears away what's left, with old names too" with scenarios {
  with_old_store(store_without_digests, () => {
    write_file("s/260101.clicks", clicks("ann 10:10"))
    simulate(() => _ = run_command("compact s"))
    _ = output_of("ingest s s/260101.clicks")

    // The power may be cut after that too, and bring back the files that it replaced. An empty
    // batch replaces none.
    _ = output_of("ingest s")
    expect names_in_store()
      == (manifest_of("s").sealed_files() + ["260101.clicks", "feed", "manifest"]).sorted()
  })
}

test "a store from before sources keeps its clock, its counts and its last batch" with scenarios {
  with_old_store(store_without_sources, () => {
    expect values(output_of("stats s")) == ["1800 7200 10:00 1 2 1 1 0 1 1 0"]
    expect values(output_of("sources s")) == ["default true 10:00 1 2 7"]
    expect values(ingest_clicks("ann 10:00, bo 07:00, cy 07:00", "--batch 7")) == ["0 0 0 0"]
    expect values(ingest_clicks("bo 08:00, cy 07:59", "--batch 8")) == ["1 1 0 1"]
    expect values(output_of("sources s")) == ["default true 10:00 2 3 8"]
    expect values(output_of("check s")) == ["2 3 2 2 0"]
  })
}

test "a visit that an earlier build finalized is safe from a longer limit" with scenarios {
  files = each(store_without_digests, store_with_old_ties, store_with_fixed_limit)
  with_old_store(files, () => {
    _ = output_of("set-lateness s 6h")
    expect values(ingest_clicks("ann 06:30, ann 06:31")) == ["1 1 0 1"]
    _ = output_of("check s")
  })
}

test "a store whose ties went by spelling is read as it is, and passes check" with scenarios {
  with_old_store(store_with_old_ties, () => {
    expect values(output_of("list s")) == old_visits
    expect values(output_of("check s")) == ["7 0 5 2 1"]

    // Those credits would be wrong in a newer store.
    forge_manifest((edit forged) => { forged.tie_rule = :named_first })
    expect run_command("check s")
      == failure(3, "the open visits of ann don't match the feed or the raw clicks")
  })
}

test "an old store's open ties are corrected once, by a compaction or any new batch"
    with scenarios {
  command =
    each("compact s", "set-lateness s 6h", "ingest s", "ingest s late", "ingest s --batch 8")
  with_old_store(store_with_old_ties, () => {
    write_file("late", clicks("cy 01:00"))
    earlier_feed = output_of("feed s")
    for entries in [2, 0] {
      expect json.parse(output_of(command)).at("feed_entries").int() == entries
      expect output_of("feed s").starts_with(earlier_feed)
      expect values(output_of("feed s --after 6")) == tie_corrections
      expect values(output_of("list s"))
        == [old_visits[0], "ann 10:00 10:00 3 email false", old_visits[2]]
      _ = output_of("check s")
    }
  })
}

test "an old tie is corrected before its visit is finalized" with scenarios {
  command = each("compact s --advance-to 2026-01-01T14:00:00Z", "ingest s in --run-size 1")
  with_old_store(store_with_old_ties, () => {
    write_file("in", clicks("cy 14:00"))
    _ = output_of(command)
    expect values(output_of("feed s --after 6"))[..2] == tie_corrections
    expect values(output_of("list s ann")) == [old_visits[0], "ann 10:00 10:00 3 email true"]
    _ = output_of("check s")
  })
}

test "a new click in an old tie doesn't beat a campaign that had lost to direct" with scenarios {
  with_old_store(store_with_old_ties, () => {
    _ = ingest_clicks("ann 10:00 social")
    expect values(output_of("list s ann")) == [old_visits[0], "ann 10:00 10:00 4 email false"]
  })
}

test "a retry or a refused batch leaves old ties for the next change" with scenarios {
  (options, extra, exit_code) = each(("--batch 7", "", 0), ("--batch 6", "", 1), ("", "bad", 1))
  with_old_store(store_with_old_ties, () => {
    before = state_of("s")
    outcome = run_command("ingest s {options}", input: clicks("ann 10:00 email") + extra)
    expect outcome.exit_code == exit_code
    expect state_of("s") == before
    _ = output_of("compact s")
    expect values(output_of("feed s --after 6")) == tie_corrections
  })
}

test "retiring a source corrects old ties, and adding one doesn't" with scenarios {
  with_old_store(store_with_old_ties, () => {
    for name in ["default", "web"] { _ = output_of("add-source s {name}") }
    expect values(output_of("sources s")) == ["default true 10:01 7 0 7", "web true 10:01 0 0"]
    expect output_of("feed s --after 6") == ""
    expect values(output_of("retire-source s default")) == ["0 0 0 2"]
    expect values(output_of("feed s --after 6")) == tie_corrections
  })
}

test "another store's clicks aren't taken for a correction" with scenarios {
  with_old_store(store_without_digests, () => {
    _ = output_of("init t")
    _ = output_of("ingest t", clicks("ann 10:00 social"))
    write_file("s/sealed-000001.clicks", contents_of("t/sealed-000001.clicks"))
    forge_manifest((edit forged) => { forged.runs[0].clicks = manifest_of("t").runs[0].clicks })
    expect run_command("compact s")
      == failure(3, "the open visits of ann don't match the feed or the raw clicks")
  })
}

test "whatever fails, old ties are corrected along with the batch or not at all" with scenarios {
  with_old_store(store_with_old_ties, () => {
    write_file("in", clicks("bo 10:10"))
    check_all_or_nothing("ingest s in", reads: reads_of("s"))
  })
}

test "a command that corrects old ties can run beside another" with scenarios {
  with_old_store(store_with_old_ties, () => check_each_pair(everyday_commands(), ["compact s"]))
}
