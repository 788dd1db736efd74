// Creating a store, and naming its folder.
import server/scenarios { check_all_or_nothing, check_concurrent, run_command, write_file }
import /src/main { failure, output_of, with_machine }
import ./helpers/stores { clicks, values }

test "a new store keeps its limits" with scenarios {
  with_machine(() => {
    expect output_of("init s --gap 10m --lateness 2h") == ""
    expect output_of("stats s").starts_with(`{"gap_seconds":600,"lateness_seconds":7200,`)
    expect run_command("init t --gap=-1m").exit_code == 2
    expect output_of("init t") == ""
    expect output_of("stats t").starts_with(`{"gap_seconds":1800,"lateness_seconds":86400,`)
  })
}

test "a store is only created in an empty folder, and only by init" with scenarios {
  with_machine(() => {
    for command in ["stats s", "ingest s", "set-lateness s 1h"] {
      expect run_command(command) == failure(1, "no store is there; init creates one")
    }

    _ = output_of("init s")
    expect run_command("init s") == failure(1, "a new store needs an empty folder")
  })
}

test "each command does the same, however the store's folder is spelled" with scenarios {
  spelling = each("s/.", "s/", "s/./", "./s/./.", "/here/s/.", "t/../s/.")
  with_machine(() => {
    write_file("in", clicks("ann 09:00 email, bo 12:00 ads, ann 09:20, cy 05:59"))
    for folder in ["t", spelling] {
      expect output_of("init {folder} --gap 30m --lateness 6h") == ""
      expect values(output_of("ingest {folder} in")) == ["3 1 0 2"]
      expect output_of("add-source {folder} app") == ""
      expect values(output_of("set-lateness {folder} 1h")) == ["0 0 1 1"]
      expect values(output_of("retire-source {folder} app")) == ["0 0 0 0"]
      expect values(output_of("compact {folder}")) == ["0 0 0 0"]
      expect run_command("init {folder}") == failure(1, "a new store needs an empty folder")
    }

    expect values(output_of("check s")) == ["3 1 1 1 1"]
    expect run_command("compact u/.") == failure(1, "no store is there; init creates one")
  })
}

test "whatever fails, a store is created whole or not at all" with scenarios {
  with_machine(() => check_all_or_nothing("init s", reads: ["stats s"]))
}

test "of two commands that create the same store, just one succeeds" with scenarios {
  with_machine(() => check_concurrent("init s --gap 1m", "init s --gap 2m", reads: ["stats s"]))
}
