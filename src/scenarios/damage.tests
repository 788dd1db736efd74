// Files that are altered, cut short, removed or mixed with another store's.
import server/scenarios { CommandResult, run_command, write_file }
import /src/blocks
import /src/main { failure, output_of, with_machine }
import ./helpers/files {
  Damage, all_files, contents_of, damage_file, forge_manifest, manifest_of, store_files,
}
import ./helpers/stores { Setup, clicks, filled, ingest_clicks, make_store, values, with_store }

// The command has to print what it would have, or else stop partway and name the file.
fn check_right_or_reported(command: Str, expected: Str, damaged: Str) {
  outcome = run_command(command)
  if outcome == CommandResult { stdout: expected } { return }
  expect outcome.exit_code == 3 and outcome.stderr.contains("\"s/{damaged}\"")
  expect expected.starts_with(outcome.stdout)
}

// Lets `harm` damage the named file, and then tries each command that reads the store.
fn check_reads_after(name: Str, harm: fn()) {
  commands = ["feed s", "feed s --after 4", "list s", "list s ann", "clicks s ann", "campaigns s"]
  expected = commands.map(command => output_of(command))
  harm()
  for i, command in commands { check_right_or_reported(command, expected[i], name) }
  expect run_command("check s").exit_code == 3
}

// The same, for each command that changes it.
fn check_changes_after(name: Str, harm: fn()) {
  (command, options) =
    each(("ingest", "in"), ("compact", "--advance-to 2026-01-01T13:00:00Z"), ("set-lateness", "0s"))
  write_file("in", clicks("ann 10:20, bo 10:20"))
  make_store("t", filled)
  harm()

  // The sound store `t` only takes the change if the damaged one did.
  outcome = run_command("{command} s {options}")
  if outcome.exit_code == 0 {
    expect outcome.stdout == output_of("{command} t {options}")
  } else {
    expect outcome.exit_code == 3 and outcome.stderr.contains("\"s/{name}\"")
  }

  for read in ["stats", "feed", "list"] {
    check_right_or_reported("{read} s", output_of("{read} t"), name)
  }

  expect run_command("check s").exit_code == 3
}

// Each of `store_files` has two blocks, and the feed has its mark before those.
type Part = whole | first_block | next_to_last_block | last_block

// Replaces part of a file with the same part of `source`, in a store whose clicks have slightly
// different times. Every block of the result is sound.
fn mix_up_file(name: Str, source: Str, part: Part) {
  make_store("twin", Setup { batches: ["ann 06:01, ann 10:01, bo 10:01", "ann 10:11"] })
  var own = blocks_in(contents_of("s/{name}"))
  other = blocks_in(contents_of("twin/{source}"))
  match part {
    :whole => own = other
    :first_block => own[0] = other[0]
    :next_to_last_block => own[own.size - 2] = other[other.size - 2]
    :last_block => own[own.size - 1] = other[other.size - 1]
  }

  write_file("s/{name}", own.join([]))
}

fn blocks_in(contents: [u8]) -> List<List<u8>> {
  size = blocks.framed([], 0).size + Int(contents.le64(0) else return [])
  var found = blocks_in(contents[size..])
  found.insert(0, contents[..size])
  found
}

test "a damaged manifest isn't taken for an empty store" with scenarios {
  with_machine(() => {
    _ = output_of("init s")
    write_file("s/manifest", "")
    expect run_command("stats s") == failure(3, `"s/manifest" is damaged`)
  })
}

test "a store that has lost its manifest isn't taken for no store" with scenarios {
  with_store(() => {
    _ = ingest_clicks("ann 09:00")
    scenarios.remove_file("s/manifest")
    expect run_command("check s") == failure(3, `"s/manifest": no such file or folder`)
  })
}

test "check names a file that's damaged anywhere" with scenarios {
  name =
    each("manifest", "feed", "sealed-000002.clicks", "sealed-000002.visits", "sealed-000002.final")
  quarter = each(0..=4)
  with_store(() => {
    _ = ingest_clicks("ann 06:00, ann 10:00")
    expect values(output_of("check s")) == ["2 0 1 1 1"]

    var contents = contents_of("s/{name}")
    at = (contents.size - 1) * quarter / 4
    contents[at] ^= 1
    write_file("s/{name}", contents)
    expect run_command("check s") == failure(3, "\"s/{name}\" is damaged")
  })
}

test "no command prints other visits from a damaged file" with scenarios {
  (name, damage, quarter) = (each(all_files), each(Damage.all), each(0, 1, 3))
  with_store(filled, () => check_reads_after(name, () => damage_file(name, damage, quarter)))
}

test "a change never turns a damaged file into sound ones with other visits" with scenarios {
  (name, damage) = (each(all_files), each(Damage.all))
  with_store(filled, () => check_changes_after(name, () => damage_file(name, damage, 1)))
}

test "a damaged archive doesn't let a click reach a final visit" with scenarios {
  damage = each(Damage.all)
  with_store(filled, () => {
    _ = output_of("set-lateness s 6h")
    before = output_of("stats s")
    damage_file("sealed-000002.final", damage, 1)
    outcome = run_command("ingest s", input: clicks("ann 06:10"))
    expect outcome.exit_code == 3 and outcome.stderr.contains(`"s/sealed-000002.final"`)
    expect output_of("stats s") == before
  })
}

test "no command prints other visits from sound blocks in the wrong file" with scenarios {
  (name, source, part) = (each(store_files), each(store_files), each(Part.all))
  with_store(filled, () => check_reads_after(name, () => mix_up_file(name, source, part)))
}

test "a change never builds on sound blocks in the wrong file" with scenarios {
  (name, part) = (each(store_files), each(Part.all))
  with_store(filled, () => check_changes_after(name, () => mix_up_file(name, name, part)))
}

test "check notices a sound file that's from another store" with scenarios {
  with_store(() => {
    _ = ingest_clicks("ann 09:00")
    _ = output_of("init t")
    _ = output_of("ingest t", clicks("ann 09:01"))
    write_file("s/sealed-000001.clicks", contents_of("t/sealed-000001.clicks"))
    expect run_command("check s") == failure(3, `"s/sealed-000001.clicks" is damaged`)

    // It does so even if the manifest vouches for the file.
    forge_manifest((edit forged) => { forged.runs[0].clicks = manifest_of("t").runs[0].clicks })
    expect run_command("check s")
      == failure(3, "the open visits of ann don't match the feed or the raw clicks")
  })
}

test "a visit from another store's file is neither listed nor finalized" with scenarios {
  command = each("list s", "compact s", "compact s --advance-to 2026-01-01T13:00:00Z")
  with_store(() => {
    _ = ingest_clicks("ann 09:00")
    _ = output_of("init t")
    _ = output_of("ingest t", clicks("bob 09:00"))
    write_file("s/sealed-000001.visits", contents_of("t/sealed-000001.visits"))
    expect run_command(command) == failure(3, `"s/sealed-000001.visits" is damaged`)
  })
}
