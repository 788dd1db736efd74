// Telling a store's own manifest from an old one or another store's, even in its first batch.
import server/scenarios { check_all_or_nothing, check_concurrent, run_command, write_file }
import /src/main { output_of, with_machine }
import ./helpers/files { Damage, contents_of, damage_file, files_on_disk }
import ./helpers/old_stores {
  store_with_fixed_limit, store_with_old_ties, store_without_digests, store_without_mark,
  store_without_sources, with_old_store, write_store,
}
import ./helpers/stores {
  Setup, changeable, changes, clicks, filled, ingest_clicks, make_store, reads_of, state_of, values,
  visitors_in, with_store,
}

// From a store that has never been changed to one whose visits are all final.
const stages: List<Setup> = [
  changeable,
  Setup { ..changeable, then: :empty_batch },
  Setup { ..changeable, batches: filled.batches[..1] },
  Setup { ..changeable, batches: filled.batches },
  Setup { ..changeable, batches: filled.batches, then: :compact },
]

// Under this manifest, `check` and each change have to fail, and leave every file as it is.
fn check_foreign(foreign: [u8]) {
  write_file("s/manifest", foreign)
  files = files_on_disk()
  for command in changes.map(change => change.on("s")) + ["check s", "feed s"] {
    expect run_command(command).exit_code == 3
    expect files_on_disk() == files
  }
}

test "a new store's manifest doesn't erase another store" with scenarios {
  with_store(filled, () => {
    (own, state) = (contents_of("s/manifest"), state_of("s"))
    _ = output_of("init fresh")
    write_file("s/manifest", contents_of("fresh/manifest"))
    for command in ["check s", "compact s"] { expect run_command(command).exit_code == 3 }

    write_file("s/manifest", own)
    expect state_of("s") == state
  })
}

test "another store's manifest is refused, whatever either store has in it" with scenarios {
  (ours, theirs) = (each(stages[1..]), each(stages))
  with_machine(() => {
    make_store("s", ours)
    make_store("t", theirs)
    check_foreign(contents_of("t/manifest"))
  })
}

test "a new manifest is refused in a store that an earlier build wrote" with scenarios {
  files =
    each(store_without_digests, store_with_old_ties, store_without_sources, store_with_fixed_limit)
  theirs = each(stages)
  with_old_store(files, () => {
    make_store("t", theirs)
    check_foreign(contents_of("t/manifest"))
  })
}

test "a new manifest is refused in a store whose feed is damaged too" with scenarios {
  damage = each(Damage.all)
  with_machine(() => {
    make_store("s", Setup { ..changeable, batches: filled.batches })
    make_store("t", changeable)
    damage_file("feed", damage, 0)
    check_foreign(contents_of("t/manifest"))
  })
}

test "an earlier build's empty manifest is refused in a new store" with scenarios {
  ours = each(stages[1..])
  with_machine(() => {
    make_store("s", ours)
    write_store("t", store_without_mark)
    check_foreign(contents_of("t/manifest"))
  })
}

test "whatever fails, a store's first batch is stored whole or not at all" with scenarios {
  (is_old, has_feed) = (each(false, true), each(false, true))
  with_store(() => {
    if is_old { write_store("s", store_without_mark) }
    if has_feed { _ = output_of("ingest s") }
    write_file("s/20260101.clicks", clicks("ann 09:30, bo 14:00"))
    check_all_or_nothing("ingest s s/20260101.clicks", reads: reads_of("s"))
  })
}

test "a reader doesn't take a first batch's files for another store's" with scenarios {
  (first, second) = each(("check s", "ingest s sample"), ("ingest s sample", "check s"))
  with_machine(() => {
    make_store("s", changeable)
    check_concurrent(first, second, reads: reads_of("s"))
  })
}

test "an old manifest doesn't make a change delete the newer files" with scenarios {
  with_store(() => {
    _ = ingest_clicks("ann 09:00")
    old_manifest = contents_of("s/manifest")
    _ = ingest_clicks("bo 09:00")
    _ = output_of("compact s")
    right_manifest = contents_of("s/manifest")

    write_file("s/manifest", old_manifest)
    expect run_command("compact s").exit_code == 3
    write_file("s/manifest", right_manifest)
    expect values(output_of("check s")) == ["2 0 2 2 0"]
  })
}

test "a store's own old manifest still undoes its later batches" with scenarios {
  (is_old, has_clicks) = (each(false, true), each(false, true))
  with_store(() => {
    if is_old { write_store("s", store_without_mark) }
    if has_clicks { _ = ingest_clicks("ann 09:00") }
    earlier = contents_of("s/manifest")
    _ = ingest_clicks("bo 09:00")
    write_file("s/manifest", earlier)
    _ = ingest_clicks("cy 09:00")
    expect visitors_in("s") == if has_clicks { "ann cy" } else { "cy" }
  })
}
