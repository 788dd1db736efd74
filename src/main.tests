// Runs the real main on a simulated machine. The tests that do so are in scenarios/, which has a
// file for each topic.
import sim
import server/scenarios {
  CommandResult, check_all_or_nothing, check_concurrent, run_command, write_file,
}
import ./model
import ./scenarios/helpers/files {
  Damage, all_files, contents_of, copy_folder, damage_file, files_on_disk, forge_manifest,
  manifest_of, names_in_store, on_machine, point_link,
}
import ./scenarios/helpers/old_stores {
  store_with_fixed_limit, store_with_old_ties, store_without_digests, store_without_mark,
  store_without_sources, with_old_store, write_store,
}
import ./scenarios/helpers/stores {
  Setup, StoreCommand, changeable, changes, check_each_pair, clicks, everyday_commands, filled,
  ingest_clicks, make_store, reads_of, state_of, values, visitors_in, with_store,
}

pub fn with_machine(scene: fn()) { scenarios.run(main, autostart: false, scene) }

// Runs a command that has to succeed, and returns what it prints.
pub fn output_of(arguments: Str, input: Str = "") -> Text {
  outcome = run_command(arguments, input: input)
  expect (outcome.exit_code, outcome.stderr) == (0, "")
  outcome.stdout
}

pub fn failure(exit_code: Int, message: Str) -> CommandResult {
  CommandResult { exit_code, stderr: "visits: {message}\n" }
}

test "an old manifest doesn't make a change delete the newer files" with scenarios {
  with_store(() => {
    _ = ingest_clicks("ann 09:00")
    old_manifest = contents_of("s/manifest")
    _ = ingest_clicks("bo 09:00")
    _ = output_of("compact s")
    right_manifest = contents_of("s/manifest")

    write_file("s/manifest", old_manifest)
    expect run_command("compact s").exit_code == 3
    write_file("s/manifest", right_manifest)
    expect values(output_of("check s")) == ["2 0 2 2 0"]
  })
}

test "a store that has no digests is still read and changed" with scenarios {
  with_old_store(store_without_digests, () => {
    expect values(output_of("check s")) == ["2 0 1 1 1"]
    earlier_feed = output_of("feed s")
    expect values(ingest_clicks("ann 10:10")) == ["1 0 0 2"]
    _ = output_of("compact s")
    expect output_of("feed s") == earlier_feed + output_of("feed s --after 3")
    expect values(output_of("list s"))
      == ["ann 06:00 06:00 1 direct true", "ann 10:00 10:10 2 direct false"]
    expect values(output_of("check s")) == ["3 0 2 1 1"]
  })
}

test "an old store that has lost its manifest isn't taken for no store" with scenarios {
  with_old_store(store_without_digests, () => {
    scenarios.remove_file("s/manifest")
    expect run_command("check s") == failure(3, `"s/manifest": no such file or folder`)
  })
}

test "whatever fails, a later change clears away what's left, with old names too" with scenarios {
  with_old_store(store_without_digests, () => {
    write_file("s/260101.clicks", clicks("ann 10:10"))
    simulate(() => _ = run_command("compact s"))
    _ = output_of("ingest s s/260101.clicks")

    // The power may be cut after that too, and bring back the files that it replaced. An empty
    // batch replaces none.
    _ = output_of("ingest s")
    expect names_in_store()
      == (manifest_of("s").sealed_files() + ["260101.clicks", "feed", "manifest"]).sorted()
  })
}

const old_visits: List<Text> = [
  "ann 06:00 06:00 2 direct true",
  "ann 10:00 10:00 3 direct false",
  "bo 10:00 10:01 2 direct false",
]

test "a store whose ties went by spelling is read as it is, and passes check" with scenarios {
  with_old_store(store_with_old_ties, () => {
    expect values(output_of("list s")) == old_visits
    expect values(output_of("check s")) == ["7 0 5 2 1"]

    // Those credits would be wrong in a newer store.
    forge_manifest((edit forged) => { forged.tie_rule = :named_first })
    expect run_command("check s")
      == failure(3, "the open visits of ann don't match the feed or the raw clicks")
  })
}

const tie_corrections: List<Text> = [
  "7 retract ann 10:00 10:00 3 direct",
  "8 add ann 10:00 10:00 3 email",
]

test "an old store's open ties are corrected once, by a compaction or any new batch"
    with scenarios {
  command =
    each("compact s", "set-lateness s 6h", "ingest s", "ingest s late", "ingest s --batch 8")
  with_old_store(store_with_old_ties, () => {
    write_file("late", clicks("cy 01:00"))
    earlier_feed = output_of("feed s")
    for entries in [2, 0] {
      expect json.parse(output_of(command)).at("feed_entries").int() == entries
      expect output_of("feed s").starts_with(earlier_feed)
      expect values(output_of("feed s --after 6")) == tie_corrections
      expect values(output_of("list s"))
        == [old_visits[0], "ann 10:00 10:00 3 email false", old_visits[2]]
      _ = output_of("check s")
    }
  })
}

test "an old tie is corrected before its visit is finalized" with scenarios {
  command = each("compact s --advance-to 2026-01-01T14:00:00Z", "ingest s in --run-size 1")
  with_old_store(store_with_old_ties, () => {
    write_file("in", clicks("cy 14:00"))
    _ = output_of(command)
    expect values(output_of("feed s --after 6"))[..2] == tie_corrections
    expect values(output_of("list s ann")) == [old_visits[0], "ann 10:00 10:00 3 email true"]
    _ = output_of("check s")
  })
}

test "a new click in an old tie doesn't beat a campaign that had lost to direct" with scenarios {
  with_old_store(store_with_old_ties, () => {
    _ = ingest_clicks("ann 10:00 social")
    expect values(output_of("list s ann")) == [old_visits[0], "ann 10:00 10:00 4 email false"]
  })
}

test "a retry or a refused batch leaves old ties for the next change" with scenarios {
  (options, extra, exit_code) = each(("--batch 7", "", 0), ("--batch 6", "", 1), ("", "bad", 1))
  with_old_store(store_with_old_ties, () => {
    before = state_of("s")
    outcome = run_command("ingest s {options}", input: clicks("ann 10:00 email") + extra)
    expect outcome.exit_code == exit_code
    expect state_of("s") == before
    _ = output_of("compact s")
    expect values(output_of("feed s --after 6")) == tie_corrections
  })
}

test "retiring a source corrects old ties, and adding one doesn't" with scenarios {
  with_old_store(store_with_old_ties, () => {
    for name in ["default", "web"] { _ = output_of("add-source s {name}") }
    expect values(output_of("sources s")) == ["default true 10:01 7 0 7", "web true 10:01 0 0"]
    expect output_of("feed s --after 6") == ""
    expect values(output_of("retire-source s default")) == ["0 0 0 2"]
    expect values(output_of("feed s --after 6")) == tie_corrections
  })
}

test "another store's clicks aren't taken for a correction" with scenarios {
  with_old_store(store_without_digests, () => {
    _ = output_of("init t")
    _ = output_of("ingest t", clicks("ann 10:00 social"))
    write_file("s/sealed-000001.clicks", contents_of("t/sealed-000001.clicks"))
    forge_manifest((edit forged) => { forged.runs[0].clicks = manifest_of("t").runs[0].clicks })
    expect run_command("compact s")
      == failure(3, "the open visits of ann don't match the feed or the raw clicks")
  })
}

test "whatever fails, old ties are corrected along with the batch or not at all" with scenarios {
  with_old_store(store_with_old_ties, () => {
    write_file("in", clicks("bo 10:10"))
    check_all_or_nothing("ingest s in", reads: reads_of("s"))
  })
}

test "a store from before sources keeps its clock, its counts and its last batch" with scenarios {
  with_old_store(store_without_sources, () => {
    expect values(output_of("stats s")) == ["1800 7200 10:00 1 2 1 1 0 1 1 0"]
    expect values(output_of("sources s")) == ["default true 10:00 1 2 7"]
    expect values(ingest_clicks("ann 10:00, bo 07:00, cy 07:00", "--batch 7")) == ["0 0 0 0"]
    expect values(ingest_clicks("bo 08:00, cy 07:59", "--batch 8")) == ["1 1 0 1"]
    expect values(output_of("sources s")) == ["default true 10:00 2 3 8"]
    expect values(output_of("check s")) == ["2 3 2 2 0"]
  })
}

test "a command that corrects old ties can run beside another" with scenarios {
  with_old_store(store_with_old_ties, () => check_each_pair(everyday_commands(), ["compact s"]))
}

test "a visit that an earlier build finalized is safe from a longer limit" with scenarios {
  files = each(store_without_digests, store_with_old_ties, store_with_fixed_limit)
  with_old_store(files, () => {
    _ = output_of("set-lateness s 6h")
    expect values(ingest_clicks("ann 06:30, ann 06:31")) == ["1 1 0 1"]
    _ = output_of("check s")
  })
}

// Starts a command, and lets it go on until it has to wait.
fn start_slow(arguments: Str) -> scenarios.HostProcess {
  command = scenarios.start_command(arguments)
  scenarios.wait(1s)
  command
}

// Sends the rest of a command's input, and returns its exit code.
fn finish_slow(command: scenarios.HostProcess, input: Str) -> Int? {
  command.type_text(input)
  command.close_input()
  command.wait_for_exit(1m)
}

test "a running change and a waiting one leave a restored backup alone" with scenarios {
  (input, kept) = each((clicks("bo 09:00"), "ann bo dee"), ("", "ann dee"))
  with_store(() => {
    _ = ingest_clicks("ann 09:00")
    copy_folder("s", "backup")
    (running, waiting) = (start_slow("ingest s"), start_slow("ingest s"))
    on_machine(() => io.rename("s", "old"))
    copy_folder("backup", "s")
    _ = ingest_clicks("cy 09:00")

    expect finish_slow(running, input) == 0
    expect finish_slow(waiting, clicks("dee 09:00")) == 0
    expect (visitors_in("s"), visitors_in("old")) == ("ann cy", kept)
  })
}

test "a running change leaves alone the store that its link is pointed to" with scenarios {
  with_store(() => {
    _ = ingest_clicks("ann 09:00")
    _ = output_of("init old")
    point_link("current", "old")
    running = start_slow("ingest current")
    point_link("current", "s")

    expect finish_slow(running, clicks("bo 09:00")) == 0
    expect (visitors_in("s"), visitors_in("old")) == ("ann", "bo")
  })
}

// What the store would show after this change.
fn state_after(change: StoreCommand, folder: Path) -> List<Text> {
  copy_folder(folder, "twin")
  _ = output_of(change.on("twin"))
  state_of("twin")
}

// Runs a command, and calls `meddle` just before its nth file operation. Returns none if it doesn't
// make that many.
fn run_meddled(arguments: Str, n: Int, meddle: concurrent fn()) -> CommandResult? {
  (outcome, meddled) =
    sim.pause_at_file_operation(n, 1m, () => run_command(arguments), _ => meddle())
  if n == 1 { expect meddled is not none }
  meddled.map(_ => outcome)
}

test "whenever a store takes another's place, a change is made to just one of them" with scenarios {
  (change, is_link) = (each(changes), each(false, true))
  with_machine(() => {
    make_store("a", Setup { ..changeable, batches: ["ann 09:00"] })
    make_store("b", Setup { ..changeable, batches: ["cy 09:00", "dee 09:00"] })
    only_a = (state_after(change, "a"), state_of("b"))
    only_b = (state_of("a"), state_after(change, "b"))
    for n in 1..Int.max_value() {
      copy_folder("a", "first")
      copy_folder("b", "second")
      on_machine(() => io.remove_tree("s"))
      if is_link { point_link("s", "first") } else { on_machine(() => io.rename("first", "s")) }
      outcome = run_meddled(change.on("s"), n, () => {
        if is_link { return point_link("s", "second") }
        on_machine(() => io.rename("s", "first"))
        on_machine(() => io.rename("second", "s"))
      }) else break

      expect outcome.exit_code == 0
      expect [only_a, only_b].has((state_of("first"), state_of("s")))
    }
  })
}

test "a file may be a link to a subfolder, but not to another store" with scenarios {
  name = each(all_files)
  with_store(filled, () => {
    copy_folder("s", "t")
    copy_folder("t", "s/moved")
    point_link("s/{name}", "../t/{name}")
    expect run_command("compact s")
      == failure(3, "\"s/{name}\": it's a symbolic link, which isn't followed")

    point_link("s/{name}", "./moved/{name}")
    _ = ingest_clicks("cy 10:00")
    expect (visitors_in("s"), visitors_in("t")) == ("ann ann bo cy", "ann ann bo")
  })
}

test "changing a copy that's made by hard links leaves the original alone" with scenarios {
  with_store(() => {
    _ = ingest_clicks("ann 09:00")
    copy_folder("s", "trial", by_links: true)
    _ = ingest_clicks("bo 09:00")
    _ = output_of("set-lateness trial 48h")
    expect (visitors_in("s"), visitors_in("trial")) == ("ann bo", "ann")
  })
}

type Shop = a | b | c
type Change = StoreCommand where changes.has(it)
type Act = change(Change) | add(model.Visitor) | bad_batch | copy_from(Shop)
type Acts = List<(Shop, Act)> where it.size <= 8

// Does the same to three copies of a new store, first with whole copies and then with hard links.
fn check_copies(acts: [(Shop, Act)]) {
  with_machine(() => {
    for (top, by_links) in [("whole", false), ("linked", true)] {
      make_store("{top}/a", changeable)
      for name in ["b", "c"] { copy_folder("./{top}/a", "./{top}/{name}", by_links) }
      for (shop, act) in acts {
        folder = "{top}/{shop.name}"
        match act {
          :change(change) => _ = output_of(change.on(folder))
          :add(visitor) => _ = output_of("ingest {folder}", clicks("{visitor.name} 12:00"))
          :bad_batch => {
            input = clicks("dee 12:00") + "not json"
            expect run_command("ingest {folder} --run-size 1", input: input).exit_code == 1
          }
          :copy_from(other) => if other != shop {
            copy_folder("./{top}/{other.name}", "./{top}/{shop.name}", by_links)
          }
        }
      }
    }

    for shop in Shop.all {
      expect state_of("linked/{shop.name}") == state_of("whole/{shop.name}")
    }
  })
}

test "copies that are made by hard links go on just as whole copies do" (acts: Acts)
    with scenarios {
  check_copies(acts)
}

test "copies that are made by hard links may be changed in either order" with scenarios {
  acts = [Act.add(:ann), :bad_batch, :copy_from(:a)]
  check_copies([
    (:a, each(acts)),
    (:b, each(acts)),
    (each(Shop.a, :b), :add(:bo)),
    (each(Shop.a, :b), each(acts)),
  ])
}

test "a change never harms a copy that's made by hard links as it runs" with scenarios {
  (change, is_removed) = (each(StoreCommand.ingest, :compact), each(false, true))
  with_machine(() => {
    make_store("a", Setup { ..changeable, batches: ["ann 09:00"] })
    changed = state_after(change, "a")
    for n in 1..Int.max_value() {
      copy_folder("a", "s")
      outcome = run_meddled(change.on("s"), n, () => {
        copy_folder("s", "trial", by_links: true)
        if is_removed { on_machine(() => io.remove_tree("s")) }
        _ = output_of("ingest trial", clicks("cy 12:00"))
        copy_folder("trial", "kept")
      }) else break

      expect state_of("trial") == state_of("kept")
      if not is_removed { expect (outcome.exit_code, state_of("s")) == (0, changed) }
    }
  })
}

fn with_linked_copy(scene: fn()) {
  with_machine(() => {
    make_store("s", Setup { ..changeable, batches: ["ann 09:00"] })
    copy_folder("s", "trial", by_links: true)
    on_machine(() => io.sync("trial"))
    scene()
  })
}

const both_reads: List<Text> = reads_of("s") + ["feed trial", "check trial"]

test "a store and a copy that's made by hard links can be changed at once" with scenarios {
  with_linked_copy(() => {
    check_concurrent(
      StoreCommand.ingest.on("s"),
      StoreCommand.compact.on("trial"),
      reads: both_reads,
    )
  })
}

test "whatever fails, a store with hard links takes a batch whole or not at all" with scenarios {
  with_linked_copy(() => check_all_or_nothing("ingest s sample", reads: both_reads))
}

test "whatever fails in a store with hard links, a later change clears away what's left"
    with scenarios {
  with_linked_copy(() => {
    simulate(() => _ = run_command("ingest s sample"))
    for folder in ["trial", "s"] { _ = output_of("ingest {folder}") }
    expect names_in_store() == (manifest_of("s").sealed_files() + ["feed", "manifest"]).sorted()
  })
}

test "a new store's manifest doesn't erase another store" with scenarios {
  with_store(filled, () => {
    (own, state) = (contents_of("s/manifest"), state_of("s"))
    _ = output_of("init fresh")
    write_file("s/manifest", contents_of("fresh/manifest"))
    for command in ["check s", "compact s"] { expect run_command(command).exit_code == 3 }

    write_file("s/manifest", own)
    expect state_of("s") == state
  })
}

// From a store that has never been changed to one whose visits are all final.
const stages: List<Setup> = [
  changeable,
  Setup { ..changeable, then: :empty_batch },
  Setup { ..changeable, batches: filled.batches[..1] },
  Setup { ..changeable, batches: filled.batches },
  Setup { ..changeable, batches: filled.batches, then: :compact },
]

// Under this manifest, `check` and each change have to fail, and leave every file as it is.
fn check_foreign(foreign: [u8]) {
  write_file("s/manifest", foreign)
  files = files_on_disk()
  for command in changes.map(change => change.on("s")) + ["check s", "feed s"] {
    expect run_command(command).exit_code == 3
    expect files_on_disk() == files
  }
}

test "another store's manifest is refused, whatever either store has in it" with scenarios {
  (ours, theirs) = (each(stages[1..]), each(stages))
  with_machine(() => {
    make_store("s", ours)
    make_store("t", theirs)
    check_foreign(contents_of("t/manifest"))
  })
}

test "a new manifest is refused in a store that an earlier build wrote" with scenarios {
  files =
    each(store_without_digests, store_with_old_ties, store_without_sources, store_with_fixed_limit)
  theirs = each(stages)
  with_old_store(files, () => {
    make_store("t", theirs)
    check_foreign(contents_of("t/manifest"))
  })
}

test "a new manifest is refused in a store whose feed is damaged too" with scenarios {
  damage = each(Damage.all)
  with_machine(() => {
    make_store("s", Setup { ..changeable, batches: filled.batches })
    make_store("t", changeable)
    damage_file("feed", damage, 0)
    check_foreign(contents_of("t/manifest"))
  })
}

test "an earlier build's empty manifest is refused in a new store" with scenarios {
  ours = each(stages[1..])
  with_machine(() => {
    make_store("s", ours)
    write_store("t", store_without_mark)
    check_foreign(contents_of("t/manifest"))
  })
}

test "whatever fails, a store's first batch is stored whole or not at all" with scenarios {
  (is_old, has_feed) = (each(false, true), each(false, true))
  with_store(() => {
    if is_old { write_store("s", store_without_mark) }
    if has_feed { _ = output_of("ingest s") }
    write_file("s/20260101.clicks", clicks("ann 09:30, bo 14:00"))
    check_all_or_nothing("ingest s s/20260101.clicks", reads: reads_of("s"))
  })
}

test "a reader doesn't take a first batch's files for another store's" with scenarios {
  (first, second) = each(("check s", "ingest s sample"), ("ingest s sample", "check s"))
  with_machine(() => {
    make_store("s", changeable)
    check_concurrent(first, second, reads: reads_of("s"))
  })
}

test "a store's own old manifest still undoes its later batches" with scenarios {
  (is_old, has_clicks) = (each(false, true), each(false, true))
  with_store(() => {
    if is_old { write_store("s", store_without_mark) }
    if has_clicks { _ = ingest_clicks("ann 09:00") }
    earlier = contents_of("s/manifest")
    _ = ingest_clicks("bo 09:00")
    write_file("s/manifest", earlier)
    _ = ingest_clicks("cy 09:00")
    expect visitors_in("s") == if has_clicks { "ann cy" } else { "cy" }
  })
}
