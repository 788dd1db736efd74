// Stores that are moved, restored, linked to or copied by hard links.
import io
import sim
import server/scenarios { CommandResult, check_all_or_nothing, check_concurrent, run_command }
import /src/main { failure, output_of, with_machine }
import /src/model
import ./helpers/files {
  all_files, copy_folder, manifest_of, names_in_store, on_machine, point_link,
}
import ./helpers/stores {
  Setup, StoreCommand, changeable, changes, clicks, filled, ingest_clicks, make_store, reads_of,
  state_of, visitors_in, with_store,
}

// Starts a command, and lets it go on until it has to wait.
fn start_slow(arguments: Str) -> scenarios.HostProcess {
  command = scenarios.start_command(arguments)
  scenarios.wait(1s)
  command
}

// Sends the rest of a command's input, and returns its exit code.
fn finish_slow(command: scenarios.HostProcess, input: Str) -> Int? {
  command.type_text(input)
  command.close_input()
  command.wait_for_exit(1m)
}

// What the store would show after this change.
fn state_after(change: StoreCommand, folder: Path) -> List<Text> {
  copy_folder(folder, "twin")
  _ = output_of(change.on("twin"))
  state_of("twin")
}

// Runs a command, and calls `meddle` just before its nth file operation. Returns none if it doesn't
// make that many.
fn run_meddled(arguments: Str, n: Int, meddle: concurrent fn()) -> CommandResult? {
  (outcome, meddled) =
    sim.pause_at_file_operation(n, 1m, () => run_command(arguments), _ => meddle())
  if n == 1 { expect meddled is not none }
  meddled.map(_ => outcome)
}

type Shop = a | b | c
type Change = StoreCommand where changes.has(it)
type Act = change(Change) | add(model.Visitor) | bad_batch | copy_from(Shop)
type Acts = List<(Shop, Act)> where it.size <= 8

// Does the same to three copies of a new store, first with whole copies and then with hard links.
fn check_copies(acts: [(Shop, Act)]) {
  with_machine(() => {
    for (top, by_links) in [("whole", false), ("linked", true)] {
      make_store("{top}/a", changeable)
      for name in ["b", "c"] { copy_folder("./{top}/a", "./{top}/{name}", by_links) }
      for (shop, act) in acts {
        folder = "{top}/{shop.name}"
        match act {
          :change(change) => _ = output_of(change.on(folder))
          :add(visitor) => _ = output_of("ingest {folder}", clicks("{visitor.name} 12:00"))
          :bad_batch => {
            input = clicks("dee 12:00") + "not json"
            expect run_command("ingest {folder} --run-size 1", input: input).exit_code == 1
          }
          :copy_from(other) => if other != shop {
            copy_folder("./{top}/{other.name}", "./{top}/{shop.name}", by_links)
          }
        }
      }
    }

    for shop in Shop.all {
      expect state_of("linked/{shop.name}") == state_of("whole/{shop.name}")
    }
  })
}

fn with_linked_copy(scene: fn()) {
  with_machine(() => {
    make_store("s", Setup { ..changeable, batches: ["ann 09:00"] })
    copy_folder("s", "trial", by_links: true)
    on_machine(() => io.sync("trial"))
    scene()
  })
}

const both_reads: List<Text> = reads_of("s") + ["feed trial", "check trial"]

test "a running change and a waiting one leave a restored backup alone" with scenarios {
  (input, kept) = each((clicks("bo 09:00"), "ann bo dee"), ("", "ann dee"))
  with_store(() => {
    _ = ingest_clicks("ann 09:00")
    copy_folder("s", "backup")
    (running, waiting) = (start_slow("ingest s"), start_slow("ingest s"))
    on_machine(() => io.rename("s", "old"))
    copy_folder("backup", "s")
    _ = ingest_clicks("cy 09:00")

    expect finish_slow(running, input) == 0
    expect finish_slow(waiting, clicks("dee 09:00")) == 0
    expect (visitors_in("s"), visitors_in("old")) == ("ann cy", kept)
  })
}

test "a running change leaves alone the store that its link is pointed to" with scenarios {
  with_store(() => {
    _ = ingest_clicks("ann 09:00")
    _ = output_of("init old")
    point_link("current", "old")
    running = start_slow("ingest current")
    point_link("current", "s")

    expect finish_slow(running, clicks("bo 09:00")) == 0
    expect (visitors_in("s"), visitors_in("old")) == ("ann", "bo")
  })
}

test "whenever a store takes another's place, a change is made to just one of them" with scenarios {
  (change, is_link) = (each(changes), each(false, true))
  with_machine(() => {
    make_store("a", Setup { ..changeable, batches: ["ann 09:00"] })
    make_store("b", Setup { ..changeable, batches: ["cy 09:00", "dee 09:00"] })
    only_a = (state_after(change, "a"), state_of("b"))
    only_b = (state_of("a"), state_after(change, "b"))
    for n in 1..Int.max_value() {
      copy_folder("a", "first")
      copy_folder("b", "second")
      on_machine(() => io.remove_tree("s"))
      if is_link { point_link("s", "first") } else { on_machine(() => io.rename("first", "s")) }
      outcome = run_meddled(change.on("s"), n, () => {
        if is_link { return point_link("s", "second") }
        on_machine(() => io.rename("s", "first"))
        on_machine(() => io.rename("second", "s"))
      }) else break

      expect outcome.exit_code == 0
      expect [only_a, only_b].has((state_of("first"), state_of("s")))
    }
  })
}

test "a file may be a link to a subfolder, but not to another store" with scenarios {
  name = each(all_files)
  with_store(filled, () => {
    copy_folder("s", "t")
    copy_folder("t", "s/moved")
    point_link("s/{name}", "../t/{name}")
    expect run_command("compact s")
      == failure(3, "\"s/{name}\": it's a symbolic link, which isn't followed")

    point_link("s/{name}", "./moved/{name}")
    _ = ingest_clicks("cy 10:00")
    expect (visitors_in("s"), visitors_in("t")) == ("ann ann bo cy", "ann ann bo")
  })
}

test "changing a copy that's made by hard links leaves the original alone" with scenarios {
  with_store(() => {
    _ = ingest_clicks("ann 09:00")
    copy_folder("s", "trial", by_links: true)
    _ = ingest_clicks("bo 09:00")
    _ = output_of("set-lateness trial 48h")
    expect (visitors_in("s"), visitors_in("trial")) == ("ann bo", "ann")
  })
}

test "copies that are made by hard links go on just as whole copies do" (acts: Acts)
    with scenarios {
  check_copies(acts)
}

test "copies that are made by hard links may be changed in either order" with scenarios {
  acts = [Act.add(:ann), :bad_batch, :copy_from(:a)]
  check_copies([
    (:a, each(acts)),
    (:b, each(acts)),
    (each(Shop.a, :b), :add(:bo)),
    (each(Shop.a, :b), each(acts)),
  ])
}

test "a change never harms a copy that's made by hard links as it runs" with scenarios {
  (change, is_removed) = (each(StoreCommand.ingest, :compact), each(false, true))
  with_machine(() => {
    make_store("a", Setup { ..changeable, batches: ["ann 09:00"] })
    changed = state_after(change, "a")
    for n in 1..Int.max_value() {
      copy_folder("a", "s")
      outcome = run_meddled(change.on("s"), n, () => {
        copy_folder("s", "trial", by_links: true)
        if is_removed { on_machine(() => io.remove_tree("s")) }
        _ = output_of("ingest trial", clicks("cy 12:00"))
        copy_folder("trial", "kept")
      }) else break

      expect state_of("trial") == state_of("kept")
      if not is_removed { expect (outcome.exit_code, state_of("s")) == (0, changed) }
    }
  })
}

test "a store and a copy that's made by hard links can be changed at once" with scenarios {
  with_linked_copy(() => {
    check_concurrent(
      StoreCommand.ingest.on("s"),
      StoreCommand.compact.on("trial"),
      reads: both_reads,
    )
  })
}

test "whatever fails, a store with hard links takes a batch whole or not at all" with scenarios {
  with_linked_copy(() => check_all_or_nothing("ingest s sample", reads: both_reads))
}

test "whatever fails in a store with hard links, a later change clears away what's left"
    with scenarios {
  with_linked_copy(() => {
    simulate(() => _ = run_command("ingest s sample"))
    for folder in ["trial", "s"] { _ = output_of("ingest {folder}") }
    expect names_in_store() == (manifest_of("s").sealed_files() + ["feed", "manifest"]).sorted()
  })
}
