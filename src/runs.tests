import system { FakeDisk }
import ./model { click, visit }
import ./testing { folder }

with Fs, Disk, FileInfo, FileControl = FakeDisk.new()

fn two_runs() -> List<Run> {
  var older = Writer(folder(), 1), newer = Writer(folder(), 2)
  older.add("bo", [click(0), click(60)], [visit(0, 0, 1), visit(60, 60, 1)])
  older.add("cy", [click(5)], [visit(5, 5, 1)])
  newer.add("ann", [click(7)], [visit(7, 7, 1)])
  newer.add("bo", [click(30)], [visit(0, 60, 3)])
  [older.seal() else panic("it has clicks"), newer.seal() else panic("it has clicks")]
}

test "a visitor's open visits are those in the newest run that has the visitor" {
  var open = OpenVisits(folder(), two_runs()), found = List<(Text, List<Visit>)>()
  while open.next_visitor() is some(visitor) { found.push((visitor, open.of(visitor))) }
  expect found == [("ann", [visit(7, 7, 1)]), ("bo", [visit(0, 60, 3)]), ("cy", [visit(5, 5, 1)])]
}

test "a visitor's clicks come from every run, in order of time" {
  var raw = RawClicks(folder(), two_runs())
  expect raw.of("bo") == [click(0), click(30), click(60)]
  expect raw.of("bob") == []
}

test "an empty run isn't sealed" { expect Writer(folder(), 1).seal() is none }
