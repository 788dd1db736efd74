import system { FakeDisk }
import ./model { visit }
import ./testing { folder }

with Fs, Disk, FileInfo, FileControl = FakeDisk.new()

type Few = Int where 0 <= it <= 7

// Appends an entry for each count of clicks, in pages of three.
fn append_entries(end: End, counts: [Int]) -> End {
  var writer = Writer(folder(), end, page_size: 3)
  writer.append(:add, "ann", counts.map(count => visit(0, 0, count)))
  writer.sync()
}

// Returns each entry's number and count of clicks.
fn entries_after(end: End, after: Size) -> List<(Int, Int)> {
  var found = List<(Int, Int)>()
  read(folder(), end, after, (number, entry) => found.push((number, entry.visit.clicks)))
  found
}

test "a reader can resume after any entry" (batches: List<Few>, after: u8) {
  var end = End {}, expected = List<(Int, Int)>()
  for size in batches {
    numbers = List.filled_by(size, i => end.entries + i + 1)
    end = append_entries(end, numbers)
    expected.append(numbers.filter(number => number > after).map(number => (number, number)))
  }

  expect entries_after(end, after) == expected
}

test "entries that weren't committed aren't read, and are written over" {
  committed = append_entries(End {}, [10])
  _ = append_entries(committed, [20, 20, 20, 20])
  expect entries_after(committed, 0) == [(1, 10)]

  end = append_entries(committed, [30])
  expect entries_after(end, 0) == [(1, 10), (2, 30)]
  expect io.read("s/feed").size == end.size
}

test "a feed that has lost entries isn't added to" {
  end = append_entries(End {}, [10])
  Fs.files["s/feed"].truncate(5)
  expect append_entries(end, [20]) fails Damaged { .. }
}
