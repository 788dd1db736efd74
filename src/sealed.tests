import system { FakeDisk }
import ./testing { folder }

with Fs, Disk, FileInfo, FileControl = FakeDisk.new()

type BlockSize = Int where 1 <= it <= 40

fn write_file(rows: Map<Text, List<Int>>, block_size: Size) -> Seal {
  var writer = Writer(folder(), "f", block_size)
  for visitor in rows.keys().sorted() { writer.add(visitor, rows[visitor]) }
  writer.seal()
}

test "a scan finds each visitor who has rows" (rows: Map<Text, List<Int>>, block_size: BlockSize) {
  var reader = Reader(folder(), write_file(rows, block_size)), found = List<Text>()
  while reader.next_visitor() is some(visitor) {
    expect reader.rows_of<Int>(visitor) == rows[visitor]
    found.push(visitor)
  }

  expect found == rows.keys().filter(visitor => not rows[visitor].is_empty()).sorted()
}

test "a lookup skips the visitors in between" (stored: Set<u8>, asked: Set<u8>, size: BlockSize) {
  rows = Map.of(stored.keys(), number => ("v{number}", List.filled(2, Int(number))))
  var reader = Reader(folder(), write_file(rows, size))
  for visitor in asked.map(number => "v{number}").sorted() {
    expect reader.rows_of<Int>(visitor) == (rows.get(visitor) else [])
  }
}

test "a lookup doesn't read the blocks that it skips" {
  seal = write_file(Map.of(["ann", "bo", "cy"], name => (name, List.filled(1, 7))), 1)
  Fs.files["s/f"][10] ^= 1
  var skipping = Reader(folder(), seal), scanning = Reader(folder(), seal)
  expect skipping.rows_of<Int>("cy") == [7]
  expect scanning.next_visitor() fails blocks.Damaged { .. }
}
