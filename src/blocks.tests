import system { FakeDisk }

with Fs, Disk, FileInfo, FileControl = FakeDisk.new()

// Writes the file "f", and returns its size.
fn write_blocks(payloads: [List<u8>]) -> Size {
  var file = BlockFile(io.create_new("f", none), 0)
  for payload in payloads { file.append(payload) }
  file.size
}

fn read_forward(size: Size) -> List<List<u8>> {
  file = BlockFile(io.open("f"), size)
  var payloads = List<List<u8>>(), at: Size = 0
  while at < size {
    block = file.block_at(at, digest: none)
    payloads.push(block.payload)
    at = block.end
  }

  payloads
}

fn read_backward(size: Size) -> List<List<u8>> {
  file = BlockFile(io.open("f"), size)
  var payloads = List<List<u8>>(), at = size
  while at > 0 {
    block = file.block_before(at, digest: none)
    payloads.insert(0, block.payload)
    at = block.start
  }

  payloads
}

test "blocks read back in both directions" (payloads: List<List<u8>>) {
  size = write_blocks(payloads)
  expect read_forward(size) == payloads
  expect read_backward(size) == payloads
}

test "a change to any byte is noticed" {
  size = write_blocks([[1, 2, 3], [4]])
  (at, flipped) = (each(0..size), u8(each(1, 128, 255)))
  Fs.files["f"][at] ^= flipped
  expect read_forward(size) fails Damaged { file: "f" }
  expect read_backward(size) fails Damaged { file: "f" }
}

test "a file that's cut short, zeroed or reordered is noticed" {
  size = write_blocks([[1], [2]])
  whole = io.read("f")
  Fs.files["f"] = each(copy whole[..21], List.filled(size, u8(0)), whole[21..] + whole[..21])
  expect read_forward(size) fails Damaged { file: "f" }
}

test "a last size that leads back to an earlier block is noticed" {
  size = write_blocks([[1], [2]])
  Fs.files["f"][size - header_size] += 21
  expect read_backward(size) fails Damaged { file: "f" }
}
