// Every file in a store is a row of blocks, each laid out as
//
//     size (8 bytes) | payload | checksum (4 bytes) | size (8 bytes)
//
// The second size lets a reader walk backward from the end. The checksum starts from the block's
// position, so a block that's in the wrong place doesn't pass.
//
// That only shows that a block is sound. To show that it's the right one, whatever leads to a block
// keeps its digest: the manifest has that of each file's last block, which leads to the rest.
import bytes { Bytes }
import crc
import io
import xxh
import ./folders { place_of }

const header_size = 8
const trailer_size = 12

pub data Damaged { file: Text }

pub Damaged is Shown {
  fn text(self) -> LogLine { "{@file} is damaged" }
}

pub data Block { start: Size, end: Size, payload: List<u8> }

// A saved digest is optional, since the first stores were written without them.
pub fn digest_of(payload: [u8]) -> u64 { xxh.xxh64(payload) }

// Only the first `size` bytes of the file count. A crash may have left more.
pub type BlockFile { file: io.File, pub readonly size: Size }

// Returns the bytes of a block that will begin at `start`.
pub fn framed(payload: [u8], start: Size) -> List<u8> {
  var frame = List<u8>()
  frame.put_le64(u64(payload.size))
  frame.extend(payload)
  frame.put_le32(crc.crc32c(u32.wrap(start), frame))
  frame.put_le64(u64(payload.size))
  frame
}

pub fn BlockFile.new(take file: io.File, size: Size) -> BlockFile {
  if file.size() < size { fail Damaged { file: file.name } }
  BlockFile { file, size }
}

// Returns none unless there's a file with this name that begins with a sound block.
pub fn first_payload(folder: io.Folder, name: Str) -> List<u8>? {
  opened = folder.open(place_of(folder, name)) catch io.Error {
    reason: :missing | :is_folder | :not_file | :link,
    ..,
  } {
    return none
  }

  size = opened.size()
  block = BlockFile(opened, size).block_at(0, digest: none) catch Damaged(_) { return none }
  block.payload
}

pub fn BlockFile.damaged(self) -> Damaged { Damaged { file: @file.name } }

pub fn BlockFile.append(edit self, payload: [u8]) {
  // Nothing that counts is written over.
  claim before io.File.write_at(_, at, _) { at == old @size }
  claim @size >= old @size

  frame = framed(payload, @size)
  @file.write_at(@size, frame)
  @size += frame.size
}

// There has been a sync, and no write since.
pub spec fn is_synced() -> Bool {
  io.File.sync returned _ and after io.File.write_at returned _ { io.File.sync returned _ }
}

pub fn BlockFile.sync(self) { @file.sync() }

pub fn BlockFile.block_at(self, start: Size, digest: u64?) -> Block {
  // A payload is only returned if the file has its whole frame here, checksum and all.
  claim never uses files except [files.read]
  claim every contents: List<u8> {
    if succeeds and io.holds(@file.name, contents) {
      appears_at(contents, framed(result.payload, start), start)
    }
  }

  // What a crash left after the end is never read as a block.
  claim if succeeds { result.start == start and start < result.end <= @size }

  // Nor is a sound block that has another digest.
  claim if succeeds and digest is not none { digest == digest_of(result.payload) }

  size = @payload_size_at(start, room: @size - start)
  frame = @file.read_exact(start, header_size + size + trailer_size) else fail @damaged()
  payload = frame[header_size..header_size + size]
  if frame != framed(payload, start) { fail @damaged() }
  if digest is some(expected) and digest_of(payload) != expected { fail @damaged() }
  Block { start, end: start + frame.size, payload }
}

pub fn BlockFile.block_before(self, end: Size, digest: u64?) -> Block {
  claim if succeeds {
    result.end == end and BlockFile.block_at(digest: digest) returned result
  }

  size = @payload_size_at(end - header_size, room: end)
  block = @block_at(end - trailer_size - size - header_size, digest)
  if block.end != end { fail @damaged() }
  block
}

// Reads one of a block's two sizes, and checks that such a block fits in `room` bytes.
fn BlockFile.payload_size_at(self, at: Int, room: Int) -> Size {
  most = room - header_size - trailer_size
  if most < 0 { fail @damaged() }
  size = @file.read_exact(at, header_size)?.le64(0) else fail @damaged()
  if size > u64(most) { fail @damaged() }
  Size(size)
}

pub fn BlockFile.decode<T: Bytes<bytes.Anywhere> + Owned>(self, encoded: [u8]) -> T {
  bytes.try_decode<T>(encoded) else fail @damaged()
}
