// A sealed file has some rows for each of its visitors, in the order of their names, and is never
// changed. Its last block is an index of the others, so a lookup reads just one of them.
import bytes { Bytes }
import cursor
import io
import ./blocks { BlockFile }
import ./folders { place_of }

// A block ends with the visitor who takes it past this size.
const default_block_size = 16_384

// What's needed to open a sealed file.
pub data Seal is Bytes { name: Text, size: Size, index_digest: u64? }

data IndexEntry is Bytes { last_visitor: Text, start: Size, digest: u64? }

pub type Writer {
  pub readonly name: Text,
  file: BlockFile,
  block_size: Size,
  block: List<u8> = [],
  index: List<IndexEntry> = [],
  last_visitor: Text? = none,
}

pub fn Writer.new(folder: io.Folder, name: Str, block_size: Size = default_block_size) -> Writer {
  Writer { name, file: BlockFile(folder.create_new(name, none), 0), block_size }
}

// Visitors have to be added in order. One who has no rows is left out.
// allow(slow-guard): it goes through the same name anyway.
pub fn Writer.add<Row: Bytes<bytes.Anywhere>>(edit self, visitor: Str, rows: [Row]) {
  require if @last_visitor is some(last) { last < visitor }

  if rows.is_empty() { return }
  cursor.put_length_prefixed(edit @block, visitor)
  cursor.put_length_prefixed(edit @block, bytes.encode(rows))
  @last_visitor = visitor
  if @block.size >= @block_size { @end_block() }
}

fn Writer.end_block(edit self) {
  last_visitor = @last_visitor else panic("a block has a visitor")
  @index.push(IndexEntry { last_visitor, start: @file.size, digest: blocks.digest_of(@block) })
  @file.append(@block)
  @block.clear()
}

pub fn Writer.is_empty(self) -> Bool { @last_visitor is none }

// Makes the file's contents durable. Its name isn't until the folder is synced.
pub fn Writer.seal(take self) -> Seal {
  claim if succeeds { blocks.is_synced() }

  if not @block.is_empty() { @end_block() }
  index = bytes.encode(@index)
  @file.append(index)
  @file.sync()
  Seal { name: @name, size: @file.size, index_digest: blocks.digest_of(index) }
}

// A reader only moves forward, so it reads no block twice.
pub type Reader {
  file: BlockFile,
  index: List<IndexEntry>,
  next_block: Size = 0,
  block: List<u8> = [],
  position: Size = 0,
}

// One visitor's part of a block. `size` is how much of the block it takes.
type Entry { visitor: [u8], rows: [u8], size: Size }

fn first_entry(block: [u8]) -> Entry? {
  var input = cursor.new(block)
  visitor = input.length_prefixed() catch _ { return none }
  rows = input.length_prefixed() catch _ { return none }
  Entry { visitor, rows, size: input.position() }
}

pub fn Reader.new(folder: io.Folder, seal: Seal) -> Reader {
  file = BlockFile(folder.open(place_of(folder, seal.name)), seal.size)
  index = file.decode<List<IndexEntry>>(file.block_before(seal.size, seal.index_digest).payload)
  Reader { file, index }
}

// Whether the folder has the very file that was sealed, and not just something with its name.
pub fn is_present(folder: io.Folder, seal: Seal) -> Bool {
  found = folder.list().first_where(entry => entry.name == seal.name) else return false
  if found.stat.kind is not :file or found.stat.size != seal.size { return false }
  _ = Reader(folder, seal) catch blocks.Damaged(_) { return false }
  true
}

fn Reader.load_block(edit self, number: Size) {
  @block = @file.block_at(@index[number].start, @index[number].digest).payload
  @position = 0
  @next_block = number + 1
}

// Returns the first visitor that the reader hasn't passed.
pub fn Reader.next_visitor(edit self) -> Text? {
  if @position == @block.size {
    if @next_block == @index.size { return none }
    @load_block(@next_block)
  }

  entry = first_entry(@block[@position..]) else fail @file.damaged()
  Text(entry.visitor.utf8() else fail @file.damaged())
}

// Returns a visitor's rows, if there are any. Visitors have to be asked for in order.
pub fn Reader.rows_of<Row: Bytes<bytes.Anywhere> + Owned>(edit self, visitor: Str) -> List<Row> {
  if @next_block == 0 or @index[@next_block - 1].last_visitor < visitor {
    number = @index.partition_point(it => it.last_visitor < visitor)
    if number == @index.size { return [] }
    @load_block(number)
  }

  while @position < @block.size {
    entry = first_entry(@block[@position..]) else fail @file.damaged()
    if entry.visitor > visitor.bytes { break }
    @position += entry.size
    if entry.visitor == visitor.bytes { return @file.decode<List<Row>>(entry.rows) }
  }

  []
}

// Several sealed files that are read side by side, from the oldest to the newest.
pub type Stack { readers: List<Reader> }

pub fn Stack.new(folder: io.Folder, seals: [Seal]) -> Stack {
  Stack { readers: seals.map(seal => Reader(folder, seal)) }
}

// Returns the first visitor, in any of the files, whose rows haven't been read.
pub fn Stack.next_visitor(edit self) -> Text? {
  var first: Text? = none
  for edit reader in @readers { first = first_of(first, reader.next_visitor()) }
  first
}

pub fn first_of(take a: Text?, take b: Text?) -> Text? {
  if a is some(one) and b is some(other) and other < one { b } else { a else b }
}

pub fn Stack.all_rows_of<Row: Bytes<bytes.Anywhere> + Owned>(edit self, visitor: Str) -> List<Row> {
  var rows = List<Row>()
  for edit reader in @readers { rows.append(reader.rows_of<Row>(visitor)) }
  rows
}

// Returns a visitor's rows in the newest file that has any.
pub fn Stack.newest_rows_of<Row: Bytes<bytes.Anywhere> + Owned>(
  edit self,
  visitor: Str,
) -> List<Row> {
  var newest = List<Row>()
  for edit reader in @readers {
    rows = reader.rows_of<Row>(visitor)
    if not rows.is_empty() { newest = rows }
  }

  newest
}
