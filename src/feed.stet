// The output feed: numbered entries, which are only ever added to.
//
// Its file has the store's mark, and then pages of entries. The first page holds the mark, and each
// later one holds the digest of the page before, so every page's digest depends on the mark.
import bytes { Bytes }
import clock
import file_details
import io
import ./blocks { BlockFile, Damaged }
import ./folders { place_of }
import ./grouping { Visit }
import ./ownership { feed_name }

const default_page_size = 1000

pub type Action = add | retract | finalize
pub data Entry { action: Action, visitor: Text, visit: Visit }

// A random number that tells a store from any other. One that an earlier build created has none.
pub type Mark = u64

const mark_size = 8  // bytes

// Where the feed ends. Anything after that in its file was never committed, and until there's an
// entry the file needn't be there.
//
// `last_page` is how a `LastBlock` is saved, under a name from before there were marks. Read it by
// calling `last_block`.
pub data End { size: Size = 0, entries: Size = 0, last_page: u64? = none }

// A feed ends in its mark until it has a page.
pub type LastBlock = mark(Mark?) | page(digest: u64?)

pub fn End.last_block(self) -> LastBlock {
  if @entries == 0 { :mark(@last_page) } else { :page(@last_page) }
}

pub fn End.of_new_store() -> End {
  mark = Mark(clock.random_id(Int.max_value()))
  End { size: mark_block(mark).size, last_page: mark }
}

fn mark_block(mark: Mark?) -> List<u8> { blocks.framed((mark else return []).le_bytes(), 0) }

// A feed that has no mark begins with a page, which is always longer.
fn mark_in(first_payload: [u8]) -> Mark? {
  if first_payload.size == mark_size { first_payload.le64(0) } else { none }
}

// Whether the folder's feed has this mark, or none if it has no sound first block to tell by.
pub fn has_mark(folder: io.Folder, mark: Mark?) -> Bool? {
  mark_in(try blocks.first_payload(folder, feed_name)) == mark
}

// Beside its entries, a page saves the `End` that came before it. `earlier` is that one's number of
// entries, and `previous_page` is its `LastBlock`.
data Page is Bytes { earlier: Size, entries: List<Entry>, previous_page: u64? }

fn Page.after(end: End) -> Page {
  Page { earlier: end.entries, entries: [], previous_page: end.last_page }
}

// `start` is where the page begins in the file.
fn Page.end_before(self, start: Size) -> End {
  End { size: start, entries: @earlier, last_page: @previous_page }
}

// `appended` is all that this writer has been given, and `written` the part that's in its file.
pub type Writer {
  file: BlockFile,
  page: Page,
  page_size: Size,
  pub readonly appended: ProofOnly<List<Entry>> = proof_only([]),
  written: ProofOnly<List<Entry>> = proof_only([]),
}
  claim @appended == @written + @page.entries

  // Each page goes after the last one, and goes on numbering where that stopped.
  claim every method { @file.size >= old @file.size }
  claim every method {
    @page.earlier - @written.size == old @page.earlier - (old @written).size
  }

pub spec fn entries_for(action: Action, visitor: Text, visits: [Visit]) -> [Entry] {
  visits.map(visit => Entry { action, visitor, visit })
}

spec fn has_one_name() -> Bool {
  last file_details.metadata_in returned some(found) and found.links <= 1
}

pub fn Writer.new(folder: io.Folder, end: End, page_size: Size = default_page_size) -> Writer {
  // Only what was never committed is cut off, and new entries go after all that was.
  claim never uses files except [files.read, io.Folder.save, open_unshared, io.File.resize]
  claim before io.Folder.save(_, _, _, _, _) { end.entries == 0 }
  claim before io.File.resize(_, size) { size == end.size }
  claim if succeeds {
    result.file.size == end.size and result.page.earlier == end.entries
  }

  // Neither happens until the file has been seen to have just one name.
  claim before io.File.resize(_, _) { has_one_name() }
  claim if succeeds { has_one_name() }

  match end.last_block() {
    :mark(mark) => folder.save(place_of(folder, feed_name), mark_block(mark))
    // Some other feed mustn't be cut short or added to.
    :page(_) => _ = page_before(open(folder, end), end)
  }

  file = open_unshared(folder, end)
  if file.size() > end.size { file.resize(end.size) }
  Writer { file: BlockFile(file, end.size), page: Page.after(end), page_size }
}

// Opens the feed to write. If `cp -al` has left it shared with another store, this one first gets a
// copy of its own. No other file needs that, since none is written again.
fn open_unshared(folder: io.Folder, end: End) -> io.File {
  place = place_of(folder, feed_name)
  loop {
    file = folder.open_to_write(place, create: false)
    if is_unshared(folder, place, file) { return file }
    folder.save_with(place, fill: add => file.read_with(0, end.size, add))
  }
}

// A change keeps its feed locked, since it may still write there after its own folder is removed.
fn is_unshared(folder: io.Folder, place: Str, file: io.File) -> Bool {
  file.lock(0s) catch io.Error { reason: :busy, .. } { return false }
  file_details.metadata_in(folder, place) is some(found) and found.links <= 1
}

pub fn Writer.append(edit self, action: Action, visitor: Str, visits: [Visit]) {
  claim if succeeds {
    @appended == old @appended + entries_for(action, visitor, visits)
  }

  for visit in visits {
    @page.entries.push(Entry { action, visitor, visit })
    @appended = proof_only(@appended + [Entry { action, visitor, visit }])
    if @page.entries.size >= @page_size { @end_page() }
  }
}

fn Writer.end_page(edit self) {
  claim @appended == old @appended
  claim if succeeds {
    any BlockFile.append(_, payload) returned _ { payload == bytes.encode(old @page) }
  }

  encoded = bytes.encode(@page)
  @file.append(encoded)
  @written = proof_only(@written + @page.entries)
  @page.earlier += @page.entries.size
  @page.previous_page = blocks.digest_of(encoded)
  @page.entries.clear()
}

// Makes the entries durable. The file's name isn't until the folder is synced.
pub fn Writer.sync(edit self) -> End {
  claim if succeeds { @written == old @appended and blocks.is_synced() }
  claim if succeeds {
    result.size == @file.size and result.entries == @page.earlier
  }

  if not @page.entries.is_empty() { @end_page() }
  @file.sync()
  @page.end_before(@file.size)
}

// Calls `f` with the number and the contents of each entry after the first `after`.
pub fn read<E>(
  folder: io.Folder,
  end: End,
  after: Size,
  f: fn(Int, Entry) fails E | io.Error | Damaged,
) {
  if after >= end.entries { return }
  file = open(folder, end)
  for page_end in reverse ends_of_pages_after(file, end, after) {
    (page, _) = page_before(file, page_end)
    for i, entry in page.entries {
      number = page.earlier + i + 1
      if number > after { f(number, entry) }
    }
  }
}

fn open(folder: io.Folder, end: End) -> BlockFile {
  BlockFile(folder.open(place_of(folder, feed_name)), end.size)
}

// Goes from the last page back, since each has the digest of the one before. So a reader who keeps
// up doesn't pay for the feed's length.
fn ends_of_pages_after(file: BlockFile, end: End, after: Size) -> List<End> {
  var ends = List<End>(), next = end
  while next.entries > after {
    ends.push(next)
    next = page_before(file, next).1
  }

  if next.last_block() is :mark(mark) and mark_in(file.block_at(0, digest: none).payload) != mark {
    fail file.damaged()
  }

  ends
}

// Returns the page that ends there, and where the feed ended before it.
fn page_before(file: BlockFile, end: End) -> (Page, End) {
  :page(digest) = end.last_block() else panic("there are entries before that end")
  block = file.block_before(end.size, digest)
  page = file.decode<Page>(block.payload)
  earlier_end = page.end_before(block.start)
  (page, earlier_end)
}
