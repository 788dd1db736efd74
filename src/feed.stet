// The output feed: numbered entries, in a file that only grows.
//
// Its first block is the store's mark, a random number that tells it from any other store. The
// first page has that in place of a digest, so every page's digest depends on it. A store that an
// earlier build created has no mark.
import bytes { Bytes }
import clock
import file_details
import io
import ./blocks { BlockFile, Damaged }
import ./folders { place_of }
import ./grouping { Visit }
import ./ownership { feed_name }

const default_page_size = 1000

pub type Action = add | retract | finalize
pub data Entry { action: Action, visitor: Text, visit: Visit }

// Where the feed ends. Anything after that in its file was never committed. Until there's an entry,
// `last_page` is the mark, and the file needn't be there.
pub data End { size: Size = 0, entries: Size = 0, last_page: u64? = none }

pub fn End.of_new_store() -> End {
  mark = u64(clock.random_id(Int.max_value()))
  End { size: mark_block(mark).size, last_page: mark }
}

fn mark_block(mark: u64?) -> List<u8> { blocks.framed((mark else return []).le_bytes(), 0) }

// A page is longer than a mark.
fn mark_in(payload: [u8]) -> u64? {
  if payload.size == 8 { payload.le64(0) } else { none }
}

// Whether the folder's feed has this mark, or none if it has no sound first block to tell by.
pub fn has_mark(folder: io.Folder, mark: u64?) -> Bool? {
  mark_in(try blocks.first_payload(folder, feed_name)) == mark
}

// Every other block is a page. `earlier` is the number of entries before it.
data Page is Bytes { earlier: Size, entries: List<Entry>, previous_page: u64? }

// `appended` is all that this writer has been given, and `written` the part that's in its file.
pub type Writer {
  file: BlockFile,
  page: Page,
  page_size: Size,
  pub readonly appended: ProofOnly<List<Entry>> = proof_only([]),
  written: ProofOnly<List<Entry>> = proof_only([]),
}
  claim @appended == @written + @page.entries

  // Each page goes after the last one, and goes on numbering where that stopped.
  claim every method { @file.size >= old @file.size }
  claim every method {
    @page.earlier - @written.size == old @page.earlier - (old @written).size
  }

pub spec fn entries_for(action: Action, visitor: Text, visits: [Visit]) -> [Entry] {
  visits.map(visit => Entry { action, visitor, visit })
}

spec fn has_one_name() -> Bool {
  last file_details.metadata_in returned some(found) and found.links <= 1
}

pub fn Writer.new(folder: io.Folder, end: End, page_size: Size = default_page_size) -> Writer {
  // Only what was never committed is cut off, and new entries go after all that was.
  claim never uses files except [files.read, io.Folder.save, open_unshared, io.File.resize]
  claim before io.Folder.save(_, _, _, _, _) { end.entries == 0 }
  claim before io.File.resize(_, size) { size == end.size }
  claim if succeeds {
    result.file.size == end.size and result.page.earlier == end.entries
  }

  // Neither happens until the file has been seen to have just one name.
  claim before io.File.resize(_, _) { has_one_name() }
  claim if succeeds { has_one_name() }

  if end.entries == 0 {
    folder.save(place_of(folder, feed_name), mark_block(end.last_page))
  } else {
    _ = page_before(open(folder, end), end)  // Some other feed mustn't be cut short or added to.
  }

  file = open_unshared(folder, end)
  if file.size() > end.size { file.resize(end.size) }
  Writer {
    file: BlockFile(file, end.size),
    page: Page { earlier: end.entries, entries: [], previous_page: end.last_page },
    page_size,
  }
}

// Opens the feed to write. If `cp -al` has left it shared with another store, this one first gets a
// copy of its own. No other file needs that, since none is written again.
fn open_unshared(folder: io.Folder, end: End) -> io.File {
  place = place_of(folder, feed_name)
  loop {
    file = folder.open_to_write(place, create: false)
    if is_unshared(folder, place, file) { return file }
    folder.save_with(place, fill: add => file.read_with(0, end.size, add))
  }
}

// A change keeps its feed locked, since it may still write there after its own folder is removed.
fn is_unshared(folder: io.Folder, place: Str, file: io.File) -> Bool {
  file.lock(0s) catch io.Error { reason: :busy, .. } { return false }
  file_details.metadata_in(folder, place) is some(found) and found.links <= 1
}

pub fn Writer.append(edit self, action: Action, visitor: Str, visits: [Visit]) {
  claim if succeeds {
    @appended == old @appended + entries_for(action, visitor, visits)
  }

  for visit in visits {
    @page.entries.push(Entry { action, visitor, visit })
    @appended = proof_only(@appended + [Entry { action, visitor, visit }])
    if @page.entries.size >= @page_size { @end_page() }
  }
}

fn Writer.end_page(edit self) {
  claim @appended == old @appended
  claim if succeeds {
    any BlockFile.append(_, payload) returned _ { payload == bytes.encode(old @page) }
  }

  encoded = bytes.encode(@page)
  @file.append(encoded)
  @written = proof_only(@written + @page.entries)
  @page.earlier += @page.entries.size
  @page.previous_page = blocks.digest_of(encoded)
  @page.entries.clear()
}

// Makes the entries durable. The file's name isn't until the folder is synced.
pub fn Writer.sync(edit self) -> End {
  claim if succeeds { @written == old @appended and blocks.is_synced() }
  claim if succeeds {
    result.size == @file.size and result.entries == @page.earlier
  }

  if not @page.entries.is_empty() { @end_page() }
  @file.sync()
  End { size: @file.size, entries: @page.earlier, last_page: @page.previous_page }
}

// Calls `f` with the number and the contents of each entry after the first `after`.
pub fn read<E>(
  folder: io.Folder,
  end: End,
  after: Size,
  f: fn(Int, Entry) fails E | io.Error | Damaged,
) {
  if after >= end.entries { return }
  file = open(folder, end)
  for page_end in reverse ends_of_pages_after(file, end, after) {
    (page, _) = page_before(file, page_end)
    for i, entry in page.entries {
      number = page.earlier + i + 1
      if number > after { f(number, entry) }
    }
  }
}

fn open(folder: io.Folder, end: End) -> BlockFile {
  BlockFile(folder.open(place_of(folder, feed_name)), end.size)
}

// Goes from the last page back, since each has the digest of the one before. So a reader who keeps
// up doesn't pay for the feed's length.
fn ends_of_pages_after(file: BlockFile, end: End, after: Size) -> List<End> {
  var ends = List<End>(), next = end
  while next.entries > after {
    ends.push(next)
    next = page_before(file, next).1
  }

  if next.entries == 0 and mark_in(file.block_at(0, digest: none).payload) != next.last_page {
    fail file.damaged()
  }

  ends
}

// Returns the page that ends there, and where the feed ended before it.
fn page_before(file: BlockFile, end: End) -> (Page, End) {
  block = file.block_before(end.size, end.last_page)
  page = file.decode<Page>(block.payload)
  start = End { size: block.start, entries: page.earlier, last_page: page.previous_page }
  (page, start)
}
