// The output feed: numbered entries, in a file that only grows.
import bytes { Bytes }
import io
import ./blocks { BlockFile, Damaged }
import ./grouping { Visit }

const default_page_size = 1000

pub type Action = add | retract | finalize
pub data Entry { action: Action, visitor: Text, visit: Visit }

// Where the feed ends. Anything after that in its file was never committed.
pub data End { size: Size = 0, entries: Size = 0 }

// Each block is a page. `earlier` is the number of entries before it.
data Page is Bytes { earlier: Size, entries: List<Entry> }

// `appended` is all that this writer has been given, and `written` the part that's in its file.
pub type Writer {
  file: BlockFile,
  page: Page,
  page_size: Size,
  pub readonly appended: ProofOnly<List<Entry>> = proof_only([]),
  written: ProofOnly<List<Entry>> = proof_only([]),
}
  claim @appended == @written + @page.entries

  // Each page goes after the last one, and goes on numbering where that stopped.
  claim every method { @file.size >= old @file.size }
  claim every method {
    @page.earlier - @written.size == old @page.earlier - (old @written).size
  }

pub spec fn entries_for(action: Action, visitor: Text, visits: [Visit]) -> [Entry] {
  visits.map(visit => Entry { action, visitor, visit })
}

pub fn Writer.new(folder: Path, end: End, page_size: Size = default_page_size) -> Writer {
  // Only what was never committed is cut off, and new entries go after all that was.
  claim never uses files except [files.read, io.open_to_write, io.File.resize]
  claim before io.File.resize(_, size) { size == end.size }
  claim if succeeds {
    result.file.size == end.size and result.page.earlier == end.entries
  }

  file = io.open_to_write("{folder}/feed", create: end.size == 0, durable: false)
  if file.size() > end.size { file.resize(end.size) }
  Writer {
    file: BlockFile(file, end.size),
    page: Page { earlier: end.entries, entries: [] },
    page_size,
  }
}

pub fn Writer.append(edit self, action: Action, visitor: Str, visits: [Visit]) {
  claim if succeeds {
    @appended == old @appended + entries_for(action, visitor, visits)
  }

  for visit in visits {
    @page.entries.push(Entry { action, visitor, visit })
    @appended = proof_only(@appended + [Entry { action, visitor, visit }])
    if @page.entries.size >= @page_size { @end_page() }
  }
}

fn Writer.end_page(edit self) {
  claim @appended == old @appended
  claim if succeeds {
    any BlockFile.append(_, payload) returned _ { payload == bytes.encode(old @page) }
  }

  @file.append(bytes.encode(@page))
  @written = proof_only(@written + @page.entries)
  @page.earlier += @page.entries.size
  @page.entries.clear()
}

// Makes the entries durable. The file's name isn't until the folder is synced.
pub fn Writer.sync(edit self) -> End {
  claim if succeeds { @written == old @appended and blocks.is_synced() }
  claim if succeeds {
    result.size == @file.size and result.entries == @page.earlier
  }

  if not @page.entries.is_empty() { @end_page() }
  @file.sync()
  End { size: @file.size, entries: @page.earlier }
}

// Calls `f` with the number and the contents of each entry after the first `after`.
pub fn read<E>(
  folder: Path,
  end: End,
  after: Size,
  f: fn(Int, Entry) fails E | io.Error | Damaged,
) {
  if after >= end.entries { return }
  file = BlockFile(io.open("{folder}/feed"), end.size)
  var position = if after == 0 { 0 } else { start_of_page_after(file, after) }
  while position < file.size {
    block = file.block_at(position)
    page = file.decode<Page>(block.payload)
    for i, entry in page.entries {
      number = page.earlier + i + 1
      if number > after { f(number, entry) }
    }

    position = block.end
  }
}

// Searches from the end, so a reader who keeps up doesn't pay for the feed's length.
fn start_of_page_after(file: BlockFile, after: Size) -> Size {
  var position = file.size
  loop {
    block = file.block_before(position)
    if file.decode<Page>(block.payload).earlier <= after { return block.start }
    position = block.start
  }
}
