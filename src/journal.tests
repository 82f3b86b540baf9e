import ./average { Fix }

// `deaf` takes no writes, and `blind` reads as zeros, though it keeps what it holds.
shared type Memory {
  pages: [[u8; 64]; 256] = [[0xff; 64]; 256],
  deaf: NestPage? = none,
  blind: NestPage? = none,
  worn_pages: Size = 0,  // This many of the first pages take no writes.
  misreads_all: Bool = false,
  bad_reads_left: Size = 0,
  writes_left: Size = 1_000_000,
  bytes_per_write: Size = 64,
}

Memory is NestMemory {
  fn read_nest_page(edit self, page: NestPage) -> [u8; 64] {
    if @bad_reads_left > 0 {
      @bad_reads_left -= 1
      return [0xff; 64]
    }

    if @misreads_all or @blind == page { [0; 64] } else { @pages[page] }
  }

  fn write_nest_page(edit self, page: NestPage, bytes: [u8; 64]) {
    if @deaf == page or page < @worn_pages or @writes_left == 0 { return }
    @writes_left -= 1
    @pages[page][..@bytes_per_write].copy_from(bytes[..@bytes_per_write])
  }
}

with NestMemory = Memory {}

fn entry(error_cm: Int) -> Entry {
  Entry {
    fix: Fix { latitude: 1, longitude: 2, quality: :good, error_cm, positions: 3 },
    time: none,
  }
}

fn Journal.set(edit self, line: Line, error_cm: Int?) -> Bool {
  preparation = @prepare()
  lines_used = max(@lines_used, line + 1)
  change = Change { earlier_nests: @earlier_nests, lines_used, line, entry: error_cm.map(entry) }
  @commit(preparation, change)
}

fn Journal.make(edit self, change: Change) -> Bool {
  preparation = @prepare()
  @commit(preparation, change)
}

fn Journal.errors(self) -> List<Int> { @entries.filter_map(each => each?.fix.error_cm) }

// True if a new journal has the same log, in the same pages.
fn Journal.is_restored(self) -> Bool {
  other = Journal.restore()
  (@earlier_nests, @lines_used, @entries, @holders)
    == (other.earlier_nests, other.lines_used, other.entries, other.holders)
}

fn journal_of(errors: [Int]) -> Journal {
  var journal = Journal.restore()
  for line, error_cm in errors { expect journal.set(line, error_cm) }
  journal
}

const new_night = Change { earlier_nests: 2, lines_used: 0, line: 0, entry: none }

test "a sound log is restored as it was, without a write" {
  var journal = journal_of([10, 20, 30])
  expect journal.set(1, 21) and journal.set(2, none)
  writes = NestMemory.write_nest_page.calls.size
  expect writes == 1 + 2 * 5 and journal.is_restored() and journal.errors() == [10, 21]
  expect NestMemory.write_nest_page.calls.size == writes
}

test "a new night frees the last one's pages, and its records don't come back" {
  var journal = journal_of([10, 20])
  expect journal.make(new_night) and journal.holders.count(line => line is not none) == 2
  expect journal.is_restored() and journal.errors().is_empty()
  expect journal.set(0, 30) and journal.is_restored() and journal.errors() == [30]
}

test "a change that has one copy is given another at startup, and then survives a bad page" {
  var journal = journal_of([10])
  NestMemory.writes_left = 1
  expect journal.set(0, each(some(11), none))
  NestMemory.writes_left = 1
  expect Journal.restore().errors() == journal.errors()

  NestMemory.blind = each(0..6)
  expect Journal.restore().errors() == journal.errors()
}

test "the record that began a night doesn't pass for a copy of one that empties its first line" {
  var journal = journal_of([10, 20])
  expect journal.make(new_night) and journal.set(0, 30)
  NestMemory.writes_left = 1
  expect journal.set(0, none)
  NestMemory.writes_left = 1
  _ = Journal.restore()

  NestMemory.blind = each(0..8)
  restored = Journal.restore()
  expect restored.errors().is_empty() and restored.lines_used == 1
}

test "a change that can't be read back fails, and doesn't turn up later" {
  var journal = journal_of([10])
  NestMemory.misreads_all = true
  expect not journal.set(0, none) and not journal.make(new_night) and not journal.set(1, 20)
  NestMemory.misreads_all = false
  expect journal.errors() == [10] and journal.is_restored()
}

test "a page that's out of reach for a while can't overrule what was saved meanwhile" {
  var journal = journal_of([10, 20])
  NestMemory.writes_left = 1
  expect if each(false, true) { journal.make(new_night) } else { journal.set(2, 99) }

  NestMemory.writes_left = 2
  NestMemory.blind = 4
  NestMemory.deaf = 4
  expect journal_of([]).set(2, 30)
  NestMemory.blind = none
  expect Journal.restore().errors() == [10, 20, 30]
}

test "a torn write can't bring back a change that was cut short and has decayed" {
  var journal = journal_of([10, 20])
  NestMemory.writes_left = 1
  expect journal.make(new_night)
  NestMemory.pages[4][each(0..64)] ^= 1
  journal = Journal.restore()
  expect journal.errors() == [10, 20]

  NestMemory.writes_left = 1
  NestMemory.bytes_per_write = each(0..64)
  _ = journal.set(2, 30)
  expect Journal.restore().errors() == [10, 20]
}

test "startup gives up on missing copies once no spare page will take one" {
  _ = journal_of(List.filled(100, 10))
  for page in 0..200 by 2 { NestMemory.pages[page] = [0; 64] }
  NestMemory.writes_left = 0
  writes = NestMemory.write_nest_page.calls.size
  expect Journal.restore().errors().size == 100
  expect NestMemory.write_nest_page.calls.size - writes == 2 * 2
}

test "a record with the last sequence stops changes, and isn't overtaken by a wrapped one" {
  NestMemory.pages[7] = records.encode(Record { sequence: u32.max_value(), change: new_night })
  var journal = Journal.restore()
  expect not journal.set(0, 10) and journal.earlier_nests == 2
}

test "a change frees the spare pages, so startups can go on replacing copies" {
  var journal = journal_of(List.filled(100, 10))
  for page in 0..256 {
    NestMemory.pages[page] = [0xff; 64]
    journal = Journal.restore()
    if page % 20 == 0 { expect journal.set(99, 10) }
    expect journal.errors().size == 100 and journal.holders.count(line => line is not none) == 200
  }
}

test "an older log opens from any pages, and survives a memory that can't be read" {
  page = each(0..255)
  change = Change { earlier_nests: 0, lines_used: 1, line: 0, entry: entry(10) }
  NestMemory.pages[page] = records.encode(Record { sequence: 1, change })
  NestMemory.pages[page + 1] = records.encode(Record { sequence: 2, change })

  NestMemory.misreads_all = true
  expect not journal_of([]).set(0, 99)
  NestMemory.misreads_all = false
  expect journal_of([]).set(1, 20) and Journal.restore().errors() == [10, 20]
}

test "a memory that can't be read at startup loses nothing, whichever read is its first good one" {
  _ = journal_of([10, 20, 30])
  NestMemory.bad_reads_left = each(0..520)
  var journal = Journal.restore()
  is_saved = journal.make(Change { earlier_nests: 0, lines_used: 4, line: 3, entry: entry(40) })

  expect is_saved == (journal.errors() == [10, 20, 30, 40])
  NestMemory.bad_reads_left = 0
  expect Journal.restore().errors() == if is_saved { [10, 20, 30, 40] } else { [10, 20, 30] }
}

test "a sound memory is only read again for the first change" {
  var journal = journal_of([10])
  reads = NestMemory.read_nest_page.calls.size
  expect journal.set(1, 20) and NestMemory.read_nest_page.calls.size - reads == 4
}

test "a change passes over any number of worn pages that still show their old records" {
  var journal = journal_of([10, 20])
  expect journal.make(new_night)
  NestMemory.worn_pages = 4
  expect journal.set(0, 30) and journal.set(1, 40) and Journal.restore().errors() == [30, 40]
}
