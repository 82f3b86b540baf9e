// Keeps the night's log in the nest memory, safe from a power loss and from one bad page.
//
// Each line's latest change is held in two pages. A new change is written to two others, and only
// then are the old ones free, so a torn write can't touch anything that's needed. A change counts
// from its first copy, and `restore` makes the second if a power loss came between them.
//
// Startup may misread any pages, so each change needs a `Preparation`, which reads them again.

must only panic explicitly

import ../hardware { NestMemory, NestPage, nest_page_count }
import ./pages { Area, Pages }
import ./records { Change, Entry, Line, LineCount, Record, lines_per_night }

// If the newest changes were misread, their pages are the first that look free. So a write gives up
// at the second page that's unknown, where going on could give a number twice.
const max_unknown_pages = 1

pub type Journal {
  pub readonly earlier_nests: u32 = 0,
  pub readonly lines_used: LineCount = 0,
  pub readonly entries: [Entry?; lines_per_night] = [none; lines_per_night],
  sequence: u32 = 0,  // The highest that was read or tried.
  holders: [Line?; nest_page_count] = [none; nest_page_count],  // This is none for a free page.
  pages: Pages = Pages.new(),
  is_prepared: Bool = false,  // The last preparation still stands, as it does until a page fails.
}
  claim every line in @lines_used..lines_per_night { @entries[line] is none }

// Reads the log, and replaces any copies that are missing.
pub fn Journal.restore() -> Journal {
  // Whatever it misreads, it can't damage a page that a change was saved in.
  claim before NestMemory.write_nest_page(page, _) { page >= Area.main.end }

  var journal = Journal {}
  _ = journal.read_free_pages()
  for line in 0..lines_per_night {
    only = journal.only_copy(line) else continue
    if journal.copy_record(only, :spare) is none { break }
  }

  journal
}

fn Journal.only_copy(self, line: Line) -> Record? {
  page = try @holders.find(line)
  if @holders[page + 1..].has(line) { none } else { @pages.record(page) }
}

// What had to be put right in the log, once the pages that were misread had been read.
pub type Correction =
  | unneeded  // No page was missed, or those that were make no difference to the log.
  | from_one_page
  | from_several_pages

// Only `prepare` makes one of these, and `commit` uses it up, so no change can skip that step.
pub unique type Preparation { pub readonly correction: Correction, is_readable: Bool }

// Gets the memory ready for one change. That may correct the log, so decide on the change after it.
pub fn Journal.prepare(edit self) -> Preparation {
  claim if result.correction is :unneeded { @has_log_of(old self) }

  if @is_prepared {
    return Preparation { correction: :unneeded, is_readable: true }
  }

  if not pages.is_readable() {
    return Preparation { correction: :unneeded, is_readable: false }
  }

  correction = @correct_log()
  @empty_spare_area()
  @is_prepared = true
  Preparation { correction, is_readable: true }
}

// Takes up what earlier reads missed, since a page that was misread counts as free.
fn Journal.correct_log(edit self) -> Correction {
  listed = (@earlier_nests, @lines_used, @entries)
  missed_pages = @read_free_pages()
  if listed == (@earlier_nests, @lines_used, @entries) { return :unneeded }
  if missed_pages == 1 { :from_one_page } else { :from_several_pages }
}

// Moves the copies that startups made to the main area, so that later startups have room for more.
fn Journal.empty_spare_area(edit self) {
  for page in Area.main.end..nest_page_count {
    if @holders[page] is none { continue }
    record = @pages.record(page) else continue
    if @copy_record(record, :main) is none { return }
    @holders[page] = none
  }
}

// Returns how many of them have a record that wasn't known.
fn Journal.read_free_pages(edit self) -> Size {
  var found = 0
  for page in 0..nest_page_count {
    if @holders[page] is none and @pages.read(page) { found += 1 }
  }

  if found > 0 { @restore_night() }
  found
}

// Works out the log of the night that was last written to, from all the records that are known.
fn Journal.restore_night(edit self) {
  last = @newest((_, _) => true) else return
  @earlier_nests = last.record.change.earlier_nests
  @sequence = max(@sequence, last.record.sequence)
  @entries = [none; lines_per_night]
  @lines_used = 0
  @holders = [none; nest_page_count]
  for line in 0..lines_per_night { @restore_line(line) }
}

// Takes up a line's latest change, and holds its pages.
fn Journal.restore_line(edit self, line: Line) {
  night = @earlier_nests
  latest = @newest((_, change) => sets(change, night, line)) else return
  change = latest.record.change
  @lines_used = max(@lines_used, change.lines_used)
  @entries[change.line] = change.entry
  @holders[latest.page] = line

  // The second copy has to be the one that we'd fall back on.
  fallback = @newest((page, other) => page != latest.page and sets(other, night, line))
  if fallback is some(second) and second.record.change == change { @holders[second.page] = line }
}

fn sets(change: Change, night: u32, line: Line) -> Bool {
  change.earlier_nests == night and change.line == line
}

data Found { page: NestPage, record: Record }

fn Journal.newest(self, is_wanted: pure fn(NestPage, Change) -> Bool) -> Found? {
  var best: Found? = none
  for page in 0..nest_page_count {
    record = @pages.record(page) else continue
    if best is some(other) and other.record.sequence >= record.sequence { continue }
    if is_wanted(page, record.change) { best = Found { page, record } }
  }

  best
}

// Makes a change, and returns false if the memory won't take it. One that leaves no lines used
// starts a new night.
pub fn Journal.commit(edit self, take preparation: Preparation, change: Change) -> Bool {
  proved require change.lines_used == 0
    or (change.earlier_nests == @earlier_nests and change.lines_used >= @lines_used)

  claim if not result { @has_log_of(old self) }
  claim if result {
    @earlier_nests == change.earlier_nests and @lines_used == change.lines_used
  }

  claim if result and change.lines_used > 0 {
    every line: Line {
      @entries[line] == if line == change.line { change.entry } else { (old @entries)[line] }
    }
  }

  // No page that holds part of the log is written to, so a power loss can't damage it.
  claim before NestMemory.write_nest_page(page, _) {
    (old @holders)[page] is none and page < Area.main.end
  }

  claim every page: NestPage {
    if (old @holders)[page] is some(line) and line != change.line and change.lines_used > 0 {
      @holders[page] == line
    }
  }

  // It only succeeds once the change has been read back from a page, which is then held.
  claim if result {
    any Journal.write_change(_, written) returned holder {
      written == change and holder is some(page) and @holders[page] == change.line
    }
  }

  if not preparation.is_readable { return false }

  first = @write_change(change) else return false
  second = @write_change(change)
  if second is none { @pages.allow_strays(change) }

  is_new_night = change.lines_used == 0
  for page in 0..nest_page_count {
    is_replaced = is_new_night or @holders[page] == change.line
    if is_replaced and page != first and page != second { @holders[page] = none }
  }

  if is_new_night { @entries = [none; lines_per_night] }
  @earlier_nests = change.earlier_nests
  @lines_used = change.lines_used
  @entries[change.line] = change.entry
  true
}

// Wipes what may be left of any change that was refused, which a new driver would take for saved.
pub fn Journal.undo_refused(edit self) { @pages.wipe_strays() }

// Writes a new change to the first free page that will take it, and returns that page. Each try has
// a sequence of its own, so it outranks a change that was cut short in a page that it passed over.
fn Journal.write_change(edit self, change: Change) -> NestPage? {
  claim if result is some(page) {
    @has_saved(page, Record { sequence: @sequence, change }) and @sequence > old @sequence
  }

  claim @holds_all_of(old self)

  var unknown_pages = 0
  for page in Area.main.first..Area.main.end {
    if @holders[page] is not none { continue }

    @sequence = try @sequence.checked_add(1)
    if @try_page(page, Record { sequence: @sequence, change }, edit unknown_pages) { return page }
    if unknown_pages > max_unknown_pages { break }
  }

  none
}

// Copies a saved record to the area's first free page that will take it, and returns that page. The
// copy keeps its sequence, so that it can't outrank a later change that was misread.
fn Journal.copy_record(edit self, record: Record, area: Area) -> NestPage? {
  claim if result is some(page) { @has_saved(page, record) }
  claim @holds_all_of(old self)

  var unknown_pages = 0
  for page in area.first..area.end {
    if @holders[page] is not none { continue }

    if @try_page(page, record, edit unknown_pages) { return page }
    if unknown_pages > max_unknown_pages { break }
  }

  none
}

// Writes to a free page, and holds it if the record is read back. Returns true if it was.
fn Journal.try_page(edit self, page: NestPage, record: Record, edit unknown_pages: Int) -> Bool {
  attempt = @pages.write(page, record)
  if attempt is :read_back {
    @holders[page] = record.change.line
    @pages.allow_strays(record.change)
    return true
  }

  @is_prepared = false
  if attempt is :unknown { unknown_pages += 1 }
  false
}

// True if the record has just been read back from the page, which is held for its line.
spec fn Journal.has_saved(self, page: NestPage, record: Record) -> Bool {
  last NestMemory.read_nest_page(page) returned bytes
    and bytes == records.encode(record)
    and @holders[page] == record.change.line
}

spec fn Journal.holds_all_of(self, earlier: Journal) -> Bool {
  every page: NestPage {
    earlier.holders[page] is none or @holders[page] == earlier.holders[page]
  }
}

pub spec fn Journal.has_log_of(self, other: Journal) -> Bool {
  @earlier_nests == other.earlier_nests
    and @lines_used == other.lines_used
    and identical(@entries, other.entries)
}
