// Reads and writes single pages of the nest memory, where a bad read can pass for a blank page.

must only panic explicitly

import ../hardware { NestMemory, NestPage, nest_page_count }
import ./records { Change, Record }

// Changes go in the main area, where a full log needs 202 pages. A startup may have misread any
// page, so it only writes to the spare area, which holds copies until the next change.
pub table Area | first: NestPage | end: NestPage {
  main         | 0               | 208
  spare        | 209             | 255
}

// These are only for trying the memory out. There are two in case one is bad, and they're apart
// since an older log could have both copies of a change in any two neighbors.
const trial_pages: [NestPage; 2] = [208, 255]

// A bad read may well give zeros or ones, but not this. It also begins unlike a record.
const wiped = [u8('W'); 64]

const tag_bytes = records.tag.le_bytes()

type Contents =
  | no_record
  | known(Record)
  | stray(Record)  // Its write wasn't read back, but may have got through.

// What each page was last known to have.
pub type Pages {
  contents: [Contents; nest_page_count] = [:no_record; nest_page_count],
  may_have_strays: Bool = false,  // This saves each poll from looking.
}

pub fn Pages.new() -> Pages { Pages {} }

pub fn Pages.record(self, page: NestPage) -> Record? {
  if @contents[page] is :known(record) { record } else { none }
}

// Returns true if the page has a record that we hadn't seen. A bad read forgets nothing.
pub fn Pages.read(edit self, page: NestPage) -> Bool {
  record = @unseen_record(page, NestMemory.read_nest_page(page)) else return false
  @contents[page] = :known(record)
  true
}

fn Pages.unseen_record(self, page: NestPage, bytes: [u8; 64]) -> Record? {
  record = try records.decode(bytes)
  if @contents[page] is :known(seen) | :stray(seen) and seen == record { none } else { record }
}

// If no page has a record, only a write can tell a blank memory from one that can't be read.
pub fn is_readable() -> Bool {
  claim before NestMemory.write_nest_page(page, _) {
    page >= Area.main.end and trial_pages.has(page)
  }

  for page in 0..nest_page_count {
    if records.decode(NestMemory.read_nest_page(page)) is not none { return true }
  }

  // A torn write mustn't make a sound memory look unreadable, so the start of the page will do. But
  // it takes two bytes, since one random bad read in 256 would match the first.
  for page in trial_pages {
    NestMemory.write_nest_page(page, wiped)
    if NestMemory.read_nest_page(page)[..2] == wiped[..2] { return true }
  }

  false
}

// How a write to one page ended. If it isn't read back, the change may still go in another page.
pub type Attempt =
  | read_back
  | bad_write  // The page can be read, but the write was torn or lost.
  | unknown    // The page may have held part of the log that we've never seen.

// If this fails, the record is wiped by `wipe_strays`, unless `allow_strays` is called first.
pub fn Pages.write(edit self, page: NestPage, record: Record) -> Attempt {
  claim before NestMemory.write_nest_page(written, _) { written == page }
  claim if result is :read_back {
    last NestMemory.read_nest_page(page) returned bytes and bytes == records.encode(record)
  }

  earlier = NestMemory.read_nest_page(page)
  if @unseen_record(page, earlier) is not none { return :unknown }

  // Records begin alike, so a torn write could mend a damaged one, and bring back a change that was
  // cut short. A wipe can't. And we mustn't lose track of a stray until it's surely gone.
  if (is_damaged(earlier) or @contents[page] is :stray(_)) and not overwrite(page, wiped) {
    return diagnose(earlier, NestMemory.read_nest_page(page))
  }

  if overwrite(page, records.encode(record)) {
    @contents[page] = :known(record)
    return :read_back
  }

  // If it was only the read that went wrong, a refused change would turn up at the next startup.
  NestMemory.write_nest_page(page, wiped)
  later = NestMemory.read_nest_page(page)
  is_unchanged = records.decode(later) is some(kept) and kept == @record(page)
  if not is_unchanged {
    @contents[page] = :stray(record)
    @may_have_strays = true
  }

  diagnose(earlier, later)
}

// Once a change is saved, a stray copy of it can only do good.
pub fn Pages.allow_strays(edit self, change: Change) {
  if not @may_have_strays { return }

  for edit contents in @contents {
    if contents is :stray(record) and record.change == change { contents = :no_record }
  }
}

// A stray is only forgotten once its page has been read with something else in it.
pub fn Pages.wipe_strays(edit self) {
  if not @may_have_strays { return }

  @may_have_strays = false
  for page in 0..nest_page_count {
    if @contents[page] is not :stray(_) { continue }

    has_other = @unseen_record(page, NestMemory.read_nest_page(page)) is not none
    if has_other or overwrite(page, wiped) {
      @contents[page] = :no_record
    } else {
      @may_have_strays = true
    }
  }
}

// Says why a write wasn't read back, from what the page gave before it and after it.
fn diagnose(earlier: [u8; 64], later: [u8; 64]) -> Attempt {
  // A page that changed has taken some of the write, and a torn one may leave just its first byte.
  // A page that didn't may be giving the same bad read each time, whose first byte can match by
  // chance. So it has to show a record's whole tag or as much of a wipe, as a worn page still does.
  start = if later == earlier { later[..tag_bytes.size] } else { later[..1] }
  if tag_bytes.starts_with(start) or wiped.starts_with(start) { :bad_write } else { :unknown }
}

// True if the page may have what's left of a record.
fn is_damaged(bytes: [u8; 64]) -> Bool {
  // Blank and wiped pages repeat one byte, so they have no record's tail for a torn write to mend.
  // Wiping them first would only double the writes. A bad read of that kind is taken for blank too.
  is_blank = bytes.all(byte => byte == bytes[0])
  not is_blank and records.decode(bytes) is none
}

fn overwrite(page: NestPage, bytes: [u8; 64]) -> Bool {
  NestMemory.write_nest_page(page, bytes)
  NestMemory.read_nest_page(page) == bytes
}
