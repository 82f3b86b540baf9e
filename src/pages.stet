// Reads and writes single pages of the nest memory, where a bad read can pass for a blank page.

must only panic explicitly

import ../hardware { NestMemory, NestPage, nest_page_count }
import ./records { Record }

// Changes go in the main area, where a full log needs 202 pages. A startup may have misread any
// page, so it only writes to the spare area, which holds copies until the next change.
pub table Area | first: NestPage | end: NestPage {
  main         | 0               | 208
  spare        | 209             | 255
}

// These are only for trying the memory out. There are two in case one is bad, and they're apart
// since an older log could have both copies of a change in any two neighbors.
const trial_pages: [NestPage; 2] = [208, 255]

// A bad read may well give zeros or ones, but not this. It also begins unlike a record.
const wiped = [u8('W'); 64]

// The record that each page was last known to have.
pub type Pages { known: [Record?; nest_page_count] = [none; nest_page_count] }

pub fn Pages.new() -> Pages { Pages {} }

pub fn Pages.record(self, page: NestPage) -> Record? { @known[page] }

// Returns true if the page has a record that wasn't known. A bad read forgets nothing.
pub fn Pages.read(edit self, page: NestPage) -> Bool {
  record = records.decode(NestMemory.read_nest_page(page)) else return false
  replace(edit @known[page], record) != record
}

// If no page has a record, only a write can tell a blank memory from one that can't be read.
pub fn is_readable() -> Bool {
  claim before NestMemory.write_nest_page(page, _) { trial_pages.has(page) }

  for page in 0..nest_page_count {
    if records.decode(NestMemory.read_nest_page(page)) is not none { return true }
  }

  for page in trial_pages {
    NestMemory.write_nest_page(page, wiped)
    if NestMemory.read_nest_page(page)[..2] == wiped[..2] { return true }  // It may be torn.
  }

  false
}

pub type Attempt =
  | read_back
  | refused  // The page can be read, but the write was torn or lost.
  | unknown  // The page may have held part of the log that we've never seen.

pub fn Pages.write(edit self, page: NestPage, record: Record) -> Attempt {
  earlier = NestMemory.read_nest_page(page)
  if records.decode(earlier) is some(other) and other != @known[page] { return :unknown }

  // Records begin alike, so a torn write could mend a damaged one, and bring back a change that was
  // cut short. A wipe can't.
  if not is_damaged(earlier) or overwrite(page, wiped) {
    if overwrite(page, records.encode(record)) {
      @known[page] = record
      return :read_back
    }

    // If it was only the read that went wrong, a change that failed would turn up at the next
    // startup.
    NestMemory.write_nest_page(page, wiped)
  }

  if shows_a_write(NestMemory.read_nest_page(page)) { :refused } else { :unknown }
}

// Even a torn write leaves its first byte.
fn shows_a_write(bytes: [u8; 64]) -> Bool { bytes[0] == wiped[0] or bytes[0] == records.first_byte }

fn is_damaged(bytes: [u8; 64]) -> Bool {
  bytes.any(byte => byte != bytes[0]) and records.decode(bytes) is none
}

fn overwrite(page: NestPage, bytes: [u8; 64]) -> Bool {
  NestMemory.write_nest_page(page, bytes)
  NestMemory.read_nest_page(page) == bytes
}
