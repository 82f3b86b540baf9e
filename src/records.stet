// The pages of the nest memory. Each holds one record, which makes sense without any other.

must not panic

import crc
import ./average { Fix, Quality }
import ./frames { Latitude, Longitude }

pub const lines_per_night = 100

// Each nest takes the next line of the night's log, and a line that's struck out isn't used again.
pub type Line = Int where 0 <= it < lines_per_night
pub type LineCount = Int where 0 <= it <= lines_per_night

pub data Entry { fix: Fix, time: Moment? }

// Sets one line of a night's log. A night is known by how many numbers were given before it.
pub data Change { earlier_nests: u32, lines_used: LineCount, line: Line, entry: Entry? }
  where entry is none or line < lines_used

// The record with the higher sequence was written later.
pub data Record { sequence: u32, change: Change }

// Numbers are little-endian, and bytes that aren't used are 0.
const tag_at = 0            // u32
const sequence_at = 4       // u32
const earlier_nests_at = 8  // u32
const lines_used_at = 12    // u8
const line_at = 13          // u8
const contents_at = 14      // u8
const quality_at = 15       // u8
const latitude_at = 16      // i32
const longitude_at = 20     // i32
const error_at = 24         // i64
const positions_at = 32     // u64
const time_at = 40          // i64, in microseconds since 1970
const checksum_at = 56      // u64, the CRC-64 (as in xz) of all the bytes before it

pub const tag: u32 = 0x5453_454e  // "NEST"

const no_entry: u8 = 0
const fix_alone: u8 = 1
const fix_and_time: u8 = 2

pub fn encode(record: Record) -> [u8; 64] {
  change = record.change
  var page = [u8(0); 64]
  page.store_le32(tag_at, tag)
  page.store_le32(sequence_at, record.sequence)
  page.store_le32(earlier_nests_at, change.earlier_nests)
  page[lines_used_at] = u8(change.lines_used)
  page[line_at] = u8(change.line)

  if change.entry is some(Entry { fix, time }) {
    page[contents_at] = if time is none { fix_alone } else { fix_and_time }
    page[quality_at] = code_of(fix.quality)
    page.store_le32(latitude_at, u32.wrap(fix.latitude))
    page.store_le32(longitude_at, u32.wrap(fix.longitude))
    page.store_le64(error_at, u64.wrap(fix.error_cm))
    page.store_le64(positions_at, u64(fix.positions))
    if time is some(known) { page.store_le64(time_at, u64.wrap(known.micros())) }
  }

  checksum = crc.crc64(0, page[..checksum_at])
  page.store_le64(checksum_at, checksum)
  page
}

// Returns none unless the page is an undamaged record, with every field in range.
pub fn decode(page: [u8; 64]) -> Record? {
  claim if result is not none { page.load_le64(56) == crc.crc64(0, page[..56]) }

  if page.load_le32(tag_at) != tag { return none }
  if page.load_le64(checksum_at) != crc.crc64(0, page[..checksum_at]) { return none }

  lines_used = try LineCount.of(page[lines_used_at])
  line = try Line.of(page[line_at])
  entry: Entry? = if page[contents_at] == no_entry { none } else { try decode_entry(page) }
  if entry is not none and line >= lines_used { return none }

  change = Change { earlier_nests: page.load_le32(earlier_nests_at), lines_used, line, entry }
  Record { sequence: page.load_le32(sequence_at), change }
}

pub proof fn reads_back(record: Record) { claim decode(encode(record)) == record }

fn decode_entry(page: [u8; 64]) -> Entry? {
  time: Moment? = match page[contents_at] {
    records.fix_alone => none
    records.fix_and_time => try Moment.checked_from_micros(Int.wrap(page.load_le64(time_at)))
    else => return none
  }

  fix = Fix {
    latitude: try Latitude.of(i32.wrap(page.load_le32(latitude_at))),
    longitude: try Longitude.of(i32.wrap(page.load_le32(longitude_at))),
    quality: try quality_from(page[quality_at]),
    error_cm: Int.wrap(page.load_le64(error_at)),
    positions: try Size.of(page.load_le64(positions_at)),
  }

  Entry { fix, time }
}

table code_of(quality: Quality) -> u8 {
  :good => 1
  :fair => 2
  :poor => 3
}

table quality_from(code: u8) -> Quality? {
  1    => :good
  2    => :fair
  3    => :poor
  else => none
}
