import codec
import /simulated/reports

const sample = Record {
  sequence: 0x0102,
  change: Change {
    earlier_nests: 0x0304,
    lines_used: 100,
    line: 99,
    entry: Entry {
      fix: Fix { latitude: 5, longitude: -6, quality: :fair, error_cm: 0x0708, positions: 9 },
      time: Moment.from_ms(1),
    },
  },
}

fn with_true_checksum(take page: [u8; 64]) -> [u8; 64] {
  checksum = crc.crc64(0, page[..56])
  page.store_le64(56, checksum)
  page
}

test "a record reads back as it was written" (record: Record) {
  expect decode(encode(record)) == record
}

test "the layout is the one that handhelds have already saved" {
  expect codec.hex(encode(sample)[..56])
    == "4e455354"
      + "02010000"
      + "04030000"
      + "64630202"
      + "05000000"
      + "faffffff"
      + "0807000000000000"
      + "0900000000000000"
      + "e803000000000000"
      + "0000000000000000"
  expect with_true_checksum(encode(sample)) == encode(sample)
}

test "a page with any one bit flipped isn't a record" {
  var page = encode(sample)
  page[each(0..64)] ^= u8(1) << each(0..8)
  expect decode(page) is none
}

test "a torn write leaves the old record, the new one or none" (earlier: Record, later: Record) {
  for size in 0..=64 {
    var page = encode(earlier)
    page[..size].copy_from(encode(later)[..size])
    if decode(page) is some(record) { expect record == earlier or record == later }
  }
}

test "a blank page isn't a record, and nor is a page of orbit data" {
  var page = [each(u8(0), 0xff); 64]
  expect decode(page) is none
  page.copy_from(reports.orbit(1, 1_800_000_000))
  expect decode(page) is none
}

test "a field that's out of range is refused, even with a true checksum" {
  (at, byte) = each(
    (tag_at, 0),
    (lines_used_at, 101),
    (lines_used_at, 99),
    (line_at, 100),
    (contents_at, 3),
    (quality_at, 0),
    (latitude_at + 3, 0x7f),
    (longitude_at + 3, 0x7f),
    (positions_at + 7, 0xff),
    (time_at + 7, 0x7f),
  )

  var page = encode(sample)
  page[at] = u8(byte)
  expect decode(with_true_checksum(page)) is none
}
