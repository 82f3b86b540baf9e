// Writes reports as the receiver does. This follows RECEIVER.md, and shares no code with the
// driver's parser, so that a slip in one isn't hidden by the same slip in the other.

import crc

pub fn framed(kind: u8, fields: [u8]) -> List<u8> {
  var frame: List<u8> = [0xa5, kind]
  frame.extend(fields)
  frame.put_le32(crc.crc32(0, frame))
  frame
}

pub fn status(stamp_ms: u32, seconds: u32, search: u8, held: u32, signals: [u8; 32]) -> List<u8> {
  framed(0x10, concat([
    stamp_ms.le_bytes(),
    seconds.le_bytes(),
    [search],
    held.le_bytes(),
    signals,
  ]))
}

pub fn position(stamp_ms: u32, latitude: i32, longitude: i32, error_cm: u16, used: u8) -> List<u8> {
  var fields = List<u8>()
  fields.put_le32(stamp_ms)
  fields.put_le32(u32.wrap(latitude))
  fields.put_le32(u32.wrap(longitude))
  fields.put_le16(error_cm)
  fields.push(used)
  framed(0x11, fields)
}

pub fn orbit(satellite: u8, expires: u32) -> List<u8> {
  filler = List.filled_by(53, at => u8.wrap(at * 37 + satellite + expires))
  framed(0x12, concat([[satellite], expires.le_bytes(), filler]))
}
