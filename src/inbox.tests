import /simulated/reports

type ChunkSize = Int where 1 <= it <= 600
type Line { bytes: List<u8>, chunk_size: ChunkSize }

Line is Receiver {
  fn set_power(self, _is_on: Bool) {}
  fn write(self, _frame: [u8]) {}

  fn read(edit self, edit buffer: [u8]) -> Size {
    count = min(min(buffer.size, @chunk_size), @bytes.size)
    buffer[..count].copy_from(@bytes[..count])
    @bytes.remove_range(0, count)
    count
  }
}

fn received(take bytes: List<u8>, chunk_size: ChunkSize) -> List<Report> {
  var inbox = Inbox.new(), found = List<Report>()
  with Receiver = Line { bytes, chunk_size } {
    while inbox.fill() > 0 {
      while inbox.next() is some(report) { found.push(report) }
    }
  }

  found
}

// The plain version tries every size of report at every position.
fn every_report_in(bytes: [u8]) -> List<Report> {
  var found = List<Report>()
  for at in 0..bytes.size {
    for size in [21, 51, 64] {
      frame = bytes.slice(at, at + size) else continue
      if frames.parse(frame) is some(report) { found.push(report) }
    }
  }

  found
}

type Piece =
  | status(u32)
  | position(u32)
  | orbit(u32)
  | cut_orbit(u8)
  | false_start
  | noise(List<u8>)

fn Piece.bytes(self) -> List<u8> {
  match self {
    :status(stamp) => reports.status(stamp, stamp, 1, 0, [0xa5; 32])
    :position(stamp) => reports.position(stamp, 0x12a5, -1, 300, 6)
    :orbit(expires) => reports.orbit(7, expires)
    :cut_orbit(size) => copy reports.orbit(7, 1)[..size % 64]
    :false_start => [0xa5, 0x12]
    :noise(bytes) => bytes
  }
}

test "every good report is found, however it's split or surrounded" (
  pieces: List<Piece>,
  chunk_size: ChunkSize,
) {
  // The padding ends any false start, as the receiver's next reports would.
  bytes = pieces.flat_map(piece => piece.bytes()) + List.filled(64, u8(0))
  expect received(bytes, chunk_size) == every_report_in(bytes)
}

test "a backlog that's longer than the buffer is read in full" {
  var bytes = List<u8>()
  for stamp in 0..100 { bytes.append(Piece.status(u32(stamp)).bytes()) }
  expect received(bytes, each(1, 51, 600)).size == 100
}
