// The simulator keeps to the times in RECEIVER.md.

import ./src/frames { Report }
import ./src/inbox { Inbox }

fn Handheld.start(edit self, search: frames.Search, earlier: [Report] = []) {
  with Receiver = edit self {
    Receiver.set_power(false)
    Receiver.set_power(true)
    Receiver.write(frames.command(search))
    for report in earlier {
      if report is :orbit(orbit) { Receiver.write(orbit.frame) }
    }
  }
}

fn Handheld.reports_in(edit self, duration: Duration) -> List<Report> {
  @sleep_until(@uptime() + duration)
  var inbox = Inbox.new(), reports = List<Report>()
  with Receiver = edit self {
    while inbox.fill() > 0 {
      while inbox.next() is some(report) { reports.push(report) }
    }
  }

  reports
}

test "a first position takes 37 s, and then a warm start takes 3 s" {
  var handheld = Handheld.new(0)
  handheld.start(:full_search)
  cold = handheld.reports_in(36s)
  expect cold.count(report => report is :orbit(_)) == 10
  expect not cold.any(report => report is :position(_))
  expect handheld.reports_in(1s) is [:position(_), :status(_)]

  handheld.start(:warm_start, cold)
  expect handheld.reports_in(3s) is [:status(_), :status(_), :position(_), :status(_)]
  expect handheld.charge() == -40 * 25_400
}

test "trees let the time through, but no orbit data" {
  (cover, heard) = each((Cover.palms, 10), (Cover.forest, 2))
  var handheld = Handheld.new(0)
  handheld.cover = cover
  handheld.start(:full_search)
  reports = handheld.reports_in(60s)
  expect reports.all(report => report is :status(_))
  expect reports.last() is some(:status(status))
    and status.time == handheld.time
    and status.heard.count_ones() == heard
}

fn Handheld.fill_nest_pages(edit self, pages: [NestPage], byte: u8) {
  with NestMemory = edit self {
    for page in pages { NestMemory.write_nest_page(page, [byte; 64]) }
  }
}

fn Handheld.bytes_holding(self, byte: u8) -> List<Int> {
  @nest_pages[..3].map(page => page.count(each => each == byte))
}

test "a power cut tears one write, and stops the rest until the power is back" {
  var handheld = Handheld.new(0)
  handheld.cut_power_after(64 + 10)
  handheld.fill_nest_pages([0, 1, 2], 7)
  with OrbitMemory = edit handheld { OrbitMemory.write_page(0, [7; 64]) }
  expect handheld.is_power_cut() and handheld.nest_bytes_written == 74
  expect handheld.bytes_holding(7) == [64, 10, 0] and not handheld.pages[0].has(7)

  handheld.lose_power(1m)
  handheld.fill_nest_pages([2], 7)
  expect handheld.bytes_holding(7) == [64, 10, 64]
}

test "one page of the nest memory can drop writes, or all of them can" {
  var handheld = Handheld.new(0)
  handheld.stuck_nest_page = 1
  handheld.fill_nest_pages([0, 1, 2], 7)
  handheld.drops_nest_writes = true
  handheld.fill_nest_pages([0, 1, 2], 8)
  expect handheld.bytes_holding(7) == [64, 0, 64]
}

fn Handheld.first_bytes_read(edit self) -> List<u8> {
  with NestMemory = edit self {
    List.filled_by(3, page => NestMemory.read_nest_page(page)[0])
  }
}

test "an unreadable page takes writes, and a loose one doesn't" {
  var handheld = Handheld.new(0)
  handheld.bad_read = [9; 64]
  handheld.unreadable_nest_pages = [0]
  handheld.loose_nest_pages = [1]
  handheld.fill_nest_pages([0, 1, 2], 7)
  expect handheld.bytes_holding(7) == [64, 0, 64] and handheld.first_bytes_read() == [9, 9, 7]

  handheld.are_orbits_unreadable = true
  with OrbitMemory = edit handheld { expect OrbitMemory.read_page(0) == [9; 64] }
}

test "the nest memory can come loose just after a write" {
  var handheld = Handheld.new(0)
  handheld.nest_writes_until_loose = 1
  handheld.fill_nest_pages([0, 1, 2], 7)
  expect handheld.first_bytes_read() == [0xff, 0xff, 0xff]
  handheld.nest_writes_until_loose = none
  expect handheld.first_bytes_read() == [7, 0xff, 0xff]
}
