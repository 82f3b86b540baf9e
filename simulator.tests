// The simulator keeps to the times in RECEIVER.md.

import ./src/frames { Report }
import ./src/inbox { Inbox }

fn Handheld.start(edit self, search: frames.Search, earlier: [Report] = []) {
  with Receiver = edit self {
    Receiver.set_power(false)
    Receiver.set_power(true)
    Receiver.write(frames.command(search))
    for report in earlier {
      if report is :orbit(orbit) { Receiver.write(orbit.frame) }
    }
  }
}

fn Handheld.reports_in(edit self, duration: Duration) -> List<Report> {
  @sleep_until(@uptime() + duration)
  var inbox = Inbox.new(), reports = List<Report>()
  with Receiver = edit self {
    while inbox.fill() > 0 {
      while inbox.next() is some(report) { reports.push(report) }
    }
  }

  reports
}

test "a first position takes 37 s, and then a warm start takes 3 s" {
  var handheld = Handheld.new(0)
  handheld.start(:full_search)
  cold = handheld.reports_in(36s)
  expect cold.count(report => report is :orbit(_)) == 10
  expect not cold.any(report => report is :position(_))
  expect handheld.reports_in(1s) is [:position(_), :status(_)]

  handheld.start(:warm_start, cold)
  expect handheld.reports_in(3s) is [:status(_), :status(_), :position(_), :status(_)]
  expect handheld.charge() == -40 * 25_400
}

test "trees let the time through, but no orbit data" {
  (cover, heard) = each((Cover.palms, 10), (Cover.forest, 2))
  var handheld = Handheld.new(0)
  handheld.cover = cover
  handheld.start(:full_search)
  reports = handheld.reports_in(60s)
  expect reports.all(report => report is :status(_))
  expect reports.last() is some(:status(status))
    and status.time == handheld.time
    and status.heard.count_ones() == heard
}
