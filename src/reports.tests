import ./roads { car, crossroads }

fn at(tick: Tick) -> Report { Report { tick, motion: car(0, tick % 1000) } }

fn Reports.hear(edit self, now: Tick, ticks: [Tick]) {
  for tick in ticks { @add(crossroads(), now, 0, at(tick)) }
}

test "the newest report is used, in whatever order they arrive" {
  var reports = Reports.new()
  reports.hear(100, each([97, 98, 99], [99, 98, 97], [98, 99, 99]))
  expect reports.take_due(100) == at(99)
  expect reports.take_due(101) is none
}

test "a late report is ignored" {
  var reports = Reports.new()
  reports.hear(100, [99])
  _ = reports.take_due(100)
  reports.hear(101, [0, 98, 99])
  expect reports.take_due(101) is none
}

test "an early report waits for its tick, and doesn't hide those before it" {
  var reports = Reports.new()
  reports.hear(100, [110, 100])
  expect reports.take_due(100) == at(100)
  expect reports.take_due(109) is none
  expect reports.take_due(110) == at(110)
}

test "a report that's too far from the server's clock is rejected" {
  var reports = Reports.new()
  expect reports.hear(100, [each(49, 111, 1 << 50)]) fails :wrong_time
  reports.hear(100, [50])
  expect reports.take_due(100) == at(50)
}

test "a report may be further ahead by just the ticks that are overdue" {
  var reports = Reports.new()
  expect reports.add(crossroads(), 100, 45, at(each(49, 156))) fails :wrong_time
  for tick in [50, 155] { reports.add(crossroads(), 100, 45, at(tick)) }
  expect reports.waiting == [at(50), at(155)]
}

test "a report from off the road is rejected" {
  var reports = Reports.new()
  report = Report { tick: 0, motion: each(car(5, 0), car(0, 1001)) }
  expect reports.add(crossroads(), 0, 0, report) fails :off_road
}
