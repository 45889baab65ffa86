// Puts one driver's reports of their own car in order, however they arrive.
must only panic explicitly

import ./motion { Motion }
import ./road { Road }
import ./units { Tick, ticks_per_second }

// How many ticks a report may be behind the server's clock, and ahead of it. One that was far ahead
// would take the place of the honest one for its tick.
const max_age = ticks_per_second
const max_lead = ticks_per_second / 5

// The car's motion as it was on `tick`.
pub data Report { tick: Tick, motion: Motion }

pub type Rejection = off_road | wrong_time

pub type Reports {
  pub readonly last_used: Int = -1,  // the tick of the report that the car is following
  pub readonly waiting: List<Report> = [],
}
  // Time never runs backward for a car.
  claim every report in @waiting { report.tick > @last_used }
  claim every method { @last_used >= old @last_used }

pub fn Reports.new() -> Reports { Reports {} }

// Keeps a report until its tick has come. One that's late or repeated is ignored. The server is
// about to make up `overdue` ticks after `now`, which simulators have already driven.
pub fn Reports.add(edit self, road: Road, now: Tick, overdue: Size, report: Report)
    fails Rejection {
  claim never panics
  claim @records(old self, road, now, overdue, report)
  claim if fails or report.tick <= old @last_used { self == old self }
  claim if (old self).is_usable(road, now, overdue, report) { succeeds }

  if not report.motion.is_on(road) { fail :off_road }
  if report.tick <= @last_used or @waiting.any(each => each.tick == report.tick) { return }
  if not now - max_age <= report.tick <= now + overdue + max_lead { fail :wrong_time }
  @waiting.push(report)
}

spec fn Reports.is_usable(self, road: Road, now: Int, overdue: Int, report: Report) -> Bool {
  report.motion.is_on(road)
    and report.tick > @last_used
    and now - max_age <= report.tick <= now + overdue + max_lead
}

// The first usable report of each tick is kept, and nothing else changes.
pub spec fn Reports.records(
  self,
  was: Reports,
  road: Road,
  now: Int,
  overdue: Int,
  report: Report,
) -> Bool {
  is_kept =
    was.is_usable(road, now, overdue, report) and was.waiting.all(each => each.tick != report.tick)
  @last_used == was.last_used
    and @waiting == if is_kept { was.waiting + [report] } else { was.waiting }
}

// Returns the newest report whose tick has come, and drops those before it.
pub fn Reports.take_due(edit self, now: Tick) -> Report? {
  claim never panics
  claim (result is not none) == (old @waiting).any(each => each.tick <= now)
  claim if result is some(report) {
    (old @waiting).has(report) and old @last_used < report.tick <= now and @last_used == report.tick
  }

  // No newer report is passed over, and those that are early go on waiting.
  claim every each in old @waiting { each.tick > now or each.tick <= @last_used }
  claim @waiting == (old @waiting).filter(each => each.tick > now)
  claim if result is none { @last_used == old @last_used }

  due = @waiting.filter(each => each.tick <= now)
  newest = try due.max_by(each => each.tick)
  @last_used = newest.tick
  @waiting.retain(each => each.tick > now)
  newest
}
