// Joins the drivers to the world. It takes what they send, and on each tick says what to send them.
// It knows a driver only by a seat's number, and nothing of sockets or clocks.
must only panic explicitly

import ./contact
import ./driving
import ./motion { Motion, carried_for }
import ./referee { Verdict }
import ./reports { Rejection, Report, Reports }
import ./road { Road }
import ./survey { Survey, zone_of }
import ./units { CarId, Tick, max_seats, next_number, ticks_per_second }
import ./view { Correction, View, are_true, has_car }
import ./world { World }

const heartbeat_ticks = ticks_per_second / 5

// A verdict is never dropped. So that a seat's can't pile up for ever, its car is kept off the road
// while it has this many that aren't acknowledged.
const max_owed_verdicts = 256
const verdicts_per_tick = 16

// What a driver is sent on a tick. One that has nothing in it is a heartbeat.
pub data Update { seat: Size, corrections: List<Correction>, verdicts: List<Verdict> = [] }

// What a tick brought: the new verdicts, and an update for each driver who needs one.
pub data Outcome { verdicts: List<Verdict>, updates: List<Update> }

// A driver has received these corrections from `tick`.
pub data Ack { tick: Tick, cars: List<CarId> }

type Driver { view: View, reports: Reports = Reports.new(), next_heartbeat: Int = 0 }

// The verdicts that a driver hasn't acknowledged stay with the seat, so they outlast a session.
type Seat { car: CarId, driver: Driver? = none, owed: List<Verdict> = [] }

pub type Hub { pub readonly world: World, seats: List<Seat> }
  claim @seats.size == @world.seat_count()
  claim every at, seat in @seats { seat.car == @world.car_of(at) and seat.is_valid(@world) }
  // A verdict stays owed until it's acknowledged, even if the session ends.
  claim every method except [acknowledge_verdict] {
    @seats.size == (old @seats).size
      and every at, was in old @seats { was.owed.is_prefix_of(@seats[at].owed) }
  }

spec fn Seat.is_valid(self, world: World) -> Bool {
  driver = @driver else return world.cars.get(@car) is some(none)
  driver.view.own_car == @car
    and driver.view.beliefs.size == world.cars.size
    and driver.view.is_valid(world.road, world.tick)
    and every report in driver.reports.waiting { report.motion.is_on(world.road) }
}

pub fn Hub.seat_count(self) -> Size { @seats.size }

pub fn Hub.has_driver(self, seat: Int) -> Bool { @seats.get(seat)?.driver is not none }

// Whether every other seat, and every other car, is as it was.
pub spec fn Hub.is_only_change(self, was: Hub, seat: Int) -> Bool {
  @seats.size == was.seats.size
    and was.seats.get(seat) is some(own)
    and @world.is_only_change(was.world, own.car)
    and every at in 0..@seats.size { at == seat or @seats[at] == was.seats[at] }
}

// Whether this seat, and its car, are as they were.
pub spec fn Hub.is_same_for(self, was: Hub, seat: Int) -> Bool {
  own = was.seats.get(seat) else return false
  @seats.get(seat) == own and @world.cars.get(own.car) == was.world.cars.get(own.car)
}

pub fn Hub.new(take road: Road, seat_count: Size) -> Hub {
  require seat_count <= max_seats
  claim result.seat_count() == seat_count
  claim every seat in result.seats { seat.driver is none and seat.owed.is_empty() }

  world = World.new(road, seat_count)
  seats = List.filled_by(seat_count, seat => Seat { car: world.car_of(seat) })
  Hub { world, seats }
}

// The driver starts out knowing of no cars, and has none on the road until a report places it.
pub fn Hub.join(edit self, seat: Size) {
  require seat < @seat_count()
  claim never panics
  claim @is_only_change(old self, seat) and @world.cars[@seats[seat].car] is none
  claim @seats[seat].driver is some(driver)
    and driver.reports.waiting.is_empty()
    and every belief in driver.view.beliefs { belief.is_blank() }

  @leave(seat)
  @seats[seat].driver = Driver { view: View.new(@seats[seat].car, @world.cars.size) }
}

pub fn Hub.leave(edit self, seat: Size) {
  require seat < @seat_count()
  claim never panics
  claim @is_only_change(old self, seat) and not @has_driver(seat)

  @seats[seat].driver = none
  @world.remove(@seats[seat].car)
}

// `overdue` is how many ticks the server is about to make up.
pub fn Hub.report(edit self, seat: Size, report: Report, overdue: Size = 0) fails Rejection {
  require @has_driver(seat)
  claim never panics
  claim @is_only_change(old self, seat) and @world.cars == old @world.cars
  claim (old @seats)[seat].driver is some(before)
    and @seats[seat].driver is some(after)
    and after.view == before.view
    and after.reports.records(before.reports, @world.road, @world.tick, overdue, report)

  edit driver = @seats[seat].driver else panic("a driver joins before reporting")
  driver.reports.add(@world.road, @world.tick, overdue, report)
}

pub fn Hub.acknowledge(edit self, seat: Size, ack: Ack) {
  require @has_driver(seat)
  claim never panics
  claim @is_only_change(old self, seat) and @world.cars == old @world.cars
  claim (old @seats)[seat].driver is some(before)
    and @seats[seat].driver is some(after)
    and after.reports == before.reports
    and after.view.records_arrival(before.view, ack.tick, ack.cars)

  edit driver = @seats[seat].driver else panic("a driver joins before acknowledging")
  driver.view.acknowledge(ack.tick, ack.cars)
}

pub fn Hub.acknowledge_verdict(edit self, seat: Size, number: Size) {
  require seat < @seat_count()
  claim never panics

  // It settles just that verdict, and for just that driver.
  claim @seats[seat].owed == (old @seats)[seat].owed.filter(each => each.number != number)
  claim @is_only_change(old self, seat) and @world.cars == old @world.cars
  claim @seats[seat].driver == (old @seats)[seat].driver

  @seats[seat].owed.retain(verdict => verdict.number != number)
}

pub fn Hub.tick(edit self) -> Outcome {
  claim never panics except [next_number, contact.thousandths, driving.rounded]
  claim @world.has_layout_of(old @world) and @world.tick == old @world.tick + 1

  // Nothing but its own driver's reports decides where a seat's car goes.
  claim every at, was in old @seats {
    @seats[at].has_used_reports(was, old @world, @world.cars[was.car], ticks: 1)
  }

  // Each of the world's verdicts is owed to both of its drivers, and to nobody else.
  claim World.advance.calls.size == 1
  claim any World.advance returned ruled { ruled == result.verdicts }
  claim every at, was in old @seats {
    @seats[at].owed == was.owed + result.verdicts.filter(each => is_about(each, was.car))
  }

  // Each driver is sent at most one update, which has the oldest verdicts that it's owed.
  claim is_one_for_each(result.updates) and every each in result.updates { @has_driver(each.seat) }
  claim every at, seat in @seats { seat.is_sent_verdicts(update_for(result.updates, at)) }

  // It has the corrections that the driver needs, and no others.
  claim every at, was in old @seats {
    @seats[at].is_kept_informed(was, @world, update_for(result.updates, at))
  }

  @apply_reports()
  verdicts = @world.advance()
  for verdict in verdicts { owe(edit @seats, verdict) }
  Outcome { verdicts, updates: @updates() }
}

// `car` is where the seat's car is, `ticks` after `world`. It follows the newest report that was
// due, or else goes on as it was.
spec fn Seat.has_used_reports(self, was: Seat, world: World, car: Motion?, ticks: Int) -> Bool {
  before = was.driver?.reports else return @driver is none and car is none
  after = @driver?.reports else return false
  own = world.cars.get(was.car) else return false
  (road, now) = (world.road, world.tick)
  is_kept_off = was.owed.size >= max_owed_verdicts

  is_placed = if before.waiting.all(each => each.tick > now) {
    after.last_used == before.last_used and (is_kept_off or car == carried_for(road, own, ticks))
  } else {
    any report in before.waiting {
      before.last_used < report.tick <= now
        and after.last_used == report.tick
        and before.waiting.all(each => each.tick <= report.tick or each.tick > now)
        and (is_kept_off or car == carried_for(road, report.motion, now + ticks - report.tick))
    }
  }

  is_placed
    and (car is none or not is_kept_off)
    and after.waiting == before.waiting.filter(each => each.tick > now)
}

spec fn is_about(verdict: Verdict, car: CarId) -> Bool {
  verdict.contact.cars.0 == car or verdict.contact.cars.1 == car
}

spec fn is_one_for_each(updates: [Update]) -> Bool {
  every j in 0..updates.size {
    every i in 0..j { updates[i].seat < updates[j].seat }
  }
}

spec fn update_for(updates: [Update], seat: Int) -> Update? {
  updates[try updates.find_where(each => each.seat == seat)]
}

spec fn Seat.is_sent_verdicts(self, update: Update?) -> Bool {
  sent = update else return @driver is none or @owed.is_empty()
  sent.verdicts == @owed[..min(@owed.size, verdicts_per_tick)]
}

// `was` is the seat before this tick, and `world` is the truth after it.
spec fn Seat.is_kept_informed(self, was: Seat, world: World, update: Update?) -> Bool {
  before = was.driver else return @driver is none and update is none
  after = @driver else return false
  corrections = if update is some(sent) { sent.corrections } else { [] }
  if not before.view.beliefs.size == after.view.beliefs.size == world.cars.size { return false }
  own = world.cars.get(@car) else return false

  keeps_promises = every id, truth in world.cars {
    id == @car
      or (zone_of(world.road, own, truth) is some(zone)
        and after.view.beliefs[id].keeps_promise(
          before.view.beliefs[id],
          world.road,
          world.tick,
          truth,
          zone,
          has_car(corrections, id),
        ))
  }

  // With no news, it's sent only a heartbeat, and only when it has had nothing for a while.
  is_due = not corrections.is_empty() or not @owed.is_empty() or world.tick >= before.next_heartbeat
  keeps_time = if is_due {
    update is not none and after.next_heartbeat == world.tick + heartbeat_ticks
  } else {
    update is none and after.next_heartbeat == before.next_heartbeat
  }

  keeps_promises and are_true(corrections, world.cars, @car) and keeps_time
}

fn owe(edit seats: [Seat], verdict: Verdict) {
  claim never panics
  claim every at, was in old seats { seats[at].car == was.car and seats[at].driver == was.driver }

  // Both drivers are owed the very same verdict, and nobody else is owed it.
  claim every at, was in old seats {
    seats[at].owed == if is_about(verdict, was.car) { was.owed + [verdict] } else { was.owed }
  }

  (first, second) = verdict.contact.cars
  for edit seat in seats {
    if seat.car == first or seat.car == second { seat.owed.push(verdict) }
  }
}

fn Hub.apply_reports(edit self) {
  claim never panics
  claim @world.has_layout_of(old @world) and @world.tick == old @world.tick
  claim every at, was in old @seats {
    @seats[at].has_used_reports(was, old @world, @world.cars[was.car], ticks: 0)
  }

  claim every at, was in old @seats { @seats[at].owed == was.owed }
  claim every at, was in old @seats {
    @seats[at].driver?.view == was.driver?.view
      and @seats[at].driver?.next_heartbeat == was.driver?.next_heartbeat
  }

  for done, edit seat in @seats {
    invariant every at, was in old @seats {
      if at < done {
        @seats[at].has_used_reports(was, old @world, @world.cars[was.car], ticks: 0)
      } else {
        @seats[at] == was and @world.cars[was.car] == (old @world).cars[was.car]
      }
    }

    edit driver = seat.driver else continue
    if driver.reports.take_due(@world.tick) is some(report) { @world.place(seat.car, report) }
    if seat.owed.size >= max_owed_verdicts { @world.remove(seat.car) }
  }
}

fn Hub.updates(edit self) -> List<Update> {
  claim never panics
  claim identical(@world, old @world)
  claim every at, was in old @seats { @seats[at].driver?.reports == was.driver?.reports }
  claim every at, was in old @seats { @seats[at].owed == was.owed }
  claim is_one_for_each(result) and every each in result { @has_driver(each.seat) }
  claim every at, seat in @seats { seat.is_sent_verdicts(update_for(result, at)) }
  claim every at, was in old @seats {
    @seats[at].is_kept_informed(was, @world, update_for(result, at))
  }

  var updates = List<Update>(), survey = Survey.new(@world.road, @world.cars)
  for index, edit seat in @seats {
    if seat.serve(index, @world, edit survey) is some(update) { updates.push(update) }
  }

  updates
}

// Returns what this seat's driver has to be sent on this tick, if anything.
fn Seat.serve(edit self, index: Size, world: World, edit survey: Survey) -> Update? {
  proved require @is_valid(world)
    and @car < world.cars.size
    and survey.is_of(world.road, world.cars)
  claim never panics
  claim @is_valid(world) and @car == old @car and survey.is_of(world.road, world.cars)
  claim @owed == old @owed and @driver?.reports == old @driver?.reports
  claim if result is some(update) { update.seat == index and @driver is not none }
  claim @is_sent_verdicts(result) and @is_kept_informed(old self, world, result)

  edit driver = @driver else return none
  corrections = driver.view.update(world.road, world.tick, world.cars, survey.zones(@car))
  verdicts = copy @owed.first_items(verdicts_per_tick)
  if corrections.is_empty() and verdicts.is_empty() and world.tick < driver.next_heartbeat {
    return none
  }

  driver.next_heartbeat = world.tick + heartbeat_ticks
  Update { seat: index, corrections, verdicts }
}
