// Joins the drivers to the world. It takes what they send, and on each tick says what to send them.
// It knows a driver only by a seat's number, and nothing of sockets or clocks.
import ./referee { Verdict }
import ./reports { Rejection, Report, Reports }
import ./road { Road }
import ./survey { Survey }
import ./units { CarId, Tick, ticks_per_second }
import ./view { Correction, View }
import ./world { World }

const heartbeat_ticks = ticks_per_second / 5

// A verdict is never dropped. So that a seat's can't pile up for ever, its car is kept off the road
// while it has this many that aren't acknowledged.
const max_owed_verdicts = 256
const verdicts_per_tick = 16

// What a driver is sent on a tick. One that has nothing in it is a heartbeat.
pub data Update { seat: Size, corrections: List<Correction>, verdicts: List<Verdict> = [] }

// What a tick brought: the new verdicts, and an update for each driver who needs one.
pub data Outcome { verdicts: List<Verdict>, updates: List<Update> }

// A driver has received these corrections from `tick`.
pub data Ack { tick: Tick, cars: List<CarId> }

type Driver { view: View, reports: Reports = Reports.new(), next_heartbeat: Int = 0 }

// The verdicts that a driver hasn't acknowledged stay with the seat, so they outlast a session.
type Seat { car: CarId, driver: Driver? = none, owed: List<Verdict> = [] }

pub type Hub { pub readonly world: World, seats: List<Seat> }

pub fn Hub.new(take road: Road, seat_count: Size) -> Hub {
  world = World.new(road, seat_count)
  seats = List.filled_by(seat_count, seat => Seat { car: world.car_of(seat) })
  Hub { world, seats }
}

// The driver starts out knowing of no cars, and has none on the road until a report places it.
pub fn Hub.join(edit self, seat: Size) {
  @leave(seat)
  @seats[seat].driver = Driver { view: View.new(@seats[seat].car, @world.cars.size) }
}

pub fn Hub.leave(edit self, seat: Size) {
  @seats[seat].driver = none
  @world.remove(@seats[seat].car)
}

pub fn Hub.report(edit self, seat: Size, report: Report) fails Rejection {
  edit driver = @seats[seat].driver else panic("a driver joins before reporting")
  driver.reports.add(@world.road, @world.tick, report)
}

pub fn Hub.acknowledge(edit self, seat: Size, ack: Ack) {
  edit driver = @seats[seat].driver else panic("a driver joins before acknowledging")
  driver.view.acknowledge(ack.tick, ack.cars)
}

pub fn Hub.acknowledge_verdict(edit self, seat: Size, number: Size) {
  @seats[seat].owed.retain(verdict => verdict.number != number)
}

pub fn Hub.tick(edit self) -> Outcome {
  @apply_reports()
  verdicts = @world.advance()
  for verdict in verdicts { owe(edit @seats, verdict) }
  Outcome { verdicts, updates: @updates() }
}

fn owe(edit seats: [Seat], verdict: Verdict) {
  // Both drivers are owed the very same verdict, and nobody else is owed it.
  claim every at, was in old seats {
    seats[at].owed
      == if was.car == verdict.contact.cars.0 or was.car == verdict.contact.cars.1 {
        was.owed + [verdict]
      } else {
        was.owed
      }
  }

  (first, second) = verdict.contact.cars
  for edit seat in seats {
    if seat.car == first or seat.car == second { seat.owed.push(verdict) }
  }
}

fn Hub.apply_reports(edit self) {
  for edit seat in @seats {
    edit driver = seat.driver else continue
    if driver.reports.take_due(@world.tick) is some(report) { @world.place(seat.car, report) }
    if seat.owed.size >= max_owed_verdicts { @world.remove(seat.car) }
  }
}

fn Hub.updates(edit self) -> List<Update> {
  var updates = List<Update>(), survey = Survey.new(@world.road, @world.cars)
  for index, edit seat in @seats {
    edit driver = seat.driver else continue
    driver.view.advance(@world.road)
    zones = survey.zones(seat.car)
    corrections = driver.view.correct(@world.road, @world.tick, @world.cars, zones)
    verdicts = copy seat.owed.first_items(verdicts_per_tick)
    if corrections.is_empty() and verdicts.is_empty() and @world.tick < driver.next_heartbeat {
      continue
    }

    driver.next_heartbeat = @world.tick + heartbeat_ticks
    updates.push(Update { seat: index, corrections, verdicts })
  }

  updates
}
