// Joins the drivers to the world. It takes what they send, and on each tick says what to send them.
// It knows a driver only by a seat's number, and nothing of sockets or clocks.
import ./reports { Rejection, Report, Reports }
import ./road { Road }
import ./survey { Survey }
import ./units { CarId, Tick, ticks_per_second }
import ./view { Correction, View }
import ./world { World }

const heartbeat_ticks = ticks_per_second / 5

// What a driver is sent on a tick. One that has nothing in it is a heartbeat.
pub data Update { seat: Size, corrections: List<Correction> }

// A driver has received these corrections from `tick`.
pub data Ack { tick: Tick, cars: List<CarId> }

type Driver { view: View, reports: Reports = Reports.new(), next_heartbeat: Int = 0 }

type Seat { driver: Driver? = none }

pub type Hub { pub readonly world: World, seats: List<Seat> }

pub fn Hub.new(take road: Road, seat_count: Size) -> Hub {
  Hub { world: World.new(road, seat_count), seats: List.filled(seat_count, Seat {}) }
}

// The driver starts out knowing of no cars, and has none on the road until a report places it.
pub fn Hub.join(edit self, seat: Size) {
  @leave(seat)
  @seats[seat].driver = Driver { view: View.new(@world.car_of(seat), @world.cars.size) }
}

pub fn Hub.leave(edit self, seat: Size) {
  @seats[seat].driver = none
  @world.remove(@world.car_of(seat))
}

pub fn Hub.report(edit self, seat: Size, report: Report) fails Rejection {
  edit driver = @seats[seat].driver else panic("a driver joins before reporting")
  driver.reports.add(@world.road, @world.tick, report)
}

pub fn Hub.acknowledge(edit self, seat: Size, ack: Ack) {
  edit driver = @seats[seat].driver else panic("a driver joins before acknowledging")
  driver.view.acknowledge(ack.tick, ack.cars)
}

// Runs one tick, and returns an update for each driver who needs one.
pub fn Hub.tick(edit self) -> List<Update> {
  @apply_reports()
  @world.advance()
  @updates()
}

fn Hub.apply_reports(edit self) {
  for edit seat in @seats {
    edit driver = seat.driver else continue
    report = driver.reports.take_due(@world.tick) else continue
    @world.place(driver.view.own_car, report)
  }
}

fn Hub.updates(edit self) -> List<Update> {
  var updates = List<Update>(), survey = Survey.new(@world.road, @world.cars)
  for index, edit seat in @seats {
    edit driver = seat.driver else continue
    driver.view.advance(@world.road)
    zones = survey.zones(driver.view.own_car)
    corrections = driver.view.correct(@world.road, @world.tick, @world.cars, zones)
    if corrections.is_empty() and @world.tick < driver.next_heartbeat { continue }

    driver.next_heartbeat = @world.tick + heartbeat_ticks
    updates.push(Update { seat: index, corrections })
  }

  updates
}
