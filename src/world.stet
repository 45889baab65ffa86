// The truth: where every car is on the present tick.
must only panic explicitly

import ./contact
import ./driving
import ./motion { Motion, fits, carried_for, carried_on }
import ./referee { Referee, Verdict }
import ./reports { Report }
import ./road { Road }
import ./traffic { Traffic }
import ./units { CarId, Tick, max_car_count, max_seats, next_number }

pub type World {
  pub readonly road: Road,
  pub readonly tick: Tick = 0,
  pub readonly cars: List<Motion?>,  // A driver's car is none while it isn't on the road.
  traffic: Traffic,
  referee: Referee = Referee.new(),
}
  claim @traffic.count() <= @cars.size <= max_car_count
  claim every car in @cars { fits(@road, car) }

pub fn World.new(take road: Road, seat_count: Size) -> World {
  require seat_count <= max_seats
  claim result.seat_count() == seat_count
  claim every id in result.traffic.count()..result.cars.size { result.cars[id] is none }

  var cars = traffic.starting_cars(road).map(motion => some(motion))
  computer_cars = Traffic.new(cars.size)
  cars.grow_by(seat_count, none)
  World { road, cars, traffic: computer_cars }
}

pub fn World.seat_count(self) -> Int { @cars.size - @traffic.count() }

pub fn World.car_of(self, seat: Size) -> CarId {
  require seat < @seat_count()

  CarId(@traffic.count() + seat)
}

// Puts a driver's car where its report predicts that it is by now.
pub fn World.place(edit self, car: CarId, report: Report) {
  require car < @cars.size, report.motion.is_on(@road)
  claim never panics
  claim @is_only_change(old self, car)
  claim @cars[car] == carried_for(@road, report.motion, @tick - report.tick)

  var motion = report.motion
  for tick in report.tick..@tick {
    invariant motion.is_on(@road)
      and carried_for(@road, report.motion, tick - report.tick) == motion

    motion = motion.predicted(@road)
  }

  @cars[car] = motion
}

pub fn World.remove(edit self, car: CarId) {
  require car < @cars.size
  claim @is_only_change(old self, car) and @cars[car] is none

  @cars[car] = none
}

// Whether nothing but this car differs from how it was.
pub spec fn World.is_only_change(self, was: World, car: Int) -> Bool {
  @has_layout_of(was)
    and @tick == was.tick
    and identical(@referee, was.referee)
    and every id in 0..@cars.size { id == car or @cars[id] == was.cars[id] }
}

// Whether the road and the cars' numbers are as they were.
pub spec fn World.has_layout_of(self, was: World) -> Bool {
  identical(@road, was.road) and @cars.size == was.cars.size and @seat_count() == was.seat_count()
}

// Moves every car on by a tick, and returns the verdicts on any contacts that began.
pub fn World.advance(edit self) -> List<Verdict> {
  claim never panics except [next_number, contact.thousandths, driving.rounded]
  claim @has_layout_of(old self) and @tick == old @tick + 1

  // A driver's car goes just as every simulator predicts, whatever is around it.
  claim every id in @traffic.count()..@cars.size { @cars[id] == carried_on(@road, (old @cars)[id]) }

  // The referee hears once of all the contacts in this step, and its verdicts are all returned.
  claim Referee.rule.calls.size == 1
  claim before Referee.rule(judge, _, _) { identical(judge, old @referee) }
  claim any Referee.rule(judge, tick, contacts) returned verdicts {
    identical(judge, @referee)
      and tick == @tick
      and contacts == contact.find(@road, old @cars, (old self).moved_cars())
      and verdicts == result
  }

  moved = @moved_cars()
  contacts = contact.find(@road, @cars, moved)
  @cars = moved
  @tick = next_number(@tick)

  verdicts = @referee.rule(@tick, contacts)
  for verdict in verdicts {
    @traffic.halt(verdict.contact.cars.0, @tick)
    @traffic.halt(verdict.contact.cars.1, @tick)
  }

  // This comes last, so that a correction has the acceleration that the car is about to use.
  @traffic.steer(@road, @tick, edit @cars)
  verdicts
}

fn World.moved_cars(self) -> List<Motion?> {
  claim never panics
  claim result.size == @cars.size
  claim every car in result { fits(@road, car) }
  claim every id in @traffic.count()..@cars.size { result[id] == carried_on(@road, @cars[id]) }

  List.filled_by(@cars.size, car => {
    motion = try @cars[car]
    some(@traffic.moved(@road, car, motion))
  })
}
