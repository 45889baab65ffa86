// The truth: where every car is on the present tick.
import ./contact
import ./motion { Motion }
import ./referee { Referee, Verdict }
import ./reports { Report }
import ./road { Road }
import ./traffic { Traffic }
import ./units { CarId, Tick }

pub type World {
  pub readonly road: Road,
  pub readonly tick: Tick = 0,
  pub readonly cars: List<Motion?>,  // A driver's car is none while it isn't on the road.
  traffic: Traffic,
  referee: Referee = Referee.new(),
}

pub fn World.new(take road: Road, seat_count: Size) -> World {
  var cars = traffic.starting_cars(road).map(motion => some(motion))
  computer_cars = Traffic.new(cars.size)
  cars.grow_by(seat_count, none)
  World { road, cars, traffic: computer_cars }
}

pub fn World.car_of(self, seat: Size) -> CarId { CarId(@traffic.count() + seat) }

// Puts a driver's car where its report predicts that it is by now.
pub fn World.place(edit self, car: CarId, report: Report) {
  var motion = report.motion
  for _ in report.tick..@tick { motion = motion.predicted(@road) }
  @cars[car] = motion
}

pub fn World.remove(edit self, car: CarId) { @cars[car] = none }

// Moves every car on by a tick, and returns the verdicts on any contacts that began.
pub fn World.advance(edit self) -> List<Verdict> {
  moved = List.filled_by(@cars.size, car => @moved(car))
  contacts = contact.find(@road, @cars, moved)
  @cars = moved
  @tick += 1

  verdicts = @referee.rule(@tick, contacts)
  for verdict in verdicts {
    @traffic.halt(verdict.contact.cars.0, @tick)
    @traffic.halt(verdict.contact.cars.1, @tick)
  }

  // This comes last, so that a correction has the acceleration that the car is about to use.
  @traffic.steer(@road, @tick, edit @cars)
  verdicts
}

fn World.moved(self, car: Int) -> Motion? {
  motion = try @cars[car]
  motion.stepped(@road, @traffic.exit(@road, car, motion.lane))
}
