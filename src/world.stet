// The truth: where every car is on the present tick.
import ./contact
import ./motion { Motion }
import ./referee { Referee, Verdict }
import ./reports { Report }
import ./road { Road }
import ./units { CarId, Tick }

pub type World {
  pub readonly road: Road,
  pub readonly tick: Tick = 0,
  pub readonly cars: List<Motion?>,  // A driver's car is none while it isn't on the road.
  referee: Referee = Referee.new(),
}

pub fn World.new(take road: Road, seat_count: Size) -> World {
  World { road, cars: List.filled<Motion?>(seat_count, none) }
}

pub fn World.car_of(self, seat: Int) -> CarId { CarId(seat) }

// Puts a driver's car where its report predicts that it is by now.
pub fn World.place(edit self, car: CarId, report: Report) {
  var motion = report.motion
  for _ in report.tick..@tick { motion = motion.predicted(@road) }
  @cars[car] = motion
}

pub fn World.remove(edit self, car: CarId) { @cars[car] = none }

// Moves every car on by a tick, and returns the verdicts on any contacts that began.
pub fn World.advance(edit self) -> List<Verdict> {
  moved = @cars.map(car => car.map(motion => motion.predicted(@road)))
  contacts = contact.find(@road, @cars, moved)
  @cars = moved
  @tick += 1
  @referee.rule(@tick, contacts)
}
