// Drives the computer cars. Each has its own pace and its own route.
must only panic explicitly

import ./changes
import ./driving
import ./junctions
import ./motion { Motion, fits }
import ./pedals
import ./plan { Plan, is_driver }
import ./road { LaneId, Road, max_cars }
import ./slide
import ./surroundings { Surroundings }
import ./turns
import ./units { CarId, Tick, ticks_per_second }

// How long after a contact a computer car drives on.
const halt_ticks = 5 * ticks_per_second

// The computer cars are the first in the list of all cars. This has an entry for each.
pub type Traffic { plans: List<Plan> }

pub fn Traffic.new(count: Size) -> Traffic { Traffic { plans: List.filled(count, Plan {}) } }

pub fn Traffic.count(self) -> Size { @plans.size }

// The cars start at rest, spread evenly along their lanes.
pub fn starting_cars(road: Road) -> List<Motion> {
  claim result.size <= max_cars
  claim every car in result { car.is_on(road) }

  var cars = List<Motion>()
  for id, lane in road.lanes {
    invariant cars.size == road.lanes[..id].sum(each => Int(each.cars))

    for at in 0..Int(lane.cars) {
      cars.push(Motion {
        lane: LaneId(id),
        along: lane.length * (2 * at + 1) / (2 * Int(lane.cars)),
      })
    }
  }

  cars
}

// Returns where a car is one tick later.
pub fn Traffic.moved(self, road: Road, car: Size, motion: Motion) -> Motion {
  proved require motion.is_on(road)
  claim never panics
  claim result.is_on(road)
  claim if car >= @count() { result == motion.predicted(road) }

  // A car moves sideways only in a change that isn't paused, and by 2 cm until its last step.
  claim if @plans.get(car)?.change is some(change) and not change.is_paused {
    result.offset == 0 or result.offset == motion.offset + change.side.sign * 20_000
  } else {
    result.offset == motion.offset
  }

  if is_driver(@plans, car) { return motion.predicted(road) }

  ahead = motion.stepped(road, @plans[car].exit(road, car, motion.lane))
  if @plans[car].change is some(change) and not change.is_paused {
    slide.stepped(road, ahead, change.side)
  } else {
    ahead
  }
}

// Stops a car that has been in a contact, unless a driver has it.
pub fn Traffic.halt(edit self, car: CarId, now: Tick) {
  if not is_driver(@plans, car) { @plans[car].halted_until = now + halt_ticks }
}

// Chooses each computer car's acceleration for the next tick, and whether it slides sideways.
pub fn Traffic.steer(edit self, road: Road, now: Tick, edit cars: [Motion?]) {
  proved require every car in cars { fits(road, car) }
  claim never panics except [driving.rounded]
  claim every car in cars { fits(road, car) }
  claim @count() == old @count()

  // No car is moved from where its contacts were judged.
  claim every id, was in old cars { coasting(cars[id]) == coasting(was) }

  // It never touches a driver's car.
  claim every id in @count()..cars.size { cars[id] == (old cars)[id] }

  // Each step sees what the earlier ones have decided.
  changes.finish(edit @plans, now, cars)
  var around = Surroundings.new(road, now, cars, @plans)
  changes.start(edit around, edit @plans)
  turns.choose(edit around, edit @plans)
  changes.pause(around, edit @plans)
  waits = junctions.waits(around, @plans)
  junctions.remember(around, edit @plans, waits)

  chosen = pedals.accelerations(around, @plans, waits)
  for car, choice in chosen {
    if choice is some(acceleration) and cars.get(car) is some(some(motion)) {
      cars[car] = Motion { ..motion, acceleration }
    }
  }
}

spec fn coasting(car: Motion?) -> Motion? { Motion { ..(try car), acceleration: 0 } }
