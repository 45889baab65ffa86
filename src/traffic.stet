// Drives the computer cars. Each has its own pace and its own route.
must only panic explicitly

import ./changes
import ./clearance
import ./courtesy { Offer }
import ./driving { Obstacle, stop_line }
import ./junctions { Wait }
import ./motion { Acceleration, Motion, fits }
import ./plan { Plan, is_driver }
import ./road { LaneId, Road, max_cars }
import ./route { Occupant, Sighting, dead_end, distance_to_clear, wanted_speed }
import ./slide
import ./surroundings { Surroundings }
import ./turns
import ./units { CarId, Tick, in_meters, ticks_per_second }

// How long after a contact a computer car drives on.
const halt_ticks = 5 * ticks_per_second

// The computer cars are the first in the list of all cars. This has an entry for each.
pub type Traffic { plans: List<Plan> }

pub fn Traffic.new(count: Size) -> Traffic { Traffic { plans: List.filled(count, Plan {}) } }

pub fn Traffic.count(self) -> Size { @plans.size }

// The cars start at rest, spread evenly along their lanes.
pub fn starting_cars(road: Road) -> List<Motion> {
  claim result.size <= max_cars
  claim every car in result { car.is_on(road) }

  var cars = List<Motion>()
  for id, lane in road.lanes {
    invariant cars.size == road.lanes[..id].sum(each => Int(each.cars))

    for at in 0..Int(lane.cars) {
      cars.push(Motion {
        lane: LaneId(id),
        along: lane.length * (2 * at + 1) / (2 * Int(lane.cars)),
      })
    }
  }

  cars
}

// Returns where a car is one tick later.
pub fn Traffic.moved(self, road: Road, car: Size, motion: Motion) -> Motion {
  proved require motion.is_on(road)
  claim never panics
  claim result.is_on(road)
  claim if is_driver(@plans, car) { result == motion.predicted(road) }

  // A car moves sideways only in a change that isn't paused, and by 2 cm until its last step.
  claim if @plans.get(car)?.change is some(change) and not change.is_paused {
    result.offset == 0 or result.offset == motion.offset + change.side.sign * 20_000
  } else {
    result.offset == motion.offset
  }

  if is_driver(@plans, car) { return motion.predicted(road) }

  ahead = motion.stepped(road, @plans[car].exit(road, car, motion.lane))
  if @plans[car].change is some(change) and not change.is_paused {
    slide.stepped(road, ahead, change.side)
  } else {
    ahead
  }
}

// Stops a car that has been in a contact, unless a driver has it.
pub fn Traffic.halt(edit self, car: CarId, now: Tick) {
  if not is_driver(@plans, car) { @plans[car].halted_until = now + halt_ticks }
}

// Chooses each computer car's acceleration for the next tick, and whether it slides sideways.
pub fn Traffic.steer(edit self, road: Road, now: Tick, edit cars: [Motion?]) {
  proved require every car in cars { fits(road, car) }
  claim never panics except [driving.rounded]
  claim every car in cars { fits(road, car) }
  claim @count() == old @count()

  // No car is moved from where its contacts were judged.
  claim every id, was in old cars { coasting(cars[id]) == coasting(was) }

  // It never touches a driver's car.
  claim every id in @count()..cars.size { cars[id] == (old cars)[id] }

  changes.finish(edit @plans, now, cars)
  var around = Surroundings.new(road, now, cars, @plans)
  changes.start(edit around, edit @plans)
  turns.choose(edit around, edit @plans)
  changes.pause(around, edit @plans)
  waits = junctions.waits(around, @plans)
  occupants = around.occupants

  // A car that's in two lanes goes by the one in which it has to be more careful.
  var chosen = List.filled<Acceleration?>(@count(), none)
  for at, each in occupants {
    car = each.car
    if each.is_driver { continue }
    speed = in_meters(each.speed)
    legs = around.route(at)
    var obstacles = obstacles_of(around, at, waits[at])
    var wanted = wanted_speed(road, car, legs)
    if @plans[car].is_leaving(each) {
      motion = cars[car] else panic("an occupant is on the road")
      changes.keep_deadline(road, @plans[car], car, motion, legs, edit wanted, edit obstacles)
    } else {
      @plans[car].held_at = waits[at].for_turn
    }

    acceleration = if now < @plans[car].halted_until or around.drivers.is_last_chance(each, legs) {
      driving.emergency_stop(speed)
    } else {
      driving.acceleration(speed, wanted, obstacles)
    }

    chosen[car] = min(acceleration, chosen[car] else acceleration)
  }

  for Offer { at, waiting } in changes.offers(around, @plans) {
    Occupant { car, speed, .. } = occupants[at]
    acceleration =
      courtesy.acceleration(speed, wanted_speed(road, car, around.route(at)), waiting.gap)
    chosen[car] = min(acceleration, chosen[car] else acceleration)
  }

  for car, edit choice in chosen {
    planned = Motion { ..(around.motion(car) else continue), acceleration: choice else continue }
    if clearance.must_brake(around, @plans[car], car, planned) {
      choice = driving.emergency_stop(in_meters(planned.speed))
    }
  }

  for car, choice in chosen {
    invariant every id, was in old cars { coasting(cars[id]) == coasting(was) }

    if choice is some(acceleration) and cars.get(car) is some(some(motion)) {
      cars[car] = Motion { ..motion, acceleration }
    }
  }
}

// What the occupant `at` has to keep its distance from.
fn obstacles_of(around: Surroundings, at: Size, wait: Wait) -> List<Obstacle> {
  proved require around.is_computer_car(at)
  claim never panics

  (road, legs) = (around.road, around.route(at))
  var found = List<Obstacle>()
  for each in around.followed(at) {
    Sighting { gap, speed, .. } = each else continue
    found.push(Obstacle { gap: in_meters(gap), speed: in_meters(speed) })
  }

  for line in [dead_end(road, legs), wait.for_turn, wait.for_driver] {
    if line is some(distance) { found.push(stop_line(distance)) }
  }

  if distance_to_clear(road, legs) is some(distance) {
    for edit each in found { each = each.when_clearing(in_meters(distance)) }
  }

  found
}

spec fn coasting(car: Motion?) -> Motion? { Motion { ..(try car), acceleration: 0 } }
