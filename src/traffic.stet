// Drives the computer cars. Each has its own pace and its own route.
must only panic explicitly

part changes, clearance

import ./courtesy { Offer }
import ./drivers { Drivers }
import ./driving { Obstacle, stop_line }
import ./footprint { Sweep }
import ./gaps
import ./ground
import ./junctions { Wait }
import ./motion { Acceleration, Motion, Speed, fits }
import ./plan { Change, Plan }
import ./road { LaneId, Place, Road, Side, max_cars }
import ./room
import ./route { Leg, Occupant, Sighting, dead_end, distance_to_clear, wanted_speed }
import ./slide { Aim }
import ./units { CarId, Tick, in_meters, in_micrometers, meter, ticks_per_second }

// How long after a contact a computer car drives on.
const halt_ticks = 5 * ticks_per_second

// The computer cars are the first in the list of all cars. This has an entry for each.
pub type Traffic { plans: List<Plan> }

pub fn Traffic.new(count: Size) -> Traffic { Traffic { plans: List.filled(count, Plan {}) } }

pub fn Traffic.count(self) -> Size { @plans.size }

fn Traffic.is_driver(self, car: Size) -> Bool { car >= @count() }

// The cars start at rest, spread evenly along their lanes.
pub fn starting_cars(road: Road) -> List<Motion> {
  claim result.size <= max_cars
  claim every car in result { car.is_on(road) }

  var cars = List<Motion>()
  for id, lane in road.lanes {
    invariant cars.size == road.lanes[..id].sum(each => Int(each.cars))

    for at in 0..Int(lane.cars) {
      cars.push(Motion {
        lane: LaneId(id),
        along: lane.length * (2 * at + 1) / (2 * Int(lane.cars)),
      })
    }
  }

  cars
}

// Returns where a car is one tick later.
pub fn Traffic.moved(self, road: Road, car: Size, motion: Motion) -> Motion {
  proved require motion.is_on(road)
  claim never panics
  claim result.is_on(road)
  claim if @is_driver(car) { result == motion.predicted(road) }

  // A car moves sideways only in a change that isn't paused, and by 2 cm until its last step.
  claim if @plans.get(car)?.change is some(change) and not change.is_paused {
    result.offset == 0 or result.offset == motion.offset + change.side.sign * 20_000
  } else {
    result.offset == motion.offset
  }

  if @is_driver(car) { return motion.predicted(road) }

  ahead = motion.stepped(road, @plans[car].exit(road, car, motion.lane))
  if @plans[car].change is some(change) and not change.is_paused {
    slide.stepped(road, ahead, change.side)
  } else {
    ahead
  }
}

// Stops a car that has been in a contact, unless a driver has it.
pub fn Traffic.halt(edit self, car: CarId, now: Tick) {
  if not @is_driver(car) { @plans[car].halted_until = now + halt_ticks }
}

// Chooses each computer car's acceleration for the next tick, and whether it slides sideways.
pub fn Traffic.steer(edit self, road: Road, now: Tick, edit cars: [Motion?]) {
  proved require every car in cars { fits(road, car) }
  claim never panics except [driving.rounded]
  claim every car in cars { fits(road, car) }
  claim @count() == old @count()

  // No car is moved from where its contacts were judged.
  claim every id, was in old cars { coasting(cars[id]) == coasting(was) }

  // It never touches a driver's car.
  claim every id in @count()..cars.size { cars[id] == (old cars)[id] }

  @end_changes(now, cars)
  drivers = Drivers.new(road, @driven(cars))
  var occupants = @in_road_order(road, cars, drivers)
  @start_changes(road, now, cars, drivers, edit occupants)
  for at, each in occupants {
    if each.is_driver or @plans[each.car].is_leaving(each) { continue }
    @plans[each.car].note(road, now, each)
    if @plans[each.car].can_choose(road, each) { @choose_turn(road, drivers, occupants, at) }
  }

  routes = occupants.map(each => {
    detour = if each.is_driver { none } else { @plans[each.car].detour_from(road, each.lane) }
    if detour is none { route.usual(road, each) } else { route.by_turn(road, each, detour) }
  })

  @pause_changes(road, now, cars, drivers, occupants, routes)
  waits = junctions.waits(road, drivers, occupants, routes, @plans)

  // A car that's in two lanes goes by the one in which it has to be more careful.
  var chosen = List.filled<Acceleration?>(@count(), none)
  for at, each in occupants {
    car = each.car
    if each.is_driver { continue }
    speed = in_meters(each.speed)
    legs = routes[at]
    var obstacles = @obstacles(road, drivers, occupants, at, legs, waits[at])
    var wanted = wanted_speed(road, car, legs)
    if @plans[car].is_leaving(each) {
      motion = cars[car] else panic("an occupant is on the road")
      @keep_deadline(road, car, motion, legs, edit wanted, edit obstacles)
    } else {
      @plans[car].held_at = waits[at].for_turn
    }

    acceleration = if now < @plans[car].halted_until or drivers.is_last_chance(each, legs) {
      driving.emergency_stop(speed)
    } else {
      driving.acceleration(speed, wanted, obstacles)
    }

    chosen[car] = min(acceleration, chosen[car] else acceleration)
  }

  for Offer { at, waiting } in @offers(road, now, cars, drivers, occupants, routes) {
    Occupant { car, speed, .. } = occupants[at]
    acceleration = courtesy.acceleration(speed, wanted_speed(road, car, routes[at]), waiting.gap)
    chosen[car] = min(acceleration, chosen[car] else acceleration)
  }

  for car, choice in chosen {
    invariant every id, was in old cars { coasting(cars[id]) == coasting(was) }

    if choice is some(acceleration) and cars.get(car) is some(some(motion)) {
      planned = Motion { ..motion, acceleration }
      cars[car] = if @must_brake_in_change(road, drivers, car, planned) {
        braking(motion)
      } else {
        planned
      }
    }
  }
}

// What the occupant `at` has to keep its distance from.
fn Traffic.obstacles(
  self,
  road: Road,
  drivers: Drivers,
  occupants: [Occupant],
  at: Size,
  legs: [Leg],
  wait: Wait,
) -> List<Obstacle> {
  proved require at < occupants.size
    and occupants[at].lane < road.lanes.size
    and route.is_on(road, legs)
  claim never panics

  own = occupants[at]
  leader = route.nearest_ahead(occupants, own, at + 1, legs)
  var found = [
    leader.map(ahead => car_ahead(ahead)),
    drivers.stray_ahead(legs).map(driver => car_ahead(driver)),
    dead_end(road, legs).map(distance => stop_line(distance)),
    wait.for_turn.map(distance => stop_line(distance)),
    wait.for_driver.map(distance => stop_line(distance)),
  ].filter_map(each => each)

  // A driver may change lanes at the last moment, so the car beyond is followed too.
  if leader is some(ahead)
      and ahead.is_driver
      and road.lane(own.lane).has_neighbor()
      and route.nearest_ahead(occupants, own, at + 1, legs, :computer_cars) is some(beyond) {
    found.push(car_ahead(beyond))
  }

  if own.is_entering and gaps.ahead(drivers.between_lanes(), own, legs) is some(driver) {
    found.push(car_ahead(driver))
  }

  if distance_to_clear(road, legs) is some(distance) {
    for edit each in found { each = each.when_clearing(in_meters(distance)) }
  }

  found
}

// A car that's standing at a junction chooses again on each tick, and its usual turn comes first.
fn Traffic.choose_turn(edit self, road: Road, drivers: Drivers, occupants: [Occupant], at: Size) {
  proved require at < occupants.size
    and occupants[at].car < @count()
    and occupants[at].lane < road.lanes.size
  claim never panics
  claim @count() == old @count()

  Occupant { car, lane, .. } = occupants[at]
  usual = route.usual_exit(road, car, lane) else return
  if road.lane(lane).junction is not none or road.lane(usual).junction is none { return }

  if @has_room(road, drivers, occupants, at, usual) {
    @plans[car].keep_usual_turn()
  } else if @plans[car].patience > 0 {
    @plans[car].patience -= 1
  } else {
    @plans[car].detour =
      road.lane(lane).next.find_where(turn => @has_room(road, drivers, occupants, at, turn))
  }
}

// Whether the occupant `at` would have room, if it took this turn at the end of its lane.
fn Traffic.has_room(
  self,
  road: Road,
  drivers: Drivers,
  occupants: [Occupant],
  at: Size,
  turn: LaneId,
) -> Bool {
  proved require at < occupants.size
    and occupants[at].lane < road.lanes.size
    and turn < road.lanes.size
  claim never panics

  legs = route.by_turn(road, occupants[at], turn)
  room.has_room(road, drivers, occupants, @plans, at, legs, route.way_out(road, legs, 1))
}

spec fn coasting(car: Motion?) -> Motion? { Motion { ..(try car), acceleration: 0 } }

spec fn are_on(road: Road, cars: [Motion?], occupants: [Occupant]) -> Bool {
  every each in occupants {
    each.car < cars.size and cars[each.car] is not none and each.lane < road.lanes.size
  }
}

// The number and the motion of each driver who is on the road.
fn Traffic.driven(self, cars: [Motion?]) -> List<(Size, Motion)> {
  var found = List<(Size, Motion)>()
  for car, place in cars {
    if @is_driver(car) and place is some(motion) { found.push((car, motion)) }
  }

  found
}

// Sorted by lane, and then along it.
fn Traffic.in_road_order(self, road: Road, cars: [Motion?], drivers: Drivers) -> List<Occupant> {
  proved require every car in cars { fits(road, car) }
  claim never panics
  claim are_on(road, cars, result) and route.is_in_order(result)

  var occupants = List<Occupant>()
  for car, own in @plans {
    motion = (cars.get(car) else none) else continue
    var occupant = own.occupant(road, car, motion)
    if own.change is some(change) and slide.aim(road, motion, change.side) is some(aim) {
      there = aim.occupant(road, car, motion)
      occupant.swing = there.swing
      occupants.push(there)
    }

    occupants.push(occupant)
  }

  occupants += drivers.occupants()
  occupants.sort_by_int(each => each.order())
  occupants
}

fn car_ahead(ahead: Sighting) -> Obstacle {
  Obstacle { gap: in_meters(ahead.gap), speed: in_meters(ahead.speed) }
}
