// What the computer cars can see on one tick. Their rules read this, and each car's own plan.
must only panic explicitly

import ./drivers { Drivers }
import ./gaps
import ./motion { Motion, fits }
import ./plan { Plan, is_driver }
import ./road { LaneId, Road }
import ./route { Leg, Occupant, Sighting }
import ./slide
import ./units { Tick }

pub type Surroundings {
  pub readonly road: read Road,
  pub readonly now: Tick,
  pub readonly drivers: Drivers,
  pub readonly occupants: List<Occupant>,  // sorted by lane, and then along it
  cars: [Motion?],
  plan_count: Size,
  routes: List<List<Leg>>,  // by `route_number`
}
  claim every car in @cars { fits(@road, car) }
  claim every each in @occupants { is_real(@road, @cars, @plan_count, each) }
  claim route.is_in_order(@occupants)
  claim @routes.size == 2 * @plan_count
  claim every legs in @routes { route.is_on(@road, legs) }

// Whether the occupant is one of these cars, in one of the road's lanes.
spec fn is_real(road: Road, cars: [Motion?], plan_count: Int, each: Occupant) -> Bool {
  each.car < cars.size
    and cars[each.car] is not none
    and each.lane < road.lanes.size
    and each.is_driver == (each.car >= plan_count)
}

// Whether there's one of these plans for each computer car.
pub spec fn Surroundings.is_for(self, plans: [Plan]) -> Bool { @plan_count == plans.size }

pub spec fn Surroundings.is_computer_car(self, at: Int) -> Bool {
  0 <= at < @occupants.size and not @occupants[at].is_driver
}

// Every computer car starts out with its usual route.
pub fn Surroundings.new(road: Road, now: Tick, cars: [Motion?], plans: [Plan]) -> Surroundings {
  from road, cars
  proved require every car in cars { fits(road, car) }
  claim never panics
  claim result.is_for(plans)

  drivers = Drivers.new(road, cars, plans)
  occupants = in_road_order(road, cars, plans, drivers)
  var routes = List.filled(2 * plans.size, List<Leg>())
  for each in occupants {
    if not each.is_driver { routes[route_number(each)] = route.usual(road, each) }
  }

  Surroundings { road, now, drivers, occupants, routes, cars, plan_count: plans.size }
}

fn in_road_order(road: Road, cars: [Motion?], plans: [Plan], drivers: Drivers) -> List<Occupant> {
  proved require every car in cars { fits(road, car) }
  proved require drivers.are_of(road, cars, plans)
  claim never panics
  claim every each in result { is_real(road, cars, plans.size, each) }
  claim route.is_in_order(result)

  var occupants = List<Occupant>()
  occupants.reserve(2 * cars.size)
  for car, plan in plans {
    motion = (cars.get(car) else none) else continue
    var occupant = plan.occupant(road, car, motion)
    if plan.change is some(change) and slide.aim(road, motion, change.side) is some(aim) {
      there = aim.occupant(road, car, motion)
      occupant.swing = there.swing
      occupants.push(there)
    }

    occupants.push(occupant)
  }

  occupants += drivers.occupants()
  occupants.sort_by_int(each => each.order())
  occupants
}

// It's none if the car isn't on the road.
pub fn Surroundings.motion(self, car: Size) -> Motion? {
  claim fits(@road, result)

  @cars.get(car) else none
}

// The route of the occupant `at`.
pub fn Surroundings.route(self, at: Size) -> [Leg] {
  proved require @is_computer_car(at)
  claim never panics
  claim route.is_on(@road, result)

  @routes[route_number(@occupants[at])]
}

// A computer car has a route from its own lane, and another from any that it's changing into.
fn route_number(own: Occupant) -> Int {
  2 * own.car + if own.is_entering { 1 } else { 0 }
}

// Lists a computer car in the lane that it has begun to change into.
pub fn Surroundings.enter(edit self, there: Occupant) {
  proved require is_real(@road, @cars, @plan_count, there) and not there.is_driver
  claim never panics
  claim @plan_count == old @plan_count

  @occupants.insert(gaps.position(@occupants, there), there)
  @routes[route_number(there)] = route.usual(@road, there)
}

// Has the occupant `at` take this turn at the end of its lane.
pub fn Surroundings.divert(edit self, at: Size, turn: LaneId) {
  proved require @is_computer_car(at) and turn < @road.lanes.size
  claim never panics
  claim @plan_count == old @plan_count and @occupants == old @occupants

  @routes[route_number(@occupants[at])] = route.by_turn(@road, @occupants[at], turn)
}

// What's next ahead on a route: an occupant, and a stray driver, who counts as a car that stands
// there. Neither hides the other.
data Leaders { in_lane: Sighting?, stray: Sighting? }

// The occupants that are ahead of `own` in its lane begin at `from`.
inline fn Surroundings.leaders(self, own: Occupant, from: Int, legs: [Leg]) -> Leaders {
  claim never panics

  in_lane = route.nearest_ahead(@occupants, own, from, legs)
  Leaders { in_lane, stray: @drivers.stray_ahead(legs) }
}

// The nearest car ahead of `own` on this route. `own` needn't be one of the occupants.
pub fn Surroundings.nearest_ahead(self, own: Occupant, legs: [Leg]) -> Sighting? {
  claim never panics

  Leaders { in_lane, stray } = @leaders(own, gaps.position_after(@occupants, own), legs)
  driver = stray else return in_lane
  if in_lane is some(car) and car.distance <= driver.distance { car } else { driver }
}

// Whether a car that changed lanes to `there` would have a safe gap, ahead and behind.
pub fn Surroundings.has_safe_gap(self, there: Occupant, legs: [Leg]) -> Bool {
  proved require there.lane < @road.lanes.size
  claim never panics
  claim if result { gaps.is_safe(@road, @occupants, there, legs) }

  Leaders { in_lane, stray } = @leaders(there, gaps.position_after(@occupants, there), legs)
  [in_lane, stray].all(leader => gaps.may_follow(there, leader))
    and gaps.may_lead(@road, @occupants, there)
    and gaps.is_safe_without_drivers(@road, @occupants, there, legs)
    and gaps.is_safe(@road, @drivers.between_lanes(), there, legs)
}

// The cars that the occupant `at` keeps its distance from.
pub fn Surroundings.followed(self, at: Size) -> [Sighting?; 4] {
  proved require @is_computer_car(at)
  claim never panics

  (own, legs) = (@occupants[at], @route(at))
  Leaders { in_lane, stray } = @leaders(own, at + 1, legs)

  // A driver may change lanes at the last moment, so the car beyond is followed too.
  beyond = if in_lane?.is_driver == true and @road.lane(own.lane).has_neighbor() {
    route.nearest_ahead(@occupants, own, at + 1, legs, :computer_cars)
  } else {
    none
  }

  between = if own.is_entering { gaps.ahead(@drivers.between_lanes(), own, legs) } else { none }
  [in_lane, stray, beyond, between]
}
