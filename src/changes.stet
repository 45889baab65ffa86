// When a computer car changes lanes, and when it waits to be let in.
part of traffic

// A car is held up by one that's this near, and this much slower than it would like to go.
const holding_distance = 150 * meter
const speed_margin = 2 * meter

// No change starts this near to a junction.
const junction_margin = 30 * meter

// A slide begins with a step, so a car has no offset only once it's in the new lane.
fn Traffic.end_changes(edit self, now: Tick, cars: [Motion?]) {
  claim never panics
  claim @count() == old @count()

  for car, edit own in @plans {
    if own.change is not none and cars.get(car) is some(some(motion)) and motion.offset == 0 {
      own.end_change(now)
    }
  }
}

// There's a route for each occupant.
fn Traffic.pause_changes(
  edit self,
  road: Road,
  now: Tick,
  cars: [Motion?],
  drivers: Drivers,
  occupants: [Occupant],
  routes: [List<Leg>],
) {
  proved require every car in cars { fits(road, car) }
  proved require routes.size == occupants.size
    and every each in occupants { each.lane < road.lanes.size }
  claim never panics
  claim @count() == old @count()

  for at, each in occupants {
    if each.is_entering
        and cars.get(each.car) is some(some(motion))
        and @plans.get(each.car)?.change is some(Change { side, .. }) {
      is_paused = now < @plans[each.car].halted_until
        or gaps.has_alongside(road, occupants, each, routes[at])
        or drivers.are_in_way_of_slide(road, motion, each)
        or @would_slide_into_driver(road, drivers, each.car, motion, side)
      @plans[each.car].change = Change { side, is_paused }
    }
  }
}

// Each car that starts is added to its new lane at once, so the lower number gets a gap.
fn Traffic.start_changes(
  edit self,
  road: Road,
  now: Tick,
  cars: [Motion?],
  drivers: Drivers,
  edit occupants: List<Occupant>,
) {
  proved require every car in cars { fits(road, car) }
  proved require are_on(road, cars, occupants) and route.is_in_order(occupants)
  claim never panics
  claim @count() == old @count() and are_on(road, cars, occupants)

  for car in 0..@count() {
    invariant are_on(road, cars, occupants) and route.is_in_order(occupants)

    motion = (cars.get(car) else none) else continue
    if not @plans[car].may_start_change(now) { continue }
    (side, there) = @opening(road, drivers, occupants, car, motion) else continue
    @plans[car].change = Change { side }
    occupants.insert(gaps.position(occupants, there), there)
  }
}

// The side to which a car would change now, and its place in that lane.
fn Traffic.opening(
  self,
  road: Road,
  drivers: Drivers,
  occupants: [Occupant],
  car: Size,
  motion: Motion,
) -> (Side, Occupant)? {
  proved require motion.is_on(road) and route.is_in_order(occupants)
  claim never panics
  claim if result is some((_, there)) {
    there.car == car
      and there.speed == motion.speed
      and there.lane < road.lanes.size
      and gaps.is_safe(road, occupants, there, route.usual(road, there))
      and gaps.is_clear(occupants, there)
  }

  if not road.lane(motion.lane).has_neighbor() { return none }

  own = @outlook(road, drivers, occupants, car, motion)
  for side in Side.all {
    wish = @wish(road, drivers, occupants, own, motion, side) else continue
    if gaps.is_safe(road, occupants, wish.there, wish.legs)
        and gaps.is_safe_without_drivers(road, occupants, wish.there, wish.legs)
        and gaps.is_safe(road, drivers.between_lanes(), wish.there, wish.legs)
        and (drivers.stray_ahead(wish.legs) is not some(driver)
          or gaps.is_enough(driver.gap, motion.speed, driver.speed))
        and not drivers.are_in_way_of_slide(road, motion, wish.there)
        and not @would_slide_into_driver(road, drivers, car, motion, side)
        and @may_pull_out(road, occupants, own, motion, wish) {
      return (side, wish.there)
    }
  }

  none
}

// The cars that are letting others in. There's a route for each occupant.
fn Traffic.offers(
  self,
  road: Road,
  now: Tick,
  cars: [Motion?],
  drivers: Drivers,
  occupants: [Occupant],
  routes: [List<Leg>],
) -> List<Offer> {
  proved require every car in cars { fits(road, car) }
  proved require routes.size == occupants.size
  claim never panics
  claim every offer in result {
    offer.at < occupants.size and occupants[offer.at].car < @count()
  }

  // Nobody slows until a car has stood for 10 s.
  claim result.is_empty()
    or @plans.any(own => own.standing_since is some(tick) and now >= tick + 500)

  var found = List<Offer>()
  for car, own in @plans {
    if not own.has_waited(now) { continue }
    motion = (cars.get(car) else none) else continue
    place = @awaited_place(road, drivers, occupants, car, motion) else continue
    found += courtesy.offers(road, occupants, routes, place)
  }

  found
}

// A standing car's place in the lane that it would be let into. Nobody stops for one that couldn't
// use the gap, since they might both stand for good.
fn Traffic.awaited_place(
  self,
  road: Road,
  drivers: Drivers,
  occupants: [Occupant],
  car: Size,
  motion: Motion,
) -> Occupant? {
  proved require motion.is_on(road)
  claim never panics
  claim if result is some(place) { place.lane < road.lanes.size }

  if not road.lane(motion.lane).has_neighbor() { return none }

  own = @outlook(road, drivers, occupants, car, motion)
  for side in Side.all {
    wish = @wish(road, drivers, occupants, own, motion, side) else continue
    if @may_pull_out(road, occupants, own, motion, wish) { return wish.there }
  }

  none
}

// A car in its own lane, with its route from there, and the speed of whatever holds it up.
data Outlook { here: Occupant, legs: List<Leg>, held_to: Speed? }

fn Traffic.outlook(
  self,
  road: Road,
  drivers: Drivers,
  occupants: [Occupant],
  car: Size,
  motion: Motion,
) -> Outlook {
  proved require motion.is_on(road)
  claim never panics

  here = Occupant { car, lane: motion.lane, along: motion.along, speed: motion.speed }
  legs = route.usual(road, here)
  Outlook { here, held_to: holdup(road, drivers, occupants, here, legs), legs }
}

// A lane that a car wants, with its place in that lane, and its route from there.
data Wish { side: Side, aim: Aim, there: Occupant, legs: List<Leg> }

// Returns none if the car doesn't want the lane on this side.
fn Traffic.wish(
  self,
  road: Road,
  drivers: Drivers,
  occupants: [Occupant],
  own: Outlook,
  motion: Motion,
  side: Side,
) -> Wish? {
  proved require motion.is_on(road)
  claim never panics

  lane = road.lane(motion.lane)
  neighbor = try lane.neighbor(side)
  if road.lane(neighbor).next.is_empty() and not lane.next.is_empty() { return none }
  if not is_wanted(side, own.held_to, none) { return none }  // It wouldn't want even an empty lane.

  aim = try slide.aim(road, motion, side)
  there = aim.occupant(road, own.here.car, motion)
  legs = route.usual(road, there)
  if not is_wanted(side, own.held_to, holdup(road, drivers, occupants, there, legs)) { return none }
  Wish { side, aim, there, legs }
}

// Whether the car could start its change from where it is, if the other lane were empty.
fn Traffic.may_pull_out(
  self,
  road: Road,
  occupants: [Occupant],
  own: Outlook,
  motion: Motion,
  wish: Wish,
) -> Bool {
  proved require motion.is_on(road) and wish.aim.place.is_on(road)
  proved require own.here.lane < road.lanes.size and route.is_on(road, own.legs)
  claim never panics

  swing = wish.there.swing
  (swing == 0 or gaps.can_swing(road, occupants, Occupant { ..own.here, swing }, own.legs))
    and (@deadline(road, own.here.car, own.legs, wish.side, wish.aim) is not some(end)
      or end.is_met(motion.speed))
    and not is_near_junction(road, motion.place())
    and not is_near_junction(road, wish.aim.place)
}

// The speed of whatever holds a car up, if anything does.
fn holdup(
  road: Road,
  drivers: Drivers,
  occupants: [Occupant],
  own: Occupant,
  legs: [Leg],
) -> Speed? {
  proved require route.is_on(road, legs)
  claim never panics

  var nearest = gaps.ahead(occupants, own, legs)
  if drivers.stray_ahead(legs) is some(driver)
      and (nearest is not some(other) or driver.distance < other.distance) {
    nearest = driver
  }

  (distance, speed) = if nearest is some(ahead) {
    (ahead.distance, ahead.speed)
  } else {
    (try dead_end(road, legs), 0)
  }

  // The speed limit was rounded down, and a car that's exactly the margin slower has to count.
  is_slow = speed + speed_margin <= in_micrometers(wanted_speed(road, own.car, legs)) + 1
  if distance <= holding_distance and is_slow { speed } else { none }
}

// `here` and `there` are the speeds of what holds the car up, in its own lane and in the other.
fn is_wanted(side: Side, here: Speed?, there: Speed?) -> Bool {
  speed = here else return side is :right and there is none
  there is not some(other) or other >= speed + speed_margin
}

fn is_near_junction(road: Road, place: Place) -> Bool {
  proved require place.lane < road.lanes.size
  claim never panics

  for way in route.Way.all {
    for id, _ in route.lanes_within(road, place, way, junction_margin) {
      if road.lane(id).junction is not none { return true }
    }
  }

  false
}

// A change has to be over before the joint that's `distance` ahead. Up to `top_speed` it will be,
// and the car could still stop short of the joint if the slide had to pause.
data Deadline { distance: Int, top_speed: F64 }

fn Deadline.is_met(self, speed: Speed) -> Bool { in_meters(speed) < @top_speed }

// It's at the first joint after which the car's routes from its two lanes aren't side by side.
// `legs` is the one from the old lane.
fn Traffic.deadline(self, road: Road, car: Size, legs: [Leg], side: Side, aim: Aim) -> Deadline? {
  proved require route.is_on(road, legs)
  claim never panics

  for at in 1..legs.size {
    if road.lane(legs[at - 1].lane).neighbor(side) is some(beside)
        and road.lane(legs[at].lane).neighbor(side) is some(onward)
        and route.usual_exit(road, car, beside) == onward {
      continue
    }

    distance = legs[at].distance
    top_speed = driving.speed_to_stop_after(aim.seconds(), stop_line(distance).gap)
    return Deadline { distance, top_speed }
  }

  none
}

// A car that's changing lanes keeps to its deadline's top speed, or else stops short of the joint.
fn Traffic.keep_deadline(
  self,
  road: Road,
  car: Size,
  motion: Motion,
  legs: [Leg],
  edit wanted: F64,
  edit obstacles: List<Obstacle>,
) {
  proved require motion.is_on(road) and route.is_on(road, legs)
  claim never panics

  Change { side, is_paused } = @plans.get(car)?.change else return
  aim = slide.aim(road, motion, side) else return
  end = @deadline(road, car, legs, side, aim) else return
  if end.is_met(motion.speed) and not is_paused {
    wanted = min(wanted, end.top_speed)
  } else {
    obstacles.push(stop_line(end.distance))
  }
}
