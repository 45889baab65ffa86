// Keeps a car that's changing lanes off a standing driver. At a corner, its offset takes it over
// ground that's in neither lane, and that no block shows.
part of traffic

// In meters. A car can touch a driver who is this far beyond where it stops, as its offset may make
// it jump by 10 m at a corner.
const touching_reach = 15.0

// Whether a car that could stop short of every standing driver no longer could, if it began to
// slide.
fn Traffic.would_slide_into_driver(
  self,
  road: Road,
  drivers: Drivers,
  car: Size,
  motion: Motion,
  side: Side,
) -> Bool {
  proved require motion.is_on(road)
  claim never panics

  not @stops_clear(road, drivers, car, braking(motion), side)
    and @stops_clear(road, drivers, car, braking(motion), none)
}

// After this next step, it has to be able to stop clear, whether or not its slide pauses.
fn Traffic.must_brake_in_change(
  self,
  road: Road,
  drivers: Drivers,
  car: Size,
  motion: Motion,
) -> Bool {
  proved require motion.is_on(road)
  claim never panics

  change = @plans.get(car)?.change else return false
  not @stops_clear(road, drivers, car, motion, none)
    or not (change.is_paused or @stops_clear(road, drivers, car, motion, change.side))
}

// Whether a car would touch no standing driver, if it took one step and then braked as hard as it
// can. It slides toward `side` meanwhile, until it's in that lane.
fn Traffic.stops_clear(
  self,
  road: Road,
  drivers: Drivers,
  car: Size,
  motion: Motion,
  side: Side?,
) -> Bool {
  proved require motion.is_on(road)
  claim never panics

  var last = motion, pose = motion.pose(road), sliding = side
  near = drivers.standing_near(pose, driving.last_chance(in_meters(motion.speed)) + touching_reach)
  if near.is_empty() { return true }

  loop {
    invariant last.is_on(road)

    var next = last.stepped(road, @plans[car].exit(road, car, last.lane))
    if sliding is some(toward) { next = slide.stepped(road, next, toward) }
    if next.offset == 0 { sliding = none }

    reached = next.pose(road)
    if ground.overlaps([Sweep.between(pose, reached)], near) { return false }
    if next.speed <= 0 { return not ground.overlaps([Sweep.still(reached)], near) }
    (last, pose) = (braking(next), reached)
  }
}

fn braking(motion: Motion) -> Motion {
  Motion { ..motion, acceleration: driving.emergency_stop(in_meters(motion.speed)) }
}
