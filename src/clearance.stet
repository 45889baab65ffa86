// Keeps a car that's changing lanes clear of the drivers. At a corner, its offset takes it over
// ground that's in neither lane, and that no block shows.
must only panic explicitly

import ./driving
import ./footprint { Sweep }
import ./ground
import ./motion { Motion }
import ./plan { Plan }
import ./road { Side }
import ./route { Occupant }
import ./slide
import ./surroundings { Surroundings }
import ./units { in_meters }

// In meters. A car can touch a driver who is this far beyond where it stops, as its offset may make
// it jump by 10 m at a corner.
const touching_reach = 15.0

// Whether the drivers leave a car free to slide toward `there`. It isn't if one is in the way, or
// if it could stop short of every standing driver now, and no longer could if it slid.
pub fn may_slide(
  around: Surroundings,
  plan: Plan,
  motion: Motion,
  there: Occupant,
  side: Side,
) -> Bool {
  proved require motion.is_on(around.road) and there.lane < around.road.lanes.size
  claim never panics

  if around.drivers.are_in_way_of_slide(around.road, motion, there) { return false }
  stops_clear(around, plan, there.car, braking(motion), side)
    or not stops_clear(around, plan, there.car, braking(motion), none)
}

// After this next step, a car that's changing lanes has to be able to stop clear, whether or not
// its slide pauses.
pub fn must_brake(around: Surroundings, plan: Plan, car: Size, motion: Motion) -> Bool {
  proved require motion.is_on(around.road)
  claim never panics

  change = plan.change else return false
  not stops_clear(around, plan, car, motion, none)
    or not (change.is_paused or stops_clear(around, plan, car, motion, change.side))
}

// Whether a car would touch no standing driver, if it took one step and then braked as hard as it
// can. It slides toward `side` meanwhile, until it's in that lane.
fn stops_clear(around: Surroundings, plan: Plan, car: Size, motion: Motion, side: Side?) -> Bool {
  proved require motion.is_on(around.road)
  claim never panics

  road = around.road
  var last = motion, pose = motion.pose(road), sliding = side
  reach = driving.last_chance(in_meters(motion.speed)) + touching_reach
  near = around.drivers.standing_near(pose, reach)
  if near.is_empty() { return true }

  loop {
    invariant last.is_on(road)

    var next = last.stepped(road, plan.exit(road, car, last.lane))
    if sliding is some(toward) { next = slide.stepped(road, next, toward) }
    if next.offset == 0 { sliding = none }

    reached = next.pose(road)
    if ground.overlaps([Sweep.between(pose, reached)], near) { return false }
    if next.speed <= 0 { return not ground.overlaps([Sweep.still(reached)], near) }
    (last, pose) = (braking(next), reached)
  }
}

fn braking(motion: Motion) -> Motion {
  Motion { ..motion, acceleration: driving.emergency_stop(in_meters(motion.speed)) }
}
