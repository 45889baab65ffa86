// When a computer car changes lanes, and when it waits to be let in.
must only panic explicitly

import ./clearance
import ./courtesy { Offer }
import ./driving { Obstacle, stop_line }
import ./gaps
import ./motion { Motion, Speed }
import ./plan { Change, Plan }
import ./road { Place, Road, Side }
import ./route { Leg, Occupant, dead_end, wanted_speed }
import ./slide { Aim }
import ./surroundings { Surroundings }
import ./units { Tick, in_meters, in_micrometers, meter }

// A car is held up by one that's this near, and this much slower than it would like to go.
const holding_distance = 150 * meter
const speed_margin = 2 * meter

// No change starts this near to a junction.
const junction_margin = 30 * meter

// A slide begins with a step, so a car has no offset only once it's in the new lane.
pub fn finish(edit plans: [Plan], now: Tick, cars: [Motion?]) {
  claim never panics

  for car, edit plan in plans {
    if plan.change is not none and cars.get(car) is some(some(motion)) and motion.offset == 0 {
      plan.end_change(now)
    }
  }
}

// Decides afresh which slides are paused.
pub fn pause(around: Surroundings, edit plans: [Plan]) {
  proved require around.is_for(plans)
  claim never panics

  for at, there in around.occupants {
    if there.is_driver or not there.is_entering { continue }
    edit plan = plans[there.car]
    Change { side, .. } = plan.change else continue
    motion = around.motion(there.car) else continue
    is_paused = around.now < plan.halted_until
      or gaps.has_alongside(around.road, around.occupants, there, around.route(at))
      or not clearance.may_slide(around, plan, motion, there, side)
    plan.change = Change { side, is_paused }
  }
}

// Each car that starts is added to its new lane at once, so the lower number gets a gap.
pub fn start(edit around: Surroundings, edit plans: [Plan]) {
  proved require around.is_for(plans)
  claim never panics
  claim around.is_for(plans)

  for car, edit plan in plans {
    if not plan.may_start_change(around.now) { continue }
    motion = around.motion(car) else continue
    (side, there) = opening(around, plan, car, motion) else continue
    plan.change = Change { side }
    around.enter(there)
  }
}

// The side to which a car would change now, and its place in that lane.
fn opening(around: Surroundings, plan: Plan, car: Size, motion: Motion) -> (Side, Occupant)? {
  proved require motion.is_on(around.road)
  claim never panics
  claim if result is some((_, there)) {
    there.car == car
      and not there.is_driver
      and there.speed == motion.speed
      and there.lane < around.road.lanes.size
      and gaps.is_safe(around.road, around.occupants, there, route.usual(around.road, there))
      and gaps.is_clear(around.occupants, there)
  }

  if not around.road.lane(motion.lane).has_neighbor() { return none }

  own = outlook(around, car, motion)
  for side in Side.all {
    wish = wish_for(around, own, motion, side) else continue
    if around.has_safe_gap(wish.there, wish.legs)
        and clearance.may_slide(around, plan, motion, wish.there, side)
        and may_pull_out(around, own, motion, wish) {
      return (side, wish.there)
    }
  }

  none
}

// The cars that are letting others in.
pub fn offers(around: Surroundings, plans: [Plan]) -> List<Offer> {
  claim never panics
  claim every offer in result { around.is_computer_car(offer.at) }

  // Nobody slows until a car has stood for 10 s.
  claim result.is_empty()
    or plans.any(plan => plan.standing_since is some(tick) and around.now >= tick + 500)

  var found = List<Offer>()
  for car, plan in plans {
    if not plan.has_waited(around.now) { continue }
    motion = around.motion(car) else continue
    place = awaited_place(around, car, motion) else continue
    found += courtesy.offers(around, place)
  }

  found
}

// A standing car's place in the lane that it would be let into. Nobody stops for one that couldn't
// use the gap, since they might both stand for good.
fn awaited_place(around: Surroundings, car: Size, motion: Motion) -> Occupant? {
  proved require motion.is_on(around.road)
  claim never panics
  claim if result is some(place) { place.lane < around.road.lanes.size }

  if not around.road.lane(motion.lane).has_neighbor() { return none }

  own = outlook(around, car, motion)
  for side in Side.all {
    wish = wish_for(around, own, motion, side) else continue
    if may_pull_out(around, own, motion, wish) { return wish.there }
  }

  none
}

// A car in its own lane, with its route from there, and the speed of whatever holds it up.
data Outlook { here: Occupant, legs: List<Leg>, held_to: Speed? }

fn outlook(around: Surroundings, car: Size, motion: Motion) -> Outlook {
  proved require motion.is_on(around.road)
  claim never panics

  here = Occupant { car, lane: motion.lane, along: motion.along, speed: motion.speed }
  legs = route.usual(around.road, here)
  Outlook { here, held_to: holdup(around, here, legs), legs }
}

// A lane that a car wants, with its place in that lane, and its route from there.
data Wish { side: Side, aim: Aim, there: Occupant, legs: List<Leg> }

// Returns none if the car doesn't want the lane on this side.
fn wish_for(around: Surroundings, own: Outlook, motion: Motion, side: Side) -> Wish? {
  proved require motion.is_on(around.road)
  claim never panics

  lane = around.road.lane(motion.lane)
  neighbor = try lane.neighbor(side)
  if around.road.lane(neighbor).next.is_empty() and not lane.next.is_empty() { return none }
  if not is_wanted(side, own.held_to, none) { return none }  // It wouldn't want even an empty lane.

  aim = try slide.aim(around.road, motion, side)
  there = aim.occupant(around.road, own.here.car, motion)
  legs = route.usual(around.road, there)
  if not is_wanted(side, own.held_to, holdup(around, there, legs)) { return none }
  Wish { side, aim, there, legs }
}

// Whether the car could start its change from where it is, if the other lane were empty.
fn may_pull_out(around: Surroundings, own: Outlook, motion: Motion, wish: Wish) -> Bool {
  proved require motion.is_on(around.road) and wish.aim.place.is_on(around.road)
  proved require own.here.lane < around.road.lanes.size and route.is_on(around.road, own.legs)
  claim never panics

  swing = wish.there.swing
  (swing == 0
      or gaps.can_swing(around.road, around.occupants, Occupant { ..own.here, swing }, own.legs))
    and (deadline(around.road, own.here.car, own.legs, wish.side, wish.aim) is not some(end)
      or end.is_met(motion.speed))
    and not is_near_junction(around.road, motion.place())
    and not is_near_junction(around.road, wish.aim.place)
}

// The speed of whatever holds a car up, if anything does.
fn holdup(around: Surroundings, own: Occupant, legs: [Leg]) -> Speed? {
  proved require route.is_on(around.road, legs)
  claim never panics

  (distance, speed) = if around.nearest_ahead(own, legs) is some(ahead) {
    (ahead.distance, ahead.speed)
  } else {
    (try dead_end(around.road, legs), 0)
  }

  // The speed limit was rounded down, and a car that's exactly the margin slower has to count.
  is_slow = speed + speed_margin <= in_micrometers(wanted_speed(around.road, own.car, legs)) + 1
  if distance <= holding_distance and is_slow { speed } else { none }
}

// `here` and `there` are the speeds of what holds the car up, in its own lane and in the other.
fn is_wanted(side: Side, here: Speed?, there: Speed?) -> Bool {
  speed = here else return side is :right and there is none
  there is not some(other) or other >= speed + speed_margin
}

fn is_near_junction(road: Road, place: Place) -> Bool {
  proved require place.lane < road.lanes.size
  claim never panics

  for way in route.Way.all {
    for id, _ in route.lanes_within(road, place, way, junction_margin) {
      if road.lane(id).junction is not none { return true }
    }
  }

  false
}

// A change has to be over before the joint that's `distance` ahead. Up to `top_speed` it will be,
// and the car could still stop short of the joint if the slide had to pause.
data Deadline { distance: Int, top_speed: F64 }

fn Deadline.is_met(self, speed: Speed) -> Bool { in_meters(speed) < @top_speed }

// It's at the first joint after which the car's routes from its two lanes aren't side by side.
// `legs` is the one from the old lane.
fn deadline(road: Road, car: Size, legs: [Leg], side: Side, aim: Aim) -> Deadline? {
  proved require route.is_on(road, legs)
  claim never panics

  for at in 1..legs.size {
    if road.lane(legs[at - 1].lane).neighbor(side) is some(beside)
        and road.lane(legs[at].lane).neighbor(side) is some(onward)
        and route.usual_exit(road, car, beside) == onward {
      continue
    }

    distance = legs[at].distance
    top_speed = driving.speed_to_stop_after(aim.seconds(), stop_line(distance).gap)
    return Deadline { distance, top_speed }
  }

  none
}

// A car that's changing lanes keeps to its deadline's top speed, or else stops short of the joint.
pub fn keep_deadline(
  road: Road,
  plan: Plan,
  car: Size,
  motion: Motion,
  legs: [Leg],
  edit wanted: F64,
  edit obstacles: List<Obstacle>,
) {
  proved require motion.is_on(road) and route.is_on(road, legs)
  claim never panics

  Change { side, is_paused } = plan.change else return
  aim = slide.aim(road, motion, side) else return
  end = deadline(road, car, legs, side, aim) else return
  if end.is_met(motion.speed) and not is_paused {
    wanted = min(wanted, end.top_speed)
  } else {
    obstacles.push(stop_line(end.distance))
  }
}
