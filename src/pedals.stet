// Settles each computer car's acceleration. Several rules put a limit on it, and the lowest wins.
must only panic explicitly

import ./changes
import ./clearance
import ./courtesy
import ./driving { Obstacle, stop_line }
import ./junctions { Wait }
import ./motion { Acceleration, Motion, max_acceleration }
import ./plan { Plan }
import ./route { Sighting, dead_end, distance_to_clear, wanted_speed }
import ./surroundings { Surroundings }
import ./units { in_meters }

// What the other cars ask of an occupant. `waiting` is the gap to the nearest that it's letting in.
data Duty { wait: Wait, waiting: Int? = none }

// A car's positions among the occupants: in its own lane, and in any that it's changing into.
type Lanes = [Size?; 2]

// `waits` has an entry for each occupant. Returns one for each computer car.
pub fn accelerations(around: Surroundings, plans: [Plan], waits: [Wait]) -> List<Acceleration?> {
  proved require around.is_for(plans) and waits.size == around.occupants.size
  claim never panics except [driving.rounded]
  claim result.size == plans.size

  (duties, lanes) = (duties_of(around, plans, waits), lanes_of(around, plans))
  var chosen = List.filled<Acceleration?>(plans.size, none)
  for car, plan in plans {
    chosen[car] = acceleration(around, plan, car, lanes[car], duties)
  }

  chosen
}

// It's none if the car isn't on the road. No rule brakes harder than an emergency stop does.
fn acceleration(
  around: Surroundings,
  plan: Plan,
  car: Size,
  lanes: Lanes,
  duties: [Duty],
) -> Acceleration? {
  proved require are_listed(around, lanes) and duties.size == around.occupants.size
  claim never panics except [driving.rounded]

  motion = try around.motion(car)
  emergency_stop = driving.emergency_stop(in_meters(motion.speed))
  if around.now < plan.halted_until { return emergency_stop }

  // A car that's in two lanes goes by the one in which it has to be more careful.
  var lowest: Acceleration = max_acceleration
  for each in lanes {
    at = each else continue
    legs = around.route(at)
    if around.drivers.is_last_chance(around.occupants[at], legs) { return emergency_stop }

    wanted = wanted_speed(around.road, car, legs)
    lowest = min(lowest, following(around, plan, at, motion, wanted, duties[at].wait))
    if duties[at].waiting is some(gap) {
      lowest = min(lowest, courtesy.acceleration(motion.speed, wanted, gap))
    }
  }

  planned = Motion { ..motion, acceleration: lowest }
  if clearance.must_brake(around, plan, car, planned) { emergency_stop } else { lowest }
}

// How the occupant `at` would drive, with nobody to let in and no emergency.
fn following(
  around: Surroundings,
  plan: Plan,
  at: Size,
  motion: Motion,
  wanted: F64,
  wait: Wait,
) -> Acceleration {
  proved require around.is_computer_car(at) and motion.is_on(around.road)
  claim never panics except [driving.rounded]

  (own, legs) = (around.occupants[at], around.route(at))
  var top_speed = wanted, obstacles = obstacles_of(around, at, wait)
  if plan.is_leaving(own) {
    changes.keep_deadline(around.road, plan, own.car, motion, legs, edit top_speed, edit obstacles)
  }

  driving.acceleration(in_meters(motion.speed), top_speed, obstacles)
}

// What the occupant `at` has to keep its distance from.
fn obstacles_of(around: Surroundings, at: Size, wait: Wait) -> List<Obstacle> {
  proved require around.is_computer_car(at)
  claim never panics

  (road, legs) = (around.road, around.route(at))
  var found = List<Obstacle>()
  for each in around.followed(at) {
    Sighting { gap, speed, .. } = each else continue
    found.push(Obstacle { gap: in_meters(gap), speed: in_meters(speed) })
  }

  for line in [dead_end(road, legs), wait.for_turn, wait.for_driver] {
    if line is some(distance) { found.push(stop_line(distance)) }
  }

  if distance_to_clear(road, legs) is some(distance) {
    for edit each in found { each = each.when_clearing(in_meters(distance)) }
  }

  found
}

// Returns one for each occupant.
fn duties_of(around: Surroundings, plans: [Plan], waits: [Wait]) -> List<Duty> {
  proved require waits.size == around.occupants.size
  claim never panics
  claim result.size == waits.size

  var duties = waits.map(wait => Duty { wait })
  for offer in changes.offers(around, plans) {
    gap = offer.waiting.gap
    duties[offer.at].waiting = min(duties[offer.at].waiting else gap, gap)
  }

  duties
}

// Returns an entry for each computer car.
fn lanes_of(around: Surroundings, plans: [Plan]) -> List<Lanes> {
  proved require around.is_for(plans)
  claim never panics
  claim result.size == plans.size and every lanes in result { are_listed(around, lanes) }

  var found = List.filled<Lanes>(plans.size, [none, none])
  for at, own in around.occupants {
    if not own.is_driver {
      found[own.car][if own.is_entering { 1 } else { 0 }] = at
    }
  }

  found
}

spec fn are_listed(around: Surroundings, lanes: Lanes) -> Bool {
  every each in lanes { each is not some(at) or around.is_computer_car(at) }
}
