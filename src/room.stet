// Whether a computer car could stop wholly clear of a junction, behind the cars ahead of it.
must only panic explicitly

import ./drivers { standing_speed }
import ./plan { Plan }
import ./road { Road }
import ./route { Leg, Occupant, is_on }
import ./surroundings { Surroundings }
import ./units { meter }
import ./footprint { half_length }

// From one car's center to the next, in a queue.
const spacing = 2 * half_length + 2 * meter

// `legs` is the route of the occupant `at`, and `exit` is the position in it of the lane beyond.
//
// A car that's moving will close up to the one ahead, so it only needs a place in the queue. One
// that comes by another of the junction's lanes is counted when it arrives, as nobody can enter
// till then.
pub fn has_room(around: Surroundings, plans: [Plan], at: Size, legs: [Leg], exit: Size) -> Bool {
  proved require around.is_for(plans) and is_on(around.road, legs)
  claim never panics

  if exit >= legs.size { return false }
  (road, occupants) = (around.road, around.occupants)
  exit_at = legs[exit].distance
  empty_from = end_of(road, legs[exit]) + half_length
  furthest = queue_front(around, legs, exit)

  // How far the next car's center has to get, to leave room for all that are behind it.
  var needed = exit_at + half_length + spacing
  if furthest < min(needed, empty_from) { return false }

  var is_empty = true
  for index, leg in legs {
    if leg.distance >= needed { break }
    for position in route.first_ahead(occupants, at, index, leg)..occupants.size {
      other = occupants[position]
      if other.lane != leg.lane { break }
      if position == at { continue }

      place = leg.distance + other.along
      if place >= needed or (is_empty and place >= empty_from) { return true }
      if stays_back(other, plans, exit_at - place) or needed + spacing > furthest { return false }
      needed += spacing
      is_empty = false
    }
  }

  true
}

// The distance to the center of the car that the queue may have to stop behind. That's a stray
// driver, or else it's as if there were one just past the next fork or junction.
fn queue_front(around: Surroundings, legs: [Leg], exit: Size) -> Int {
  proved require is_on(around.road, legs) and exit < legs.size
  claim never panics

  var last = exit
  while last + 1 < legs.size and runs_on(around.road, legs[last], legs[last + 1]) { last += 1 }
  past_end = end_of(around.road, legs[last]) + half_length
  min(around.drivers.stray_ahead(legs)?.distance else past_end, past_end)
}

fn end_of(road: Road, leg: Leg) -> Int { leg.distance + road.lane(leg.lane).length }

// Whether a car can't be counted on to make room. `to_exit` is from it to the junction's far side.
fn stays_back(other: Occupant, plans: [Plan], to_exit: Int) -> Bool {
  if other.is_standing() { return true }
  if other.is_driver { return to_exit <= 0 and other.speed < standing_speed }
  plans[other.car].held_at is some(line) and line < to_exit
}

// Whether every car is free to go on from one leg to the next, with no fork or junction.
fn runs_on(road: Road, leg: Leg, following: Leg) -> Bool {
  road.lane(leg.lane).next.size == 1 and road.lane(following.lane).junction is none
}
