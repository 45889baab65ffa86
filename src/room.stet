// Whether a computer car could stop wholly clear of a junction, behind the cars ahead of it.
must only panic explicitly

import ./plan { Plan }
import ./road { Road }
import ./route { Leg, Occupant, half_length, is_on }
import ./units { meter }

// From one car's center to the next, in a queue.
const spacing = 2 * half_length + 2 * meter

// A driver who is slower than this, beyond the junction, may be about to stop.
const crawling_speed = 3 * meter

// `legs` is the route of the occupant `at`, and `exit` is the position in it of the lane beyond.
//
// A car that's moving will close up to the one ahead, so it only needs a place in the queue. One
// that comes by another of the junction's lanes is counted when it arrives, as nobody can enter
// till then.
pub fn has_room(
  road: Road,
  occupants: [Occupant],
  plans: [Plan],
  at: Size,
  legs: [Leg],
  exit: Size,
) -> Bool {
  proved require is_on(road, legs)
  claim never panics

  beyond = legs.get(exit) else return false
  empty_from = beyond.distance + road.lane(beyond.lane).length + half_length

  // How far the next car's center has to get, to leave room for all that are behind it.
  var needed = beyond.distance + half_length + spacing
  var is_empty = true
  for index, leg in legs {
    if leg.distance >= needed { return true }
    for position in route.first_ahead(occupants, at, index, leg)..occupants.size {
      other = occupants[position]
      if other.lane != leg.lane { break }
      if position == at { continue }

      place = leg.distance + other.along
      if place >= needed or (is_empty and place >= empty_from) { return true }
      if stays_back(other, plans, beyond.distance - place) { return false }
      needed += spacing
      is_empty = false
    }

    if index >= exit and not is_empty and not runs_on(road, legs, index) {
      // A queue begins at this lane's end, as it would behind a car whose tail was there.
      return leg.distance + road.lane(leg.lane).length + half_length >= needed
    }
  }

  is_empty
}

// Whether a car can't be counted on to make room. `to_exit` is from it to the junction's far side.
fn stays_back(other: Occupant, plans: [Plan], to_exit: Int) -> Bool {
  if other.is_standing() { return true }
  own = plans.get(other.car) else return to_exit <= 0 and other.speed < crawling_speed
  own.held_at is some(line) and line < to_exit
}

// Whether every car is free to go on from this leg to the next, with no fork or junction.
fn runs_on(road: Road, legs: [Leg], index: Size) -> Bool {
  proved require is_on(road, legs) and index < legs.size

  following = legs.get(index + 1) else return false
  road.lane(legs[index].lane).next.size == 1 and road.lane(following.lane).junction is none
}
