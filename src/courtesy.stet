// Which computer car lets a waiting one in, and how it slows to do so.
must only panic explicitly

import ./driving { Obstacle }
import ./gaps
import ./motion { Acceleration, Speed }
import ./road { Place }
import ./route { Leg, Occupant, Sighting, first_in, sight }
import ./surroundings { Surroundings }
import ./units { in_meters, meter, millimeter }

// A car stops this far short of the waiting one's rear bumper, and brakes no harder than this.
const space = 5 * meter
const firmest_braking = 3 * meter

// The occupant `at` lets a car in, which it sees as `waiting`.
pub data Offer { at: Size, waiting: Sighting }

// Only another computer car is asked to stop, and only if it's near enough and has the room.
pub spec fn Offer.is_fair(self, around: Surroundings, place: Occupant) -> Bool {
  around.occupants.get(@at) is some(own)
    and not own.is_driver
    and own.car != place.car
    and 0 < @waiting.distance <= 300 * meter
    and has_room(own.speed, @waiting.distance - 4500 * millimeter)
}

// Braking at 3 m/s², a car goes a sixth of its speed squared.
spec fn has_room(speed: Int, gap: Int) -> Bool {
  if speed == 0 { gap >= 4999 * millimeter } else { 6 * meter * (gap - 5 * meter) >= speed * speed }
}

// `place` is where the waiting car would be in the lane that it wants. One car lets it in, or one
// on each way in where lanes merge.
pub fn offers(around: Surroundings, place: Occupant) -> List<Offer> {
  proved require place.lane < around.road.lanes.size
  claim never panics
  claim every offer in result { offer.is_fair(around, place) }

  start = first_in(around.occupants, place.lane)
  var found = List<Offer?>()
  found.push(nearest(around, place, start, gaps.position(around.occupants, place)))
  end = Place { lane: place.lane, along: min(place.along, around.road.lane(place.lane).length) }
  for id, _ in route.lanes_within(around.road, end, :behind, sight) {
    invariant every each in found { each is not some(offer) or offer.is_fair(around, place) }

    (from, to) = (first_in(around.occupants, id), first_in(around.occupants, Int(id) + 1))
    found.push(nearest(around, place, from, to))
  }

  able = found.filter_map(each => each)
  able.filter(each => not able.any(other => each.is_behind(other, around)))
}

// Whether the other car is nearer to the waiting one, and on this one's way there.
fn Offer.is_behind(self, other: Offer, around: Surroundings) -> Bool {
  proved require around.is_computer_car(@at) and other.at < around.occupants.size
  claim never panics

  other.waiting.distance < @waiting.distance
    and sighting(around.occupants[@at], around.route(@at), around.occupants[other.at])
      is some(ahead)
    and ahead.distance < @waiting.distance
}

// The last of the occupants `from..to` that could let the car in.
fn nearest(around: Surroundings, place: Occupant, from: Size, to: Size) -> Offer? {
  proved require to <= around.occupants.size
  claim never panics
  claim if result is some(offer) { from <= offer.at < to and offer.is_fair(around, place) }

  // It passes over no computer car that could stop.
  claim every at in (if result is some(offer) { offer.at + 1 } else { from })..to {
    own = around.occupants[at]
    own.is_driver
      or own.car == place.car
      or sighting(own, around.route(at), place) is not some(waiting)
      or not has_room(own.speed, waiting.gap)
  }

  for at in reverse from..to {
    own = around.occupants[at]
    if own.is_driver or own.car == place.car { continue }
    waiting = sighting(own, around.route(at), place) else continue
    if could_stop(own.speed, waiting.gap) { return Offer { at, waiting } }
  }

  none
}

// Returns none unless the route passes `place` within sight.
fn sighting(own: Occupant, legs: [Leg], place: Occupant) -> Sighting? {
  leg = try legs.first_where(each => each.lane == place.lane and each.distance + place.along > 0)
  distance = leg.distance + place.along
  if distance <= sight { own.sighting(place, distance) } else { none }
}

// `gap` is from bumper to bumper. On the tick that a car comes to rest, it goes a little further
// than its braking would take it, and it mustn't then count as too near.
fn could_stop(speed: Speed, gap: Int) -> Bool {
  claim never panics
  claim result == has_room(speed, gap)

  if speed == 0 { return gap >= space - millimeter }
  gap >= space + (speed * speed).ceil_div(2 * firmest_braking)
}

// The most that a car may accelerate, if it's to stop short of a waiting one that's `gap` ahead.
pub fn acceleration(speed: Speed, wanted_speed: F64, gap: Int) -> Acceleration {
  claim result >= -3 * meter

  // The model brakes early enough only for an obstacle that's right where the car has to stop.
  line = Obstacle { gap: in_meters(gap) - in_meters(space), speed: 0.0, standing_gap: 0.1 }
  max(driving.acceleration(in_meters(speed), wanted_speed, [line]), -firmest_braking)
}
