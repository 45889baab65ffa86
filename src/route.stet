// Where the cars are in their lanes, and which lanes lie ahead of each.
must only panic explicitly

import splitmix
import ./driving
import ./motion { Speed }
import ./road { LaneId, Place, Road, max_lane_length }
import ./units { Micrometers, in_meters, meter, millimeter }
import ./footprint { half_length }

// Far enough to stop from the highest speed limit.
pub const sight = 300 * meter

// A car looks past its sight to the far side of a junction, unless its route never gets there.
const max_legs = 256

// A car's center may be a little past the end of the lane that it's counted in.
type Reach = Int where 0 <= it <= max_lane_length + half_length

// The extra room that a car needs ahead and behind, while it changes lanes near a sharp corner.
pub type Swing = Int where 0 <= it <= 50 * meter

// A car that's in a lane, and so in the way of those behind it. One that's changing lanes is an
// occupant of both, and `is_entering` marks it in the new one.
pub data Occupant {
  car: Size,
  lane: LaneId,
  along: Reach,
  speed: Speed,
  is_driver: Bool = false,
  is_entering: Bool = false,
  swing: Swing = 0,
}

pub fn Occupant.is_standing(self) -> Bool { @speed < meter / 10 }

pub fn Occupant.is_same(self, other: Occupant) -> Bool { @car == other.car and @lane == other.lane }

// Occupants are sorted by this: by lane, and then along it.
pub fn Occupant.order(self) -> Int { Int(@lane) * 2 * max_lane_length + @along }

pub spec fn is_in_order(occupants: [Occupant]) -> Bool {
  every j in 0..occupants.size {
    every i in 0..j { occupants[i].order() <= occupants[j].order() }
  }
}

pub type Distance = Int where -2 * max_lane_length <= it <= 2 * max_lane_length

// A lane on a car's route. `distance` is to where it begins, which is negative for the car's own.
pub data Leg { lane: LaneId, distance: Distance }

pub spec fn is_on(road: Road, legs: [Leg]) -> Bool {
  every leg in legs { leg.lane < road.lanes.size }
}

pub spec fn starts_at(legs: [Leg], own: Occupant) -> Bool {
  legs.size > 0 and legs[0].lane == own.lane and legs[0].distance == -own.along
}

// The lane that a computer car takes after this one, unless it's making a detour.
pub fn usual_exit(road: Road, car: Size, lane: LaneId) -> LaneId? {
  claim if result is some(id) { id < road.lanes.size }

  next = road.lane(lane).next
  if next.size <= 1 { return next.first() }
  hash = splitmix.mix(u64(car) <<% 16 | u64(lane))
  next[Int(hash % u64(next.size))]
}

// A driver is assumed to do as predicted.
fn Occupant.expected_exit(self, road: Road, lane: LaneId) -> LaneId? {
  claim if result is some(id) { id < road.lanes.size }

  if @is_driver { road.lane(lane).next.first() } else { usual_exit(road, @car, lane) }
}

// A car's route by its usual turns.
pub fn usual(road: Road, occupant: Occupant) -> List<Leg> {
  proved require occupant.lane < road.lanes.size
  claim never panics
  claim is_on(road, result) and starts_at(result, occupant)

  by_turn(road, occupant, occupant.expected_exit(road, occupant.lane))
}

// The lanes that are in sight, beginning with the car's own, which it leaves by `turn`.
pub inline fn by_turn(road: Road, occupant: Occupant, turn: LaneId?) -> List<Leg> {
  proved require occupant.lane < road.lanes.size and (turn is not some(id) or id < road.lanes.size)
  claim never panics
  claim is_on(road, result) and starts_at(result, occupant)

  var legs = List<Leg>(), leg = Leg { lane: occupant.lane, distance: -occupant.along }
  loop {
    legs.push(leg)
    lane = (if legs.size == 1 { turn } else { occupant.expected_exit(road, leg.lane) }) else break
    current = road.lane(leg.lane)
    distance = leg.distance + current.length
    reach = if current.junction is not none and legs.size < max_legs {
      max_lane_length
    } else {
      sight
    }

    if distance > reach { break }
    leg = Leg { lane, distance }
  }

  legs
}

// `occupants` is sorted by lane, and then along it. Returns where those that are ahead of the one
// `at` begin, in the leg of its route that has this index.
pub fn first_ahead(occupants: [Occupant], at: Size, index: Size, leg: Leg) -> Int {
  if index == 0 { at + 1 } else { first_in(occupants, leg.lane) }
}

// Where the occupants of this lane begin, or else those of a later one.
pub fn first_in(occupants: [Occupant], lane: Int) -> Size {
  claim result <= occupants.size

  occupants.partition_point(each => each.lane < lane)
}

// Another car, ahead or behind. `distance` is from center to center, and `gap` is between the
// bumpers, less both cars' swings.
pub data Sighting { is_driver: Bool, distance: Int, gap: Int, speed: Speed }

pub fn Occupant.sighting(self, other: Occupant, distance: Micrometers) -> Sighting {
  gap = distance - 2 * half_length - @swing - other.swing
  Sighting { is_driver: other.is_driver, distance, gap, speed: other.speed }
}

// Which cars a search looks at.
pub type Among = all_cars | computer_cars

pub fn Occupant.is_among(self, among: Among) -> Bool { among is :all_cars or not @is_driver }

// The nearest car on the route of `own`. Those ahead of it in its own lane begin at `from`.
pub fn nearest_ahead(
  occupants: [Occupant],
  own: Occupant,
  from: Int,
  legs: [Leg],
  among: Among = :all_cars,
) -> Sighting? {
  // It doesn't miss the car that's next ahead in the same lane.
  claim if legs.first() is some(leg)
      and occupants.get(from) is some(other)
      and other.lane == leg.lane
      and other.car != own.car
      and other.is_among(among)
      and leg.distance + other.along <= sight {
    result == own.sighting(other, leg.distance + other.along)
  }

  for index, leg in legs {
    var first = if index == 0 { from } else { first_in(occupants, leg.lane) }
    while occupants.get(first) is some(other) and not other.is_among(among) { first += 1 }
    ahead = occupants.get(first) else continue
    if ahead.lane != leg.lane or ahead.is_same(own) { continue }
    distance = leg.distance + ahead.along
    if distance > sight { return none }
    return own.sighting(ahead, distance)
  }

  none
}

pub type Way = ahead | behind

// The lanes that lead on from a place, or up to it, by any turn. Each has the distance to its
// nearer end, which is within `reach`.
pub fn lanes_within(road: Road, place: Place, way: Way, reach: Distance) -> Map<LaneId, Distance> {
  proved require place.lane < road.lanes.size
  claim never panics
  claim every id, _ in result { id < road.lanes.size }

  to_end = if way is :ahead { road.lane(place.lane).length - place.along } else { place.along }
  var found = Map<LaneId, Distance>(), ends = Deque<(LaneId, Int)>()
  ends.push_back((place.lane, to_end))
  while ends.pop_front() is some((id, distance)) {
    invariant every each in ends.items() { each.0 < road.lanes.size and each.1 >= -max_lane_length }

    if distance > reach { continue }
    lane = road.lane(id)
    for onward in if way is :ahead { lane.next } else { lane.previous } {
      if found.get(onward) is some(known) and known <= distance { continue }
      found[onward] = distance
      ends.push_back((onward, distance + road.lane(onward).length))
    }
  }

  found
}

// The legs of a route that take it through a junction, or through several with no lane in between.
pub data Passage { start: Size, end: Size }

// Returns the first that begins at `from` or later.
pub fn next_passage(road: Road, legs: [Leg], from: Size) -> Passage? {
  proved require is_on(road, legs)
  claim never panics
  claim if result is some(passage) { from <= passage.start < passage.end <= legs.size }

  var start = from
  while start < legs.size and road.lane(legs[start].lane).junction is none { start += 1 }
  if start >= legs.size { return none }
  Passage { start, end: way_out(road, legs, start) }
}

// The junction of the leg that has this index, unless the leg before is in it too.
pub fn junction_entered(road: Road, legs: [Leg], index: Size) -> u16? {
  proved require is_on(road, legs) and index < legs.size
  claim never panics

  junction = try road.lane(legs[index].lane).junction
  if index > 0 and road.lane(legs[index - 1].lane).junction == junction { none } else { junction }
}

// Returns the position of the first leg, at `from` or later, that isn't in a junction. If there's
// none, that's past the end.
pub fn way_out(road: Road, legs: [Leg], from: Size) -> Size {
  proved require is_on(road, legs)
  claim never panics

  var at = from
  while at < legs.size and road.lane(legs[at].lane).junction is not none { at += 1 }
  at
}

// How far a car that's in a junction has to go until its tail is out.
pub fn distance_to_clear(road: Road, legs: [Leg]) -> Int? {
  proved require is_on(road, legs)
  claim never panics

  exit = way_out(road, legs, 0)
  if exit == 0 { none } else { (try legs.get(exit)).distance + half_length }
}

// The distance to the end of the route, if that's in sight.
pub fn dead_end(road: Road, legs: [Leg]) -> Int? {
  proved require is_on(road, legs)
  claim never panics

  leg = try legs.last()
  lane = road.lane(leg.lane)
  distance = leg.distance + lane.length
  if lane.next.is_empty() and distance <= sight { distance } else { none }
}

// Cars like to go at 90% to 100% of the limit.
pub fn wanted_speed(road: Road, car: Int, legs: [Leg]) -> F64 {
  proved require is_on(road, legs)
  claim never panics

  pace = 1.0 - F64(car % 6) * 0.02
  var speed = F64.infinity()
  for leg in legs {
    lane = road.lane(leg.lane)
    if leg.distance + lane.length < 0 { continue }  // Only its tail is in this one.
    limit = pace * in_meters(lane.speed_limit)
    speed = min(speed, driving.approach_speed(limit, in_meters(max(leg.distance, 0))))
  }

  speed
}
