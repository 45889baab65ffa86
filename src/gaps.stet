// The cars ahead of a place in a lane and behind it, and whether it's safe to move in between them.
must only panic explicitly

import ./driving
import ./motion { Speed }
import ./road { Place, Road }
import ./route { Among, Distance, Leg, Occupant, Sighting, first_in, sight }
import ./units { in_micrometers, meter, millimeter }
import ./footprint { half_length }

const least_gap = 2 * meter
const seconds_behind = 1
const gentle_braking = 2 * meter
const hardest_braking = in_micrometers(driving.hardest_braking)

// From center to center. It leaves half a meter between the bumpers, since lanes bend.
const alongside = 2 * half_length + 500 * millimeter

// Whether a car could be at `own`, from where its route is `legs`.
pub fn is_safe(road: Road, occupants: [Occupant], own: Occupant, legs: [Leg]) -> Bool {
  proved require own.lane < road.lanes.size
  claim never panics
  claim if result and route.is_in_order(occupants) and route.starts_at(legs, own) {
    is_clear(occupants, own)
  }

  may_follow(own, ahead(occupants, own, legs)) and may_lead(road, occupants, own)
}

// Whether the gap to this leader is safe, if there is one.
pub fn may_follow(own: Occupant, leader: Sighting?) -> Bool {
  leader is not some(other) or is_enough(other.gap, own.speed, other.speed)
}

// Whether the gap from the cars behind is safe.
pub fn may_lead(road: Road, occupants: [Occupant], own: Occupant) -> Bool {
  proved require own.lane < road.lanes.size
  claim never panics

  behind(road, occupants, own, sight).all(each => is_enough(each.gap, each.speed, own.speed))
}

// Whether no car in its lane is within 2 m of its bumpers, unless it's in that lane already.
pub spec fn is_clear(occupants: [Occupant], own: Occupant) -> Bool {
  occupants.any(other => other.is_same(own)) or every other in occupants {
    other.lane != own.lane or (other.along - own.along).abs() >= 6500 * millimeter
  }
}

// A driver may swerve, or fail to stop, and so can't be relied on to keep two computer cars apart.
pub fn is_safe_without_drivers(
  road: Road,
  occupants: [Occupant],
  own: Occupant,
  legs: [Leg],
) -> Bool {
  proved require own.lane < road.lanes.size
  claim never panics

  if ahead(occupants, own, legs, :computer_cars) is some(leader)
      and not can_stop(leader.gap, own.speed, leader.speed) {
    return false
  }

  behind(road, occupants, own, sight, :computer_cars)
    .all(each => can_stop(each.gap, each.speed, own.speed))
}

// Whether the follower would stop short of the leader, if both braked as hard as they can.
fn can_stop(gap: Int, follower: Speed, leader: Speed) -> Bool {
  claim never panics

  gap >= least_gap + max(follower * follower - leader * leader, 0).ceil_div(2 * hardest_braking)
}

pub fn has_alongside(road: Road, occupants: [Occupant], own: Occupant, legs: [Leg]) -> Bool {
  proved require own.lane < road.lanes.size
  claim never panics

  (ahead(occupants, own, legs) is some(leader) and leader.distance <= alongside)
    or not behind(road, occupants, own, alongside).is_empty()
}

// Whether a car's swing is clear of the cars ahead of it and behind.
pub fn can_swing(road: Road, occupants: [Occupant], own: Occupant, legs: [Leg]) -> Bool {
  proved require own.lane < road.lanes.size
  claim never panics

  (ahead(occupants, own, legs) is not some(leader) or leader.gap > 0)
    and behind(road, occupants, own, sight).all(each => each.gap > 0)
}

// `gap` is from bumper to bumper.
pub fn is_enough(gap: Int, follower: Speed, leader: Speed) -> Bool {
  claim never panics
  claim result == is_safe_gap(gap, follower, leader)

  // However hard the leader brakes, a follower at up to 200 km/h can stop short of it.
  claim if result and 0 <= follower <= 56 * meter and leader >= 0 {
    18 * meter * gap > follower * follower - leader * leader
  }

  closing = max(follower - leader, 0)
  gap
    >= least_gap
      + seconds_behind * max(follower, 0)
      + (closing * closing).ceil_div(2 * gentle_braking)
}

// Braking at 2 m/s² until it's no faster, the follower closes by a quarter of the difference
// squared.
spec fn is_safe_gap(gap: Int, follower: Int, leader: Int) -> Bool {
  spare = gap - 2 * meter - max(follower, 0)
  spare >= 0
    and (follower <= leader or 4 * meter * spare >= (follower - leader) * (follower - leader))
}

// Where `own` is among the occupants, or would be. One that's level with it counts as ahead.
pub fn position(occupants: [Occupant], own: Occupant) -> Size {
  claim result <= occupants.size
  claim if route.is_in_order(occupants) {
    every at, each in occupants { (at < result) == (each.order() < own.order()) }
  }

  occupants.partition_point(each => each.order() < own.order())
}

// Where the occupants that are ahead of `own` begin, whether or not it's one of them.
pub fn position_after(occupants: [Occupant], own: Occupant) -> Int {
  at = position(occupants, own)
  if occupants.get(at) is some(other) and other.is_same(own) { at + 1 } else { at }
}

pub fn ahead(
  occupants: [Occupant],
  own: Occupant,
  legs: [Leg],
  among: Among = :all_cars,
) -> Sighting? {
  route.nearest_ahead(occupants, own, position_after(occupants, own), legs, among)
}

// The nearest car behind. If lanes fork or merge before there's
// one, there's no telling which will come next, so it's all that could.
fn behind(
  road: Road,
  occupants: [Occupant],
  own: Occupant,
  reach: Int,
  among: Among = :all_cars,
) -> List<Sighting> {
  proved require own.lane < road.lanes.size and 0 <= reach <= sight
  claim never panics

  // It doesn't miss the car that's next behind in the same lane.
  claim if occupants.get(position(occupants, own) - 1) is some(other)
      and other.lane == own.lane
      and other.car != own.car
      and other.is_among(among)
      and own.along - other.along <= reach {
    result == [own.sighting(other, own.along - other.along)]
  }

  var lane = own.lane, to_start = own.along, end = position(occupants, own)
  loop {
    if last_before(occupants, end, among) is some(other)
        and other.lane == lane
        and not other.is_same(own) {
      distance = to_start - other.along
      return if distance <= reach { [own.sighting(other, distance)] } else { [] }
    }

    if to_start > reach + half_length { return [] }
    [previous] = road.lane(lane).previous else break
    if road.lane(previous).next.size > 1 { break }
    lane = previous
    to_start += road.lane(lane).length
    end = first_in(occupants, Int(lane) + 1)
  }

  var found = List<Sighting>()
  for id, to_end in route.lanes_within(road, Place { lane, along: 0 }, :behind, reach - to_start) {
    for at in first_in(occupants, id)..first_in(occupants, Int(id) + 1) {
      other = occupants[at]
      distance = to_start + to_end + road.lane(id).length - other.along
      if distance <= reach and other.car != own.car and other.is_among(among) {
        found.push(own.sighting(other, distance))
      }
    }
  }

  found
}

fn last_before(occupants: [Occupant], end: Size, among: Among) -> Occupant? {
  claim never panics
  claim if occupants.get(end - 1) is some(other) and other.is_among(among) { result == other }

  occupants.first_items(end).last_where(each => each.is_among(among))
}
