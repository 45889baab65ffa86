// How a computer car moves sideways, from one lane to the next.
must only panic explicitly

import ./motion { Motion }
import ./road { Place, Road, Side, max_lane_spacing }
import ./units { in_micrometers, meter, ticks_per_second }

const sideways_speed = meter
const step = sideways_speed / ticks_per_second

// Where a car is in the lane beside it, and how far it has left to slide to get there.
pub data Aim { place: Place, remaining: Int }

pub fn aim(road: Road, car: Motion, side: Side) -> Aim? {
  proved require car.is_on(road)
  claim never panics
  claim if result is some(found) { found.place.is_on(road) }

  own = car.pose(road)
  place = try road.beside(car.place(), side, own.center)
  to_left = in_micrometers(own.direction.cross(place.pose(road).center - own.center))
  Aim { place, remaining: side.sign * to_left }
}

// How long the rest of the slide takes, with a tick to spare.
pub fn Aim.seconds(self) -> F64 { F64(max(@remaining, 0) + step) / F64(sideways_speed) }

// Moves the car sideways by a tick. The last step puts it in the new lane, with offset 0.
pub fn stepped(road: Road, car: Motion, side: Side) -> Motion {
  proved require car.is_on(road)
  claim never panics
  claim result.is_on(road) and result.speed == car.speed

  // A car stops rather than pass the end of the other lane, so there's always one.
  Aim { place, remaining } = aim(road, car, side) else return Motion { ..car, offset: 0 }
  if remaining <= step or car.offset.abs() >= max_lane_spacing {
    return Motion { ..car, lane: place.lane, along: place.along, offset: 0 }
  }

  Motion { ..car, offset: car.offset + side.sign * step }
}
