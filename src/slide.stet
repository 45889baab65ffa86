// How a computer car moves sideways, from one lane to the next.
must only panic explicitly

import ./motion { Motion }
import ./road { Place, Point, Road, Side, max_lane_spacing }
import ./route { Occupant, Swing, Way }
import ./units { Micrometers, in_meters, in_micrometers, meter, ticks_per_second }

const sideways_speed = meter
const step = sideways_speed / ticks_per_second

// A corner has room made for it once it's this near.
const corner_reach = 7 * meter

// The gap that cars always keep is enough for a swing of this many meters.
const harmless_swing = 1.0

// Where a car is in the lane beside it, and how far it has left to slide to get there.
pub data Aim { place: Place, remaining: Micrometers }

pub fn aim(road: Road, car: Motion, side: Side) -> Aim? {
  proved require car.is_on(road)
  claim never panics
  claim if result is some(found) { found.place.is_on(road) }

  own = car.pose(road)
  place = try road.beside(car.place(), side, own.center)
  to_left = in_micrometers(own.direction.cross(place.pose(road).center - own.center))
  Aim { place, remaining: side.sign * to_left }
}

// The car as an occupant of the lane that it's changing into.
pub fn Aim.occupant(self, road: Road, car: Size, motion: Motion) -> Occupant {
  proved require motion.is_on(road)
  claim never panics

  (Place { lane, along }, swing) = (@place, @swing(road, motion))
  Occupant { car, lane, along, speed: motion.speed, is_entering: true, swing }
}

// An offset is square to the lane, so at a corner it swings the car ahead or back along the other
// lane. That's by as much as the two lanes differ in length there.
fn Aim.swing(self, road: Road, car: Motion) -> Swing {
  proved require car.is_on(road)
  claim never panics

  spacing = in_meters(car.offset.abs()) + in_meters(@remaining)
  heading = car.pose(road).direction
  var jump = 0.0
  for way in Way.all {
    var sharpest = 0.0
    for other in headings_near(road, car, way) {
      // This is the tangent of half the angle, as far as 120°.
      sharpest = max(sharpest, (other - heading).length() / max((other + heading).length(), 1.0))
    }

    jump += 2.0 * spacing * sharpest
  }

  ((jump - harmless_swing) * F64(meter)).to_int_clamped(0, 50 * meter)
}

// Which way the road runs `corner_reach` away, or just over a joint.
fn headings_near(road: Road, car: Motion, way: Way) -> List<Point> {
  proved require car.is_on(road)
  claim never panics

  lane = road.lane(car.lane)
  along = if way is :ahead { car.along + corner_reach } else { car.along - corner_reach }
  var headings: List<Point> = [lane.pose(along.clamp(0, lane.length), 0).direction]
  if 0 <= along <= lane.length { return headings }

  for id in if way is :ahead { lane.next } else { lane.previous } {
    other = road.lane(id)
    headings.push(other.pose(if way is :ahead { 0 } else { other.length }, 0).direction)
  }

  headings
}

// How long the rest of the slide takes, with a tick to spare.
pub fn Aim.seconds(self) -> F64 { F64(max(@remaining, 0) + step) / F64(sideways_speed) }

// Moves the car sideways by a tick. The last step puts it in the new lane, with offset 0.
pub fn stepped(road: Road, car: Motion, side: Side) -> Motion {
  proved require car.is_on(road)
  claim never panics
  claim result.is_on(road) and result.speed == car.speed

  // A car stops rather than pass the end of the other lane, so there's always one.
  Aim { place, remaining } = aim(road, car, side) else return Motion { ..car, offset: 0 }
  if remaining <= step or car.offset.abs() >= max_lane_spacing {
    return Motion { ..car, lane: place.lane, along: place.along, offset: 0 }
  }

  Motion { ..car, offset: car.offset + side.sign * step }
}
