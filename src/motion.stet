// A car's state, and the prediction that the server and every simulator run on it.
must only panic explicitly

import ./road { LaneId, Place, Pose, Road, max_lane_length }
import ./units { meter, ticks_per_second }

pub const max_speed = 120 * meter
pub const max_acceleration = 50 * meter
pub const max_offset = 50 * meter

pub type Along = Int where 0 <= it <= max_lane_length
pub type Offset = Int where -max_offset <= it <= max_offset
pub type Speed = Int where -max_speed <= it <= max_speed
pub type Acceleration = Int where -max_acceleration <= it <= max_acceleration

// In micrometers and seconds. `along` is from the start of the lane to the car's center, and
// `offset` is to the left of its center line. A negative speed is toward the start of the lane.
pub data Motion {
  lane: LaneId,
  along: Along,
  offset: Offset = 0,
  speed: Speed = 0,
  acceleration: Acceleration = 0,
}

pub fn Motion.is_on(self, road: Road) -> Bool { @place().is_on(road) }

// Whether this car is somewhere on the road's lanes, if it's there at all.
pub spec fn fits(road: Road, car: Motion?) -> Bool { car is not some(motion) or motion.is_on(road) }

pub fn Motion.pose(self, road: Road) -> Pose { road.lane(@lane).pose(@along, @offset) }

pub fn Motion.place(self) -> Place { Place { lane: @lane, along: @along } }

// Returns where a simulator shows this car one tick later.
pub fn Motion.predicted(self, road: Road) -> Motion {
  claim if @is_on(road) { result.is_on(road) }

  @stepped(road, road.lane(@lane).next.first())
}

// A car that isn't on the road is predicted to stay off it.
pub fn carried_on(road: Road, car: Motion?) -> Motion? { (try car).predicted(road) }

pub spec fn carried_for(road: Road, car: Motion?, ticks: Int) -> Motion? {
  if ticks <= 0 { car } else { carried_on(road, carried_for(road, car, ticks - 1)) }
}

// Moves the car on by a tick. If it passes the end of its lane, it goes on to `exit`.
pub fn Motion.stepped(self, road: Road, exit: LaneId?) -> Motion {
  // A car stays on the road.
  claim if @is_on(road) and (exit is not some(id) or id < road.lanes.size) { result.is_on(road) }

  // Braking never turns into driving the other way.
  claim if @speed >= 0 { result.speed >= 0 } else { result.speed <= 0 }

  (speed, acceleration) = @next_speed()
  along = @along + (@speed + speed) / (2 * ticks_per_second)
  length = road.lane(@lane).length
  if along < 0 { return @stopped_at(0) }
  if along <= length { return Motion { ..self, along, speed, acceleration } }

  lane = exit else return @stopped_at(length)
  Motion { ..self, lane, along: along - length, speed, acceleration }
}

// A car stops accelerating when it comes to rest, or reaches the top speed.
fn Motion.next_speed(self) -> (Speed, Acceleration) {
  speed = @speed + @acceleration / ticks_per_second
  comes_to_rest = if @speed >= 0 { speed < 0 } else { speed >= 0 }
  if comes_to_rest { return (0, 0) }
  if speed.abs() > max_speed { return (speed.clamp(-max_speed, max_speed), 0) }
  (speed, @acceleration)
}

fn Motion.stopped_at(self, along: Along) -> Motion {
  Motion { lane: @lane, along, offset: @offset }
}
