// What a computer car remembers from one tick to the next.
must only panic explicitly

import ./driving
import ./motion { Motion }
import ./road { LaneId, Road, Side, min_lane_length }
import ./route { Distance, Occupant }
import ./units { Tick, in_meters, millimeter, ticks_per_second }
import ./footprint { half_length }

// A car is first in line once its center is this near to the junction, as no other fits ahead.
const head_of_line = 6750 * millimeter

// It has pulled up to the line once its center is this near. Any earlier, it may be behind a tail.
const at_line = 4500 * millimeter

// How long a car stands with no room for its usual turn, before it takes another.
const patience_ticks = 10 * ticks_per_second

// How long after one lane change a car may start another.
const rest_ticks = 5 * ticks_per_second

// How long a car stands before it's let into another lane.
const waiting_ticks = 10 * ticks_per_second

// Until it's over, the car's motion is in the old lane, with an offset toward `side`.
pub data Change { side: Side, is_paused: Bool = false }

pub data Plan {
  lane: LaneId? = none,  // the one that it's counted in, or is changing into
  halted_until: Int = 0,
  stopped_at: Tick? = none,  // when it first stood at the end of its lane
  patience: Size = patience_ticks,
  detour: Size? = none,  // a position in its lane's `next`
  held_at: Int? = none,  // the distance, on the last tick, to the line that it had to wait at
  change: Change? = none,
  rests_until: Int = 0,
  standing_since: Tick? = 0,  // Cars start at rest.
}

// The computer cars come first in the list of all cars, and each has a plan. The rest are drivers.
pub fn is_driver(plans: [Plan], car: Size) -> Bool { car >= plans.size }

// In and around a junction, a car is counted in a lane until its tail has left it.
pub fn Plan.occupant(self, road: Road, car: Size, motion: Motion) -> Occupant {
  proved require motion.is_on(road)
  claim never panics
  claim result.car == car and result.lane < road.lanes.size

  Motion { lane, along, speed, .. } = motion
  if along < half_length
      and @lane is some(behind)
      and behind != lane
      and road.lanes.get(behind) is some(left)
      and (left.junction is not none or road.lane(lane).junction is not none) {
    return Occupant { car, lane: behind, along: left.length + along, speed }
  }

  Occupant { car, lane, along, speed }
}

// Keeps up with where the car is.
pub fn Plan.note(edit self, road: Road, now: Tick, occupant: Occupant) {
  proved require occupant.lane < road.lanes.size
  claim never panics

  Occupant { lane, along, .. } = occupant
  if @lane != lane {
    @lane = lane
    @stopped_at = none
    @keep_usual_turn()
  }

  @standing_since = if occupant.is_standing() { @standing_since else now } else { none }
  if occupant.is_standing() and road.lane(lane).length - along <= head_of_line {
    @stopped_at = @stopped_at else now
  }
}

// Whether it's standing at the end of its lane, and could still take any turn.
pub fn Plan.can_choose(self, road: Road, occupant: Occupant) -> Bool {
  proved require occupant.lane < road.lanes.size
  claim never panics

  line = road.lane(occupant.lane).length - occupant.along
  occupant.is_standing() and line <= at_line and not @is_committed(occupant, line)
}

pub fn Plan.keep_usual_turn(edit self) {
  @patience = patience_ticks
  @detour = none
}

// The turn that it has chosen at the end of this lane, in place of its usual one.
pub fn Plan.detour_from(self, road: Road, lane: LaneId) -> LaneId? {
  claim if result is some(id) { id < road.lanes.size }

  if @detour is some(turn) and @lane == lane { road.lane(lane).next.get(turn) } else { none }
}

// The lane that it takes after this one.
pub fn Plan.exit(self, road: Road, car: Size, lane: LaneId) -> LaneId? {
  claim if result is some(id) { id < road.lanes.size }

  @detour_from(road, lane) else route.usual_exit(road, car, lane)
}

// Whether it was free to cross the line that's now this far ahead, and can no longer stop for it.
// Lines are further apart than any car travels in a tick.
pub fn Plan.is_committed(self, occupant: Occupant, line: Distance) -> Bool {
  @could_reach(line + min_lane_length)
    and not driving.can_stop(in_meters(occupant.speed), in_meters(line - half_length))
}

// Whether it was free to drive up to the line that's now this far ahead.
pub fn Plan.could_reach(self, line: Int) -> Bool { @held_at is not some(held) or line <= held }

pub fn Plan.may_start_change(self, now: Tick) -> Bool {
  @change is none and now >= @rests_until and now >= @halted_until
}

// Whether it's waiting to be let in, if it wants another lane.
pub fn Plan.has_waited(self, now: Tick) -> Bool {
  @change is none and @standing_since is some(tick) and now - tick >= waiting_ticks
}

pub fn Plan.is_paused(self) -> Bool { @change is some(change) and change.is_paused }

pub fn Plan.end_change(edit self, now: Tick) {
  @change = none
  @rests_until = now + rest_ticks
}

// Whether this is the car in the lane that it's changing out of. It goes through no junction from
// there.
pub fn Plan.is_leaving(self, occupant: Occupant) -> Bool {
  @change is not none and not occupant.is_entering
}
