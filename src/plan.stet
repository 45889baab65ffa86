// What a computer car remembers from one tick to the next.
must only panic explicitly

import ./motion { Motion }
import ./road { LaneId, Road, min_lane_length }
import ./route { Occupant, half_length }
import ./units { Tick, millimeter }

// A car is first in line once its center is this near to the junction, as no other fits ahead.
const head_of_line = 6750 * millimeter

pub data Plan {
  lane: LaneId? = none,  // the one that it's counted in
  halted_until: Int = 0,
  stopped_at: Tick? = none,  // when it first stood at the end of its lane
  held_at: Int? = none,      // the distance, on the last tick, to the line that it had to wait at
}

// In and around a junction, a car is counted in a lane until its tail has left it.
pub fn Plan.occupant(self, road: Road, car: Size, motion: Motion) -> Occupant {
  proved require motion.is_on(road)
  claim never panics
  claim result.car == car and result.lane < road.lanes.size

  Motion { lane, along, speed, .. } = motion
  if along < half_length
      and @lane is some(behind)
      and behind != lane
      and road.lanes.get(behind) is some(left)
      and (left.junction is not none or road.lane(lane).junction is not none) {
    return Occupant { car, lane: behind, along: left.length + along, speed }
  }

  Occupant { car, lane, along, speed }
}

// Keeps up with where the car is.
pub fn Plan.note(edit self, road: Road, now: Tick, occupant: Occupant) {
  proved require occupant.lane < road.lanes.size
  claim never panics

  Occupant { lane, along, .. } = occupant
  if @lane != lane {
    self = Plan { lane, halted_until: @halted_until, held_at: @held_at }
  }

  if occupant.is_standing() and road.lane(lane).length - along <= head_of_line {
    @stopped_at = @stopped_at else now
  }
}

// Whether it was free to drive up to the line that's now this far ahead.
pub fn Plan.could_reach(self, line: Int) -> Bool { @held_at is not some(held) or line <= held }

// Whether it was free to cross that line. Lines are further apart than any car travels in a tick.
pub fn Plan.could_cross(self, line: Int) -> Bool { @could_reach(line + min_lane_length) }
