// What a computer car remembers from one tick to the next.
must only panic explicitly

import ./road { LaneId, min_lane_length }
import ./units { Tick }

pub data Plan {
  lane: LaneId? = none,
  halted_until: Int = 0,
  stopped_at: Tick? = none,  // when it first stood at the end of its lane
  held_at: Int? = none,      // the distance, on the last tick, to the line that it had to wait at
}

pub fn Plan.note_lane(edit self, lane: LaneId) {
  if @lane != lane {
    self = Plan { lane, halted_until: @halted_until, held_at: @held_at }
  }
}

// Whether it was free to drive up to the line that's now this far ahead.
pub fn Plan.could_reach(self, line: Int) -> Bool { @held_at is not some(held) or line <= held }

// Whether it was free to cross that line. Lines are further apart than any car travels in a tick.
pub fn Plan.could_cross(self, line: Int) -> Bool { @could_reach(line + min_lane_length) }
