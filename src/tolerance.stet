// How far a simulator's picture of a car may drift from the truth.
must only panic explicitly

import ./motion { Motion }
import ./road { Road }
import ./units { meter, millimeter }

// How much a car matters to a driver, from most to least, and the errors that are allowed.
pub table Zone     | along: Int       | sideways: Int    | speed: Int {
  collision_course | 50 * millimeter  | 20 * millimeter  | 100 * millimeter
  near             | 250 * millimeter | 100 * millimeter | 500 * millimeter
  far              | 2 * meter        | 500 * millimeter | 2 * meter
}

// A car that isn't on the road is none, and showing one that isn't there is never tolerated.
pub fn Zone.tolerates(self, road: Road, shown: Motion?, truth: Motion?) -> Bool {
  claim result == @accepts(road, shown, truth)
  claim if shown == truth { result }
  claim if (shown is none) != (truth is none) { not result }

  // A car is never left showing in a lane that isn't joined to the true one.
  claim if shown is some(a) and truth is some(b) and result and a.lane != b.lane {
    road.lanes[a.lane].next.has(b.lane) or road.lanes[b.lane].next.has(a.lane)
  }

  a = shown else return truth is none
  b = truth else return false
  (a.offset - b.offset).abs() <= @sideways
    and (a.speed - b.speed).abs() <= @speed
    and (trails(road, a, b, @along) or trails(road, b, a, @along))
}

// An error is tolerated just when it's within all three limits.
pub spec fn Zone.accepts(self, road: Road, shown: Motion?, truth: Motion?) -> Bool {
  a = shown else return truth is none
  b = truth else return false
  (a.offset - b.offset).abs() <= @sideways
    and (a.speed - b.speed).abs() <= @speed
    and ((a.lane == b.lane and (a.along - b.along).abs() <= @along)
      or is_across_joint(road, a, b, @along)
      or is_across_joint(road, b, a, @along))
}

// Whether one lane leads to the other, and the cars are within `limit` by way of that joint.
spec fn is_across_joint(road: Road, behind: Motion, ahead: Motion, limit: Int) -> Bool {
  road.lanes.get(behind.lane) is some(lane)
    and lane.next.has(ahead.lane)
    and lane.length - behind.along + ahead.along <= limit
}

// Whether `behind` reaches `ahead` by driving at most `limit`. So a car that's shown in the wrong
// lane is out of tolerance, unless one of the two has only just left the other's.
fn trails(road: Road, behind: Motion, ahead: Motion, limit: Int) -> Bool {
  if behind.lane == ahead.lane and 0 <= ahead.along - behind.along <= limit { return true }
  lane = road.lane(behind.lane)
  lane.length - behind.along + ahead.along <= limit and lane.next.has(ahead.lane)
}

// Each limit is tighter in a zone that matters more, and whatever a zone tolerates, those that
// matter less do too.
pub proof fn limits_tighten(road: Road, shown: Motion?, truth: Motion?) {
  claim 0 < Zone.collision_course.along < Zone.near.along < Zone.far.along
  claim 0 < Zone.collision_course.sideways < Zone.near.sideways < Zone.far.sideways
  claim 0 < Zone.collision_course.speed < Zone.near.speed < Zone.far.speed
  claim if Zone.collision_course.accepts(road, shown, truth) {
    Zone.near.accepts(road, shown, truth)
  }

  claim if Zone.near.accepts(road, shown, truth) { Zone.far.accepts(road, shown, truth) }
}
