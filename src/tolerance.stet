// How far a simulator's picture of a car may drift from the truth.
must only panic explicitly

import ./motion { Motion }
import ./road { Road }
import ./units { meter, millimeter }

// How much a car matters to a driver, from most to least, and the errors that are allowed.
pub table Zone     | along: Int       | sideways: Int    | speed: Int {
  collision_course | 50 * millimeter  | 20 * millimeter  | 100 * millimeter
  near             | 250 * millimeter | 100 * millimeter | 500 * millimeter
  far              | 2 * meter        | 500 * millimeter | 2 * meter
}

// A car that isn't on the road is none, and showing one that isn't there is never tolerated.
pub fn Zone.tolerates(self, road: Road, shown: Motion?, truth: Motion?) -> Bool {
  claim if shown == truth { result }
  claim if (shown is none) != (truth is none) { not result }
  claim if shown is some(a) and truth is some(b) and result {
    (a.offset - b.offset).abs() <= @sideways and (a.speed - b.speed).abs() <= @speed
  }

  claim if shown is some(a) and truth is some(b) and result {
    (a.lane == b.lane and (a.along - b.along).abs() <= @along)
      or road.lanes[a.lane].length - a.along + b.along <= @along
      or road.lanes[b.lane].length - b.along + a.along <= @along
  }

  a = shown else return truth is none
  b = truth else return false
  (a.offset - b.offset).abs() <= @sideways
    and (a.speed - b.speed).abs() <= @speed
    and (trails(road, a, b, @along) or trails(road, b, a, @along))
}

// Whether `behind` reaches `ahead` by driving at most `limit`. So a car that's shown in the wrong
// lane is out of tolerance, unless one of the two has only just left the other's.
fn trails(road: Road, behind: Motion, ahead: Motion, limit: Int) -> Bool {
  if behind.lane == ahead.lane and 0 <= ahead.along - behind.along <= limit { return true }
  lane = road.lane(behind.lane)
  lane.length - behind.along + ahead.along <= limit and lane.next.has(ahead.lane)
}

// Whatever a zone tolerates, those that matter less do too.
pub proof fn limits_tighten(road: Road, shown: Motion?, truth: Motion?) {
  claim if Zone.collision_course.tolerates(road, shown, truth) {
    Zone.near.tolerates(road, shown, truth)
  }

  claim if Zone.near.tolerates(road, shown, truth) { Zone.far.tolerates(road, shown, truth) }
}
