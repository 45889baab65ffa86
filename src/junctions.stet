// Has cars take turns where lanes cross or merge. The car that's nearest to a junction goes first,
// and others may follow it only through the same lane.
must only panic explicitly

import ./road { LaneId, Road, max_lane_length }

type Distance = Int where -max_lane_length <= it <= 2 * max_lane_length

// A lane on a car's route. `distance` is to where it begins, which is negative for the car's own.
pub data Leg { lane: LaneId, distance: Distance }

pub spec fn is_on(road: Road, route: [Leg]) -> Bool {
  every leg in route { leg.lane < road.lanes.size }
}

// `route` is a position in the list of routes.
data Approach { junction: u16, leg: Leg, route: Size }

// Returns, for each route, the distance to the first junction at which its car has to wait.
pub fn waits(road: Road, routes: [List<Leg>]) -> List<Int?> {
  proved require every route in routes { is_on(road, route) }
  claim never panics
  claim result.size == routes.size

  var distances = List.filled<Int?>(routes.size, none)
  for queue in approaches(road, routes).chunks_by(each => each.junction) {
    take_turns(queue, edit distances)
  }

  distances
}

// `queue` is the approaches to one junction, nearest first.
fn take_turns(queue: [Approach], edit distances: [Int?]) {
  proved require every each in queue { each.route < distances.size }
  claim never panics

  first_to_wait = queue.find_where(each => each.leg.lane != queue[0].leg.lane) else return
  for Approach { leg, route, .. } in queue[first_to_wait..] {
    // A car that's already in the junction does best to clear it.
    if leg.distance > 0 {
      distances[route] = min(distances[route] else leg.distance, leg.distance)
    }
  }
}

// Sorted by junction, and then nearest first.
fn approaches(road: Road, routes: [List<Leg>]) -> List<Approach> {
  proved require every route in routes { is_on(road, route) }
  claim never panics
  claim every each in result { each.route < routes.size }

  var found = List<Approach>()
  for route, legs in routes {
    var previous: u16? = none
    for leg in legs {
      current = road.lane(leg.lane).junction
      if current is some(junction) and current != previous {
        found.push(Approach { junction, leg, route })
      }

      previous = current
    }
  }

  found.sort_by(each => (each.junction, each.leg.distance))
  found
}
