// Has cars take turns where lanes cross or merge. It's all decided afresh on each tick, so a car
// that was free to go can be held again, for as long as it can still stop.
must only panic explicitly

import ./plan { Plan }
import ./road { LaneId, Place, Road }
import ./room
import ./route { Distance, Leg, Occupant, Passage, is_on, sight }
import ./footprint { half_length }
import ./surroundings { Surroundings }

// Computer cars go in this order. A committed one is in the junction, or can no longer stop.
// Drivers don't queue, and are given way to.
type Stage = driver | committed | stopped | arriving

// `order` is the tick on which a car stopped, or else its distance. A tie goes to the lower number.
data Rank { stage: Stage, order: Int, car: Size }

fn Rank.key(self) -> (Int, Int, Int) { (Int(@stage), @order, @car) }

// A car's wish to go through one junction.
data Approach {
  junction: u16,
  occupant: Size,
  rank: Rank,
  line: Distance,        // the distance to where its passage begins
  entry: Leg,            // its first lane in this junction
  way: [Leg],            // its route, as far as the end of the passage
  exit: LaneId? = none,  // the lane that it takes out of this junction
}

// Distances to where a computer car has to stop.
pub data Wait { for_turn: Int? = none, for_driver: Int? = none }

// Returns each occupant's wait.
pub fn waits(around: Surroundings, plans: [Plan]) -> List<Wait> {
  proved require around.is_for(plans)
  claim never panics
  claim result.size == around.occupants.size

  (road, occupants) = (around.road, around.occupants)
  predicted =
    occupants.map(each => if each.is_driver { route.usual(road, each) } else { List<Leg>() })
  var found = List.filled(occupants.size, Wait {}), approaches = List<Approach>()
  for at, own in occupants {
    invariant every each in approaches { each.occupant < occupants.size }

    legs = if own.is_driver { predicted[at][..] } else { around.route(at) }
    if not own.is_driver and plans[own.car].is_leaving(own) { continue }

    var from = 0
    while route.next_passage(road, legs, from) is some(passage) {
      from = passage.end
      line = legs[passage.start].distance
      rank = rank_of(occupants[at], plans, line, passage)
      is_in_running = match rank.stage {
        :driver | :committed => true
        :stopped | :arriving => plans[rank.car].could_reach(line)
          and not plans[rank.car].is_paused()
          and room.has_room(around, plans, at, legs, passage.end)
      }

      // It stays out of the queue, so it holds up only the cars behind it.
      if not is_in_running {
        found[at].for_turn = line
        break
      }

      var previous: u16? = none
      for index in passage.start..passage.end {
        entry = legs[index]
        current = road.lane(entry.lane).junction
        if current is some(junction) and current != previous {
          way = legs[..passage.end]
          exit = legs[index..].first_where(leg => road.lane(leg.lane).junction != current)?.lane
          approaches.push(Approach { junction, occupant: at, rank, line, entry, way, exit })
        }

        previous = current
      }
    }

    if not own.is_driver { continue }
    for junction, entry in off_route(road, occupants[at], legs) {
      invariant every each in approaches { each.occupant < occupants.size }

      rank = Rank { stage: :driver, order: entry.distance, car: occupants[at].car }
      approaches.push(Approach {
        junction,
        occupant: at,
        rank,
        line: entry.distance,
        entry,
        way: [],
      })
    }
  }

  approaches.sort_by_int(each => Int(each.junction))
  for crowd in approaches.chunks_by(each => each.junction) { settle(crowd, edit found) }
  found
}

// A driver's nearest way into each junction, where the predicted route, `legs`, doesn't show it.
fn off_route(road: Road, driver: Occupant, legs: [Leg]) -> Map<u16, Leg> {
  proved require driver.lane < road.lanes.size and is_on(road, legs)
  claim never panics

  lane = road.lane(driver.lane)
  var entries = Map<u16, Leg>()

  // A driver could take any turn.
  place = Place { lane: driver.lane, along: min(driver.along, lane.length) }
  for id, distance in route.lanes_within(road, place, :ahead, sight) {
    junction = road.lane(id).junction else continue
    if entries.get(junction) is some(known) and known.distance <= distance { continue }
    entries[junction] = Leg { lane: id, distance }
  }

  for leg in legs {
    junction = road.lane(leg.lane).junction else continue
    if entries.get(junction) is some(other) and leg.distance <= other.distance {
      _ = entries.swap_remove(junction)
    }
  }

  // A driver is in a junction until the tail is out.
  for id in lane.previous {
    if driver.along < half_length and road.lane(id).junction is some(junction) {
      entries[junction] = Leg { lane: driver.lane, distance: -driver.along }
    }
  }

  entries
}

fn rank_of(occupant: Occupant, plans: [Plan], line: Distance, passage: Passage) -> Rank {
  car = occupant.car
  if occupant.is_driver { return Rank { stage: :driver, order: line, car } }
  own = plans[car]
  if own.is_committed(occupant, line) { return Rank { stage: :committed, order: line, car } }
  if passage.start == 1 and own.stopped_at is some(tick) {
    return Rank { stage: :stopped, order: tick, car }
  }

  Rank { stage: :arriving, order: line, car }
}

// `crowd` is all the approaches to one junction.
fn settle(crowd: [Approach], edit found: [Wait]) {
  proved require every each in crowd { each.occupant < found.size }
  claim never panics

  // A car that can still stop is held, if one that comes before it is going another way.
  claim every each in crowd {
    every other in crowd {
      if each.can_wait()
          and other.is_no_later_than(each)
          and other.rank != each.rank
          and not each.follows(other) {
        found[each.occupant].for_turn is some(line) and line <= each.line
      }
    }
  }

  // No car is held unless it can still stop, and another comes before it.
  claim every at, was in old found {
    found[at].for_turn == was.for_turn or any each in crowd {
      each.occupant == at
        and each.can_wait()
        and crowd.any(other => other != each and other.is_no_later_than(each))
    }
  }

  drivers = crowd.filter(each => each.rank.stage is :driver)
  var queue = crowd.filter(each => each.rank.stage is not :driver)
  queue.sort_by(each => each.rank.key())
  going = going_count(queue)
  for at, each in queue {
    invariant every done in going..at {
      found[queue[done].occupant].for_turn is some(line) and line <= queue[done].line
    }

    edit wait = found[each.occupant]
    if at >= going { wait.for_turn = min(wait.for_turn else each.line, each.line) }
    if drivers.any(driver => each.gives_way_to(driver)) {
      wait.for_driver = min(wait.for_driver else each.entry.distance, each.entry.distance)
    }
  }
}

spec fn Approach.can_wait(self) -> Bool { @rank.stage is :stopped | :arriving }

spec fn Approach.is_no_later_than(self, other: Approach) -> Bool {
  @rank.stage is not :driver and @rank.key() <= other.rank.key()
}

// How many may go, from the front of the queue.
fn going_count(queue: [Approach]) -> Size {
  claim result <= queue.size
  claim every at in 0..result {
    queue[at].rank.stage is :committed
      or every earlier in 0..at { queue[at].follows(queue[earlier]) }
  }

  claim if result < queue.size {
    queue[result].rank.stage is not :committed
      and any earlier in 0..result { not queue[result].follows(queue[earlier]) }
  }

  for at, each in queue {
    if each.rank.stage is :committed { continue }
    if not queue[..at].all(earlier => each.follows(earlier)) { return at }
  }

  queue.size
}

// Whether the other car is on this one's route, and stays on it to the end of the passage.
fn Approach.follows(self, other: Approach) -> Bool {
  lead = @way.size - other.way.size
  lead >= 0 and every at, leg in other.way { leg.lane == @way[lead + at].lane }
}

// A car that's already in the junction does best to clear it, and one that's going the driver's way
// just follows.
fn Approach.gives_way_to(self, driver: Approach) -> Bool {
  @entry.distance > max(driver.entry.distance, 0)
    and @entry.lane != driver.entry.lane
    and @exit != driver.entry.lane
}
