// Has cars take turns where lanes cross or merge. It's all decided afresh on each tick, so a car
// that was free to go can be held again, for as long as it can still stop.
must only panic explicitly

import ./plan { Plan }
import ./road { LaneId }
import ./room
import ./route { Distance, Leg, Occupant, Passage }
import ./giving_way { DriversAtJunctions }
import ./surroundings { Surroundings }

// Computer cars go in this order. A committed one is in the junction, or can no longer stop.
type Stage = committed | stopped | arriving

// `order` is the tick on which a car stopped, or else its distance. A tie goes to the lower number.
data Rank { stage: Stage, order: Int, car: Size }

fn Rank.key(self) -> (Int, Int, Int) { (Int(@stage), @order, @car) }

// A computer car's wish to go through one junction.
data Approach {
  junction: u16,
  occupant: Size,
  rank: Rank,
  line: Distance,  // the distance to where its passage begins
  entry: Leg,      // its first lane in this junction
  way: [Leg],      // its route, as far as the end of the passage
  exit: LaneId?,   // the lane that it takes out of this junction
}

// Distances to where a computer car has to stop.
pub data Wait { for_turn: Int? = none, for_driver: Int? = none }

// Returns each occupant's wait.
pub fn waits(around: Surroundings, plans: [Plan]) -> List<Wait> {
  proved require around.is_for(plans)
  claim never panics
  claim result.size == around.occupants.size

  var found = List.filled(around.occupants.size, Wait {}), approaches = List<Approach>()
  for at, own in around.occupants {
    if own.is_driver or plans[own.car].is_leaving(own) { continue }
    found[at].for_turn = join_queues(around, plans, at, edit approaches)
  }

  approaches.sort_by_int(each => Int(each.junction))
  for crowd in approaches.chunks_by(each => each.junction) { settle(crowd, edit found) }
  give_way(DriversAtJunctions.new(around), approaches, edit found)
  found
}

// Where a car was held decides, on the next tick, whether it's committed and whether it makes room.
pub fn remember(around: Surroundings, edit plans: [Plan], held: [Wait]) {
  proved require around.is_for(plans) and held.size == around.occupants.size
  claim never panics

  for at, own in around.occupants {
    if own.is_driver or plans[own.car].is_leaving(own) { continue }
    plans[own.car].held_at = held[at].for_turn
  }
}

// Adds an approach for each junction on the route of the occupant `at`, as far as the first that it
// may not queue for. Returns the distance to that one, where it holds up only the cars behind it.
fn join_queues(
  around: Surroundings,
  plans: [Plan],
  at: Size,
  edit approaches: List<Approach>,
) -> Int? {
  from around
  proved require around.is_for(plans) and around.is_computer_car(at)
  proved require every each in approaches { each.occupant < around.occupants.size }
  claim never panics
  claim every each in approaches { each.occupant < around.occupants.size }

  (road, own, legs) = (around.road, around.occupants[at], around.route(at))
  var from = 0
  while route.next_passage(road, legs, from) is some(passage) {
    from = passage.end
    (line, way) = (legs[passage.start].distance, legs[..passage.end])
    rank = rank_of(own, plans[own.car], line, passage)
    if rank.stage is not :committed and not may_queue(around, plans, at, passage) { return line }

    for index in passage.start..passage.end {
      junction = route.junction_entered(road, legs, index) else continue
      entry = legs[index]
      exit = legs[index..].first_where(leg => road.lane(leg.lane).junction != junction)?.lane
      approaches.push(Approach { junction, occupant: at, rank, line, entry, way, exit })
    }
  }

  none
}

// A car queues only if it's free to drive up to the junction, and has room beyond it.
fn may_queue(around: Surroundings, plans: [Plan], at: Size, passage: Passage) -> Bool {
  proved require around.is_for(plans) and around.is_computer_car(at)
  proved require passage.start < around.route(at).size
  claim never panics

  (plan, legs) = (plans[around.occupants[at].car], around.route(at))
  plan.could_reach(legs[passage.start].distance)
    and not plan.is_paused()
    and room.has_room(around, plans, at, legs, passage.end)
}

fn rank_of(occupant: Occupant, plan: Plan, line: Distance, passage: Passage) -> Rank {
  car = occupant.car
  if plan.is_committed(occupant, line) { return Rank { stage: :committed, order: line, car } }
  if passage.start == 1 and plan.stopped_at is some(tick) {
    return Rank { stage: :stopped, order: tick, car }
  }

  Rank { stage: :arriving, order: line, car }
}

// `crowd` is all the approaches to one junction.
fn settle(crowd: [Approach], edit found: [Wait]) {
  proved require every each in crowd { each.occupant < found.size }
  claim never panics

  // A car that can still stop is held, if one that comes before it is going another way.
  claim every each in crowd {
    every other in crowd {
      if each.can_wait()
          and other.is_no_later_than(each)
          and other.rank != each.rank
          and not each.follows(other) {
        found[each.occupant].for_turn is some(line) and line <= each.line
      }
    }
  }

  // No car is held unless it can still stop, and another comes before it.
  claim every at, was in old found {
    found[at].for_turn == was.for_turn or any each in crowd {
      each.occupant == at
        and each.can_wait()
        and crowd.any(other => other != each and other.is_no_later_than(each))
    }
  }

  queue = crowd.sorted_by(each => each.rank.key())
  going = going_count(queue)
  for at, each in queue {
    invariant every done in going..at {
      found[queue[done].occupant].for_turn is some(line) and line <= queue[done].line
    }

    edit wait = found[each.occupant]
    if at >= going { wait.for_turn = min(wait.for_turn else each.line, each.line) }
  }
}

spec fn Approach.can_wait(self) -> Bool { @rank.stage is :stopped | :arriving }

spec fn Approach.is_no_later_than(self, other: Approach) -> Bool { @rank.key() <= other.rank.key() }

// How many may go, from the front of the queue.
fn going_count(queue: [Approach]) -> Size {
  claim result <= queue.size
  claim every at in 0..result {
    queue[at].rank.stage is :committed
      or every earlier in 0..at { queue[at].follows(queue[earlier]) }
  }

  claim if result < queue.size {
    queue[result].rank.stage is not :committed
      and any earlier in 0..result { not queue[result].follows(queue[earlier]) }
  }

  for at, each in queue {
    if each.rank.stage is :committed { continue }
    if not queue[..at].all(earlier => each.follows(earlier)) { return at }
  }

  queue.size
}

// Whether the other car is on this one's route, and stays on it to the end of the passage.
fn Approach.follows(self, other: Approach) -> Bool {
  lead = @way.size - other.way.size
  lead >= 0 and every at, leg in other.way { leg.lane == @way[lead + at].lane }
}

// Whatever its turn, a car stops for a driver who has the right of way.
fn give_way(drivers: DriversAtJunctions, approaches: [Approach], edit found: [Wait]) {
  proved require every each in approaches { each.occupant < found.size }
  claim never panics
  claim every at, was in old found { found[at].for_turn == was.for_turn }

  for Approach { junction, occupant, entry, exit, .. } in approaches {
    if drivers.hold_up(junction, entry, exit) {
      edit wait = found[occupant]
      wait.for_driver = min(wait.for_driver else entry.distance, entry.distance)
    }
  }
}
