// Which turn a computer car takes at a junction, if its usual one has no room.
must only panic explicitly

import ./plan { Plan }
import ./road { LaneId }
import ./room
import ./route { Occupant }
import ./surroundings { Surroundings }

// Brings each plan up to date with where its car is, and each route with any detour.
pub fn choose(edit around: Surroundings, edit plans: [Plan]) {
  proved require around.is_for(plans)
  claim never panics
  claim around.is_for(plans)

  for at in 0..around.occupants.size {
    own = around.occupants[at]
    if own.is_driver or plans[own.car].is_leaving(own) { continue }
    plans[own.car].note(around.road, around.now, own)
    if plans[own.car].can_choose(around.road, own) { choose_again(around, edit plans, at) }
    if plans[own.car].detour_from(around.road, own.lane) is some(turn) { around.divert(at, turn) }
  }
}

// A car that's standing at a junction chooses again on each tick, and its usual turn comes first.
fn choose_again(around: Surroundings, edit plans: [Plan], at: Size) {
  proved require around.is_for(plans) and around.is_computer_car(at)
  claim never panics

  road = around.road
  Occupant { car, lane, .. } = around.occupants[at]
  usual = route.usual_exit(road, car, lane) else return
  if road.lane(lane).junction is not none or road.lane(usual).junction is none { return }

  if has_room(around, plans, at, usual) {
    plans[car].keep_usual_turn()
  } else if plans[car].patience > 0 {
    plans[car].patience -= 1
  } else {
    plans[car].detour = road.lane(lane).next.find_where(turn => has_room(around, plans, at, turn))
  }
}

// Whether the occupant `at` would have room, if it took this turn at the end of its lane.
fn has_room(around: Surroundings, plans: [Plan], at: Size, turn: LaneId) -> Bool {
  proved require around.is_for(plans)
    and around.is_computer_car(at)
    and turn < around.road.lanes.size
  claim never panics

  legs = route.by_turn(around.road, around.occupants[at], turn)
  room.has_room(around, plans, at, legs, route.way_out(around.road, legs, 1))
}
