// Which drivers a computer car gives way to at a junction. Drivers don't queue.
must only panic explicitly

import ./footprint { half_length }
import ./road { LaneId, Place, Road }
import ./route { Leg, Occupant, is_on, sight }
import ./surroundings { Surroundings }

// A driver who is `crossing` a junction is in it or coming up to it, and `entry` is the way in. One
// who is `leaving` has the tail in it, and the center in the lane `onward`.
type Presence = crossing(entry: Leg) | leaving(onward: LaneId)

pub type DriversAtJunctions { by_junction: Map<u16, List<Presence>> }

pub fn DriversAtJunctions.new(around: Surroundings) -> DriversAtJunctions {
  claim never panics

  road = around.road
  var by_junction = Map<u16, List<Presence>>()
  for driver in around.occupants {
    if not driver.is_driver { continue }
    for (junction, entry) in entries(road, driver) {
      by_junction.get_or_insert(junction, []).push(:crossing(entry))
    }

    for junction in under_tail(road, driver) {
      by_junction.get_or_insert(junction, []).push(:leaving(driver.lane))
    }
  }

  DriversAtJunctions { by_junction }
}

// Whether a car has to give way, if it goes into this junction by `entry` and out of it by `exit`.
// One that's already in it does best to clear it, and one that's going a driver's way just follows.
pub fn DriversAtJunctions.hold_up(self, junction: u16, entry: Leg, exit: LaneId?) -> Bool {
  drivers = @by_junction.get(junction) else return false
  entry.distance > 0 and drivers.any(driver => match driver {
    :crossing(other) => other.distance < entry.distance and other.lane != entry.lane
    :leaving(onward) => onward != entry.lane and onward != exit
  })
}

// A driver's ways into junctions: those on the predicted route, and any that's nearer by other
// turns.
fn entries(road: Road, driver: Occupant) -> List<(u16, Leg)> {
  proved require driver.lane < road.lanes.size
  claim never panics

  var predicted = List<(u16, Leg)>(), nearer = nearest_entries(road, driver)
  legs = route.usual(road, driver)
  for index, leg in legs {
    junction = route.junction_entered(road, legs, index) else continue
    predicted.push((junction, leg))
    if nearer.get(junction) is some(other) and leg.distance <= other.distance {
      _ = nearer.swap_remove(junction)
    }
  }

  // A driver who is leaving a junction isn't expected to turn off and come round to it again.
  for junction in under_tail(road, driver) { _ = nearer.swap_remove(junction) }
  predicted + nearer.map((junction, entry) => (junction, entry))
}

// The nearest way into each junction that's in sight, by any turns.
fn nearest_entries(road: Road, driver: Occupant) -> Map<u16, Leg> {
  proved require driver.lane < road.lanes.size
  claim never panics

  place = Place { lane: driver.lane, along: min(driver.along, road.lane(driver.lane).length) }
  var found = Map<u16, Leg>()
  for id, distance in route.lanes_within(road, place, :ahead, sight) {
    junction = road.lane(id).junction else continue
    if found.get(junction) is some(known) and known.distance <= distance { continue }
    found[junction] = Leg { lane: id, distance }
  }

  found
}

// A driver is in a junction until the tail is out. It may have come by any lane.
fn under_tail(road: Road, driver: Occupant) -> List<u16> {
  proved require driver.lane < road.lanes.size
  claim never panics

  if driver.along >= half_length { return [] }
  road.lane(driver.lane).previous.filter_map(id => road.lane(id).junction)
}
