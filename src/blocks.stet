// Where a computer car would touch a standing driver, if it kept to its route. This is worked out
// on the map, so it goes for a driver in any lane, with any offset.
must only panic explicitly

import ./drivers { crawling_speed }
import ./driving
import ./footprint { Sweep, half_length }
import ./ground { Span }
import ./motion { Motion, fits }
import ./road { Place, Pose, Road }
import ./route { Leg, Occupant, Sighting, sight }
import ./units { Micrometers, in_meters, in_micrometers, meter }

// Following a driver by lane leaves 2 m, which is enough if the touch is only this much nearer.
const following_slack = meter

// `places` is where it's an occupant.
data Driver { car: Size, pose: Pose, places: List<Place> }

// A part of a lane in which a car would touch the driver.
data Block { span: Span, driver: Driver }

pub type Blocks {
  standing: List<Driver>,
  by_lane: Map<Size, List<Block>>,  // in order along it
  has_any: List<Bool>,              // for each lane, which saves most lookups
}

// The drivers' cars are those from `first` on. One that's crawling counts as standing, or else the
// cars would move off into it as soon as it stirred.
pub fn Blocks.new(road: Road, cars: [Motion?], first: Size) -> Blocks {
  proved require every car in cars { fits(road, car) }
  claim never panics

  var standing = List<Driver>()
  for car in first..cars.size {
    if cars[car] is some(motion) and motion.speed.abs() < crawling_speed {
      standing.push(Driver { car, pose: motion.pose(road), places: drivers.places(road, motion) })
    }
  }

  var by_lane = Map<Size, List<Block>>(), has_any = List.filled(road.lanes.size, false)
  for id, lane in road.lanes {
    for driver in standing {
      if not lane.may_come_within(ground.reach, driver.pose.center) { continue }
      for span in ground.spans_touching(lane, driver.pose) {
        by_lane.get_or_insert(id, []).push(Block { span, driver })
        has_any[id] = true
      }
    }
  }

  for _, edit blocks in by_lane { blocks.sort_by_int(each => each.span.from) }
  Blocks { standing, by_lane, has_any }
}

// The nearest driver who is in the way of this route, and isn't seen there as an occupant.
pub fn Blocks.stray_ahead(self, legs: [Leg]) -> Sighting? {
  claim never panics

  reach = sight - 2 * half_length - following_slack
  Meeting { driver, gap } = try @ahead(legs, reach).first_where(each => not each.is_followed(legs))
  Sighting { car: driver.car, is_driver: true, distance: gap + 2 * half_length, gap, speed: 0 }
}

// Whether the car has to brake as hard as it can for a driver, who may be hidden behind another
// car.
pub fn Blocks.is_last_chance(self, own: Occupant, legs: [Leg]) -> Bool {
  claim never panics

  not @ahead(legs, in_micrometers(driving.last_chance(in_meters(own.speed)))).is_empty()
}

// The drivers within this many meters of a car, unless it's touching them already.
pub fn Blocks.around(self, car: Pose, distance: F64) -> List<Sweep> {
  claim never panics

  @standing
    .filter(driver => (driver.pose.center - car.center).length() <= distance)
    .map(driver => Sweep.still(driver.pose))
    .filter(driver => not ground.overlaps([Sweep.still(car)], [driver]))
}

// `gap` is how far the car can go before it touches the driver.
data Meeting { driver: read Driver, gap: Micrometers }

fn Meeting.is_followed(self, legs: [Leg]) -> Bool {
  furthest = @gap + 2 * half_length + following_slack
  @driver.places.any(place => {
    legs.any(leg => leg.lane == place.lane and 0 <= leg.distance + place.along <= furthest)
  })
}

// Those within `reach`, nearest first.
fn Blocks.ahead(self, legs: [Leg], reach: Micrometers) -> List<Meeting> {
  claim never panics

  var found = List<Meeting>(), behind = List<Size>()
  for leg in legs {
    if leg.distance > reach { break }
    if @has_any.get(leg.lane) != true { continue }
    for block in @by_lane.get(leg.lane) else continue {
      gap = max(leg.distance + block.span.from, 0)
      if gap > reach { break }
      if leg.distance + block.span.to < 0 { continue }

      // A car drives away from a driver who has run into the back of it.
      if gap == 0 and leg.distance + block.span.level < 0 { behind.push(block.driver.car) }
      if not behind.has(block.driver.car) { found.push(Meeting { driver: block.driver, gap }) }
    }
  }

  found
}
