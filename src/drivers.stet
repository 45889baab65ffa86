// Which lanes a driver is in, as the computer cars see it.
must only panic explicitly

import ./footprint { Sweep }
import ./motion { Motion, fits, max_offset }
import ./road { Place, Pose, Road, Side, min_lane_spacing }
import ./route { Occupant }
import ./units { in_micrometers, meter, millimeter }

// A driver who is further than this from a lane's center line isn't in the way. It's a car's width,
// and half a meter.
const passing_clearance = 2300 * millimeter

// A driver who is slower than this may be about to stop.
pub const crawling_speed = 3 * meter

// In meters. A slide stops this far short of a driver.
const slide_margin = 0.25

// Returns the driver's place in each lane that it's in.
pub fn places(road: Road, driver: Motion) -> List<Place> {
  proved require driver.is_on(road)
  claim never panics
  claim every place in result { place.is_on(road) }

  abreast(road, driver).filter(each => each.distance <= passing_clearance).map(each => each.place)
}

// A car that changes lanes crosses ground that's in neither, where a driver may be.
pub data Drivers {
  // Those who are between two lanes, and too far from each to be in it. They're listed in both, in
  // road order.
  between: List<Occupant> = [],
  poses: List<Pose> = [],
}

// The drivers' cars are those from `first` on.
pub fn Drivers.new(road: Road, cars: [Motion?], first: Size) -> Drivers {
  proved require every car in cars { fits(road, car) }
  claim never panics

  var drivers = Drivers {}
  for car in first..cars.size {
    driver = cars[car] else continue
    drivers.poses.push(driver.pose(road))
    lanes = abreast(road, driver)
    if lanes.any(each => each.is_beyond) and lanes.all(each => each.distance > passing_clearance) {
      for Abreast { place, .. } in lanes.last_items(2) {
        drivers.between.push(Occupant {
          car,
          lane: place.lane,
          along: place.along,
          speed: driver.speed,
          is_driver: true,
        })
      }
    }
  }

  drivers.between.sort_by_int(each => each.order())
  drivers
}

// Whether a car would touch a driver, or nearly, if it slid across to `there`. This is on the map,
// so it goes for a driver in any lane.
pub fn Drivers.are_in_way(self, road: Road, car: Motion, there: Occupant) -> Bool {
  proved require car.is_on(road) and there.lane < road.lanes.size
  claim never panics

  start = car.pose(road)
  slide = Sweep.between(start, road.lane(there.lane).pose(there.along, 0))
  @poses.any(driver => {
    slide.travel.dot(driver.center - start.center) > 0.0
      and footprint.first_touch(slide, Sweep.still(driver), slide_margin) is not none
  })
}

// `distance` is from the lane's center line to the car's center. `is_beyond` is whether that line
// is on the far side of the car, from the lane that was reported.
data Abreast { place: Place, distance: Int, is_beyond: Bool = false }

// The lanes from the one that was reported, across to the first that's beyond the car's center. Any
// other is too far away.
fn abreast(road: Road, driver: Motion) -> List<Abreast> {
  proved require driver.is_on(road)
  claim never panics
  claim every each in result { each.place.is_on(road) }

  side: Side = if driver.offset > 0 { :left } else { :right }
  center = driver.pose(road).center
  var place = driver.place()
  var found: List<Abreast> = [Abreast { place, distance: driver.offset.abs() }]
  for _ in 0..=max_offset / min_lane_spacing {
    place = road.beside(place, side, center) else break
    line = place.pose(road)
    is_beyond = line.direction.cross(center - line.center) * F64(side.sign) <= 0.0
    found.push(Abreast {
      place,
      distance: in_micrometers((center - line.center).length()),
      is_beyond,
    })

    if is_beyond { break }
  }

  found
}
