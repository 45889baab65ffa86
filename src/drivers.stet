// Which lanes a driver is in, as the computer cars see it.
must only panic explicitly

import ./motion { Motion, max_offset }
import ./road { Place, Road, Side, min_lane_spacing }
import ./units { in_micrometers, millimeter }

// A driver who is further than this from a lane's center line isn't in the way. It's a car's width,
// and half a meter.
const passing_clearance = 2300 * millimeter

// Returns the driver's place in each of them.
pub fn places(road: Road, driver: Motion) -> List<Place> {
  proved require driver.is_on(road)
  claim never panics
  claim every place in result { place.is_on(road) }

  abreast(road, driver).filter(each => each.distance <= passing_clearance).map(each => each.place)
}

// `distance` is from the lane's center line to the car's center.
data Abreast { place: Place, distance: Int }

// The lanes from the one that was reported, across to the first that's beyond the car's center. Any
// other is too far away.
fn abreast(road: Road, driver: Motion) -> List<Abreast> {
  proved require driver.is_on(road)
  claim never panics
  claim every each in result { each.place.is_on(road) }

  side: Side = if driver.offset > 0 { :left } else { :right }
  center = driver.pose(road).center
  var place = driver.place()
  var found: List<Abreast> = [Abreast { place, distance: driver.offset.abs() }]
  for _ in 0..=max_offset / min_lane_spacing {
    place = road.beside(place, side, center) else break
    line = place.pose(road)
    found.push(Abreast { place, distance: in_micrometers((center - line.center).length()) })
    if line.direction.cross(center - line.center) * F64(side.sign) <= 0.0 { break }
  }

  found
}
