// The drivers on one tick, as the computer cars see them. A driver can matter in three ways:
// - as an occupant of each lane that it's in, like any other car;
// - between two lanes, where only a car that's changing lanes would meet it;
// - standing on the map, where a car in any lane may touch it. That's in blocks.stet.
must only panic explicitly

part blocks

import ./driving
import ./footprint { Sweep, half_length }
import ./ground { Span }
import ./motion { Motion, Speed, fits, max_offset }
import ./plan { Plan, is_driver }
import ./road { Place, Pose, Road, Side, min_lane_spacing }
import ./route { Leg, Occupant, Sighting, sight }
import ./units { Micrometers, in_meters, in_micrometers, meter, millimeter }

// A driver who is further than this from a lane's center line isn't in the way. It's a car's width,
// and half a meter.
const passing_clearance = 2300 * millimeter

// A driver who is slower than this counts as standing, or else the cars would move off into one as
// soon as it stirred.
pub const standing_speed = 3 * meter

// In meters. A slide stops this far short of a driver.
const slide_margin = 0.25

data Driver {
  car: Size,
  speed: Speed,
  pose: Pose,
  places: List<Place>,   // its place in each lane that it's in
  between: List<Place>,  // or in the lanes on either side, if it's too far from both to be in them
}

fn Driver.new(road: Road, car: Size, motion: Motion) -> Driver {
  proved require motion.is_on(road)
  claim never panics
  claim result.car == car and every place in result.places { place.is_on(road) }

  lanes = abreast(road, motion)
  places = lanes.filter(each => each.distance <= passing_clearance).map(each => each.place)
  is_between = places.is_empty() and lanes.any(each => each.is_beyond)
  between = if is_between { lanes.last_items(2).map(each => each.place) } else { [] }
  Driver { car, speed: motion.speed, pose: motion.pose(road), places, between }
}

fn Driver.is_standing(self) -> Bool { @speed.abs() < standing_speed }

fn Driver.occupant(self, place: Place) -> Occupant {
  Occupant { car: @car, lane: place.lane, along: place.along, speed: @speed, is_driver: true }
}

// The last two fields only serve to look up the first by lane.
pub type Drivers {
  all: List<Driver>,
  between: List<Occupant>,  // in road order
  blocks: Blocks,
}
  claim are_all_for(@blocks.by_lane, @all)

pub fn Drivers.new(road: Road, cars: [Motion?], plans: [Plan]) -> Drivers {
  proved require every car in cars { fits(road, car) }
  claim never panics
  claim result.are_of(road, cars, plans)

  var all = List<Driver>()
  for car, place in cars {
    if is_driver(plans, car) and place is some(motion) { all.push(Driver.new(road, car, motion)) }
  }

  var between = all.flat_map(driver => driver.between.map(place => driver.occupant(place)))
  between.sort_by_int(each => each.order())
  Drivers { blocks: Blocks.new(road, all), between, all }
}

pub spec fn Drivers.are_of(self, road: Road, cars: [Motion?], plans: [Plan]) -> Bool {
  every driver in @all {
    plans.size <= driver.car < cars.size
      and cars[driver.car] is not none
      and every place in driver.places { place.is_on(road) }
  }
}

// Each driver, in each lane that it's in.
pub fn Drivers.occupants(self) -> List<Occupant> {
  @all.flat_map(driver => driver.places.map(place => driver.occupant(place)))
}

// Those who are between two lanes, as if they were in both.
pub fn Drivers.between_lanes(self) -> [Occupant] { @between }

// Whether a car would touch a driver, or nearly, if it slid across to `there`. This is on the map,
// so it goes for a driver in any lane.
pub fn Drivers.are_in_way_of_slide(self, road: Road, car: Motion, there: Occupant) -> Bool {
  proved require car.is_on(road) and there.lane < road.lanes.size
  claim never panics

  start = car.pose(road)
  slide = Sweep.between(start, road.lane(there.lane).pose(there.along, 0))
  @all.any(driver => {
    slide.travel.dot(driver.pose.center - start.center) > 0.0
      and footprint.first_touch(slide, Sweep.still(driver.pose), slide_margin) is not none
  })
}

// `distance` is from the lane's center line to the car's center. `is_beyond` is whether that line
// is on the far side of the car, from the lane that was reported.
data Abreast { place: Place, distance: Int, is_beyond: Bool = false }

// The lanes from the one that was reported, across to the first that's beyond the car's center. Any
// other is too far away.
fn abreast(road: Road, driver: Motion) -> List<Abreast> {
  proved require driver.is_on(road)
  claim never panics
  claim every each in result { each.place.is_on(road) }

  side: Side = if driver.offset > 0 { :left } else { :right }
  center = driver.pose(road).center
  var place = driver.place()
  var found: List<Abreast> = [Abreast { place, distance: driver.offset.abs() }]
  for _ in 0..=max_offset / min_lane_spacing {
    place = road.beside(place, side, center) else break
    line = place.pose(road)
    is_beyond = line.direction.cross(center - line.center) * F64(side.sign) <= 0.0
    found.push(Abreast {
      place,
      distance: in_micrometers((center - line.center).length()),
      is_beyond,
    })

    if is_beyond { break }
  }

  found
}
