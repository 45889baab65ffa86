// Sorts the cars around a driver into zones, by how much each one matters to that driver.
import ./footprint { Sweep, car_length, car_width }
import ./motion { Motion }
import ./road { Point, Road }
import ./tolerance { Zone }
import ./units { CarId, in_meters, ticks_per_second }

// Cars are near if their centers are within this many meters.
const near_distance = 100.0

// Cars are on a collision course if they're predicted to come within this many meters of touching,
// in this many seconds.
const course_margin = 0.5
const course_seconds = 3

// A course is treated as a straight line for this many ticks at a time.
const ticks_per_leg = 10
const legs_per_course = course_seconds * ticks_per_second / ticks_per_leg

// The cars on one tick. It keeps what's worked out for one driver, so that the others can share it.
pub type Survey {
  road: read Road,
  cars: [Motion?],
  centers: List<Point?>,
  courses: Map<Int, List<Sweep>> = Map(),
}

pub fn Survey.new(road: Road, cars: [Motion?]) -> Survey {
  Survey { road, cars, centers: cars.map(car => car.map(motion => motion.pose(road).center)) }
}

// Returns a zone for each car. To a driver who isn't on the road, every car is far.
pub fn Survey.zones(edit self, viewer: CarId) -> List<Zone> {
  var zones = List.filled(@cars.size, Zone.far)
  own = @cars[viewer] else return zones
  own_center = own.pose(@road).center
  own_course = course(@road, own)
  for id, car in @cars {
    other = car else continue
    center = @centers[id] else panic("a car on the road has a center")
    distance = (center - own_center).length()
    could_meet = distance <= range(own) + range(other)
    if could_meet and meet(own_course, @courses.get_or_insert_by(id, () => course(@road, other))) {
      zones[id] = :collision_course
    } else if distance <= near_distance {
      zones[id] = :near
    }
  }

  zones
}

// No part of the car or its margin gets further than this from where its center is now. A bend can
// swing it across by up to twice its offset.
fn range(car: Motion) -> F64 {
  seconds = F64(course_seconds)
  mean_speed = in_meters(car.speed.abs()) + in_meters(car.acceleration.abs()) * seconds / 2.0
  mean_speed * seconds + 2.0 * in_meters(car.offset.abs()) + car_length + car_width + course_margin
}

fn course(road: Road, car: Motion) -> List<Sweep> {
  var legs = List<Sweep>(), motion = car, start = car.pose(road)
  for _ in 0..legs_per_course {
    for _ in 0..ticks_per_leg { motion = motion.predicted(road) }
    end = motion.pose(road)
    legs.push(Sweep.between(start, end))
    start = end
  }

  legs
}

fn meet(one: [Sweep], other: [Sweep]) -> Bool {
  for at, leg in one {
    if footprint.first_touch(leg, other[at], course_margin) is not none { return true }
  }

  false
}
