// Sorts the cars around a driver into zones, by how much each one matters to that driver.
must only panic explicitly

import ./footprint { Sweep, car_length, car_width }
import ./motion { Motion, fits }
import ./road { Point, Road }
import ./tolerance { Zone }
import ./units { CarId, in_meters, ticks_per_second }

// Cars are near if their centers are within this many meters.
const near_distance = 100.0

// Cars are on a collision course if they're predicted to come within this many meters of touching,
// in this many seconds.
const course_margin = 0.5
const course_seconds = 3

// A course is treated as a straight line for this many ticks at a time.
const ticks_per_leg = 10
const legs_per_course = course_seconds * ticks_per_second / ticks_per_leg

// The cars on one tick. It keeps what's worked out for one driver, so that the others can share it.
pub type Survey {
  road: read Road,
  cars: [Motion?],
  centers: List<Point?>,
  courses: Map<Int, List<Sweep>> = Map(),
}
  claim @centers.size == @cars.size
  claim every id, car in @cars {
    fits(@road, car) and identical(@centers[id], center(@road, car))
  }
  claim every id, car in @cars { (@centers[id] is none) == (car is none) }
  // A course that's kept is never another car's.
  claim every id, kept in @courses {
    @cars.get(id) is some(some(car))
      and identical(kept, course(@road, car))
      and kept.size == legs_per_course
  }

pub fn Survey.new(road: Road, cars: [Motion?]) -> Survey {
  proved require every car in cars { fits(road, car) }
  claim never panics
  claim result.is_of(road, cars)

  Survey { road, cars, centers: cars.map(car => center(road, car)) }
}

pub spec fn Survey.is_of(self, road: Road, cars: [Motion?]) -> Bool {
  identical(@road, road) and @cars == cars
}

fn center(road: Road, car: Motion?) -> Point? { (try car).pose(road).center }

// The zone that `other` is in for a driver, worked out for just that pair. Only claims and tests
// use this. It's none if either car's place isn't on the road.
pub fn zone_of(road: Road, driver: Motion?, other: Motion?) -> Zone? {
  (own, car) = (driver else return :far, other else return :far)
  if not (own.is_on(road) and car.is_on(road)) { return none }

  distance = (car.pose(road).center - own.pose(road).center).length()
  if distance <= range(own) + range(car) and meet(course(road, own), course(road, car)) {
    return :collision_course
  }

  if distance <= near_distance { :near } else { :far }
}

// Returns a zone for each car. To a driver who isn't on the road, every car is far.
pub fn Survey.zones(edit self, viewer: CarId) -> List<Zone> {
  require viewer < @cars.size
  claim never panics
  claim @is_of(old @road, old @cars) and result.size == @cars.size
  claim every id, car in @cars { zone_of(@road, @cars[viewer], car) == result[id] }

  var zones = List.filled(@cars.size, Zone.far)
  own = @cars[viewer] else return zones
  prove own.is_on(@road)
  own_center = own.pose(@road).center
  own_course = course(@road, own)
  for id, car in @cars {
    other = car else continue
    other_center = @centers[id] else panic("a car on the road has a center")
    distance = (other_center - own_center).length()
    could_meet = distance <= range(own) + range(other)
    if could_meet and meet(own_course, @courses.get_or_insert_by(id, () => course(@road, other))) {
      zones[id] = :collision_course
    } else if distance <= near_distance {
      zones[id] = :near
    }
  }

  zones
}

// No part of the car or its margin gets further than this from where its center is now. A bend can
// swing it across by up to twice its offset.
fn range(car: Motion) -> F64 {
  seconds = F64(course_seconds)
  mean_speed = in_meters(car.speed.abs()) + in_meters(car.acceleration.abs()) * seconds / 2.0
  mean_speed * seconds + 2.0 * in_meters(car.offset.abs()) + car_length + car_width + course_margin
}

fn course(road: Road, car: Motion) -> List<Sweep> {
  proved require car.is_on(road)
  claim never panics
  claim result.size == legs_per_course

  var legs = List<Sweep>(), motion = car, start = car.pose(road)
  for _ in 0..legs_per_course {
    invariant motion.is_on(road)

    for _ in 0..ticks_per_leg {
      invariant motion.is_on(road)

      motion = motion.predicted(road)
    }

    end = motion.pose(road)
    legs.push(Sweep.between(start, end))
    start = end
  }

  legs
}

fn meet(one: [Sweep], other: [Sweep]) -> Bool {
  require one.size == other.size
  claim never panics

  for at, leg in one {
    if footprint.first_touch(leg, other[at], course_margin) is not none { return true }
  }

  false
}
