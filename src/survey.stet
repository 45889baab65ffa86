// Sorts the cars around a driver into zones, by how much each one matters to that driver.
must only panic explicitly

import ./footprint { Sweep, car_length, car_width }
import ./motion { Motion, fits }
import ./road { Point, Road }
import ./tolerance { Zone }
import ./units { CarId, in_meters, ticks_per_second }

// Cars are near if their centers are within this many meters.
const near_distance = 100.0

// Cars are on a collision course if they're predicted to come within this many meters of touching,
// in this many ticks.
const course_margin = 0.5
const course_ticks = 3 * ticks_per_second

// A course is checked for this many ticks at a time.
const ticks_per_stretch = 10
const stretches_per_course = course_ticks / ticks_per_stretch

// Part of a course. `sweep` is the straight line from its start to its end.
data Stretch { start: Motion, sweep: Sweep, is_straight: Bool }

// The cars on one tick. It keeps what's worked out for one driver, so that the others can share it.
pub type Survey {
  road: read Road,
  cars: [Motion?],
  centers: List<Point?>,
  courses: Map<Int, List<Stretch>> = Map(),
}
  claim @centers.size == @cars.size
  claim every id, car in @cars {
    fits(@road, car) and identical(@centers[id], center(@road, car))
  }
  claim every id, car in @cars { (@centers[id] is none) == (car is none) }
  // A course that's kept is never another car's.
  claim every id, kept in @courses {
    @cars.get(id) is some(some(car))
      and identical(kept, course(@road, car))
      and is_course(@road, kept)
  }

pub fn Survey.new(road: Road, cars: [Motion?]) -> Survey {
  proved require every car in cars { fits(road, car) }
  claim never panics
  claim result.is_of(road, cars)

  Survey { road, cars, centers: cars.map(car => center(road, car)) }
}

pub spec fn Survey.is_of(self, road: Road, cars: [Motion?]) -> Bool {
  identical(@road, road) and @cars == cars
}

fn center(road: Road, car: Motion?) -> Point? { (try car).pose(road).center }

// The zone that `other` is in for a driver, worked out for just that pair. Only claims and tests
// use this. It's none if either car's place isn't on the road.
pub fn zone_of(road: Road, driver: Motion?, other: Motion?) -> Zone? {
  (own, car) = (driver else return :far, other else return :far)
  if not (own.is_on(road) and car.is_on(road)) { return none }

  distance = (car.pose(road).center - own.pose(road).center).length()
  could_meet = distance <= range(own, course_ticks) + range(car, course_ticks)
  if could_meet and meet(road, course(road, own), course(road, car)) { return :collision_course }

  if distance <= near_distance { :near } else { :far }
}

// Returns a zone for each car. To a driver who isn't on the road, every car is far.
pub fn Survey.zones(edit self, viewer: CarId) -> List<Zone> {
  require viewer < @cars.size
  claim never panics
  claim @is_of(old @road, old @cars) and result.size == @cars.size
  claim every id, car in @cars { zone_of(@road, @cars[viewer], car) == result[id] }

  var zones = List.filled(@cars.size, Zone.far)
  own = @cars[viewer] else return zones
  own_center = own.pose(@road).center
  own_course = course(@road, own)
  own_range = range(own, course_ticks)
  for id, car in @cars {
    other = car else continue
    other_center = @centers[id] else panic("a car on the road has a center")
    distance = (other_center - own_center).length()
    could_meet = distance <= own_range + range(other, course_ticks)
    if could_meet
        and meet(@road, own_course, @courses.get_or_insert_by(id, () => course(@road, other))) {
      zones[id] = :collision_course
    } else if distance <= near_distance {
      zones[id] = :near
    }
  }

  zones
}

// In this many ticks, no part of the car or its margin gets further than this from where its center
// is now. A bend can swing it across by up to twice its offset.
fn range(car: Motion, ticks: Int) -> F64 {
  seconds = F64(ticks) / F64(ticks_per_second)
  mean_speed = in_meters(car.speed.abs()) + in_meters(car.acceleration.abs()) * seconds / 2.0
  mean_speed * seconds + 2.0 * in_meters(car.offset.abs()) + car_length + car_width + course_margin
}

fn course(road: Road, car: Motion) -> List<Stretch> {
  proved require car.is_on(road)
  claim never panics
  claim is_course(road, result)

  var stretches = List<Stretch>(), motion = car, start_pose = car.pose(road)
  for _ in 0..stretches_per_course {
    invariant motion.is_on(road)

    start = motion
    for _ in 0..ticks_per_stretch { motion = motion.predicted(road) }

    end_pose = motion.pose(road)
    sweep = Sweep.between(start_pose, end_pose)
    stretches.push(Stretch { start, sweep, is_straight: is_straight(road, start, motion) })
    start_pose = end_pose
  }

  stretches
}

spec fn is_course(road: Road, stretches: [Stretch]) -> Bool {
  stretches.size == stretches_per_course
    and every stretch in stretches { stretch.start.is_on(road) }
}

// Whether a car goes through a stretch without turning a corner, or being stopped.
fn is_straight(road: Road, start: Motion, end: Motion) -> Bool {
  speed = start.speed + ticks_per_stretch * (start.acceleration / ticks_per_second)
  travel = (start.speed + speed) * ticks_per_stretch / (2 * ticks_per_second)
  end.lane == start.lane
    and end.speed == speed
    // Each tick's step is rounded.
    and (end.along - start.along - travel).abs() <= ticks_per_stretch
    and road.lane(start.lane).is_straight(start.along, end.along)
}

fn meet(road: Road, one: [Stretch], other: [Stretch]) -> Bool {
  proved require is_course(road, one) and is_course(road, other)
  claim never panics

  for at, stretch in one {
    if stretches_meet(road, stretch, other[at]) { return true }
  }

  false
}

fn stretches_meet(road: Road, one: Stretch, other: Stretch) -> Bool {
  proved require one.start.is_on(road) and other.start.is_on(road)
  claim never panics

  if not could_meet_in(one, other) { return false }

  var a = one.start, b = other.start
  for _ in 0..ticks_per_stretch {
    invariant a.is_on(road) and b.is_on(road)

    if come_close(step(road, edit a), step(road, edit b), course_margin) { return true }
  }

  false
}

// A quick test, which spares most cars from being followed a tick at a time.
fn could_meet_in(one: Stretch, other: Stretch) -> Bool {
  if one.is_straight and other.is_straight {
    return come_close(
      one.sweep,
      other.sweep,
      course_margin + sweep_error(one.start) + sweep_error(other.start),
    )
  }

  // A straight line would cut the corner.
  distance = (other.sweep.start.center - one.sweep.start.center).length()
  distance <= range(one.start, ticks_per_stretch) + range(other.start, ticks_per_stretch)
}

// A sweep has a steady speed. In a straight stretch, the car is at most this far ahead of it or
// behind.
fn sweep_error(car: Motion) -> F64 {
  seconds = F64(ticks_per_stretch) / F64(ticks_per_second)
  in_meters(car.acceleration.abs()) * seconds * seconds / 8.0
}

// Carries the car on by a tick, and returns the way that it went.
fn step(road: Road, edit car: Motion) -> Sweep {
  start = car.pose(road)
  car = car.predicted(road)
  Sweep.between(start, car.pose(road))
}

fn come_close(one: Sweep, other: Sweep, margin: F64) -> Bool {
  footprint.first_touch(one, other, margin) is not none
}
