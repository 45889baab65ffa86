// Whether two moving cars touch. This is on the map, in meters, so it works across lanes.
import ./road { Point, Pose }
import ./units { in_micrometers }

// Every car is a rectangle of this size, which points along its lane.
pub const car_length = 4.5
pub const car_width = 1.8

// From a car's center to either bumper, in micrometers.
pub const half_length: Int = in_micrometers(car_length / 2.0)

// A car that slides in a straight line over some period, without turning.
pub data Sweep { start: Pose, travel: Point }

pub fn Sweep.between(start: Pose, end: Pose) -> Sweep {
  Sweep { start, travel: end.center - start.center }
}

pub fn Sweep.still(pose: Pose) -> Sweep { Sweep.between(pose, pose) }

// Where the car's center is after this fraction of the period.
pub fn Sweep.center_at(self, fraction: F64) -> Point { @start.center + @travel.scale(fraction) }

// Half the width of the car's shadow on `axis`.
fn Sweep.reach(self, axis: Point) -> F64 {
  direction = @start.direction
  (car_length * direction.dot(axis).abs() + car_width * direction.cross(axis).abs()) / 2.0
}

// `fraction` is how much of the period had passed. `normal` has length 1, is square to the sides
// that met, and points from the first car to the second.
pub data Touch { fraction: F64, normal: Point }

// Returns when the cars first come within `margin` of each other, however briefly. Two rectangles
// overlap just when their shadows do on all four of the axes that their sides run along.
pub fn first_touch(a: Sweep, b: Sweep, margin: F64 = 0.0) -> Touch? {
  var begins = 0.0, ends = 1.0
  for axis in axes(a, b) {
    reach = a.reach(axis) + b.reach(axis) + margin
    apart = (b.start.center - a.start.center).dot(axis)
    drift = (b.travel - a.travel).dot(axis)
    if drift == 0.0 {
      if apart.abs() > reach { return none }
    } else {
      (one, other) = ((-reach - apart) / drift, (reach - apart) / drift)
      begins = max(begins, min(one, other))
      ends = min(ends, max(one, other))
      if begins > ends { return none }
    }
  }

  Touch { fraction: begins, normal: facing(a, b, begins) }
}

// Whether the cars pass within `margin` of the same spot, though perhaps at different times.
pub fn share_ground(a: Sweep, b: Sweep, margin: F64) -> Bool {
  flanks = [a.travel.perpendicular(), b.travel.perpendicular()]
  axes(a, b).all(axis => shadows_meet(a, b, axis, margin))
    and flanks.all(flank => shadows_meet(a, b, flank.normalize_or_zero(), margin))
}

fn shadows_meet(a: Sweep, b: Sweep, axis: Point, margin: F64) -> Bool {
  travel = (a.travel.dot(axis).abs() + b.travel.dot(axis).abs()) / 2.0
  apart = (b.center_at(0.5) - a.center_at(0.5)).dot(axis)
  apart.abs() <= a.reach(axis) + b.reach(axis) + travel + margin
}

// The sides that met are the ones on whose axis the shadows overlap least.
fn facing(a: Sweep, b: Sweep, fraction: F64) -> Point {
  apart = b.center_at(fraction) - a.center_at(fraction)
  axis = axes(a, b).min_by(each => a.reach(each) + b.reach(each) - apart.dot(each).abs())
    else panic("there are four axes")
  if apart.dot(axis) < 0.0 { -axis } else { axis }
}

fn axes(a: Sweep, b: Sweep) -> [Point; 4] {
  (one, other) = (a.start.direction, b.start.direction)
  [one, one.perpendicular(), other, other.perpendicular()]
}
