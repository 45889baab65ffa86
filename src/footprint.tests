import random
import vectors { vec2 }

fn moving(x: F64, y: F64, degrees: F64, distance: F64 = 0.0) -> Sweep {
  direction = vec2(degrees.to_radians().cos(), degrees.to_radians().sin())
  Sweep { start: Pose { center: vec2(x, y), direction }, travel: direction.scale(distance) }
}

test "a car touches the one ahead when the gap has closed" {
  expect first_touch(moving(0.0, 0.0, 0.0, 2.0), moving(5.5, 0.0, 0.0))
    == Touch { fraction: 0.5, normal: vec2(1.0, 0.0) }
  expect first_touch(moving(0.0, 0.0, 0.0, 2.0), moving(5.5, 0.0, 0.0, 1.5)) is none
}

test "cars pass side by side, unless they're within the margin" {
  (a, b) = (moving(0.0, 0.0, 0.0, 20.0), moving(20.0, 1.9, 180.0, 20.0))
  expect first_touch(a, b) is none
  expect first_touch(a, b, margin: 0.2) is not none
}

test "cars can't pass through each other between two ticks" {
  expect first_touch(moving(0.0, 0.0, 0.0, 50.0), moving(25.0, -25.0, 90.0, 50.0)) is not none
}

// The model tries many instants, and at each asks whether a side of one crosses a side of the
// other.
fn corners(sweep: Sweep, fraction: F64) -> List<Point> {
  center = sweep.start.center + sweep.travel.scale(fraction)
  front = sweep.start.direction.scale(2.25)
  left = vec2(-front.y, front.x).scale(0.9 / 2.25)
  [center + front + left, center - front + left, center - front - left, center + front - left]
}

fn straddles(p: Point, q: Point, r: Point, s: Point) -> Bool {
  (q - p).cross(r - p) * (q - p).cross(s - p) < 0.0
}

fn sides_cross(a: Sweep, b: Sweep, fraction: F64) -> Bool {
  (ps, qs) = (corners(a, fraction), corners(b, fraction))
  for i in 0..4 {
    for j in 0..4 {
      (p, q, r, s) = (ps[i], ps[(i + 1) % 4], qs[j], qs[(j + 1) % 4])
      if straddles(p, q, r, s) and straddles(r, s, p, q) { return true }
    }
  }

  false
}

fn any_sweep(edit rng: random.Rng) -> Sweep {
  moving(rng.float() * 10.0, rng.float() * 10.0, rng.float() * 360.0, rng.float() * 5.0)
}

test "the first touch is when the cars' sides first cross" {
  var rng = random.new(1), touches = 0
  for _ in 0..300 {
    a = any_sweep(edit rng)
    b = any_sweep(edit rng)
    touch = first_touch(a, b)
    for step in 0..=100 {
      fraction = F64(step) / 100.0
      if fraction < (touch?.fraction else 2.0) { expect not sides_cross(a, b, fraction) }
    }

    if touch is some(found) {
      expect sides_cross(a, b, found.fraction + 1e-6)
      touches += 1
    }
  }

  expect touches > 50
}
