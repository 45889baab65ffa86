import random
import ./contact
import ./roads { car, crossroads, ring }

fn zone(own: Motion?, other: Motion?, road: Road = crossroads()) -> Zone {
  cars: List<Motion?> = [own, other]
  var survey = Survey.new(road, cars)
  survey.zones(0)[1]
}

test "a car is near up to 100 m away, in any lane" {
  expect zone(car(0, 100, 20), car(0, 200, 20)) == :near
  expect zone(car(0, 100, 20), car(0, 201, 20)) == :far
  expect zone(car(0, 450), car(4, 550)) == :near
}

test "a car that would be hit within three seconds is on a collision course, though it's far" {
  expect zone(car(0, 100, 50), car(0, 254)) == :collision_course
  expect zone(car(0, 100, 50), car(0, 256)) == :far
  expect zone(car(0, 254), car(0, 100, 50)) == :collision_course
}

test "acceleration counts toward a collision course" {
  expect zone(car(0, 100, 20), car(0, 130, 20, -8)) == :collision_course
  expect zone(car(0, 100, 20, -8), car(0, 140)) == :near
  expect zone(car(0, 100, 0, 8), car(0, 140)) == :collision_course
}

test "crossing traffic is on a collision course only if it gets there at the same time" {
  expect zone(car(0, 460, 20), car(4, 440, 30)) == :collision_course
  expect zone(car(0, 460, 20), car(4, 470, 30)) == :near
}

test "an oncoming car is on a collision course only for a driver who strays into its lane" {
  expect zone(car(0, 100, 30), car(3, 750, 30)) == :far
  expect zone(Motion { ..car(0, 100, 30), offset: 2_000_000 }, car(3, 750, 30)) == :collision_course
}

test "a collision course follows the road into the next lane" {
  expect zone(car(0, 980, 20), car(1, 30)) == :collision_course
}

test "every car is far from a driver who isn't on the road" { expect zone(none, car(0, 1)) == :far }

test "a collision course doesn't cut a corner" {
  parked = Motion { ..car(0, 499), offset: -3_000_000 }
  expect zone(car(0, 483, 10), parked, ring(0)) == :collision_course
}

test "a collision course allows for a wide swing around a corner" {
  own = Motion { ..car(0, 499, 2), offset: -40_000_000 }
  expect zone(own, Motion { ..car(0, 508), offset: -40_000_000 }, ring(0)) == :collision_course
}

test "a collision course allows for a car that's stopped short by the end of its lane" {
  own = Motion { ..car(0, 981, 68, -39), offset: -2_904_239 }
  expect zone(own, Motion { ..car(2, 6, -15, -24), offset: 2_635_448 }) == :collision_course
  expect zone(car(1, 0, 60), car(2, 6, -120)) == :collision_course
}

test "a car that a braking driver would miss by 47 cm is on a collision course" {
  // The gap is least after 1.1 s, when it has shrunk by 5.445 m.
  ahead = Motion { ..car(0, 0), along: 110_415_000, speed: 10_100_000 }
  expect zone(car(0, 100, 20, -9), ahead) == :collision_course
}

type Place = crossing | fork | corner

fn any_car(edit rng: random.Rng, place: Place, spread: Int) -> Motion {
  distance = rng.between(-spread, spread)
  (lane, along): (u16, Int) = match place {
    :crossing => (rng.choice<u16>([0, 3, 4]) else 0, 500 + distance)
    :fork => if distance < 0 { (0, 1000 + distance) } else { (u16(rng.between(1, 3)), distance) }
    :corner => (0, 500 + distance)
  }

  // The nearer that they start, the more gently they drive.
  pace = min(spread, 120)
  speed = rng.between(-pace / 4, pace)
  acceleration = rng.between(-pace / 3, pace / 3)
  Motion { ..car(lane, along, speed, acceleration), offset: rng.between(-4_000_000, 4_000_000) }
}

// Carries both cars on a tick at a time, and asks the code that finds contacts.
fn touch_within_three_seconds(road: Road, one: Motion, other: Motion) -> Bool {
  var cars: List<Motion?> = [one, other]
  for _ in 0..150 {
    moved = cars.map(each => each.map(it => it.predicted(road)))
    if not contact.find(road, cars, moved).is_empty() { return true }
    cars = moved
  }

  false
}

test "cars that would touch if they went on as predicted are on a collision course" (
  seed: u32,
  place: Place,
) {
  road = if place is :corner { ring(0) } else { crossroads() }
  var rng = random.new(seed)
  for spread in [5, 10, 10, 20, 20, 20, 50, 100, 400] {
    (own, other) = (any_car(edit rng, place, spread), any_car(edit rng, place, spread))
    if touch_within_three_seconds(road, own, other) {
      expect zone(own, other, road) == :collision_course
    }
  }
}

// Carries both cars on a tick at a time, and returns the most that the first gains on the second.
fn most_gained(one: Motion, other: Motion) -> Int {
  road = crossroads()
  var a = one, b = other, most = 0
  for _ in 0..150 {
    (a, b) = (a.predicted(road), b.predicted(road))
    most = max(most, (a.along - one.along) - (b.along - other.along))
  }

  most
}

test "in one lane, a car is on a collision course just when the gap would get under 0.5 m" (
  seed: u32,
) {
  var rng = random.new(seed)
  own = Motion { ..car(0, 100, 0, rng.between(-50, 10)), speed: rng.between(0, 60_000_000) }
  ahead = Motion { ..car(0, 100, 0, rng.between(-10, 50)), speed: rng.between(0, 30_000_000) }
  touching = ahead.along + 4_500_000 + most_gained(own, ahead)
  expect zone(own, Motion { ..ahead, along: touching + 499_000 }) == :collision_course
  expect zone(own, Motion { ..ahead, along: touching + 501_000 }) != :collision_course
}
