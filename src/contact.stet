// Finds the cars that touch during a tick, and works out what happened.
must only panic explicitly

import vectors { vec2 }
import ./footprint { Sweep, Touch, car_length, car_width }
import ./motion { Motion, fits }
import ./road { Point, Road }
import ./units { CarId, in_meters, max_car_count }

// A car that's closing on the other more slowly than this many meters a second didn't strike it.
const min_striking_speed = 0.1

// Which of the cars was driving into the other.
pub table Striker | code: u8 {
  neither         | 0
  first           | 1
  second          | 2
  both            | 3
}

// The first car has the lower number. The place is midway between their centers, in millimeters,
// and `closing_speed` is in millimeters a second.
pub data Contact { cars: (CarId, CarId), striker: Striker, x: i32, y: i32, closing_speed: u32 }

// The car stays within `radius` of where it started.
data Body { car: CarId, sweep: Sweep, velocity: Point, radius: F64 }

// Each pair is listed once, in order of their numbers.
pub fn find(road: Road, before: [Motion?], after: [Motion?]) -> List<Contact> {
  require before.size == after.size <= max_car_count
  proved require every car in before { fits(road, car) }
  proved require every car in after { fits(road, car) }
  claim never panics except [thousandths]

  var bodies = List<Body>()
  for car, start in before {
    if start is some(from) and after[car] is some(to) {
      bodies.push(body(road, CarId(car), from, to))
    }
  }

  // In this order, a car can only touch the next few.
  bodies.sort_by(each => each.rank() - each.radius)
  var contacts = List<Contact>()
  for at, one in bodies {
    for other in bodies[at + 1..] {
      if other.rank() - other.radius > one.rank() + one.radius { break }
      found = if one.car < other.car { between(one, other) } else { between(other, one) }
      if found is some(contact) { contacts.push(contact) }
    }
  }

  contacts.sort_by(each => each.cars)
  contacts
}

fn body(road: Road, car: CarId, from: Motion, to: Motion) -> Body {
  proved require from.is_on(road) and to.is_on(road)
  claim never panics

  sweep = Sweep.between(from.pose(road), to.pose(road))
  velocity = sweep.start.direction.scale(in_meters(from.speed))
  radius = vec2(car_length, car_width).length() / 2.0 + sweep.travel.length()
  Body { car, sweep, velocity, radius }
}

// How far the car is along a slanting line. Roads often run due north or east, and all of the cars
// on one that was square to the line would have the same rank.
fn Body.rank(self) -> F64 { @sweep.start.center.dot(vec2(0.8, 0.6)) }

fn between(first: Body, second: Body) -> Contact? {
  reach = first.radius + second.radius
  if (second.sweep.start.center - first.sweep.start.center).length_squared() > reach * reach {
    return none
  }

  Touch { fraction, normal } = try footprint.first_touch(first.sweep, second.sweep)
  (first_speed, second_speed) = (first.velocity.dot(normal), -second.velocity.dot(normal))
  place = first.sweep.center_at(fraction).mix(second.sweep.center_at(fraction), 0.5)
  Contact {
    cars: (first.car, second.car),
    striker: striker(first_speed >= min_striking_speed, second_speed >= min_striking_speed),
    x: thousandths(place.x),
    y: thousandths(place.y),
    closing_speed: u32(thousandths(max(first_speed + second_speed, 0.0))),
  }
}

table striker(first_was_closing: Bool, second_was_closing: Bool) -> Striker {
  false | false => :neither
  true  | false => :first
  false | true  => :second
  true  | true  => :both
}

fn thousandths(value: F64) -> i32 {
  claim if not value < 0.0 { result >= 0 }

  whole = (value * 1000.0).round().to_int() else panic("places and speeds are finite")
  i32.of(whole) else panic("the map is 2,000 km across")
}
