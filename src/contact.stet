// Finds the cars that touch during a tick, and works out what happened.
must only panic explicitly

import vectors { vec2 }
import ./footprint { Sweep, Touch, car_length, car_width }
import ./ground
import ./motion { Motion, fits }
import ./road { Point, Road }
import ./units { CarId, in_meters, max_car_count }

// A car that's closing on the other more slowly than this many meters a second didn't strike it.
const min_striking_speed = 0.1

// Which of the cars was driving into the other.
pub table Striker | code: u8 {
  neither         | 0
  first           | 1
  second          | 2
  both            | 3
}

// The first car has the lower number. The place is midway between their centers, in millimeters,
// and `closing_speed` is in millimeters a second.
pub data Contact { cars: (CarId, CarId), striker: Striker, x: i32, y: i32, closing_speed: u32 }

// The car stays within `radius` of where it started. `turn` is the way that it really goes, if its
// sweep cuts a corner.
data Body { car: CarId, sweep: Sweep, turn: List<Sweep>?, velocity: Point, radius: F64 }

fn Body.way(self) -> List<Sweep> { @turn else [@sweep] }

// The map is cut into squares of this many meters, and only cars that share one are compared.
const square_size = 20.0
const strip_count = 1 << 17  // each way, which covers the whole map

// A square that the body may reach during the tick.
data Visit { square: Int, body: read Body }

// Each pair is listed once, in order of their numbers.
pub fn find(road: Road, before: [Motion?], after: [Motion?]) -> List<Contact> {
  require before.size == after.size <= max_car_count
  proved require every car in before { fits(road, car) }
  proved require every car in after { fits(road, car) }
  claim never panics except [thousandths]

  var bodies = List<Body>()
  for car, start in before {
    if start is some(from) and after[car] is some(to) {
      bodies.push(body(road, CarId(car), from, to))
    }
  }

  var contacts = List<Contact>()
  for crowd in visits(bodies).chunks_by(each => each.square) {
    for at, one in crowd {
      for other in crowd[at + 1..] {
        if between(one.body, other.body) is some(contact) { contacts.push(contact) }
      }
    }
  }

  // Two cars may share several squares.
  contacts.sort_by(each => each.cars)
  contacts.dedup_by(each => each.cars)
  contacts
}

// Sorted by square, and then in the order of `bodies`.
fn visits(bodies: [Body]) -> List<Visit> {
  claim never panics

  var found = List<Visit>()
  for each in bodies {
    (center, radius) = (each.sweep.start.center, each.radius)
    for column in strip(center.x - radius)..=strip(center.x + radius) {
      for row in strip(center.y - radius)..=strip(center.y + radius) {
        found.push(Visit { square: column * strip_count + row, body: each })
      }
    }
  }

  found.sort_by_int(each => each.square)
  found
}

// The column that an x is in, or the row that a y is in.
fn strip(meters: F64) -> Int {
  (meters / square_size + F64(strip_count / 2)).to_int_clamped(0, strip_count - 1)
}

fn body(road: Road, car: CarId, from: Motion, to: Motion) -> Body {
  proved require from.is_on(road) and to.is_on(road)
  claim never panics

  sweep = Sweep.between(from.pose(road), to.pose(road))
  velocity = sweep.start.direction.scale(in_meters(from.speed))
  radius = vec2(car_length, car_width).length() / 2.0 + sweep.travel.length()
  Body { car, sweep, turn: ground.turn(road, from, to), velocity, radius }
}

fn between(first: Body, second: Body) -> Contact? {
  reach = first.radius + second.radius
  if (second.sweep.start.center - first.sweep.start.center).length_squared() > reach * reach {
    return none
  }

  Touch { fraction, normal } = try footprint.first_touch(first.sweep, second.sweep)
  if not ground.overlaps(first.way(), second.way()) { return none }

  (first_speed, second_speed) = (first.velocity.dot(normal), -second.velocity.dot(normal))
  place = first.sweep.center_at(fraction).mix(second.sweep.center_at(fraction), 0.5)
  Contact {
    cars: (first.car, second.car),
    striker: striker(first_speed >= min_striking_speed, second_speed >= min_striking_speed),
    x: thousandths(place.x),
    y: thousandths(place.y),
    closing_speed: u32(thousandths(max(first_speed + second_speed, 0.0))),
  }
}

table striker(first_was_closing: Bool, second_was_closing: Bool) -> Striker {
  false | false => :neither
  true  | false => :first
  false | true  => :second
  true  | true  => :both
}

fn thousandths(value: F64) -> i32 {
  claim if not value < 0.0 { result >= 0 }

  whole = (value * 1000.0).round().to_int() else panic("places and speeds are finite")
  i32.of(whole) else panic("the map is 2,000 km across")
}
