// A slow model of when a lane change starts, and of who lets a waiting car in, written from the
// rules in NOTES.md. Its roads run east, so it knows a car only by its place on the map, its speed,
// and the rows of lanes that it's in.
import random
import ./driving { Obstacle }
import ./motion { Motion }
import ./reports { Report }
import ./road_file
import ./roads { Lane, along_x }
import ./scenes { second }
import ./units { in_meters, meter, millimeter }
import ./world { World }
import ./road

// Each row is cut into lanes at `cuts`, in meters. Some rows stop before the last of those lanes.
// Lanes are listed as a piece and a row.
data Highway { cuts: List<Int>, goes_on: List<Bool>, lanes: List<(Int, Int)>, limit_kmh: Int }

fn Highway.new(edit rng: random.Rng) -> Highway {
  var cuts: List<Int> = [0], x = 0
  for length in List.filled_by(5, _ => rng.between(5, 200)) + [400, 2000] {
    x += length
    cuts.push(x)
  }

  goes_on: List<Bool> = [rng.chance(0.5), true, rng.chance(0.5)]
  lanes =
    List.filled_by(21, at => (at / 3, at % 3)).filter(((piece, row)) => piece < 6 or goes_on[row])
  Highway { cuts, goes_on, lanes, limit_kmh: rng.between(20, 200) }
}

// A busy road has a file of cars in each row, in the 400 m before some of the rows stop.
fn Highway.file(self, edit rng: random.Rng, is_busy: Bool) -> Text {
  var entries = List<Lane>()
  for (piece, row) in @lanes {
    (from, to) = (@cuts[piece] * 1000, @cuts[piece + 1] * 1000)
    entries.push(Lane {
      points_mm: along_x(from, to, row * 3500),
      speed_limit_kmh: @limit_kmh,
      next: if @lanes.find((piece + 1, row)) is some(next) { [next] } else { [] },
      left: @lanes.find((piece, row + 1)),
      cars: if is_busy and piece == 5 { 8 } else { rng.between(0, min((to - from) / 10_000, 2)) },
    })
  }

  roads.file(entries)
}

// `x` and `y` are in micrometers, and `row` is that of the lane that it's given in.
data Car { x: Int, y: Int, speed: Int, piece: Int, row: Int, rows: List<Int>, is_driver: Bool }

fn Highway.car(self, motion: Motion, is_driver: Bool) -> Car {
  (piece, row) = @lanes[motion.lane]
  y = row * 3_500_000 + motion.offset
  rows = [0, 1, 2].filter(
    each => @lanes.has((piece, each))
      and if is_driver {
        (y - each * 3_500_000).abs() <= 2_300_000
      } else {
        each == row or each == row + motion.offset.sign()
      }
  )

  Car {
    x: @cuts[piece] * meter + motion.along,
    y,
    speed: motion.speed,
    piece,
    row,
    rows,
    is_driver,
  }
}

fn nearest(others: [Car], own: Car, row: Int, way: Int) -> Car? {
  copy try others
    .filter(each => 0 <= way * (each.x - own.x) <= 300 * meter and each.rows.has(row))
    .min_by(each => way * each.x)
}

// The standing drivers whom a car in this row would come within 2 cm of. Each is put that much
// nearer.
fn Highway.in_way(self, others: [Car], own: Car, row: Int) -> List<Car> {
  others
    .filter(each => each.is_driver and each.speed < 3 * meter and each.x >= own.x)
    .filter(each => (each.y - row * 3_500_000).abs() <= 1_820_000)
    .map(each => Car { ..each, x: each.x - 20 * millimeter })
    .filter(each => each.x - 4_500_000 <= @end(row))
}

// The nearest of those who aren't in the row, as they're just beyond its end.
fn Highway.stray(self, others: [Car], own: Car, row: Int) -> Car? {
  copy try @in_way(others, own, row)
    .filter(each => not each.rows.has(row) and each.x - own.x <= 299 * meter)
    .min_by(each => each.x)
}

fn Highway.end(self, row: Int) -> Int {
  @cuts[if @goes_on[row] { 7 } else { 6 }] * meter
}

fn Highway.holdup(self, others: [Car], id: Int, own: Car, row: Int) -> Int? {
  ahead = nearest(others, own, row, 1) else Car { ..own, x: @end(row), speed: 0 }
  liked = @limit_kmh * (100 - 2 * (id % 6)) * meter / 360
  is_held = ahead.x - own.x <= 150 * meter and ahead.speed <= liked - 2 * meter
  if is_held { ahead.speed } else { none }
}

fn is_safe(follower: Car, leader: Car) -> Bool {
  closing = max(follower.speed - leader.speed, 0)
  spare = leader.x - follower.x - 4_500_000 - 2 * meter - follower.speed
  spare * 4 * meter >= closing * closing
}

fn can_stop(follower: Car, leader: Car) -> Bool {
  spare = leader.x - follower.x - 4_500_000 - 2 * meter
  spare >= 0 and spare * 18 * meter >= follower.speed.pow(2) - leader.speed.pow(2)
}

// `side` is 1 for left, and -1 for right.
fn Highway.wants(self, others: [Car], id: Int, own: Car, side: Int) -> Bool {
  row = own.row + side
  if not @lanes.has((own.piece, row)) { return false }
  if @lanes.has((own.piece + 1, own.row)) and not @lanes.has((own.piece + 1, row)) { return false }

  match (@holdup(others, id, own, own.row), @holdup(others, id, own, row)) {
    (some(_), none) => true
    (some(here), some(there)) => there >= here + 2 * meter
    (none, none) => side == -1
    (none, some(_)) => false
  }
}

// Returns the side, or 0 for neither.
fn Highway.choice(self, others: [Car], id: Int, own: Car) -> Int {
  computer_cars = others.filter(each => not each.is_driver)
  for side in [1, -1] {
    row = own.row + side

    // The slide would come within 0.25 m of a driver.
    is_blocked = others.any(each => {
      each.is_driver
        and (each.x - own.x).abs() <= 4_750_000
        and 0 < side * (each.y - own.y) <= 5_550_000
    })

    if @wants(others, id, own, side)
        and not is_blocked
        and (@stray(others, own, row) is not some(driver)
          or is_safe(own, Car { ..driver, speed: 0 }))
        and (nearest(others, own, row, 1) is not some(ahead) or is_safe(own, ahead))
        and (nearest(others, own, row, -1) is not some(behind) or is_safe(behind, own))
        and (nearest(computer_cars, own, row, 1) is not some(ahead) or can_stop(own, ahead))
        and (nearest(computer_cars, own, row, -1) is not some(behind) or can_stop(behind, own)) {
      return side
    }
  }

  0
}

// At 3 m/s², and 5 m short. A car that has come to rest may be up to a millimeter over.
fn could_let_in(own: Car, waiting: Car) -> Bool {
  spare = waiting.x - own.x - 4_500_000 - 5 * meter
  if own.speed == 0 { spare >= -millimeter } else { spare * 6 * meter >= own.speed.pow(2) }
}

// The car that lets this one in, which has stood for 10 s.
fn Highway.letting_in(self, cars: [Car?], id: Int) -> Int? {
  own = try cars[id]
  others = all_but(cars, id)
  side = try [1, -1].first_where(each => @wants(others, id, own, each))
  var found: Int? = none, nearest_x = own.x - 300 * meter
  for at, place in cars {
    each = place else continue
    if not each.is_driver
        and each.rows.has(own.row + side)
        and each.x >= nearest_x
        and could_let_in(each, own) {
      (found, nearest_x) = (at, each.x)
    }
  }

  found
}

fn all_but(cars: [Car?], id: Int) -> List<Car> {
  (cars[..id] + cars[id + 1..]).filter_map(each => each)
}

// What a car that's in one row does when it isn't letting another in.
fn Highway.usual_acceleration(self, others: [Car], id: Int, own: Car, lane: road.Lane) -> Int {
  // It could no longer stop for a standing driver, if it sped up for another tick.
  faster = in_meters(own.speed) + 0.03
  needed = faster * 0.02 + faster * faster / 18.0 + 0.01
  if @in_way(others, own, own.row).any(each => in_meters(each.x - own.x - 4_500_000) <= needed) {
    return if own.speed > 0 { -9 * meter } else { 0 }
  }

  var obstacles = List<Obstacle>()
  if @stray(others, own, own.row) is some(driver) {
    obstacles.push(Obstacle { gap: in_meters(driver.x - own.x - 4_500_000), speed: 0.0 })
  }

  leader = nearest(others, own, own.row, 1)
  beyond = nearest(others.filter(each => not each.is_driver), own, own.row, 1)
  for ahead in [leader, if lane.has_neighbor() { beyond } else { none }].filter_map(each => each) {
    gap = in_meters(ahead.x - own.x - 4_500_000)
    obstacles.push(Obstacle { gap, speed: in_meters(ahead.speed) })
  }

  to_end = @end(own.row) - own.x
  if to_end <= 300 * meter {
    obstacles.push(Obstacle { gap: in_meters(to_end) - 2.25, speed: 0.0 })
  }

  liked = (1.0 - F64(id % 6) * 0.02) * in_meters(lane.speed_limit)
  driving.acceleration(in_meters(own.speed), liked, obstacles)
}

// Returns on how many ticks a car was slowed to let one in.
fn expect_as_model(seed: u32, is_busy: Bool = false) -> Int {
  var rng = random.new(seed)
  highway = Highway(edit rng)
  var world = World.new(road_file.parse(highway.file(edit rng, is_busy)), 2)
  count = Int(world.car_of(0))
  var free_at = List.filled(count, 1), halted_until = List.filled(count, 1)
  var stood = List.filled(count, 0), slowed = 0
  while world.tick < 60 * second {
    (now, before) = (world.tick, copy world.cars)
    if rng.chance(if is_busy { 0.001 } else { 0.005 }) {
      lane = u16(rng.below(world.road.lanes.size))
      along = rng.below(world.road.lane(lane).length)
      (offset, speed) = (rng.between(-4 * meter, 4 * meter), rng.below(3) * rng.below(20 * meter))
      motion = Motion { lane, along, offset, speed }
      world.place(world.car_of(rng.below(2)), Report { tick: now, motion })
    }

    verdicts = world.advance()
    var cars =
      List.filled_by(before.size, id => before[id].map(motion => highway.car(motion, id >= count)))
    for id in 0..count {
      (was, motion) = (before[id] else continue, world.cars[id] else continue)
      if was.offset != 0 and motion.offset == 0 { free_at[id] = now + 1 + 5 * second }
      if was.offset != 0 { continue }

      own = replace(edit cars[id], none) else continue
      others = cars.filter_map(each => each)
      side = motion.offset.sign()

      expected = if now < free_at[id] { 0 } else { highway.choice(others, id, own) }
      expect side == expected
      cars[id] = if side == 0 { own } else { Car { ..own, rows: own.rows + [own.row + side] } }
    }

    // A car that's letting one in stays able to stop for it.
    var is_letting_in = List.filled(count, false)
    for id in 0..count {
      waiting = cars[id] else continue
      stood[id] = if waiting.speed < meter / 10 { stood[id] + 1 } else { 0 }
      if stood[id] <= 10 * second or waiting.rows.size > 1 { continue }
      at = highway.letting_in(cars, id) else continue
      is_letting_in[at] = true
      expect world.cars[at] is some(motion) and could_let_in(highway.car(motion, false), waiting)
    }

    // It brakes no harder than 3 m/s² to do so, and the rest drive as usual.
    for id in 0..count {
      (was, own) = (before[id] else continue, cars[id] else continue)
      if own.rows.size > 1 or now < halted_until[id] { continue }
      usual = highway.usual_acceleration(all_but(cars, id), id, own, world.road.lane(was.lane))
      if was.acceleration == usual { continue }
      expect is_letting_in[id] and -3 * meter <= was.acceleration < usual
      slowed += 1
    }

    for verdict in verdicts {
      (first, other) = verdict.contact.cars
      expect other >= count
      if first < count {
        halted_until[first] = now + 1 + 5 * second
        free_at[first] = halted_until[first]
      }
    }
  }

  slowed
}

test "a car starts a change just when it wants to and the gap is safe" (seed: u32) {
  set_time_limit(120s)
  _ = expect_as_model(seed)
}

test "changes start as in the model, with an exact tie, a hidden car, or a driver touching one" {
  _ = expect_as_model(
    each(3_771_187_185, 131_072, 62_720, 2_572_726_326, 4_080_900_046, 380_882_836)
  )
}

test "on a busy road, the only cars that slow are those that let a waiting one in" (seed: u32) {
  set_time_limit(120s)
  _ = expect_as_model(seed, true)
}

test "cars slow as in the model, in runs that are known to have waiting cars" {
  set_time_limit(120s)
  expect expect_as_model(each(5, 9), true) > 10 * second
}
