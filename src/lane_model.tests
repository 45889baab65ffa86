// A slow model of when a lane change starts, written from the rules in NOTES.md. Its roads run
// east, so it knows a car only by its place on the map, its speed, and the rows of lanes that it's
// in.
import random
import ./motion { Motion }
import ./reports { Report }
import ./road
import ./units { meter }
import ./world { World }

const second = 50

// Each row is cut into lanes at `cuts`, in meters. Some rows stop before the last of those lanes.
data Highway { cuts: List<Int>, goes_on: List<Bool>, limit_kmh: Int }

fn Highway.new(edit rng: random.Rng) -> Highway {
  var cuts: List<Int> = [0], x = 0
  for length in List.filled_by(5, _ => rng.between(5, 200)) + [400, 2000] {
    x += length
    cuts.push(x)
  }

  goes_on: List<Bool> = [rng.chance(0.5), true, rng.chance(0.5)]
  Highway { cuts, goes_on, limit_kmh: rng.between(20, 200) }
}

// Lanes are listed as a piece and a row.
fn Highway.lanes(self) -> List<(Int, Int)> {
  List.filled_by(21, at => (at / 3, at % 3)).filter(((piece, row)) => piece < 6 or @goes_on[row])
}

fn Highway.file(self, edit rng: random.Rng) -> List<u8> {
  lanes = @lanes()
  var entries = List<Text>()
  for (piece, row) in lanes {
    (from, to, y) = (@cuts[piece] * 1000, @cuts[piece + 1] * 1000, row * 3500)
    var fields = "\"points_mm\": [[{from}, {y}], [{to}, {y}]], \"speed_limit_kmh\": {@limit_kmh}"
    if lanes.find((piece + 1, row)) is some(next) { fields += ", \"next\": [{next}]" }
    if lanes.find((piece, row + 1)) is some(left) { fields += ", \"left\": {left}" }
    entries.push("\{{fields}, \"cars\": {rng.between(0, min((to - from) / 10_000, 2))}}")
  }

  "\{\"lanes\": [{entries.join(", ")}]}".into_bytes()
}

// `x` and `y` are in micrometers, and `row` is that of the lane that it's given in.
data Car { x: Int, y: Int, speed: Int, piece: Int, row: Int, rows: List<Int>, is_driver: Bool }

fn Highway.car(self, motion: Motion, is_driver: Bool) -> Car {
  (piece, row) = @lanes()[motion.lane]
  y = row * 3_500_000 + motion.offset
  rows = [0, 1, 2].filter(
    each => @lanes().has((piece, each))
      and if is_driver {
        (y - each * 3_500_000).abs() <= 2_300_000
      } else {
        each == row or each == row + motion.offset.sign()
      }
  )

  Car {
    x: @cuts[piece] * meter + motion.along,
    y,
    speed: motion.speed,
    piece,
    row,
    rows,
    is_driver,
  }
}

fn nearest(others: [Car], own: Car, row: Int, way: Int) -> Car? {
  copy try others
    .filter(each => each.rows.has(row) and 0 <= way * (each.x - own.x) <= 300 * meter)
    .min_by(each => way * each.x)
}

fn Highway.holdup(self, others: [Car], id: Int, own: Car, row: Int) -> Int? {
  end = @cuts[if @goes_on[row] { 7 } else { 6 }] * meter
  ahead = nearest(others, own, row, 1) else Car { ..own, x: end, speed: 0 }
  liked = @limit_kmh * (100 - 2 * (id % 6)) * meter / 360
  is_held = ahead.x - own.x <= 150 * meter and ahead.speed <= liked - 2 * meter
  if is_held { ahead.speed } else { none }
}

fn is_safe(follower: Car, leader: Car) -> Bool {
  closing = max(follower.speed - leader.speed, 0)
  spare = leader.x - follower.x - 4_500_000 - 2 * meter - follower.speed
  spare * 4 * meter >= closing * closing
}

fn can_stop(follower: Car, leader: Car) -> Bool {
  spare = leader.x - follower.x - 4_500_000 - 2 * meter
  spare >= 0 and spare * 18 * meter >= follower.speed.pow(2) - leader.speed.pow(2)
}

// Returns 1 for left, -1 for right, and 0 for neither.
fn Highway.choice(self, others: [Car], id: Int, own: Car) -> Int {
  (lanes, computer_cars) = (@lanes(), others.filter(each => not each.is_driver))
  for side in [1, -1] {
    row = own.row + side
    if not lanes.has((own.piece, row)) { continue }
    if lanes.has((own.piece + 1, own.row)) and not lanes.has((own.piece + 1, row)) { continue }

    wants = match (@holdup(others, id, own, own.row), @holdup(others, id, own, row)) {
      (some(_), none) => true
      (some(here), some(there)) => there >= here + 2 * meter
      (none, none) => side == -1
      (none, some(_)) => false
    }

    // The slide would come within 0.25 m of a driver.
    is_blocked = others.any(each => {
      each.is_driver
        and (each.x - own.x).abs() <= 4_750_000
        and 0 < side * (each.y - own.y) <= 5_550_000
    })

    if wants
        and not is_blocked
        and (nearest(others, own, row, 1) is not some(ahead) or is_safe(own, ahead))
        and (nearest(others, own, row, -1) is not some(behind) or is_safe(behind, own))
        and (nearest(computer_cars, own, row, 1) is not some(ahead) or can_stop(own, ahead))
        and (nearest(computer_cars, own, row, -1) is not some(behind) or can_stop(behind, own)) {
      return side
    }
  }

  0
}

fn expect_as_model(seed: u32) {
  var rng = random.new(seed)
  highway = Highway(edit rng)
  var world = World.new(road.parse(highway.file(edit rng)), 2)
  count = Int(world.car_of(0))
  var free_at = List.filled(count, 1)
  while world.tick < 60 * second {
    (now, before) = (world.tick, copy world.cars)
    if rng.chance(0.005) {
      lane = u16(rng.below(world.road.lanes.size))
      along = rng.below(world.road.lane(lane).length)
      (offset, speed) = (rng.between(-4 * meter, 4 * meter), rng.below(3) * rng.below(20 * meter))
      motion = Motion { lane, along, offset, speed }
      world.place(world.car_of(rng.below(2)), Report { tick: now, motion })
    }

    verdicts = world.advance()
    var cars =
      List.filled_by(before.size, id => before[id].map(motion => highway.car(motion, id >= count)))
    for id in 0..count {
      (was, motion) = (before[id] else continue, world.cars[id] else continue)
      if was.offset != 0 and motion.offset == 0 { free_at[id] = now + 1 + 5 * second }
      if was.offset != 0 { continue }

      own = replace(edit cars[id], none) else continue
      others = cars.filter_map(each => each)
      side = motion.offset.sign()

      expected = if now < free_at[id] { 0 } else { highway.choice(others, id, own) }
      expect side == expected
      cars[id] = Car { ..own, rows: own.rows + [own.row + side] }
    }

    for verdict in verdicts {
      (first, other) = verdict.contact.cars
      expect other >= count
      if first < count { free_at[first] = now + 1 + 5 * second }
    }
  }
}

test "a car starts a change just when it wants to and the gap is safe" (seed: u32) {
  set_time_limit(120s)
  expect_as_model(seed)
}

test "so it does in runs that had an exact tie, a hidden car, or a driver who was touching one" {
  expect_as_model(each(3_771_187_185, 131_072, 62_720, 2_572_726_326, 4_080_900_046, 380_882_836))
}
