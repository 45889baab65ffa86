// These tests watch lane changes from outside, and use none of the code that makes them.
import math { tau }
import random
import ./footprint { Sweep, first_touch }
import ./motion { Motion }
import ./roads { Lane, along_x, car }
import ./scenes { Change, Scene, minute, second }
import ./units { meter, millimeter }

const pass: [u8] = embed "../test/roads/pass.json"
const narrow: [u8] = embed "../test/roads/narrow.json"
const streets: [u8] = embed "../test/roads/streets.json"
const motorway: [u8] = embed "../demo/motorway.json"

fn with_offset(motion: Motion, millimeters: Int) -> Motion {
  Motion { ..motion, offset: millimeters * millimeter }
}

test "a car keeps to the right-hand lane, if nothing holds it up there" {
  var scene = Scene(pass)
  if each(false, true) { scene.drive(0, with_offset(car(2, 130), 3500)) }
  scene.run_until(minute)
  expect scene.changes.is_empty() and scene.at(0).lane == 2 and scene.at(0).along > 900 * meter
}

test "a car overtakes a parked driver, across a joint, and pulls in again" {
  var scene = Scene(pass)
  scene.drive(0, each(car(2, 130), with_offset(car(3, 130), -3500)))
  scene.run_until(12 * second)
  while scene.world.tick < minute {
    scene.tick()
    expect scene.at(0).speed >= 12 * meter
    if scene.world.tick == 30 * second { expect scene.at(0).lane == 2 and scene.at(0).offset == 0 }
  }

  [out, back] = scene.changes else panic("it changes twice")
  expect 16 * second < out.start < 17 * second
  expect out.from.lane == 0 and 380 * meter <= out.from.along < 381 * meter
  expect out.end == out.start + 175 and out.to == 3
  expect out.end == back.start - 5 * second and back.end == back.start + 175 and back.to == 2
}

test "a car stops behind a driver who is astride both lanes" {
  var scene = Scene(pass)
  scene.drive(0, each(with_offset(car(2, 130), 1750), with_offset(car(3, 130), -1750)))
  scene.run_until(minute)
  expect scene.changes.is_empty() and scene.at(0).lane == 2 and scene.at(0).speed == 0
  expect 123_300 * millimeter < scene.at(0).along < 123_700 * millimeter
}

// Car 0 stands behind the first driver. The second leaves the other lane, and comes up from behind.
fn overtaken_from(gap: Int) -> Scene {
  var scene = Scene(pass)
  for seat in 0..2 { scene.drive(seat, car(u16(2 + seat), 130)) }
  scene.run_until(minute)
  own = scene.at(0)
  expect own.lane == 2 and own.speed == 0 and (own.along - 123_600_000).abs() < 100_000
  scene.drive(1, Motion { ..car(1, 0, 20), along: (400 - gap) * meter + own.along - 4_500_000 })
  scene
}

test "a car waits for one that's too near behind, until that's 2 m clear ahead" {
  var scene = overtaken_from(120)
  scene.run_until(71 * second)
  expect scene.changes.map(each => (each.start - minute, each.to)) == [(328, 3)]
}

test "a car pulls out from a stand, ahead of one that can brake gently for it" {
  var scene = overtaken_from(125)
  scene.run_until(61 * second)
  scene.drive(1, Motion { ..scene.at(2), acceleration: -2 * meter })
  scene.run_until(90 * second)
  expect scene.changes[0].start == minute + 1 and scene.changes[0].end == minute + 176
}

test "of two cars that want one gap, the lower number gets it, and the other follows" {
  var scene = Scene(narrow)
  scene.run_until(40 * second)
  [first, other] = scene.changes else panic("each changes once")
  expect first.car == 0 and first.start == 1 and other.car == 1 and other.start > 1
  expect scene.at(0).lane == 3 and scene.at(1).lane == 3 and scene.at(0).along > scene.at(1).along
}

// Three lanes that run east for 9 km, with a limit of 20 m/s. Car 0 starts in the middle one.
const three_lanes = `{"lanes":[{"points_mm":[[0,0],[9000000,0]],"speed_limit_kmh":72,"left":1},`
  + `{"points_mm":[[0,3500],[9000000,3500]],"speed_limit_kmh":72,"left":2,"cars":1},`
  + `{"points_mm":[[0,7000],[9000000,7000]],"speed_limit_kmh":72}]}`

// Each driver has a lane, a distance ahead of car 0, and a speed in millimeters a second. Returns
// the way that car 0 moves at once, which is 1 for left.
fn first_move(others: [(Int, Int, Int)], own_lane: u16 = 1) -> Int {
  var scene = Scene(three_lanes)
  scene.put(0, car(own_lane, 1000))
  for seat, (lane, distance, speed) in others {
    step = speed * millimeter / second
    along = (1000 + distance) * meter - step
    scene.drive(seat, Motion { lane: u16(lane), along, speed: speed * millimeter })
  }

  scene.run_until(2)
  scene.at(0).offset.sign()
}

test "a car is held up by one within 150 m that's 2 m/s slower than it would like to go" {
  expect first_move([(0, 150, 18_000)], 0) == 1
  expect first_move([(0, 151, 0)], 0) == 0 and first_move([(0, 20, 18_001)], 0) == 0
}

test "a car that's held up wants a lane that's 2 m/s faster, or that wouldn't hold it up" {
  expect first_move([(0, 50, 5000), (1, 90, 7000)], 0) == 1
  expect first_move([(0, 50, 5000), (1, 90, 6999)], 0) == 0
  expect first_move([(0, 50, 18_000), (1, 90, 18_001)], 0) == 1
  expect first_move([(0, 50, 5000), (1, 151, 0)], 0) == 1
}

test "a car tries left, and then right if the left lane is no better or has no gap" {
  expect first_move([(1, 50, 0)]) == 1
  expect first_move([(1, 50, 0), each((2, 60, 0), (2, -5, 0))]) == -1
}

test "a car that isn't held up goes right, unless it would be held up there" {
  expect first_move([]) == -1 and first_move([(0, 150, 18_000)]) == 0
}

test "a car never moves into a lane that ends, from one that goes on" {
  var scene = Scene(narrow)
  scene.world.remove(1)
  scene.put(0, car(1, 1))
  scene.drive(0, car(1, 30))
  scene.run_until(minute)
  expect scene.changes.is_empty()
}

// Two lanes that run east, in pieces that end at these places, in meters. Lanes 0 and 1 are the
// first piece, and car 0 starts in lane 0. One piece may be a junction, and one may have no `left`.
fn pieces(ends: [Int], junction: Int? = none, apart: Int? = none) -> Text {
  var lanes = List<Lane>()
  for at, end in ends {
    start = if at == 0 { 0 } else { ends[at - 1] }
    for side in 0..2 {
      lanes.push(Lane {
        points_mm: along_x(start * 1000, end * 1000, side * 3500),
        next: if at + 1 < ends.size { [lanes.size + 2] } else { [] },
        junction: if at == junction { 0 } else { none },
        left: if side == 0 and at != junction and at != apart { lanes.size + 1 } else { none },
        cars: if lanes.is_empty() { 1 } else { 0 },
      })
    }
  }

  roads.file(lanes)
}

test "no change starts within 30 m of a junction, however many lanes that takes" {
  // The junction is from 200 m to 220 m. The car stands in a left-hand lane, and wants the right.
  (lane, along, starts) =
    each((1, 169, true), (1, 171, false), (7, 5, false), (9, 19, false), (9, 21, true))
  var scene = Scene(pieces([190, 200, 220, 230, 900], junction: 2))
  scene.put(0, car(u16(lane), along))
  scene.run_until(2)
  expect scene.changes.is_empty() != starts
}

test "the slide pauses while a driver is alongside in the new lane, and the car is in both lanes" {
  var scene = Scene(three_lanes)
  scene.put(0, car(1, 1000))
  scene.drive(0, car(1, 1006))
  scene.run_until(51)
  expect scene.at(0).offset == meter

  ahead = each(-4900, 0, 4900) * millimeter
  scene.drive(1, Motion { lane: 2, along: scene.at(0).along + ahead })
  scene.run_until(10 * second)
  expect scene.at(0).lane == 1 and scene.at(0).offset == 1020 * millimeter

  scene.world.remove(2)
  scene.run_until(10 * second + 125)
  expect scene.changes.map(each => (each.end, each.to)) == [(10 * second + 125, 2)]
}

test "the slide pauses during the halt after a contact, and none starts then" {
  (hit_at, offset) = each((50, -1000), (0, 0))
  var scene = Scene(three_lanes)
  scene.run_until(hit_at)
  scene.drive(0, Motion { ..scene.at(0), offset: scene.at(0).offset + meter })
  expect scene.advance().size == 1
  scene.world.remove(1)
  scene.run_until(hit_at + 1 + 5 * second)
  expect scene.at(0).offset == offset * millimeter
  scene.tick()
  expect scene.at(0).offset == (offset - 20) * millimeter
}

test "a change starts only if it can be over before lanes part" {
  // At 10 m/s, it needs 35 m to slide and 6 m to stop, ahead of its bumper.
  (along, speed, starts) = each((156, 10, true), (158, 10, false), (197, 0, true), (199, 0, false))
  var scene = Scene(pieces([200, 900], apart: 1))
  scene.put(0, car(1, along, speed))
  scene.run_until(30 * second)
  expect scene.changes.map(each => each.to) == if starts { [some(u16(0))] } else { [] }
}

test "a change ends before a fork at which the two lanes' routes part" {
  var scene = Scene(
    `{"lanes":[{"points_mm":[[0,0],[200000,0]],"left":1,"next":[4]},`
      + `{"points_mm":[[0,3500],[200000,3500]],"next":[3],"cars":1},`
      + `{"points_mm":[[200000,0],[900000,0]],"left":3},{"points_mm":[[200000,3500],[900000,3500]]},`
      + `{"points_mm":[[200000,0],[900000,-300000]]}]}`
  )
  scene.put(0, car(1, 180, 10))
  scene.run_until(10 * second)
  expect scene.changes.map(each => (each.from.lane, each.to)) == [(3, 2)]
}

// Has the driver keep alongside car 0, a little way back, in lane 0.
fn Scene.keep_alongside(edit self, until: Int) {
  while @world.tick < until {
    @drive(0, Motion { lane: 0, along: @at(0).along - 4 * meter, speed: @at(0).speed })
    @tick()
  }
}

test "a car whose slide is paused stops short of a joint that it can't cross, and then finishes" {
  var scene = Scene(each(pieces([200, 900], apart: 1), pieces([200, 220, 900], junction: 1)))
  scene.put(0, car(1, 140, 12))
  scene.run_until(each(2, 40, 80))
  scene.keep_alongside(30 * second)
  expect scene.at(0).lane == 1 and scene.at(0).offset < 0 and scene.at(0).speed == 0
  expect 195 * meter < scene.at(0).along < 197_750 * millimeter

  scene.world.remove(1)
  scene.run_until(minute)
  expect scene.changes.map(each => each.to) == [0] and scene.at(0).lane >= 2
}

test "a car whose slide is paused at a junction doesn't hold up the cross traffic" {
  var scene = Scene(
    `{"lanes":[{"points_mm":[[0,0],[200000,0]],"left":1,"next":[2]},`
      + `{"points_mm":[[0,3500],[200000,3500]],"cars":1,"next":[3]},`
      + `{"points_mm":[[200000,0],[220000,0]],"junction":0,"next":[4]},`
      + `{"points_mm":[[200000,3500],[220000,0]],"junction":0,"next":[4]},`
      + `{"points_mm":[[220000,0],[900000,0]]},`
      + `{"points_mm":[[210000,-900000],[210000,-10000]],"cars":1,"next":[6]},`
      + `{"points_mm":[[210000,-10000],[210000,10000]],"junction":0,"next":[7]},`
      + `{"points_mm":[[210000,10000],[210000,900000]]}]}`
  )
  scene.run_until(10)
  scene.keep_alongside(minute)
  expect scene.at(0).offset < 0 and scene.at(1).lane == 7
}

test "in a town with two lanes each way, cars change lanes, and keep moving for half an hour" {
  set_time_limit(300s)
  var town = Scene(streets)
  town.expect_flow(30 * minute, 3 * minute)
  expect town.changes.size > 100
  for Change { from, .. } in town.changes {
    expect 30 * meter < from.along < town.world.road.lane(from.lane).length - 30 * meter
  }
}

// Two lanes that are 5 m apart, so a driver can be between them and in neither.
const far_apart = `{"lanes":[{"points_mm":[[0,0],[9000000,0]],"left":1},`
  + `{"points_mm":[[0,5000],[9000000,5000]],"cars":1}]}`

test "a car doesn't change lanes into a driver who is between the two, wherever that is" {
  var scene = Scene(far_apart)
  scene.put(0, car(1, 1000, 13))
  scene.drive(0, with_offset(car(0, 1000 + each(0..=16) * 5), 2500))
  scene.run_until(minute)
  expect scene.changes.map(each => each.to) == [0] and scene.at(0).along > 1500 * meter
}

test "a car that's changing lanes follows a driver who is between the two" {
  var scene = Scene(far_apart)
  scene.put(0, car(1, 1000, 13))
  scene.run_until(second)
  scene.drive(0, with_offset(car(0, 1035), 2500))
  scene.run_until(minute)
  expect scene.changes.map(each => each.to) == [0]
}

test "a car doesn't slide toward a driver who is beside it, and not yet in the other lane" {
  (from, offset) = each((0, -1900), (0, -2200), (10, -2500), (10, -2200))
  var scene = Scene(far_apart)
  scene.run_until(from)
  while scene.world.tick < 20 * second {
    scene.drive(0, with_offset(scene.at(0), offset))
    scene.tick()
  }

  expect scene.at(0).lane == 1
}

// A loop with this many straight sides, and two or three lanes abreast. It has joints at some
// corners.
fn polygon(edit rng: random.Rng, sides: Int, limits: [Int] = [30, 50, 100, 200]) -> Text {
  rows = rng.between(2, 3)
  corner = tau / F64(sides)
  radius = F64(rng.between(max(40_000, 1500 * sides), 120_000))

  // Lanes any closer are refused, as two cars would touch at a sharp corner.
  closest = 1810.0 + 2250.0 * corner.sin()
  spacing = F64(rng.between(2600, 4990))
  step = min(max(spacing, min(closest, 3500.0) / (corner / 2.0).cos()), 4990.0)
  turn = if rng.chance(0.5) { 1.0 } else { -1.0 }
  var joints: List<Int> = [0]
  for at in 1..=sides {
    if at == sides or rng.chance(0.3) { joints.push(at) }
  }

  limit = limits[rng.below(limits.size)]
  var lanes = List<Lane>()
  for piece in 1..joints.size {
    for row in 0..rows {
      reach = radius - turn * step * F64(row)
      points_mm = List.filled_by(joints[piece] - joints[piece - 1] + 1, at => {
        angle = turn * corner * F64((joints[piece - 1] + at) % sides)
        roads.rounded(reach * angle.cos(), reach * angle.sin())
      })

      room = (reach * corner * F64(points_mm.size - 1) / 25_000.0).to_int_clamped(0, 12)
      lanes.push(Lane {
        points_mm,
        next: [piece % (joints.size - 1) * rows + row],
        cars: rng.between(0, room),
        speed_limit_kmh: limit - rng.below(2) * rng.below(25),
        left: if row + 1 < rows { lanes.size + 1 } else { none },
      })
    }
  }

  roads.file(lanes)
}

// Parks a driver somewhere new. The cars may hit it, but that just stops them dead.
fn Scene.park_anywhere(edit self, edit rng: random.Rng) {
  lane = u16(rng.below(@world.road.lanes.size))
  length = @world.road.lane(lane).length
  along = if rng.chance(0.5) { rng.below(length) } else { rng.below(min(length, 25 * meter)) }
  @drive(rng.below(2), Motion { lane, along })
}

// Drivers get in the way until this tick, and then leave. Computer cars mustn't hit each other.
fn Scene.disturb(edit self, edit rng: random.Rng, until: Int) {
  while @world.tick < until {
    if rng.chance(0.002) { @park_anywhere(edit rng) }
    @rough_tick()
  }

  for seat in 0..2 { @leave(seat) }
}

fn expect_no_harm(seed: u32, sides: Int) {
  var rng = random.new(seed)
  var scene = Scene(polygon(edit rng, sides))
  scene.disturb(edit rng, 2 * minute)
  scene.run_until(3 * minute)
  for id in 0..scene.count() { expect scene.at(id).speed > 0 }
  expect scene.changes.all(each => each.end is not none or each.start > 3 * minute - 6 * second)
}

test "on a loop, cars never hit each other or lock up, wherever drivers stop them" (seed: u32) {
  set_time_limit(120s)
  expect_no_harm(seed, 40)
}

test "on a loop with sharp corners, cars never hit each other or lock up" (seed: u32) {
  set_time_limit(120s)
  expect_no_harm(seed, [4, 4, 5, 6, 8, 12][seed % 6])
}

test "in a busy two-lane town, cars never hit each other, and keep moving once drivers have left" {
  set_time_limit(300s)
  var town = Scene(streets.replace(`"cars": 2`, `"cars": 5`)), rng = random.new(1)
  town.disturb(edit rng, 3 * minute)
  town.expect_flow(8 * minute, 3 * minute)
}

test "on a loop with a driver parked in one lane, no car is left standing" (seed: u32) {
  set_time_limit(120s)
  var rng = random.new(seed)

  // A car that would like to go at under 2 m/s is never held up, and so never waits.
  var scene = Scene(polygon(edit rng, 40, [50, 100, 200]))
  scene.run_until(second)

  // It parks where car 0 was, which is then taken off the road.
  if scene.count() == 0 { return }
  scene.drive(0, Motion { ..scene.at(0), speed: 0, acceleration: 0, offset: 0 })
  scene.world.remove(0)
  while scene.world.tick < 4 * minute {
    scene.rough_tick()
    for id in 1..scene.count() { expect scene.records[id].stood <= minute }
  }
}

test "loops that once had a crash have none" {
  (seed, sides) = each((2, 5), (1_528_989_279, 6), (3_059_133_220, 40))
  expect_no_harm(u32(seed), sides)
}

// Two lanes that turn left through a right angle, 200 m along lane 0. Each has one car.
const right_angle = `{"lanes":[{"points_mm":[[0,0],[200000,0],[200000,900000]],"cars":1,"left":1},`
  + `{"points_mm":[[0,3500],[196500,3500],[196500,900000]],"cars":1}]}`

test "a car that changes lanes at a sharp corner doesn't swing into the car behind it" {
  var scene = Scene(right_angle)
  along = each(186..=220) * meter
  scene.drive(0, Motion { lane: 0, along: along + 6400 * millimeter })
  scene.put(0, Motion { lane: 0, along })
  scene.put(1, Motion { lane: 0, along: along - 6400 * millimeter })
  scene.run_until(30 * second)
  is_at_corner = (along - 200 * meter).abs() <= 7 * meter
  expect is_at_corner or scene.changes.any(each => each.car == 0 and each.to == 1)
}

test "a car doesn't swing into the car ahead, just past a corner at which the lanes part" {
  var scene = Scene(
    `{"lanes":[{"points_mm":[[0,0],[200000,0]],"cars":2,"left":1,"next":[2]},`
      + `{"points_mm":[[0,3500],[196500,3500]],"next":[3]},`
      + `{"points_mm":[[200000,0],[200000,900000]]},{"points_mm":[[196500,3500],[196500,900000]]}]}`
  )
  scene.drive(0, car(2, 10))
  scene.put(1, car(2, 4))
  scene.put(0, Motion { lane: 0, along: 197_700 * millimeter })
  scene.run_until(10 * second)
}

// Two lanes with the highest limit, and a car in each.
const fast_lanes =
  `{"lanes":[{"points_mm":[[0,0],[9000000,0]],"speed_limit_kmh":200,"cars":1,"left":1},`
    + `{"points_mm":[[0,3500],[9000000,3500]],"speed_limit_kmh":200,"cars":1}]}`

test "a car that follows a driver stops for one that the driver swerves around" {
  var scene = Scene(fast_lanes)
  scene.put(0, car(0, 1000, 55))
  scene.drive(0, car(0, 1080, 55))
  scene.drive(1, with_offset(car(0, 1406), 1750))
  scene.put(1, car(0, 1400))
  while scene.at(2).along < 1390 * meter { scene.tick() }
  scene.drive(0, with_offset(scene.at(2), -3000))
  scene.run_until(30 * second)
}

test "a car doesn't pull in behind a driver, if it couldn't stop for the car beyond" {
  var scene = Scene(fast_lanes)
  scene.put(1, car(1, 1000, 50))
  scene.drive(0, car(0, 1060, 55))
  scene.put(0, car(0, 1130))
  scene.run_until(2)
  expect scene.changes.is_empty()
}

test "a car doesn't pull in ahead of a driver, if the car beyond couldn't stop for it" {
  var scene = Scene(fast_lanes)
  scene.put(1, car(1, 1000))
  scene.drive(0, car(0, 980))
  scene.put(0, car(0, 900, 50))
  scene.run_until(2)
  expect scene.changes.is_empty()
}

test "on the demo's motorway, every car overtakes a slow driver and pulls in again" {
  var scene = Scene(motorway)
  scene.drive(0, car(0, 0, 5))
  scene.run_until(2 * minute)
  for id in 0..scene.count() {
    expect scene.changes.filter(each => each.car == id).first_items(2).map(each => each.to)
      == [1, 0]
  }
}

test "on a loop, a car that has room to stop never drives into a standing driver" (seed: u32) {
  set_time_limit(120s)
  var rng = random.new(seed)
  scenes.expect_drivers_are_spared(polygon(edit rng, [4, 5, 6, 8, 12, 40][seed % 6]), seed)
}

// Two lanes that turn left by 45°, 600 m along lane 0. Car 0 starts in that one.
const bend = `{"lanes":[{"points_mm":[[0,0],[600000,0],[4600000,4000000]],"cars":1,"left":1},`
  + `{"points_mm":[[0,3500],[598550,3500],[4597525,4002475]]}]}`

test "a car overtakes a driver who has pulled over at a bend, and pulls in again" {
  var scene = Scene(bend)
  scene.put(0, car(0, 300, 13))
  scene.drive(0, with_offset(car(0, 600), -3000))
  while scene.world.tick < minute {
    scene.tick()
    expect scene.at(0).speed > 10 * meter
  }

  [out, back] = scene.changes else panic("it changes twice")
  expect out.to == 1 and 450 * meter < out.from.along < 455 * meter
  expect back.to == 0 and back.from.along > 598 * meter
}

test "a car that has stopped for a driver at a bend overtakes once the other lane is free" {
  var scene = Scene(bend)
  scene.put(0, car(0, 300, 13))
  scene.drive(0, with_offset(car(0, 600), -3000))
  scene.drive(1, car(1, 600))
  scene.run_until(minute)
  expect scene.changes.is_empty() and scene.at(0).speed == 0

  scene.world.remove(2)
  scene.run_until(2 * minute)
  expect scene.changes.map(each => each.to) == [1, 0] and scene.at(0).along > 1000 * meter
}

test "a car that's changing lanes at a corner misses a driver who is clear of both" {
  var scene = Scene(right_angle)
  scene.put(1, car(1, 800))
  scene.put(0, car(0, 165, 13))
  scene.drive(0, car(0, 300))
  scene.drive(1, with_offset(Motion { lane: 0, along: 204_700 * millimeter }, -2900))
  scene.run_until(30 * second)
  expect scene.at(0).along > 300 * meter
}

// Two lanes with one corner, 300 m along lane 0, which may be at a joint.
fn one_corner(edit rng: random.Rng) -> Text {
  angle = F64(rng.between(-90, 90)).to_radians()
  closest = max(950.0 + 900.0 * angle.cos() + 2250.0 * angle.sin().abs(), 2510.0)
  spacing = closest + rng.float() * (4990.0 * (angle / 2.0).cos() - closest)
  var lanes = List<Lane>(), onward = List<Lane>()
  has_joint = rng.chance(0.5)
  for row, y in [0.0, spacing] {
    [start, corner, end] = [
      (0.0, y),
      (3e5 - y * (angle / 2.0).tan(), y),
      (3e5 + 9e6 * angle.cos() - y * angle.sin(), 9e6 * angle.sin() + y * angle.cos()),
    ].map(point => roads.rounded(point.0, point.1)) else panic("it has three")
    (left, onward_left, cars) = if row == 0 { (some(1), some(3), 0) } else { (none, none, 1) }
    if has_joint {
      lanes.push(Lane { points_mm: [start, corner], next: [row + 2], left, cars })
      onward.push(Lane { points_mm: [corner, end], left: onward_left })
    } else {
      lanes.push(Lane { points_mm: [start, corner, end], left, cars })
    }
  }

  limit = [20, 50, 130][rng.below(3)]
  roads.file((lanes + onward).map(lane => Lane { ..lane, speed_limit_kmh: limit }))
}

fn in_row(scene: Scene, row: Int, along_mm: Int) -> Motion {
  over = along_mm - scene.world.road.lane(u16(row)).length / millimeter
  if over > 0 { scenes.parked(row + 2, over) } else { scenes.parked(row, along_mm) }
}

// The car is about to keep right, or else to overtake the second driver.
fn expect_spared_at_corner(seed: u32) {
  var rng = random.new(seed)
  var scene = Scene(one_corner(edit rng))
  (row, speed) = (rng.below(2), rng.below(3) * rng.below(15))
  start = in_row(scene, row, 305_000 - rng.below(15_000 + 4000 * speed))
  scene.put(0, Motion { ..start, speed: speed * meter })
  if row == 0 { scene.drive(1, in_row(scene, 0, 320_000 + 2000 * speed)) }

  driver = grazed_place(scene, edit rng) else return
  scene.drive(0, driver)
  scene.run_until(25 * second)

  for seat in 0..2 { scene.leave(seat) }
  scene.run_until(26 * second)
  expect scene.at(0).speed > 0
}

// A place near the corner that the car would only just touch, if no driver stood there.
fn grazed_place(scene: Scene, edit rng: random.Rng) -> Motion? {
  network = scene.world.road
  var trial = copy scene, path = List<Sweep>()
  while trial.world.tick < 6 * second {
    before = trial.at(0).pose(network)
    trial.tick()
    path.push(Sweep.between(before, trial.at(0).pose(network)))
  }

  for _ in 0..100 {
    place = in_row(scene, rng.below(2), rng.between(290_000, 310_000))
    driver = with_offset(place, rng.between(-8000, 8000))
    still = Sweep.still(driver.pose(network))
    ticks = path.count(step => first_touch(step, still) is not none)
    if 1 <= ticks <= 5 and scene.all_could_stop(driver) { return driver }
  }

  none
}

test "a car that's changing lanes at any corner never drives into a standing driver" (seed: u32) {
  set_time_limit(120s)
  for at in 0..10 { expect_spared_at_corner(seed +% u32(at)) }
}

test "a car that comes to rest just over a corner, or ends its slide there, misses a driver" {
  expect_spared_at_corner(each(87, 1339))
}
