// These tests watch the computer cars from outside, and use none of the code that drives them.
import random
import ./crossings { crossroads, grid, one_way_crossing, wide_crossing }
import ./roads { Lane, along_x }
import ./scenes { Scene, Trip, minute, overhang, second }
import ./units { in_meters, meter }

const tight: [u8] = embed "../test/roads/tight.json"
const crowded: [u8] = embed "../test/roads/crowded.json"
const fork: [u8] = embed "../test/roads/fork.json"
const demo_town: [u8] = embed "../demo/town.json"
const roomy: [u8] = embed "../test/roads/roomy.json"

// From the car's center to the end of its lane.
fn Scene.to_line(self, car: Int) -> Int { @world.road.lane(@at(car).lane).length - @at(car).along }

// Whether it's so near the end of its lane that no other car could be ahead of it there.
fn Scene.is_first_in_line(self, car: Int) -> Bool { @to_line(car) <= 6750 * meter / 1000 }

test "in a roomy town, no car that's first in line is passed over for a minute" {
  set_time_limit(120s)
  var town = Scene(roomy), has_left = false
  expect town.at(70).lane == 23
  while town.world.tick < 10 * minute {
    town.tick()
    has_left = has_left or town.at(70).lane != 23
    expect has_left or town.world.tick < minute
    for car, record in town.records {
      expect record.stood <= minute or not town.is_first_in_line(car)
    }
  }
}

// From the car's front bumper, less what it needs to stop at 9 m/s², in meters.
fn Scene.stopping_margin(self, car: Int) -> F64 {
  in_meters(@to_line(car)) - 2.25 - in_meters(@at(car).speed).powi(2) / 18.0
}

test "cars go through a junction in the order in which they stopped, and all get through" (
  seed: u32,
) {
  var junction = Scene(crossroads(seed))
  count = junction.count()
  var stopped_at = List.filled<Int?>(count, none), could_stop_at = List.filled(count, 0)
  var waiting = List.filled_by(count, car => car)
  while not waiting.is_empty() {
    junction.tick()
    now = junction.world.tick
    expect now < minute + count * 15 * second
    for car in waiting {
      if junction.stopping_margin(car) > 0.05 { could_stop_at[car] = now }
      if junction.records[car].stood > 0 and junction.is_first_in_line(car) {
        stopped_at[car] = stopped_at[car] else now
      }
    }

    // A car enters when its front bumper crosses the line.
    entering = waiting.filter(car => junction.to_line(car) < 2250 * meter / 1000)
    waiting.retain(car => not entering.has(car))
    for car in entering {
      for other in waiting {
        since = stopped_at[other] else continue
        expect (stopped_at[car] else now, car) < (since, other) or could_stop_at[car] < since
      }
    }
  }
}

test "a car doesn't cross while another's tail is still creeping out of the junction" {
  var junction = Scene(one_way_crossing(2500, 1, [50, 50, 50, 50, 1, 50]))
  junction.run_until(minute)
  expect junction.at(0).lane == 4 and junction.at(1).lane == 5
}

// A driver touches the car for one tick, which stops it dead for five seconds.
fn Scene.bump(edit self, car: Int) {
  @drive(0, Motion { ..@at(car), offset: meter })
  @rough_tick()
  @leave(0)
}

test "computer cars don't hit each other at a junction, wherever one is stopped dead" (
  seed: u32,
  is_small: Bool,
) {
  var rng = random.new(seed)
  limits = List.filled_by(6, _ => [3, 10, 50, 200][rng.below(4)])
  var junction = Scene(
    if is_small { one_way_crossing(rng.between(2500, 4000), 4, limits) } else { crossroads(seed) }
  )
  while junction.world.tick < 3 * minute {
    junction.tick()
    for car in 0..junction.count() {
      // This is where a car is in two lanes at once.
      is_at_joint = junction.at(car).along < meter or junction.to_line(car) < 3 * meter
      if is_at_joint and junction.records[car].stood == 0 and rng.chance(0.02) {
        junction.bump(car)
      }
    }
  }
}

test "in a tight town, no car stands for over two minutes in half an hour" {
  set_time_limit(120s)
  var town = Scene(tight)
  town.expect_flow(30 * minute, 2 * minute)
}

test "in a crowded town, no car stands for over three minutes in half an hour" {
  set_time_limit(300s)
  var town = Scene(crowded)
  town.expect_flow(30 * minute, 3 * minute)
}

test "the demo town's mean speed is at least 11.5 m/s" {
  var town = Scene(demo_town), total = 0
  while town.world.tick < 5 * minute {
    town.tick()
    for car in 0..16 { total += town.at(car).speed }
  }

  expect in_meters(total / (16 * 5 * minute)) >= 11.5
}

test "with room beyond the junction, cars take their usual turns without stopping" {
  var junction = Scene(fork)
  expect junction.trips(70 * second) == [Trip { lanes: [0, 1, 3] }, Trip { lanes: [5, 6, 7] }]
}

test "with no room for its usual turn, a car waits short of the junction, and then takes another" {
  var junction = Scene(fork)
  junction.drive(0, roads.car(3, 3))
  trips = junction.trips(70 * second)
  expect trips.map(each => each.lanes) == [[0, 2, 4], [5, 6, 7]]
  expect 10 * second <= trips[0].longest_stand < 11 * second
}

test "with no room for any turn, a car lets the cross traffic by, and goes when there's room" {
  var junction = Scene(fork)
  junction.drive(0, roads.car(3, 3))
  junction.drive(1, roads.car(4, 3))
  expect junction.trips(70 * second).map(each => each.lanes) == [[0], [5, 6, 7]]

  junction.leave(1)
  expect junction.trips(90 * second)[0].lanes == [0, 2, 4]
}

// Whether any part of it is in a junction, on a road where all other lanes lead out of one.
fn Scene.blocks_junction(self, car: Int) -> Bool {
  @is_in_junction(car) or min(@at(car).along, @to_line(car)) < 2250 * meter / 1000
}

test "in a town of any shape, no car stands in a junction, and every car keeps getting through" (
  seed: u32,
) {
  set_time_limit(120s)
  var town = Scene(grid(seed))
  while town.world.tick < 6 * minute {
    town.tick()
    for car, record in town.records {
      expect record.stood <= if town.blocks_junction(car) { 2 * second } else { 3 * minute }
    }
  }
}

type Centimeters = Int where 0 <= it <= 4000

test "cars fill the lane behind a parked driver, and leave the junction clear" (
  parked_at: Centimeters,
  is_fast: Bool,
) {
  var junction = Scene(one_way_crossing(10_000, 6, List.filled(6, if is_fast { 200 } else { 30 })))
  along = parked_at * meter / 100
  junction.drive(0, Motion { lane: 4, along })
  junction.run_until(2 * minute)
  for car in 0..6 { expect not junction.blocks_junction(car) }
  for car in 6..12 {
    expect junction.at(car).lane == if along < overhang { 1 } else { 5 }
  }

  // There isn't room for one more, with 2 m between the bumpers.
  entered = List.filled_by(6, car => junction.at(car)).filter(each => each.lane == 4)
  expect (entered.map(each => each.along).min() else along) < 8750 * meter / 1000
}

// Lane 0 has one car, and three ways through a junction: to lanes 1, 2 and 3.
const three_ways = `{"lanes":[{"points_mm":[[-210000,0],[-10000,0]],"cars":1,"next":[4,5,6]},`
  + `{"points_mm":[[10000,0],[900000,0]]},{"points_mm":[[0,10000],[0,900000]]},`
  + `{"points_mm":[[0,-10000],[0,-900000]]},`
  + `{"points_mm":[[-10000,0],[10000,0]],"next":[1],"junction":0},`
  + `{"points_mm":[[-10000,0],[0,10000]],"next":[2],"junction":0},`
  + `{"points_mm":[[-10000,0],[0,-10000]],"next":[3],"junction":0}]}`

test "a car takes the first turn that has room, unless its usual one gets room in time" {
  var open = Scene(three_ways)
  usual = open.trips(minute)[0].lanes[2]
  others = [u16(1), 2, 3].filter(each => each != usual)

  // It stops after about 20 s.
  (blocked, freed_at, taken) = each((1, 60, others[0]), (2, 60, others[1]), (1, 27, usual))
  var junction = Scene(three_ways)
  for seat in 0..blocked { junction.drive(seat, roads.car([usual, others[0]][seat], 3)) }
  junction.run_until(freed_at * second)
  junction.leave(0)
  junction.run_until(70 * second)
  expect junction.at(0).lane == taken
}

test "of two cars that stop on the same tick, the lower number goes first" {
  // They start at rest, 6 m from the junction, and drivers hold them there.
  var junction = Scene(one_way_crossing(10_000, 1, List.filled(6, 50), spacing: 12_000))
  junction.drive(0, roads.car(2, 10))
  junction.drive(1, roads.car(3, 16))
  junction.run_until(5 * second)
  for seat in 0..2 { junction.leave(seat) }
  expect junction.trips(9 * second).map(each => each.lanes) == [[0, 2], [1]]
}

test "a car doesn't follow a driver who is crawling just beyond the junction, or stands in it" {
  motion = each(Motion { lane: 4, along: 0, speed: meter / 5 }, roads.car(2, 15))
  var junction = Scene(one_way_crossing(10_000, 1, List.filled(6, 50)))
  junction.drive(0, motion)
  expect junction.trips(30 * second)[0].lanes == [0]
}

test "a driver who is on the way into the lane beyond takes up room there" {
  (parked_at, lane_reached) = each((13, 0), (17, 4))
  var junction = Scene(one_way_crossing(10_000, 1, List.filled(6, 50)))
  junction.world.remove(1)
  junction.drive(0, roads.car(4, parked_at))

  // This one brakes to a stop 6.5 m along lane 4.
  junction.drive(1, Motion {
    lane: 2,
    along: 1_500_000,
    speed: 5 * meter,
    acceleration: -meter / 2,
  })

  junction.run_until(minute)
  expect junction.at(0).lane == u16(lane_reached)
}

test "a short lane isn't empty while a car's tail is in it" {
  (parked_at, lane_reached) = each((1, 0), (3, 2))
  next = List.filled(each(1, 2), 3)  // The second is a fork.
  var junction = Scene(roads.file([
    Lane { points_mm: along_x(-50_000, -10_000), cars: 1, next: [1] },
    Lane { points_mm: along_x(-10_000, 10_000), junction: 0, next: [2] },
    Lane { points_mm: along_x(10_000, 15_000), next },
    Lane { points_mm: along_x(15_000, 900_000) },
  ]))
  junction.drive(0, roads.car(3, parked_at))
  junction.run_until(minute)
  expect junction.at(0).lane == u16(lane_reached) and not junction.blocks_junction(0)
}

test "cars from both ends get through junctions that touch, however long they are" {
  half = each(10_000, 400_000)
  (near, far) = (half + 100_000, half + 900_000)
  var bridge = Scene(roads.file([
    Lane { points_mm: along_x(-near, -half), cars: 2, next: [1] },
    Lane { points_mm: along_x(-half, 0), junction: 0, next: [2] },
    Lane { points_mm: along_x(0, half), junction: 1, next: [3] },
    Lane { points_mm: along_x(half, far) },
    Lane { points_mm: along_x(near, half, 3500), cars: 2, next: [5] },
    Lane { points_mm: along_x(half, 0, 3500), junction: 1, next: [6] },
    Lane { points_mm: along_x(0, -half, 3500), junction: 0, next: [7] },
    Lane { points_mm: along_x(-half, -far, 3500) },
  ]))
  bridge.run_until(5 * minute)
  expect List.filled_by(4, car => bridge.at(car).lane) == [3, 3, 7, 7]
}

test "a car stops short of a junction that has no way out, but drives into any other dead end" {
  (number, lane_reached, along) = each((some(0), 0, 95), (none, 1, 15))
  var junction = Scene(roads.file([
    Lane { points_mm: along_x(0, 100_000), cars: 1, next: [1] },
    Lane { points_mm: along_x(100_000, 120_000), junction: number },
  ]))
  junction.run_until(minute)
  expect junction.at(0).lane == u16(lane_reached) and junction.at(0).speed == 0
  expect along * meter < junction.at(0).along < (along + 1) * meter
}

test "whatever drivers do in a town, computer cars don't collide, and move on once they've left" (
  seed: u32,
) {
  set_time_limit(120s)
  var town = Scene(grid(seed)), rng = random.new(seed)
  while town.world.tick < 2 * minute {
    if rng.chance(0.005) {
      id = u16(rng.below(town.world.road.lanes.size))
      along = rng.below(town.world.road.lane(id).length)
      speed = [0, 0, 1, 10][rng.below(4)] * meter
      town.drive(rng.below(2), Motion { lane: id, along, speed })
    }

    town.rough_tick()
  }

  for seat in 0..2 { town.leave(seat) }
  town.expect_flow(6 * minute, 3 * minute)
}

test "a driver takes up room beyond a junction in the lanes that it's in, whichever was reported" {
  (reported, offset_mm, lane_reached) = each((3, -3500, 0), (3, -1750, 0), (2, 3500, 2), (3, 0, 2))
  var junction = Scene(wide_crossing())
  junction.drive(0, Motion { ..roads.car(u16(reported), 3), offset: offset_mm * meter / 1000 })
  junction.run_until(30 * second)
  expect junction.at(0).lane == u16(lane_reached) and not junction.blocks_junction(0)
}

test "at any junction, a car that has room to stop never drives into a standing driver" (
  seed: u32,
) {
  set_time_limit(120s)
  scenes.expect_drivers_are_spared(if seed % 2 == 0 { crossroads(seed) } else { grid(seed) }, seed)
}

type Beyond = Int where 1000 <= it <= 40_000

test "cars leave the junction clear, if a driver has strayed across the lane beyond" (
  beyond_mm: Beyond,
) {
  var junction = Scene(one_way_crossing(10_000, 6, List.filled(6, 50)))
  junction.drive(0, scenes.parked(3, 10_000, -10_000 - beyond_mm))
  junction.run_until(2 * minute)
  for car in 0..6 { expect not junction.blocks_junction(car) }
  for car in 6..12 { expect junction.at(car).lane == 5 }

  // The first car needs 6.5 m, up to the driver's side.
  if beyond_mm < 7400 { expect junction.at(5).lane == 0 }
  if beyond_mm > 7450 { expect junction.at(5).lane == 4 }
}

test "a car takes another turn, if a driver has strayed into the way of its usual one" {
  var junction = Scene(fork)
  junction.drive(0, scenes.parked(6, 10_000, -6000))
  expect junction.trips(70 * second).map(each => each.lanes) == [[0, 2, 4], [5, 6, 7]]
}
