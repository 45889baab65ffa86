// These tests watch computer cars give way to drivers at junctions.
import random
import ./crossings { crossroads, one_way_crossing, wide_crossing }
import ./motion { Motion }
import ./roads { Lane, along_x, along_y }
import ./scenes { Scene, minute, overhang, parked, second }
import ./units { meter }

const ramp: [u8] = embed "../test/roads/ramp.json"
const slip: [u8] = embed "../test/roads/slip.json"
const tail: [u8] = embed "../test/roads/tail.json"
const tight: [u8] = embed "../test/roads/tight.json"
const town: [u8] = embed "../demo/town.json"

test "a computer car gives way to a driver who is nearer to the junction, and to no other" {
  (driver_along, lane_reached) = each((17, 0), (14, 4))
  var junction = Scene(one_way_crossing(10_000, 1, List.filled(6, 50)))
  junction.world.remove(1)
  junction.drive(0, roads.car(1, driver_along))
  junction.run_until(minute)
  expect junction.at(0).lane == u16(lane_reached)
}

test "a computer car gives way to a driver who reported the next lane" {
  var junction = Scene(wide_crossing())
  junction.drive(0, Motion { ..roads.car(0, 17), offset: 3500 * meter / 1000 })
  junction.run_until(30 * second)
  expect junction.at(1).lane == 6
}

test "computer cars wait while a driver is in the junction" {
  var scene = Scene(town)
  scene.drive(0, roads.car(2, 10))
  scene.run_until(minute)
  expect scene.world.cars.all(each => each?.lane != 4 and each?.lane != 5)
  expect scene.world.cars.any(each => each?.lane == 1 and each?.speed == 0)
}

test "no car enters a junction while any part of a standing driver is in it" (seed: u32) {
  var junction = Scene(crossroads(seed)), rng = random.new(seed)

  // The driver is in a lane that leads out, or else a car's length or more into the junction.
  lane = u16(if rng.chance(0.7) { rng.between(4, 7) } else { rng.between(8, 19) })
  length = junction.world.road.lane(lane).length
  along = if lane < 8 { rng.below(overhang) } else { rng.between(2 * overhang, length) }
  junction.drive(0, Motion { lane, along })
  expect junction.trips(minute).all(trip => trip.lanes.size == 1)
}

test "a car waits for a driver whose tail is in the junction, and goes once the driver has gone" {
  var scene = Scene(tail)
  scene.drive(0, parked(1, each(300, 2249)))
  scene.run_until(29 * second)
  expect scene.at(0).lane == 2 and scene.at(0).speed == 0

  scene.run_until(30 * second)
  scene.world.remove(1)
  scene.run_until(50 * second)
  expect scene.at(0).lane == 4
}

test "in a tight town, nobody hits a driver who is parked just beyond a junction" {
  var scene = Scene(tight)
  scene.run_until(each(0, second))
  scene.drive(0, parked(1, 100))
  scene.run_until(minute)
}

test "where junctions touch, a driver is in the first until the tail is out" {
  (along_mm, lane_reached) = each((0, 3), (2249, 3), (2250, 5))
  var junction = Scene(roads.file([
    Lane { points_mm: along_x(-2500, 2500), junction: 0, next: [1] },
    Lane { points_mm: along_x(2500, 20_000), junction: 1, next: [2] },
    Lane { points_mm: along_x(20_000, 900_000) },
    Lane { points_mm: along_y(-200_000, -2500), cars: 1, next: [4] },
    Lane { points_mm: along_y(-2500, 2500), junction: 0, next: [5] },
    Lane { points_mm: along_y(2500, 900_000) },
  ]))
  junction.drive(0, Motion { lane: 1, along: along_mm * meter / 1000 })
  junction.run_until(minute)
  expect junction.at(0).lane == u16(lane_reached)
}

test "a car that follows a driver through a junction doesn't brake for the driver's tail" {
  var junction = Scene(roads.file([
    Lane { points_mm: along_x(-200_000, -10_000), cars: 1, next: [1] },
    Lane { points_mm: along_x(-10_000, 10_000), junction: 0, next: [2] },
    Lane { points_mm: along_x(10_000, 9_000_000) },
    Lane { points_mm: [(0, -10_000), (10_000, 0)], junction: 0, next: [2] },
  ]))
  junction.drive(0, roads.car(0, 110, 14))
  while junction.at(0).lane != 2 {
    junction.tick()
    expect junction.at(0).acceleration >= 0
  }
}

// The traffic has to move just as it would without the driver, who turns up on this tick.
fn expect_ignored(file: [u8], driver: Motion, from_tick: Int = 0) {
  var alone = Scene(file), scene = Scene(file)
  scene.run_until(from_tick)
  scene.drive(0, driver)
  scene.run_until(50 * second)
  alone.run_until(50 * second)
  expect scene.digest == alone.digest
}

test "a car crosses behind a driver whose tail is out of the junction" {
  expect_ignored(tail, parked(1, each(2250, 3000)))
}

test "a car clears a junction, if the driver who stands in it isn't in its way" {
  expect_ignored(ramp, parked(3, 2000), from_tick: 400)
}

// The driver starts this far along the first of the lanes on tick 0, and reports on every tick.
fn Scene.drive_through(edit self, lanes: [u16], start: Int, speed: Int, until: Int) {
  while @world.tick < until {
    var along = start + speed * @world.tick / second, at = 0
    while along > @world.road.lane(lanes[at]).length {
      along -= @world.road.lane(lanes[at]).length
      at += 1
    }

    @drive(0, Motion { lane: lanes[at], along, speed })
    @tick()
  }
}

test "a car gives way to a driver who could take a slip road, and then goes on" {
  var scene = Scene(slip), reordered = Scene(slip.replace("[1, 2]", "[2, 1]"))
  lanes: List<u16> = if each(true, false) { [0, 2, 3] } else { [0, 1] }
  scene.drive_through(lanes, 36 * meter, 13 * meter, 19 * second)
  reordered.drive_through(lanes, 36 * meter, 13 * meter, 19 * second)
  expect scene.digest == reordered.digest and scene.at(0).acceleration < 0

  scene.drive_through(lanes, 36 * meter, 13 * meter, 33 * second)
  expect scene.at(0).lane == 6
}

// Lanes 0 to 4 run east, and lane 5 takes them through a junction, which car 0 crosses. Each has a
// side road too, and lane 1 may be an earlier junction.
fn side_roads(seed: u32, may_be_first: Bool) -> Text {
  var rng = random.new(seed), lanes = List<Lane>(), sides = List<Lane>(), to = -10_000
  for id in reverse 0..5 {
    from = to - rng.between(5000, 50_000)
    next: List<Int> = if rng.chance(0.5) and may_be_first {
      [10 + id, id + 1]
    } else {
      [id + 1, 10 + id]
    }

    junction = if id == 1 and rng.chance(0.5) { some(1) } else { none }
    lanes.insert(0, Lane { points_mm: along_x(from, to), next, junction })
    sides.insert(0, Lane { points_mm: along_y(0, -90_000, to) })
    to = from
  }

  lanes.extend([
    Lane { points_mm: along_x(-10_000, 10_000), junction: 0, next: [6] },
    Lane { points_mm: along_x(10_000, 900_000) },
    Lane { points_mm: along_y(-600_000, -10_000), cars: 1, next: [8] },
    Lane { points_mm: along_y(-10_000, 10_000), junction: 0, next: [9] },
    Lane { points_mm: along_y(10_000, 900_000) },
  ])
  roads.file(lanes + sides)
}

test "cars give way to a driver in just the same way, whatever the order of the turns" (seed: u32) {
  var rng = random.new(seed)
  var straight_first = Scene(side_roads(seed, false)), shuffled = Scene(side_roads(seed, true))
  lane = u16(rng.below(5))
  driver = Motion { lane, along: rng.below(shuffled.world.road.lane(lane).length) }
  straight_first.drive(0, driver)
  shuffled.drive(0, driver)
  while shuffled.world.tick < 40 * second {
    straight_first.tick()
    shuffled.tick()
    expect shuffled.at(0) == straight_first.at(0)
  }
}
