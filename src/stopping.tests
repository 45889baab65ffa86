// These tests watch computer cars stop short of drivers who stand in their way.
import random
import ./footprint { Sweep, first_touch }
import ./motion { Motion }
import ./roads { car }
import ./scenes { Scene, expect_drivers_are_spared, minute, parked, second }
import ./units { meter }

const town: [u8] = embed "../demo/town.json"
const ramp: [u8] = embed "../test/roads/ramp.json"
const slip: [u8] = embed "../test/roads/slip.json"

test "cars stop short of a driver who has pulled over at a bend, and go on once it's clear" {
  var scene = Scene(town)
  scene.drive(0, parked(0, 283_000, -3000))
  scene.run_until(minute)
  expect scene.at(1).speed == 0

  scene.world.remove(16)
  scene.run_until(minute + second)
  expect scene.at(1).speed > 0
}

test "a car that's in a junction stops for a driver who stands far ahead, and then goes on" {
  var scene = Scene(ramp)
  scene.run_until(250)
  scene.drive(0, parked(3, 90_000))
  scene.run_until(29 * second)
  expect scene.at(0).lane == 1 and scene.at(0).speed == 0

  scene.run_until(30 * second)
  scene.world.remove(1)
  scene.run_until(50 * second)
  expect scene.at(0).lane == 4
}

test "a car stops behind a driver who is just over a junction's line, in another turn" {
  var scene = Scene(town)
  scene.drive(0, parked(each(5, 2), 200))
  scene.run_until(minute)
}

test "a car that has room to stop never drives into a standing driver" (seed: u32) {
  set_time_limit(120s)
  expect_drivers_are_spared(town, seed)
  expect_drivers_are_spared(ramp.replace(`"next": [3]`, `"next": [3], "cars": 15`), seed)
  expect_drivers_are_spared(slip.replace("[1, 2]", `[1, 2], "cars": 25`), seed)
}

test "no standing driver is hit when a car has to stop just past a slip road's fork" {
  expect_drivers_are_spared(slip.replace("[1, 2]", `[1, 2], "cars": 25`), each(4_294_967_295, 3599))
}

test "a car stops for a driver who turns up at the last moment, if it can at 9 m/s²" {
  // The car would touch at 85.8 m, and needs 3.6 m to stop after its next step.
  var scene = Scene(ramp)
  scene.put(0, Motion { ..parked(1, each(60_000, 80_000, 81_950)), speed: 8 * meter })
  scene.drive(0, parked(3, 90_000))
  scene.run_until(30 * second)
  expect scene.at(0).lane == 1 and scene.at(0).speed == 0 and scene.at(0).along > 83 * meter
}

test "a car that has stopped for a driver doesn't move off into one who creeps away" {
  var scene = Scene(ramp)
  scene.run_until(250)
  scene.drive(0, parked(3, 90_000))
  scene.run_until(30 * second)
  scene.drive(0, Motion { ..parked(3, 90_000), acceleration: each(1, 5, 20) * meter / 10 })
  scene.run_until(minute)
  expect scene.at(0).lane == 4
}

test "a car stops for a driver who is hidden by another, until that one turns off" {
  var scene = Scene(`{"lanes":[{"points_mm":[[0,0],[2000000,0]],"speed_limit_kmh":200,"cars":1}]}`)
  scene.put(0, car(0, 1000, 55))
  scene.drive(0, car(0, 1080, 55))
  scene.drive(1, car(0, 1400))
  while scene.at(1).along < 1390 * meter { scene.tick() }
  scene.world.remove(1)
  scene.run_until(30 * second)
  expect scene.at(0).speed == 0
}

test "a car that's been hit drives on if the driver stays behind it, but not if ahead" {
  // The car is 10 cm short of a corner.
  (driver_mm, goes) = each((255_700, true), (264_100, false))
  var scene = Scene(town)
  scene.put(1, parked(0, 259_900))
  scene.drive(0, parked(0, driver_mm))
  expect scene.advance().size == 1
  scene.run_until(10 * second)
  expect (scene.at(1).along > 270 * meter) == goes
}

test "cars go by as usual, if a driver is over 2.3 m out and they clear by 0.5 m" (seed: u32) {
  var alone = Scene(town), scene = Scene(town), rng = random.new(seed)
  offset = rng.between(2301, 4000) * [1, -1][rng.below(2)]
  driver = parked(rng.below(2), rng.between(250_000, 315_000), offset)
  spot = driver.pose(scene.world.road)
  while alone.world.tick < 20 * second {
    alone.tick()
    for id in 0..16 {
      pose = alone.at(id).pose(alone.world.road)
      if first_touch(Sweep.still(pose), Sweep.still(spot), 0.5) is not none { return }
    }
  }

  scene.drive(0, driver)
  scene.run_until(20 * second)
  expect scene.digest == alone.digest
}

// Lane 0 runs east for 400 m, with one car. Lane 1 is 3.5 m from it, and runs west.
const two_way = `{"lanes":[{"points_mm":[[0,0],[400000,0]],"cars":1},`
  + `{"points_mm":[[400000,3500],[0,3500]]}]}`

test "a car stops for a driver who stands in its way, and reported the oncoming lane" {
  var scene = Scene(two_way)
  scene.drive(0, parked(1, 60_000, 3500))
  scene.run_until(30 * second)
  expect scene.at(0).speed == 0 and 333 * meter < scene.at(0).along < 334 * meter
}

test "a driver at 2.99 m/s counts as standing, and is followed from another lane" {
  var scene = Scene(two_way)
  scene.drive(0, Motion { ..parked(1, 150_000, 3500), speed: -2_990_000 })
  scene.run_until(30 * second)
  expect (scene.at(0).speed - 3 * meter).abs() < meter / 5
}

test "a driver at 3 m/s isn't standing, and so isn't seen from another lane" {
  var scene = Scene(two_way)
  scene.drive(0, Motion { ..parked(1, 150_000, 3500), speed: -3 * meter })
  scene.run_until(11 * second)
  var hit = List<(u16, u16)>()
  for _ in 0..second { hit += scene.advance() }
  expect hit == [(0, 1)]
}
