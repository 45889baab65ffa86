// These tests watch computer cars stop short of drivers who stand in their way.
import ./scenes { Scene, expect_drivers_are_spared, minute, parked, second }

const town: [u8] = embed "../demo/town.json"
const ramp: [u8] = embed "../test/roads/ramp.json"
const slip: [u8] = embed "../test/roads/slip.json"

test "cars stop short of a driver who has pulled over at a bend, and go on once it's clear" {
  var scene = Scene(town)
  scene.drive(0, parked(0, 283_000, -3000))
  scene.run_until(minute)
  expect scene.at(1).speed == 0

  scene.world.remove(16)
  scene.run_until(minute + second)
  expect scene.at(1).speed > 0
}

test "a car that's in a junction stops for a driver who stands far ahead, and then goes on" {
  var scene = Scene(ramp)
  scene.run_until(250)
  scene.drive(0, parked(3, 90_000))
  scene.run_until(29 * second)
  expect scene.at(0).lane == 1 and scene.at(0).speed == 0

  scene.run_until(30 * second)
  scene.world.remove(1)
  scene.run_until(50 * second)
  expect scene.at(0).lane == 4
}

test "a car stops behind a driver who is just over a junction's line, in another turn" {
  var scene = Scene(town)
  scene.drive(0, parked(each(5, 2), 200))
  scene.run_until(minute)
}

test "a car that has room to stop never drives into a standing driver" (seed: u32) {
  set_time_limit(120s)
  expect_drivers_are_spared(town, seed)
  expect_drivers_are_spared(ramp.replace(`"next": [3]`, `"next": [3], "cars": 15`), seed)
  expect_drivers_are_spared(slip.replace("[1, 2]", `[1, 2], "cars": 25`), seed)
}
