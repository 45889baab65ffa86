// These tests watch computer cars give way to drivers at junctions.
import ./scenes { Scene, minute, parked, second }

const tail: [u8] = embed "../test/roads/tail.json"
const tight: [u8] = embed "../test/roads/tight.json"

test "a car waits for a driver whose tail is in the junction, and goes once the driver has gone" {
  var scene = Scene(tail)
  scene.drive(0, parked(1, each(300, 2249)))
  scene.run_until(29 * second)
  expect scene.at(0).lane == 2 and scene.at(0).speed == 0

  scene.run_until(30 * second)
  scene.world.remove(1)
  scene.run_until(50 * second)
  expect scene.at(0).lane == 4
}

test "in a tight town, nobody hits a driver who is parked just beyond a junction" {
  var scene = Scene(tight)
  scene.run_until(each(0, second))
  scene.drive(0, parked(1, 100))
  scene.run_until(minute)
}
