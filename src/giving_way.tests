// These tests watch computer cars give way to drivers at junctions.
import ./motion { Motion }
import ./scenes { Scene, minute, parked, second }
import ./units { meter }

const slip: [u8] = embed "../test/roads/slip.json"
const tail: [u8] = embed "../test/roads/tail.json"
const tight: [u8] = embed "../test/roads/tight.json"

test "a car waits for a driver whose tail is in the junction, and goes once the driver has gone" {
  var scene = Scene(tail)
  scene.drive(0, parked(1, each(300, 2249)))
  scene.run_until(29 * second)
  expect scene.at(0).lane == 2 and scene.at(0).speed == 0

  scene.run_until(30 * second)
  scene.world.remove(1)
  scene.run_until(50 * second)
  expect scene.at(0).lane == 4
}

test "in a tight town, nobody hits a driver who is parked just beyond a junction" {
  var scene = Scene(tight)
  scene.run_until(each(0, second))
  scene.drive(0, parked(1, 100))
  scene.run_until(minute)
}

// The driver starts this far along the first of the lanes on tick 0, and reports on every tick.
fn Scene.drive_through(edit self, lanes: [u16], start: Int, speed: Int, until: Int) {
  while @world.tick < until {
    var along = start + speed * @world.tick / second, at = 0
    while along > @world.road.lane(lanes[at]).length {
      along -= @world.road.lane(lanes[at]).length
      at += 1
    }

    @drive(0, Motion { lane: lanes[at], along, speed })
    @tick()
  }
}

test "a car gives way to a driver who could take a slip road, and then goes on" {
  var scene = Scene(slip), reordered = Scene(slip.replace("[1, 2]", "[2, 1]"))
  lanes: List<u16> = if each(true, false) { [0, 2, 3] } else { [0, 1] }
  scene.drive_through(lanes, 36 * meter, 13 * meter, 19 * second)
  reordered.drive_through(lanes, 36 * meter, 13 * meter, 19 * second)
  expect scene.digest == reordered.digest and scene.at(0).acceleration < 0

  scene.drive_through(lanes, 36 * meter, 13 * meter, 33 * second)
  expect scene.at(0).lane == 6
}
