import ./road_file
import ./roads { car, ring }
import ./units { meter }

fn World.run(edit self, seconds: Int) -> List<Verdict> {
  var verdicts = List<Verdict>()
  for _ in 0..seconds * 50 { verdicts += @advance() }
  verdicts
}

fn World.at(self, car: Int) -> Motion { @cars[car] else panic("it's on the road") }

fn World.drive(edit self, motion: Motion) { @place(@car_of(0), Report { tick: @tick, motion }) }

fn on_lanes(entries: Str) -> World { World.new(road_file.parse(`{"lanes":[` + entries + "]}"), 1) }

test "computer cars start evenly spread, and the drivers' cars are numbered after them" {
  world = World.new(ring(2), 2)
  expect world.cars == [car(0, 500), car(0, 1500), none, none] and world.car_of(1) == 3
}

test "on an open road, a computer car settles just under the limit" {
  var world = World.new(ring(1), 0)
  _ = world.run(30)
  expect world.at(0).acceleration == 0 and 13_500_000 < world.at(0).speed <= 13_888_888
}

test "computer cars queue behind a parked driver, and drive on when the driver has gone" {
  var world = World.new(ring(4), 1)
  world.drive(car(0, 2))
  expect world.run(200).is_empty()
  expect [0, 1, 2, 3].all(id => world.at(id).speed == 0 and world.at(id).along > 1970 * meter)

  world.remove(4)
  expect world.run(20).is_empty()
  expect [0, 1, 2, 3].all(id => world.at(id).speed > 5 * meter)
}

test "a computer car passes a driver who has pulled over" {
  var world = World.new(ring(1), 1)
  world.drive(Motion { ..car(0, 1100), offset: -3 * meter })
  expect world.run(30).is_empty() and world.at(0).along > 1200 * meter
}

test "a computer car that's hit stops, and drives on five seconds later" {
  var world = World.new(ring(1), 1)
  _ = world.run(10)
  world.drive(Motion { ..world.at(0), along: world.at(0).along - 5 * meter, speed: 30 * meter })
  expect world.run(1).map(each => each.contact.striker) == [:second]

  world.remove(1)
  _ = world.run(4)
  expect world.at(0).speed == 0
  _ = world.run(1)
  expect world.at(0).speed > 0
}

test "when two computer cars touch, both stop" {
  var world = on_lanes(
    `{"points_mm":[[-1000000,0],[3000000,0]],"cars":1},`
      + `{"points_mm":[[1050000,-2050000],[1050000,1950000]],"cars":1}`
  )
  while world.advance().is_empty() { expect world.tick < 1000 }
  _ = world.run(4)
  expect world.at(0).speed == 0 and world.at(1).speed == 0
}

test "from the highest speed limit, computer cars stop short of a dead end and of each other" {
  var world = on_lanes(`{"points_mm":[[0,0],[6000000,0]],"speed_limit_kmh":200,"cars":3}`)
  expect world.run(200).is_empty()
  expect [0, 1, 2].all(
    id => world.at(id).speed == 0 and 5970 * meter < world.at(id).along < 5998 * meter
  )
}

test "a computer car slows down before a lane with a lower limit" {
  var world = on_lanes(
    `{"points_mm":[[0,0],[2000000,0]],"speed_limit_kmh":100,"cars":1,"next":[1]},`
      + `{"points_mm":[[2000000,0],[9000000,0]],"speed_limit_kmh":50}`
  )
  while world.at(0).lane == 0 { _ = world.advance() }
  expect world.at(0).speed < 17 * meter
}

test "at a fork, computer cars go both ways" {
  var world = on_lanes(
    `{"points_mm":[[0,0],[400000,0]],"cars":10,"next":[1,2]},`
      + `{"points_mm":[[400000,0],[9000000,0]]},{"points_mm":[[400000,0],[400000,9000000]]}`
  )
  expect world.run(60).is_empty()
  expect Set.of(List.filled_by(10, id => world.at(id).lane)) == Set.of<u16>([1, 2])
}

// Two loops, which cross and merge in one junction.
const town: [u8] = embed "../demo/town.json"

test "at a junction, computer cars take turns, and all get through without a contact" {
  var world = World.new(road_file.parse(town), 0), crossings = [0; 16]
  for _ in 0..50 * 300 {
    before = world.cars
    expect world.advance().is_empty()
    for id in 0..16 {
      if world.at(id).lane >= 2 and before[id]?.lane != world.at(id).lane { crossings[id] += 1 }
    }
  }

  expect crossings.all(count => count >= 2)
}
