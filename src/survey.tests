import ./roads { car, crossroads }

fn zone(own: Motion?, other: Motion?) -> Zone {
  road = crossroads()
  cars: List<Motion?> = [own, other]
  var survey = Survey.new(road, cars)
  survey.zones(0)[1]
}

test "a car is near up to 100 m away, in any lane" {
  expect zone(car(0, 100, 20), car(0, 200, 20)) == :near
  expect zone(car(0, 100, 20), car(0, 201, 20)) == :far
  expect zone(car(0, 450), car(4, 550)) == :near
}

test "a car that would be hit within three seconds is on a collision course, though it's far" {
  expect zone(car(0, 100, 50), car(0, 254)) == :collision_course
  expect zone(car(0, 100, 50), car(0, 256)) == :far
  expect zone(car(0, 254), car(0, 100, 50)) == :collision_course
}

test "acceleration counts toward a collision course" {
  expect zone(car(0, 100, 20), car(0, 130, 20, -8)) == :collision_course
  expect zone(car(0, 100, 20, -8), car(0, 140)) == :near
  expect zone(car(0, 100, 0, 8), car(0, 140)) == :collision_course
}

test "crossing traffic is on a collision course only if it gets there at the same time" {
  expect zone(car(0, 460, 20), car(4, 440, 30)) == :collision_course
  expect zone(car(0, 460, 20), car(4, 470, 30)) == :near
}

test "an oncoming car is on a collision course only for a driver who strays into its lane" {
  expect zone(car(0, 100, 30), car(3, 750, 30)) == :far
  expect zone(Motion { ..car(0, 100, 30), offset: 2_000_000 }, car(3, 750, 30)) == :collision_course
}

test "a collision course follows the road into the next lane" {
  expect zone(car(0, 980, 20), car(1, 30)) == :collision_course
}

test "every car is far from a driver who isn't on the road" { expect zone(none, car(0, 1)) == :far }
