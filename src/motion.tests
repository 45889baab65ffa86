import ./roads { car, crossroads, ring }

fn after_seconds(start: Motion, seconds: Int, road: Road = crossroads()) -> Motion {
  var motion = start
  for _ in 0..seconds * 50 { motion = motion.predicted(road) }
  motion
}

test "a car is carried along its lane at its speed and acceleration" {
  expect after_seconds(car(0, 10, 20), 3) == car(0, 70, 20)
  expect after_seconds(car(0, 10, 20, 2), 3) == car(0, 79, 26, 2)
  expect after_seconds(car(0, 100, -5, -2), 2) == car(0, 86, -9, -2)
}

test "a braking car comes to rest, and stays there" {
  expect after_seconds(car(0, 100, 20, -5), 60) == car(0, 140)
  expect after_seconds(car(0, 100, -20, 5), 60) == car(0, 60)
}

test "a car goes no faster than the top speed" {
  expect after_seconds(car(0, 0, 110, 10), 2) == car(0, 235, 120)
}

test "at a fork, a car is predicted to take the first lane, and keeps its offset" {
  expect after_seconds(Motion { ..car(0, 990, 20), offset: -7 }, 1)
    == Motion { ..car(1, 10, 20), offset: -7 }
}

test "a lane can lead to itself" {
  expect after_seconds(car(0, 1990, 20), 1, ring(0)) == car(0, 10, 20)
}

test "a car stops at a dead end, and when it backs up to the start of its lane" {
  expect after_seconds(car(1, 990, 20, 1), 5) == car(1, 1000)
  expect after_seconds(car(1, 10, -20), 5) == car(1, 0)
}
