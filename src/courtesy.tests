import ./motion { Motion }
import ./roads

test "a car could stop if 3 m/s² would bring it to rest 5 m short" {
  (speed, gap) = each((3, 6500), (6, 11_000), (30, 155_000))
  expect could_stop(speed * meter, gap * millimeter)
  expect not could_stop(speed * meter, gap * millimeter - 1)
  expect could_stop(0, 5 * meter) and not could_stop(0, 4990 * millimeter)
}

// The car has `spare` more room than it needs.
fn expect_stop(speed: Speed, spare: Int, wanted_speed: F64) {
  lanes = roads.crossroads()
  bumper = 5 * meter + (speed * speed).ceil_div(6 * meter) + spare
  var car = Motion { lane: 0, along: 0, speed }
  for _ in 0..90 * 50 {
    chosen = acceleration(car.speed, wanted_speed, bumper - car.along)
    car = Motion { ..car, acceleration: chosen }.predicted(lanes)
    expect chosen >= -3 * meter and could_stop(car.speed, bumper - car.along)
  }

  // Accelerations are rounded, so a car that stands may still creep by a few micrometers.
  expect car.speed < meter / 10 and 4999 * millimeter <= bumper - car.along <= 5150 * millimeter
}

// Any faster, and a car couldn't stop within sight.
data Approach {
  speed: Int where 0 <= it <= 42 * meter,
  spare: Int where 0 <= it <= 290 * meter,
  wanted_speed: Int where 5 <= it <= 56,
}

test "a car that could stop does, 5 m short, and brakes no harder than 3 m/s²" (car: Approach) {
  expect_stop(car.speed, car.spare, F64(car.wanted_speed))
}

test "a car with no room to spare still stops 5 m short, and brakes no harder than 3 m/s²" {
  speed = each(0, 1, 30, 59, 60, 100, 1000, 13_889, 41_700) * millimeter
  expect_stop(speed, each(0, 100, millimeter, 110 * millimeter), each(0.25, 56.0))
}
