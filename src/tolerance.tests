import ./roads { car, crossroads, ring }

test "an error is tolerated up to its zone's limit, and not a micrometer more" {
  (zone, along, sideways, speed) = each(
    (Zone.collision_course, 50_000, 20_000, 100_000),
    (:near, 250_000, 100_000, 500_000),
    (:far, 2_000_000, 500_000, 2_000_000),
  )
  (sign, excess) = (each(1, -1), each(0, 1))
  truth = car(0, 100, 20)
  shown = each(
    Motion { ..truth, along: truth.along + sign * (along + excess) },
    Motion { ..truth, offset: sign * (sideways + excess) },
    Motion { ..truth, speed: truth.speed + sign * (speed + excess) },
  )
  expect zone.tolerates(crossroads(), shown, truth) == (excess == 0)
}

test "an error is measured across the joint between two lanes" {
  expect Zone.far.tolerates(crossroads(), car(0, 999), car(2, 1))
  expect Zone.far.tolerates(crossroads(), car(2, 1), car(0, 999))
  expect not Zone.far.tolerates(crossroads(), car(0, 999), car(2, 2))
  expect Zone.far.tolerates(ring(0), car(0, 1999), car(0, 1))
}

test "the wrong lane isn't tolerated" {
  expect not Zone.far.tolerates(crossroads(), car(1, 1), car(2, 1))
  expect not Zone.far.tolerates(crossroads(), car(0, 1000), car(3, 0))
}

test "a missing car isn't tolerated, and nor is one that has gone" {
  expect not Zone.far.tolerates(crossroads(), none, car(0, 1))
  expect not Zone.far.tolerates(crossroads(), car(0, 1), none)
  expect Zone.collision_course.tolerates(crossroads(), none, none)
}
