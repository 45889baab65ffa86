import ./road_file

test "a safe gap is 2 m, a second, and what a faster follower closes while braking gently" {
  (follower, leader, gap) = each(
    (0, 0, 2),
    (0, 20, 2),
    (20, 30, 22),
    (20, 20, 22),
    (20, 10, 47),
    (20, 0, 122),
    (0, -4, 6),
    (-4, 0, 2),
  )
  expect is_enough(gap * meter, follower * meter, leader * meter)
  expect not is_enough(gap * meter - 1, follower * meter, leader * meter)
}

// Lanes 0 and 1 merge into 2, which is followed by 3 and 4. Lane 0 also forks off into 5. Each is
// 100 m long, but for the last of them.
const merge = `{"lanes":[{"points_mm":[[0,0],[100000,0]],"next":[5,2]},`
  + `{"points_mm":[[100000,100000],[100000,0]],"next":[2]},`
  + `{"points_mm":[[100000,0],[200000,0]],"next":[3]},`
  + `{"points_mm":[[200000,0],[300000,0]],"next":[4]},`
  + `{"points_mm":[[300000,0],[900000,0]]},{"points_mm":[[100000,0],[100000,-900000]]}]}`

// Each of the others has a lane, a place along it and a speed. The car is 50 m along lane 3.
fn is_safe_among(others: [(Int, Int, Int)], speed: Int = 0) -> Bool {
  occupants = others.map(((lane, along, speed_there)) => Occupant {
    car: 1,
    lane: u16(lane),
    along: along * meter,
    speed: speed_there * meter,
  })

  own = Occupant { car: 0, lane: 3, along: 50 * meter, speed: speed * meter }
  legs = [Leg { lane: 3, distance: -50 * meter }, Leg { lane: 4, distance: 50 * meter }]
  is_safe(road_file.parse(merge), occupants.sorted_by(each => each.order()), own, legs)
}

test "a car that's level, or nearly so, leaves no gap" {
  expect not is_safe_among([(3, each(44, 50, 56), 0)])
  expect is_safe_among([(3, 43, 0), (3, 57, 0)])
}

test "the check of a gap looks 300 m ahead, across joints" {
  expect not is_safe_among([(4, 250, 0)], 50) and is_safe_among([(4, 251, 0)], 50)
}

test "the check of a gap looks back across joints, as far as the nearest car" {
  expect not is_safe_among([(2, 24, 20)]) and is_safe_among([(2, 23, 20)])
  expect is_safe_among([(2, 24, 20), (3, 10, 0)])
}

test "beyond a merge, every car counts that could come this way" {
  expect not is_safe_among([(each(0, 1), 10, 40), (0, 90, 0), (1, 90, 0)])
  expect is_safe_among([(0, 10, 20), (1, 10, 20), (5, 1, 40)])
}

test "the check of a gap looks 300 m back, and around a loop" {
  loop_road = road_file.parse(`{"lanes":[{"points_mm":[[0,0],[500000,0],[0,0]],"next":[0]}]}`)
  (along, is_seen) = each((750, true), (749, false))
  other = Occupant { car: 1, lane: 0, along: along * meter, speed: 50 * meter }
  own = Occupant { car: 0, lane: 0, along: 50 * meter, speed: 0 }
  expect is_safe(loop_road, [other], own, []) != is_seen
}
