fn lanes(entries: Str) -> Road { parse(`{"lanes":[` + entries + "]}") }

const bend = `{"points_mm":[[0,0],[30000,40000],[30000,50000]]}`

test "a lane is as long as its segments, each rounded down to a millimeter" {
  expect lanes(bend).lane(0).length == 60 * meter
  diagonals = `{"points_mm":[[0,0],[3000,3000],[6000,0]]}`
  expect lanes(diagonals).lane(0).length == 2 * 4242 * millimeter
}

test "a place on a lane is a place on the map" {
  road = lanes(bend)
  expect road.lane(0).pose(5 * meter, 0).center.x.to_fixed(6) == "3.000000"
  expect road.lane(0).pose(60 * meter, 0).center == vec2(30.0, 50.0)
  expect road.lane(0).pose(55 * meter, 2 * meter)
    == Pose { center: vec2(28.0, 45.0), direction: vec2(0.0, 1.0) }
}

test "a road that makes no sense is refused, with the lane at fault" {
  (entry, problem) = each(
    (`{"points_mm":[]}`, LaneProblem.wrong_length),
    (`{"points_mm":[[0,0],[4999,0]]}`, :wrong_length),
    (`{"points_mm":[[-1000000000,-1000000000],[1000000000,1000000000]]}`, :wrong_length),
    (`{"points_mm":[[0,0],[0,0],[9000,0]]}`, :repeated_point),
    (`{"points_mm":[[9000,0],[0,0]],"next":[0,2]}`, :unknown_next),
    (`{"points_mm":[[9000,0],[1,0]],"next":[0]}`, :gap),
    (`{"points_mm":[[0,0],[19999,0]],"cars":2}`, :crowded),
    (`{"points_mm":[[0,0],[20000,0]],"cars":1,"junction":0}`, :cars_in_junction),
  )
  expect lanes("{bend},{entry}") fails Invalid.lane(1, problem)
}

test "a road has at most 5,000 computer cars" {
  busy = `{"points_mm":[[0,0],[90000000,0]],"cars":5000}`
  expect lanes(busy).lane(0).cars == 5000
  expect lanes(busy + `,{"points_mm":[[0,0],[0,20000]],"cars":1}`) fails Invalid.car_count
}

test "a road needs lanes, and a misspelled field isn't ignored" {
  expect lanes("") fails Invalid.lane_count
  expect lanes(`{"points_mm":[[0,0],[9000,0]],"car":1}`) fails json.Error { .. }
}
