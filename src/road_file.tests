import ./road { Side }

fn lanes(entries: Str) -> Road { parse(`{"lanes":[` + entries + "]}") }

const bend = `{"points_mm":[[0,0],[30000,40000],[30000,50000]]}`

test "a road that makes no sense is refused, with the lane at fault" {
  (entry, problem) = each(
    (`{"points_mm":[]}`, LaneProblem.wrong_length),
    (`{"points_mm":[[0,0],[4999,0]]}`, :wrong_length),
    (`{"points_mm":[[-1000000000,-1000000000],[1000000000,1000000000]]}`, :wrong_length),
    (`{"points_mm":[[0,0],[0,0],[9000,0]]}`, :repeated_point),
    (`{"points_mm":[[9000,0],[0,0]],"next":[0,2]}`, :unknown_next),
    (`{"points_mm":[[9000,0],[1,0]],"next":[0]}`, :gap),
    (`{"points_mm":[[0,0],[19999,0]],"cars":2}`, :crowded),
    (`{"points_mm":[[0,0],[20000,0]],"cars":1,"junction":0}`, :cars_in_junction),
  )
  expect lanes("{bend},{entry}") fails Invalid.lane(1, problem)
}

test "a road has at most 5,000 computer cars" {
  busy = `{"points_mm":[[0,0],[90000000,0]],"cars":5000}`
  expect lanes(busy).lane(0).cars == 5000
  expect lanes(busy + `,{"points_mm":[[0,0],[0,20000]],"cars":1}`) fails Invalid.car_count
}

test "a road needs lanes, and a misspelled field isn't ignored" {
  expect lanes("") fails Invalid.lane_count
  expect lanes(`{"points_mm":[[0,0],[9000,0]],"car":1}`) fails json.Error { .. }
}

// Lane 0 has these points, and its left has those.
fn pair(own: Str, left: Str) -> Road {
  lanes("\{\"points_mm\":{own},\"left\":1},\{\"points_mm\":{left}}")
}

test "lanes side by side may bend, taper, or have their points a little askew" {
  (own, left) = each(
    ("[[0,0],[90000,0],[90000,90000]]", "[[0,3500],[86500,3500],[86500,90000]]"),
    ("[[0,0],[20000,0]]", "[[0,2500],[20000,5000]]"),
    ("[[0,0],[20000,-2500]]", "[[0,2500],[20000,2500]]"),
    ("[[0,0],[90000,0]]", "[[3000,3500],[87000,3500]]"),
    ("[[0,0],[90000,90000]]", "[[-3536,3536],[86464,93536]]"),
  )
  road = pair(own, left)
  expect Side.all.map(side => road.lane(0).neighbor(side)) == [1, none]
  expect Side.all.map(side => road.lane(1).neighbor(side)) == [none, 0]
}

test "a left lane that isn't beside its lane all the way is refused" {
  left = each(
    "[[0,2499],[50000,2499],[90000,2499]]",
    "[[0,5001],[50000,5001],[90000,5001]]",
    "[[0,3500],[50000,9000],[90000,3500]]",
    "[[0,3500],[50000,-3500],[90000,-3500]]",
    "[[90000,3500],[50000,3500],[0,3500]]",
    "[[3000,1000],[53000,1000],[93000,1000]]",
    "[[0,3500],[50000,3500],[70000,3500]]",
  )
  expect pair("[[0,0],[50000,0],[90000,0]]", left) fails Invalid.left(0, 1, :not_beside)
}

test "no lane is the left of two, and a lane in a junction has no left" {
  (top, below) = (`{"points_mm":[[0,3500],[9000,3500]]}`, `{"points_mm":[[0,0],[9000,0]],"left":0`)
  expect lanes("{top},{below}},{below}}") fails Invalid.left(2, 0, :taken)
  expect lanes("{top},{below},\"junction\":0}") fails Invalid.left(1, 0, :in_junction)
}

test "no reason for refusing a road is in quotes" (reason: Invalid) {
  expect not "{reason}".contains("\"")
}
