import ./road_file
import ./roads

fn lane_through(points_mm: [roads.Point]) -> Lane {
  road_file.parse(roads.file([roads.Lane { points_mm }])).lane(0)
}

const bend = [(0, 0), (30_000, 40_000), (30_000, 50_000)]

test "a lane is as long as its segments, each rounded down to a millimeter" {
  expect lane_through(bend).length == 60 * meter
  expect lane_through([(0, 0), (3000, 3000), (6000, 0)]).length == 2 * 4242 * millimeter
}

test "a place on a lane is a place on the map" {
  lane = lane_through(bend)
  expect lane.pose(5 * meter, 0).center.x.to_fixed(6) == "3.000000"
  expect lane.pose(60 * meter, 0).center == vec2(30.0, 50.0)
  expect lane.pose(55 * meter, 2 * meter)
    == Pose { center: vec2(28.0, 45.0), direction: vec2(0.0, 1.0) }
}
