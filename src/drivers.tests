import ./road_file
import ./roads { car }
import ./units { meter }

// Four lanes that run east, 3.5 m apart, with lane 0 on the right.
const wide = `{"lanes":[{"points_mm":[[0,0],[900000,0]],"left":1},`
  + `{"points_mm":[[0,3500],[900000,3500]],"left":2},`
  + `{"points_mm":[[0,7000],[900000,7000]],"left":3},{"points_mm":[[0,10500],[900000,10500]]}]}`

type Across = Int where -4000 <= it <= 15_000
type Reported = Int where 0 <= it <= 3

fn places_of(road: Road, driver: Motion) -> List<Place> { Driver.new(road, 0, driver).places }

fn lanes_at(y_mm: Int, reported: Int) -> List<u16> {
  driver = Motion { ..car(u16(reported), 130), offset: (y_mm - 3500 * reported) * millimeter }
  found = places_of(road_file.parse(wide), driver)
  expect found.all(each => each.along == 130 * meter)
  found.map(each => each.lane).sorted()
}

test "a driver is in every lane within 2.3 m, whichever was reported" (
  y_mm: Across,
  reported: Reported,
) {
  expected = [u16(0), 1, 2, 3].filter(lane => (y_mm - 3500 * Int(lane)).abs() <= 2300)
  expect lanes_at(y_mm, reported) == expected
}

test "a driver who is exactly 2.3 m from a lane is in it" {
  reported = each(0..4)
  expect lanes_at(4699, reported) == [1] and lanes_at(4700, reported) == [1, 2]
  expect lanes_at(5800, reported) == [1, 2] and lanes_at(5801, reported) == [2]
}

test "past a corner, a driver is level with the same spot in both lanes" {
  corner = road_file.parse(
    `{"lanes":[{"points_mm":[[0,0],[90000,0],[90000,90000]],"left":1},`
      + `{"points_mm":[[0,3500],[86500,3500],[86500,90000]]}]}`
  )
  expect places_of(corner, Motion { ..car(0, 100), offset: 2 * meter })
    == [Place { lane: 0, along: 100 * meter }, Place { lane: 1, along: 93 * meter }]
}

test "where two lanes' joints aren't level, a driver is seen on the right side of each" {
  askew = road_file.parse(
    `{"lanes":[{"points_mm":[[0,0],[50000,0]],"left":1,"next":[2]},`
      + `{"points_mm":[[0,3500],[53000,3500]],"next":[3]},`
      + `{"points_mm":[[50000,0],[90000,0]],"left":3},{"points_mm":[[53000,3500],[90000,3500]]}]}`
  )
  expect places_of(askew, Motion { ..car(2, 1), offset: 3 * meter })
    == [Place { lane: 1, along: 51 * meter }]
  expect places_of(askew, Motion { ..car(1, 52), offset: -3 * meter })
    == [Place { lane: 2, along: 2 * meter }]
}
