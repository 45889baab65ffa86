// Writes road files, and has the roads that several modules' tests drive on.
import json { Json }
import ./motion { Motion }
import ./road { Road }
import ./road_file
import ./units { meter }

// In millimeters.
pub type Point = (Int, Int)

// A lane in a road file, as README.md describes it. A field that's none is left out.
pub data Lane {
  points_mm: List<Point>,
  next: List<Int> = [],
  speed_limit_kmh: Int? = none,
  junction: Int? = none,
  cars: Int = 0,
  left: Int? = none,
}

data File is Json { lanes: List<Lane> }

pub fn file(lanes: [Lane]) -> Text { json.encode(File { lanes }) }

pub fn rounded(x: F64, y: F64) -> Point {
  (x.round().to_int() else panic("it's finite"), y.round().to_int() else panic("it's finite"))
}

// The points of a straight lane.
pub fn along_x(from: Int, to: Int, y: Int = 0) -> List<Point> { [(from, y), (to, y)] }
pub fn along_y(from: Int, to: Int, x: Int = 0) -> List<Point> { [(x, from), (x, to)] }

// Lane 0 runs east for 1 km, and forks into 1, which goes straight on, and 2, which turns north.
// Lane 3 is beside 0 and runs west. Lane 4 crosses both at x = 500 m, and runs north.
pub fn crossroads() -> Road {
  road_file.parse("""
    \{"lanes": [
      \{"points_mm": [[0, 0], [1000000, 0]], "next": [1, 2]},
      \{"points_mm": [[1000000, 0], [2000000, 0]]},
      \{"points_mm": [[1000000, 0], [1000000, 1000000]]},
      \{"points_mm": [[1000000, 3500], [0, 3500]]},
      \{"points_mm": [[500000, -500000], [500000, 500000]]}
    ]}
    """) catch _ {
    panic("the road is valid")
  }
}

// One lane, which goes around a square with sides of 500 m.
pub fn ring(cars: Int) -> Road {
  points_mm: List<Point> = [(0, 0), (500_000, 0), (500_000, 500_000), (0, 500_000), (0, 0)]
  road_file.parse(file([Lane { points_mm, next: [0], cars }])) catch _ {
    panic("the road is valid")
  }
}

// In meters and seconds.
pub fn car(lane: u16, along: Int, speed: Int = 0, acceleration: Int = 0) -> Motion {
  Motion { lane, along: along * meter, speed: speed * meter, acceleration: acceleration * meter }
}
