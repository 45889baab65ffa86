// Roads that several modules' tests drive on.
import ./motion { Motion }
import ./road { Road }
import ./units { meter }

// Lane 0 runs east for 1 km, and forks into 1, which goes straight on, and 2, which turns north.
// Lane 3 is beside 0 and runs west. Lane 4 crosses both at x = 500 m, and runs north.
pub fn crossroads() -> Road {
  road.parse("""
    \{"lanes": [
      \{"points_mm": [[0, 0], [1000000, 0]], "next": [1, 2]},
      \{"points_mm": [[1000000, 0], [2000000, 0]]},
      \{"points_mm": [[1000000, 0], [1000000, 1000000]]},
      \{"points_mm": [[1000000, 3500], [0, 3500]]},
      \{"points_mm": [[500000, -500000], [500000, 500000]]}
    ]}
    """) catch _ {
    panic("the road is valid")
  }
}

// One lane, which goes around a square with sides of 500 m.
pub fn ring(cars: Int) -> Road {
  points = "[[0, 0], [500000, 0], [500000, 500000], [0, 500000], [0, 0]]"
  road.parse(
    "\{\"lanes\": [\{\"points_mm\": {points}, \"next\": [0], \"cars\": {cars}}]}"
  ) catch _ {
    panic("the road is valid")
  }
}

// In meters and seconds.
pub fn car(lane: u16, along: Int, speed: Int = 0, acceleration: Int = 0) -> Motion {
  Motion { lane, along: along * meter, speed: speed * meter, acceleration: acceleration * meter }
}
