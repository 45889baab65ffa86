// Roads with junctions, for tests to drive on.
import random
import ./roads { Lane, Point, along_x, along_y }

const headings = [(1, 0), (0, 1), (-1, 0), (0, -1)]

// A point on the right-hand side of a street that runs east, north, west or south through a corner.
fn on_street(heading: Int, ahead: Int, corner: Point = (0, 0)) -> Point {
  (dx, dy) = headings[heading]
  (corner.0 + dx * ahead + dy * 1750, corner.1 + dy * ahead - dx * 1750)
}

// Lanes 0 to 3 lead into one junction, and 4 to 7 lead out of it, with room for every car.
pub fn crossroads(seed: u32) -> Text {
  var rng = random.new(seed), ins = List<Lane>(), outs = List<Lane>(), turns = List<Lane>()
  edge = rng.between(6000, 12_000)
  for heading in 0..4 {
    (cars, line, first) = (rng.between(0, 6), on_street(heading, -edge), 8 + 3 * heading)
    start = on_street(heading, -edge - max(cars, 1) * rng.between(10_000, 60_000))
    speed_limit_kmh = rng.between(20, 100)
    next: List<Int> = [first, first + 1, first + 2]
    ins.push(Lane { points_mm: [start, line], speed_limit_kmh, cars, next })
    (beyond, end) = (on_street(heading, edge), on_street(heading, 900_000))
    outs.push(Lane { points_mm: [beyond, end], speed_limit_kmh })
    for onward in [heading, (heading + 1) % 4, (heading + 3) % 4] {
      turns.push(Lane {
        points_mm: [line, on_street(onward, edge)],
        junction: 0,
        next: [4 + onward],
        speed_limit_kmh: rng.between(15, 100),
      })
    }
  }

  roads.file(ins + outs + turns)
}

// Lanes 0 and 1 lead east and north into a junction, which 2 and 3 cross, and 4 and 5 lead out of.
// `edge` is how far the junction reaches from its center, and `limits` has one for each lane.
pub fn one_way_crossing(edge: Int, cars: Int, limits: [Int], spacing: Int = 20_000) -> Text {
  start = -edge - cars * spacing
  roads.file([
    Lane { points_mm: along_x(start, -edge), cars, next: [2], speed_limit_kmh: limits[0] },
    Lane { points_mm: along_y(start, -edge), cars, next: [3], speed_limit_kmh: limits[1] },
    Lane { points_mm: along_x(-edge, edge), junction: 0, next: [4], speed_limit_kmh: limits[2] },
    Lane { points_mm: along_y(-edge, edge), junction: 0, next: [5], speed_limit_kmh: limits[3] },
    Lane { points_mm: along_x(edge, 900_000), speed_limit_kmh: limits[4] },
    Lane { points_mm: along_y(edge, 900_000), speed_limit_kmh: limits[5] },
  ])
}

// One car drives east through a junction, by lanes 0, 4 and 2. Lanes 1, 5 and 3 are on their left,
// and 6, 7 and 8 cross them all, with another car.
pub fn wide_crossing() -> Text {
  roads.file([
    Lane { points_mm: along_x(-30_000, -10_000), cars: 1, next: [4], left: 1 },
    Lane { points_mm: along_x(-30_000, -10_000, 3500), next: [5] },
    Lane { points_mm: along_x(10_000, 900_000), left: 3 },
    Lane { points_mm: along_x(10_000, 900_000, 3500) },
    Lane { points_mm: along_x(-10_000, 10_000), junction: 0, next: [2] },
    Lane { points_mm: along_x(-10_000, 10_000, 3500), junction: 0, next: [3] },
    Lane { points_mm: along_y(-30_000, -10_000), cars: 1, next: [7] },
    Lane { points_mm: along_y(-10_000, 10_000), junction: 0, next: [8] },
    Lane { points_mm: along_y(10_000, 900_000) },
  ])
}

// Three streets each way, with blocks of drawn sizes. The shortest lanes hold just one car.
pub fn grid(seed: u32) -> Text {
  var rng = random.new(seed), streets = List<(Int, Int, Int)>()
  blocks = List.filled_by(
    4,
    _ => 20_000 + [5000, rng.between(5000, 15_000), rng.between(15_000, 60_000)][rng.below(3)],
  )
  (xs, ys) = ([-blocks[0], 0, blocks[1]], [-blocks[2], 0, blocks[3]])
  for column in 0..3 {
    for row in 0..3 {
      for heading, (dx, dy) in headings {
        if 0 <= column + dx < 3 and 0 <= row + dy < 3 { streets.push((column, row, heading)) }
      }
    }
  }

  var lanes = List<Lane>(), turns = List<Lane>()
  for (column, row, heading) in streets {
    (far_column, far_row) = (column + headings[heading].0, row + headings[heading].1)
    near = (xs[column], ys[row])
    far = (xs[far_column], ys[far_row])
    (start, line) = (on_street(heading, 10_000, near), on_street(heading, -10_000, far))
    var next = List<Int>()
    for onward in [heading, (heading + 1) % 4, (heading + 3) % 4] {
      beyond = streets.find((far_column, far_row, onward)) else continue
      next.push(streets.size + turns.size)
      turns.push(Lane {
        points_mm: [line, on_street(onward, 10_000, far)],
        junction: 3 * far_column + far_row,
        next: [beyond],
      })
    }

    cars = (line.0 - start.0 + line.1 - start.1).abs() / 15_000
    lanes.push(Lane { points_mm: [start, line], cars, next })
  }

  roads.file(lanes + turns)
}
