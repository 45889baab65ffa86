// Which bends are accepted, against a slow model that measures between the cars' outlines.
import random
import vectors { vec2 }
import ./contact
import ./motion { Motion, carried_on }
import ./road { Point }
import ./road_file
import ./roads { Lane }
import ./scenes { Scene, parked }
import ./units { meter }

const bend_joint: [u8] = embed "../test/roads/refused/bend-joint.json"
const bend_wide: [u8] = embed "../test/roads/bend-wide.json"

// The points of two lanes side by side, in millimeters. They're cut into lanes at `joints`.
data Bend { rows: List<List<Point>>, joints: List<Int> }

fn heading(degrees: F64) -> Point { vec2(degrees.to_radians().cos(), degrees.to_radians().sin()) }

// It has up to four corners, each either way.
fn Bend.new(seed: u32) -> Bend {
  var rng = random.new(seed)
  (spacing, sharpest) = (F64(rng.between(2510, 3400)), [20, 45, 90][rng.below(3)])
  var rows: List<List<Point>> = [[vec2(0.0, 0.0)], [vec2(0.0, spacing)]]
  var joints: List<Int> = [0], corner = vec2(0.0, 0.0), degrees = 0.0, last_miter = 0.0
  count = rng.between(2, 5)
  for at in 1..=count {
    turn = if at == count { 0.0 } else { F64(rng.between(-sharpest, sharpest)) }
    miter = spacing * (turn / 2.0).to_radians().tan()
    is_joint = at == count or rng.chance(0.4)
    shorter = F64(rng.between(if is_joint { 5010 } else { 100 }, 7000))
    way = heading(degrees)
    corner += way.scale(shorter + max(last_miter + miter, 0.0))
    beside = corner + way.perpendicular().scale(spacing) - way.scale(miter)
    for row, point in [corner, beside] { rows[row].push(point.map(each => each.round() + 0.0)) }
    if is_joint { joints.push(at) }
    degrees += turn
    last_miter = miter
  }

  Bend { rows, joints }
}

fn Bend.file(self) -> Text {
  var lanes = List<Lane>()
  for piece in 1..@joints.size {
    for row, points in @rows {
      corners = points[@joints[piece - 1]..=@joints[piece]]
      lanes.push(Lane {
        points_mm: corners.map(each => roads.rounded(each.x, each.y)),
        left: if row == 0 { lanes.size + 1 } else { none },
        next: if piece + 1 < @joints.size { [lanes.size + 2] } else { [] },
      })
    }
  }

  roads.file(lanes)
}

data Edge { from: Point, to: Point }

// A car covers a rectangle on its way from each point to the next.
fn outlines(points: [Point]) -> List<Edge> {
  var edges = List<Edge>()
  for at in 1..points.size {
    way = (points[at] - points[at - 1]).normalize_or_zero()
    (rear, front) = (points[at - 1] - way.scale(2250.0), points[at] + way.scale(2250.0))
    left = way.perpendicular().scale(900.0)
    corners = [rear + left, rear - left, front - left, front + left]
    for side in 0..4 {
      edges.push(Edge { from: corners[side], to: corners[(side + 1) % 4] })
    }
  }

  edges
}

fn Edge.separates_ends_of(self, other: Edge) -> Bool {
  (@to - @from).cross(other.from - @from) * (@to - @from).cross(other.to - @from) < 0.0
}

fn Edge.distance_to(self, point: Point) -> F64 {
  way = @to - @from
  (@from + way.scale(((point - @from).dot(way) / way.dot(way)).clamp(0.0, 1.0)) - point).length()
}

// The least distance between two cars, one in each row.
fn Bend.clearance_mm(self) -> F64 {
  var least = F64.infinity()
  for a in outlines(@rows[0]) {
    for b in outlines(@rows[1]) {
      if a.separates_ends_of(b) and b.separates_ends_of(a) { return 0.0 }
      least = min(least, min(a.distance_to(b.from), b.distance_to(a.from)))
    }
  }

  least
}

test "a bend is refused if cars could touch, and accepted if they clear by 5 cm" (seed: u32) {
  bend = Bend(seed)
  clearance = bend.clearance_mm()
  if clearance == 0.0 {
    expect road_file.parse(bend.file()) fails road_file.Invalid.too_close(_, _)
  }

  if clearance >= 50.0 { expect road_file.parse(bend.file()) succeeds }
}

test "lanes that only run the other way, or that part at a joint, aren't checked" {
  oncoming = `{"lanes":[{"points_mm":[[0,0],[100000,0],[160000,60000]]},`
    + `{"points_mm":[[157879,62121],[98757,3000],[0,3000]]}]}`
  expect road_file.parse(oncoming) succeeds
  expect road_file.parse(bend_joint.replace(`, "left": 3`, "")) succeeds
}

test "cars could touch across two joints, if those are close together and askew" {
  file = `{"lanes":[{"points_mm":[[-90000,-52000],[0,0]],"left":1,"next":[2]},`
    + `{"points_mm":[[-91750,-49000],[-2600,3200]],"next":[3]},`
    + `{"points_mm":[[0,0],[5000,0]],"left":3,"next":[4]},`
    + `{"points_mm":[[-2600,3200],[2400,3200]],"next":[5]},`
    + `{"points_mm":[[5000,0],[95000,52000]],"left":5},{"points_mm":[[2400,3200],[93250,55000]]}]}`
  expect road_file.parse(file) fails road_file.Invalid.too_close(0, 5)
}

test "a fast car clears one that stands at the corner, in the next lane" {
  var scene = Scene(bend_wide.replace(`"cars": 2`, `"cars": 1, "speed_limit_kmh": 130`))
  scene.put(0, Motion { ..parked(0, 99_650), speed: 35 * meter })
  scene.put(1, parked(1, 98_675))
  scene.run_until(10)
}

// Somewhere in the last meter of a segment, or in the first few millimeters of the next.
fn Bend.near_corner(self, network: road.Road, edit rng: random.Rng, row: Int, at: Int) -> Motion {
  piece = @joints.find_last_where(joint => joint < at) else panic("the first joint is 0")
  points = @rows[row][@joints[piece]..=at]
  var along = 0
  for end in 1..points.size {
    along += (points[end] - points[end - 1]).length().floor().to_int_clamped(0, 99_000) * 1000
  }

  lane = u16(2 * piece + row)
  if rng.chance(0.5) {
    return Motion { lane, along, speed: meter / 10 }.predicted(network)
  }

  Motion { lane, along: max(along - rng.below(meter), 0), speed: rng.below(56 * meter) }
}

test "on a bend that's accepted, cars side by side never touch, at any speeds" (seed: u32) {
  bend = Bend(seed)
  network = road_file.parse(bend.file()) catch _ { return }
  var rng = random.new(seed)
  for _ in 0..200 {
    corner = rng.between(1, bend.rows[0].size - 1)
    before = List.filled_by(2, row => some(bend.near_corner(network, edit rng, row, corner)))
    expect contact.find(network, before, before.map(car => carried_on(network, car))) == []
  }
}
