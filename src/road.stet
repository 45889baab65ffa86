// The road network, and the file that describes it.
must only panic explicitly

import json { Json }
import vectors { Vec2, vec2 }
import ./ground
import ./units { in_meters, in_micrometers, meter, millimeter }

// A lane is longer than any car travels in a tick, so a step never skips one.
pub const min_lane_length = 5 * meter
pub const max_lane_length = 1_000_000 * meter

const max_lanes = 65_536
pub const max_cars = 5000

// The least room that a computer car has when it starts.
const min_car_spacing = 10 * meter

// How far apart lanes side by side are.
pub const min_lane_spacing = 2500 * millimeter
pub const max_lane_spacing = 5 * meter

// In meters. Points are whole millimeters, so on a slant that spacing can't be met exactly.
const spacing_slack = 0.0009

pub type LaneId = u16
pub type LaneLength = Int where min_lane_length <= it <= max_lane_length

// In meters, on the map.
pub type Point = Vec2<F64>

type Coordinate = Int where -1_000_000_000 <= it <= 1_000_000_000
type KilometersPerHour = Int where 1 <= it <= 200

data LaneEntry {
  points_mm: List<(Coordinate, Coordinate)>,
  next: List<LaneId> = [],
  speed_limit_kmh: KilometersPerHour = 50,
  junction: u16? = none,
  cars: u16 = 0,
  left: LaneId? = none,
}

data RoadFile is Json { lanes: List<LaneEntry> }

// A straight piece of a lane, which begins `along` it. `direction` has length 1.
data Segment { along: Size, start: Point, direction: Point }

// The opposite corners of the smallest upright rectangle that holds a lane's points.
data Bounds { low: Point, high: Point }

pub table Side | sign: Int {
  left         | 1
  right        | -1
}

pub type Lane {
  pub readonly length: LaneLength,
  pub readonly next: List<LaneId>,  // A prediction follows the first.
  pub readonly previous: List<LaneId>,
  pub readonly speed_limit: u32,  // in micrometers a second
  pub readonly junction: u16?,
  pub readonly cars: u16,  // how many computer cars start here
  left: LaneId?,
  right: LaneId?,
  segments: List<Segment>,
  bounds: Bounds,
}
  claim @segments.size > 0 and @segments[0].along == 0

pub type Road { pub readonly lanes: List<Lane> }
  claim 1 <= @lanes.size <= max_lanes
  claim @lanes.sum(lane => Int(lane.cars)) <= max_cars
  // No lane leads off the map.
  claim every lane in @lanes {
    every id in lane.next { id < @lanes.size }
  }
  claim every lane in @lanes {
    every id in lane.previous { id < @lanes.size }
  }
  claim every lane in @lanes {
    (lane.left is not some(left) or left < @lanes.size)
      and (lane.right is not some(right) or right < @lanes.size)
  }

pub table LaneProblem | message: LogLine {
  repeated_point      | "has the same point twice in a row"
  wrong_length        | "must be from 5 m to 1,000 km long"
  unknown_next        | "leads to a lane that doesn't exist"
  gap                 | "leads to a lane that doesn't begin where it ends"
  crowded             | "has more than one car for each 10 m"
  cars_in_junction    | "is in a junction, where no car can start"
}

pub table LeftProblem | message: LogLine {
  unknown             | "there's no such lane"
  taken               | "so does another lane"
  in_junction         | "one of them is in a junction"
  point_count         | "they don't have equally many points"
  not_beside          | "that doesn't run the same way from end to end, 2.5 to 5 m to its left"
}

const bend_remedy: LogLine = "draw the bend with more points or the lanes further apart"

pub type Invalid =
  | lane(index: Int, problem: LaneProblem)
  | left(index: Int, left: LaneId, problem: LeftProblem)
  | too_close(one: LaneId, other: LaneId)
  | lane_count
  | car_count

pub Invalid is Shown {
  fn text(self) -> LogLine {
    match self {
      :lane(index, problem) => "lane {index} {problem.message}"
      :left(index, left, problem) =>
        "lane {index} has lane {left} as its left, but {problem.message}"
      :too_close(one, other) => "cars in lane {one} and lane {other} could touch, so {bend_remedy}"
      :lane_count => "there must be from 1 to 65,536 lanes"
      :car_count => "there can be at most {max_cars} computer cars"
    }
  }
}

pub fn parse(file: [u8]) -> Road {
  entries = json.decode_strict<RoadFile>(file).lanes
  if not 1 <= entries.size <= max_lanes { fail Invalid.lane_count }

  if entries.sum(entry => Int(entry.cars)) > max_cars { fail Invalid.car_count }

  var lanes = List<Lane>()
  for index, entry in entries {
    invariant lanes.sum(lane => Int(lane.cars)) == entries[..index].sum(each => Int(each.cars))

    lanes.push(build_lane(entry, entries) catch problem { fail Invalid.lane(index, problem) })
  }

  for index, entry in entries {
    for id in entry.next {
      edit following = lanes.get(id) else panic("`build_lane` has checked it")
      following.previous.push(LaneId(index))
    }

    left = entry.left else continue
    check_left(entry, left, entries) catch problem { fail Invalid.left(index, left, problem) }
    if lanes[left].right is not none { fail Invalid.left(index, left, :taken) }
    lanes[index].left = left
    lanes[left].right = LaneId(index)
  }

  road = Road { lanes }
  if ground.too_close(road) is some((one, other)) { fail Invalid.too_close(one, other) }
  road
}

fn build_lane(entry: LaneEntry, entries: [LaneEntry]) -> Lane fails LaneProblem {
  claim if succeeds {
    result.previous.is_empty()
      and not result.has_neighbor()
      and result.cars == entry.cars
      and result.next.all(id => id < entries.size)
  }

  (segments, length) = measure(entry.points_mm)
  for id in entry.next {
    following = entries.get(id) else fail :unknown_next
    if following.points_mm.first() != entry.points_mm.last() { fail :gap }
  }

  if Int(entry.cars) * min_car_spacing > length { fail :crowded }
  if entry.cars > 0 and entry.junction is not none { fail :cars_in_junction }

  speed_limit = u32(entry.speed_limit_kmh * 1000 * meter / 3600)
  Lane {
    length,
    next: entry.next,
    previous: [],
    speed_limit,
    junction: entry.junction,
    cars: entry.cars,
    left: none,
    right: none,
    segments,
    bounds: bounds_of(entry.points_mm),
  }
}

fn bounds_of(points: [(Coordinate, Coordinate)]) -> Bounds {
  far = vec2(F64.infinity(), F64.infinity())
  var low = far, high = -far
  for point in points {
    (low, high) = (low.min(on_map(point)), high.max(on_map(point)))
  }

  Bounds { low, high }
}

// Each segment's length is rounded down to a millimeter, as PROTOCOL.md tells simulators to do.
fn measure(points: [(Coordinate, Coordinate)]) -> (List<Segment>, LaneLength) fails LaneProblem {
  var segments = List<Segment>(), along = 0
  for at in 1..points.size {
    (x, y) = points[at - 1]
    (dx, dy) = (points[at].0 - x, points[at].1 - y)
    if dx == 0 and dy == 0 { fail :repeated_point }

    direction = vec2(F64(dx), F64(dy)).normalize_or_zero()
    segments.push(Segment { along, start: on_map(points[at - 1]), direction })
    along += (dx * dx + dy * dy).isqrt() * millimeter
    if along > max_lane_length { fail :wrong_length }
  }

  (segments, LaneLength.of(along) else fail :wrong_length)
}

fn on_map(point: (Coordinate, Coordinate)) -> Point {
  vec2(in_meters(point.0 * millimeter), in_meters(point.1 * millimeter))
}

fn check_left(entry: LaneEntry, id: LaneId, entries: [LaneEntry]) fails LeftProblem {
  claim if succeeds { id < entries.size }

  left = entries.get(id) else fail :unknown
  if entry.junction is not none or left.junction is not none { fail :in_junction }
  if entry.points_mm.size != left.points_mm.size { fail :point_count }

  for at in 1..entry.points_mm.size {
    own = Line { from: on_map(entry.points_mm[at - 1]), to: on_map(entry.points_mm[at]) }
    other = Line { from: on_map(left.points_mm[at - 1]), to: on_map(left.points_mm[at]) }
    if not own.has_on_left(other) { fail :not_beside }
  }
}

pub data Line { from: Point, to: Point }

fn Line.has_on_left(self, other: Line) -> Bool {
  way = @to - @from
  ends = [other.from - @from, other.to - @to]
  distances = [
    @distance_to(other.from),
    @distance_to(other.to),
    other.distance_to(@from),
    other.distance_to(@to),
  ]
  way.dot(other.to - other.from) > 0.0
    and ends.all(each => way.cross(each) > 0.0)
    and ends.all(each => each.length() <= in_meters(max_lane_spacing) + spacing_slack)
    and distances.all(each => each >= in_meters(min_lane_spacing) - spacing_slack)
}

pub fn Line.distance_to(self, point: Point) -> F64 {
  if @to == @from { return (point - @from).length() }
  way = @to - @from
  fraction = ((point - @from).dot(way) / way.length_squared()).clamp(0.0, 1.0)
  (point - @from.mix(@to, fraction)).length()
}

pub fn Road.lane(self, id: LaneId) -> read Lane {
  @lanes.get(id) else panic("a lane's number is checked where it comes in")
}

pub fn Lane.neighbor(self, side: Side) -> LaneId? {
  match side {
    :left => @left
    :right => @right
  }
}

pub fn Lane.has_neighbor(self) -> Bool { @left is not none or @right is not none }

// Whether the lane has no corner between these two places.
pub fn Lane.is_straight(self, from: Size, to: Size) -> Bool {
  claim never panics

  @segment_at(from).along == @segment_at(to).along
}

// A quick test, which rules out most lanes that are further than this many meters from the point.
pub fn Lane.may_come_within(self, distance: F64, point: Point) -> Bool {
  @bounds.low.x - distance <= point.x <= @bounds.high.x + distance
    and @bounds.low.y - distance <= point.y <= @bounds.high.y + distance
}

// Where the next corner is, or else the lane's end.
pub fn Lane.straight_until(self, along: Size) -> Size {
  claim never panics

  @segments.get(@segment_number(along) + 1)?.along else @length
}

fn Lane.segment_at(self, along: Size) -> read Segment {
  claim never panics

  @segments[@segment_number(along)]
}

fn Lane.segment_number(self, along: Size) -> Size {
  claim never panics
  claim result < @segments.size

  Size.of(@segments.partition_point(each => each.along <= along) - 1)
    else panic("a lane's first segment begins at 0")
}

// Where a car's center is on the map, and which way its lane runs there.
pub data Pose { center: Point, direction: Point }

// `offset` is to the left of the lane's center line.
pub fn Lane.pose(self, along: Size, offset: Int) -> Pose {
  claim never panics

  segment = @segment_at(along)
  forward = segment.direction.scale(in_meters(along - segment.along))
  left = segment.direction.perpendicular().scale(in_meters(offset))
  Pose { center: segment.start + forward + left, direction: segment.direction }
}

// A place on a lane's center line.
pub data Place { lane: LaneId, along: Int where 0 <= it <= max_lane_length }

pub fn Place.is_on(self, road: Road) -> Bool {
  @lane < road.lanes.size and @along <= road.lanes[@lane].length
}

pub fn Place.pose(self, road: Road) -> Pose { road.lane(@lane).pose(@along, 0) }

// `point` is somewhere across the road from `place`. Returns where the lane on that side comes
// nearest to it, which may be just over a joint where both lanes go on side by side.
pub fn Road.beside(self, place: Place, side: Side, point: Point) -> Place? {
  proved require place.lane < @lanes.size
  claim never panics
  claim (result is none) == (@lanes[place.lane].neighbor(side) is none)
  claim if result is some(found) { found.is_on(self) }

  own = @lane(place.lane)
  var lane = try own.neighbor(side)
  var along = @lane(lane).level_with(point, own.segment_number(place.along))
  if along > @lane(lane).length and @paired(own.next, side, @lane(lane).next) is some(next) {
    lane = next
    along = @lane(next).level_with(point, 0)
  } else if along < 0 and @paired(own.previous, side, @lane(lane).previous) is some(previous) {
    lane = previous
    along = @lane(previous).level_with(point, @lane(previous).segments.size)
  }

  Place { lane, along: along.clamp(0, @lane(lane).length) }
}

// The first of `others` that's on this side of one of `lanes`.
fn Road.paired(self, lanes: [LaneId], side: Side, others: [LaneId]) -> LaneId? {
  proved require every id in lanes { id < @lanes.size }
  claim never panics
  claim if result is some(id) { id < @lanes.size }

  for id in lanes {
    if @lane(id).neighbor(side) is some(other) and others.has(other) { return other }
  }

  none
}

// How far along the lane the point is, looking from this segment, or else from the last. The result
// is off the lane if the point is beyond either end.
fn Lane.level_with(self, point: Point, segment: Size) -> Int {
  claim never panics

  last = @segments.size - 1
  var at = min(segment, last)
  while at > 0 and @segments[at].level_with(point) < @segments[at].along { at -= 1 }
  while at < last and @segments[at].level_with(point) > @segments[at + 1].along { at += 1 }

  // Outside a corner, a point is level with neither segment.
  along = @segments[at].level_with(point)
  if at > 0 { max(along, @segments[at].along) } else { along }
}

fn Segment.level_with(self, point: Point) -> Int {
  @along + in_micrometers((point - @start).dot(@direction))
}
