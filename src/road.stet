// The road network: how its lanes are joined, and where they are on the map.
must only panic explicitly

import vectors { Vec2, vec2 }
import ./units { in_meters, in_micrometers, meter, millimeter }

// A lane is longer than any car travels in a tick, so a step never skips one.
pub const min_lane_length = 5 * meter
pub const max_lane_length = 1_000_000 * meter

pub const max_lanes = 65_536
pub const max_cars = 5000

// How far apart lanes side by side are.
pub const min_lane_spacing = 2500 * millimeter
pub const max_lane_spacing = 5 * meter

pub type LaneId = u16
pub type LaneLength = Int where min_lane_length <= it <= max_lane_length

// In meters, on the map.
pub type Point = Vec2<F64>

// One of the points that a lane is drawn through, in whole millimeters.
pub type Corner = (Coordinate, Coordinate)
pub type Coordinate = Int where -1_000_000_000 <= it <= 1_000_000_000

// A straight piece of a lane, which begins `along` it. `direction` has length 1.
data Segment { along: Size, start: Point, direction: Point }

// The opposite corners of the smallest upright rectangle that holds a lane's points.
data Bounds { low: Point, high: Point }

pub table Side | sign: Int {
  left         | 1
  right        | -1
}

pub type Lane {
  pub readonly length: LaneLength,
  pub readonly next: List<LaneId>,  // A prediction follows the first.
  pub readonly previous: List<LaneId>,
  pub readonly speed_limit: u32,  // in micrometers a second
  pub readonly junction: u16?,
  pub readonly cars: u16,  // how many computer cars start here
  left: LaneId?,
  right: LaneId?,
  segments: List<Segment>,
  bounds: Bounds,
}
  claim @segments.size > 0 and @segments[0].along == 0

pub type Road { pub readonly lanes: List<Lane> }
  claim 1 <= @lanes.size <= max_lanes
  claim @lanes.sum(lane => Int(lane.cars)) <= max_cars
  // No lane leads off the map.
  claim every lane in @lanes {
    every id in lane.next { id < @lanes.size }
  }
  claim every lane in @lanes {
    every id in lane.previous { id < @lanes.size }
  }
  claim every lane in @lanes {
    (lane.left is not some(left) or left < @lanes.size)
      and (lane.right is not some(right) or right < @lanes.size)
  }

// Why no lane can be drawn through some points.
pub type Flaw = repeated_point | wrong_length

pub fn Lane.new(
  points: [Corner],
  next: [LaneId],
  speed_limit: u32,
  junction: u16?,
  cars: u16,
  left: LaneId?,
) -> Lane fails Flaw {
  claim if succeeds {
    result.is_unlinked() and result.next == next and result.cars == cars and result.left == left
  }

  (segments, length) = measure(points)
  bounds = bounds_of(points)
  Lane {
    length,
    next,
    previous: [],
    speed_limit,
    junction,
    cars,
    left,
    right: none,
    segments,
    bounds,
  }
}

// Whether the lane has yet to learn which lanes lead to it, and which is on its right.
pub spec fn Lane.is_unlinked(self) -> Bool { @previous.is_empty() and @right is none }

// Links each lane back to those that have it as a `next` or a `left`.
pub fn Road.new(take lanes: List<Lane>) -> Road {
  proved require 1 <= lanes.size <= max_lanes and lanes.sum(lane => Int(lane.cars)) <= max_cars
  proved require every lane in lanes {
    lane.is_unlinked()
      and lane.next.all(id => id < lanes.size)
      and (lane.neighbor(:left) is not some(left) or left < lanes.size)
  }

  for index in 0..lanes.size {
    for id in copy lanes[index].next { lanes[id].previous.push(LaneId(index)) }
    if lanes[index].left is some(left) { lanes[left].right = LaneId(index) }
  }

  Road { lanes }
}

fn bounds_of(points: [Corner]) -> Bounds {
  far = vec2(F64.infinity(), F64.infinity())
  var low = far, high = -far
  for point in points {
    (low, high) = (low.min(on_map(point)), high.max(on_map(point)))
  }

  Bounds { low, high }
}

// Each segment's length is rounded down to a millimeter, as PROTOCOL.md tells simulators to do.
fn measure(points: [Corner]) -> (List<Segment>, LaneLength) fails Flaw {
  var segments = List<Segment>(), along = 0
  for at in 1..points.size {
    (x, y) = points[at - 1]
    (dx, dy) = (points[at].0 - x, points[at].1 - y)
    if dx == 0 and dy == 0 { fail :repeated_point }

    direction = vec2(F64(dx), F64(dy)).normalize_or_zero()
    segments.push(Segment { along, start: on_map(points[at - 1]), direction })
    along += (dx * dx + dy * dy).isqrt() * millimeter
    if along > max_lane_length { fail :wrong_length }
  }

  (segments, LaneLength.of(along) else fail :wrong_length)
}

pub fn on_map(point: Corner) -> Point {
  vec2(in_meters(point.0 * millimeter), in_meters(point.1 * millimeter))
}

pub data Line { from: Point, to: Point }

pub fn Line.distance_to(self, point: Point) -> F64 {
  if @to == @from { return (point - @from).length() }
  way = @to - @from
  fraction = ((point - @from).dot(way) / way.length_squared()).clamp(0.0, 1.0)
  (point - @from.mix(@to, fraction)).length()
}

pub fn Road.lane(self, id: LaneId) -> read Lane {
  @lanes.get(id) else panic("a lane's number is checked where it comes in")
}

pub fn Lane.neighbor(self, side: Side) -> LaneId? {
  match side {
    :left => @left
    :right => @right
  }
}

pub fn Lane.has_neighbor(self) -> Bool { @left is not none or @right is not none }

// Whether the lane has no corner between these two places.
pub fn Lane.is_straight(self, from: Size, to: Size) -> Bool {
  claim never panics

  @segment_at(from).along == @segment_at(to).along
}

// A quick test, which rules out most lanes that are further than this many meters from the point.
pub fn Lane.may_come_within(self, distance: F64, point: Point) -> Bool {
  @bounds.low.x - distance <= point.x <= @bounds.high.x + distance
    and @bounds.low.y - distance <= point.y <= @bounds.high.y + distance
}

// Where the next corner is, or else the lane's end.
pub fn Lane.straight_until(self, along: Size) -> Size {
  claim never panics

  @segments.get(@segment_number(along) + 1)?.along else @length
}

fn Lane.segment_at(self, along: Size) -> read Segment {
  claim never panics

  @segments[@segment_number(along)]
}

fn Lane.segment_number(self, along: Size) -> Size {
  claim never panics
  claim result < @segments.size

  Size.of(@segments.partition_point(each => each.along <= along) - 1)
    else panic("a lane's first segment begins at 0")
}

// Where a car's center is on the map, and which way its lane runs there.
pub data Pose { center: Point, direction: Point }

// `offset` is to the left of the lane's center line.
pub fn Lane.pose(self, along: Size, offset: Int) -> Pose {
  claim never panics

  segment = @segment_at(along)
  forward = segment.direction.scale(in_meters(along - segment.along))
  left = segment.direction.perpendicular().scale(in_meters(offset))
  Pose { center: segment.start + forward + left, direction: segment.direction }
}

// A place on a lane's center line.
pub data Place { lane: LaneId, along: Int where 0 <= it <= max_lane_length }

pub fn Place.is_on(self, road: Road) -> Bool {
  @lane < road.lanes.size and @along <= road.lanes[@lane].length
}

pub fn Place.pose(self, road: Road) -> Pose { road.lane(@lane).pose(@along, 0) }

// `point` is somewhere across the road from `place`. Returns where the lane on that side comes
// nearest to it, which may be just over a joint where both lanes go on side by side.
pub fn Road.beside(self, place: Place, side: Side, point: Point) -> Place? {
  proved require place.lane < @lanes.size
  claim never panics
  claim (result is none) == (@lanes[place.lane].neighbor(side) is none)
  claim if result is some(found) { found.is_on(self) }

  own = @lane(place.lane)
  var lane = try own.neighbor(side)
  var along = @lane(lane).level_with(point, own.segment_number(place.along))
  if along > @lane(lane).length and @paired(own.next, side, @lane(lane).next) is some(next) {
    lane = next
    along = @lane(next).level_with(point, 0)
  } else if along < 0 and @paired(own.previous, side, @lane(lane).previous) is some(previous) {
    lane = previous
    along = @lane(previous).level_with(point, @lane(previous).segments.size)
  }

  Place { lane, along: along.clamp(0, @lane(lane).length) }
}

// The first of `others` that's on this side of one of `lanes`.
fn Road.paired(self, lanes: [LaneId], side: Side, others: [LaneId]) -> LaneId? {
  proved require every id in lanes { id < @lanes.size }
  claim never panics
  claim if result is some(id) { id < @lanes.size }

  for id in lanes {
    if @lane(id).neighbor(side) is some(other) and others.has(other) { return other }
  }

  none
}

// How far along the lane the point is, looking from this segment, or else from the last. The result
// is off the lane if the point is beyond either end.
fn Lane.level_with(self, point: Point, segment: Size) -> Int {
  claim never panics

  last = @segments.size - 1
  var at = min(segment, last)
  while at > 0 and @segments[at].level_with(point) < @segments[at].along { at -= 1 }
  while at < last and @segments[at].level_with(point) > @segments[at + 1].along { at += 1 }

  // Outside a corner, a point is level with neither segment.
  along = @segments[at].level_with(point)
  if at > 0 { max(along, @segments[at].along) } else { along }
}

fn Segment.level_with(self, point: Point) -> Int {
  @along + in_micrometers((point - @start).dot(@direction))
}
