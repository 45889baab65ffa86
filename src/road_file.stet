// Reads the file that describes the road network, and refuses one that makes no sense.
must only panic explicitly

import json { Json }
import ./ground
import ./road {
  Corner, Lane, LaneId, Line, Road, max_cars, max_lane_spacing, max_lanes, min_lane_spacing, on_map,
}
import ./units { in_meters, meter }

// The least room that a computer car has when it starts.
const min_car_spacing = 10 * meter

// In meters. Points are whole millimeters, so on a slant that spacing can't be met exactly.
const spacing_slack = 0.0009

type KilometersPerHour = Int where 1 <= it <= 200

data LaneEntry {
  points_mm: List<Corner>,
  next: List<LaneId> = [],
  speed_limit_kmh: KilometersPerHour = 50,
  junction: u16? = none,
  cars: u16 = 0,
  left: LaneId? = none,
}

data RoadFile is Json { lanes: List<LaneEntry> }

pub table LaneProblem | message: LogLine {
  repeated_point      | "has the same point twice in a row"
  wrong_length        | "must be from 5 m to 1,000 km long"
  unknown_next        | "leads to a lane that doesn't exist"
  gap                 | "leads to a lane that doesn't begin where it ends"
  crowded             | "has more than one car for each 10 m"
  cars_in_junction    | "is in a junction, where no car can start"
}

pub table LeftProblem | message: LogLine {
  unknown             | "there's no such lane"
  taken               | "so does another lane"
  in_junction         | "one of them is in a junction"
  point_count         | "they don't have equally many points"
  not_beside          | "that doesn't run the same way from end to end, 2.5 to 5 m to its left"
}

const bend_remedy: LogLine = "draw the bend with more points or the lanes further apart"

pub type Invalid =
  | lane(index: Int, problem: LaneProblem)
  | left(index: Int, left: LaneId, problem: LeftProblem)
  | too_close(one: LaneId, other: LaneId)
  | lane_count
  | car_count

pub Invalid is Shown {
  fn text(self) -> LogLine {
    match self {
      :lane(index, problem) => "lane {index} {problem.message}"
      :left(index, left, problem) =>
        "lane {index} has lane {left} as its left, but {problem.message}"
      :too_close(one, other) => "cars in lane {one} and lane {other} could touch, so {bend_remedy}"
      :lane_count => "there must be from 1 to 65,536 lanes"
      :car_count => "there can be at most {max_cars} computer cars"
    }
  }
}

pub fn parse(file: [u8]) -> Road {
  entries = json.decode_strict<RoadFile>(file).lanes
  if not 1 <= entries.size <= max_lanes { fail Invalid.lane_count }

  if entries.sum(entry => Int(entry.cars)) > max_cars { fail Invalid.car_count }

  var lanes = List<Lane>()
  for index, entry in entries {
    invariant lanes.sum(lane => Int(lane.cars)) == entries[..index].sum(each => Int(each.cars))

    lanes.push(build_lane(entry, entries) catch problem { fail Invalid.lane(index, problem) })
  }

  var taken = Set<LaneId>()
  for index, entry in entries {
    invariant every at in 0..index { entries[at].left is not some(id) or id < entries.size }

    left = entry.left else continue
    check_left(entry, left, entries) catch problem { fail Invalid.left(index, left, problem) }
    if not taken.add(left) { fail Invalid.left(index, left, :taken) }
  }

  road = Road.new(lanes)
  if too_close(road) is some((one, other)) { fail Invalid.too_close(one, other) }
  road
}

fn build_lane(entry: LaneEntry, entries: [LaneEntry]) -> Lane fails LaneProblem {
  claim if succeeds {
    result.is_unlinked()
      and result.neighbor(:left) == entry.left
      and result.cars == entry.cars
      and result.next.all(id => id < entries.size)
  }

  LaneEntry { points_mm, next, speed_limit_kmh, junction, cars, left } = entry
  speed_limit = u32(speed_limit_kmh * 1000 * meter / 3600)
  lane = Lane.new(points_mm, next, speed_limit, junction, cars, left) catch flaw {
    match flaw {
      :repeated_point => fail :repeated_point
      :wrong_length => fail :wrong_length
    }
  }

  for id in next {
    following = entries.get(id) else fail :unknown_next
    if following.points_mm.first() != points_mm.last() { fail :gap }
  }

  if Int(cars) * min_car_spacing > lane.length { fail :crowded }
  if cars > 0 and junction is not none { fail :cars_in_junction }
  lane
}

fn check_left(entry: LaneEntry, id: LaneId, entries: [LaneEntry]) fails LeftProblem {
  claim if succeeds { id < entries.size }

  left = entries.get(id) else fail :unknown
  if entry.junction is not none or left.junction is not none { fail :in_junction }
  if entry.points_mm.size != left.points_mm.size { fail :point_count }

  for at in 1..entry.points_mm.size {
    own = Line { from: on_map(entry.points_mm[at - 1]), to: on_map(entry.points_mm[at]) }
    other = Line { from: on_map(left.points_mm[at - 1]), to: on_map(left.points_mm[at]) }
    if not has_on_left(own, other) { fail :not_beside }
  }
}

fn has_on_left(own: Line, other: Line) -> Bool {
  way = own.to - own.from
  ends = [other.from - own.from, other.to - own.to]
  distances = [
    own.distance_to(other.from),
    own.distance_to(other.to),
    other.distance_to(own.from),
    other.distance_to(own.to),
  ]
  way.dot(other.to - other.from) > 0.0
    and ends.all(each => way.cross(each) > 0.0)
    and ends.all(each => each.length() <= in_meters(max_lane_spacing) + spacing_slack)
    and distances.all(each => each >= in_meters(min_lane_spacing) - spacing_slack)
}

// Two lanes side by side, or across a joint from each other, in which cars could touch.
fn too_close(road: Road) -> (LaneId, LaneId)? {
  for id, lane in road.lanes {
    own = Pair { right: LaneId(id), left: lane.neighbor(:left) else continue }
    var suspects: List<(LaneId, LaneId)> = [(own.right, own.left)]
    for onward in own.within_reach(road) {
      if onward != own {
        suspects.extend([(own.right, onward.left), (own.left, onward.right)])
      }
    }

    for (one, other) in suspects {
      if ground.could_touch(road.lane(one), road.lane(other)) { return (one, other) }
    }
  }

  none
}

data Pair { right: LaneId, left: LaneId }

// The ways in which both lanes go on side by side.
fn Pair.next(self, road: Road) -> List<Pair> {
  road.lane(@right).next.filter_map(right => {
    left = try road.lane(right).neighbor(:left)
    if road.lane(@left).next.has(left) { Pair { right, left } } else { none }
  })
}

// Two lanes' joints may be nearly 5 m askew, so a car can reach right across a lane of under 10 m.
fn Pair.within_reach(self, road: Road) -> List<Pair> {
  next = @next(road)
  short = next.filter(pair => [pair.right, pair.left].any(id => road.lane(id).length < 10 * meter))
  next + short.flat_map(pair => pair.next(road))
}
