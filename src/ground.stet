// The ground that a car covers on the map, as it keeps to a lane's center line.
must only panic explicitly

import ./footprint { Sweep }
import ./motion { Motion }
import ./road { Lane, Line, Pose, Road }
import ./units { in_meters, in_micrometers, meter }

// In meters. Cars that come this near are taken to touch, which allows for rounding.
const margin = 0.02

// In meters. Cars whose centers are further apart than this don't touch, however they point.
pub const reach = 5.0

// Each segment's length is rounded down, so a lane with tiny ones is longer on the map, but by less
// than this factor.
const max_stretch = 1.5

// A straight part of a lane, and a car's way from one end of it to the other.
data Run { from: Size, to: Size, sweep: Sweep }

// It ends at the next corner, or else at `limit`.
fn Run.new(lane: Lane, from: Size, limit: Size) -> Run {
  claim never panics

  (start, to) = (lane.pose(from, 0), min(lane.straight_until(from), limit))
  Run { from, to, sweep: Sweep { start, travel: start.direction.scale(in_meters(to - from)) } }
}

fn runs(lane: Lane, from: Size, to: Size) -> List<Run> {
  claim never panics

  var found = List<Run>(), along = from
  loop {
    run = Run(lane, along, to)
    found.push(run)
    along = run.to
    if along >= min(to, lane.length) { return found }
  }
}

// The way that a car goes in one tick, if it's driving over a corner or a joint on a center line.
pub fn turn(road: Road, from: Motion, to: Motion) -> List<Sweep>? {
  proved require from.is_on(road) and to.is_on(road)
  claim never panics

  if from.offset != 0 or to.offset != 0 or from.speed < 0 { return none }

  lane = road.lane(from.lane)
  way = if from.lane == to.lane and from.along <= to.along {
    if to.along < lane.straight_until(from.along) { return none }
    runs(lane, from.along, to.along)
  } else {
    runs(lane, from.along, lane.length) + runs(road.lane(to.lane), 0, to.along)
  }

  way.map(run => run.sweep)
}

pub fn overlaps(one: [Sweep], other: [Sweep]) -> Bool {
  one.any(a => other.any(b => footprint.share_ground(a, b, margin)))
}

// The runs on which a car would touch the other, wherever that is in its sweep.
fn runs_meeting(lane: Lane, other: Sweep) -> List<Run> {
  claim never panics

  path = Line { from: other.start.center, to: other.center_at(1.0) }
  var found = List<Run>(), along = 0
  while along < lane.length {
    run = Run(lane, along, lane.length)
    if footprint.share_ground(run.sweep, other, margin) { found.push(run) }

    // However the lane winds, it has at least this far to go before it's within reach.
    spare = (path.distance_to(run.sweep.start.center) - reach) / max_stretch
    along = max(run.to, along + in_micrometers(spare))
  }

  found
}

// A car touches another while its center is between `from` and `to`. At `level`, the other's center
// is neither ahead of it nor behind.
pub data Span { from: Position, to: Position, level: Position }

// A distance from the start of a lane, which may be beyond either end.
pub type Position = Int where -(1 << 60) <= it <= 1 << 60

// Where a car in this lane would touch one that stands at `other`, in order.
pub fn spans_touching(lane: Lane, other: Pose) -> List<Span> {
  claim never panics

  var spans = List<Span>()
  for run in runs_meeting(lane, Sweep.still(other)) {
    span = run.span_touching(other) else continue
    if edit spans.last() is some(last) and last.to >= span.from {
      if last.level > last.to { last.level = span.level }
      last.to = span.to
    } else {
      spans.push(span)
    }
  }

  spans
}

fn Run.span_touching(self, other: Pose) -> Span? {
  claim never panics

  start = @sweep.start
  backward = Sweep.between(Pose { ..start, center: @sweep.center_at(1.0) }, start)
  first = try footprint.first_touch(@sweep, Sweep.still(other), margin)
  last = try footprint.first_touch(backward, Sweep.still(other), margin)
  length = in_meters(@to - @from)
  Span {
    from: @from + in_micrometers(first.fraction * length),
    to: @to - in_micrometers(last.fraction * length),
    level: @from + in_micrometers((other.center - start.center).dot(start.direction)),
  }
}

// Whether a car anywhere in one lane could touch a car anywhere in the other.
pub fn could_touch(one: Lane, other: Lane) -> Bool {
  runs(one, 0, one.length).any(run => not runs_meeting(other, run.sweep).is_empty())
}
