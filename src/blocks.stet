// Where a computer car would touch a standing driver, if it kept to its route. This is worked out
// on the map, so it goes for a driver in any lane, with any offset.
part of drivers

// Following a driver by lane leaves 2 m, which is enough if the touch is only this much nearer.
const following_slack = meter

// A part of a lane in which a car would touch a driver. `driver` is a position in `Drivers.all`.
data Block { span: Span, driver: Size }

data Blocks {
  by_lane: Map<Size, List<Block>>,  // in order along it
  has_any: List<Bool>,              // for each lane, which saves most lookups
}

spec fn are_all_for(by_lane: Map<Size, List<Block>>, drivers: [Driver]) -> Bool {
  every _, blocks in by_lane {
    every block in blocks { block.driver < drivers.size }
  }
}

fn Blocks.new(road: Road, drivers: [Driver]) -> Blocks {
  claim never panics
  claim are_all_for(result.by_lane, drivers)

  var standing = List<(Size, Pose)>()
  for at, driver in drivers {
    invariant every each in standing { each.0 < drivers.size }

    if driver.is_standing() { standing.push((at, driver.pose)) }
  }

  var by_lane = Map<Size, List<Block>>(), has_any = List.filled(road.lanes.size, false)
  for id, lane in road.lanes {
    var blocks = List<Block>()
    for (driver, pose) in standing {
      if not lane.may_come_within(ground.reach, pose.center) { continue }
      for span in ground.spans_touching(lane, pose) { blocks.push(Block { span, driver }) }
    }

    if blocks.is_empty() { continue }
    blocks.sort_by_int(each => each.span.from)
    by_lane[id] = blocks
    has_any[id] = true
  }

  Blocks { by_lane, has_any }
}

// A quick test, which rules out most routes.
fn Blocks.are_on(self, legs: [Leg]) -> Bool {
  not @by_lane.is_empty() and legs.any(leg => @has_any.get(leg.lane) == true)
}

// A stray is a standing driver who is in the way of a route, and isn't seen there as an occupant.
// Returns the nearest.
pub fn Drivers.stray_ahead(self, legs: [Leg]) -> Sighting? {
  claim never panics

  if not @blocks.are_on(legs) { return none }

  reach = sight - 2 * half_length - following_slack
  gap = try @meetings(legs, reach).first_where(each => not each.is_followed(legs))?.gap
  Sighting { is_driver: true, distance: gap + 2 * half_length, gap, speed: 0 }
}

// Whether the car has to brake as hard as it can for a driver, who may be hidden behind another
// car.
pub fn Drivers.is_last_chance(self, own: Occupant, legs: [Leg]) -> Bool {
  claim never panics

  @blocks.are_on(legs)
    and not @meetings(legs, in_micrometers(driving.last_chance(in_meters(own.speed)))).is_empty()
}

// The standing drivers within this many meters of a car, unless it's touching them already.
pub fn Drivers.standing_near(self, car: Pose, distance: F64) -> List<Sweep> {
  claim never panics

  @all
    .filter(
      driver => driver.is_standing() and (driver.pose.center - car.center).length() <= distance
    )
    .map(driver => Sweep.still(driver.pose))
    .filter(driver => not ground.overlaps([Sweep.still(car)], [driver]))
}

// `gap` is how far the car can go before it touches the driver.
data Meeting { driver: read Driver, gap: Micrometers }

fn Meeting.is_followed(self, legs: [Leg]) -> Bool {
  furthest = @gap + 2 * half_length + following_slack
  @driver.places.any(place => {
    legs.any(leg => leg.lane == place.lane and 0 <= leg.distance + place.along <= furthest)
  })
}

// Those within `reach`, nearest first.
fn Drivers.meetings(self, legs: [Leg], reach: Micrometers) -> List<Meeting> {
  claim never panics

  var found = List<Meeting>(), behind = List<Size>()
  for leg in legs {
    if leg.distance > reach { break }
    if @blocks.has_any.get(leg.lane) != true { continue }
    for block in @blocks.by_lane.get(leg.lane) else continue {
      gap = max(leg.distance + block.span.from, 0)
      if gap > reach { break }
      if leg.distance + block.span.to < 0 { continue }

      // A car drives away from a driver who has run into the back of it.
      if gap == 0 and leg.distance + block.span.level < 0 { behind.push(block.driver) }
      if not behind.has(block.driver) { found.push(Meeting { driver: @all[block.driver], gap }) }
    }
  }

  found
}
