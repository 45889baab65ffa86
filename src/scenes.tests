// Sets drivers among the computer cars, and watches from outside.
import random
import splitmix
import ./motion { Motion }
import ./reports { Report }
import ./road_file
import ./units { in_meters, meter, millimeter }
import ./world { World }

pub const second = 50
pub const minute = 60 * second

// From a car's center to either bumper.
pub const overhang = 2250 * millimeter

// What's been seen of a computer car. `stood` is how many ticks it has stood on end.
pub data Record { stood: Int = 0, longest_stand: Int = 0, traveled: Int = 0 }

// A lane change. `start` is the last tick on which the car had no offset, and `end` is the next.
pub data Change { car: Int, start: Int, from: Motion, end: Int? = none, to: u16? = none }

// Traffic with seats for three drivers. There's a record for each computer car, and `digest` is a
// hash of all their motions so far.
pub data Scene { world: World, records: List<Record>, changes: List<Change> = [], digest: u64 = 0 }

pub fn Scene.new(file: [u8]) -> Scene {
  world = World.new(road_file.parse(file), 3)
  Scene { records: List.filled(world.car_of(0), Record {}), world }
}

// How many computer cars there are.
pub fn Scene.count(self) -> Int { @records.size }

pub fn Scene.at(self, id: Int) -> Motion { @world.cars[id] else panic("it's on the road") }

// Computer cars can be placed too.
pub fn Scene.put(edit self, id: Int, motion: Motion) {
  @world.place(u16(id), Report { tick: @world.tick, motion })
}

pub fn Scene.drive(edit self, seat: Int, motion: Motion) { @put(@count() + seat, motion) }

pub fn Scene.leave(edit self, seat: Int) { @world.remove(@world.car_of(seat)) }

// Runs a tick, and returns the two cars of each verdict.
pub fn Scene.advance(edit self) -> List<(u16, u16)> {
  before = copy @world.cars
  verdicts = @world.advance()
  for id in 0..@count() {
    was = before[id] else continue
    @record(id)
    @check_change(id, was)
  }

  verdicts.map(verdict => verdict.contact.cars)
}

fn Scene.record(edit self, id: Int) {
  Motion { lane, along, offset, speed, acceleration } = @at(id)
  for number in [Int(lane), along, offset, speed, acceleration] {
    @digest = splitmix.mix(@digest ^ u64.wrap(number))
  }

  edit record = @records[id]
  record.stood = if speed < meter / 10 { record.stood + 1 } else { 0 }
  record.longest_stand = max(record.longest_stand, record.stood)
  record.traveled += speed / second
}

// A car slides 2 cm at a time, all the way to a lane that's beside it, and then rests for 5 s.
fn Scene.check_change(edit self, id: Int, was: Motion) {
  (now, motion) = (@world.tick, @at(id))
  if was.offset == 0 and motion.offset != 0 {
    last = @changes.last_where(each => each.car == id)
    expect last?.end is not some(end) or now - 1 >= end + 5 * second
    @changes.push(Change { car: id, start: now - 1, from: was })
  }

  if motion.offset != 0 {
    expect @world.road.lane(motion.lane).neighbor(if motion.offset > 0 { :left } else { :right })
      is not none
    expect [0, 20 * millimeter].has(motion.offset.abs() - was.offset.abs())
  } else if was.offset != 0 {
    edit change = @changes.last_where(each => each.car == id) else panic("it started")
    change.end = now
    change.to = motion.lane
    expect was.offset.abs() >= 2480 * millimeter
  }
}

// Runs a tick that must have no verdict.
pub fn Scene.tick(edit self) { expect @advance() == [] }

// Runs a tick on which a driver may be hit, but computer cars mustn't hit each other.
pub fn Scene.rough_tick(edit self) { expect @advance().all(((_, other)) => other >= @count()) }

pub fn Scene.run_until(edit self, tick: Int) {
  while @world.tick < tick { @tick() }
}

// The lanes that a car was in, and its longest stand after the first second.
pub data Trip { lanes: List<u16>, longest_stand: Int = 0 }

pub fn Scene.trips(edit self, until: Int) -> List<Trip> {
  var trips = List.filled_by(@count(), car => Trip { lanes: [@at(car).lane] })
  while @world.tick < until {
    @tick()
    for car, edit trip in trips {
      _ = trip.lanes.push_unique(@at(car).lane)
      if @world.tick > second {
        trip.longest_stand = max(trip.longest_stand, @records[car].stood)
      }
    }
  }

  trips
}

// Whether the car's center is in a junction.
pub fn Scene.is_in_junction(self, id: Int) -> Bool {
  @world.road.lane(@at(id).lane).junction is not none
}

// Counting from now, no car may stand for over `longest_stand` ticks, or for over 20 s in a
// junction.
pub fn Scene.expect_flow(edit self, until: Int, longest_stand: Int) {
  for edit record in @records { record.stood = 0 }
  while @world.tick < until {
    @tick()
    for id, record in @records {
      expect record.stood <= longest_stand
      if @is_in_junction(id) { expect record.stood <= 20 * second and @at(id).offset == 0 }
    }
  }
}

pub fn parked(lane: Int, along_mm: Int, offset_mm: Int = 0) -> Motion {
  Motion { lane: u16(lane), along: along_mm * millimeter, offset: offset_mm * millimeter }
}

// Most places are near a corner or a joint, and on the road or just off it.
fn Scene.any_place(self, edit rng: random.Rng) -> Motion {
  id = u16(rng.below(@world.road.lanes.size))
  lane = @world.road.lane(id)
  var along = rng.below(lane.length)
  if rng.chance(0.7) {
    corner = if rng.chance(0.3) { 0 } else { lane.straight_until(along) }
    along = (corner + rng.between(-6 * meter, 6 * meter)).clamp(0, lane.length)
  }

  widest = [0, 4, 4, 4, 12, 50][rng.below(6)] * meter
  Motion { lane: id, along, offset: rng.between(-widest, widest) }
}

// Whether every car could stop short of this place at 9 m/s², even if it were heading straight
// there. One with an offset may jump at a corner, by up to twice that.
pub fn Scene.all_could_stop(self, driver: Motion) -> Bool {
  spot = driver.pose(@world.road).center
  @world.cars.filter_map(each => each).all(car => {
    speed = in_meters(car.speed)
    needed = speed * speed / 18.0 + speed * 0.03 + 5.0 + 2.0 * in_meters(car.offset.abs())
    (car.pose(@world.road).center - spot).length() > needed
  })
}

// Whether a car is just past a fork at which some turn has no `junction`. README.md says that
// nothing keeps computer cars apart there.
fn Scene.is_on_bare_fork(self, id: Int) -> Bool {
  network = @world.road
  @at(id).along < 5 * meter and network.lane(@at(id).lane).previous.any(stem => {
    turns = network.lane(stem).next
    turns.size > 1 and turns.any(turn => network.lane(turn).junction is none)
  })
}

// For two minutes, two drivers each stand somewhere new about every 10 s. Neither may be hit, and
// stopping for them mustn't make the cars hit each other.
pub fn expect_drivers_are_spared(file: [u8], seed: u32) {
  var scene = Scene(file), rng = random.new(seed)
  while scene.world.tick < 2 * minute {
    if rng.chance(0.005) {
      driver = scene.any_place(edit rng)
      if scene.all_could_stop(driver) { scene.drive(rng.below(2), driver) }
    }

    expect scene.advance().all(((first, other)) => {
      other < scene.count() and (scene.is_on_bare_fork(first) or scene.is_on_bare_fork(other))
    })
  }
}
