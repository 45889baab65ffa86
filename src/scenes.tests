// Sets drivers among the computer cars, and watches from outside.
import random
import splitmix
import ./motion { Motion }
import ./reports { Report }
import ./road
import ./units { in_meters, meter, millimeter }
import ./world { World }

pub const second = 50
pub const minute = 60 * second

// Traffic that must have no verdict. `digest` is a hash of every computer car's motion so far.
pub data Scene { world: World, digest: u64 = 0 }

pub fn Scene.new(file: [u8]) -> Scene { Scene { world: World.new(road.parse(file), 2) } }

pub fn Scene.count(self) -> Int { Int(@world.car_of(0)) }

pub fn Scene.at(self, id: Int) -> Motion { @world.cars[id] else panic("it's on the road") }

// Computer cars can be placed too.
pub fn Scene.put(edit self, id: Int, motion: Motion) {
  @world.place(u16(id), Report { tick: @world.tick, motion })
}

pub fn Scene.drive(edit self, seat: Int, motion: Motion) { @put(@count() + seat, motion) }

pub fn Scene.tick(edit self) {
  expect @world.advance() == []
  for id in 0..@count() {
    Motion { lane, along, offset, speed, acceleration } = @at(id)
    for number in [Int(lane), along, offset, speed, acceleration] {
      @digest = splitmix.mix(@digest ^ u64.wrap(number))
    }
  }
}

pub fn Scene.run_until(edit self, tick: Int) {
  while @world.tick < tick { @tick() }
}

pub fn parked(lane: Int, along_mm: Int, offset_mm: Int = 0) -> Motion {
  Motion { lane: u16(lane), along: along_mm * millimeter, offset: offset_mm * millimeter }
}

// Most places are near a corner or a joint, and on the road or just off it.
fn Scene.any_place(self, edit rng: random.Rng) -> Motion {
  id = u16(rng.below(@world.road.lanes.size))
  lane = @world.road.lane(id)
  var along = rng.below(lane.length)
  if rng.chance(0.7) {
    corner = if rng.chance(0.3) { 0 } else { lane.straight_until(along) }
    along = (corner + rng.between(-6 * meter, 6 * meter)).clamp(0, lane.length)
  }

  widest = [0, 4, 4, 4, 12, 50][rng.below(6)] * meter
  Motion { lane: id, along, offset: rng.between(-widest, widest) }
}

// Whether every car could stop short of this place at 9 m/s², even if it were heading straight
// there. One with an offset may jump at a corner, by up to twice that.
pub fn Scene.all_could_stop(self, driver: Motion) -> Bool {
  spot = driver.pose(@world.road).center
  @world.cars.filter_map(each => each).all(car => {
    speed = in_meters(car.speed)
    needed = speed * speed / 18.0 + speed * 0.03 + 5.0 + 2.0 * in_meters(car.offset.abs())
    (car.pose(@world.road).center - spot).length() > needed
  })
}

// Whether a car is just past a fork at which some turn has no `junction`. README.md says that
// nothing keeps computer cars apart there.
fn Scene.is_on_bare_fork(self, id: Int) -> Bool {
  network = @world.road
  @at(id).along < 5 * meter and network.lane(@at(id).lane).previous.any(stem => {
    turns = network.lane(stem).next
    turns.size > 1 and turns.any(turn => network.lane(turn).junction is none)
  })
}

// For two minutes, two drivers each stand somewhere new about every 10 s. Neither may be hit, and
// stopping for them mustn't make the cars hit each other.
pub fn expect_drivers_are_spared(file: [u8], seed: u32) {
  var scene = Scene(file), rng = random.new(seed)
  while scene.world.tick < 2 * minute {
    if rng.chance(0.005) {
      driver = scene.any_place(edit rng)
      if scene.all_could_stop(driver) { scene.drive(rng.below(2), driver) }
    }

    hit = scene.world.advance().map(verdict => verdict.contact.cars)
    expect hit.all(((first, other)) => {
      other < scene.count() and (scene.is_on_bare_fork(first) or scene.is_on_bare_fork(other))
    })
  }
}
