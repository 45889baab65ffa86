// These tests watch the computer cars from outside, and use none of the code that drives them.
import ./world { World }

const roomy: [u8] = embed "../test/roads/roomy.json"

const second = 50
const minute = 60 * second

// Traffic that must have no verdict. `stood` has how many ticks each computer car has stood on end.
type Watch { world: World, stood: List<Int> }

fn Watch.new(file: [u8]) -> Watch {
  world = World.new(road.parse(file), 2)
  Watch { stood: List.filled(world.car_of(0), 0), world }
}

fn Watch.at(self, car: Int) -> Motion { @world.cars[car] else panic("no car is removed") }

fn Watch.tick(edit self) {
  expect @world.advance().is_empty()
  for car in 0..@stood.size {
    @stood[car] = if @at(car).speed < meter / 10 { @stood[car] + 1 } else { 0 }
  }
}

fn Watch.run_until(edit self, tick: Int) {
  while @world.tick < tick { @tick() }
}

// From the car's center to the end of its lane.
fn Watch.to_line(self, car: Int) -> Int { @world.road.lane(@at(car).lane).length - @at(car).along }

// Whether it's so near the end of its lane that no other car could be ahead of it there.
fn Watch.is_first_in_line(self, car: Int) -> Bool { @to_line(car) <= 6750 * meter / 1000 }

test "in a roomy town, no car that's first in line is passed over for a minute" {
  set_time_limit(120s)
  var town = Watch(roomy), has_left = false
  expect town.at(70).lane == 23
  while town.world.tick < 10 * minute {
    town.tick()
    has_left = has_left or town.at(70).lane != 23
    expect has_left or town.world.tick < minute
    for car, ticks in town.stood { expect ticks <= minute or not town.is_first_in_line(car) }
  }
}
