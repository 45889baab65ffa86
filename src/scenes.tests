// Sets drivers among the computer cars, and watches from outside.
import splitmix
import ./motion { Motion }
import ./reports { Report }
import ./road
import ./units { millimeter }
import ./world { World }

pub const second = 50
pub const minute = 60 * second

// Traffic that must have no verdict. `digest` is a hash of every computer car's motion so far.
pub data Scene { world: World, digest: u64 = 0 }

pub fn Scene.new(file: [u8]) -> Scene { Scene { world: World.new(road.parse(file), 2) } }

pub fn Scene.count(self) -> Int { Int(@world.car_of(0)) }

pub fn Scene.at(self, id: Int) -> Motion { @world.cars[id] else panic("it's on the road") }

// Computer cars can be placed too.
pub fn Scene.put(edit self, id: Int, motion: Motion) {
  @world.place(u16(id), Report { tick: @world.tick, motion })
}

pub fn Scene.drive(edit self, seat: Int, motion: Motion) { @put(@count() + seat, motion) }

pub fn Scene.tick(edit self) {
  expect @world.advance() == []
  for id in 0..@count() {
    Motion { lane, along, offset, speed, acceleration } = @at(id)
    for number in [Int(lane), along, offset, speed, acceleration] {
      @digest = splitmix.mix(@digest ^ u64.wrap(number))
    }
  }
}

pub fn Scene.run_until(edit self, tick: Int) {
  while @world.tick < tick { @tick() }
}

pub fn parked(lane: Int, along_mm: Int, offset_mm: Int = 0) -> Motion {
  Motion { lane: u16(lane), along: along_mm * millimeter, offset: offset_mm * millimeter }
}
