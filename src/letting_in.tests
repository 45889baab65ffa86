// These tests watch cars being let in from outside, and use none of the code that does it.
import splitmix
import ./motion { Motion }
import ./road
import ./units { meter }
import ./world { World }

const few: [u8] = embed "../test/roads/few.json"
const round: [u8] = embed "../test/roads/round.json"

const second = 50
const minute = 60 * second

// What's been seen of a computer car. `stood` is how many ticks it has stood on end, and `started`
// is the last tick before its first change.
data Record { stood: Int = 0, longest_stand: Int = 0, started: Int? = none }

// Traffic that must have no verdict. `digest` is a hash of every motion so far.
type Watch { world: World, records: List<Record>, digest: u64 = 0 }

fn Watch.new(file: [u8]) -> Watch {
  world = World.new(road.parse(file), 2)
  Watch { records: List.filled(world.car_of(0), Record {}), world }
}

fn Watch.at(self, id: Int) -> Motion { @world.cars[id] else panic("it's on the road") }

fn Watch.tick(edit self) {
  expect @world.advance().is_empty()
  for id in 0..@records.size {
    Motion { lane, along, offset, speed, acceleration } = @at(id)
    for number in [Int(lane), along, offset, speed, acceleration] {
      @digest = splitmix.mix(@digest ^ u64.wrap(number))
    }

    edit record = @records[id]
    record.stood = if speed < meter / 10 { record.stood + 1 } else { 0 }
    record.longest_stand = max(record.longest_stand, record.stood)
    if offset != 0 { record.started = record.started else @world.tick - 1 }
  }
}

fn Watch.run_until(edit self, tick: Int) {
  while @world.tick < tick { @tick() }
}

// The digests in this file were recorded before any car let another in.
test "nobody slows for a car that stands for under 10 s" {
  var road = Watch(few)
  road.run_until(minute)
  expect road.records[0].started == 418
  expect road.digest == 5_317_115_376_029_989_592
}

test "on a ring where no car ever waits, nobody slows to let one in" {
  set_time_limit(120s)
  var ring = Watch(round)
  ring.run_until(5 * minute)
  expect ring.records.all(each => each.longest_stand < 10 * second)
  expect ring.digest == 15_442_737_431_663_956_845
}
