// These tests watch cars being let in from outside, and use none of the code that does it.
import splitmix
import ./motion { Motion }
import ./reports { Report }
import ./road
import ./roads { car }
import ./units { meter }
import ./world { World }

const queue: [u8] = embed "../test/roads/queue.json"
const queue_left: [u8] = embed "../test/roads/queue-left.json"
const drop: [u8] = embed "../test/roads/drop.json"
const few: [u8] = embed "../test/roads/few.json"
const round: [u8] = embed "../test/roads/round.json"

const second = 50
const minute = 60 * second

// What's been seen of a computer car. `stood` is how many ticks it has stood on end, and `started`
// is the last tick before its first change.
data Record { stood: Int = 0, longest_stand: Int = 0, started: Int? = none, traveled: Int = 0 }

// Traffic that must have no verdict. `digest` is a hash of every motion so far.
type Watch { world: World, records: List<Record>, digest: u64 = 0 }

fn Watch.new(file: [u8]) -> Watch {
  world = World.new(road.parse(file), 2)
  Watch { records: List.filled(world.car_of(0), Record {}), world }
}

fn Watch.at(self, id: Int) -> Motion { @world.cars[id] else panic("it's on the road") }

// Computer cars can be placed too, to set a scene.
fn Watch.put(edit self, id: Int, motion: Motion) {
  @world.place(u16(id), Report { tick: @world.tick, motion })
}

fn Watch.drive(edit self, seat: Int, motion: Motion) { @put(@records.size + seat, motion) }

fn Watch.tick(edit self) {
  expect @world.advance().is_empty()
  for id in 0..@records.size {
    Motion { lane, along, offset, speed, acceleration } = @at(id)
    for number in [Int(lane), along, offset, speed, acceleration] {
      @digest = splitmix.mix(@digest ^ u64.wrap(number))
    }

    edit record = @records[id]
    record.stood = if speed < meter / 10 { record.stood + 1 } else { 0 }
    record.longest_stand = max(record.longest_stand, record.stood)
    record.traveled += speed / second
    if offset != 0 { record.started = record.started else @world.tick - 1 }
  }
}

fn Watch.run_until(edit self, tick: Int) {
  while @world.tick < tick { @tick() }
}

// The digests in this file were recorded before any car let another in.
test "nobody slows for a car that stands for under 10 s" {
  var road = Watch(few)
  road.run_until(minute)
  expect road.records[0].started == 418
  expect road.digest == 5_317_115_376_029_989_592
}

test "on a ring where no car ever waits, nobody slows to let one in" {
  set_time_limit(120s)
  var ring = Watch(round)
  ring.run_until(5 * minute)
  expect ring.records.all(each => each.longest_stand < 10 * second)
  expect ring.digest == 15_442_737_431_663_956_845
}

test "a car at the end of a lane is let in, while 100 others file past" {
  set_time_limit(120s)
  var road = Watch(each(queue, queue_left))
  road.run_until(15 * second)
  expect road.digest == 8_904_592_291_905_834_347
  road.run_until(40 * second)
  expect road.records[0].started is some(tick) and 15 * second <= tick <= 25 * second
  expect road.at(0).lane == 3 and road.at(0).offset == 0
  road.run_until(5 * minute)
  for id in 0..road.records.size { expect road.at(id).lane == 3 }
}

fn Watch.expect_flow(edit self) {
  @run_until(10 * minute)
  expect @records.all(each => each.longest_stand <= minute)
  expect @records.size == 48 and @records.sum(each => each.traveled) > 48 * 600 * 10 * meter
}

test "on a ring that loses a lane, no car stands for over a minute" {
  set_time_limit(120s)
  var ring = Watch(drop)
  ring.expect_flow()
}

test "nor does one on a ring where a driver has broken down" {
  set_time_limit(120s)
  var ring = Watch(round)
  ring.run_until(each(0, second))
  ring.drive(0, car(6, 250))
  ring.expect_flow()
}

// As in queue.json, but a side road joins the open lane 60 m short of car 0, and has the last car.
const side_road = `{"lanes":[{"points_mm":[[1000000,-3500],[1020000,-3500]],"cars":1,"left":1},`
  + `{"points_mm":[[1000000,0],[1020000,0]],"cars":2,"next":[3]},`
  + `{"points_mm":[[0,0],[955000,0]],"cars":95,"next":[4]},`
  + `{"points_mm":[[1020000,0],[9000000,0]]},`
  + `{"points_mm":[[955000,0],[1000000,0]],"cars":4,"next":[1]},`
  + `{"points_mm":[[955000,20000],[955000,0]],"cars":1,"next":[4]}]}`

test "a car that's stuck on a side road doesn't keep the main road from letting one in" {
  var road = Watch(side_road)
  road.put(102, car(5, 7))
  road.drive(0, car(5, 14))
  road.run_until(40 * second)
  expect road.records[0].started is some(tick) and 15 * second <= tick <= 30 * second
}
