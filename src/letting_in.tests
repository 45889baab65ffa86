// These tests watch cars being let in from outside, and use none of the code that does it.
import ./motion { Motion }
import ./roads { car }
import ./scenes { Scene, minute, second }
import ./units { meter, millimeter }

const queue: [u8] = embed "../test/roads/queue.json"
const queue_left: [u8] = embed "../test/roads/queue-left.json"
const drop: [u8] = embed "../test/roads/drop.json"
const few: [u8] = embed "../test/roads/few.json"
const round: [u8] = embed "../test/roads/round.json"

// The last tick before car 0's first change.
fn Scene.first_start(self) -> Int? { @changes.first_where(each => each.car == 0)?.start }

// The digests in this file were recorded before any car let another in.
test "nobody slows for a car that stands for under 10 s" {
  var scene = Scene(few)
  scene.run_until(minute)
  expect scene.first_start() == 418
  expect scene.digest == 5_317_115_376_029_989_592
}

test "on a ring where no car ever waits, nobody slows to let one in" {
  set_time_limit(120s)
  var ring = Scene(round)
  ring.run_until(5 * minute)
  expect ring.records.all(each => each.longest_stand < 10 * second)
  expect ring.digest == 15_442_737_431_663_956_845
}

test "a car at the end of a lane is let in, while 100 others file past" {
  set_time_limit(120s)
  var scene = Scene(each(queue, queue_left))
  scene.run_until(15 * second)
  expect scene.digest == 8_904_592_291_905_834_347
  scene.run_until(40 * second)
  expect scene.first_start() is some(tick) and 15 * second <= tick <= 25 * second
  expect scene.at(0).lane == 3 and scene.at(0).offset == 0
  scene.run_until(5 * minute)
  for id in 0..scene.count() { expect scene.at(id).lane == 3 }
}

fn Scene.expect_ring_flows(edit self) {
  @run_until(10 * minute)
  expect @records.all(each => each.longest_stand <= minute)
  expect @count() == 48 and @records.sum(each => each.traveled) > 48 * 600 * 10 * meter
}

test "on a ring that loses a lane, no car stands for over a minute" {
  set_time_limit(120s)
  var ring = Scene(drop)
  ring.expect_ring_flows()
}

test "on a ring where a driver has broken down, no car stands for over a minute" {
  set_time_limit(120s)
  var ring = Scene(round)
  ring.run_until(each(0, second))
  ring.drive(0, car(6, 250))
  ring.expect_ring_flows()
}

// As in queue.json, but a side road joins the open lane 60 m short of car 0, and has the last car.
const side_road = `{"lanes":[{"points_mm":[[1000000,-3500],[1020000,-3500]],"cars":1,"left":1},`
  + `{"points_mm":[[1000000,0],[1020000,0]],"cars":2,"next":[3]},`
  + `{"points_mm":[[0,0],[955000,0]],"cars":95,"next":[4]},`
  + `{"points_mm":[[1020000,0],[9000000,0]]},`
  + `{"points_mm":[[955000,0],[1000000,0]],"cars":4,"next":[1]},`
  + `{"points_mm":[[955000,20000],[955000,0]],"cars":1,"next":[4]}]}`

test "a car that's stuck on a side road doesn't keep the main road from letting one in" {
  var scene = Scene(side_road)
  scene.put(102, car(5, 7))
  scene.drive(0, car(5, 14))
  scene.run_until(40 * second)
  expect scene.first_start() is some(tick) and 15 * second <= tick <= 30 * second
}

// Lane 0 is 100 m long, and ends. Beside it is lane 1, which comes from lane 3 and goes on to lane
// 2. They're 5 m apart, so a driver fits between them. Car 5's usual turn is off for lane 4.
fn lane_end() -> Scene {
  var scene = Scene(
    `{"lanes":[{"points_mm":[[900000,0],[1000000,0]],"cars":1,"left":1},`
      + `{"points_mm":[[900000,5000],[1000000,5000]],"speed_limit_kmh":72,"next":[2]},`
      + `{"points_mm":[[1000000,5000],[9000000,5000]],"speed_limit_kmh":72,"cars":5},`
      + `{"points_mm":[[0,5000],[900000,5000]],"speed_limit_kmh":72,"next":[4,1]},`
      + `{"points_mm":[[900000,5000],[9000000,900000]],"speed_limit_kmh":72}]}`
  )

  scene.pen(0, 0, Motion { lane: 0, along: 95_750 * millimeter })
  scene
}

// A driver on its left keeps the car from starting a change, and is in nobody else's way.
fn Scene.pen(edit self, id: Int, seat: Int, motion: Motion) {
  @put(id, motion)
  @drive(seat, Motion { ..motion, offset: 2500 * millimeter })
}

// After its next step it's in the open lane, this many millimeters short of car 0's rear bumper.
fn approaching(gap: Int, speed: Int) -> Motion {
  x = (991_250 - gap) * millimeter - speed * meter / second
  if x < 900 * meter {
    Motion { lane: 3, along: x, speed: speed * meter }
  } else {
    Motion { lane: 1, along: x - 900 * meter, speed: speed * meter }
  }
}

// Runs a tick, and returns the other cars that would have done otherwise without car 0.
fn Scene.slowing(edit self) -> List<Int> {
  var without = copy self
  without.world.remove(0)
  _ = without.advance()
  @tick()
  List.filled_by(@count() - 1, at => Int(at + 1)).filter(id => @at(id) != without.at(id))
}

// Each of the others has a gap and a speed, once car 0 has stood until this tick.
fn slowing_of(others: [(Int, Int)], tick: Int = 10 * second) -> List<Int> {
  var scene = lane_end()
  scene.run_until(tick - 1)
  for at, (gap, speed) in others { scene.put(at + 1, approaching(gap, speed)) }
  scene.slowing()
}

test "a car is waiting once it has stood for 10 s" {
  expect slowing_of([(100_000, 18)], 10 * second - 1) == []
  expect slowing_of([(100_000, 18)], 10 * second) == [1]
}

test "a car's 10 s of standing start again if it moves at 0.1 m/s" {
  var scene = lane_end()
  scene.run_until(9 * second)
  speed = each(99, 100) * millimeter
  scene.put(0, Motion { ..scene.at(0), speed })
  scene.run_until(18 * second)
  scene.put(1, approaching(100_000, 18))
  expect scene.slowing() == if speed < 100 * millimeter { [1] } else { [] }
}

test "the nearest car that could stop lets a waiting one in, and nearer ones go by" {
  expect slowing_of([(59_000, 18), (150_000, 18), (250_000, 18)]) == [1]
  expect slowing_of([(58_999, 18), (150_000, 18), (250_000, 18)]) == [2]
  expect slowing_of([(10_000, 18), (58_999, 18)]) == []
}

test "a car lets a waiting one in from up to 300 m behind" {
  expect slowing_of([(295_500, 18)]) == [1] and slowing_of([(295_501, 18)]) == []
}

test "a car that turns off before it gets to a waiting one doesn't slow for it" {
  var scene = lane_end()
  scene.run_until(10 * second)
  scene.put(5, approaching(110_000, 18))
  scene.put(1, approaching(220_000, 18))
  expect scene.slowing() == [1]
  scene.expect_stop(93_500 * millimeter)
  expect scene.at(5).lane == 4
}

// Runs for a minute, in which car 1 has to stop 5 m short of this place in lane 1.
fn Scene.expect_stop(edit self, bumper: Int) {
  for _ in 0..minute {
    @tick()
    expect @at(1).acceleration >= -3 * meter
  }

  gap = bumper - @at(1).along - 2250 * millimeter
  expect @at(1).lane == 1 and @at(1).speed == 0 and 4999 * millimeter <= gap <= 5150 * millimeter
}

test "a car stops 5 m short of a waiting one, until that starts its change or stops waiting" {
  var scene = lane_end()
  scene.run_until(10 * second)
  scene.put(1, approaching(each(59_000, 100_000, 600_000), 18))
  scene.expect_stop(93_500 * millimeter)

  starts = each(true, false)
  if starts {
    scene.leave(0)
  } else {
    scene.put(0, Motion { ..scene.at(0), speed: 500 * millimeter })
  }

  scene.tick()
  expect scene.at(1).acceleration > 0
  scene.run_until(90 * second)
  expect scene.at(1).lane == 2
  expect if starts {
    scene.at(0).lane == 2 and scene.at(0).along > scene.at(1).along
  } else {
    scene.at(0).lane == 0
  }
}

test "a car lets several in at once" {
  var scene = lane_end()
  scene.pen(2, 1, Motion { lane: 0, along: 89_250 * millimeter })
  scene.run_until(10 * second)
  scene.put(1, approaching(100_000, 18))
  scene.expect_stop(87 * meter)
  scene.leave(1)
  scene.expect_stop(93_500 * millimeter)
  expect scene.at(2).lane == 2
}

test "a driver isn't slowed for a waiting car, so the computer car behind lets it in" {
  var scene = lane_end()
  scene.run_until(10 * second)
  scene.drive(1, approaching(80_000, 18))
  scene.put(1, approaching(180_000, 18))
  expect scene.slowing() == [1]
  scene.expect_stop(93_500 * millimeter)
  driver = scene.at(scene.count() + 1)
  expect driver.lane == 2 and driver.speed == 18 * meter
}

test "nobody stops to let a driver in" {
  var scene = lane_end()
  scene.drive(0, scene.at(0))
  scene.put(0, car(2, 100))
  scene.run_until(20 * second)
  scene.put(1, approaching(100_000, 18))
  for _ in 0..20 * second {
    scene.tick()
    expect scene.at(1).speed >= 18 * meter
  }
}

// Three lanes that are 5 m apart. Car 0 stands behind a driver in the middle one, and is penned in
// on both sides. The other cars start far ahead.
fn blocked_middle() -> Scene {
  var scene = Scene(
    `{"lanes":[{"points_mm":[[0,0],[9000000,0]],"speed_limit_kmh":72,"left":1},`
      + `{"points_mm":[[0,5000],[9000000,5000]],"speed_limit_kmh":72,"left":2,"cars":3},`
      + `{"points_mm":[[0,10000],[9000000,10000]],"speed_limit_kmh":72}]}`
  )

  scene.pen(0, 0, car(1, 1000))
  scene.drive(1, Motion { ..car(1, 1000), offset: -2500 * millimeter })
  scene.drive(2, Motion { lane: 1, along: 1_006_500 * millimeter })
  scene.run_until(10 * second)
  scene
}

test "a car that wants both lanes is waiting for the left one" {
  var scene = blocked_middle()
  scene.put(1, car(0, 900, 18))
  scene.put(2, car(2, 900, 18))
  expect scene.slowing() == [2]
}

test "a car that wants only the right lane is waiting for that" {
  var scene = blocked_middle()
  scene.drive(0, car(2, 1006))
  scene.put(1, car(0, 900, 18))
  expect scene.slowing() == [1]
}

test "a car that wants neither lane isn't waiting" {
  var scene = blocked_middle()
  scene.drive(0, car(2, 1006))
  scene.drive(1, car(0, 1006))
  scene.put(1, car(0, 900, 18))
  scene.put(2, car(2, 900, 18))
  expect scene.slowing() == []
}

test "if the car that's letting one in moves to another lane, the next takes over" {
  var scene = Scene(
    `{"lanes":[{"points_mm":[[0,0],[9000000,0]],"speed_limit_kmh":72,"left":1},`
      + `{"points_mm":[[0,5000],[9000000,5000]],"speed_limit_kmh":72,"left":2},`
      + `{"points_mm":[[0,10000],[9000000,10000]],"speed_limit_kmh":72,"cars":3}]}`
  )
  scene.put(0, car(2, 1000))
  scene.drive(0, Motion { ..car(2, 1000), offset: -2500 * millimeter })
  scene.drive(1, Motion { lane: 2, along: 1_006_500 * millimeter })
  scene.run_until(20 * second)
  scene.put(1, car(1, 900, 10))
  scene.put(2, car(1, 800, 10))

  // A driver who keeps level with car 2, on its right, keeps it from moving over as car 1 does.
  while scene.world.tick < 2 * minute {
    scene.drive(2, Motion { ..scene.at(2), lane: 0 })
    scene.tick()
  }

  expect scene.at(1).lane == 0 and scene.at(1).along > 2000 * meter
  expect scene.at(2).lane == 1 and scene.at(2).speed == 0
  expect 990_350 * millimeter <= scene.at(2).along <= 990_501 * millimeter
}

// Lanes 0 and 1 are side by side for 500 m, and then part. `onward` is any more fields of lane 2.
fn before_joint(onward: Text) -> Scene {
  Scene(
    (
      `{"lanes":[{"points_mm":[[0,0],[500000,0]],"cars":1,"left":1,"next":[4]},`
        + `{"points_mm":[[0,3500],[500000,3500]],"cars":1,"next":[2]},`
        + `{"points_mm":[[500000,3500],[520000,3500]],"next":[3]`
        + onward
        + `},`
        + `{"points_mm":[[520000,3500],[9000000,3500]]},`
        + `{"points_mm":[[500000,0],[9000000,-900000]]}]}`
    ).into_bytes()
  )
}

test "nobody stops for a car that couldn't pull out, near a junction or over a joint" {
  (onward, along) = each((`,"junction":0`, 480), ("", 498))
  var scene = before_joint(onward)
  scene.put(0, car(0, along))
  scene.drive(0, if along == 480 { car(0, 486) } else { car(4, 4) })
  scene.put(1, car(1, 3))
  scene.run_until(minute)
  expect scene.first_start() is none and scene.records[0].stood > 50 * second
  expect scene.at(1).lane == 3
}

// Car 0 stands behind a driver, near a corner that's 600 m along its lane, while 30 cars file past.
fn near_corner(file: [u8], along: Int) -> Scene {
  var scene = Scene(file)
  for id in 1..=30 { scene.put(id, car(1, 635 - 20 * id, 10)) }
  scene.put(0, car(0, along))
  scene.drive(0, Motion { lane: 0, along: along * meter + 6500 * millimeter })
  scene.run_until(2 * minute)

  // Nobody is left in the open lane. Some pull in behind car 0, and may be stuck at the corner too.
  for id in 1..=30 {
    Motion { lane, along: reached, offset, .. } = scene.at(id)
    expect reached > 620 * meter or (lane == 0 and offset == 0 and reached >= 593 * meter)
  }

  scene
}

test "a car is let in at a bend, where it counts as longer" {
  scene = near_corner(
    `{"lanes":[{"points_mm":[[0,0],[600000,0],[4600000,3000000]],"cars":1,"left":1},`
      + `{"points_mm":[[0,3500],[598833,3500],[4597900,3002800]],"cars":30}]}`,
    each(590..=610),
  )
  expect scene.first_start() is some(tick) and 10 * second <= tick <= 25 * second
}

test "nobody stops for a car that has no room to swing at a right angle" {
  along = each(590..=610)
  scene = near_corner(
    `{"lanes":[{"points_mm":[[0,0],[600000,0],[600000,9000000]],"cars":1,"left":1},`
      + `{"points_mm":[[0,3500],[596500,3500],[596500,9000000]],"cars":30}]}`,
    along,
  )
  expect (along - 600).abs() <= 7
    or scene.first_start() is some(tick) and 10 * second <= tick <= 25 * second
}
