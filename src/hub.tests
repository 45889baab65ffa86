import ./motion { Motion }
import ./roads { car, crossroads }

const ann = 0
const bo = 1

fn Hub.drive(edit self, seat: Size, motion: Motion) {
  @report(seat, Report { tick: @world.tick, motion })
}

// Runs some ticks, acknowledges everything at once, and returns what the seat was sent.
fn Hub.run(edit self, ticks: Int, seat: Size = ann) -> List<Update> {
  var sent = List<Update>()
  for _ in 0..ticks {
    for update in @tick() {
      @acknowledge(update.seat, Ack {
        tick: @world.tick,
        cars: update.corrections.map(each => each.car),
      })

      if update.seat == seat { sent.push(update) }
    }
  }

  sent
}

fn corrections(updates: [Update]) -> List<Correction> { updates.flat_map(each => each.corrections) }

// Both drivers know where the other is, after one tick.
fn driving(anns: Motion, bos: Motion) -> Hub {
  var hub = Hub.new(crossroads(), 3)
  for seat, motion in [anns, bos] {
    hub.join(seat)
    hub.drive(seat, motion)
  }

  _ = hub.run(1)
  hub
}

test "a car that behaves as predicted costs only heartbeats" {
  var hub = driving(car(0, 100, 20), car(0, 150, 20, 1))
  var sent = List<Update>()
  for second in 1..=20 {
    sent += hub.run(if second == 1 { 49 } else { 50 })
    along = (150 + 20 * second) * 1_000_000 + second * second * 500_000
    hub.drive(bo, Motion { ..car(0, 0, 20 + second, 1), along })
  }

  expect corrections(sent).is_empty() and sent.size == 99
}

test "a drift is corrected on the very tick that it passes its zone's limit" {
  // Bo sets off at 5 cm/s, which is 1 mm a tick, while Ann believes that he's parked.
  (anns, limit_in_mm) = each((car(0, 100), 2000), (car(0, 450), 250), (car(0, 400, 45), 50))
  var hub = driving(anns, car(0, 500))
  hub.drive(bo, Motion { ..car(0, 500), speed: 50_000 })
  expect corrections(hub.run(limit_in_mm)).is_empty()
  expect corrections(hub.run(1)).size == 1
}

test "a correction is sent again on every tick, until it's acknowledged" {
  var hub = driving(car(0, 100), car(0, 150))
  hub.drive(bo, car(0, 160))
  expected = Update { seat: ann, corrections: [Correction { car: 1, motion: car(0, 160) }] }
  for _ in 0..100 { expect hub.tick().has(expected) }
  expect corrections(hub.run(100)).size == 1
}

test "a report that took a while to arrive is carried on to the present" {
  var hub = driving(car(0, 100), car(0, 150))
  _ = hub.run(58)
  hub.report(bo, Report { tick: 10, motion: car(0, 200, 20) })
  expect corrections(hub.run(1)) == [Correction { car: 1, motion: car(0, 220, 20) }]
}

test "a driver who leaves is taken off the others' roads" {
  var hub = driving(car(0, 100), car(0, 150))
  hub.leave(bo)
  expect corrections(hub.run(50)) == [Correction { car: 1, motion: none }]
}

test "a driver who joins again is sent every car again" {
  var hub = driving(car(0, 100), car(0, 150))
  hub.join(ann)
  expect corrections(hub.run(50)) == [Correction { car: 1, motion: car(0, 150) }]
}
