import random
import ./links { Link }
import ./motion { Motion }
import ./road_file
import ./roads { car, crossroads, ring }

const ann = 0
const bo = 1

fn Hub.drive(edit self, seat: Size, motion: Motion) {
  @report(seat, Report { tick: @world.tick, motion })
}

// Runs some ticks, acknowledges everything at once, and returns what the seat was sent.
fn Hub.run(edit self, ticks: Int, seat: Size = ann) -> List<Update> {
  var sent = List<Update>()
  for _ in 0..ticks {
    for update in @tick().updates {
      @acknowledge(update.seat, Ack {
        tick: @world.tick,
        cars: update.corrections.map(each => each.car),
      })

      if update.seat == seat { sent.push(update) }
    }
  }

  sent
}

fn corrections(updates: [Update]) -> List<Correction> { updates.flat_map(each => each.corrections) }

// Both drivers know where the other is, after one tick.
fn driving(anns: Motion, bos: Motion) -> Hub {
  var hub = Hub.new(crossroads(), 3)
  for seat, motion in [anns, bos] {
    hub.join(seat)
    hub.drive(seat, motion)
  }

  _ = hub.run(1)
  hub
}

test "a car that behaves as predicted costs only heartbeats" {
  var hub = driving(car(0, 100, 20), car(0, 150, 20, 1))
  var sent = List<Update>()
  for second in 1..=20 {
    sent += hub.run(if second == 1 { 49 } else { 50 })
    along = (150 + 20 * second) * 1_000_000 + second * second * 500_000
    hub.drive(bo, Motion { ..car(0, 0, 20 + second, 1), along })
  }

  expect corrections(sent).is_empty() and sent.size == 99
}

test "computer cars that are cruising cost only heartbeats" {
  var hub = Hub.new(ring(3), 1)
  hub.join(ann)
  expect corrections(hub.run(1)).size == 3
  _ = hub.run(50 * 60)
  sent = hub.run(50 * 60)
  expect corrections(sent).is_empty() and sent.size == 5 * 60
}

test "a drift is corrected on the very tick that it passes its zone's limit" {
  // Bo sets off at 5 cm/s, which is 1 mm a tick, while Ann believes that he's parked.
  (anns, limit_in_mm) = each((car(0, 100), 2000), (car(0, 450), 250), (car(0, 400, 45), 50))
  var hub = driving(anns, car(0, 500))
  hub.drive(bo, Motion { ..car(0, 500), speed: 50_000 })
  expect corrections(hub.run(limit_in_mm)).is_empty()
  expect corrections(hub.run(1)).size == 1
}

test "a correction is sent again on every tick, until it's acknowledged" {
  var hub = driving(car(0, 100), car(0, 150))
  hub.drive(bo, car(0, 160))
  expected = Update { seat: ann, corrections: [Correction { car: 1, motion: car(0, 160) }] }
  for _ in 0..100 { expect hub.tick().updates.has(expected) }
  expect corrections(hub.run(100)).size == 1
}

test "a report that took a while to arrive is carried on to the present" {
  var hub = driving(car(0, 100), car(0, 150))
  _ = hub.run(58)
  hub.report(bo, Report { tick: 10, motion: car(0, 200, 20) })
  expect corrections(hub.run(1)) == [Correction { car: 1, motion: car(0, 220, 20) }]
}

test "a driver who leaves is taken off the others' roads" {
  var hub = driving(car(0, 100), car(0, 150))
  hub.leave(bo)
  expect corrections(hub.run(50)) == [Correction { car: 1, motion: none }]
}

test "a driver who joins again is sent every car again" {
  var hub = driving(car(0, 100), car(0, 150))
  hub.join(ann)
  expect corrections(hub.run(50)) == [Correction { car: 1, motion: car(0, 150) }]
}

fn verdicts(updates: [Update]) -> List<Verdict> { updates.flat_map(each => each.verdicts) }

test "both drivers are sent the same verdict on every tick, until each acknowledges it" {
  var hub = driving(car(0, 100, 20), car(0, 110))
  hub.join(2)
  verdict = verdicts(hub.run(50)).first() else panic("they collide")
  expect verdict.tick == 14 and verdict.contact.cars == (0, 1)
  expect verdicts(hub.run(3, bo)) == [verdict, verdict, verdict]
  expect verdicts(hub.run(20, 2)).is_empty()

  hub.acknowledge_verdict(bo, verdict.number)
  expect verdicts(hub.run(20, bo)).is_empty()
  expect verdicts(hub.run(1, ann)) == [verdict]
}

test "a driver who drops out at the moment of a crash gets its verdict on coming back" {
  var hub = driving(car(0, 100, 20), car(0, 110))
  _ = hub.run(13)
  hub.leave(bo)
  anns = verdicts(hub.run(1, ann))
  hub.join(bo)
  expect anns.size == 1 and verdicts(hub.run(1, bo)) == anns
}

test "a report that jumps past a car doesn't hit it" {
  var hub = driving(car(0, 100), car(0, 110))
  hub.drive(ann, car(0, 120))
  expect verdicts(hub.run(5)).is_empty()
}

test "a driver who never acknowledges verdicts is taken off the road, and loses none" {
  var hub = driving(car(0, 100), car(0, 110))
  for number in 1..=300 {
    for along in [100, 107] {
      hub.drive(ann, car(0, along))
      _ = hub.run(if along == 100 { 52 } else { 1 })
    }

    hub.acknowledge_verdict(bo, number)
  }

  expect hub.seats[ann].owed.map(each => each.number) == List.filled_by<Size>(256, i => i + 1)
  expect hub.world.cars[ann] is none
  expect verdicts(hub.run(1)) == hub.seats[ann].owed[..16]

  hub.acknowledge_verdict(ann, 1)
  hub.drive(ann, car(0, 100))
  _ = hub.run(1)
  expect hub.world.cars[ann] == car(0, 100)
}

type Sent =
  | report(seat: Size, report: Report)
  | ack(seat: Size, ack: Ack)
  | seen(seat: Size, number: Size)

fn Hub.hear(edit self, sent: Sent) {
  match sent {
    :report(seat, report) => @report(seat, report)
    :ack(seat, ack) => @acknowledge(seat, ack)
    :seen(seat, number) => @acknowledge_verdict(seat, number)
  }
}

// What PROTOCOL.md tells a simulator to keep. Each car has a tick, and a motion for the present.
data Simulator { cars: Map<CarId, (Tick, Motion?)> = Map(), verdicts: List<Verdict> = [] }

fn carried(road: Road, start: Motion?, ticks: Int) -> Motion? {
  var motion = try start
  for _ in 0..ticks { motion = motion.predicted(road) }
  motion
}

fn Simulator.receive(edit self, road: Road, now: Tick, tick: Tick, update: Update) {
  for verdict in update.verdicts { _ = @verdicts.push_unique(verdict) }
  for Correction { car: id, motion } in update.corrections {
    if tick > (@cars.get(id)?.0 else 0) { @cars[id] = (tick, carried(road, motion, now - tick)) }
  }
}

test "reckless drivers on bad links agree on the traffic and on every verdict" (seed: u32) {
  set_time_limit(120s)
  road = ring(2)
  var hub = Hub.new(road, 3), rng = random.new(seed), simulators = List.filled(3, Simulator {})
  var up = Link.new<Sent>(Int(seed) + 1, 0.3, 8)
  var down = Link.new<(Tick, Update)>(Int(seed) + 2, 0.3, 8)
  var ruled = List<Verdict>()
  for seat in 0..3 { hub.join(seat) }
  for now in 1..=200 {
    for seat in 0..3 {
      if now > 100 or not rng.chance(0.1) { continue }
      motion = car(0, rng.between(480, 520), rng.between(-5, 30), rng.between(-5, 3))
      up.send(now, :report(seat, Report { tick: now, motion }))
    }

    outcome = hub.tick()
    ruled += outcome.verdicts
    for update in outcome.updates { down.send(now, (now, update)) }

    // Whatever a simulator isn't corrected about, it already shows within tolerance.
    var survey = Survey.new(road, hub.world.cars)
    for seat, edit simulator in simulators {
      for _, edit known in simulator.cars { known.1 = carried(road, known.1, 1) }
      own = hub.world.car_of(seat)
      corrected = corrections(outcome.updates.filter(each => each.seat == seat))
      for id, zone in survey.zones(own) {
        if id == own or corrected.any(each => each.car == id) { continue }
        shown = if simulator.cars.get(CarId(id)) is some(known) { known.1 } else { none }
        expect zone.tolerates(road, shown, hub.world.cars[id])
      }
    }

    for (tick, update) in down.arrivals(now) {
      simulators[update.seat].receive(road, now, tick, update)
      up.send(now, :ack(update.seat, Ack { tick, cars: update.corrections.map(each => each.car) }))
      for verdict in update.verdicts { up.send(now, :seen(update.seat, verdict.number)) }
    }

    for sent in up.arrivals(now) { hub.hear(sent) }
  }

  // A verdict has reached both of its drivers, unless it's still being sent to them.
  for seat, simulator in simulators {
    own = hub.world.car_of(seat)
    for verdict in ruled {
      (first, second) = verdict.contact.cars
      is_told = simulator.verdicts.has(verdict) or hub.seats[seat].owed.has(verdict)
      expect is_told == (own == first or own == second)
    }

    expect simulator.verdicts.all(each => ruled.has(each))
  }
}

const two_lane_ring: [u8] = embed "../test/roads/ring.json"

test "cars overtake a slow driver on a ring, smoothly, and a lossy simulator shows it all" {
  set_time_limit(300s)
  ring_road = road_file.parse(two_lane_ring)
  var hub = Hub.new(ring_road, 1), simulator = Simulator {}, traveled = List.filled(24, 0.0)
  var up = Link.new<Sent>(1, 1.0 / 3.0, 3), down = Link.new<(Tick, Update)>(2, 1.0 / 3.0, 3)
  var own = car(0, 0, 0, 1)
  hub.join(ann)
  for now in 1..=10 * 60 * 50 {
    up.send(now, :report(ann, Report { tick: now - 1, motion: own }))
    own = own.predicted(ring_road)
    if own.speed >= 15_000_000 { own.acceleration = 0 }

    before = copy hub.world.cars
    outcome = hub.tick()
    expect outcome.verdicts.is_empty()
    for update in outcome.updates { down.send(now, (now, update)) }
    for _, edit known in simulator.cars { known.1 = carried(ring_road, known.1, 1) }

    var survey = Survey.new(ring_road, hub.world.cars)
    (zones, corrected) = (survey.zones(24), corrections(outcome.updates))
    for id in 0..24 {
      (was, truth) =
        (before[id] else panic("it was there"), hub.world.cars[id] else panic("it's there"))
      step = (truth.pose(ring_road).center - was.pose(ring_road).center).length()
      expect step <= 0.65
      traveled[id] += step

      shown = if simulator.cars.get(CarId(id)) is some(known) { known.1 } else { none }
      expect corrected.any(each => each.car == id) or zones[id].tolerates(ring_road, shown, truth)
    }

    for (tick, update) in down.arrivals(now) {
      simulator.receive(ring_road, now, tick, update)
      up.send(now, :ack(ann, Ack { tick, cars: update.corrections.map(each => each.car) }))
    }

    for sent in up.arrivals(now) { hub.hear(sent) }
  }

  expect hub.world.cars[24]?.speed == 15_000_000
  expect traveled.all(meters => meters / 600.0 > 20.0)
}

// Lanes at the edge of the map and of what a road file allows: a loop that's only 5 m around, one
// that doubles back by a millimeter, and one that's 1,000 km long.
const harshest_road = """
  \{"lanes": [
    \{"points_mm": [[1000000000, 1000000000], [999997500, 1000000000], [1000000000, 1000000000]],
     "next": [0, 1, 2], "junction": 0},
    \{"points_mm": [[1000000000, 1000000000], [999999999, 999999999], [1000000000, 999999999],
                   [1000000000, 999980000], [1000000000, 1000000000]],
     "next": [1, 0], "cars": 4, "speed_limit_kmh": 200},
    \{"points_mm": [[1000000000, 1000000000], [1000000000, 0]], "cars": 1, "speed_limit_kmh": 1}
  ]}
  """

type Reported = List<(Bool, Motion)> where it.size <= 12

// The proof that a tick can't panic leaves out the floats of contacts and of driving.
test "no report makes a float overflow or stop being a number" (reported: Reported) {
  var hub = Hub.new(road_file.parse(harshest_road), 2)
  for seat in [ann, bo] { hub.join(seat) }
  for (is_anns, motion) in reported {
    lane = motion.lane % 3
    along = motion.along % (hub.world.road.lane(lane).length + 1)
    hub.drive(if is_anns { ann } else { bo }, Motion { ..motion, lane, along })
    for verdict in verdicts(hub.run(3)) {
      expect verdict.contact.x >= 999_940_000 and verdict.contact.closing_speed <= 240_000
    }
  }
}
