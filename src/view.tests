import random
import ./links { Link }
import ./roads { car, ring }
import ./units { timeout_ticks }

fn View.corrected(edit self, tick: Tick, cars: [Motion?], zones: [Zone]) -> List<CarId> {
  proved require @is_valid(ring(0), tick) and every each in cars { fits(ring(0), each) }

  @correct(ring(0), tick, cars, zones).map(each => each.car)
}

test "a new simulator is sent every car but its own, the most urgent first" {
  var view = View.new(0, 5)
  cars: List<Motion?> = [car(0, 0), car(0, 500), none, car(0, 50), car(0, 20)]
  expect view.corrected(1, cars, [:near, :far, :far, :near, :collision_course]) == [4, 3, 1]
}

test "the same error is corrected only once the car matters more" {
  var view = View.new(0, 2)
  _ = view.corrected(1, [none, car(0, 500)], [:far, :far])
  view.acknowledge(1, [1, 999])
  expect view.corrected(2, [none, car(0, 501)], [:far, :far]) == []
  expect view.corrected(3, [none, car(0, 501)], [:far, :near]) == [1]
}

// The car brakes, swerves, leaves and comes back, and often returns to how it was.
fn misbehave(edit rng: random.Rng, truth: Motion?) -> Motion? {
  motion = truth else return car(0, 100)
  match rng.below(5) {
    0 => none
    1 => Motion { ..motion, acceleration: rng.between(-3, 3) * 1_000_000 }
    2 => Motion { ..motion, offset: rng.between(-9, 9) * 10_000 }
    else => Motion { ..motion, offset: rng.below(2) * 1_000_000 }
  }
}

type Delay = Int where 0 <= it <= 240

test "a simulator is within tolerance whenever it's sent nothing" (
  seed: u32,
  delay: Delay,
  zone: Zone,
) {
  road = ring(0)
  var rng = random.new(seed), view = View.new(0, 2)
  var down = Link.new<(Tick, Motion?)>(Int(seed) + 1, 0.3, delay)
  var up = Link.new<Tick>(Int(seed) + 2, 0.6, delay)
  var truth: Motion? = none, shown: Motion? = none, held = 0
  restlessness = rng.choice([0.02, 0.2, 1.0]) else 1.0
  for now in 1..=800 {
    truth = truth.map(motion => motion.predicted(road))
    shown = shown.map(motion => motion.predicted(road))
    if now < 400 and rng.chance(restlessness) { truth = misbehave(edit rng, truth) }

    corrections = view.update(road, now, [none, truth], [zone, zone])
    if corrections.is_empty() { expect zone.tolerates(road, shown, truth) }
    for each in corrections { down.send(now, (now, each.motion)) }

    for (tick, motion) in down.arrivals(now) {
      up.send(now, tick)
      if tick <= held { continue }
      (held, shown) = (tick, motion)
      for _ in tick..now { shown = shown.map(each => each.predicted(road)) }
    }

    for tick in up.arrivals(now) { view.acknowledge(tick, [1]) }
  }
}

// A driver's car holds its speed, but is never quite where its last report predicted. Each
// correction is acknowledged `round_trip` ticks later. Returns the ticks on which it's corrected.
fn corrections_of_a_steady_car(round_trip: Int) -> List<Tick> {
  road = ring(0)
  var view = View.new(0, 2), sent = List<Tick>()
  for now in 1..=200 {
    truth = Motion { ..car(0, 0, 20), along: now * 400_000, offset: now }
    if not view.update(road, now, [none, truth], [:near, :near]).is_empty() { sent.push(now) }
    if sent.has(Tick.of(now - round_trip) else continue) { view.acknowledge(now - round_trip, [1]) }
  }

  sent
}

test "a car that holds its speed stops being corrected, though acknowledgments take 1.2 s" {
  expect corrections_of_a_steady_car(60).last() == 61
}

type RoundTrip = Int where 0 <= it < timeout_ticks

test "on any link that keeps its session, the first acknowledgment settles a steady car" (
  round_trip: RoundTrip,
) {
  expect corrections_of_a_steady_car(round_trip).size == round_trip + 1
}
