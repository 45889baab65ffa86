import ./roads { car, crossroads }

fn Belief.is_wrong_about(self, truth: Motion?) -> Bool {
  @needs_correction(crossroads(), truth, :near)
}

fn knowing(motion: Motion) -> Belief {
  var belief = Belief {}
  belief.send(0, motion)
  belief.acknowledge(0)
  belief
}

test "a correction is needed until it's acknowledged" {
  var belief = Belief {}
  expect belief.is_wrong_about(car(0, 10))
  belief.send(1, car(0, 10))
  expect belief.is_wrong_about(car(0, 10))
  belief.acknowledge(1)
  expect not belief.is_wrong_about(car(0, 10))
}

test "a correction is carried on while its acknowledgment is on the way" {
  var belief = Belief {}
  belief.send(0, car(0, 10, 20))
  for _ in 0..50 { belief.advance(crossroads()) }
  belief.acknowledge(0)
  expect belief.acknowledged == car(0, 30, 20)
}

test "a correction that may have arrived is put right, though the acknowledged one is true again" {
  var belief = knowing(car(0, 10))
  belief.send(1, car(0, 15))
  expect belief.is_wrong_about(car(0, 10))
  belief.send(2, car(0, 10))
  belief.acknowledge(2)
  expect not belief.is_wrong_about(car(0, 10))
}

test "a correction that's repeated is remembered once" {
  var belief = Belief {}
  for tick in 1..=200 { belief.send(tick, car(0, 10)) }
  expect belief.pending.size == 1 and not belief.has_lost_track
}

test "a late acknowledgment doesn't bring back an older correction" {
  var belief = Belief {}
  belief.send(1, car(0, 10))
  belief.send(2, car(0, 20))
  belief.acknowledge(2)
  belief.acknowledge(1)
  expect belief == knowing(car(0, 20))
}

test "after 3 s of unacknowledged corrections, only one that's remembered settles the car" {
  var belief = knowing(car(0, 10))
  belief.send(1, car(0, 500))
  for tick in 2..=152 { belief.send(tick, Motion { ..car(0, 10), offset: tick }) }
  expect belief.pending.size == 151
  belief.acknowledge(1)
  expect belief.is_wrong_about(car(0, 10))
  belief.acknowledge(2)
  expect not belief.is_wrong_about(car(0, 10))
}
