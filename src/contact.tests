import random
import tasks
import ./road_file
import ./roads { car, crossroads, ring }

fn in_one_tick(cars: [Motion?], road: Road = crossroads()) -> List<Contact> {
  find(road, cars, cars.map(each => each.map(motion => motion.predicted(road))))
}

test "a car that runs into the back of another is the striker" {
  expect in_one_tick([car(0, 100, 35), car(0, 105, 5)])
    == [Contact { cars: (0, 1), striker: :first, x: 102_833, y: 0, closing_speed: 30_000 }]
  expect in_one_tick([car(0, 105, 5), none, car(0, 100, 35)])
    == [Contact { cars: (0, 2), striker: :second, x: 102_833, y: 0, closing_speed: 30_000 }]
}

test "the verdict says who was driving into whom" {
  (one, other, expected, speed) = each(
    (car(0, 100), car(0, 105, -30), Striker.second, 30_000),  // reversing
    // head on
    (Motion { ..car(0, 100, 20), offset: 3_000_000 }, car(3, 895, 20), Striker.both, 40_000),
    // side on
    (car(0, 500, 10), Motion { ..car(4, 0, 15), along: 496_700_000 }, Striker.second, 15_000),
    // a scrape
    (Motion { ..car(0, 100, 20), offset: 1_750_000 }, car(0, 101, 20), Striker.neither, 0),
  )
  found = in_one_tick([one, other])
  expect found.map(each => (each.striker, Int(each.closing_speed))) == [(expected, speed)]
}

test "a contact has its place on the map, and even a creeping car is the striker" {
  creeping = Motion { ..car(4, 0), along: 95_499_000, speed: 100_000 }
  expect in_one_tick([creeping, car(4, 100)])
    == [Contact { cars: (0, 1), striker: :first, x: 500_000, y: -402_250, closing_speed: 100 }]
}

test "cars in neighboring lanes don't touch" {
  expect in_one_tick([car(0, 100, 120), car(3, 898, 120)]).is_empty()
}

test "in a crowd, the same pairs are found as by trying every pair" (
  seed: u32,
  is_at_corner: Bool,
) {
  road = if is_at_corner { ring(0) } else { crossroads() }
  var rng = random.new(seed), cars = List<Motion?>()
  for _ in 0..20 {
    speed = rng.between(-120, 120)
    cars.push(
      if is_at_corner {
        // A car that's far from the center line swings a long way in one tick.
        Motion {
          ..car(0, rng.between(497, 503), speed),
          offset: rng.between(-50_000_000, 50_000_000),
        }
      } else {
        car(rng.choice<u16>([0, 3, 4]) else 0, rng.between(470, 530), speed)
      }
    )
  }

  sweeps = cars.filter_map(each => each).map(from => {
    Sweep.between(from.pose(road), from.predicted(road).pose(road))
  })

  var expected = List<(CarId, CarId)>()
  for a in 0..20 {
    for b in a + 1..20 {
      if footprint.first_touch(sweeps[a], sweeps[b]) is not none {
        expected.push((CarId(a), CarId(b)))
      }
    }
  }

  expect in_one_tick(cars, road).map(each => each.cars) == expected
}

// Finds the contacts among 5,000 cars that stand 10 m apart, shared among straight roads with these
// headings. It fails if that takes a whole tick. A test counts the work, so any machine agrees.
fn contacts_on_long_roads(headings: [(Int, Int)]) -> List<Contact> {
  lanes = List.filled_by(headings.size, at => {
    (east, north) = headings[at]
    start = at * 400_000_000
    roads.Lane { points_mm: [(start, 0), (start + east * 50_000_000, north * 50_000_000)] }
  })

  network = road_file.parse(roads.file(lanes))
  cars = List.filled_by(5000, at => some(car(u16(at % lanes.size), 10 * (at / lanes.size))))
  tasks.isolated(limits: tasks.Limits { cpu: :total(20ms) }, () => find(network, cars, cars))
}

test "the contacts on a long road to the northwest are found within a tick" {
  expect contacts_on_long_roads([(-3, 4)]).is_empty()
}

test "contacts are found within a tick, whichever way the roads run" {
  (east, north) = (each(1..=4), each(0..=4))
  expect contacts_on_long_roads([(east, north), (-north, east)]).is_empty()
}
