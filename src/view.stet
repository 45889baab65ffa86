// One simulator's picture of all the cars, and the corrections that keep it close to the truth.
must only panic explicitly

import ./belief { Belief }
import ./motion { Motion, fits }
import ./road { Road }
import ./tolerance { Zone }
import ./units { CarId, Tick, max_car_count }

// `motion` is none if the car isn't on the road.
pub data Correction { car: CarId, motion: Motion? }

// A simulator is never corrected about `own_car`, which it drives.
pub type View { pub readonly own_car: CarId, pub readonly beliefs: List<Belief> }
  claim @beliefs.size <= max_car_count

pub fn View.new(own_car: CarId, car_count: Size) -> View {
  require car_count <= max_car_count
  claim never panics
  claim result.own_car == own_car and result.beliefs.size == car_count
  claim every belief in result.beliefs { belief.is_blank() }

  View { own_car, beliefs: List.filled(car_count, Belief.new()) }
}

pub spec fn View.is_valid(self, road: Road, now: Int) -> Bool {
  every belief in @beliefs { belief.is_valid(road, now) }
}

// Moves the picture on to `tick`, and returns that tick's corrections.
pub fn View.update(
  edit self,
  road: Road,
  tick: Tick,
  cars: [Motion?],
  zones: [Zone],
) -> List<Correction> {
  require cars.size == @beliefs.size, zones.size == @beliefs.size
  proved require @is_valid(road, tick) and every car in cars { fits(road, car) }
  claim never panics
  claim @is_valid(road, tick) and @own_car == old @own_car and @beliefs.size == cars.size
  claim are_true(result, cars, @own_car)
  claim every id, was in old @beliefs {
    id == @own_car
      or @beliefs[id].keeps_promise(was, road, tick, cars[id], zones[id], has_car(result, id))
  }

  @advance(road)
  @correct(road, tick, cars, zones)
}

pub spec fn has_car(corrections: [Correction], id: Int) -> Bool {
  corrections.any(each => each.car == id)
}

// Whether each correction has the true state of a car that someone else drives.
pub spec fn are_true(corrections: [Correction], cars: [Motion?], own_car: CarId) -> Bool {
  every each in corrections {
    each.car != own_car and each.car < cars.size and each.motion == cars[each.car]
  }
}

// Runs the simulator's prediction for one tick.
fn View.advance(edit self, road: Road) {
  proved require every belief in @beliefs { belief.is_on(road) }
  claim never panics
  claim every belief in @beliefs { belief.is_on(road) }
  claim @own_car == old @own_car and @beliefs.size == (old @beliefs).size
  claim every id, was in old @beliefs { @beliefs[id].is_tick_after(road, was) }

  for edit belief in @beliefs { belief.advance(road) }
}

// Returns this tick's corrections, and records that they were sent.
fn View.correct(
  edit self,
  road: Road,
  tick: Tick,
  cars: [Motion?],
  zones: [Zone],
) -> List<Correction> {
  require cars.size == @beliefs.size, zones.size == @beliefs.size
  proved require @is_valid(road, tick) and every car in cars { fits(road, car) }
  claim never panics
  claim @is_valid(road, tick)
  claim @own_car == old @own_car and @beliefs.size == (old @beliefs).size

  // Every car that the simulator may be showing out of tolerance is corrected, however many there
  // are, and no other car is.
  claim every id, was in old @beliefs {
    has_car(result, id) == (id != @own_car and not was.is_within(road, cars[id], zones[id]))
  }

  claim are_true(result, cars, @own_car)

  // Each one is recorded, and nothing else is.
  claim every id, was in old @beliefs {
    if id != @own_car and not was.is_within(road, cars[id], zones[id]) {
      @beliefs[id].records_sending(was, tick, cars[id])
    } else {
      @beliefs[id] == was
    }
  }

  var corrections = List<Correction>()
  for id, edit belief in @beliefs {
    // This makes the proof several times quicker.
    invariant every each in corrections {
      each.car < id
        and each.car != @own_car
        and not (old @beliefs)[each.car].is_within(road, cars[each.car], zones[each.car])
    }

    if id != @own_car and belief.needs_correction(road, cars[id], zones[id]) {
      corrections.push(Correction { car: CarId(id), motion: cars[id] })
      belief.send(tick, cars[id])
    }
  }

  // If a burst overflows a buffer on the way, it's the end that's lost.
  corrections.sort_by_int(each => Int(zones[each.car]))
  corrections
}

// Records that these cars' corrections from `tick` arrived. A car that doesn't exist has none.
pub fn View.acknowledge(edit self, tick: Tick, cars: [CarId]) {
  claim never panics
  claim @records_arrival(old self, tick, cars)

  for car in cars {
    if edit @beliefs.get(car) is some(belief) { belief.acknowledge(tick) }
  }
}

pub spec fn View.records_arrival(self, was: View, tick: Int, cars: [CarId]) -> Bool {
  @own_car == was.own_car
    and @beliefs.size == was.beliefs.size
    and every id, belief in was.beliefs {
      if cars.any(car => car == id) {
        @beliefs[id].records_arrival(belief, tick)
      } else {
        @beliefs[id] == belief
      }
    }
}
