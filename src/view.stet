// One simulator's picture of all the cars, and the corrections that keep it close to the truth.
import ./belief { Belief }
import ./motion { Motion }
import ./road { Road }
import ./tolerance { Zone }
import ./units { CarId, Tick }

// `motion` is none if the car isn't on the road.
pub data Correction { car: CarId, motion: Motion? }

// A simulator is never corrected about `own_car`, which it drives.
pub type View { pub readonly own_car: CarId, pub readonly beliefs: List<Belief> }

pub fn View.new(own_car: CarId, car_count: Size) -> View {
  View { own_car, beliefs: List.filled(car_count, Belief.new()) }
}

// Runs the simulator's prediction for one tick.
pub fn View.advance(edit self, road: Road) {
  for edit belief in @beliefs { belief.advance(road) }
}

// Returns this tick's corrections, and records that they were sent.
pub fn View.correct(
  edit self,
  road: Road,
  tick: Tick,
  cars: [Motion?],
  zones: [Zone],
) -> List<Correction> {
  require cars.size == @beliefs.size, zones.size == @beliefs.size

  // Every car whose acknowledged prediction is out of tolerance is corrected, however many there
  // are.
  claim every id, belief in old @beliefs {
    if id != @own_car and not zones[id].tolerates(road, belief.acknowledged, cars[id]) {
      result.any(each => each.car == id)
    }
  }

  // A correction tells the truth, and is sent only when it's needed.
  claim every each in result {
    each.car < cars.size
      and each.motion == cars[each.car]
      and (old @beliefs)[each.car].needs_correction(road, cars[each.car], zones[each.car])
  }

  var corrections = List<Correction>()
  for id, belief in @beliefs {
    if id != @own_car and belief.needs_correction(road, cars[id], zones[id]) {
      corrections.push(Correction { car: CarId(id), motion: cars[id] })
    }
  }

  for each in corrections { @beliefs[each.car].send(tick, each.motion) }

  // If a burst overflows a buffer on the way, it's the end that's lost.
  corrections.sort_by_int(each => Int(zones[each.car]))
  corrections
}

// Records that these cars' corrections from `tick` arrived. A car that doesn't exist has none.
pub fn View.acknowledge(edit self, tick: Tick, cars: [CarId]) {
  for car in cars {
    if edit @beliefs.get(car) is some(belief) { belief.acknowledge(tick) }
  }
}
