// A network that loses, repeats, delays and reorders what it's given.
import random

pub type Link<T> {
  rng: random.Rng,
  pub loss: F64,
  pub max_delay: Int,  // in ticks
  in_flight: List<(Int, T)> = [],
}

pub fn Link.new<T>(seed: Int, loss: F64, max_delay: Int) -> Link<T> {
  Link { rng: random.new(seed), loss, max_delay }
}

pub fn Link.send<T: Copy + Owned>(edit self, now: Int, message: T) {
  for _ in 0..(if @rng.chance(0.1) { 2 } else { 1 }) {
    if not @rng.chance(@loss) { @in_flight.push((now + @rng.below(@max_delay + 1), message)) }
  }
}

pub fn Link.arrivals<T: Copy>(edit self, now: Int) -> List<T> {
  var due = @in_flight.filter(each => each.0 <= now).map(each => each.1)
  @in_flight.retain(each => each.0 > now)
  @rng.shuffle(edit due)
  due
}
