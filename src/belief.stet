// What one simulator may be showing for one car, as far as the server can tell.
must only panic explicitly

import ./motion { Motion, carried_on }
import ./road { Road }
import ./tolerance { Zone }
import ./units { Tick }

// With a car that changes on every tick, this allows for a round trip of about a second.
const max_pending = 50

// A correction that hasn't been acknowledged, carried on to the present. It also stands for any
// that were sent after `since` and that it predicted exactly, as they'd change nothing.
pub data Pending { since: Tick, shown: Motion? }

// The simulator shows `acknowledged`, unless one of `pending` has reached it. Each is none if it
// says that the car isn't on the road, which is how a simulator starts.
pub type Belief {
  pub readonly acknowledged: Motion? = none,
  pub readonly pending: List<Pending> = [],  // oldest first
  // Whether a correction was dropped from `pending`, which the simulator may still be showing.
  pub readonly has_lost_track: Bool = false,
}
  claim @pending.size <= max_pending

pub fn Belief.new() -> Belief { Belief {} }

// Whether a simulator could be showing this, if the newest correction that has reached it was sent
// on tick `held`. `send` and `acknowledge` claim to keep this true of the real simulator.
spec fn Belief.allows(self, held: Int, shown: Motion?) -> Bool {
  if @pending.all(each => each.since > held) { return @has_lost_track or shown == @acknowledged }
  any at in 0..@pending.size {
    @pending[at].since <= held
      and @pending[at].shown == shown
      and every later in at + 1..@pending.size { @pending[later].since > held }
  }
}

// Runs the simulator's prediction for one tick.
pub fn Belief.advance(edit self, road: Road) {
  claim @acknowledged == carried_on(road, old @acknowledged)
  claim @has_lost_track == old @has_lost_track and @pending.size == (old @pending).size
  claim every at, was in old @pending {
    @pending[at].since == was.since and @pending[at].shown == carried_on(road, was.shown)
  }

  @acknowledged = carried_on(road, @acknowledged)
  for edit each in @pending { each.shown = carried_on(road, each.shown) }
}

pub fn Belief.needs_correction(self, road: Road, truth: Motion?, zone: Zone) -> Bool {
  claim if not zone.tolerates(road, @acknowledged, truth) { result }

  // If nothing is sent, the simulator is within tolerance, whichever corrections have reached it.
  claim every held: Int {
    every shown: Motion? {
      if not result and @allows(held, shown) { zone.tolerates(road, shown, truth) }
    }
  }

  // A car that's behaving as predicted costs nothing.
  claim if @acknowledged == truth and @pending.is_empty() and not @has_lost_track { not result }

  @has_lost_track
    or not zone.tolerates(road, @acknowledged, truth)
    or @pending.any(each => not zone.tolerates(road, each.shown, truth))
}

// Records that the simulator is being sent `truth` on this tick.
pub fn Belief.send(edit self, tick: Tick, truth: Motion?) {
  claim @acknowledged == old @acknowledged

  // This correction may arrive.
  claim if (old @pending).all(each => each.since <= tick) { @allows(tick, truth) }

  // Or it may not.
  claim every held in 0..tick {
    every shown: Motion? {
      if (old self).allows(held, shown) { @allows(held, shown) }
    }
  }

  if @pending.last() is some(newest) and newest.shown == truth { return }
  if @pending.size == max_pending {
    _ = @pending.remove(0)
    @has_lost_track = true
  }

  @pending.push(Pending { since: tick, shown: truth })
}

// Records that the correction that was sent on `tick` arrived. The simulator keeps only its newest,
// so it can't be showing any from before that one.
pub fn Belief.acknowledge(edit self, tick: Tick) {
  // Once an acknowledgment has been taken, a repeat or an older one finds nothing to change.
  claim every each in @pending { each.since > tick }
  claim if (old @pending).all(each => each.since > tick) { self == old self }
  claim every held: Int {
    every shown: Motion? {
      if held >= tick and (old self).allows(held, shown) { @allows(held, shown) }
    }
  }

  at = @pending.find_last_where(each => each.since <= tick) else return
  @acknowledged = @pending[at].shown
  @has_lost_track = false
  @pending.remove_range(0, at + 1)
}
