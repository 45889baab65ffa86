// What one simulator may be showing for one car, as far as the server can tell.
must only panic explicitly

import ./motion { Motion, carried_on, fits }
import ./road { Road }
import ./tolerance { Zone }
import ./units { Tick, timeout_ticks }

// A correction that hasn't been acknowledged, carried on to the present. It also stands for any
// that were sent after `since` and that it predicted exactly, as they'd change nothing.
pub data Pending { since: Tick, shown: Motion? }

// The simulator shows `acknowledged`, unless one of `pending` has reached it. Each is none if it
// says that the car isn't on the road, which is how a simulator starts.
pub type Belief {
  pub readonly acknowledged: Motion? = none,
  pub readonly pending: List<Pending> = [],  // oldest first
  // Whether a correction was dropped from `pending`, which the simulator may still be showing.
  pub readonly has_lost_track: Bool = false,
}

pub fn Belief.new() -> Belief {
  claim result.is_blank()

  Belief {}
}

pub spec fn Belief.is_blank(self) -> Bool {
  @acknowledged is none and @pending.is_empty() and not @has_lost_track
}

// Whether all that it has is on the road, and was sent by tick `now`.
pub spec fn Belief.is_valid(self, road: Road, now: Int) -> Bool {
  @is_on(road) and every each in @pending { each.since <= now }
}

pub spec fn Belief.is_on(self, road: Road) -> Bool {
  fits(road, @acknowledged) and every each in @pending { fits(road, each.shown) }
}

// Whether a simulator could be showing this, if the newest correction that has reached it was sent
// on tick `held`. `advance`, `send` and `acknowledge` claim to keep this true of the real
// simulator.
pub spec fn Belief.allows(self, held: Int, shown: Motion?) -> Bool {
  if @pending.all(each => each.since > held) { return @has_lost_track or shown == @acknowledged }
  any at in 0..@pending.size {
    @pending[at].since <= held
      and @pending[at].shown == shown
      and every later in at + 1..@pending.size { @pending[later].since > held }
  }
}

// Runs the simulator's prediction for one tick.
pub fn Belief.advance(edit self, road: Road) {
  proved require @is_on(road)
  claim never panics
  claim @is_on(road) and @is_tick_after(road, old self)

  // What the simulator could be showing moves on too.
  claim every held: Int {
    every shown: Motion? {
      if (old self).allows(held, shown) { @allows(held, carried_on(road, shown)) }
    }
  }

  @acknowledged = carried_on(road, @acknowledged)
  for edit each in @pending { each.shown = carried_on(road, each.shown) }
}

pub spec fn Belief.is_tick_after(self, road: Road, was: Belief) -> Bool {
  @acknowledged == carried_on(road, was.acknowledged)
    and @has_lost_track == was.has_lost_track
    and @pending.size == was.pending.size
    and every at, each in was.pending {
      @pending[at].since == each.since and @pending[at].shown == carried_on(road, each.shown)
    }
}

pub fn Belief.needs_correction(self, road: Road, truth: Motion?, zone: Zone) -> Bool {
  proved require @is_on(road) and fits(road, truth)
  claim never panics
  claim result == not @is_within(road, truth, zone)
  claim if not zone.accepts(road, @acknowledged, truth) { result }

  // If nothing is sent, the simulator is within tolerance, whichever corrections have reached it.
  claim every held: Int {
    every shown: Motion? {
      if not result and @allows(held, shown) { zone.accepts(road, shown, truth) }
    }
  }

  // A car that's behaving as predicted costs nothing.
  claim if @acknowledged == truth and @pending.is_empty() and not @has_lost_track { not result }

  @has_lost_track
    or not zone.tolerates(road, @acknowledged, truth)
    or @pending.any(each => not zone.tolerates(road, each.shown, truth))
}

pub spec fn Belief.is_within(self, road: Road, truth: Motion?, zone: Zone) -> Bool {
  not @has_lost_track
    and zone.accepts(road, @acknowledged, truth)
    and every each in @pending { zone.accepts(road, each.shown, truth) }
}

// Records that the simulator is being sent `truth` on this tick.
pub fn Belief.send(edit self, tick: Tick, truth: Motion?) {
  claim never panics
  claim @records_sending(old self, tick, truth)

  // However long a simulator goes without acknowledging, only a few seconds' worth is kept.
  claim every at in 1..@pending.size { @pending[at].since > tick - timeout_ticks }

  if @pending.find_last_where(each => each.since <= tick - timeout_ticks) is some(at) and at > 0 {
    @pending.remove_range(0, at)
    @has_lost_track = true
  }

  if @pending.last() is some(newest) and newest.shown == truth { return }
  @pending.push(Pending { since: tick, shown: truth })
}

pub spec fn Belief.records_sending(self, was: Belief, tick: Int, truth: Motion?) -> Bool {
  may_arrive = was.pending.any(each => each.since > tick) or @allows(tick, truth)
  may_be_lost = every held in 0..tick {
    every shown: Motion? {
      if was.allows(held, shown) { @allows(held, shown) }
    }
  }

  adds_no_other = every each in @pending {
    was.pending.has(each) or (each.since == tick and each.shown == truth)
  }

  keeps_track = was.may_lose_track(tick) or not @has_lost_track

  @acknowledged == was.acknowledged and may_arrive and may_be_lost and adds_no_other and keeps_track
}

// The server never forgets a correction whose acknowledgment could still come in time.
spec fn Belief.may_lose_track(self, tick: Int) -> Bool {
  @has_lost_track or @pending.any(each => each.since <= tick - timeout_ticks)
}

// Records that the correction that was sent on `tick` arrived. The simulator keeps only its newest,
// so it can't be showing any from before that one.
pub fn Belief.acknowledge(edit self, tick: Tick) {
  claim never panics
  claim @records_arrival(old self, tick)

  // Once an acknowledgment has been taken, a repeat or an older one finds nothing to change.
  claim every each in @pending { each.since > tick }
  claim every held: Int {
    every shown: Motion? {
      if held >= tick and (old self).allows(held, shown) { @allows(held, shown) }
    }
  }

  at = @pending.find_last_where(each => each.since <= tick) else return
  @acknowledged = @pending[at].shown
  @has_lost_track = false
  @pending.remove_range(0, at + 1)
}

// The last correction that was sent by `tick` is now the acknowledged one, and only those after it
// are pending.
pub spec fn Belief.records_arrival(self, was: Belief, tick: Int) -> Bool {
  if was.pending.all(each => each.since > tick) { return self == was }
  taken = was.pending.size - @pending.size
  taken > 0
    and was.pending[taken - 1].since <= tick
    and @acknowledged == was.pending[taken - 1].shown
    and @pending == was.pending[taken..]
    and @pending.all(each => each.since > tick)
    and not @has_lost_track
}

// What a whole tick promises about one car, if `was` is the belief from before that tick.
pub spec fn Belief.keeps_promise(
  self,
  was: Belief,
  road: Road,
  tick: Int,
  truth: Motion?,
  zone: Zone,
  is_sent: Bool,
) -> Bool {
  // The car is corrected just when something that the simulator may hold has drifted.
  has_drifted = was.has_lost_track
    or not zone.accepts(road, carried_on(road, was.acknowledged), truth)
    or any each in was.pending { not zone.accepts(road, carried_on(road, each.shown), truth) }

  // Whatever it was showing is still allowed for, and is within tolerance unless it's corrected.
  is_safe = every held in 0..tick {
    every shown: Motion? {
      if was.allows(held, shown) {
        @allows(held, carried_on(road, shown))
          and (is_sent or zone.accepts(road, carried_on(road, shown), truth))
      }
    }
  }

  // No doubt is made up, which would cost corrections on later ticks.
  keeps_track = was.may_lose_track(tick) or not @has_lost_track
  adds_no_other = every each in @pending {
    each.shown == truth
      or any earlier in was.pending { each.shown == carried_on(road, earlier.shown) }
  }

  is_sent == has_drifted
    and is_safe
    and keeps_track
    and adds_no_other
    and @acknowledged == carried_on(road, was.acknowledged)
    and if is_sent { @allows(tick, truth) } else { @is_tick_after(road, was) }
}
