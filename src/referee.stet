// Gives the one ruling on each contact.
import ./contact { Contact }
import ./units { CarId, Tick, ticks_per_second }

// Cars that bounce or scrape are still in the same contact, until they've been apart for longer
// than this.
const parting_ticks = ticks_per_second

// Verdicts are numbered from 1. `tick` is the one at the end of the step in which the cars touched.
pub data Verdict { number: Size, tick: Tick, contact: Contact }

pub type Referee {
  pub readonly verdict_count: Size = 0,
  // For each contact that's still going on, the last tick on which its cars touched.
  pub readonly ongoing: Map<(CarId, CarId), Tick> = Map(),
}

pub fn Referee.new() -> Referee { Referee {} }

// Takes all of a tick's contacts, and returns a verdict for each one that's new.
pub fn Referee.rule(edit self, tick: Tick, contacts: [Contact]) -> List<Verdict> {
  var verdicts = List<Verdict>()
  for contact in contacts {
    if @rule_on(tick, contact) is some(verdict) { verdicts.push(verdict) }
  }

  @ongoing.retain((_, touched) => tick - touched <= parting_ticks)
  verdicts
}

fn Referee.rule_on(edit self, tick: Tick, contact: Contact) -> Verdict? {
  // A contact gets a verdict when it begins, and no other while it lasts.
  claim (result is none) == (old @ongoing).has(contact.cars)
  claim @ongoing.get(contact.cars) == tick

  // No two verdicts have the same number.
  claim @verdict_count == old @verdict_count + if result is none { 0 } else { 1 }
  claim if result is some(verdict) { verdict == Verdict { number: @verdict_count, tick, contact } }

  if @ongoing.put(contact.cars, tick) is not none { return none }
  @verdict_count += 1
  Verdict { number: @verdict_count, tick, contact }
}
