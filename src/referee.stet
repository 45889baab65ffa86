// Gives the one ruling on each contact.
must only panic explicitly

import ./contact { Contact }
import ./units { CarId, Tick, next_number, ticks_per_second }

// Cars that bounce or scrape are still in the same contact, until they've been apart for longer
// than this.
const parting_ticks = ticks_per_second

// Verdicts are numbered from 1. `tick` is the one at the end of the step in which the cars touched.
pub data Verdict { number: Size, tick: Tick, contact: Contact }

pub type Referee {
  pub readonly verdict_count: Size = 0,
  // For each contact that's still going on, the last tick on which its cars touched.
  pub readonly ongoing: Map<(CarId, CarId), Tick> = Map(),
}

pub fn Referee.new() -> Referee { Referee {} }

// Takes all of a tick's contacts, and returns a verdict for each one that's new.
pub fn Referee.rule(edit self, tick: Tick, contacts: [Contact]) -> List<Verdict> {
  // Each pair of cars that touches gets a verdict, unless it's still in an earlier contact.
  claim every contact in contacts {
    (old @ongoing).has(contact.cars) or result.any(each => each.contact.cars == contact.cars)
  }

  // A verdict is about one of these contacts, and one that's new.
  claim every each in result {
    each.tick == tick and contacts.has(each.contact) and not (old @ongoing).has(each.contact.cars)
  }

  // No pair gets two, and no number is used twice.
  claim every j in 0..result.size {
    every i in 0..j { result[i].contact.cars != result[j].contact.cars }
  }

  claim every at, each in result { each.number == old @verdict_count + at + 1 }
  claim @verdict_count == old @verdict_count + result.size

  // A contact lasts while its cars touch, and then for `parting_ticks`.
  claim every cars: (CarId, CarId) {
    if contacts.any(each => each.cars == cars) {
      @ongoing.get(cars) == tick
    } else if (old @ongoing).get(cars) is some(touched) and tick - touched <= parting_ticks {
      @ongoing.get(cars) == touched
    } else {
      not @ongoing.has(cars)
    }
  }

  var verdicts = List<Verdict>()
  for done, contact in contacts {
    invariant every cars: (CarId, CarId) {
      if contacts[..done].any(each => each.cars == cars) {
        @ongoing.get(cars) == tick
      } else {
        @ongoing.get(cars) == (old @ongoing).get(cars)
      }
    }

    if @rule_on(tick, contact) is some(verdict) { verdicts.push(verdict) }
  }

  @ongoing.retain((_, touched) => tick - touched <= parting_ticks)
  verdicts
}

fn Referee.rule_on(edit self, tick: Tick, contact: Contact) -> Verdict? {
  // A contact gets a verdict when it begins, and no other while it lasts.
  claim (result is none) == (old @ongoing).has(contact.cars)
  claim @ongoing.get(contact.cars) == tick
  claim every other: (CarId, CarId) {
    other == contact.cars or @ongoing.get(other) == (old @ongoing).get(other)
  }

  // No two verdicts have the same number.
  claim @verdict_count == old @verdict_count + if result is none { 0 } else { 1 }
  claim if result is some(verdict) { verdict == Verdict { number: @verdict_count, tick, contact } }

  if @ongoing.put(contact.cars, tick) is not none { return none }
  @verdict_count = next_number(@verdict_count)
  Verdict { number: @verdict_count, tick, contact }
}
