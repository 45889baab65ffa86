fn touch(first: CarId, second: CarId) -> Contact {
  Contact { cars: (first, second), striker: :first, x: 0, y: 0, closing_speed: 0 }
}

fn verdict_ticks(touching: [Tick]) -> List<Tick> {
  var referee = Referee.new(), verdicts = List<Verdict>()
  for tick in 0..300 {
    contacts: List<Contact> = if touching.has(tick) { [touch(0, 1)] } else { [] }
    verdicts += referee.rule(tick, contacts)
  }

  verdicts.map(each => each.tick)
}

test "cars that stay in touch get one verdict" {
  expect verdict_ticks(List.filled_by<Tick>(200, i => i + 5)) == [5]
}

test "cars that touch again get another verdict only after more than a second apart" {
  expect verdict_ticks([0, 51, 102]) == [0]
  expect verdict_ticks([0, 52]) == [0, 52]
}

test "each pair in a pile-up gets its own verdict" {
  var referee = Referee.new()
  expect referee.rule(1, [touch(0, 1), touch(1, 2)]).map(each => each.number) == [1, 2]
  expect referee.rule(2, [touch(0, 1), touch(2, 3)])
    == [Verdict { number: 3, tick: 2, contact: touch(2, 3) }]
}
