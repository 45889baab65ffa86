test "a motion reads back as it was written" (motion: Motion) {
  var bytes = List<u8>()
  put_motion(edit bytes, motion)
  var input = cursor.new(bytes)
  expect read_motion(edit input) == motion and input.is_at_end()
}

type Code = u8 where it <= 6

test "no datagram makes the reader panic" (code: Code, body: List<u8>) {
  _ = decode(concat([prefix, [code], [u8(0); 8], body]))
}

test "a request with a byte missing or to spare isn't read" {
  body: List<u8> = each(
    concat([[0x02], [u8(0); 16], [1, 0, 7]]),
    concat([[0x03], [u8(0); 38]]),
    concat([[0x04], [u8(0); 8]]),
    concat([[0x05], [u8(0); 16]]),
  )
  request = concat([prefix, body])
  expect decode(request) is not none
  expect decode(request[..request.size - 1]) is none and decode(concat([request, [0]])) is none
}

test "a large update is split into datagrams that fit, and no correction is left out" {
  count = each(0, 1, 47, 48, 1000)
  all = List.filled_by(count, i => Correction {
    car: CarId(i),
    motion: Motion { lane: 0, along: i },
  })

  var cars = List<Int>()
  for datagram in update(1, 2, Update { seat: 0, corrections: all }) {
    expect datagram.size <= 1200 and datagram.size == 21 + 25 * Int(datagram[20])
    for at in 21..datagram.size by 25 { cars.push(datagram.be16(at) else panic("it's in range")) }
  }

  expect cars == List.filled_by(count, i => i)
}

// What a simulator reads from the server's datagrams, going by PROTOCOL.md alone.
data Heard { corrections: List<Correction> = [], verdicts: List<List<Int>> = [], updates: Int = 0 }

fn Heard.read(edit self, datagram: [u8], session: u64, tick: Tick) {
  var input = cursor.new(datagram)
  expect datagram.size <= 1200 and input.bytes(3) == ['S', 'T', 1]
  kind = input.u8()
  expect input.be64() == session
  if kind == 0x84 {
    var fields: List<Int> = [Int(input.be64()), Int(input.be64()), input.be16(), input.be16()]
    fields += [Int(input.u8()), signed(edit input), signed(edit input), Int(input.be32())]
    @verdicts.push(fields)
  } else {
    expect kind == 0x83 and input.be64() == u64(tick)
    @updates += 1
    for _ in 0..input.u8() { @corrections.push(read_correction(edit input)) }
  }

  expect input.is_at_end()
}

fn signed(edit input: Cursor) -> Int { i32.wrap(input.be32()) }

fn read_correction(edit input: Cursor) -> Correction {
  (car, is_present) = (input.be16(), input.u8())
  if is_present == 0 { return Correction { car, motion: none } }
  expect is_present == 1
  (lane, along) = (input.be16(), Int(input.be64()))
  (offset, speed, acceleration) = (signed(edit input), signed(edit input), signed(edit input))
  Correction { car, motion: Motion { lane, along, offset, speed, acceleration } }
}

test "a simulator reads back all that an update has" (session: u64, tick: Tick, news: Update) {
  // Generated lists are short, so this one is repeated until it needs several datagrams.
  repeated = List.filled(each(1, 50), news.corrections).flat_map(each => each)
  var heard = Heard {}
  for datagram in update(session, tick, Update { ..news, corrections: repeated }) {
    heard.read(datagram, session, tick)
  }

  expect heard.corrections == repeated and heard.updates >= 1
  expect heard.verdicts.size == news.verdicts.size
  for at, Verdict { number, tick: touched, contact } in news.verdicts {
    striker = match contact.striker {
      :neither => 0
      :first => 1
      :second => 2
      :both => 3
    }

    (first, second) = contact.cars
    expect heard.verdicts[at]
      == [number, touched, first, second, striker, contact.x, contact.y, contact.closing_speed]
  }
}

test "a simulator's messages are read as it wrote them" (
  session: u64,
  number: Size,
  motion: Motion,
  cars: List<CarId>,
) {
  var report = List<u8>(), listed = cars.first_items(255)
  report.put_be16(motion.lane)
  report.put_be64(u64(motion.along))
  for field in [motion.offset, motion.speed, motion.acceleration] {
    report.put_be32(u32.wrap(field))
  }

  ack = concat([[u8(listed.size)], listed.flat_map(car => copy car.be_bytes()[..])])

  (kind, rest, expected): (u8, List<u8>, Message) = each(
    (0x02, ack, :ack(Ack { tick: number, cars: listed })),
    (0x03, report, :report(Report { tick: number, motion })),
    (0x05, [], :verdict_ack(number)),
  )
  datagram = concat([['S', 'T', 1, kind], session.be_bytes(), u64(number).be_bytes(), rest])
  expect decode(datagram) == :message(session, expected)
}
