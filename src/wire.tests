test "a motion reads back as it was written" (motion: Motion) {
  var bytes = List<u8>()
  put_motion(edit bytes, motion)
  var input = cursor.new(bytes)
  expect read_motion(edit input) == motion and input.is_at_end()
}

type Code = u8 where it <= 6

test "no datagram makes the reader panic" (code: Code, body: List<u8>) {
  _ = decode(concat([prefix, [code], [u8(0); 8], body]))
}

test "a request with a byte missing or to spare isn't read" {
  body: List<u8> = each(
    concat([[0x02], [u8(0); 16], [1, 0, 7]]),
    concat([[0x03], [u8(0); 38]]),
    concat([[0x04], [u8(0); 8]]),
    concat([[0x05], [u8(0); 16]]),
  )
  request = concat([prefix, body])
  expect decode(request) is not none
  expect decode(request[..request.size - 1]) is none and decode(concat([request, [0]])) is none
}

test "a large update is split into datagrams that fit, and no correction is left out" {
  count = each(0, 1, 47, 48, 1000)
  all = List.filled_by(count, i => Correction {
    car: CarId(i),
    motion: Motion { lane: 0, along: i },
  })

  var cars = List<Int>()
  for datagram in update(1, 2, Update { seat: 0, corrections: all }) {
    expect datagram.size <= 1200 and datagram.size == 21 + 25 * Int(datagram[20])
    for at in 21..datagram.size by 25 { cars.push(datagram.be16(at) else panic("it's in range")) }
  }

  expect cars == List.filled_by(count, i => i)
}
