// Keeps the ticks on time, and moves datagrams between the socket and the lobby. One task does it
// all, so the lobby sees one thing at a time.
import net { Peer, Socket }
import tasks
import ./contact
import ./driving
import ./hub { Hub }
import ./lobby { Lobby, Outgoing }
import ./units { tick_duration }
import ./wire

// The most that UDP can carry. So even a hello that's too long is read, and told that it's wrong.
const max_received_size = 65_527

// When a tick is overdue, datagrams are read first for at most this long. So a flood can't slow the
// clock, and a server that's catching up still hears acknowledgments.
const max_overdue_reading = tick_duration / 4

// A shorter stall is made up for, by running ticks back to back.
const max_stall = 1s

pub type End = canceled | socket_failed

// Runs until it fails with the reason why it can't go on.
pub fn run(socket: Socket, edit lobby: Lobby) fails End {
  // A panic here would end the server for every driver. README.md says what these assume.
  claim never panics except [
    units.next_number,
    contact.thousandths,
    driving.rounded,
    Lobby.seat_named,
  ]

  // Only a simulator's own message can start its session, move its car or acknowledge for it.
  claim never uses Hub.join except [Lobby.admit]
  claim never uses Lobby.admit except [Lobby.hear]
  claim never uses Hub.report except [Lobby.hear]
  claim never uses Hub.acknowledge except [Lobby.hear]
  claim never uses Hub.acknowledge_verdict except [Lobby.hear]

  var due = Clock.monotonic()
  while tasks.yield_now() {
    due += tick_duration
    listen_until(socket, edit lobby, due)
    late = Clock.monotonic() - due
    if late > max_stall {
      Log.line("the server fell {late} behind, and the traffic was paused for that long")
      due += late
    }

    for outgoing in lobby.tick() { send(socket, outgoing) }
  }

  fail :canceled
}

// Each simulator has a time limit of its own, so a busy tick doesn't leave out the last of them.
// What can't be sent is as good as lost, which the protocol allows for.
fn send(socket: Socket, outgoing: Outgoing) {
  bytes = outgoing.datagrams.flat_map(each => each)
  sizes = outgoing.datagrams.map(each => Int(each.size))
  _ = tasks.limit_waits(tick_duration, () => Udp.reply_all(socket, outgoing.to, bytes, sizes))
}

fn listen_until(socket: Socket, edit lobby: Lobby, due: MonotonicTime) fails End {
  var datagram = List<u8>()
  datagram.reserve(max_received_size + 1)  // Receiving is faster with room to spare.
  while Clock.monotonic() < due {
    datagram.clear()
    patience = due - Clock.monotonic()
    match tasks.limit_waits(patience, () => Udp.receive(socket, edit datagram, max_received_size)) {
      :ok(_, sender) => answer(socket, edit lobby, due, sender, datagram)
      :refused | :timed_out => {}
      :canceled => if tasks.is_canceled() { fail :canceled }
      :closed | :malformed => fail :socket_failed
    }
  }

  deadline = Clock.monotonic() + max_overdue_reading
  while Clock.monotonic() < deadline {
    datagram.clear()
    :ok(_, sender) = Udp.receive_now(socket, edit datagram, max_received_size) else return
    answer(socket, edit lobby, due, sender, datagram)
  }
}

fn answer(socket: Socket, edit lobby: Lobby, due: MonotonicTime, sender: Peer, datagram: [u8]) {
  request = wire.decode(datagram) else return
  reply = lobby.handle(sender, request, overdue_ticks(due)) else return
  _ = tasks.limit_waits(1ms, () => Udp.reply(socket, sender, reply))
}

// How many ticks will be run back to back, beginning with the one that's due at this time.
fn overdue_ticks(due: MonotonicTime) -> Size {
  late = Clock.monotonic() - due
  if 0s <= late <= max_stall { late.ms() / tick_duration.ms() + 1 } else { 0 }
}
