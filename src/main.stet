// Starts the server, and moves datagrams between the socket and the lobby.
import cli
import error
import io
import net
import serving
import sha256
import tasks
import server/config
import ./lobby { Lobby }
import ./road
import ./wire

// Keeps driving simulators agreed on the traffic around them.
data Options is cli.Cli {
  listen: net.Address,  // where simulators send their datagrams
  road: cli.File,       // the road network, as JSON
}

// Returns when it's canceled, or if the socket fails.
fn serve(socket: net.Socket, lobby: Lobby) {
  var datagram = List<u8>()
  loop {
    datagram.clear()
    match Udp.receive(socket, edit datagram, wire.max_datagram_size) {
      :ok(_, sender) => {
        request = wire.decode(datagram) else continue
        reply = lobby.handle(request) else continue
        _ = Udp.reply(socket, sender, reply)  // If it's lost, the simulator asks again.
      }
      :refused | :timed_out => {}
      :closed | :canceled | :malformed => return
    }
  }
}

// The exit code is 2 for a bad option or setting, and 1 for any other failure.
fn main() {
  Options { listen: address, road: road_path } = cli.read<Options>("traffic")
  road_file = io.read(road_path.path()) catch e { fail config.exit_error(2, "{e}") }
  _ = road.parse(road_file) catch e { fail config.exit_error(2, "{road_path}: {e}") }
  lobby = Lobby.new(config.tokens_from_env("TOKENS"), sha256.sha256(road_file))

  _serving = serving.begin()
  socket = net.listen_udp(address.host, address.port)
  Console.line("listening on {address}")
  was_told_to_stop = tasks.cancel_when(
    () => {
      serve(socket, lobby)
      tasks.is_canceled()
    },
    () => { _ = Signal.wait_for_term() },
  )
  if not was_told_to_stop { fail error.other("the socket failed") }
}
