// Reads the settings, and runs the server until it's told to stop.
must only panic explicitly

import cli
import error
import io
import net
import serving
import sha256
import tasks
import server/config
import ./lobby { Lobby }
import ./pump
import ./road_file
import ./tokens { read_tokens }
import ./units { max_seats }

// Keeps driving simulators agreed on the traffic around them.
data Options is cli.Cli {
  listen: net.Address,  // where simulators send their datagrams
  road: cli.File,       // the road network, as JSON
}

fn open_lobby(road_path: Path) -> Lobby {
  file = io.read(road_path) catch e { fail config.exit_error(2, "{e}") }
  network = road_file.parse(file) catch e {
    fail config.exit_error(2, "{road_path.display()}: {e}")
  }

  tokens = read_tokens()
  if tokens.names().size > max_seats {
    fail config.exit_error(2, "TOKENS can name at most {max_seats} simulators")
  }

  Lobby.new(tokens, network, sha256.sha256(file))
}

// The exit code is 2 for a bad option, token or road, and 1 for any other failure.
fn main() {
  options = cli.read<Options>("traffic")
  var lobby = open_lobby(options.road.path())

  _serving = serving.begin()
  socket = net.listen_udp(options.listen.host, options.listen.port)
  Console.line("listening on {options.listen}")
  tasks.cancel_when(
    () => pump.run(socket, edit lobby),
    () => { _ = Signal.wait_for_term() },
  ) catch end {
    if end is :socket_failed { fail error.other("the socket failed") }
  }
}
