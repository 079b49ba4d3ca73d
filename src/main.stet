// dampers --listen HOST:PORT --config FILE
//
// A BACnet/IP server that simulates ventilation dampers.

import cli
import io
import net { LocalPort }
import serving
import tasks
import ./config
import ./server { Server }

// This has room for the largest APDU behind the longest headers. A larger datagram is dropped.
const max_datagram_size = 2048

data Options is cli.Cli {
  listen: net.Address,  // where clients send, such as 127.0.0.1:47808
  config: cli.File,     // the JSON file that describes the device and its dampers
}

// Returns when it's canceled, or if the socket fails.
fn serve(socket: net.Socket, edit server: Server) {
  loop {
    var bytes = List<u8>()
    replies = match Udp.receive(socket, edit bytes, max_datagram_size) {
      :ok(_, sender) => server.receive(sender, bytes, Clock.monotonic())
      :refused | :timed_out => continue
      :closed | :canceled | :malformed => return
    }

    // A datagram that can't be sent is one more lost packet, which the protocol allows for.
    for reply in replies { _ = Udp.reply(socket, reply.peer, reply.bytes) }
  }
}

// The exit code is 2 for a bad option or configuration, and 1 for any other failure.
fn main() -> u8 {
  options = cli.read<Options>("dampers")
  var server = Server(config.load(options.config.path()))

  _serving = serving.begin()
  socket = net.listen_udp(options.listen.host, options.listen.port)
  port = LocalPort.of_socket(socket) else return io.report(1, "dampers: the socket failed")
  Console.line("listening on {options.listen.line_with_port(port)}")

  was_told_to_stop = tasks.cancel_when(
    () => {
      serve(socket, edit server)
      tasks.is_canceled()
    },
    () => { _ = Signal.wait_for_term() },
  )
  if was_told_to_stop { 0 } else { io.report(1, "dampers: the socket failed") }
}
