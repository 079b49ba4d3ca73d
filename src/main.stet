// dampers --listen HOST:PORT --config FILE
//
// A BACnet/IP server that simulates ventilation dampers.

must not panic

import cli
import io
import net { LocalPort }
import serving
import tasks
import ./config
import ./server { Datagram, Server, tick_interval }

// This has room for the largest APDU behind the longest headers. A larger datagram is dropped.
const max_datagram_size = 2048

data Options is cli.Cli {
  listen: net.Address,  // where clients send, such as 127.0.0.1:47808
  config: cli.File,     // the JSON file that describes the device and its dampers
}

// One task does everything, so a client's messages leave in the order that they were made. Returns
// when it's canceled, or if the socket fails.
fn serve(socket: net.Socket, edit server: Server) {
  var next_tick = Clock.monotonic()
  while not tasks.is_canceled() {
    now = Clock.monotonic()
    if now >= next_tick {
      send_all(socket, server.tick(now))

      // This counts from the end of the tick, so that a slow one still leaves time for requests.
      next_tick = Clock.monotonic() + tick_interval
      continue
    }

    var bytes = List<u8>()
    patience = if server.is_idle() { forever } else { next_tick - now }
    match tasks.limit_waits(patience, () => Udp.receive(socket, edit bytes, max_datagram_size)) {
      :ok(_, sender) => send_all(socket, server.receive(sender, bytes, Clock.monotonic()))
      :refused | :timed_out | :canceled => {}
      :closed | :malformed => return
    }
  }
}

// A datagram that can't be sent is one more lost packet, which the protocol allows for.
fn send_all(socket: net.Socket, datagrams: [Datagram]) {
  for datagram in datagrams { _ = Udp.reply(socket, datagram.peer, datagram.bytes) }
}

// The exit code is 2 for a bad option or configuration, and 1 for any other failure.
fn main() -> u8 {
  options = cli.read<Options>("dampers")
  var server = Server(config.load(options.config.path()))

  _serving = serving.begin()
  socket = net.listen_udp(options.listen.host, options.listen.port)
  port = LocalPort.of_socket(socket) else return io.report(1, "dampers: the socket failed")
  Console.line("listening on {options.listen.line_with_port(port)}")

  was_told_to_stop = tasks.cancel_when(
    () => {
      serve(socket, edit server)
      tasks.is_canceled()
    },
    () => { _ = Signal.wait_for_term() },
  )
  if was_told_to_stop { 0 } else { io.report(1, "dampers: the socket failed") }
}
