// dampers --listen HOST:PORT --config FILE
//
// A BACnet/IP server that simulates ventilation dampers.

must not panic

import cli
import io
import net { LocalPort }
import serving
import sockets { Datagrams }
import tasks
import ./config
import ./cov { max_subscriptions }
import ./server { Datagram, Server, tick_interval }

// This has room for the largest APDU behind the longest headers. A larger datagram is dropped.
const max_datagram_size = 2048

// This holds the answers that come while the server isn't running. A fixed port gets it anyway, but
// port 0 would have room for only 256.
const receive_buffer_size = 1 << 20

// The answers to a burst of notifications could overflow any buffer. So each time that this many
// datagrams have gone out, what has come is set aside.
const batch_size = 16

// There's room to set aside an answer for every subscription. Any more wait in the socket.
const max_inbox_size = max_subscriptions

data Options is cli.Cli {
  listen: net.Address,  // where clients send, such as 127.0.0.1:47808
  config: cli.File,     // the JSON file that describes the device and its dampers
}

// One task does everything, so a client's messages leave in the order that they were made. Returns
// when it's canceled, or if the socket fails.
fn serve(socket: net.Socket, edit server: Server) {
  var next_tick = Clock.monotonic(), last_tick_took = 0s, inbox = Deque<Datagram>()
  while not tasks.is_canceled() {
    now = Clock.monotonic()
    if now >= next_tick {
      send_all(socket, server.tick(now), edit inbox)
      ended = Clock.monotonic()
      next_tick = max(now + tick_interval, ended + time_for_requests(last_tick_took))
      last_tick_took = ended - now
      continue
    }

    if inbox.pop_front() is some(datagram) {
      send_all(socket, server.receive(datagram.peer, datagram.bytes, now), edit inbox)
      continue
    }

    var bytes = List<u8>()
    patience = if server.is_idle() { forever } else { next_tick - now }
    match tasks.limit_waits(patience, () => Udp.receive(socket, edit bytes, max_datagram_size)) {
      :ok(_, sender) =>
        send_all(socket, server.receive(sender, bytes, Clock.monotonic()), edit inbox)
      :refused | :timed_out | :canceled => {}
      :closed | :malformed => return
    }
  }
}

// The least time between two ticks. It goes by how long the tick before those took, so that steady
// overload leaves time for requests, but one slow tick is caught up on before increments are
// skipped.
fn time_for_requests(earlier_tick_took: Duration) -> Duration {
  min(max(earlier_tick_took / 2, 10ms), tick_interval)
}

// A datagram that can't be sent is one more lost packet, which the protocol allows for. What
// arrives meanwhile isn't handled yet, so that no notification follows the reply to its own
// cancellation.
fn send_all(socket: net.Socket, datagrams: [Datagram], edit inbox: Deque<Datagram>) {
  for index, datagram in datagrams {
    _ = Udp.reply(socket, datagram.peer, datagram.bytes)
    if (index + 1) % batch_size == 0 { set_aside(socket, edit inbox) }
  }
}

// Moves what has arrived from the socket to the inbox, without waiting.
fn set_aside(socket: net.Socket, edit inbox: Deque<Datagram>) {
  while inbox.size < max_inbox_size {
    var bytes = List<u8>()
    :ok(_, peer) = Udp.receive_now(socket, edit bytes, max_datagram_size) else return
    inbox.push_back(Datagram { peer, bytes })
  }
}

// The exit code is 2 for a bad option or configuration, and 1 for any other failure.
fn main() -> u8 {
  options = cli.read<Options>("dampers")
  var server = Server(config.load(options.config.path()))

  _serving = serving.begin()
  socket = net.listen_udp(options.listen.host, options.listen.port)
  _ = Datagrams.set_option(socket, :receive_buffer, :number(receive_buffer_size))
  port = LocalPort.of_socket(socket) else return io.report(1, "dampers: the socket failed")
  Console.line("listening on {options.listen.line_with_port(port)}")

  was_told_to_stop = tasks.cancel_when(
    () => {
      serve(socket, edit server)
      tasks.is_canceled()
    },
    () => { _ = Signal.wait_for_term() },
  )
  if was_told_to_stop { 0 } else { io.report(1, "dampers: the socket failed") }
}
