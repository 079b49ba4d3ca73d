// A client for the scripts that try the built server.
import codec
import net
import tasks
import ./wire { hex, unicast }

pub fn connect(port: net.Port) -> net.Socket {
  :ok(socket) = Udp.connect("127.0.0.1", port) else panic("couldn't open a socket")
  socket
}

pub fn send(socket: net.Socket, apdu_in_hex: Str) {
  if Udp.write(socket, unicast(hex(apdu_in_hex))) is not :sent { panic("couldn't send") }
}

// Returns the next APDU.
pub fn receive(socket: net.Socket) -> List<u8> {
  var datagram = List<u8>()
  arrival = tasks.limit_waits(20s, () => Udp.receive(socket, edit datagram, 2048))
  if arrival is not :ok(_, _) { panic("nothing arrived") }
  copy datagram[6..]
}

pub fn ask(socket: net.Socket, request: Str, reply_start: Str) {
  send(socket, request)
  reply = receive(socket)
  if not reply.starts_with(hex(reply_start)) { panic("{request} got {codec.hex(reply)}") }
}
