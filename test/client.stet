// A client for the scripts that try the built server.
import codec
import net
import tasks

pub fn hex(text: Str) -> List<u8> {
  codec.from_hex(text.replace(" ", "")) else panic("that isn't hex")
}

pub fn connect(port: net.Port) -> net.Socket {
  :ok(socket) = Udp.connect("127.0.0.1", port) else panic("couldn't open a socket")
  socket
}

pub fn send(socket: net.Socket, apdu_in_hex: Str) {
  apdu = hex(apdu_in_hex)
  datagram = concat([hex("81 0a"), u16(apdu.size + 6).be_bytes(), hex("01 00"), apdu])
  if Udp.write(socket, datagram) is not :sent { panic("couldn't send") }
}

// Returns the next APDU.
pub fn receive(socket: net.Socket) -> List<u8> {
  var datagram = List<u8>()
  arrival = tasks.limit_waits(20s, () => Udp.receive(socket, edit datagram, 2048))
  if arrival is not :ok(_, _) { panic("nothing arrived") }
  copy datagram[6..]
}

pub fn ask(socket: net.Socket, request: Str, reply_start: Str) {
  send(socket, request)
  reply = receive(socket)
  if not reply.starts_with(hex(reply_start)) { panic("{request} got {codec.hex(reply)}") }
}
