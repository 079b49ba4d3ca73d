// Tries the built server over real sockets. It runs in an empty folder, with the program's path in
// PROGRAM and a free port in PORT.
import codec
import exec
import io
import net
import settings
import tasks

fn hex(text: Str) -> List<u8> {
  codec.from_hex(text.replace(" ", "")) else panic("that isn't hex")
}

fn send(socket: net.Socket, apdu: [u8]) {
  datagram = concat([hex("81 0a"), u16(apdu.size + 6).be_bytes(), hex("01 00"), apdu])
  if Udp.write(socket, datagram) is not :sent { panic("couldn't send") }
}

// Returns the next APDU.
fn receive(socket: net.Socket) -> List<u8> {
  var datagram = List<u8>()
  arrival = tasks.limit_waits(20s, () => Udp.receive(socket, edit datagram, 2048))
  if arrival is not :ok(_, _) { panic("nothing arrived") }
  copy datagram[6..]
}

fn check_discovery(socket: net.Socket) {
  send(socket, hex("10 08"))
  if not receive(socket).starts_with(hex("10 00 c4 020004d2")) { panic("that isn't an I-Am") }
}

fn main() {
  program = Env.get("PROGRAM") else panic("PROGRAM isn't set")
  port = settings.port("PORT") else panic("PORT isn't set")
  io.save("dampers.json", `{"device": {"instance": 1234, "name": "Lab"}, "dampers": []}`)

  command = exec.any_program(program, ["--listen", "127.0.0.1:{port}", "--config", "dampers.json"])
  :started(server) = exec.start(command, exec.Start { output: :pipe, error: :inherit })
    else panic("the server didn't start")
  if Exec.stream(server, :output)?.next() is none { panic("the server didn't start") }

  :ok(socket) = Udp.connect("127.0.0.1", port) else panic("couldn't open a socket")
  check_discovery(socket)

  if exec.stop(server, :term, 10s) is not :exited(0) { panic("the server didn't stop cleanly") }
}
