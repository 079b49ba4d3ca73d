// Tries the built server over real sockets, with as many dampers and subscriptions as it allows.
import codec
import net
import tasks
import ./client { ask, connect, receive, send }
import ./launch { start_server }
import ./wire { hex, subscribe_ack, subscribe_request }

const damper_count = 5000
const subscription_count = 20_000
const device = "020004d2"

// Reads a segmented reply one segment at a time, and drops the first copy of segment `lost`.
fn fetch(socket: net.Socket, request: Str, max_size: Int, lost: Int? = none) -> List<u8> {
  send(socket, request)
  var results = List<u8>(), count = 0
  loop {
    if count == lost { _ = receive(socket) }
    segment = receive(socket)
    if segment.size > max_size { panic("a segment is too large") }
    if (segment[0] & 0xf8) != 0x38 { panic("that isn't a segment") }
    if segment[2] != count % 256 { continue }

    results.extend(segment[5..])
    send(socket, "40 {segment[1].hex(2)} {segment[2].hex(2)} 01")
    count += 1
    if segment[0] == 0x38 { return results }
  }
}

fn check_object_list(socket: net.Socket) {
  var expected = hex("0c {device} 19 4c 3e c4 {device}")
  for instance in 0..damper_count {
    for object_type in ["0040", "0000", "04c0"] {
      expected.append(hex("c4 {object_type} {instance.hex(4)}"))
    }
  }

  expected.push(0x3f)
  results = fetch(socket, "02 70 01 0c  0c {device} 19 4c", 50, lost: 300)
  if results != expected { panic("the object list is wrong") }

  ask(socket, "02 75 02 0e  0c {device} 1e {"09 4c".repeat(730)} 1f", "71 02 01")
}

// Datagrams that come faster than the samples mustn't put off a timer.
fn check_timer_while_busy(socket: net.Socket) {
  ask(socket, "02 70 05 0c  0c {device} 19 4c", "3c 05 00")
  var datagram = List<u8>()
  start = Clock.monotonic()
  while datagram.is_empty() {
    if Clock.monotonic() - start > 20s { panic("the segment wasn't sent again") }
    send(socket, "10 63")
    _ = tasks.limit_waits(2ms, () => Udp.receive(socket, edit datagram, 2048))
  }

  if not datagram[6..].starts_with(hex("3c 05 00")) { panic("that isn't the same segment") }
  send(socket, "70 05 00")
}

fn nth_subscription(process_id: Int) -> Text {
  subscribe_request("0000 {(process_id % damper_count).hex(4)}", process_id: process_id)
}

fn check_subscriptions(subscriber: net.Socket, writer: net.Socket) {
  for process_id in 0..subscription_count {
    ask(subscriber, nth_subscription(process_id), subscribe_ack)
    if not receive(subscriber).starts_with(hex("10 02")) { panic("no current value") }
  }

  ask(subscriber, nth_subscription(subscription_count), "50 03 05 91 03 91 13")
  listed = fetch(writer, "02 75 03 0c  0c {device} 19 98", 1476)
  if listed.size < subscription_count * 31 { panic("some subscriptions aren't listed") }

  // Requests are still answered while every damper moves and reports.
  for instance in 0..damper_count { write(writer, "0040 {instance.hex(4)}", "55", "44 42c80000") }

  if not receive(subscriber).starts_with(hex("10 02")) { panic("no update") }
}

fn write(socket: net.Socket, object: Str, property: Str, value: Str) {
  ask(socket, "00 05 04 0f  0c {object} 19 {property} 3e {value} 3f", "20 04 0f")
}

// Every damper loses power, and every sensor fails, while all the subscriptions are there.
fn check_faults(socket: net.Socket) {
  for instance in 0..damper_count {
    sensor = "0000 {instance.hex(4)}"
    write(socket, "04c0 {instance.hex(4)}", "55", "21 03")
    write(socket, sensor, "51", "11")
    write(socket, sensor, "55", "44 42760000")
    write(socket, sensor, "67", "91 04")
    ask(
      socket,
      "00 05 06 0e  0c {sensor} 1e 09 55 09 6f 1f",
      "30 06 0e  0c {sensor} 1e 29 55 4e 44 42760000 4f 29 6f 4e 82 04 50 4f 1f",
    )
  }

  ask(socket, "10 07 3d 10 00 {codec.hex("Room 4999 fault")}", "10 01 c4 {device} c4 04c0 1387")
}

// Every damper gets a new fallback under its command, and takes it up when that's released.
fn check_fallbacks(socket: net.Socket) {
  for instance in 0..damper_count {
    output = "0040 {instance.hex(4)}"
    write(socket, output, "68", "44 420c0000")
    read = "07 0c  0c {output} 19 55"
    ask(socket, "00 05 {read}", "30 {read} 3e 44 42c80000 3f")
    write(socket, output, "55", "00")
    ask(socket, "00 05 {read}", "30 {read} 3e 44 420c0000 3f")
  }
}

fn main() {
  server = start_server(damper_count)
  client = connect(server.port)
  subscriber = connect(server.port)
  for size in [0, 2049, 9000] {
    if Udp.write(client, List.filled(size, u8(0x81))) is not :sent { panic("couldn't send") }
  }

  ask(client, "10 08", "10 00 c4 {device}")
  check_object_list(client)
  check_timer_while_busy(connect(server.port))
  check_subscriptions(subscriber, client)
  check_fallbacks(client)
  check_faults(client)

  server.stop()
}
