import ./bench { Bench, Person, bob, building, command_1, lab_id, station_2a, station_2b }
import /test/wire { hex, real, subscribe_request }

// Asks for the object list in segments of 50 bytes.
const read_object_list = "02 00 01 0c  0c {lab_id} 19 4c"

fn object_list_results(damper_count: Int) -> List<u8> {
  var results = hex("0c {lab_id} 19 4c 3e c4 {lab_id}")
  for instance in 1..=damper_count {
    for object_type in ["0040", "0000", "04c0"] {
      results.append(hex("c4 {object_type} {instance.hex(4)}"))
    }
  }

  results + hex("3f")
}

// A client's side of a transfer, as clause 5.4.4 describes it.
type Receiver {
  max_size: Int,
  window_size: Int,
  results: List<u8> = [],
  count: Int = 0,
  unacknowledged: Int = 0,
  state: ReceiverState = :receiving,
}

type ReceiverState = receiving | complete | aborted

// Returns the acknowledgment to send, if one is due.
fn Receiver.accept(edit self, message: [u8]) -> Text? {
  expect message.size <= @max_size
  if @state != :receiving { return none }
  if message[0] == 0x71 {
    @state = :aborted
    return none
  }

  if message[2] != @count % 256 {
    return if @count > 0 { @acknowledgment("42") } else { none }
  }

  @results.extend(message[5..])
  @count += 1
  @unacknowledged += 1
  if message[0] == 0x38 { @state = :complete }
  is_due = @count == 1 or @unacknowledged == @window_size or @state == :complete
  if is_due { @acknowledgment("40") } else { none }
}

fn Receiver.acknowledgment(edit self, first_byte: Str) -> Text {
  @unacknowledged = 0
  "{first_byte} 01 {((@count - 1) % 256).hex(2)} {@window_size.hex(2)}"
}

// What the network does to a packet. A delayed one arrives after all the others that are in flight.
type Fate = delivered | lost | doubled | delayed
type Packet = to_client(List<u8>) | to_server(Text)

// Runs a transfer until the server has nothing more to do. Once the fates run out, packets arrive.
fn Receiver.fetch(edit self, edit bench: Bench, request: Str, fates: [Fate]) {
  var in_flight = Deque<Packet>(), turn = 0
  for message in bench.send(request) { in_flight.push_back(:to_client(message)) }

  while not (in_flight.is_empty() and bench.is_idle()) {
    packet = in_flight.pop_front() else {
      bench.wait(2s)
      for message in bench.received() { in_flight.push_back(:to_client(message)) }

      continue
    }

    fate = fates.get(turn) else Fate.delivered
    turn += 1
    if fate is :doubled | :delayed { in_flight.push_back(packet) }
    if fate is :lost | :delayed { continue }
    match packet {
      :to_client(message) => if @accept(message) is some(ack) {
        in_flight.push_back(:to_server(ack))
      }
      :to_server(ack) => for message in bench.send(ack) { in_flight.push_back(:to_client(message)) }
    }
  }
}

test "a reply arrives whole at each size, even after the sequence numbers wrap" {
  (code, max_size) = each((0, 50), (1, 128), (2, 206), (3, 480), (4, 1024), (5, 1476))
  var bench = Bench(building(1300)), receiver = Receiver { max_size, window_size: each(1, 16, 127) }
  receiver.fetch(edit bench, "02 7{code} 01 0c  0c {lab_id} 19 4c", [])
  expect receiver.state == :complete and receiver.results == object_list_results(1300)
}

type SmallWindow = Int where 1 <= it <= 6

test "whatever the network does, a reply arrives whole or not at all" (
  fates: List<Fate>,
  window_size: SmallWindow,
) {
  var bench = Bench(building(40)), receiver = Receiver { max_size: 50, window_size }
  receiver.fetch(edit bench, read_object_list, fates)
  expect object_list_results(40).starts_with(receiver.results)
  if receiver.state == :complete { expect receiver.results == object_list_results(40) }

  // It takes four failed attempts to lose a window, and the client is told unless that's lost too.
  losses = fates.count(fate => fate == :lost)
  if losses < 4 { expect receiver.state == :complete }
  if losses == 4 { expect receiver.state != :receiving }
}

test "a reply survives the loss of any two packets" {
  (first, second) = (each(0..16), each(0..16))
  fates = List.filled_by(16, turn => if turn == first or turn == second {
    Fate.lost
  } else {
    Fate.delivered
  })

  var bench = Bench(building(40)), receiver = Receiver { max_size: 50, window_size: 3 }
  receiver.fetch(edit bench, read_object_list, fates)
  expect receiver.state == :complete and receiver.results == object_list_results(40)
}

test "a reply that needs more segments than the client accepts is aborted" {
  (code, most) = each((1, 2), (2, 4), (3, 8), (4, 16), (5, 32), (6, 64))
  request = "02 {code}0 01 0c  0c {lab_id} 19 4c"
  dampers_that_fit = (most * 45 - object_list_results(0).size) / 15
  var fits = Bench(building(dampers_that_fit)), too_large = Bench(building(dampers_that_fit + 1))
  expect fits.ask(request)[0] == 0x3c
  expect too_large.ask(request) == hex("71 01 01")
}

test "a repeated request doesn't mix newer values into a reply" {
  request = "02 00 01 0e  0c {command_1} 1e {"09 55".repeat(6)} 1f"
  var bench = Bench()
  first = bench.ask(request)
  bench.write(command_1, 8, 99.0)
  expect bench.send(request).is_empty()

  second = bench.ask("40 01 00 01")
  expect concat([first[5..], second[5..]])
    == hex("0c {command_1} 1e {"29 55 4e 44 41a00000 4f".repeat(6)} 1f")
}

test "a stray copy of an earlier request doesn't splice its reply into another" {
  earlier = "02 00 01 0e  0c {command_1} 1e {"09 55".repeat(6)} 1f"
  var bench = Bench(building(40))
  expect bench.ask(read_object_list)[0] == 0x3c
  expect bench.ask(earlier) == hex("71 01 02")

  // A client that missed the Abort gets no more segments, and one that did mean it can ask again.
  expect bench.send("40 01 00 01").is_empty() and bench.is_idle()
  expect bench.ask(earlier)[0] == 0x3c
}

// Acknowledges each window until the receiver has this many segments, and loses the acknowledgment
// of the last of them.
fn Receiver.fetch_until(edit self, edit bench: Bench, request: Str, count: Int) {
  var window = bench.send(request)
  loop {
    var ack: Text? = none
    for message in window {
      ack = @accept(message)
      if @count == count { return }
    }

    window = bench.send(ack else panic("the window wasn't whole"))
  }
}

// Asks as a client that starts afresh, and once more if that's aborted. Returns the results.
fn ask_again(edit bench: Bench, request: Str, window_size: Int) -> List<u8> {
  var receiver = Receiver { max_size: 50, window_size }
  receiver.fetch(edit bench, request, [])
  if receiver.state == :aborted {
    receiver = Receiver { max_size: 50, window_size }
    receiver.fetch(edit bench, request, [])
  }

  expect receiver.state == :complete
  receiver.results
}

test "the last objects of an old reply don't pass for a new one" {
  var bench = Bench(building(130)), request = "02 00 01 0e", expected = List<u8>()
  for instance in 1..=130 {
    output = "0040 {instance.hex(4)}"
    request.add(" 0c {output} 1e 09 57 1f")
    if instance >= 3 {
      for priority in 1..=16 { bench.write(output, priority, 50.0) }
    }

    slots = if instance < 3 {
      "00".repeat(16)
    } else {
      real(if instance == 130 { 70.0 } else { 50.0 }) + real(50.0).repeat(15)
    }

    expected.append(hex("0c {output} 1e 29 57 4e {slots} 4f 1f"))
  }

  var first = Receiver { max_size: 50, window_size: 15 }
  first.fetch_until(edit bench, request, 261)
  expect first.state == :complete and first.results.size == 11_702

  bench.write("0040 0082", 1, 70.0)
  expect ask_again(edit bench, request, window_size: 15) == expected
}

test "the 257th segment of an old reply doesn't pass for a new one" {
  var bench = Bench(building(768)), first = Receiver { max_size: 50, window_size: 1 }
  first.fetch_until(edit bench, read_object_list, 257)
  expect first.state == :complete and first.results.size == 11_534
  expect ask_again(edit bench, read_object_list, window_size: 1) == object_list_results(768)
}

// This makes replies of 251 to 534 segments, whose numbers may wrap once or twice.
type ManyDampers = Int where 750 <= it <= 1600
type AnyWindow = Int where 1 <= it <= 127

// The client leaves near the start, near a wrap, or at the end.
type Wraps = Int where 0 <= it <= 2
type Offset = Int where -3 <= it <= 127

test "wherever a client leaves a long reply, asking again gets all of it" (
  damper_count: ManyDampers,
  window_size: AnyWindow,
  wraps: Wraps,
  offset: Offset,
) {
  expected = object_list_results(damper_count)
  count = expected.size.ceil_div(45)
  var bench = Bench(building(damper_count)), first = Receiver { max_size: 50, window_size }
  first.fetch_until(edit bench, read_object_list, (256 * wraps + offset).clamp(1, count))
  expect ask_again(edit bench, read_object_list, window_size) == expected
}

test "a repeated request ends only a reply of over 256 segments that's past its start" {
  (damper_count, count, is_ended) =
    each((767, 2, false), (767, 256, false), (768, 1, false), (768, 2, true))
  var bench = Bench(building(damper_count)), receiver = Receiver { max_size: 50, window_size: 1 }
  receiver.fetch_until(edit bench, read_object_list, count)
  expect bench.send(read_object_list) == if is_ended { [hex("71 01 02")] } else { [] }
  expect bench.is_idle() == is_ended
}

test "a 257th segment that's lost is sent again" {
  // Each segment before it took one packet, and so did its acknowledgment.
  fates = List.filled(2 * 256, Fate.delivered) + [Fate.lost]
  var bench = Bench(building(768)), receiver = Receiver { max_size: 50, window_size: 1 }
  receiver.fetch(edit bench, read_object_list, fates)
  expect receiver.state == :complete and receiver.results == object_list_results(768)
}

test "an abort, or another request with the same invoke id, ends a transfer" {
  var bench = Bench(building(40))
  _ = bench.ask(read_object_list)
  _ = bench.send(each("70 01 00", "02 00 01 0c  0c {lab_id} 19 4f"))
  expect bench.is_idle() and bench.send("40 01 00 04").is_empty()
}

test "only the client that asked can acknowledge or abort a transfer" {
  var bench = Bench(building(40))
  _ = bench.ask(read_object_list)
  expect bench.send("40 01 00 04", bob).is_empty() and bench.send("70 01 00", bob).is_empty()

  // These are about requests that the client is serving.
  expect bench.send("41 01 00 04").is_empty() and bench.send("71 01 00").is_empty()
  expect bench.send("40 01 00 04").size == 4
}

test "an abort ends only that station's reply with that invoke id" {
  var bench = Bench(building(5))
  readers = [(station_2a, "01"), (station_2a, "02"), (station_2b, "01")]
  firsts = readers.map(((person, id)) => bench.ask("02 00 {id} 0c  0c {lab_id} 19 4c", person))
  for index, (_, id) in readers { expect firsts[index].starts_with(hex("3c {id} 00")) }

  expect bench.send("70 01 00", station_2a).is_empty()
  expect bench.send("40 01 00 01", station_2a).is_empty()
  for index in [1, 2] {
    (person, id) = readers[index]
    last = bench.ask("40 {id} 00 01", person)
    results = concat([firsts[index][5..], last[5..]])
    expect last.starts_with(hex("38 {id} 01"))
    expect results.size == 89 and results == object_list_results(5)
  }
}

test "the transfers are limited for each client and in all, and abandoned ones free their room" {
  var bench = Bench(building(40))
  for port in 1..=4 {
    for id in 0..=max_transfers_per_client {
      reply = bench.ask("02 00 {id.hex(2)} 0c  0c {lab_id} 19 4c", Person { port: u16(port) })
      expect (reply == [0x71, u8(id), 9]) == (id == max_transfers_per_client)
    }
  }

  expect bench.ask(read_object_list) == hex("71 01 09")
  bench.wait(8s)
  expect bench.ask(read_object_list)[0] == 0x3c
}

// Subscribes from behind a router, with the largest numbers, and returns the reply to a read of
// Active_COV_Subscriptions.
fn list_subscriptions(count: Int, mac_size: Int) -> List<u8> {
  var bench = Bench(building(1000))
  header = "01 0c fffe {mac_size.hex(2)} {"aa".repeat(mac_size)}"
  for index in 0..count {
    object = "0000 {(index % 1000 + 1).hex(4)}"
    request = subscribe_request(object, lifetime: 0xffff_ffff, process_id: 0xffff_0000 + index)
    expect bench.send_datagram("0a", "{header}  {request}").size == 2
  }

  bench.ask("02 75 01 0c  0c {lab_id} 19 98")
}

test "a single property of over a megabyte is aborted" {
  expect list_subscriptions(4000, mac_size: 255) == hex("71 01 01")
}

// The longest address of any BACnet network is an IPv6 address with its port.
test "the longest list that real subscribers can make is still sent" {
  expect list_subscriptions(20_000, mac_size: 18)[0] == 0x3c
}
