// A server with a clock that the test moves, and no socket.
import net
import ./config { Config, DamperConfig, DeviceConfig }
import ./frame { Client }
import ./server { Datagram, Server, tick_interval }
import /test/wire { answer_to, hex, notice_in, real, routed, unicast }
import /test/wire { cancel_request, subscribe_ack, subscribe_request, usual_process_id }

pub const lab = Config {
  device: DeviceConfig { instance: 1234, name: "Lab" },
  dampers: [
    DamperConfig {
      instance: 1,
      name: "Outside air",
      relinquish_default: 20.0,
      stroke_seconds: 10.0,
      cov_increment: 5.0,
    },
    DamperConfig { instance: 2, name: "Exhaust", stroke_seconds: 100.0, cov_increment: 0.1 },
  ],
}

// The same device with other dampers, whose instances count from 1.
pub fn building(damper_count: Int) -> Config {
  dampers = List.filled_by(damper_count, index => DamperConfig {
    instance: index + 1,
    name: "Room {index + 1}",
  })

  Config { device: lab.device, dampers }
}

// The ids of the lab's objects, in hex.
pub const lab_id = "020004d2"
pub const command_1 = "00400001"
pub const position_1 = "00000001"
pub const fault_1 = "04c00001"
pub const command_2 = "00400002"
pub const position_2 = "00000002"
pub const fault_2 = "04c00002"

// An unconfirmed notification from the lab, for the usual process id and with no flag set.
pub fn notification(object: Str, seconds_left: Int, value: F32) -> List<u8> {
  hex("10 02  09 12 1c {lab_id} 2c {object} 39 {seconds_left.hex(2)}")
    + hex("4e 09 55 2e {real(value)} 2f 09 6f 2e 82 04 00 2f 4f")
}

// A client has a UDP port of its own, or is a station of network 7 behind the router at that port.
pub data Person { port: u16, station: u8? = none }

pub const ann = Person { port: 1001 }
pub const bob = Person { port: 1002 }
pub const station_2a = Person { port: 1003, station: 0x2a }
pub const station_2b = Person { port: 1003, station: 0x2b }

fn Person.peer(self) -> net.Peer { net.fake_sender([10, 0, 0, 1], @port) }

pub fn Person.client(self) -> Client {
  Client { peer: @peer(), endpoint: @peer().endpoint() else panic("it has an IP address") }
}

pub type Bench {
  server: Server,
  pub now: MonotonicTime,
  inboxes: Map<(net.Peer, u8?), List<List<u8>>> = Map(),
}

pub fn Bench.new(config: Config = lab) -> Bench {
  Bench { server: Server(config), now: Clock.monotonic() }
}

fn Bench.deliver(edit self, datagrams: [Datagram]) {
  for datagram in datagrams {
    bytes = datagram.bytes
    is_routed = (bytes[5] & 0x20) != 0
    if is_routed {
      expect bytes[6..9] == hex("0007 01")
      @inboxes.get_or_insert((datagram.peer, bytes[9]), []).push(copy bytes[11..])
    } else {
      @inboxes.get_or_insert((datagram.peer, none), []).push(copy bytes[6..])
    }
  }
}

// Returns the APDUs that have been sent to this person since the last call.
pub fn Bench.received(edit self, person: Person = ann) -> List<List<u8>> {
  @inboxes.swap_remove((person.peer(), person.station)) else []
}

// Sends an APDU, and returns what its sender has then received.
pub fn Bench.send(edit self, apdu: Str, person: Person = ann) -> List<List<u8>> {
  datagram = match person.station {
    some(station) => routed(station, hex(apdu))
    none => unicast(hex(apdu))
  }

  @deliver(@server.receive(person.peer(), datagram, @now))
  @received(person)
}

// Sends a datagram from Bob with any network header, and returns the whole datagrams that go out.
pub fn Bench.send_datagram(edit self, function: Str, contents: Str) -> List<List<u8>> {
  body = hex(contents)
  datagram = concat([hex("81 {function}"), u16(body.size + 4).be_bytes(), body])
  @server.receive(bob.peer(), datagram, @now).map(sent => sent.bytes)
}

// Sends an APDU that has to get exactly one reply.
pub fn Bench.ask(edit self, apdu: Str, person: Person = ann) -> List<u8> {
  replies = @send(apdu, person)
  expect replies.size == 1
  replies[0]
}

// Reads a property, and returns its encoded value. `property` has its tags, and any index.
pub fn Bench.read(edit self, object: Str, property: Str) -> List<u8> {
  reply = @ask("00 05 01 0c  0c {object} {property}")
  head = hex("30 01 0c  0c {object} {property} 3e")
  expect reply.starts_with(head) and reply.last() == 0x3f
  copy reply[head.size..reply.size - 1]
}

// Commands a damper, or releases the slot if `value` is none.
pub fn Bench.write(edit self, object: Str, priority: Int, value: F32?, person: Person = bob) {
  encoded = if value is some(number) { real(number) } else { "00" }
  reply = @ask("00 05 02 0f  0c {object} 19 55 3e {encoded} 3f 49 {priority.hex(2)}", person)
  expect reply == hex("20 02 0f")
}

// Writes any property, with no priority. `property` and `value` have their tags.
pub fn Bench.set(edit self, object: Str, property: Str, value: Str, person: Person = bob) {
  expect @ask("00 05 02 0f  0c {object} {property} 3e {value} 3f", person) == hex("20 02 0f")
}

// Subscribes or renews, and returns the notification that has to come at once.
pub fn Bench.subscribe(
  edit self,
  object: Str,
  person: Person = ann,
  lifetime: Int? = none,
  is_confirmed: Bool = false,
  process_id: Int = usual_process_id,
) -> List<u8> {
  replies = @send(subscribe_request(object, lifetime, is_confirmed, process_id), person)
  expect replies.size == 2 and replies[0] == hex(subscribe_ack)
  replies[1]
}

pub fn Bench.cancel(
  edit self,
  object: Str,
  person: Person = ann,
  process_id: Int = usual_process_id,
) {
  expect @ask(cancel_request(object, process_id), person) == hex(subscribe_ack)
}

// The present value in each notification that this person has received.
pub fn Bench.values(edit self, person: Person = ann) -> List<F32> {
  @received(person).map(message => notice_in(message).value)
}

// Answers a confirmed notification, and returns the instance that it was about.
pub fn Bench.answer(edit self, message: [u8], person: Person = ann) -> Int {
  notice = notice_in(message)
  expect @send(answer_to(notice.invoke_id else panic("it isn't confirmed")), person).is_empty()
  notice.instance
}

// Does that for all that Ann has received.
pub fn Bench.answer_all(edit self) -> List<Int> {
  messages = @received()
  messages.map(message => @answer(message))
}

// Takes a confirmed subscription and answers its first notification, whose instance it returns.
pub fn Bench.subscribe_and_answer(edit self, object: Str, person: Person = ann) -> Int {
  @answer(@subscribe(object, person, is_confirmed: true), person)
}

// Lets time pass, with the ticks that main would give.
pub fn Bench.wait(edit self, time: Duration) {
  end = @now + time
  while @now < end {
    @now = if @server.is_idle() { end } else { min(@now + tick_interval, end) }
    @deliver(@server.tick(@now))
  }
}

// Answers nothing for this long, and returns what Ann is sent and how soon.
pub fn Bench.listen(edit self, time: Duration) -> List<(Duration, List<u8>)> {
  start = @now
  var heard = List<(Duration, List<u8>)>()
  loop {
    for message in @received() { heard.push((@now - start, message)) }

    if @now >= start + time { return heard }
    @wait(50ms)
  }
}

pub fn times(heard: [(Duration, List<u8>)]) -> List<Duration> { heard.map(((time, _)) => time) }

pub fn Bench.is_idle(self) -> Bool { @server.is_idle() }
