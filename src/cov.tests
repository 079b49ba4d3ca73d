import ./bench { Bench, Person, ann, bob, building, lab, lab_id }
import ./bench { command_1, command_2, fault_1, position_1, position_2 }
import ./config { Config, DamperConfig }
import /test/wire { hex, notice_in, real, subscribe_ack, subscribe_cov_with, subscribe_request }

fn notification(object: Str, seconds_left: Int, value: F32) -> List<u8> {
  hex("10 02  09 12 1c {lab_id} 2c {object} 39 {seconds_left.hex(2)}")
    + hex("4e 09 55 2e {real(value)} 2f 09 6f 2e 82 04 00 2f 4f")
}

test "a subscriber gets the current value, and then one for each increment" {
  var bench = Bench()
  expect bench.subscribe(position_1, lifetime: 60) == notification(position_1, 60, 20.0)

  bench.write(command_1, 8, 38.0)
  bench.wait(10s)
  expect bench.received() == [
    notification(position_1, 60, 25.0),
    notification(position_1, 59, 30.0),
    notification(position_1, 59, 35.0),
  ]

  bench.write(command_1, 8, none)
  bench.wait(10s)
  expect bench.values() == [30.0, 25.0, 20.0]
}

test "every increment is reported, though the samples fall between them" {
  damper = DamperConfig { instance: 1, name: "A", stroke_seconds: 73.0, cov_increment: 0.1 }
  var bench = Bench(Config { ..lab, dampers: [damper] })
  _ = bench.subscribe(position_1, lifetime: 0)
  bench.write(command_1, 8, 100.0)
  bench.wait(73s)
  bench.write(command_1, 8, none)
  bench.wait(73s)

  reported = bench.values()
  expect reported.size == 2000 and reported[999] == 100.0 and reported[1999] == 0.0
  for index, value in reported {
    tenths = 1000 - (999 - index).abs()
    expect value.is_near(F32(tenths) / 10.0, 0.0001)
  }
}

// Checks that a subscriber was told every step from `first`, and then exactly `last`.
fn expect_steps(told: [F32], first: F64, step: F64, last: F32) {
  expect told.last() == last
  for index, value in told {
    expect (F64(value) - (first + F64(index) * step)).abs() <= 0.00001
  }
}

test "a sample just beside a whole increment doesn't shift the updates" {
  damper = DamperConfig { instance: 1, name: "A", stroke_seconds: 10.0, cov_increment: 5.0 }
  var bench = Bench(Config { ..lab, dampers: [damper] })
  _ = bench.subscribe(position_1, lifetime: 0)
  bench.write(command_1, 8, 30.0)

  // This finds the flap at 10.00002, or at 29.99998.
  bench.wait(each(1s + 2us, 3s - 2us))
  bench.wait(5s)
  expect_steps(bench.values(), first: 5.0, step: 5.0, last: 30.0)

  bench.write(command_1, 8, 0.0)
  bench.wait(5s)
  expect_steps(bench.values(), first: 25.0, step: -5.0, last: 0.0)
}

test "a flap that comes back to rest on the last increment is told exactly where" {
  var bench = Bench()
  _ = bench.subscribe(position_2, lifetime: 0)
  bench.write(command_2, 8, 0.95)
  bench.wait(1s)
  expect bench.values().last() == 0.90000004

  bench.write(command_2, 8, 0.9)
  bench.wait(1s)
  expect bench.values() == [0.9]

  bench.write(command_2, 8, 1.0)
  bench.wait(1s)
  expect bench.values() == [1.0]
}

test "a flap is told as exactly shut at the moment that it gets there" {
  var bench = Bench()
  _ = bench.subscribe(position_1, lifetime: 0)
  bench.write(command_1, 8, 1.0)
  bench.wait(350ms)
  bench.write(command_1, 8, 0.0)
  bench.wait(1650ms)
  expect bench.values() == [15.0, 10.0, 5.0, 0.0]
}

test "every flap of a building is told in whole increments, and then as fully open" {
  set_time_limit(120s)
  (count, stroke_seconds, increment) = each((100, 90.0, 0.1), (1000, 150.0, 0.5))
  dampers = building(count).dampers
    .map(damper => DamperConfig { ..damper, stroke_seconds, cov_increment: F32(increment) })

  // Each flap starts at a different moment, so it's sampled at different positions.
  var bench = Bench(Config { ..lab, dampers })
  for instance in 1..=count { _ = bench.subscribe("0000 {instance.hex(4)}", lifetime: 200) }

  for instance in 1..=count {
    bench.write("0040 {instance.hex(4)}", 8, 100.0)
    bench.now += 101us
  }

  bench.wait(151s)
  var told = List.filled(count, List<F32>())
  for message in bench.received() {
    notice = notice_in(message)
    told[notice.instance - 1].push(notice.value)
  }

  for flap in told {
    expect_steps(flap, first: increment, step: increment, last: 100.0)
  }
}

test "a flap that passes several increments between samples reports the last of them" {
  damper = DamperConfig { instance: 1, name: "A", stroke_seconds: 0.3, cov_increment: 5.0 }
  var bench = Bench(Config { ..lab, dampers: [damper] })
  _ = bench.subscribe(position_1, lifetime: 0)
  bench.write(command_1, 8, 100.0)
  bench.wait(1s)
  expect bench.values() == [15.0, 30.0, 50.0, 65.0, 80.0, 100.0]
}

test "each new command is reported at once, and small changes add up" {
  var bench = Bench()
  _ = bench.subscribe(command_1, lifetime: 0)
  for value in [F32(90.0), 10.0, 13.0, 15.0] { bench.write(command_1, 8, value) }

  bench.write(command_1, 9, 70.0)
  expect bench.values() == [90.0, 10.0, 15.0]
}

test "each subscriber counts from the value that it was last sent, for its own object" {
  var bench = Bench()
  carol = Person { port: 3 }
  dave = Person { port: 4 }
  _ = bench.subscribe(position_1, lifetime: 0)
  _ = bench.subscribe(position_2, dave, lifetime: 0)
  bench.write(command_1, 8, 32.0)
  bench.wait(200ms)
  _ = bench.subscribe(position_1, carol, lifetime: 0)
  bench.wait(5s)
  expect bench.values() == [25.0, 30.0]
  expect bench.values(carol) == [27.0, 32.0]
  expect bench.values(dave).is_empty()
}

test "nothing is sent once a subscription has expired" {
  var bench = Bench()
  _ = bench.subscribe(position_1, lifetime: 2)
  _ = bench.subscribe(command_1, lifetime: 2)
  bench.write(command_1, 8, 100.0)
  bench.wait(2s)
  bench.write(command_1, 8, 0.0)
  bench.wait(1m)
  expect bench.values() == [100.0, 25.0, 30.0, 35.0] and bench.is_idle()
}

test "renewing sends the current value, and replaces the lifetime" {
  var bench = Bench()
  _ = bench.subscribe(command_1, lifetime: each(0, 10, 200))
  bench.wait(9s)
  expect bench.subscribe(command_1, lifetime: 10) == notification(command_1, 10, 20.0)

  bench.wait(9s)
  bench.write(command_1, 8, 50.0)
  bench.wait(1s)
  bench.write(command_1, 8, 60.0)
  expect bench.received() == [notification(command_1, 1, 50.0)]
}

test "a subscription with no lifetime lasts until its own subscriber cancels it" {
  var bench = Bench()
  expect bench.subscribe(command_1) == notification(command_1, 0, 20.0)
  bench.wait(10m)
  bench.cancel(command_1, bob)
  bench.cancel(command_1, process_id: 0x13)
  bench.write(command_1, 8, 50.0)
  expect bench.values() == [50.0]

  bench.cancel(command_1)
  bench.write(command_1, 8, 60.0)
  expect bench.received().is_empty()
}

test "the device lists the subscriptions that haven't expired" {
  var bench = Bench()
  _ = bench.subscribe(position_1, lifetime: 60)
  _ = bench.subscribe(command_1, bob, lifetime: 10)
  bench.wait(10s)
  expect bench.read(lab_id, "19 98") == hex(
    "0e 0e 1e 21 00 65 06 0a000001 03e9 1f 0f 19 12 0f  1e 0c {position_1} 19 55 1f  29 00 39 32"
  )
}

test "a process id and a lifetime may have leading zeros" {
  var bench = Bench()
  expect bench.send(subscribe_cov_with("0a 0012 1c {command_1} 29 00 3a 001e"))
    == [hex(subscribe_ack), notification(command_1, 30, 20.0)]
}

test "a subscription that's refused says why" {
  (request, reply) = each(
    ("09 12 1c 00000009 29 00", "50 03 05 91 01 91 1f"),  // unknown object
    ("09 12 1c {lab_id} 29 00", "50 03 05 91 01 91 2d"),  // not supported
    ("09 12 1c {fault_1} 29 00", "50 03 05 91 01 91 2d"),
    ("09 12 1c {command_1} 39 3c", "60 03 05"),  // a lifetime alone
    ("09 12 1c {command_1} 29 02", "60 03 06"),  // not a Boolean
  )
  var bench = Bench()
  expect bench.ask(subscribe_cov_with(request)) == hex(reply) and bench.is_idle()
}

test "when there's no more room, a subscription can still be renewed" {
  now = Clock.monotonic()
  object = ObjectId { object_type: 0, instance: 1 }
  client = ann.client()
  var all = Subscriptions()
  for id in 0..max_subscriptions {
    all.put(object, Subscriber { client, process_id: u32(id) }, Subscription(1, now))
  }

  latecomer = Subscriber { client, process_id: max_subscriptions }
  expect all.put(object, latecomer, Subscription(1, now)) fails :no_space_to_add_list_element
  all.put(object, Subscriber { client, process_id: 0 }, Subscription(1, now))
  all.drop_expired(now + 1s)
  all.put(object, latecomer, Subscription(1, now))
}

test "a confirmed notification is retried three times, and the subscription outlasts it" {
  var bench = Bench()
  first = bench.subscribe(command_1, lifetime: 0, is_confirmed: true)
  expect first == hex("00 05 00 01") + notification(command_1, 0, 20.0)[2..]
  for _ in 0..3 {
    bench.wait(2950ms)
    expect bench.received().is_empty()
    bench.wait(50ms)
    expect bench.received() == [first]
  }

  bench.wait(1m)
  bench.write(command_1, 8, 50.0)
  expect bench.values() == [20.0, 20.0, 20.0, 20.0, 50.0]
}

test "any answer from the subscriber ends the retries" {
  var bench = Bench()
  _ = bench.subscribe(command_1, lifetime: 0, is_confirmed: true)
  _ = bench.send(each("20 00 01", "50 00 01 91 05 91 4f", "60 00 09", "71 00 00"))
  bench.wait(1m)
  expect bench.received().is_empty()
}

test "an answer from someone else, or to something else, doesn't" {
  var bench = Bench()
  _ = bench.subscribe(command_1, lifetime: 0, is_confirmed: true)
  (answer, person) = each(("20 00 01", bob), ("20 01 01", ann), ("70 00 00", ann))
  _ = bench.send(answer, person)
  bench.wait(1m)
  expect bench.values() == List.filled(3 + 4, F32(20.0))
}

test "only the latest value is retried, even if an earlier one is answered late" {
  var bench = Bench()
  _ = bench.subscribe(command_1, lifetime: 0, is_confirmed: true)
  bench.write(command_1, 8, 50.0)
  expect bench.values() == [50.0]
  _ = bench.send("20 00 01")
  bench.wait(1m)
  expect bench.values() == List.filled(3 + 4, F32(50.0))
}

test "retries stop when the subscription expires or is canceled" {
  var expired = Bench(), canceled = Bench()
  _ = expired.subscribe(command_1, lifetime: 6, is_confirmed: true)
  expired.wait(1m)
  expect expired.values() == [20.0] and expired.is_idle()

  _ = canceled.subscribe(command_1, lifetime: 0, is_confirmed: true)
  canceled.cancel(command_1)
  canceled.wait(1m)
  expect canceled.received().is_empty() and canceled.is_idle()
}

// Ann answers her first notification, and then 70 is commanded.
fn begin_outage(edit bench: Bench, lifetime: Int) {
  _ = bench.answer(bench.subscribe(command_1, ann, lifetime, is_confirmed: true))
  bench.write(command_1, 8, 70.0)
}

// Answers nothing for this long, and returns what Ann is sent and how soon.
fn listen(edit bench: Bench, time: Duration) -> List<(Duration, List<u8>)> {
  start = bench.now
  var heard = List<(Duration, List<u8>)>()
  loop {
    for message in bench.received() { heard.push((bench.now - start, message)) }

    if bench.now >= start + time { return heard }
    bench.wait(50ms)
  }
}

fn times(heard: [(Duration, List<u8>)]) -> List<Duration> { heard.map(((time, _)) => time) }

test "an update that's missed in an outage is offered until it's answered" {
  var bench = Bench(building(1))
  begin_outage(edit bench, lifetime: 300)
  heard = listen(edit bench, 78s)
  expect times(heard) == [0s, 3s, 6s, 9s, 39s, 42s, 45s, 48s, 78s]

  // Each round is a new notification, with its own invoke id and the time that's then left.
  for index, (_, message) in heard {
    round = index / 4
    expect notice_in(message).value == 70.0 and message[2] == round + 1
    expect message.contains(hex("2c {command_1} {["3a 012c", "3a 0105", "39 de"][round]} 4e"))
  }

  _ = bench.send(each("20 03 01", "50 03 01 91 05 91 4f", "60 03 09", "71 03 00"))
  expect listen(edit bench, 2m).is_empty()
}

type Ending = replaced | canceled | expired

test "a newer update, a cancellation or expiry ends the offer" {
  ending = each(Ending.all)
  var bench = Bench(building(1))
  begin_outage(edit bench, lifetime: if ending == :expired { 30 } else { 300 })
  expect times(listen(edit bench, 15s)) == [0s, 3s, 6s, 9s]
  match ending {
    :replaced => {
      bench.write(command_1, 8, 20.0)
      update = bench.received()
      expect update.map(message => notice_in(message).value) == [20.0]
      _ = bench.answer(update[0])
    }
    :canceled => bench.cancel(command_1)
    :expired => {}
  }

  expect listen(edit bench, 2m).is_empty()
}

test "a client with 256 notifications to answer gets the next when it answers one" {
  var bench = Bench()
  _ = bench.subscribe(command_1, lifetime: 0, is_confirmed: true)
  for step in 0..300 {
    bench.write(command_1, 8, if step % 2 == 0 { 90.0 } else { 10.0 })
  }

  bench.write(command_1, 8, 50.0)
  expect bench.received().map(message => Int(message[2])) == List.filled_by(255, index => index + 1)
  _ = bench.send("20 07 01")
  bench.wait(50ms)
  expect bench.received() == [hex("00 05 07 01") + notification(command_1, 0, 50.0)[2..]]
}

// Takes a confirmed subscription and answers its first notification, whose instance it returns.
fn subscribe_and_answer(edit bench: Bench, object: Str, person: Person = ann) -> Int {
  bench.answer(bench.subscribe(object, person, is_confirmed: true), person)
}

// Gives Ann a confirmed subscription whose first notification has to wait.
fn subscribe_into_line(edit bench: Bench, object: Str, lifetime: Int? = none) {
  expect bench.ask(subscribe_request(object, lifetime, is_confirmed: true)) == hex(subscribe_ack)
}

test "updates that wait for room take turns, however many dampers move" {
  dampers = List.filled_by(300, instance => DamperConfig {
    instance,
    name: "Room {instance}",
    stroke_seconds: 5.0,
  })

  var bench = Bench(Config { ..lab, dampers }), told_before = List<Int>()
  for instance in 0..300 {
    _ = subscribe_and_answer(edit bench, "0000 {instance.hex(4)}")
    bench.write("0040 {instance.hex(4)}", 8, 100.0)
  }

  // There's room for 256 at each sample, and the other 44 go first at the next.
  for sample in 0..100 {
    bench.wait(50ms)
    told = bench.answer_all()
    expect told.size == 256
    if sample > 0 { expect Set.of(told_before + told[..44]).size == 300 }
    told_before = told
  }
}

// Leaves Ann with 256 notifications to answer, all about the first damper's command.
fn use_every_id(edit bench: Bench) {
  _ = bench.subscribe(command_1, lifetime: 0, is_confirmed: true)
  for step in 1..256 {
    bench.write(command_1, 8, if step % 2 == 0 { 10.0 } else { 90.0 })
  }

  expect bench.received().size == 255
}

test "a new command doesn't take the room that an earlier update is waiting for" {
  var bench = Bench()
  use_every_id(edit bench)
  subscribe_into_line(edit bench, position_2)
  _ = bench.send("20 07 01")
  bench.write(command_1, 8, 50.0)
  bench.wait(50ms)
  expect bench.answer_all() == [2]
  bench.wait(50ms)
  expect bench.answer_all() == [1]
}

test "an update keeps its place through a renewal, and while its value swings back" {
  var bench = Bench()
  use_every_id(edit bench)
  bench.write(command_1, 8, 50.0)
  subscribe_into_line(edit bench, position_2)
  bench.write(command_1, 8, 90.0)
  bench.wait(1s)
  if each(false, true) { subscribe_into_line(edit bench, command_1) }

  bench.write(command_1, 8, 60.0)
  _ = bench.send("20 07 01")
  bench.wait(50ms)
  expect bench.values() == [60.0]
}

test "an update that's waiting isn't sent once its subscription has ended" {
  var bench = Bench()
  use_every_id(edit bench)
  is_canceled = each(false, true)
  subscribe_into_line(edit bench, position_2, lifetime: if is_canceled { 0 } else { 1 })
  bench.wait(950ms)
  if is_canceled { bench.cancel(position_2) }
  _ = bench.send("20 07 01")
  bench.wait(1s)
  expect bench.received().is_empty()
}

test "an update takes no room during its pause, and then waits for room like any other" {
  var bench = Bench()
  _ = bench.subscribe(position_2, is_confirmed: true)
  expect times(listen(edit bench, 38s)) == [3s, 6s, 9s]
  use_every_id(edit bench)
  subscribe_into_line(edit bench, position_1)
  expect listen(edit bench, 2s).is_empty()

  _ = bench.send("20 07 01")
  bench.wait(50ms)
  expect bench.answer_all() == [1]
  bench.wait(50ms)
  expect bench.answer_all() == [2]
}

test "a client that doesn't answer holds up nobody else, and is told when its ids expire" {
  var bench = Bench()
  use_every_id(edit bench)
  bench.write(command_1, 8, 50.0)
  _ = bench.subscribe(command_1, bob, is_confirmed: true)
  bench.wait(11950ms)
  expect bench.values() == [90.0, 90.0, 90.0]
  bench.wait(50ms)
  expect bench.values() == [50.0]
}

test "1,024 clients that never answer can't shut out another" {
  var bench = Bench()
  for port in 2000..3024 {
    _ = bench.subscribe(command_1, Person { port: u16(port) }, is_confirmed: true)
  }

  expect subscribe_and_answer(edit bench, command_1) == 1

  // Each new command gives all of them something more to answer.
  for value in [F32(40.0), 60.0, 80.0] {
    bench.write(command_1, 8, value)
    expect bench.answer_all() == [1]
    bench.wait(4s)
  }
}

test "clients that have gone away don't delay one that's still there" {
  var bench = Bench(building(9))
  for instance in 1..=8 {
    for port in 2000..3025 {
      person = Person { port: u16(port) }
      expect subscribe_and_answer(edit bench, "0040 {instance.hex(4)}", person) == instance
    }
  }

  // From here on, none of them answers.
  for instance in 1..=8 { bench.write("0040 {instance.hex(4)}", 8, 50.0) }

  _ = bench.subscribe("0040 0009", lifetime: 60, is_confirmed: true)
}

test "a flood of brief subscriptions leaves ids only with those who still subscribe" {
  now = Clock.monotonic()
  reading = Reading { object: ObjectId { object_type: 1, instance: 1 }, value: 0.0, increment: 1.0 }
  var all = Subscriptions()
  for port in 0..=max_subscriptions {
    subscriber = Subscriber { client: Person { port: u16(port) }.client(), process_id: 1 }
    all.put(reading.object, subscriber, Subscription(0, now, is_confirmed: true))
    expect all.notify(reading, now).size == 1
    if subscriber.client != ann.client() { all.cancel(reading.object, subscriber) }
  }

  _ = all.call_line(now)
  expect all.invoke_ids.client_count() == 1
  expect all.invoke_ids.release(ann.client(), u8.wrap(ann.port)) is not none
}

test "a doubled answer doesn't stop the retries of the next update, however busy others are" {
  var bench = Bench()
  first = bench.subscribe(command_1, lifetime: 0, is_confirmed: true)
  _ = bench.answer(first)
  for _ in 0..255 { _ = subscribe_and_answer(edit bench, position_2, bob) }

  bench.write(command_1, 8, 50.0)
  expect bench.values() == [50.0]  // Suppose that this one is lost.
  _ = bench.answer(first)
  bench.wait(3s)
  expect bench.values() == [50.0]
}

// What happens between two of Ann's updates.
data Gap { updates_to_others: u8, samples: Samples }
type Samples = Int where 0 <= it <= 20

test "a client that answers gets all 256 ids before any again, whatever others get" (
  gaps: List<Gap>,
) {
  var bench = Bench(), ids = List<u8>()
  for gap in gaps.first_items(12) {
    for _ in 0..30 {
      update = bench.subscribe(command_1, is_confirmed: true)
      expect not ids.last_items(255).has(update[2])
      ids.push(update[2])
      _ = bench.answer(update)
    }

    for _ in 0..gap.updates_to_others { _ = subscribe_and_answer(edit bench, position_2, bob) }

    bench.wait(50ms * gap.samples)
  }
}
