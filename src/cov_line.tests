// How confirmed updates wait in line when a client has 256 to answer.
import ./bench { Bench, Person, bob, building, lab, lab_id, notification, times }
import ./bench { command_1, position_1, position_2 }
import ./config { Config, DamperConfig }
import /test/wire { hex, notice_in, subscribe_ack, subscribe_request, usual_process_id }

test "a client with 256 notifications to answer gets the next when it answers one" {
  var bench = Bench()
  _ = bench.subscribe(command_1, lifetime: 0, is_confirmed: true)
  for step in 0..300 {
    bench.write(command_1, 8, if step % 2 == 0 { 90.0 } else { 10.0 })
  }

  bench.write(command_1, 8, 50.0)
  expect bench.received().map(message => Int(message[2])) == List.filled_by(255, index => index + 1)
  _ = bench.send("20 07 01")
  bench.wait(50ms)
  expect bench.received() == [hex("00 05 07 01") + notification(command_1, 0, 50.0)[2..]]
}

// Gives Ann a confirmed subscription whose first notification has to wait.
fn subscribe_into_line(
  edit bench: Bench,
  object: Str,
  lifetime: Int? = none,
  process_id: Int = usual_process_id,
) {
  request = subscribe_request(object, lifetime, is_confirmed: true, process_id: process_id)
  expect bench.ask(request) == hex(subscribe_ack)
}

test "updates that wait for room take turns, however many dampers move" {
  dampers = List.filled_by(300, instance => DamperConfig {
    instance,
    name: "Room {instance}",
    stroke_seconds: 5.0,
  })

  var bench = Bench(Config { ..lab, dampers }), told_before = List<Int>()
  for instance in 0..300 {
    _ = bench.subscribe_and_answer("0000 {instance.hex(4)}")
    bench.write("0040 {instance.hex(4)}", 8, 100.0)
  }

  // There's room for 256 at each sample, and the other 44 go first at the next.
  for sample in 0..100 {
    bench.wait(50ms)
    told = bench.answer_all()
    expect told.size == 256
    if sample > 0 { expect Set.of(told_before + told[..44]).size == 300 }
    told_before = told
  }
}

// Leaves Ann with 256 notifications to answer, all about the first damper's command.
fn use_every_id(edit bench: Bench) {
  _ = bench.subscribe(command_1, lifetime: 0, is_confirmed: true)
  for step in 1..256 {
    bench.write(command_1, 8, if step % 2 == 0 { 10.0 } else { 90.0 })
  }

  expect bench.received().size == 255
}

test "a new command doesn't take the room that an earlier update is waiting for" {
  var bench = Bench()
  use_every_id(edit bench)
  subscribe_into_line(edit bench, position_2)
  _ = bench.send("20 07 01")
  bench.write(command_1, 8, 50.0)
  bench.wait(50ms)
  expect bench.answer_all() == [2]
  bench.wait(50ms)
  expect bench.answer_all() == [1]
}

test "an update keeps its place through a renewal, and while its value swings back" {
  var bench = Bench()
  use_every_id(edit bench)
  bench.write(command_1, 8, 50.0)
  subscribe_into_line(edit bench, position_2)
  bench.write(command_1, 8, 90.0)
  bench.wait(1s)
  if each(false, true) { subscribe_into_line(edit bench, command_1) }

  bench.write(command_1, 8, 60.0)
  _ = bench.send("20 07 01")
  bench.wait(50ms)
  expect bench.values() == [60.0]
}

test "an update that's waiting isn't sent once its subscription has ended" {
  var bench = Bench()
  use_every_id(edit bench)
  is_canceled = each(false, true)
  subscribe_into_line(edit bench, position_2, lifetime: if is_canceled { 0 } else { 1 })
  bench.wait(950ms)
  if is_canceled { bench.cancel(position_2) }
  _ = bench.send("20 07 01")
  bench.wait(1s)
  expect bench.received().is_empty()
}

test "each process and object has a place of its own in the line" {
  var bench = Bench(building(1))
  unanswered = List.filled_by(256, index => {
    bench.subscribe(command_1, is_confirmed: true, process_id: index + 1)
  })

  subscribe_into_line(edit bench, position_1, process_id: 301)
  subscribe_into_line(edit bench, command_1, process_id: 300)
  subscribe_into_line(edit bench, position_1, process_id: 300)
  bench.cancel(command_1, process_id: 300)
  for turn, process_id in [301, 300] {
    _ = bench.answer(unanswered[turn])
    bench.wait(200ms)
    told = bench.received()
    expect told.size == 1
    expect notice_in(told[0]).head
      == hex("0a {process_id.hex(4)} 1c {lab_id} 2c {position_1} 39 00")
  }

  _ = bench.answer(unanswered[2])
  expect bench.listen(200ms).is_empty()
}

test "an update takes no room during its pause, and then waits for room like any other" {
  var bench = Bench()
  _ = bench.subscribe(position_2, is_confirmed: true)
  expect times(bench.listen(38s)) == [3s, 6s, 9s]
  use_every_id(edit bench)
  subscribe_into_line(edit bench, position_1)
  expect bench.listen(2s).is_empty()

  _ = bench.send("20 07 01")
  bench.wait(50ms)
  expect bench.answer_all() == [1]
  bench.wait(50ms)
  expect bench.answer_all() == [2]
}

test "a client that doesn't answer holds up nobody else, and is told when its ids expire" {
  var bench = Bench()
  use_every_id(edit bench)
  bench.write(command_1, 8, 50.0)
  _ = bench.subscribe(command_1, bob, is_confirmed: true)
  bench.wait(11950ms)
  expect bench.values() == [90.0, 90.0, 90.0]
  bench.wait(50ms)
  expect bench.values() == [50.0]
}

test "1,024 clients that never answer can't shut out another" {
  var bench = Bench()
  for port in 2000..3024 {
    _ = bench.subscribe(command_1, Person { port: u16(port) }, is_confirmed: true)
  }

  expect bench.subscribe_and_answer(command_1) == 1

  // Each new command gives all of them something more to answer.
  for value in [F32(40.0), 60.0, 80.0] {
    bench.write(command_1, 8, value)
    expect bench.answer_all() == [1]
    bench.wait(4s)
  }
}

test "clients that have gone away don't delay one that's still there" {
  var bench = Bench(building(9))
  for instance in 1..=8 {
    for port in 2000..3025 {
      person = Person { port: u16(port) }
      expect bench.subscribe_and_answer("0040 {instance.hex(4)}", person) == instance
    }
  }

  // From here on, none of them answers.
  for instance in 1..=8 { bench.write("0040 {instance.hex(4)}", 8, 50.0) }

  _ = bench.subscribe("0040 0009", lifetime: 60, is_confirmed: true)
}
