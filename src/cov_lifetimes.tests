// How a subscription begins, is renewed, is listed and ends.
import ./bench { Bench, bob, command_1, fault_1, lab_id, notification, position_1 }
import /test/wire { hex, subscribe_ack, subscribe_cov_with }

test "nothing is sent once a subscription has expired" {
  var bench = Bench()
  _ = bench.subscribe(position_1, lifetime: 2)
  _ = bench.subscribe(command_1, lifetime: 2)
  bench.write(command_1, 8, 100.0)
  bench.wait(2s)
  bench.write(command_1, 8, 0.0)
  bench.wait(1m)
  expect bench.values() == [100.0, 25.0, 30.0, 35.0] and bench.is_idle()
}

test "renewing sends the current value, and replaces the lifetime" {
  var bench = Bench()
  _ = bench.subscribe(command_1, lifetime: each(0, 10, 200))
  bench.wait(9s)
  expect bench.subscribe(command_1, lifetime: 10) == notification(command_1, 10, 20.0)

  bench.wait(9s)
  bench.write(command_1, 8, 50.0)
  bench.wait(1s)
  bench.write(command_1, 8, 60.0)
  expect bench.received() == [notification(command_1, 1, 50.0)]
}

test "a subscription with no lifetime lasts until its own subscriber cancels it" {
  var bench = Bench()
  expect bench.subscribe(command_1) == notification(command_1, 0, 20.0)
  bench.wait(10m)
  bench.cancel(command_1, bob)
  bench.cancel(command_1, process_id: 0x13)
  bench.write(command_1, 8, 50.0)
  expect bench.values() == [50.0]

  bench.cancel(command_1)
  bench.write(command_1, 8, 60.0)
  expect bench.received().is_empty()
}

test "the device lists the subscriptions that haven't expired" {
  var bench = Bench()
  _ = bench.subscribe(position_1, lifetime: 60)
  _ = bench.subscribe(command_1, bob, lifetime: 10)
  bench.wait(10s)
  expect bench.read(lab_id, "19 98") == hex(
    "0e 0e 1e 21 00 65 06 0a000001 03e9 1f 0f 19 12 0f  1e 0c {position_1} 19 55 1f  29 00 39 32"
  )
}

test "a process id and a lifetime may have leading zeros" {
  var bench = Bench()
  expect bench.send(subscribe_cov_with("0a 0012 1c {command_1} 29 00 3a 001e"))
    == [hex(subscribe_ack), notification(command_1, 30, 20.0)]
}

test "a subscription that's refused says why" {
  (request, reply) = each(
    ("09 12 1c 00000009 29 00", "50 03 05 91 01 91 1f"),  // unknown object
    ("09 12 1c {lab_id} 29 00", "50 03 05 91 01 91 2d"),  // not supported
    ("09 12 1c {fault_1} 29 00", "50 03 05 91 01 91 2d"),
    ("09 12 1c {command_1} 39 3c", "60 03 05"),  // a lifetime alone
    ("09 12 1c {command_1} 29 02", "60 03 06"),  // not a Boolean
  )
  var bench = Bench()
  expect bench.ask(subscribe_cov_with(request)) == hex(reply) and bench.is_idle()
}
