// Which values a subscriber is told, as a command changes and a flap moves.
import ./bench { Bench, Person, building, fault_1, lab, notification }
import ./bench { command_1, command_2, position_1, position_2 }
import ./config { Config, DamperConfig }
import /test/wire { hex, notice_in, real_in }

test "a subscriber gets the current value, and then one for each increment" {
  var bench = Bench()
  expect bench.subscribe(position_1, lifetime: 60) == notification(position_1, 60, 20.0)

  bench.write(command_1, 8, 38.0)
  bench.wait(10s)
  expect bench.received() == [
    notification(position_1, 60, 25.0),
    notification(position_1, 59, 30.0),
    notification(position_1, 59, 35.0),
  ]

  bench.write(command_1, 8, none)
  bench.wait(10s)
  expect bench.values() == [30.0, 25.0, 20.0]
}

test "every increment is reported, though the samples fall between them" {
  damper = DamperConfig { instance: 1, name: "A", stroke_seconds: 73.0, cov_increment: 0.1 }
  var bench = Bench(Config { ..lab, dampers: [damper] })
  _ = bench.subscribe(position_1, lifetime: 0)
  bench.write(command_1, 8, 100.0)
  bench.wait(73s)
  bench.write(command_1, 8, none)
  bench.wait(73s)

  reported = bench.values()
  expect reported.size == 2000 and reported[999] == 100.0 and reported[1999] == 0.0
  for index, value in reported {
    tenths = 1000 - (999 - index).abs()
    expect value.is_near(F32(tenths) / 10.0, 0.0001)
  }
}

// Checks that a subscriber was told every step from `first`, and then exactly `last`.
fn expect_steps(told: [F32], first: F64, step: F64, last: F32) {
  expect told.last() == last
  for index, value in told {
    expect (F64(value) - (first + F64(index) * step)).abs() <= 0.00001
  }
}

test "a sample just beside a whole increment doesn't shift the updates" {
  damper = DamperConfig { instance: 1, name: "A", stroke_seconds: 10.0, cov_increment: 5.0 }
  var bench = Bench(Config { ..lab, dampers: [damper] })
  _ = bench.subscribe(position_1, lifetime: 0)
  bench.write(command_1, 8, 30.0)

  // This finds the flap at 10.00002, or at 29.99998.
  bench.wait(each(1s + 2us, 3s - 2us))
  bench.wait(5s)
  expect_steps(bench.values(), first: 5.0, step: 5.0, last: 30.0)

  bench.write(command_1, 8, 0.0)
  bench.wait(5s)
  expect_steps(bench.values(), first: 25.0, step: -5.0, last: 0.0)
}

test "a flap that comes back to rest on the last increment is told exactly where" {
  var bench = Bench()
  _ = bench.subscribe(position_2, lifetime: 0)
  bench.write(command_2, 8, 0.95)
  bench.wait(1s)
  expect bench.values().last() == 0.90000004

  bench.write(command_2, 8, 0.9)
  bench.wait(1s)
  expect bench.values() == [0.9]

  bench.write(command_2, 8, 1.0)
  bench.wait(1s)
  expect bench.values() == [1.0]
}

test "a spring that stops on an increment is last told just as a read gives it" {
  damper = DamperConfig {
    instance: 1,
    name: "A",
    cov_increment: 0.1,
    fail_position: 0.9,
    spring_seconds: 100.0,
  }

  var bench = Bench(Config { ..lab, dampers: [damper] })
  first = notice_in(bench.subscribe(position_1)).value
  bench.set(fault_1, "19 55", "21 03")
  bench.wait(2s)

  told = [first] + bench.values()
  expect told.size == 10 and real_in(bench.read(position_1, "19 55")) == 0.9
  expect_steps(told, first: 0.0, step: 0.1, last: 0.9)
}

test "a flap is told as exactly shut at the moment that it gets there" {
  var bench = Bench()
  _ = bench.subscribe(position_1, lifetime: 0)
  bench.write(command_1, 8, 1.0)
  bench.wait(350ms)
  bench.write(command_1, 8, 0.0)
  bench.wait(1650ms)
  expect bench.values() == [15.0, 10.0, 5.0, 0.0]
}

test "every flap of a building is told in whole increments, and then as fully open" {
  set_time_limit(120s)
  (count, stroke_seconds, increment) = each((100, 90.0, 0.1), (1000, 150.0, 0.5))
  dampers = building(count).dampers
    .map(damper => DamperConfig { ..damper, stroke_seconds, cov_increment: F32(increment) })

  // Each flap starts at a different moment, so it's sampled at different positions.
  var bench = Bench(Config { ..lab, dampers })
  for instance in 1..=count { _ = bench.subscribe("0000 {instance.hex(4)}", lifetime: 200) }

  for instance in 1..=count {
    bench.write("0040 {instance.hex(4)}", 8, 100.0)
    bench.now += 101us
  }

  bench.wait(151s)
  var told = List.filled(count, List<F32>())
  for message in bench.received() {
    notice = notice_in(message)
    told[notice.instance - 1].push(notice.value)
  }

  for flap in told {
    expect_steps(flap, first: increment, step: increment, last: 100.0)
  }
}

test "a flap that passes several increments between samples reports the last of them" {
  damper = DamperConfig { instance: 1, name: "A", stroke_seconds: 0.3, cov_increment: 5.0 }
  var bench = Bench(Config { ..lab, dampers: [damper] })
  _ = bench.subscribe(position_1, lifetime: 0)
  bench.write(command_1, 8, 100.0)
  bench.wait(1s)
  expect bench.values() == [15.0, 30.0, 50.0, 65.0, 80.0, 100.0]
}

test "a flap that makes each move between two samples is still told in whole increments" {
  damper = DamperConfig { instance: 1, name: "A", stroke_seconds: 0.001, cov_increment: 50.0 }
  var bench = Bench(Config { ..lab, dampers: [damper] })
  expect notice_in(bench.subscribe(position_1)).value == 0.0
  told = [F32(99.0), 1.0, 100.0, 0.0].map(command => {
    bench.write(command_1, 8, command)
    bench.wait(1s)
    bench.values()
  })

  expect told == [[50.0], [], [100.0], [0.0]]
}

test "each new command is reported at once, and small changes add up" {
  var bench = Bench()
  _ = bench.subscribe(command_1, lifetime: 0)
  for value in [F32(90.0), 10.0, 13.0, 15.0] { bench.write(command_1, 8, value) }

  bench.write(command_1, 9, 70.0)
  expect bench.values() == [90.0, 10.0, 15.0]
}

test "each subscriber counts from the value that it was last sent, for its own object" {
  var bench = Bench()
  carol = Person { port: 3 }
  dave = Person { port: 4 }
  _ = bench.subscribe(position_1, lifetime: 0)
  _ = bench.subscribe(position_2, dave, lifetime: 0)
  bench.write(command_1, 8, 32.0)
  bench.wait(200ms)
  _ = bench.subscribe(position_1, carol, lifetime: 0)
  bench.wait(5s)
  expect bench.values() == [25.0, 30.0]
  expect bench.values(carol) == [27.0, 32.0]
  expect bench.values(dave).is_empty()
}
