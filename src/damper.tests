const spring = Spring { fail_position: 100.0, stroke_seconds: 4.0 }

test "the most urgent command wins, and releasing them all gives the default" {
  now = Clock.monotonic()
  var damper = Damper(20.0, 10.0, spring)
  damper.write(16, 30.0, now)
  damper.write(1, 100.0, now)
  damper.write(8, 0.0, now)
  expect damper.command() == 100.0

  damper.write(1, none, now)
  expect damper.command() == 0.0
  damper.write(8, none, now)
  expect damper.command() == 30.0
  damper.write(16, none, now)
  expect damper.command() == 20.0
}

test "the flap moves at a constant speed, and stops at its command" {
  start = Clock.monotonic()
  var damper = Damper(20.0, 10.0, spring)
  expect damper.position(start) == 20.0

  damper.write(8, 70.0, start)
  expect damper.position(start) == 20.0
  expect damper.position(start + 500ms) == 25.0
  expect damper.position(start + 5s) == 70.0
  expect damper.position(start + each(6s, 10s, 24h * 36_500)) == 70.0
}

test "the flap turns back from where it is" {
  start = Clock.monotonic()
  var damper = Damper(0.0, 10.0, spring)
  damper.write(8, 100.0, start)
  damper.write(8, none, start + 4s)
  expect damper.position(start + 5s) == 30.0
  expect damper.position(start + 8s) == 0.0
}

test "a command that isn't in force doesn't disturb the flap" {
  start = Clock.monotonic()
  var damper = Damper(0.0, 10.0, spring)
  damper.write(8, 100.0, start)
  damper.write(9, 0.0, start + 4s)
  expect damper.position(start + 5s) == 50.0
}

test "with every slot empty, the flap sets off for a new default from where it is" {
  start = Clock.monotonic()
  var damper = Damper(20.0, 10.0, spring)
  damper.set_relinquish_default(70.0, start)
  expect damper.command() == 70.0 and damper.position(start) == 20.0
  expect damper.position(start + 2s) == 40.0

  damper.set_relinquish_default(10.0, start + 2s)
  expect damper.position(start + 3s) == 30.0
  expect damper.position(start + each(5s, 24h * 36_500)) == 10.0
}

test "any filled slot beats a new default, until it's released" {
  priority = each(1..=16)
  start = Clock.monotonic()
  var damper = Damper(20.0, 10.0, spring)
  damper.write(priority, 60.0, start)
  damper.set_relinquish_default(0.0, start + 1s)
  expect damper.command() == 60.0 and damper.position(start + 2s) == 40.0

  damper.write(priority, none, start + 2s)
  expect damper.command() == 0.0 and damper.position(start + 3s) == 30.0
}

// Returns the slowest damper there can be, which takes 100 s to move by 0.01%.
fn slow_damper(start: MonotonicTime) -> Damper {
  var damper = Damper(70.0, 1e6, spring)
  damper.write(8, 100.0, start)
  damper
}

test "a write on every scan that leaves the command alone leaves the move alone" {
  (priority, value) = each((16, F32(50.0)), (8, F32(100.0)), (1, F32(100.0)))
  start = Clock.monotonic()
  var written = slow_damper(start)
  for scan in 1..=10_000 { written.write(priority, value, start + 10ms * scan) }

  expect written.position(start + 100s) == slow_damper(start).position(start + 100s)
  expect written.position(start + 100s).is_near(70.01, 0.00001)
}

test "a command that changes on every scan doesn't slow the flap" {
  (scan_time, far, expected) =
    each((10ms, F32(99.0), F32(70.01)), (10ms, F32(0.0), F32(69.99)), (1ms, F32(99.0), F32(70.001)))
  start = Clock.monotonic()
  var damper = slow_damper(start)
  for scan in 0..10_000 {
    damper.write(8, far + F32(scan % 2), start + scan_time * scan)
  }

  expect damper.position(start + scan_time * 10_000).is_near(expected, 0.00001)
}

test "a default that's written on every scan doesn't slow the flap, whether or not it changes" {
  values = each(1, 2)
  start = Clock.monotonic()
  var damper = Damper(70.0, 1e6, spring)
  for scan in 0..10_000 {
    damper.set_relinquish_default(99.0 + F32(scan % values), start + 10ms * scan)
  }

  expect damper.position(start + 100s).is_near(70.01, 0.00001)
}

test "the flap goes on from where it is, whichever state follows which" {
  // Each state is given with how far it takes the flap in a second.
  speeds = [(State.working, F32(-10.0)), (State.jammed, F32(0.0)), (State.unpowered, F32(25.0))]
  ((first, first_speed), (second, second_speed)) = (speeds[each(0..3)], speeds[each(0..3)])
  start = Clock.monotonic()
  var damper = Damper(40.0, 10.0, spring)
  damper.write(8, 0.0, start)
  damper.set_state(first, start)
  damper.set_state(second, start + 1s)
  expect damper.position(start + 1s) == 40.0 + first_speed
  expect damper.position(start + 2s) == 40.0 + first_speed + second_speed
  expect damper.command() == 0.0
}

test "the spring stops at the fail position, from either side" {
  start = Clock.monotonic()
  var damper = Damper(each(0.0, 30.0, 100.0), 10.0, Spring { ..spring, fail_position: 30.0 })
  damper.set_state(:unpowered, start)
  expect damper.position(start + each(3s, 4s, 24h * 36_500)) == 30.0
}

test "commands and the same fault, on every scan, leave a failed flap's move alone" {
  (state, expected) = each((State.jammed, F32(70.0)), (State.unpowered, F32(70.01)))
  start = Clock.monotonic()
  var damper = Damper(70.0, 10.0, Spring { ..spring, stroke_seconds: 1e6 })
  for scan in 0..10_000 {
    damper.set_state(state, start + 10ms * scan)
    damper.write(8, F32(scan % 2), start + 10ms * scan)
  }

  expect damper.position(start + 100s) == expected
}

test "a failed flap ignores a new default, and goes there once it works again" {
  (state, failed_at) = each((State.jammed, F32(20.0)), (State.unpowered, F32(70.0)))
  start = Clock.monotonic()
  var damper = Damper(20.0, 10.0, spring)
  damper.set_state(state, start)
  damper.set_relinquish_default(5.0, start + 1s)
  expect damper.command() == 5.0 and damper.position(start + 2s) == failed_at

  damper.set_state(:working, start + 2s)
  expect damper.position(start + 3s) == failed_at - 10.0
  expect damper.position(start + 12s) == 5.0
}
