test "the most urgent command wins, and releasing them all gives the default" {
  now = Clock.monotonic()
  var damper = Damper(20.0, 10.0)
  damper.write(16, 30.0, now)
  damper.write(1, 100.0, now)
  damper.write(8, 0.0, now)
  expect damper.command() == 100.0

  damper.write(1, none, now)
  expect damper.command() == 0.0
  damper.write(8, none, now)
  expect damper.command() == 30.0
  damper.write(16, none, now)
  expect damper.command() == 20.0
}

test "the flap moves at a constant speed, and stops at its command" {
  start = Clock.monotonic()
  var damper = Damper(20.0, 10.0)
  expect damper.position(start) == 20.0

  damper.write(8, 70.0, start)
  expect damper.position(start) == 20.0
  expect damper.position(start + 500ms) == 25.0
  expect damper.position(start + 5s) == 70.0
  expect damper.position(start + each(6s, 10s, 24h * 36_500)) == 70.0
}

test "the flap turns back from where it is" {
  start = Clock.monotonic()
  var damper = Damper(0.0, 10.0)
  damper.write(8, 100.0, start)
  damper.write(8, none, start + 4s)
  expect damper.position(start + 5s) == 30.0
  expect damper.position(start + 8s) == 0.0
}

test "a command that isn't in force doesn't disturb the flap" {
  start = Clock.monotonic()
  var damper = Damper(0.0, 10.0)
  damper.write(8, 100.0, start)
  damper.write(9, 0.0, start + 4s)
  expect damper.position(start + 5s) == 50.0
}
