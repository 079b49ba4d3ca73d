fn reading(value: Percent, increment: Percent) -> Reading {
  Reading { object: ObjectId { object_type: 0, instance: 1 }, value, increment }
}

test "a step of exactly the increment is reported, however the decimals round" {
  now = Clock.monotonic()
  var subscription = Subscription(0, now)
  for hundredths in 0..9990 {
    subscription.mark_reported(F32(F64(hundredths) / 100.0))
    expect subscription.is_due(reading(F32(F64(hundredths + 10) / 100.0), 0.1), now)
    expect not subscription.is_due(reading(F32(F64(hundredths + 9) / 100.0), 0.1), now)
  }
}

test "with an increment of 0, every change is reported and nothing else is" {
  now = Clock.monotonic()
  var subscription = Subscription(0, now)
  subscription.mark_reported(1.0)
  expect subscription.is_due(reading(1.000001, 0.0), now)
  expect not subscription.is_due(reading(1.0, 0.0), now)
}

test "a subscription ends at the very moment that its lifetime does" {
  now = Clock.monotonic()
  subscription = Subscription(60, now)
  expect subscription.seconds_left(now) == 60 and subscription.seconds_left(now + 60s - 1us) == 1
  expect not subscription.is_live(now + 60s)
  expect Subscription(0xffff_ffff, now).seconds_left(now) == 0xffff_ffff
}
