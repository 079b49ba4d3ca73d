fn reading(value: Percent, increment: Percent) -> Reading {
  Reading { object: ObjectId { object_type: 0, instance: 1 }, value, increment }
}

test "a step of exactly the increment is reported, however the decimals round" {
  now = Clock.monotonic()
  var subscription = Subscription(0, now)
  for hundredths in 0..9990 {
    subscription.mark_reported(F32(F64(hundredths) / 100.0), StatusFlags {})
    expect subscription.is_due(reading(F32(F64(hundredths + 10) / 100.0), 0.1), now)
    expect not subscription.is_due(reading(F32(F64(hundredths + 9) / 100.0), 0.1), now)
  }
}

test "with an increment of 0, every change is reported and nothing else is" {
  now = Clock.monotonic()
  var subscription = Subscription(0, now)
  subscription.mark_reported(1.0, StatusFlags {})
  expect subscription.is_due(reading(1.000001, 0.0), now)
  expect not subscription.is_due(reading(1.0, 0.0), now)
}

test "new flags are reported with the exact value, however little it has moved" {
  now = Clock.monotonic()
  flags = StatusFlags { is_faulty: each(false, true), is_out_of_service: true }
  (before, after) = each((StatusFlags {}, flags), (flags, StatusFlags {}))
  flap = Reading { ..reading(each(20.0, 22.0, 33.0), 5.0), is_gradual: true, flags: after }
  var subscription = Subscription(1, now)
  subscription.mark_reported(20.0, before)
  expect subscription.is_due(flap, now) and not subscription.is_due(flap, now + 1s)
  expect subscription.value_to_report(flap) == F64(flap.value)

  subscription.mark_reported(flap.value, after)
  expect not subscription.is_due(flap, now)
}

test "a subscription ends at the very moment that its lifetime does" {
  now = Clock.monotonic()
  subscription = Subscription(60, now)
  expect subscription.seconds_left(now) == 60 and subscription.seconds_left(now + 60s - 1us) == 1
  expect not subscription.is_live(now + 60s)
  expect Subscription(0xffff_ffff, now).seconds_left(now) == 0xffff_ffff
}
