// When a confirmed notification is sent again, and what stops that.
import ./bench { Bench, ann, bob, building, command_1, notification, station_2a, station_2b }
import /test/wire { hex }

test "a confirmed notification is retried three times, and the subscription outlasts it" {
  var bench = Bench()
  first = bench.subscribe(command_1, lifetime: 0, is_confirmed: true)
  expect first == hex("00 05 00 01") + notification(command_1, 0, 20.0)[2..]
  for _ in 0..3 {
    bench.wait(2950ms)
    expect bench.received().is_empty()
    bench.wait(50ms)
    expect bench.received() == [first]
  }

  bench.wait(1m)
  bench.write(command_1, 8, 50.0)
  expect bench.values() == [20.0, 20.0, 20.0, 20.0, 50.0]
}

test "any answer from the subscriber ends the retries" {
  var bench = Bench()
  _ = bench.subscribe(command_1, lifetime: 0, is_confirmed: true)
  _ = bench.send(each("20 00 01", "50 00 01 91 05 91 4f", "60 00 09", "71 00 00"))
  bench.wait(1m)
  expect bench.received().is_empty()
}

test "an answer from someone else, or to something else, doesn't" {
  var bench = Bench()
  _ = bench.subscribe(command_1, lifetime: 0, is_confirmed: true)
  (answer, person) = each(("20 00 01", bob), ("20 01 01", ann), ("70 00 00", ann))
  _ = bench.send(answer, person)
  bench.wait(1m)
  expect bench.values() == List.filled(3 + 4, F32(20.0))
}

test "a station can't answer for another that's behind the same router" {
  var bench = Bench(building(1))
  to_2a = bench.subscribe(command_1, station_2a, lifetime: 60, is_confirmed: true, process_id: 1)
  to_2b = bench.subscribe(command_1, station_2b, lifetime: 60, is_confirmed: true, process_id: 1)
  _ = bench.answer(to_2b, station_2a)
  _ = bench.answer(to_2a, station_2a)
  bench.wait(10s)
  expect bench.received(station_2b) == [to_2b, to_2b, to_2b]
  expect bench.received(station_2a).is_empty()
}

test "only the latest value is retried, even if an earlier one is answered late" {
  var bench = Bench()
  _ = bench.subscribe(command_1, lifetime: 0, is_confirmed: true)
  bench.write(command_1, 8, 50.0)
  expect bench.values() == [50.0]
  _ = bench.send("20 00 01")
  bench.wait(1m)
  expect bench.values() == List.filled(3 + 4, F32(50.0))
}

test "retries stop when the subscription expires or is canceled" {
  var expired = Bench(), canceled = Bench()
  _ = expired.subscribe(command_1, lifetime: 6, is_confirmed: true)
  expired.wait(1m)
  expect expired.values() == [20.0] and expired.is_idle()

  _ = canceled.subscribe(command_1, lifetime: 0, is_confirmed: true)
  canceled.cancel(command_1)
  canceled.wait(1m)
  expect canceled.received().is_empty() and canceled.is_idle()
}
