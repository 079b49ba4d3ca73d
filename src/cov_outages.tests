// How an update is offered afresh to a subscriber that missed all its retries.
import ./bench { Bench, ann, bob, building, command_1, times }
import /test/wire { hex, notice_in }

// Ann answers her first notification, and then 70 is commanded.
fn begin_outage(edit bench: Bench, lifetime: Int) {
  _ = bench.answer(bench.subscribe(command_1, ann, lifetime, is_confirmed: true))
  bench.write(command_1, 8, 70.0)
}

test "an update that's missed in an outage is offered until it's answered" {
  var bench = Bench(building(1))
  begin_outage(edit bench, lifetime: 300)
  heard = bench.listen(78s)
  expect times(heard) == [0s, 3s, 6s, 9s, 39s, 42s, 45s, 48s, 78s]

  // Each round is a new notification, with its own invoke id and the time that's then left.
  for index, (_, message) in heard {
    round = index / 4
    expect notice_in(message).value == 70.0 and message[2] == round + 1
    expect message.contains(hex("2c {command_1} {["3a 012c", "3a 0105", "39 de"][round]} 4e"))
  }

  _ = bench.send(each("20 03 01", "50 03 01 91 05 91 4f", "60 03 09", "71 03 00"))
  expect bench.listen(2m).is_empty()
}

test "an answer that's over 12 seconds late is ignored" {
  var bench = Bench(building(1))
  to_ann = bench.subscribe(command_1, ann, lifetime: 300, is_confirmed: true)
  to_bob = bench.subscribe(command_1, bob, lifetime: 300, is_confirmed: true)
  expect times(bench.listen(11s)) == [3s, 6s, 9s]
  expect bench.received(bob) == [to_bob, to_bob, to_bob]
  _ = bench.answer(to_bob, bob)
  bench.wait(2s)
  _ = bench.answer(to_ann, ann)

  heard = bench.listen(26s)
  expect times(heard) == [39s - 13s] and notice_in(heard[0].1).value == 0.0
  bench.wait(2m)
  expect bench.received(bob).is_empty()
}

type Ending = replaced | canceled | expired

test "a newer update, a cancellation or expiry ends the offer" {
  ending = each(Ending.all)
  var bench = Bench(building(1))
  begin_outage(edit bench, lifetime: if ending == :expired { 30 } else { 300 })
  expect times(bench.listen(15s)) == [0s, 3s, 6s, 9s]
  match ending {
    :replaced => {
      bench.write(command_1, 8, 20.0)
      update = bench.received()
      expect update.map(message => notice_in(message).value) == [20.0]
      _ = bench.answer(update[0])
    }
    :canceled => bench.cancel(command_1)
    :expired => {}
  }

  expect bench.listen(2m).is_empty()
}
