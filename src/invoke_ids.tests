// A client's invoke ids are given out in turn.
import ./bench { Bench, bob, command_1, position_2 }

test "a doubled answer doesn't stop the retries of the next update, however busy others are" {
  var bench = Bench()
  first = bench.subscribe(command_1, lifetime: 0, is_confirmed: true)
  _ = bench.answer(first)
  for _ in 0..255 { _ = bench.subscribe_and_answer(position_2, bob) }

  bench.write(command_1, 8, 50.0)
  expect bench.values() == [50.0]  // Suppose that this one is lost.
  _ = bench.answer(first)
  bench.wait(3s)
  expect bench.values() == [50.0]
}

// What happens between two of Ann's updates.
data Gap { updates_to_others: u8, samples: Samples }
type Samples = Int where 0 <= it <= 20

test "a client that answers gets all 256 ids before any again, whatever others get" (
  gaps: List<Gap>,
) {
  var bench = Bench(), ids = List<u8>()
  for gap in gaps.first_items(12) {
    for _ in 0..30 {
      update = bench.subscribe(command_1, is_confirmed: true)
      expect not ids.last_items(255).has(update[2])
      ids.push(update[2])
      _ = bench.answer(update)
    }

    for _ in 0..gap.updates_to_others { _ = bench.subscribe_and_answer(position_2, bob) }

    bench.wait(50ms * gap.samples)
  }
}
