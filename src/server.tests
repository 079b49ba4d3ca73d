import ./bench { Bench, lab, lab_id }
import ./config { DeviceConfig }
import ./wire { hex }

test "a request that can't be taken is rejected or aborted" {
  var bench = Bench()
  expect bench.ask("00 05 01 14  09 00") == hex("60 01 09")              // ReinitializeDevice
  expect bench.ask("0c 05 01 00 04 0c  0c {lab_id}") == hex("71 01 04")  // in segments
  expect bench.ask("00 0f 01 0c  0c {lab_id} 19 4d") == hex("71 01 00")  // a reserved size
}

test "a message that's cut short, or isn't a request, gets no reply" {
  var bench = Bench()
  expect bench.send(each("", "00 05 01", "10", "10 63", "30 01 0c", "f0 00")).is_empty()
}

fn named(name: Str) -> Bench {
  Bench(Config { ..lab, device: DeviceConfig { instance: 1234, name } })
}

test "a reply that's too large for a client that takes no segments is aborted" {
  var fits = named("a".repeat(35)), too_long = named("a".repeat(36))
  expect fits.ask("00 00 01 0c  0c {lab_id} 19 4d").size == 50
  expect too_long.ask("00 00 01 0c  0c {lab_id} 19 4d") == hex("71 01 04")
}
