import codec
import ./bench { Bench, bob, command_1, fault_1, lab, lab_id, position_1 }
import ./config { DeviceConfig }
import /test/wire { hex, subscribe_request }

test "a request that can't be taken is rejected or aborted" {
  var bench = Bench()
  expect bench.ask("00 05 01 14  09 00") == hex("60 01 09")              // ReinitializeDevice
  expect bench.ask("0c 05 01 00 04 0c  0c {lab_id}") == hex("71 01 04")  // in segments
  expect bench.ask("00 0f 01 0c  0c {lab_id} 19 4d") == hex("71 01 00")  // a reserved size
}

test "a message that's cut short, or isn't a request, gets no reply" {
  var bench = Bench()
  expect bench.send(each("", "00 05 01", "10", "10 63", "30 01 0c", "f0 00")).is_empty()
}

test "a confirmed request that was broadcast is ignored" {
  (function, header) = each(("0b", "01 04"), ("0a", "01 24 ffff 00 ff"), ("0b", "01 24 ffff 00 ff"))
  request = each(
    "00 05 02 0f  0c {command_1} 19 55 3e 44 42480000 3f 49 08",
    subscribe_request(command_1),
    "02 00 01 0e  0c {lab_id} 1e 09 08 1f",
    "00 05 01 14",
  )
  var bench = Bench()
  expect bench.send_datagram(function, "{header} {request}").is_empty()
  expect bench.read(command_1, "19 57") == hex("00".repeat(16)) and bench.is_idle()
  expect bench.send_datagram(function, "{header} 10 08").size == 1
}

fn named(name: Str) -> Bench {
  Bench(Config { ..lab, device: DeviceConfig { instance: 1234, name } })
}

test "a reply that's too large for a client that takes no segments is aborted" {
  var fits = named("a".repeat(35)), too_long = named("a".repeat(36))
  expect fits.ask("00 00 01 0c  0c {lab_id} 19 4d").size == 50
  expect too_long.ask("00 00 01 0c  0c {lab_id} 19 4d") == hex("71 01 04")
}

// Requests that would succeed, to be damaged.
fn samples() -> List<Text> {
  [
    "10 08 09 00 1a 04d2",
    "10 07 3c 00 4c6162",
    "02 00 01 0c  0c {lab_id} 19 4c 29 01",
    "02 00 01 0e  0c {lab_id} 1e 09 08 1f",
    "40 01 00 04",
    "00 00 02 0f  0c {command_1} 19 55 3e 44 42480000 3f 49 08",
    "00 00 02 0f  0c {command_1} 19 68 3e 44 420c0000 3f",
    "00 00 02 0f  0c {fault_1} 19 55 3e 21 03 3f",
    "00 00 02 0f  0c {position_1} 19 51 3e 11 3f",
    "00 00 02 0f  0c {position_1} 19 67 3e 91 04 3f",
    "00 00 03 05  09 12 1c {command_1} 29 01 39 3c",
  ]
}

data Damage { sample: u8, at: u8, byte: u8, cut: u8? }

test "after any damaged requests, the server still answers" (damages: List<Damage>) {
  var bench = Bench()
  for damage in damages {
    var bytes = hex(samples()[damage.sample % samples().size])
    bytes[damage.at % bytes.size] = damage.byte
    if damage.cut is some(size) { bytes.truncate(size) }
    _ = bench.send(codec.hex(bytes), bob)
  }

  expect bench.read(lab_id, "19 4f") == hex("91 08")
}
