import codec
import ./bench { Bench, fault_1, lab_id, position_2 }
import /test/wire { hex }

// In UTF-8, with its length and character set.
fn exhaust_position() -> Text { "11 00 {codec.hex("Exhaust position")}" }

test "Who-Has finds an object by its id or its name" {
  var bench = Bench()
  range = each("", "0a 04d2 1a 04d2")
  object = each("2c {position_2}", "3d {exhaust_position()}")
  expect bench.ask("10 07 {range} {object}")
    == hex("10 01 c4 {lab_id} c4 {position_2} 75 {exhaust_position()}")
}

test "Who-Has finds a damper's fault" {
  var bench = Bench()
  name = "12 00 {codec.hex("Outside air fault")}"
  expect bench.ask("10 07 {each("2c {fault_1}", "3d {name}")}")
    == hex("10 01 c4 {lab_id} c4 {fault_1} 75 {name}")
}

test "Who-Has gets no reply if it's for another object or device" {
  var bench = Bench()
  request = each("2c 00000003", "3a 00 41", "09 01 19 02 2c {position_2}", "")
  expect bench.send("10 07 {request}").is_empty()
}
