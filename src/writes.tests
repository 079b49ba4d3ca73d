// The writes that cause and clear faults, and change fallback positions. access.tests has commands.
import ./bench { Bench, Person, lab }
import ./bench { command_1, command_2, fault_1, fault_2, position_1, position_2 }
import ./config { Config, DamperConfig }
import /test/wire { hex, notice_in, real, real_in }

const site = Config {
  ..lab,
  dampers: [
    DamperConfig { ..lab.dampers[0], fail_position: 100.0, spring_seconds: 4.0 },
    DamperConfig { instance: 2, name: "Return air", relinquish_default: 80.0 },
  ],
}

// Ann reads and Bob writes, so these two are sent nothing but notifications.
const carol = Person { port: 3 }
const dave = Person { port: 4 }

const present_value = "19 55"
const status_flags = "19 6f"
const out_of_service = "19 51"
const reliability = "19 67"
const priority_array = "19 57"
const relinquish_default = "19 68"

// The last byte of Status_Flags.
const no_flags: u8 = 0x00
const is_out: u8 = 0x10
const is_faulty_and_out: u8 = 0x50

fn reads(edit bench: Bench, object: Str) -> F32 { real_in(bench.read(object, present_value)) }

fn set_state(edit bench: Bench, number: Int, object: Str = fault_1) {
  bench.set(object, present_value, "21 {number.hex(2)}")
  expect bench.read(object, present_value) == hex("21 {number.hex(2)}")
}

fn set_out_of_service(edit bench: Bench, is_wanted: Bool) {
  value = if is_wanted { "11" } else { "10" }
  bench.set(position_1, out_of_service, value)
  expect bench.read(position_1, out_of_service) == hex(value)
}

fn value_and_flags(message: [u8]) -> (F32, u8) {
  notice = notice_in(message)
  (notice.value, notice.flags)
}

fn told(edit bench: Bench, person: Person = carol) -> List<(F32, u8)> {
  bench.received(person).map(message => value_and_flags(message))
}

test "a jammed damper takes commands, and obeys the latest once it works again" {
  var bench = Bench(site)
  bench.write(command_1, 8, 80.0)
  bench.wait(2s)
  set_state(edit bench, 2)
  bench.wait(3s)
  expect reads(edit bench, position_1) == 40.0 and reads(edit bench, command_1) == 80.0
  for object in [command_1, position_1, fault_1] {
    expect bench.read(object, status_flags) == hex("82 04 00")
  }

  expect value_and_flags(bench.subscribe(command_1, carol)) == (80.0, no_flags)
  bench.write(command_1, 5, 10.0)
  expect told(edit bench) == [(10.0, no_flags)]
  bench.wait(1s)
  expect reads(edit bench, position_1) == 40.0

  set_state(edit bench, 1)
  for (time, position) in [(1s, F32(30.0)), (2s, F32(10.0)), (1m, F32(10.0))] {
    bench.wait(time)
    expect reads(edit bench, position_1) == position
  }

  expect told(edit bench).is_empty()
}

test "without power, each flap goes to its own fail position at its own spring's speed" {
  var bench = Bench(site)
  set_state(edit bench, 3)
  set_state(edit bench, 3, fault_2)
  bench.wait(1s)
  expect reads(edit bench, position_1) == 45.0 and reads(edit bench, position_2) == 75.0
  bench.wait(1s)
  set_state(edit bench, 2)
  bench.wait(2s)
  expect reads(edit bench, position_1) == 70.0

  set_state(edit bench, 3)
  bench.wait(1s)
  expect reads(edit bench, position_1) == 95.0
  bench.wait(1s)
  expect reads(edit bench, position_1) == 100.0

  set_state(edit bench, 1)
  bench.wait(1s)
  expect reads(edit bench, position_1) == 90.0
  bench.wait(7s)
  expect reads(edit bench, position_1) == 20.0
  for time in [2s, 1m] {
    bench.wait(time)
    expect reads(edit bench, position_1) == 20.0
    expect reads(edit bench, position_2) == 0.0 and reads(edit bench, command_2) == 80.0
  }
}

test "a sensor that's out of service is frozen, while its flap moves on" {
  var bench = Bench(site)
  expect value_and_flags(bench.subscribe(position_1, carol)) == (20.0, no_flags)
  bench.write(command_1, 8, 80.0)
  bench.wait(200ms)
  set_out_of_service(edit bench, true)
  expect told(edit bench) == [(22.0, is_out)]

  bench.wait(6800ms)
  set_out_of_service(edit bench, true)
  expect reads(edit bench, position_1) == 22.0 and told(edit bench).is_empty()
  expect bench.read(position_1, status_flags) == hex("82 04 10")
  for object in [command_1, fault_1, position_2] {
    expect bench.read(object, status_flags) == hex("82 04 00")
    expect bench.read(object, out_of_service) == hex("10")
  }

  expect value_and_flags(bench.subscribe(position_1, dave)) == (22.0, is_out)
  set_out_of_service(edit bench, false)
  for person in [carol, dave] { expect told(edit bench, person) == [(80.0, no_flags)] }

  set_out_of_service(edit bench, false)
  bench.wait(1m)
  expect told(edit bench).is_empty() and told(edit bench, dave).is_empty()
}

test "a frozen sensor hides a power cut, and then movement counts from where the flap is" {
  (time, positions) = each(
    (1s, List.filled_by(7, step => F32(70 + 5 * step))),
    (1080ms, List.filled_by(6, step => F32(72 + 5 * step))),
  )
  var bench = Bench(site)
  _ = bench.subscribe(position_1, carol)
  set_out_of_service(edit bench, true)
  set_state(edit bench, 3)
  bench.wait(1s)
  expect reads(edit bench, position_1) == 20.0
  bench.wait(time)
  expect told(edit bench) == [(20.0, is_out)]

  set_out_of_service(edit bench, false)
  bench.wait(1m)
  expect told(edit bench) == positions.map(position => (position, no_flags))
}

test "a sensor that's out of service gives the value and the reliability that it's told to" {
  var bench = Bench(site)
  expect value_and_flags(bench.subscribe(position_1, carol)) == (20.0, no_flags)
  expect bench.read(position_1, reliability) == hex("91 00")
  set_out_of_service(edit bench, true)
  expect told(edit bench) == [(20.0, is_out)]

  bench.set(position_1, present_value, real(23.0))
  bench.wait(1s)
  expect reads(edit bench, position_1) == 23.0 and told(edit bench).is_empty()
  bench.set(position_1, present_value, real(61.5))
  expect told(edit bench) == [(61.5, is_out)]
  bench.set(position_1, reliability, "91 04")
  expect told(edit bench) == [(61.5, is_faulty_and_out)]

  bench.set(position_1, reliability, "91 05")
  set_out_of_service(edit bench, true)
  bench.wait(1s)
  expect reads(edit bench, position_1) == 61.5 and told(edit bench).is_empty()
  expect bench.read(position_1, reliability) == hex("91 05")

  set_out_of_service(edit bench, false)
  bench.wait(1m)
  expect told(edit bench) == [(20.0, no_flags)]
  expect bench.read(position_1, reliability) == hex("91 00")

  // Nothing is left over for the next time.
  set_out_of_service(edit bench, true)
  expect told(edit bench) == [(20.0, is_out)]
}

test "the fault flag is set just while there's a fault, and there's never an event" {
  fault = "91 0{each(1, 2, 3, 4, 5, 7)}"
  var bench = Bench(site)
  set_out_of_service(edit bench, true)
  for (value, flags) in [(fault, "50"), (Text("91 00"), "10")] {
    bench.set(position_1, reliability, value)
    expect bench.read(position_1, reliability) == hex(value)
    expect bench.read(position_1, status_flags) == hex("82 04 {flags}")
    expect bench.read(position_1, "19 24") == hex("91 00")
  }
}

test "only the latest flags are retried, and none are sent once the subscription has expired" {
  var bench = Bench(site)
  _ = bench.answer(bench.subscribe(position_1, carol, lifetime: 5, is_confirmed: true), carol)
  bench.wait(500ms)
  set_out_of_service(edit bench, true)
  expect told(edit bench) == [(20.0, is_out)]
  bench.wait(500ms)
  bench.set(position_1, reliability, "91 01")
  expect told(edit bench) == [(20.0, is_faulty_and_out)]

  bench.wait(2950ms)
  expect told(edit bench).is_empty()
  bench.wait(50ms)
  expect told(edit bench) == [(20.0, is_faulty_and_out)]
  bench.wait(2s)
  set_out_of_service(edit bench, false)
  bench.wait(1m)
  expect told(edit bench).is_empty()
}

test "an update that waits for room has the latest value and flags, if they're still news" {
  var bench = Bench(site)
  for _ in 0..256 { _ = bench.subscribe(position_1, carol, is_confirmed: true) }

  set_out_of_service(edit bench, true)
  bench.set(position_1, reliability, "91 07")
  bench.set(position_1, present_value, real(33.0))
  is_undone = each(false, true)
  if is_undone { set_out_of_service(edit bench, false) }
  bench.wait(1s)
  expect told(edit bench).is_empty()

  _ = bench.send("20 07 01", carol)
  bench.wait(50ms)
  expect told(edit bench) == if is_undone { [] } else { [(33.0, is_faulty_and_out)] }
}

const denied = "91 02 91 28"
const wrong_type = "91 02 91 09"
const out_of_range = "91 02 91 25"

// Expects an error, after which the first damper reads as it did, and nobody has been told
// anything.
fn expect_refusal(edit bench: Bench, object: Str, property: Str, value: Str, error: Str) {
  read_all = "00 05 01 0e  0c {command_1} 1e 09 08 1f  0c {position_1} 1e 09 08 1f"
    + "0c {fault_1} 1e 09 08 1f"
  _ = bench.subscribe(position_1, carol)
  before = bench.ask(read_all)
  expect bench.ask("00 05 01 0f  0c {object} {property} 3e {value} 3f") == hex("50 01 0f {error}")
  bench.wait(1s)
  expect bench.ask(read_all) == before and before[0] == 0x30 and told(edit bench).is_empty()
}

test "a state that isn't an Unsigned from 1 to 3 is refused" {
  (value, error) = each(
    ("21 00", out_of_range),
    ("21 04", out_of_range),
    ("22 0102", out_of_range),
    ("25 05 0100000002", out_of_range),
    ("44 40000000", wrong_type),  // REAL
    ("00", wrong_type),           // null
    ("91 02", wrong_type),        // Enumerated
    ("31 02", wrong_type),        // Signed
    ("29 02", wrong_type),        // a context tag
    ("21 02 21 02", wrong_type),
    ("20", wrong_type),
    ("", wrong_type),
  )
  var bench = Bench(site)
  expect_refusal(edit bench, fault_1, present_value, value, error)
}

test "a fault's state is the only part of it that can be written" {
  (object, property, value, error) = each(
    (fault_1, out_of_service, "11", denied),              // Out_Of_Service
    (fault_1, "19 4a", "21 02", denied),                  // Number_Of_States
    (fault_1, "19 6e 29 01", "72 0041", denied),          // State_Text
    (fault_1, "19 55 29 01", "21 02", "91 02 91 32"),     // not an array
    (fault_1, priority_array, "00", "91 02 91 20"),       // unknown property
    ("04c00003", present_value, "21 02", "91 01 91 1f"),  // unknown object
  )
  var bench = Bench(site)
  expect_refusal(edit bench, object, property, value, error)
}

test "a state takes no slot, so its priority is ignored" {
  var bench = Bench(site)
  for (state, priority) in [("22 0002", "01"), ("21 01", "10")] {
    expect bench.ask("00 05 01 0f  0c {fault_1} 19 55 3e {state} 3f 49 {priority}")
      == hex("20 01 0f")
  }

  expect bench.ask("00 05 01 0f  0c {fault_1} 19 55 3e 21 02 3f 49 11") == hex("60 01 06")
  expect bench.read(fault_1, present_value) == hex("21 01")
  expect bench.read(command_1, priority_array) == hex("00".repeat(16))
}

test "only an Input's Out_Of_Service can be written, and only with a Boolean" {
  (object, value, error) = each(
    (command_1, "11", denied),
    (position_1, "00", wrong_type),
    (position_1, "21 01", wrong_type),
    (position_1, "91 01", wrong_type),
    (position_1, "12", wrong_type),
    (position_1, "11 11", wrong_type),
  )
  var bench = Bench(site)
  if each(false, true) { set_out_of_service(edit bench, true) }
  expect_refusal(edit bench, object, out_of_service, value, error)
}

test "a sensor that's in service can't be written, whatever the value" {
  property = each(present_value, reliability)
  value = each(real(50.0), real(200.0), "91 01", "91 06", "00")
  var bench = Bench(site)
  expect_refusal(edit bench, position_1, property, value, denied)
}

test "a sensor that's out of service refuses what it couldn't give" {
  (object, property, value, error) = each(
    (position_1, present_value, real(100.5), out_of_range),
    (position_1, present_value, real(-0.5), out_of_range),
    (position_1, present_value, real(F32.nan()), out_of_range),
    (position_1, present_value, "00", wrong_type),
    (position_1, present_value, "21 32", wrong_type),
    (position_1, reliability, "91 06", out_of_range),
    (position_1, reliability, "91 08", out_of_range),
    (position_1, reliability, "92 0101", out_of_range),
    (position_1, reliability, "00", wrong_type),
    (position_1, reliability, "21 01", wrong_type),
    (position_1, status_flags, "82 04 00", denied),
    (position_2, present_value, real(50.0), denied),
    (command_1, reliability, "91 01", "91 02 91 20"),  // unknown property
  )
  var bench = Bench(site)
  set_out_of_service(edit bench, true)
  expect_refusal(edit bench, object, property, value, error)
}

test "a number may have leading zeros, but has to have a byte and fit in 32 bits" {
  var bench = Bench(site)
  bench.set(fault_1, present_value, "25 05 0000000002")
  expect bench.read(fault_1, present_value) == hex("21 02")

  set_out_of_service(edit bench, true)
  bench.set(position_1, reliability, "94 00000004")
  expect bench.read(position_1, reliability) == hex("91 04")
  for (value, error) in [
    ("90", wrong_type),
    ("95 05 0100000004", out_of_range),
    ("95 09 010000000000000004", out_of_range),
  ] {
    expect_refusal(edit bench, position_1, reliability, value, error)
    expect bench.read(position_1, reliability) == hex("91 04")
  }
}

test "a write to a sensor takes no slot, so its priority is ignored" {
  var bench = Bench(site)
  for (property, value, priority) in [
    (out_of_service, Text("11"), "08"),
    (present_value, real(0.0), "01"),
    (present_value, real(100.0), "10"),
    (reliability, Text("91 02"), "06"),
  ] {
    expect bench.ask("00 05 01 0f  0c {position_1} {property} 3e {value} 3f 49 {priority}")
      == hex("20 01 0f")
    expect bench.read(position_1, property) == hex(value)
  }

  expect bench.read(command_1, priority_array) == hex("00".repeat(16))
}

// The site with the default spring, which shuts the flap at 5% a second.
const plain_site = Config { ..site, dampers: [lab.dampers[0], site.dampers[1]] }

fn set_fallback(edit bench: Bench, percent: F32) {
  bench.set(command_1, relinquish_default, real(percent))
  expect bench.read(command_1, relinquish_default) == hex(real(percent))
}

test "a fallback that's written under a command is in force once that's released" {
  var bench = Bench(plain_site)
  expect value_and_flags(bench.subscribe(command_1, carol)) == (20.0, no_flags)
  bench.write(command_1, 8, 50.0)
  expect told(edit bench) == [(50.0, no_flags)]

  bench.wait(4s)
  set_fallback(edit bench, 35.0)
  expect reads(edit bench, command_1) == 50.0
  bench.wait(1s)
  expect told(edit bench).is_empty()

  bench.write(command_1, 8, none)
  expect told(edit bench) == [(35.0, no_flags)]
  for (time, position) in [(1s, F32(40.0)), (500ms, F32(35.0)), (1m, F32(35.0))] {
    bench.wait(time)
    expect reads(edit bench, position_1) == position
  }

  expect bench.read(command_2, relinquish_default) == hex(real(80.0))
}

test "a fallback takes no slot, so its priority is ignored" {
  write = "00 05 01 0f  0c {command_1} {relinquish_default} 3e"
  var bench = Bench(plain_site)
  bench.write(command_1, 16, 50.0)
  expect bench.ask("{write} {real(0.0)} 3f 49 01") == hex("20 01 0f")
  expect bench.read(command_1, relinquish_default) == hex(real(0.0))
  set_fallback(edit bench, 100.0)
  expect reads(edit bench, command_1) == 50.0
  expect bench.read(command_1, priority_array) == hex("00".repeat(15) + real(50.0))

  expect bench.ask("{write} {real(30.0)} 3f 49 {each("11", "00")}") == hex("60 01 06")
  expect bench.read(command_1, relinquish_default) == hex(real(100.0))
}

test "a jammed damper takes a fallback as it takes a command" {
  var bench = Bench(plain_site)
  set_state(edit bench, 2)
  expect value_and_flags(bench.subscribe(command_1, carol)) == (20.0, no_flags)
  for (percent, is_news) in [
    (F32(60.0), true),
    (F32(62.5), false),
    (F32(65.0), true),
    (F32(65.0), false),
  ] {
    set_fallback(edit bench, percent)
    expect told(edit bench) == if is_news { [(percent, no_flags)] } else { [] }
    bench.wait(1s)
    expect reads(edit bench, command_1) == percent and told(edit bench).is_empty()
  }

  expect bench.read(fault_1, present_value) == hex("21 02")
    and reads(edit bench, position_1) == 20.0
  expect bench.read(command_1, priority_array) == hex("00".repeat(16))
}

test "the spring ignores the fallback" {
  var bench = Bench(plain_site)
  bench.write(command_1, 8, 20.0)
  set_fallback(edit bench, 70.0)
  set_state(edit bench, 3)
  for (time, position) in [(2s, F32(10.0)), (2s, F32(0.0)), (1m, F32(0.0))] {
    bench.wait(time)
    expect reads(edit bench, position_1) == position
  }
}

test "a fallback reads back bit for bit, even if it only changes the sign of zero" {
  var bench = Bench(plain_site)
  for bits in ["42055555", "00000001", "00000000", "80000000", "00000000", "42c80000"] {
    bench.set(command_1, relinquish_default, "44 {bits}")
    expect bench.read(command_1, relinquish_default) == hex("44 {bits}")
    expect bench.read(command_1, present_value) == hex("44 {bits}")
  }
}

test "only an Output has a fallback, and it takes only a REAL from 0 to 100" {
  (object, property, value, error) = each(
    (command_1, relinquish_default, real(-1.0), out_of_range),
    (command_1, relinquish_default, real(100.5), out_of_range),
    (command_1, relinquish_default, real(F32.nan()), out_of_range),
    (command_1, relinquish_default, real(F32.infinity()), out_of_range),
    (command_1, relinquish_default, "00", wrong_type),
    (command_1, relinquish_default, "21 1e", wrong_type),
    (command_1, "19 68 29 01", real(30.0), "91 02 91 32"),        // not an array
    (position_1, relinquish_default, real(30.0), "91 02 91 20"),  // unknown property
    (fault_1, relinquish_default, real(30.0), "91 02 91 20"),
    ("00400003", relinquish_default, real(30.0), "91 01 91 1f"),  // unknown object
    (command_1, "19 16", real(30.0), denied),                     // COV_Increment
  )
  var bench = Bench(plain_site)
  expect_refusal(edit bench, object, property, value, error)
  expect bench.read(command_1, relinquish_default) == hex(real(20.0))
}
