import ./bench { Bench, building, lab_id }
import ./bench { command_1, command_2, fault_1, fault_2, position_1, position_2 }
import /test/wire { hex, real }

test "the device describes itself" {
  var bench = Bench()
  expect bench.read(lab_id, "19 4b") == hex("c4 {lab_id}")
  expect bench.read(lab_id, "19 4d") == hex("74 00") + "Lab".bytes
  expect bench.read(lab_id, "19 4f") == hex("91 08")
  expect bench.read(lab_id, "19 3e") == hex("22 05c4")
  expect bench.read(lab_id, "19 1e").is_empty()
  expect bench.read(lab_id, "19 61") == hex("85 07 07 04 0b 00 00 60 00")
  expect bench.read(lab_id, "19 60") == hex("85 08 01 c0 80 10 00 00 00 00")
}

test "a damper starts at its relinquish default, with every slot empty" {
  var bench = Bench()
  expect bench.read(command_1, "19 4d") == hex("75 14 00") + "Outside air command".bytes
  expect bench.read(position_1, "19 4d") == hex("75 15 00") + "Outside air position".bytes
  expect bench.read(command_1, "19 68") == hex(real(20.0))
  expect bench.read(command_1, "19 57") == hex("00".repeat(16))

  point = each(command_1, position_1)
  expect bench.read(point, "19 55") == hex(real(20.0))
  expect bench.read(point, "19 16") == hex(real(5.0))
  expect bench.read(point, "19 6f") == hex("82 04 00")
  expect bench.read(point, "19 75") == hex("91 62")
}

test "a damper's fault starts as working, and names its three states" {
  var bench = Bench()
  expect bench.read(fault_1, "19 4d") == hex("75 12 00") + "Outside air fault".bytes
  expect bench.read(fault_1, "19 4f") == hex("91 13")
  expect bench.read(fault_1, "19 55") == hex("21 01")
  expect bench.read(fault_1, "19 6f") == hex("82 04 00")
  expect bench.read(fault_1, "19 24") == hex("91 00")
  expect bench.read(fault_1, "19 51") == hex("10")
  expect bench.read(fault_1, "19 4a") == hex("21 03")
  expect bench.read(fault_1, "19 6e")
    == concat([hex("75 08 00"), "working", hex("75 07 00"), "jammed", hex("75 0a 00"), "unpowered"])
  expect bench.read(fault_1, "19 6e 29 00") == hex("21 03")
  expect bench.read(fault_1, "19 6e 29 02") == hex("75 07 00") + "jammed".bytes
}

test "an object has just the properties that it lists, and the four that all objects have" {
  var bench = Bench()
  object = each(lab_id, command_1, position_1, fault_1)
  listed = bench.read(object, "1a 0173").chunks(2).map(item => Int(item[1]))
  for id in 0..512 {
    is_readable = bench.ask("00 05 01 0c  0c {object} 1a {id.hex(4)}")[0] == 0x30
    expect is_readable == (listed.has(id) or id is 75 | 77 | 79 | 371)
  }
}

test "the wildcard device is this one" {
  var bench = Bench()
  expect bench.ask("00 05 07 0c  0c 023fffff 19 4f")
    == hex("30 07 0c  0c {lab_id} 19 4f 3e 91 08 3f")
}

test "an array is read whole, by its size or by an item" {
  var bench = Bench()
  expect bench.read(lab_id, "19 4c")
    == hex("c4 {lab_id} c4 {command_1} c4 {position_1} c4 {fault_1}")
      + hex("c4 {command_2} c4 {position_2} c4 {fault_2}")
  expect bench.read(lab_id, "19 4c 29 00") == hex("21 07")
  expect bench.read(lab_id, "19 4c 29 07") == hex("c4 {fault_2}")
}

test "a read that can't be done says why" {
  (request, reply) = each(
    ("0c 020004d3 19 4d", "50 01 0c 91 01 91 1f"),  // unknown object
    ("0c 00400003 19 4d", "50 01 0c 91 01 91 1f"),
    ("0c 00800001 19 4d", "50 01 0c 91 01 91 1f"),
    ("0c {position_1} 19 57", "50 01 0c 91 02 91 20"),  // unknown property
    ("0c {lab_id} 19 55", "50 01 0c 91 02 91 20"),
    ("0c {lab_id} 19 4c 29 08", "50 01 0c 91 02 91 2a"),  // invalid array index
    ("0c {lab_id} 19 4d 29 01", "50 01 0c 91 02 91 32"),  // not an array
    ("0c {lab_id}", "60 01 05"),                          // missing parameter
    ("0b 0004d2 19 4d", "60 01 04"),                      // invalid tag
    ("0c {lab_id} 19 4d 39 01", "60 01 07"),              // too many arguments
  )
  var bench = Bench()
  expect bench.ask("00 05 01 0c {request}") == hex(reply)
}

test "a command reads back exactly, and the flap follows it gradually" {
  var bench = Bench()
  bench.write(command_1, 8, 33.333333)
  expect bench.read(command_1, "19 55") == hex(real(33.333333))
  expect bench.read(position_1, "19 55") == hex(real(20.0))
  bench.wait(1s)
  expect bench.read(position_1, "19 55") == hex(real(30.0))
  bench.wait(1s)
  expect bench.read(position_1, "19 55") == hex(real(33.333333))

  bench.write(command_1, 8, none)
  bench.wait(2s)
  expect bench.read(position_1, "19 55") == hex(real(20.0))
}

test "a write with no priority has the lowest" {
  var bench = Bench()
  expect bench.ask("00 05 01 0f  0c {command_1} 19 55 3e {real(50.0)} 3f") == hex("20 01 0f")
  expect bench.read(command_1, "19 57") == hex("00".repeat(15) + real(50.0))
}

data Write { is_first_damper: Bool, priority: Priority, percent: Whole? }
type Whole = Int where 0 <= it <= 100

test "each damper obeys the most urgent write that hasn't been released" (writes: List<Write>) {
  var bench = Bench(), standing = List<Write>()
  for write in writes {
    object = if write.is_first_damper { command_1 } else { command_2 }
    bench.write(object, write.priority, write.percent.map(percent => F32(percent)))
    standing.retain(
      other => (other.is_first_damper, other.priority) != (write.is_first_damper, write.priority)
    )
    if write.percent is not none { standing.push(write) }

    for (is_first, id, fallback) in [(true, command_1, 20), (false, command_2, 0)] {
      own = standing.filter(other => other.is_first_damper == is_first)
      expected = own.min_by(other => other.priority)?.percent else fallback
      expect bench.read(id, "19 55") == hex(real(F32(expected)))
    }
  }
}

test "a refused write says why, and changes nothing" {
  (request, reply) = each(
    ("0c {command_1} 19 55 3e {real(100.01)} 3f", "50 01 0f 91 02 91 25"),  // out of range
    ("0c {command_1} 19 55 3e {real(-0.01)} 3f", "50 01 0f 91 02 91 25"),
    ("0c {command_1} 19 55 3e {real(F32.nan())} 3f", "50 01 0f 91 02 91 25"),
    ("0c {command_1} 19 55 3e 21 32 3f", "50 01 0f 91 02 91 09"),  // invalid data type
    ("0c {command_1} 19 55 3e 11 3f", "50 01 0f 91 02 91 09"),
    ("0c {command_1} 19 55 3e 3f", "50 01 0f 91 02 91 09"),
    ("0c {command_1} 19 55 3e 00 00 3f", "50 01 0f 91 02 91 09"),
    ("0c {command_1} 19 55 3e 3e 00 3f 3f", "50 01 0f 91 02 91 09"),
    ("0c {position_1} 19 55 3e {real(5.0)} 3f", "50 01 0f 91 02 91 28"),  // access denied
    ("0c {command_1} 19 16 3e {real(5.0)} 3f", "50 01 0f 91 02 91 28"),
    ("0c {command_1} 19 57 29 08 3e {real(5.0)} 3f", "50 01 0f 91 02 91 28"),
    ("0c {command_1} 19 55 29 08 3e {real(5.0)} 3f", "50 01 0f 91 02 91 32"),  // not an array
    ("0c {command_1} 19 4c 3e 00 3f", "50 01 0f 91 02 91 20"),                 // unknown property
    ("0c 00400003 19 55 3e 00 3f", "50 01 0f 91 01 91 1f"),                    // unknown object
    ("0c {command_1} 19 55 3e 00 3f 49 00", "60 01 06"),                       // no such priority
    ("0c {command_1} 19 55 3e 00 3f 49 11", "60 01 06"),
    ("0c {command_1} 19 55 3e 00", "60 01 05"),              // cut short
    ("0c {command_1} 19 55 3e 00 4f", "60 01 04"),           // the wrong closing tag
    ("0c {command_1} 19 55 3e 00 3f 49 10 00", "60 01 07"),  // too many arguments
  )
  var bench = Bench()
  bench.write(command_1, 16, 50.0)
  expect bench.ask("00 05 01 0f {request}") == hex(reply)
  expect bench.read(command_1, "19 57") == hex("00".repeat(15) + real(50.0))
}

test "several properties are read at once, each with its value or its error" {
  var bench = Bench()
  reply =
    bench.ask("00 05 01 0e  0c {command_1} 1e 09 55 09 57 19 00 09 4c 1f  0c 00000009 1e 09 08 1f")
  expect reply == concat([
    hex("30 01 0e  0c {command_1} 1e"),
    hex("29 55 4e {real(20.0)} 4f  29 57 39 00 4e 21 10 4f  29 4c 5e 91 02 91 20 5f  1f"),
    hex("0c 00000009 1e  29 08 5e 91 01 91 1f 5f  1f"),
  ])
}

test "a group stands for its properties, but never for Property_List" {
  (object, own, optional) =
    each((position_1, "09 75", "09 45 09 41 09 16 09 67"), (fault_1, "09 4a", "09 6e"))
  required = "09 4b 09 4d 09 4f 09 55 09 6f 09 24 09 51 {own}"
  (group, members) =
    each(("09 69", required), ("09 50", optional), ("09 08", "{required} {optional}"))
  var bench = Bench()
  by_group = bench.ask("00 05 01 0e  0c {object} 1e {group} 1f")
  expect by_group.starts_with(hex("30 01 0e"))
  expect by_group == bench.ask("00 05 01 0e  0c {object} 1e {members} 1f")
}

test "ReadPropertyMultiple needs an object, and a property of each" {
  var bench = Bench()
  request = each("", "0c {lab_id}", "0c {lab_id} 1e 1f", "0c {lab_id} 1e 09 4d")
  expect bench.ask("00 05 01 0e {request}") == hex("60 01 05")
}

test "a request for over a megabyte is aborted" {
  var bench = Bench(building(500))
  expect bench.ask("02 05 01 0e  0c {lab_id} 1e {"09 4c".repeat(210)} 1f") == hex("71 01 01")
}
