import ./bench { Bench, lab_id }
import ./wire { hex }

test "the device describes itself" {
  var bench = Bench()
  expect bench.read(lab_id, "19 4b") == hex("c4 {lab_id}")
  expect bench.read(lab_id, "19 4d") == hex("74 00") + "Lab".bytes
  expect bench.read(lab_id, "19 4f") == hex("91 08")
  expect bench.read(lab_id, "19 3e") == hex("22 05c4")
  expect bench.read(lab_id, "19 1e").is_empty()
  expect bench.read(lab_id, "19 61") == hex("85 07 07 00 08 00 00 20 00")
  expect bench.read(lab_id, "19 60") == hex("85 08 01 00 80 00 00 00 00 00")
}

test "the wildcard device is this one" {
  var bench = Bench()
  expect bench.ask("00 05 07 0c  0c 023fffff 19 4f")
    == hex("30 07 0c  0c {lab_id} 19 4f 3e 91 08 3f")
}

test "an array is read whole, by its size or by an item" {
  var bench = Bench()
  expect bench.read(lab_id, "19 4c") == hex("c4 {lab_id}")
  expect bench.read(lab_id, "19 4c 29 00") == hex("21 01")
  expect bench.read(lab_id, "19 4c 29 01") == hex("c4 {lab_id}")
}

test "a read that can't be done says why" {
  (request, reply) = each(
    ("0c 020004d3 19 4d", "50 01 0c 91 01 91 1f"),        // unknown object
    ("0c {lab_id} 19 55", "50 01 0c 91 02 91 20"),        // unknown property
    ("0c {lab_id} 19 4c 29 63", "50 01 0c 91 02 91 2a"),  // invalid array index
    ("0c {lab_id} 19 4d 29 01", "50 01 0c 91 02 91 32"),  // not an array
    ("0c {lab_id}", "60 01 05"),                          // missing parameter
    ("0b 0004d2 19 4d", "60 01 04"),                      // invalid tag
    ("0c {lab_id} 19 4d 39 01", "60 01 07"),              // too many arguments
  )
  var bench = Bench()
  expect bench.ask("00 05 01 0c {request}") == hex(reply)
}
