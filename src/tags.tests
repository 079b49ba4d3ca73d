import /test/wire { hex }

// These examples are from clause 20.2.
expect application(:null) == hex("00")
expect application(:boolean(false)) == hex("10")
expect application(:real(72.0)) == hex("44 42900000")
expect context(2, :boolean(false)) == hex("29 00")
expect application(:unsigned(72)) == hex("21 48")
expect application(:enumerated(0)) == hex("91 00")
expect application(:object(ObjectId { object_type: 3, instance: 15 })) == hex("c4 00c0000f")

expect application(:text("This is a BACnet string!"))
  == hex("75 19 00") + "This is a BACnet string!".bytes

expect application(:bits([true, false, true, false, true])) == hex("82 03 a8")
expect context(0, :unsigned(256)) == hex("0a 0100")

// A length takes more bytes from 5 and from 254.
expect application(:text("abc")).starts_with(hex("74 00"))
expect application(:text("abcd")).starts_with(hex("75 05 00"))
expect application(:text("a".repeat(252))).starts_with(hex("75 fd 00"))
expect application(:text("a".repeat(253))).starts_with(hex("75 fe 00fe 00"))

test "a number reads back" (number: u32) {
  bytes = context(3, :unsigned(number))
  var reader = Reader(bytes)
  expect reader.unsigned(3) == number and reader.is_at_end()
}

fn first_number(text: Str) -> u32 {
  bytes = hex(text)
  var reader = Reader(bytes)
  reader.unsigned(0)
}

expect first_number("0d 05 00ffffffff") == 0xffff_ffff
expect first_number("0d 05 0100000000") fails Reject.parameter_out_of_range
expect first_number("") fails Reject.missing_required_parameter

expect first_number(
  each("08", "0a 01", "19 01", "21 01", "0e", "0d ff ffffffff")
) fails Reject.invalid_tag
