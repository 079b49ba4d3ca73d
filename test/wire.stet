// How the tests and the scripts write and read messages. They use hex and fixed places, so as to
// share no code with the server.
import codec

// Spaces are ignored.
pub fn hex(text: Str) -> List<u8> {
  codec.from_hex(text.replace(" ", "")) else panic("that isn't hex")
}

// Puts the headers of a local unicast message in front of an APDU.
pub fn unicast(apdu: [u8]) -> List<u8> {
  concat([hex("81 0a"), u16(apdu.size + 6).be_bytes(), hex("01 00"), apdu])
}

// The same for a message that a router passes on from a station of network 7.
pub fn routed(station: u8, apdu: [u8]) -> List<u8> {
  concat([hex("81 0a"), u16(apdu.size + 10).be_bytes(), hex("01 08 0007 01"), [station], apdu])
}

// A REAL with its application tag, in hex.
pub fn real(number: F32) -> Text { "44 {codec.hex(number.bits().be_bytes())}" }

pub fn real_in(encoded: [u8]) -> F32 {
  if encoded.size != 5 or encoded[0] != 0x44 { panic("that isn't a REAL") }
  F32.from_bits(encoded.be32(1) else panic("it has five bytes"))
}

// A SubscribeCOV with any parameters, in hex.
pub fn subscribe_cov_with(parameters: Str) -> Text { "00 05 03 05  {parameters}" }

// The reply to one that's carried out.
pub const subscribe_ack = "20 03 05"

pub const usual_process_id = 0x12

pub fn subscribe_request(
  object: Str,
  lifetime: Int? = none,
  is_confirmed: Bool = false,
  process_id: Int = usual_process_id,
) -> Text {
  ending = if lifetime is some(seconds) { unsigned(3, seconds) } else { "" }
  "{cancel_request(object, process_id)} 29 0{Int(is_confirmed)} {ending}"
}

// A SubscribeCOV cancels if it names a subscription and gives no terms.
pub fn cancel_request(object: Str, process_id: Int = usual_process_id) -> Text {
  subscribe_cov_with("{unsigned(0, process_id)} 1c {object}")
}

// An Unsigned with its context tag, in hex.
fn unsigned(tag: Int, number: Int) -> Text {
  size = number.hex(1).size.ceil_div(2)
  "{tag}{(8 + size).hex(1)} {number.hex(2 * size)}"
}

// A notification, as its subscriber reads it.
pub data Notice {
  invoke_id: u8?,  // only if it's confirmed
  head: [u8],      // the process id, the device, the object and the time left, with their tags
  instance: Int,   // the object's
  value: F32,
  flags: u8,  // the last byte of Status_Flags
}

const between_value_and_flags = hex("2f 09 6f 2e 82 04")

// A notification ends in these 18 bytes: 4e 09 55 2e 44 VALUE 2f 09 6f 2e 82 04 FLAGS 2f 4f.
pub fn notice_in(message: [u8]) -> Notice {
  is_confirmed = is_confirmed_notification(message)
  head = message[(if is_confirmed { 4 } else { 2 })..message.size - 18]
  tail = message[message.size - 18..]
  if tail[9..15] != between_value_and_flags { panic("that isn't a notification") }

  process_id_size = Int(head[0] & 7)
  Notice {
    invoke_id: if is_confirmed { message[2] } else { none },
    head,
    instance: head.be16(process_id_size + 9) else panic("it names no object"),
    value: real_in(tail[4..9]),
    flags: tail[15],
  }
}

// It's the only confirmed request that the server sends.
pub fn is_confirmed_notification(message: [u8]) -> Bool { message[0] == 0x00 }

// The SimpleACK for a confirmed notification, in hex.
pub fn answer_to(invoke_id: u8) -> Text { "20 {invoke_id.hex(2)} 01" }
