// Helpers for tests, which write messages in hex so as not to share the server's encoder.
import codec

// Spaces are ignored.
pub fn hex(text: Str) -> List<u8> {
  codec.from_hex(text.replace(" ", "")) else panic("that isn't hex")
}

// Puts the headers of a local unicast message in front of an APDU.
pub fn unicast(apdu: [u8]) -> List<u8> {
  concat([hex("81 0a"), u16(apdu.size + 6).be_bytes(), hex("01 00"), apdu])
}

// A REAL with its application tag, in hex.
pub fn real(number: F32) -> Text { "44 {codec.hex(number.bits().be_bytes())}" }

// The Present_Value in a notification.
pub fn value_in(message: [u8]) -> F32 {
  F32.from_bits(message.be32(message.size - 13) else panic("that isn't a notification"))
}

// The instance of the object that a notification is about, if its process id is one byte.
pub fn instance_in(message: [u8]) -> Int {
  is_confirmed = message[0] == 0x00
  Int(message.be16(if is_confirmed { 14 } else { 12 }) else panic("that isn't a notification"))
}
