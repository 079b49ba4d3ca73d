// Helpers for tests, which write messages in hex so as not to share the server's encoder.
import codec

// Spaces are ignored.
pub fn hex(text: Str) -> List<u8> {
  codec.from_hex(text.replace(" ", "")) else panic("that isn't hex")
}

// Puts the headers of a local unicast message in front of an APDU.
pub fn unicast(apdu: [u8]) -> List<u8> {
  concat([hex("81 0a"), u16(apdu.size + 6).be_bytes(), hex("01 00"), apdu])
}

// A REAL with its application tag, in hex.
pub fn real(number: F32) -> Text { "44 {codec.hex(number.bits().be_bytes())}" }
