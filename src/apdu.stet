// The headers of the application layer's messages (ASHRAE 135, clause 20.1).
import ./frame { Apdu }
import ./refusals { Abort, Reject, ServiceError }
import ./tags

// The first half of the first byte says which kind of message it is.
const confirmed_request_type: u8 = 0x00
const unconfirmed_request_type: u8 = 0x10
const simple_ack_type: u8 = 0x20
const complex_ack_type: u8 = 0x30
const error_type: u8 = 0x50
const reject_type: u8 = 0x60
const abort_type: u8 = 0x70

const segmented_flag: u8 = 0x08
const from_server_flag: u8 = 0x01

pub const complex_ack_header_size = 3

pub type MaxSize = Int where 50 <= it <= frame.max_apdu_size

// What a client says that it can receive.
pub data Limits { max_size: MaxSize }

pub data Request { invoke_id: u8, limits: Limits, service: u8, parameters: [u8] }

pub type Message =
  | request(Request)
  | unacceptable_request(invoke_id: u8, reason: Abort)
  | unconfirmed_request(service: u8, parameters: [u8])

table max_size_of(code: u8) -> MaxSize? {
  0    => 50
  1    => 128
  2    => 206
  3    => 480
  4    => 1024
  5    => 1476
  else => none
}

// Returns none for a message that's cut short, or of a kind that this device has no use for.
pub fn parse(bytes: [u8]) -> Message? {
  match (try bytes.first()) & 0xf0 {
    apdu.confirmed_request_type => parse_request(bytes)
    apdu.unconfirmed_request_type => :unconfirmed_request(try bytes.get(1), bytes[2..])
    else => none
  }
}

fn parse_request(bytes: [u8]) -> Message? {
  [flags, sizes, invoke_id, service, ..] = bytes else return none
  if (flags & segmented_flag) != 0 {
    return :unacceptable_request(invoke_id, :segmentation_not_supported)
  }

  max_size = max_size_of(sizes & 0x0f) else return :unacceptable_request(invoke_id, :other)
  :request(Request { invoke_id, limits: Limits { max_size }, service, parameters: bytes[4..] })
}

pub fn unconfirmed_request(service: u8, parameters: [u8]) -> Apdu {
  require 2 + parameters.size <= frame.max_apdu_size

  concat([[unconfirmed_request_type, service], parameters])
}

pub fn simple_ack(request: Request) -> Apdu {
  [simple_ack_type, request.invoke_id, request.service]
}

pub fn complex_ack(request: Request, results: [u8]) -> Apdu {
  require complex_ack_header_size + results.size <= frame.max_apdu_size

  concat([[complex_ack_type, request.invoke_id, request.service], results])
}

pub fn error(request: Request, reason: ServiceError) -> Apdu {
  concat([[error_type, request.invoke_id, request.service], encode_error(reason)])
}

pub fn encode_error(reason: ServiceError) -> List<u8> {
  tags.application(:enumerated(reason.class)) + tags.application(:enumerated(reason.code))
}

pub fn reject(invoke_id: u8, reason: Reject) -> Apdu { [reject_type, invoke_id, reason.code] }

pub fn abort(invoke_id: u8, reason: Abort) -> Apdu {
  [abort_type | from_server_flag, invoke_id, reason.code]
}
