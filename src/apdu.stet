// The headers of the application layer's messages (ASHRAE 135, clause 20.1).
import ./frame { Apdu }
import ./refusals { Abort, Reject, ServiceError }
import ./tags

// The first half of the first byte says which kind of message it is.
const confirmed_request_type: u8 = 0x00
const unconfirmed_request_type: u8 = 0x10
const simple_ack_type: u8 = 0x20
const complex_ack_type: u8 = 0x30
const segment_ack_type: u8 = 0x40
const error_type: u8 = 0x50
const reject_type: u8 = 0x60
const abort_type: u8 = 0x70

const segmented_flag: u8 = 0x08
const more_follows_flag: u8 = 0x04
const accepts_segments_flag: u8 = 0x02
const from_server_flag: u8 = 0x01

pub const complex_ack_header_size = 3
pub const segment_header_size = 5

// How many times a message is sent again if it isn't acknowledged.
pub const max_retries = 3

const proposed_window_size: u8 = 16
const largest_size_code: u8 = 5

pub type MaxSize = Int where 50 <= it <= frame.max_apdu_size

// What a client says that it can receive.
pub data Limits { max_size: MaxSize, accepts_segments: Bool, max_segments: Int? }

pub data Request { invoke_id: u8, limits: Limits, service: u8, parameters: [u8] }

pub data SegmentAck { invoke_id: u8, sequence: u8, window_size: u8 }

pub type Message =
  | request(Request)
  | unacceptable_request(invoke_id: u8, reason: Abort)
  | unconfirmed_request(service: u8, parameters: [u8])
  | segment_ack(SegmentAck)
  | request_aborted(invoke_id: u8)
  | answer(invoke_id: u8)  // to a request from this device, whether it says yes or no

table max_size_of(code: u8) -> MaxSize? {
  0    => 50
  1    => 128
  2    => 206
  3    => 480
  4    => 1024
  5    => 1476
  else => none
}

table max_segments_of(code: u8) -> Int? {
  1    => 2
  2    => 4
  3    => 8
  4    => 16
  5    => 32
  6    => 64
  else => none  // unspecified, or more than 64
}

// Returns none for a message that's cut short, or of a kind that this device has no use for.
pub fn parse(bytes: [u8]) -> Message? {
  first = try bytes.first()
  is_from_client = (first & from_server_flag) == 0
  match first & 0xf0 {
    apdu.confirmed_request_type => parse_request(bytes)
    apdu.unconfirmed_request_type => :unconfirmed_request(try bytes.get(1), bytes[2..])
    apdu.segment_ack_type if is_from_client => {
      [_, invoke_id, sequence, window_size] = bytes else return none
      :segment_ack(SegmentAck { invoke_id, sequence, window_size })
    }
    apdu.abort_type if is_from_client => :request_aborted(try bytes.get(1))
    apdu.simple_ack_type | apdu.error_type | apdu.reject_type | apdu.abort_type =>
      :answer(try bytes.get(1))
    else => none
  }
}

fn parse_request(bytes: [u8]) -> Message? {
  [flags, sizes, invoke_id, service, ..] = bytes else return none
  if (flags & segmented_flag) != 0 {
    return :unacceptable_request(invoke_id, :segmentation_not_supported)
  }

  max_size = max_size_of(sizes & 0x0f) else return :unacceptable_request(invoke_id, :other)
  limits = Limits {
    max_size,
    accepts_segments: (flags & accepts_segments_flag) != 0,
    max_segments: max_segments_of((sizes >> 4) & 7),
  }

  :request(Request { invoke_id, limits, service, parameters: bytes[4..] })
}

pub fn confirmed_request(invoke_id: u8, service: u8, parameters: [u8]) -> Apdu {
  require 4 + parameters.size <= frame.max_apdu_size

  concat([[confirmed_request_type, largest_size_code, invoke_id, service], parameters])
}

pub fn unconfirmed_request(service: u8, parameters: [u8]) -> Apdu {
  require 2 + parameters.size <= frame.max_apdu_size

  concat([[unconfirmed_request_type, service], parameters])
}

pub fn simple_ack(request: Request) -> Apdu {
  [simple_ack_type, request.invoke_id, request.service]
}

pub fn complex_ack(request: Request, results: [u8]) -> Apdu {
  require complex_ack_header_size + results.size <= frame.max_apdu_size

  concat([[complex_ack_type, request.invoke_id, request.service], results])
}

pub fn segment(invoke_id: u8, service: u8, sequence: u8, more_follows: Bool, body: [u8]) -> Apdu {
  require segment_header_size + body.size <= frame.max_apdu_size

  first = complex_ack_type | segmented_flag | if more_follows { more_follows_flag } else { 0 }
  var bytes: List<u8> = [first, invoke_id, sequence, proposed_window_size, service]
  bytes.extend(body)
  bytes
}

pub fn error(request: Request, reason: ServiceError) -> Apdu {
  concat([[error_type, request.invoke_id, request.service], encode_error(reason)])
}

pub fn encode_error(reason: ServiceError) -> List<u8> {
  tags.application(:enumerated(reason.class)) + tags.application(:enumerated(reason.code))
}

pub fn reject(invoke_id: u8, reason: Reject) -> Apdu { [reject_type, invoke_id, reason.code] }

pub fn abort(invoke_id: u8, reason: Abort) -> Apdu {
  [abort_type | from_server_flag, invoke_id, reason.code]
}

// Whether the receiver has to answer this message, which a router to an MS/TP network needs to
// know.
pub fn expects_reply(message: [u8]) -> Bool {
  first = message.first() else return false
  (first & 0xf0) == confirmed_request_type or (first & 0xf8) == (complex_ack_type | segmented_flag)
}
