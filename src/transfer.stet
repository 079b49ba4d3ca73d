// One reply that goes out in acknowledged segments (ASHRAE 135, clause 5.4.5). It keeps the whole
// reply from the start, so a segment that's sent again is always the same.
import ./apdu { MaxSize, Request, segment_header_size }
import ./frame { Apdu }
import ./refusals { Abort }

pub const segment_timeout = 2s

// How many segments may be sent before one is acknowledged. The client chooses.
type WindowSize = Int where 1 <= it <= 127

type Retries = Int where 0 <= it <= apdu.max_retries

// `acknowledged` and `sent` count segments from the first. On the wire, their numbers wrap at 256.
pub type Transfer {
  pub readonly invoke_id: u8,
  service: u8,
  pub readonly results: List<u8>,
  pub readonly max_size: MaxSize,
  pub readonly acknowledged: Size,
  sent: Size,
  window_size: WindowSize,
  pub readonly retries_left: Retries,
  pub readonly resend_at: MonotonicTime,
}
  claim @acknowledged < @sent <= segment_count(@results.size, @max_size)

  // So a sequence number never stands for two segments that are both unacknowledged.
  claim @sent - @acknowledged < 128

  // The window counts as sent, so the client can acknowledge any segment of it.
  claim min(@acknowledged + @window_size, segment_count(@results.size, @max_size)) <= @sent

fn segment_count(results_size: Size, max_size: MaxSize) -> Size {
  results_size.ceil_div(max_size - segment_header_size)
}

pub fn Transfer.count(self) -> Size { segment_count(@results.size, @max_size) }

// The window has just gone out for the first time, and has two seconds and three retries.
spec fn Transfer.is_fresh(self, now: MonotonicTime) -> Bool {
  @resend_at == now + 2s and @retries_left == 3
}

pub spec fn Transfer.has_same_reply(self, other: Transfer) -> Bool {
  @invoke_id == other.invoke_id
    and @service == other.service
    and @results == other.results
    and @max_size == other.max_size
}

// The caller sends `segment(0)`, which is the whole of the first window.
pub fn Transfer.new(request: Request, take results: List<u8>, now: MonotonicTime) -> Transfer
    fails Abort {
  require not results.is_empty()

  claim if succeeds {
    result.results == old results and result.max_size == request.limits.max_size
  }

  claim if succeeds {
    result.invoke_id == request.invoke_id and result.service == request.service
  }

  claim if succeeds {
    result.acknowledged == 0 and result.sent == 1 and result.is_fresh(now)
  }

  claim if succeeds { request.limits.accepts_segments }
  claim if succeeds and request.limits.max_segments is some(most) { result.count() <= most }

  // It's refused only if the client couldn't take it.
  claim if fails and request.limits.accepts_segments {
    request.limits.max_segments is some(most)
      and (old results).size > most * (request.limits.max_size - segment_header_size)
  }

  limits = request.limits
  if not limits.accepts_segments { fail :segmentation_not_supported }
  if limits.max_segments is some(most) and segment_count(results.size, limits.max_size) > most {
    fail :buffer_overflow
  }

  Transfer {
    invoke_id: request.invoke_id,
    service: request.service,
    results,
    max_size: limits.max_size,
    acknowledged: 0,
    sent: 1,
    window_size: 1,
    retries_left: apdu.max_retries,
    resend_at: now + segment_timeout,
  }
}

pub fn Transfer.segment(self, index: Size) -> Apdu {
  proved require index < @count()

  claim segment_header_size < result.size <= @max_size
  claim result[1] == @invoke_id and result[2] == index % 256 and result[4] == @service

  // Only the last says it's last.
  claim result[0] == if index == @count() - 1 { 0x38 } else { 0x3c }

  room = @max_size - segment_header_size
  start = index * room
  end = min(start + room, @results.size)
  apdu.segment(@invoke_id, @service, u8(index % 256), end < @results.size, @results[start..end])
}

pub spec fn Transfer.is_segment(self, index: Int, bytes: [u8]) -> Bool {
  0 <= index < @count() and bytes == @segment(index)
}

pub spec fn Transfer.has_segment(self, bytes: [u8]) -> Bool {
  any index in 0..@count() { @is_segment(index, bytes) }
}

// The first `count` segments without their headers, which is what a client joins.
spec fn Transfer.joined(self, count: Int) -> [u8] {
  if count <= 0 or count > @count() { return [] }
  @joined(count - 1) + @segment(count - 1)[segment_header_size..]
}

pub proof fn segments_make_the_whole_reply(transfer: Transfer) {
  claim transfer.joined(transfer.count()) == transfer.results

  first_segments_make_a_prefix(transfer, transfer.count())
}

proof fn first_segments_make_a_prefix(transfer: Transfer, count: Size) {
  require count <= transfer.count()

  claim transfer.joined(count)
    == transfer.results[
      ..min(count * (transfer.max_size - segment_header_size), transfer.results.size)
    ]

  if count > 0 { first_segments_make_a_prefix(transfer, count - 1) }
}

// Returns the segments to send now, starting from the first that hasn't been acknowledged.
pub fn Transfer.window(self) -> List<Apdu> {
  claim result.size >= 1 and result.size == min(@window_size, @count() - @acknowledged)
  claim every offset, bytes in result { bytes == @segment(@acknowledged + offset) }
  claim every bytes in result { bytes.size <= @max_size }

  size = min(@window_size, @count() - @acknowledged)
  List.filled_by(size, offset => @segment(@acknowledged + offset))
}

// Whether this number names a segment that has been sent and isn't acknowledged yet.
pub spec fn Transfer.awaits(self, sequence: u8) -> Bool {
  any index in @acknowledged..@sent { sequence == number_of(index) }
}

spec fn number_of(index: Int) -> Int {
  opaque
  index % 256
}

// What the caller has to do next.
pub type Step = wait | send_window | finish | abandon(Abort)

// An acknowledgment covers every segment up to the one that it names. A negative one does too.
pub fn Transfer.acknowledge(edit self, sequence: u8, window_size: u8, now: MonotonicTime) -> Step {
  claim @has_same_reply(old self)

  // One that names a segment in flight always takes effect, whichever segment that is.
  claim every index in (old @acknowledged)..(old @sent) {
    if sequence == index % 256 {
      if index == @count() - 1 {
        result is :finish
      } else if 1 <= window_size <= 127 {
        result is :send_window
          and @acknowledged == index + 1
          and @window_size == window_size
          and @sent == max(old @sent, min(index + 1 + window_size, @count()))
          and @is_fresh(now)
      } else {
        result is :abandon(:window_size_out_of_range)
      }
    }
  }

  // Only the others are ignored.
  claim (result is :wait) != (old self).awaits(sequence)

  // It's finished only when the client has named the last segment, after that was sent.
  claim if result is :finish { old @sent == @count() and sequence == (@count() - 1) % 256 }

  // No segment is skipped unless the client has it.
  claim if result is :send_window {
    old @acknowledged < @acknowledged <= old @sent and sequence == (@acknowledged - 1) % 256
  } else {
    identical(self, old self)
  }

  // The number of the latest segment that the client has, if this is news.
  index = @acknowledged + (Int(sequence) - @acknowledged).floor_mod(256)
  prove sequence == number_of(index)

  // A repeat doesn't restart the timer, or a client could keep a transfer forever.
  if index >= @sent { return :wait }
  if index + 1 == @count() { return :finish }

  size = WindowSize.of(window_size) else return :abandon(:window_size_out_of_range)
  @sent = max(@sent, min(index + 1 + size, @count()))
  @acknowledged = index + 1
  @window_size = size
  @retries_left = apdu.max_retries
  @resend_at = now + segment_timeout
  :send_window
}

pub fn Transfer.check_timer(edit self, now: MonotonicTime) -> Step {
  claim @has_same_reply(old self)
  claim @acknowledged == old @acknowledged and @sent == old @sent
  claim @window_size == old @window_size

  // Nothing happens before its time. Then each timeout uses up one retry, and only when there's
  // none left is the transfer abandoned.
  claim if now < old @resend_at {
    result is :wait and identical(self, old self)
  } else if old @retries_left > 0 {
    result is :send_window and @retries_left == old @retries_left - 1 and @resend_at == now + 2s
  } else {
    result is :abandon(:tsm_timeout)
  }

  if now < @resend_at { return :wait }
  if @retries_left == 0 { return :abandon(:tsm_timeout) }
  @retries_left -= 1
  @resend_at = now + segment_timeout
  :send_window
}

// The next two run a whole transfer, so that their claims cover it from end to end.

// A client that acknowledges the last segment of each window gets to the end of any reply.
pub fn answering_client_finishes(take transfer: Transfer, window_size: WindowSize) -> Bool {
  claim terminates
  claim result

  var state = transfer
  loop {
    decreases state.count() - state.acknowledged

    window = state.window()
    match state.acknowledge(window[window.size - 1][2], u8(window_size), state.resend_at - 1us) {
      :finish => return true
      :send_window => {}
      :wait | :abandon(_) => return false
    }
  }
}

// However often the timer is checked, a silent client has eight seconds before it's given up on.
pub fn silent_client_has_its_time(
  take transfer: Transfer,
  sent_at: MonotonicTime,
  checks: [MonotonicTime],
) -> Bool {
  proved require transfer.is_fresh(sent_at)

  claim result

  var state = transfer
  for now in checks {
    invariant state.resend_at >= sent_at + 2s * (4 - state.retries_left)

    if state.check_timer(now) is :abandon(_) { return now >= sent_at + 8s }
  }

  true
}
