import ./apdu { Limits }
import /test/wire { hex }

// At the smallest size, a segment has room for 45 bytes.
fn start(size: Int, max_segments: Int? = none, accepts_segments: Bool = true) -> Transfer {
  limits = Limits { max_size: 50, accepts_segments, max_segments }
  request = Request { invoke_id: 7, limits, service: 12, parameters: [] }
  Transfer(request, List.filled_by(size, index => u8(index % 251)), Clock.monotonic())
}

fn Transfer.numbers(self) -> List<u8> { @window().map(bytes => bytes[2]) }

test "the first segment goes alone, and then the client chooses the window" {
  now = Clock.monotonic()
  var transfer = start(45 * 5 + 1)
  expect transfer.window() == [hex("3c 07 00 10 0c") + transfer.results[..45]]
  expect transfer.acknowledge(0, 4, now) == :send_window and transfer.numbers() == [1, 2, 3, 4]
  expect transfer.acknowledge(4, 4, now) == :send_window
  expect transfer.window() == [hex("38 07 05 10 0c e1")]
  expect transfer.acknowledge(5, 4, now) == :finish
}

test "the client's limits decide whether a transfer starts" {
  expect start(90, max_segments: 2).count() == 2
  expect start(91, max_segments: 2) fails Abort.buffer_overflow
  expect start(90, accepts_segments: false) fails Abort.segmentation_not_supported
}

test "after a gap, it goes on from the last segment that the client has" {
  now = Clock.monotonic()
  var transfer = start(450)
  _ = transfer.acknowledge(0, 4, now)
  expect transfer.acknowledge(2, 1, now) == :send_window and transfer.numbers() == [3]

  // Segment 4 was sent before the window shrank.
  expect transfer.acknowledge(4, 2, now) == :send_window and transfer.numbers() == [5, 6]
}

test "an acknowledgment that's repeated, or is for a segment that wasn't sent, is ignored" {
  now = Clock.monotonic()
  var transfer = start(450)
  _ = transfer.acknowledge(0, 4, now)
  expect transfer.acknowledge(each(0, 5, 9, 255), 4, now + 1s) == :wait
  expect transfer.check_timer(now + 2s) == :send_window and transfer.numbers() == [1, 2, 3, 4]
}

test "a window that the standard doesn't allow ends the transfer" {
  var transfer = start(450)
  expect transfer.acknowledge(0, each(0, 128), Clock.monotonic())
    == :abandon(:window_size_out_of_range)
}

test "each window is retried three times" {
  now = Clock.monotonic()
  var transfer = start(450)
  expect transfer.check_timer(now + 1999ms) == :wait
  for time in [2s, 4s, 6s] { expect transfer.check_timer(now + time) == :send_window }

  _ = transfer.acknowledge(0, 4, now + 7s)
  for time in [9s, 11s, 13s] { expect transfer.check_timer(now + time) == :send_window }

  expect transfer.check_timer(now + 15s) == :abandon(:tsm_timeout)
}
