// A socket with a small receive buffer, and the clients at its other end. A scenario's network has
// no such limit, so it can't show answers being dropped.
import net
import tasks
import /test/wire { hex, is_confirmed_notification, notice_in, unicast }

// Linux's default buffer holds this many small datagrams. The server asks for a larger one, but
// mustn't depend on getting it.
const buffer_size = 256

data Arrival { port: u16, bytes: List<u8> }

// Each client is a port. One of the `silent` never answers, and any other answers at once.
pub type Crowd {
  silent: Set<u16> = Set(),
  requests: Deque<Arrival> = Deque(),
  buffer: Deque<Arrival> = Deque(),
  dropped: Int = 0,
  told: Map<(u16, Int), List<F32>> = Map(),
}

pub fn Crowd.new() -> Crowd { Crowd {} }

pub fn Crowd.silence(edit self, port: u16) { @silent.add(port) }

// Requests are sent one after another, each when the buffer is empty.
pub fn Crowd.request(edit self, port: u16, apdu: Str) {
  @requests.push_back(Arrival { port, bytes: unicast(hex(apdu)) })
}

pub fn Crowd.drop_count(self) -> Int { @dropped }

// The values that a client has been sent for one damper, retries and all.
pub fn Crowd.values(self, port: u16, instance: Int) -> List<F32> {
  @told.get((port, instance)) else []
}

fn peer_at(port: u16) -> net.Peer { net.fake_sender([10, 0, 0, 1], port) }

pub Crowd is Udp {
  forward listen, connect, connect_public, write, write_all, send, send_public, reply_all, close

  fn receive(edit self, _socket: net.Socket, edit into: List<u8>, _max_bytes: Int) -> Udp.receive {
    arrival = @buffer.pop_front() else @requests.pop_front() else {
      _ = tasks.sleep(forever)
      return :timed_out
    }

    into.extend(arrival.bytes)
    :ok(arrival.bytes.size, peer_at(arrival.port))
  }

  fn receive_now(
    edit self,
    _socket: net.Socket,
    edit into: List<u8>,
    _max_bytes: Int,
  ) -> Udp.receive_now {
    arrival = @buffer.pop_front() else return :empty
    into.extend(arrival.bytes)
    :ok(arrival.bytes.size, peer_at(arrival.port))
  }

  fn reply(edit self, _socket: net.Socket, to: net.Peer, bytes: [u8]) -> Udp.reply {
    port = to.endpoint()?.port else panic("it has an IP address")
    message = bytes[6..]
    if not is_confirmed_notification(message) or @silent.has(port) { return :sent }

    notice = notice_in(message)
    @told.get_or_insert((port, notice.instance), []).push(notice.value)
    if @buffer.size < buffer_size {
      @buffer.push_back(Arrival { port, bytes: unicast([0x20, message[2], 0x01]) })
    } else {
      @dropped += 1
    }

    :sent
  }
}
