// Sends results to a client, in one message if they fit and otherwise in segments, and keeps the
// transfers that are under way.
import ./apdu { Limits, Request }
import ./frame { Apdu, Caller, Client, Outgoing }
import ./refusals { Abort }
import ./transfer { Step, Transfer }

pub const max_transfers = 256
pub const max_transfers_per_client = 64

data Transaction { client: Client, invoke_id: u8 }

// The request is kept so that a repeat of it can be recognized.
type Pending {
  caller: Caller,
  limits: Limits,
  service: u8,
  parameters: List<u8>,
  transfer: Transfer,
}
  // Every later segment is held to the size in the request too.
  claim @transfer.max_size == @limits.max_size

pub type Replies { pending: Map<Transaction, Pending> = Map() }

pub fn Replies.new() -> Replies { Replies {} }

pub fn Replies.is_idle(self) -> Bool { @pending.is_empty() }

// Returns the whole reply, or else its first segment.
pub fn Replies.send(
  edit self,
  caller: Caller,
  request: Request,
  take results: List<u8>,
  now: MonotonicTime,
) -> Apdu fails Abort {
  claim if succeeds { result.size <= request.limits.max_size }

  if apdu.complex_ack_header_size + results.size <= request.limits.max_size {
    return apdu.complex_ack(request, results)
  }

  transfer = Transfer(request, results, now)
  if not @has_room_for(caller.client) { fail :out_of_resources }

  first = transfer.segment(0)
  @pending[Transaction { client: caller.client, invoke_id: request.invoke_id }] = Pending {
    caller,
    limits: request.limits,
    service: request.service,
    parameters: request.parameters,
    transfer,
  }

  first
}

fn Replies.has_room_for(self, client: Client) -> Bool {
  @pending.size < max_transfers
    and @pending.count((transaction, _) => transaction.client == client) < max_transfers_per_client
}

// Whether segments are already going out for this very request. Answering it afresh could leave
// the client with the start of one reply and the end of another.
pub fn Replies.is_answering(self, client: Client, request: Request) -> Bool {
  pending = @pending.get(Transaction { client, invoke_id: request.invoke_id }) else return false
  pending.limits == request.limits
    and pending.service == request.service
    and pending.parameters == request.parameters
}

// Drops the transfer, if there is one.
pub fn Replies.forget(edit self, client: Client, invoke_id: u8) {
  @pending.swap_remove(Transaction { client, invoke_id })
}

pub fn Replies.acknowledge(
  edit self,
  client: Client,
  ack: apdu.SegmentAck,
  now: MonotonicTime,
) -> List<Outgoing> {
  edit pending = @pending.get(Transaction { client, invoke_id: ack.invoke_id }) else return []
  step = pending.acknowledge(ack, now)
  messages = pending.messages_for(step, ack.invoke_id)
  if is_final(step) { @forget(client, ack.invoke_id) }
  messages
}

// Resends or abandons each transfer that has waited too long for an acknowledgment.
pub fn Replies.tick(edit self, now: MonotonicTime) -> List<Outgoing> {
  var messages = List<Outgoing>(), ended = List<Transaction>()
  for transaction, edit pending in @pending {
    step = pending.check_timer(now)
    messages.append(pending.messages_for(step, transaction.invoke_id))
    if is_final(step) { ended.push(transaction) }
  }

  for transaction in ended { @pending.swap_remove(transaction) }

  messages
}

fn is_final(step: Step) -> Bool { step is :finish | :abandon(_) }

fn Pending.acknowledge(edit self, ack: apdu.SegmentAck, now: MonotonicTime) -> Step {
  @transfer.acknowledge(ack.sequence, ack.window_size, now)
}

fn Pending.check_timer(edit self, now: MonotonicTime) -> Step { @transfer.check_timer(now) }

fn Pending.messages_for(self, step: Step, invoke_id: u8) -> List<Outgoing> {
  claim every message in result {
    message.client == @caller.client and message.apdu.size <= @limits.max_size
  }

  match step {
    :wait | :finish => []
    :send_window => @transfer.window().map(segment => @caller.reply(segment))
    :abandon(reason) => [@caller.reply(apdu.abort(invoke_id, reason))]
  }
}
