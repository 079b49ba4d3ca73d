// Sends results to a client, in one message if they fit and otherwise in segments, and keeps the
// transfers that are under way.
import ./apdu { Limits, Request }
import ./frame { Apdu, Caller, Client, Outgoing }
import ./refusals { Abort }
import ./transfer { Step, Transfer }

pub const max_transfers = 256
pub const max_transfers_per_client = 64
pub const max_results_size = 1 << 20

// Names one request and its reply.
pub data Transaction { client: Client, invoke_id: u8 }

pub fn Transaction.new(caller: Caller, invoke_id: u8) -> Transaction {
  claim identical(result.client, caller.client) and result.invoke_id == invoke_id

  Transaction { client: caller.client, invoke_id }
}

// The request is kept so that a repeat of it can be recognized.
pub type Pending {
  pub readonly caller: Caller,
  pub readonly limits: Limits,
  service: u8,
  parameters: List<u8>,
  pub readonly transfer: Transfer,
}
  // Every later segment is held to the size in the request too.
  claim @transfer.max_size == @limits.max_size

  // The client said that it takes segments, and this many.
  claim @limits.accepts_segments
  claim if @limits.max_segments is some(most) { @transfer.count() <= most }

  // So ignoring a repeat never ignores a command or a subscription.
  claim is_read(@service)

pub spec fn is_read(service: u8) -> Bool { service == 12 or service == 14 }

pub type Replies { pub readonly pending: Map<Transaction, Pending> = Map() }
  claim every transaction, each in @pending {
    transaction.client == each.caller.client and transaction.invoke_id == each.transfer.invoke_id
  }

  // Whatever clients ask for, the server keeps at most 256 replies of a megabyte.
  claim @pending.size <= 256 and every _, each in @pending { each.transfer.results.size <= 1 << 20 }

// Whether a message is one of this reply's own segments or its abort, and within the client's
// limit.
pub spec fn Pending.accounts_for(self, message: Outgoing) -> Bool {
  message.client == @caller.client
    and message.apdu.size <= @limits.max_size
    and (@is_aborted_by(message) or @transfer.has_segment(message.apdu))
}

pub spec fn Pending.is_aborted_by(self, message: Outgoing) -> Bool {
  message.client == @caller.client
    and message.apdu.size == 3
    and message.apdu[0] == 0x71
    and message.apdu[1] == @transfer.invoke_id
}

// Whether a message is the first segment that the client hasn't acknowledged.
pub spec fn Pending.is_resumed_by(self, message: Outgoing) -> Bool {
  message.client == @caller.client and @transfer.is_segment(@transfer.acknowledged, message.apdu)
}

pub spec fn Pending.is_same_reply(self, other: Pending) -> Bool {
  @caller == other.caller
    and @limits == other.limits
    and @service == other.service
    and @parameters == other.parameters
    and @transfer.has_same_reply(other.transfer)
}

pub spec fn Replies.is_same_except(self, other: Replies, transaction: Transaction) -> Bool {
  every key: Transaction {
    key == transaction or identical(@pending.get(key), other.pending.get(key))
  }
}

// A client joins segments by their invoke id alone, so it couldn't tell if a reply were swapped.
pub spec fn Replies.swaps_none(self, earlier: Replies) -> Bool {
  every transaction, before in earlier.pending {
    if @pending.get(transaction) is some(after) { after.is_same_reply(before) }
  }
}

// Whether the rest of a reply has a segment that a client who has just asked would take for the
// first, though it isn't.
pub spec fn Replies.could_mislead(self, transaction: Transaction) -> Bool {
  Pending { transfer, .. } = @pending.get(transaction) else return false
  transfer.acknowledged > 0
    and any index in transfer.acknowledged..transfer.count() { transfer.segment(index)[2] == 0 }
}

pub fn Replies.new() -> Replies { Replies {} }

pub fn Replies.is_idle(self) -> Bool { @pending.is_empty() }

// Returns the whole reply, or else its first segment.
pub fn Replies.send(
  edit self,
  caller: Caller,
  request: Request,
  take results: List<u8>,
  now: MonotonicTime,
) -> Apdu fails Abort {
  proved require is_read(request.service)

  spec asked = Transaction { client: caller.client, invoke_id: request.invoke_id }
  claim if succeeds { result.size <= request.limits.max_size and result[0] >= 0x30 }
  claim @is_same_except(old self, asked)
  claim @swaps_none(old self)
  claim if fails { identical(self, old self) }

  claim if 3 + (old results).size <= request.limits.max_size {
    succeeds and result[3..] == old results and identical(self, old self)
  } else if succeeds {
    @pending.get(asked) is some(kept)
      and kept.limits == request.limits
      and kept.transfer.results == old results
      and kept.transfer.is_segment(0, result)
      and @should_ignore(asked, request)
  }

  // A reply that the client can take is refused only when it's over a megabyte, there are many
  // under way, or one of them has its invoke id.
  claim if fails
      and request.limits.accepts_segments
      and (old results).size <= 1 << 20
      and (old @pending).size < 64
      and not (old self).is_using(asked) {
    request.limits.max_segments is some(most)
      and (old results).size > most * (request.limits.max_size - 5)
  }

  if apdu.complex_ack_header_size + results.size <= request.limits.max_size {
    return apdu.complex_ack(request, results)
  }

  transaction = Transaction(caller, request.invoke_id)
  transfer = Transfer(request, results, now)
  if transfer.results.size > max_results_size { fail :buffer_overflow }
  if @is_using(transaction) { fail :invalid_apdu_in_this_state }
  if not @has_room_for(caller.client) { fail :out_of_resources }

  first = transfer.segment(0)
  @pending[transaction] = Pending {
    caller,
    limits: request.limits,
    service: request.service,
    parameters: request.parameters,
    transfer,
  }

  first
}

fn Replies.has_room_for(self, client: Client) -> Bool {
  @pending.size < max_transfers
    and @pending.count((transaction, _) => transaction.client == client) < max_transfers_per_client
}

pub fn Replies.is_using(self, transaction: Transaction) -> Bool { @pending.has(transaction) }

// Whether a request is a repeat that should be ignored, so that its reply goes on. Answering it
// afresh could leave the client with the start of one reply and the end of another.
pub fn Replies.should_ignore(self, transaction: Transaction, request: Request) -> Bool {
  claim if result { not @could_mislead(transaction) }

  pending = @pending.get(transaction) else return false

  // The client may have started afresh, and would take a segment whose number has wrapped to 0 for
  // the first. So once such a reply is past its start, it mustn't go on.
  could_pass_for_new = pending.transfer.count() > 256 and pending.transfer.acknowledged > 0
  not could_pass_for_new and pending.is_reply_to(request)
}

fn Pending.is_reply_to(self, request: Request) -> Bool {
  @limits == request.limits and @service == request.service and @parameters == request.parameters
}

// Drops the transfer, if there is one.
pub fn Replies.forget(edit self, transaction: Transaction) {
  claim not @pending.has(transaction)
  claim @is_same_except(old self, transaction)

  @pending.swap_remove(transaction)
}

// An acknowledgment of a segment in flight moves the same reply on, completes it or has it aborted.
pub spec fn Replies.has_heeded(
  self,
  earlier: Replies,
  transaction: Transaction,
  ack: apdu.SegmentAck,
  sent: [Outgoing],
) -> Bool {
  if earlier.pending.get(transaction) is some(before) and before.transfer.awaits(ack.sequence) {
    (every message in sent { before.accounts_for(message) })
      and if @pending.get(transaction) is some(after) {
        after.is_same_reply(before)
          and after.transfer.acknowledged > before.transfer.acknowledged
          and sent.size >= 1
          and after.is_resumed_by(sent[0])
      } else {
        ack.sequence == (before.transfer.count() - 1) % 256
          or (not (1 <= ack.window_size <= 127)
            and sent.size == 1
            and before.is_aborted_by(sent[0]))
      }
  } else {
    sent.is_empty() and identical(@pending.get(transaction), earlier.pending.get(transaction))
  }
}

pub fn Replies.acknowledge(
  edit self,
  transaction: Transaction,
  ack: apdu.SegmentAck,
  now: MonotonicTime,
) -> List<Outgoing> {
  claim @is_same_except(old self, transaction)
  claim @has_heeded(old self, transaction, ack, result)

  edit pending = @pending.get(transaction) else return []
  step = pending.acknowledge(ack, now)
  messages = pending.messages_for(step)
  if is_final(step) { @forget(transaction) }
  messages
}

// What the timer has to do to a reply, which is then `after`. None is dropped without an abort.
pub spec fn Pending.is_timed(self, after: Pending?, sent: [Outgoing], now: MonotonicTime) -> Bool {
  if now < @transfer.resend_at { return after is some(kept) and identical(kept, self) }
  if @transfer.retries_left == 0 {
    return after is none and any message in sent { @is_aborted_by(message) }
  }

  after is some(kept)
    and kept.is_same_reply(self)
    and kept.transfer.retries_left < @transfer.retries_left
    and any message in sent { @is_resumed_by(message) }
}

// Resends or abandons each transfer that has waited too long for an acknowledgment.
pub fn Replies.tick(edit self, now: MonotonicTime) -> List<Outgoing> {
  claim every message in result {
    any _, before in old @pending { before.accounts_for(message) }
  }

  claim every transaction, _ in @pending { (old @pending).has(transaction) }
  claim every transaction, before in old @pending {
    before.is_timed(@pending.get(transaction), result, now)
  }

  var messages = List<Outgoing>(), ended = Set<Transaction>()
  for transaction, edit pending in @pending {
    invariant every key, before in old @pending {
      if _rest.has(key) {
        not ended.has(key)
      } else {
        before.is_timed(if ended.has(key) { none } else { @pending.get(key) }, messages, now)
      }
    }

    step = pending.check_timer(now)
    messages.append(pending.messages_for(step))
    if is_final(step) { ended.add(transaction) }
  }

  @pending.retain((transaction, _) => not ended.has(transaction))
  messages
}

fn is_final(step: Step) -> Bool { step is :finish | :abandon(_) }

fn Pending.acknowledge(edit self, ack: apdu.SegmentAck, now: MonotonicTime) -> Step {
  @transfer.acknowledge(ack.sequence, ack.window_size, now)
}

fn Pending.check_timer(edit self, now: MonotonicTime) -> Step { @transfer.check_timer(now) }

fn Pending.messages_for(self, step: Step) -> List<Outgoing> {
  claim every message in result { @accounts_for(message) }
  claim match step {
    :wait | :finish => result.is_empty()
    :send_window => result.size >= 1 and @is_resumed_by(result[0])
    :abandon(_) => result.size == 1 and @is_aborted_by(result[0])
  }

  match step {
    :wait | :finish => []
    :send_window => @transfer.window().map(segment => @caller.reply(segment))
    :abandon(reason) => [@caller.reply(apdu.abort(@transfer.invoke_id, reason))]
  }
}
