// The terms in which the server's claims are written. None of this is built. Services are named by
// their numbers in the standard, so that a slip in the server's own table would show.
part of server

// What the server reads in a datagram, and from whom.
spec fn message_in(sender: net.Peer, bytes: [u8]) -> (Caller, Message)? {
  :message(caller, contents) = frame.parse(sender, bytes) else return none
  (caller, try apdu.parse(contents))
}

spec fn Server.has_obeyed(self, before: Server, request: Request, now: MonotonicTime) -> Bool {
  is_write_property = request.service == 15
  if is_write_property {
    access.has_obeyed(@device, before.device, request.parameters, now)
  } else {
    @device.has_same_dampers(before.device)
  }
}

spec fn Server.has_subscribed(
  self,
  before: Server,
  client: Client,
  request: Request,
  now: MonotonicTime,
) -> Bool {
  is_subscribe_cov = request.service == 5
  if is_subscribe_cov {
    has_subscribed(@device, before.device, client, request.parameters, now)
  } else {
    @device.subscriptions.keeps_terms(before.device.subscriptions)
  }
}

// Whether a request means that this subscriber has to be told of this object at once. Either it has
// just subscribed, or a write has given it news. `self` is the state afterward.
spec fn Server.must_tell(
  self,
  before: Server,
  client: Client,
  request: Request,
  key: SubscriptionKey,
  now: MonotonicTime,
) -> Bool {
  if request.service == 5 {
    parse_subscribe(before.device, client, request.parameters) returns asked
      and asked.key == key
      and asked.wish is :subscribe(_, _)
      and before.device.admits(key)
      and now < MonotonicTime.distant_future()
  } else {
    request.service == 15
      and access.parse_write(before.device, request.parameters) returns write
      and before.device.accepts(write.reference, write.value)
      and write.reference.object == key.object
      and @device.reading(key.object, now) is some(reading)
      and before.device.subscriptions.find(key) is some(subscription)
      and subscription.is_due(reading, now)
  }
}

spec fn Datagram.carries(self, message: Outgoing) -> Bool {
  @peer == message.client.peer
    and frame.is_routed_to(@bytes, message.client.station)
    and frame.apdu_in(@bytes) == message.apdu
}

spec fn carry(datagrams: [Datagram], messages: [Outgoing]) -> Bool {
  datagrams.size == messages.size
    and every index, message in messages { datagrams[index].carries(message) }
}

spec fn sends(datagrams: [Datagram], message: Outgoing) -> Bool {
  any datagram in datagrams { datagram.carries(message) }
}

// Whether a message is a notification for a subscription that exists and hasn't expired.
spec fn Server.may_notify(self, message: Outgoing, now: MonotonicTime) -> Bool {
  any notification: Notification {
    @device.subscriptions.allows(notification, now) and message == notification.outgoing(@device.id)
  }
}

// Whether a message belongs to a segmented reply that's under way.
spec fn Server.may_resend(self, message: Outgoing) -> Bool {
  any _, pending in @replies.pending { pending.accounts_for(message) }
}

// Whether the subscriber is sent a notification with the flags that the object has now, or is in
// line for a confirmed one.
spec fn Server.has_told(self, key: SubscriptionKey, sent: [Outgoing], now: MonotonicTime) -> Bool {
  reading = @device.reading(key.object, now) else return false
  (any notification: Notification {
    notification.key == key
      and notification.update.flags == reading.flags
      and any message in sent { message == notification.outgoing(@device.id) }
  })
    or (@device.subscriptions.find(key) is some(subscription)
      and subscription.is_confirmed
      and @device.subscriptions.is_waiting(key))
}

spec fn Server.has_told_at_once(
  self,
  before: Server,
  client: Client,
  request: Request,
  sent: [Outgoing],
  now: MonotonicTime,
) -> Bool {
  every key: SubscriptionKey {
    if @must_tell(before, client, request, key, now) { @has_told(key, sent, now) }
  }
}

spec fn Server.is_due(self, key: SubscriptionKey, now: MonotonicTime) -> Bool {
  @device.reading(key.object, now) is some(reading)
    and @device.subscriptions.find(key) is some(subscription)
    and subscription.is_due(reading, now)
}

spec fn is_notification(contents: [u8]) -> Bool {
  contents.size >= 2 and (contents[0] < 0x10 or (contents[0] == 0x10 and contents[1] == 2))
}

spec fn Server.may_answer(self, client: Client, message: Outgoing, now: MonotonicTime) -> Bool {
  (message.client == client and not is_notification(message.apdu)) or @may_notify(message, now)
}

spec fn is_answer(sent: [Outgoing], client: Client, request: Request) -> Bool {
  sent.size >= 1
    and sent[0].client == client
    and every message in sent { message.apdu.size <= request.limits.max_size }
}

// The invoke id of the one segmented reply that a message may start, move on or end.
spec fn invoke_id_of(message: Message) -> u8? {
  match message {
    :request(request) => request.invoke_id
    :segment_ack(ack) => ack.invoke_id
    :unacceptable_request(invoke_id, _) | :request_aborted(invoke_id) => invoke_id
    :unconfirmed_request(_, _) | :answer(_) => none
  }
}

spec fn Server.keeps_other_replies(self, before: Server, client: Client, message: Message) -> Bool {
  invoke_id = invoke_id_of(message) else return identical(@replies, before.replies)
  @replies.is_same_except(before.replies, Transaction { client, invoke_id })
}
