// The terms in which the server's claims are written. None of this is built. Services are named by
// their numbers in the standard, so that a slip in the server's own table would show.
part of server

// What the server reads in a datagram, and from whom.
spec fn message_in(sender: net.Peer, bytes: [u8]) -> (Caller, Message)? {
  :message(caller, contents) = frame.parse(sender, bytes) else return none
  (caller, try apdu.parse(contents))
}

spec fn Server.has_obeyed(self, before: Server, request: Request, now: MonotonicTime) -> Bool {
  is_write_property = request.service == 15
  if is_write_property {
    access.has_obeyed(@device, before.device, request.parameters, now)
  } else {
    @device.has_same_dampers(before.device)
  }
}

spec fn Datagram.carries(self, message: Outgoing) -> Bool {
  @peer == message.client.peer and frame.apdu_in(@bytes) == message.apdu
}

spec fn sends(datagrams: [Datagram], message: Outgoing) -> Bool {
  any datagram in datagrams { datagram.carries(message) }
}

// Whether a message is a notification for a subscription that exists and hasn't expired.
spec fn Server.may_notify(self, message: Outgoing, now: MonotonicTime) -> Bool {
  any notification: Notification {
    @device.subscriptions.allows(notification, now) and message == notification.outgoing(@device.id)
  }
}

// Whether a message belongs to a segmented reply that's under way.
spec fn Server.may_resend(self, message: Outgoing) -> Bool {
  any _, pending in @replies.pending { pending.accounts_for(message) }
}

// Whether the subscriber is sent a notification of that object, or is in line for a confirmed one.
spec fn Server.has_told(self, object: ObjectId, subscriber: Subscriber, sent: [Datagram]) -> Bool {
  (any notification: Notification {
    notification.object == object
      and notification.subscriber == subscriber
      and sends(sent, notification.outgoing(@device.id))
  })
    or (@device.subscriptions.find(object, subscriber) is some(subscription)
      and subscription.is_confirmed
      and @device.subscriptions.is_waiting(object, subscriber))
}

spec fn Server.is_due(self, object: ObjectId, subscriber: Subscriber, now: MonotonicTime) -> Bool {
  @device.reading(object, now) is some(reading)
    and @device.subscriptions.find(object, subscriber) is some(subscription)
    and subscription.is_due(reading, now)
}
