// All of the server's state. It's given each datagram and the time, and returns the datagrams to
// send. It does no input or output itself.
part server_rules

import net
import ./access
import ./apdu { Message, Request }
import ./config { Config }
import ./cov { tells }
import ./device { Device }
import ./discovery
import ./frame { Apdu, Caller, Client, Outgoing }
import ./notification { Notification }
import ./refusals { Abort, Reject, ServiceError }
import ./replies { Replies, Transaction, is_read }
import ./standard { ConfirmedService, UnconfirmedService }
import ./subscribe { has_subscribed, parse_subscribe, subscribe_cov }
import ./subscription { SubscriptionKey }
import ./tags { ObjectId }

// How often `tick` should be called, unless the server is idle.
pub const tick_interval = 50ms

pub data Datagram { peer: net.Peer, bytes: List<u8> }

pub type Server { device: Device, replies: Replies }

pub fn Server.new(config: Config) -> Server {
  Server { device: Device(config), replies: Replies() }
}

// Whether there's nothing to send until a datagram arrives.
pub fn Server.is_idle(self) -> Bool {
  claim if result {
    @replies.pending.is_empty()
      and every key: SubscriptionKey { @device.subscriptions.find(key) is none }
  }

  @replies.is_idle() and @device.subscriptions.is_idle()
}

// Does the work that depends on the time.
pub fn Server.tick(edit self, now: MonotonicTime) -> List<Datagram> {
  claim terminates
  claim @device.has_same_dampers(old @device)

  // So main misses nothing by sleeping.
  claim if (old self).is_idle() { result.is_empty() }

  // Nothing goes out but to a live subscription, or for a reply that's under way.
  claim every datagram in result {
    any message: Outgoing {
      datagram.carries(message)
        and ((old self).may_notify(message, now) or (old self).may_resend(message))
    }
  }

  // Every update that's due goes out, or waits in line.
  claim any messages: List<Outgoing> {
    carry(result, messages) and every key: SubscriptionKey {
      if (old self).is_due(key, now) { @has_told(key, messages, now) }
    }
  }

  // A subscription lasts, on the same terms, until it expires. None begins.
  claim every key: SubscriptionKey {
    if (old @device).subscriptions.find(key) is some(before) and before.is_live(now) {
      @device.subscriptions.find(key) is some(after) and after.has_same_terms(before)
    } else {
      @device.subscriptions.find(key) is none
    }
  }

  // A segmented reply is left alone until its time, and then it's resent or aborted.
  claim any messages: List<Outgoing> {
    (every message in messages { sends(result, message) })
      and every transaction, before in (old @replies).pending {
        before.is_timed(@replies.pending.get(transaction), messages, now)
      }
  }

  @device.subscriptions.drop_expired(now)
  notifications = @device.notify_all(now)
  notices = encoded(notifications, @device.id)
  resent = @replies.tick(now)
  prove every message in notices { (old self).may_notify(message, now) }
  prove every message in resent { (old self).may_resend(message) }
  spec parts = resent
  datagrams = framed(notices + resent)
  prove every message in parts { sends(datagrams, message) }
  datagrams
}

pub fn Server.receive(
  edit self,
  sender: net.Peer,
  bytes: [u8],
  now: MonotonicTime,
) -> List<Datagram> {
  claim terminates

  // A broadcast changes nothing.
  claim if frame.is_for_others_too(bytes) { identical(self, old self) }

  // Only a write changes a damper, and a valid one always does.
  claim if message_in(sender, bytes) is some((_, :request(request))) {
    @has_obeyed(old self, request, now)
  } else {
    @device.has_same_dampers(old @device)
  }

  // A subscription begins, ends or changes its terms only as its own client asks. A new subscriber
  // is told the value at once, and so is one that's due to hear of a new command.
  claim if message_in(sender, bytes) is some((caller, :request(request))) {
    @has_subscribed(old self, caller.client, request, now) and any messages: List<Outgoing> {
      carry(result, messages) and @has_told_at_once(old self, caller.client, request, messages, now)
    }
  } else {
    @device.subscriptions.keeps_terms((old @device).subscriptions)
  }

  // A notification is for a live subscription, and anything else goes back to the sender.
  claim every datagram in result {
    (datagram.peer == sender and not is_notification(frame.apdu_in(datagram.bytes)))
      or any message: Outgoing { datagram.carries(message) and @may_notify(message, now) }
  }

  // A request is answered within its limit, unless it's a repeat that should be ignored.
  claim if message_in(sender, bytes) is some((caller, :request(request))) {
    if (old @replies).should_ignore(Transaction(caller, request.invoke_id), request) {
      result.is_empty() and identical(self, old self)
    } else {
      result.size >= 1 and result[0].peer == sender and every datagram in result {
        frame.apdu_in(datagram.bytes).size <= request.limits.max_size
      }
    }
  }

  claim if message_in(sender, bytes) is some((caller, :segment_ack(ack))) {
    any messages: List<Outgoing> {
      carry(result, messages)
        and @replies.has_heeded(old @replies, Transaction(caller, ack.invoke_id), ack, messages)
    }
  }

  // Once it has a request, the end of an earlier reply can't pass for the answer.
  claim if message_in(sender, bytes) is some((caller, :request(request))) {
    not @replies.could_mislead(Transaction(caller, request.invoke_id))
  }

  // A reply that's under way may end, but no other takes its place.
  claim @replies.swaps_none(old @replies)

  claim if message_in(sender, bytes) is some((caller, message)) {
    @keeps_other_replies(old self, caller.client, message)
  } else {
    identical(self, old self)
  }

  match frame.parse(sender, bytes) {
    :message(caller, message) => framed(@handle(caller, apdu.parse(message) else return [], now))
    :refused(reply) => [Datagram { peer: sender, bytes: reply }]
    :ignored => []
  }
}

fn encoded(notifications: [Notification], device: ObjectId) -> List<Outgoing> {
  claim result.size == notifications.size
  claim every index, notification in notifications {
    result[index] == notification.outgoing(device)
  }

  notifications.map(notification => notification.outgoing(device))
}

fn framed(messages: [Outgoing]) -> List<Datagram> {
  claim carry(result, messages)

  messages.map(message => {
    bytes = message.datagram(expects_reply: apdu.expects_reply(message.apdu))
    Datagram { peer: message.client.peer, bytes }
  })
}

fn Server.handle(
  edit self,
  caller: Caller,
  message: Message,
  now: MonotonicTime,
) -> List<Outgoing> {
  claim if message is :request(request) {
    @has_obeyed(old self, request, now)
  } else {
    @device.has_same_dampers(old @device)
  }

  claim if message is :request(request) {
    @has_subscribed(old self, caller.client, request, now)
      and @has_told_at_once(old self, caller.client, request, result, now)
  } else {
    @device.subscriptions.keeps_terms((old @device).subscriptions)
  }

  claim every sent in result { @may_answer(caller.client, sent, now) }
  claim if message is :unconfirmed_request(_, _) { identical(self, old self) }
  claim @keeps_other_replies(old self, caller.client, message)
  claim @replies.swaps_none(old @replies)
  claim if message is :request(request) {
    if (old @replies).should_ignore(Transaction(caller, request.invoke_id), request) {
      result.is_empty() and identical(self, old self)
    } else {
      is_answer(result, caller.client, request)
    }
  }

  claim if message is :request(request) {
    not @replies.could_mislead(Transaction(caller, request.invoke_id))
  }

  claim if message is :segment_ack(ack) {
    @replies.has_heeded(old @replies, Transaction(caller, ack.invoke_id), ack, result)
  }

  match message {
    :request(request) => {
      transaction = Transaction(caller, request.invoke_id)
      if @replies.should_ignore(transaction, request) { return [] }

      // Any other request with a reply's invoke id ends that reply, but can't start one in its
      // place.
      was_in_use = @replies.is_using(transaction)
      messages = @answer(caller, request, now)
      if was_in_use { @replies.forget(transaction) }
      messages
    }
    :unacceptable_request(invoke_id, reason) => {
      @replies.forget(Transaction(caller, invoke_id))
      [caller.reply(apdu.abort(invoke_id, reason))]
    }
    :unconfirmed_request(service, parameters) => {
      // There's no way to refuse an unconfirmed request.
      reply = @answer_unconfirmed(service, parameters) catch _ { return [] }
      [caller.reply(reply else return [])]
    }
    :segment_ack(ack) => @replies.acknowledge(Transaction(caller, ack.invoke_id), ack, now)
    :request_aborted(invoke_id) => {
      @replies.forget(Transaction(caller, invoke_id))
      []
    }
    :answer(invoke_id) => {
      @device.subscriptions.note_answer(caller.client, invoke_id)
      []
    }
  }
}

fn Server.answer_unconfirmed(self, choice: u8, parameters: [u8]) -> Apdu? {
  claim if succeeds and result is some(reply) { not is_notification(reply) }

  match try UnconfirmedService.all.first_where(service => service.choice == choice) {
    :who_has => discovery.who_has(@device, parameters)
    :who_is => discovery.who_is(@device, parameters)
  }
}

// Returns the reply, and then any notifications that the request has made due.
fn Server.answer(
  edit self,
  caller: Caller,
  request: Request,
  now: MonotonicTime,
) -> List<Outgoing> {
  claim is_answer(result, caller.client, request)
  claim @has_subscribed(old self, caller.client, request, now)
  claim @has_told_at_once(old self, caller.client, request, result, now)
  claim every sent in result { @may_answer(caller.client, sent, now) }
  claim @replies.is_same_except(old @replies, Transaction(caller, request.invoke_id))
  claim @replies.swaps_none(old @replies)
  claim @has_obeyed(old self, request, now)

  {
    match @execute(caller.client, request, now) {
      :results(results) => [caller.reply(@replies.send(caller, request, results, now))]
      :changed(object) => {
        notifications = @device.notify(object.instance, now)
        [caller.reply(apdu.simple_ack(request))] + encoded(notifications, @device.id)
      }
    }
  } catch e {
    refusal = match e {
      Reject(reason) => apdu.reject(request.invoke_id, reason)
      ServiceError(reason) => apdu.error(request, reason)
      Abort(reason) => apdu.abort(request.invoke_id, reason)
    }

    [caller.reply(refusal)]
  }
}

// A change is to an object's value, or to who subscribes to it.
type Outcome = results(List<u8>) | changed(ObjectId)

fn Server.execute(edit self, client: Client, request: Request, now: MonotonicTime) -> Outcome {
  claim @has_obeyed(old self, request, now)
  claim @has_subscribed(old self, client, request, now)
  claim every key: SubscriptionKey {
    if @must_tell(old self, client, request, key, now) {
      succeeds and result is :changed(changed) and changed == key.object and @is_due(key, now)
    }
  }

  claim identical(@replies, old @replies)
  claim if succeeds and result is :results(_) { is_read(request.service) }

  service = ConfirmedService.all.first_where(service => service.choice == request.service)
    else fail Reject.unrecognized_service
  parameters = request.parameters
  match service {
    :read_property => :results(access.read_property(@device, parameters, now))
    :read_property_multiple => :results(access.read_property_multiple(@device, parameters, now))
    :write_property => :changed(access.write_property(edit @device, parameters, now))
    :subscribe_cov => :changed(subscribe_cov(edit @device, client, parameters, now))
  }
}
