// Every change-of-value subscription, and the notifications that they call for.
part cov_rules

import ./frame { Client }
import ./invoke_ids { InvokeIds, Purpose, Waiter }
import ./notification { Notification, Subscriber }
import ./refusals { ServiceError }
import ./standard { Property, StatusFlags }
import ./subscription { Reading, Subscription, Terms, Update, answer_limit }
import ./tags { ObjectId }

pub const max_subscriptions = 20_000

pub type Subscriptions {
  by_object: Map<ObjectId, Map<Subscriber, Subscription>> = Map(),
  invoke_ids: InvokeIds,
}

pub fn Subscriptions.new() -> Subscriptions { Subscriptions { invoke_ids: InvokeIds() } }

pub fn Subscriptions.is_idle(self) -> Bool {
  claim if result {
    every object: ObjectId {
      every subscriber: Subscriber { @find(object, subscriber) is none }
    }
  }

  @by_object.is_empty() and @invoke_ids.is_idle()
}

// Adds a subscription, or renews one.
pub fn Subscriptions.put(
  edit self,
  object: ObjectId,
  subscriber: Subscriber,
  subscription: Subscription,
) fails ServiceError {
  claim if succeeds { @find(object, subscriber) == subscription }
  claim @is_same_except(old self, object, subscriber)

  // Only a new one is refused, and only when there are 20,000.
  claim fails == ((old self).find(object, subscriber) is none and (old self).count() >= 20_000)
  claim if fails { identical(self, old self) }

  is_renewal = @by_object.get(object) is some(subscriptions) and subscriptions.has(subscriber)
  if not is_renewal and @is_full() { fail :no_space_to_add_list_element }
  @by_object.get_or_insert(object, Map()).put(subscriber, subscription)
}

fn Subscriptions.is_full(self) -> Bool {
  claim result == (@count() >= max_subscriptions)

  var room = max_subscriptions
  for _, subscriptions in @by_object {
    if subscriptions.size >= room { return true }
    room -= subscriptions.size
  }

  false
}

pub fn Subscriptions.cancel(edit self, object: ObjectId, subscriber: Subscriber) {
  claim @find(object, subscriber) is none
  claim @is_same_except(old self, object, subscriber)

  edit subscriptions = @by_object.get(object) else return
  subscriptions.swap_remove(subscriber)
}

// This only frees memory. An expired subscription is silent whether or not it has been dropped.
pub fn Subscriptions.drop_expired(edit self, now: MonotonicTime) {
  claim identical(@invoke_ids, old @invoke_ids)
  claim every object: ObjectId {
    every subscriber: Subscriber {
      if (old self).find(object, subscriber) is some(before) and before.is_live(now) {
        @find(object, subscriber) is some(after) and identical(after, before)
      } else {
        @find(object, subscriber) is none
      }
    }
  }

  for _, edit subscriptions in @by_object {
    subscriptions.retain((_, subscription) => subscription.is_live(now))
  }

  @by_object.retain((_, subscriptions) => not subscriptions.is_empty())
}

// Returns the updates that have been waiting for room. Pass each to `serve`, in order.
pub fn Subscriptions.call_line(edit self, now: MonotonicTime) -> List<Waiter> {
  claim identical(@by_object, old @by_object)

  // Ids outlast their subscriptions, so a flood of brief ones could otherwise fill the memory.
  if @invoke_ids.client_count() > max_subscriptions { @invoke_ids.keep_only(@clients()) }
  @invoke_ids.call_line(now)
}

fn Subscriptions.clients(self) -> Set<Client> {
  var clients = Set<Client>()
  for _, subscriptions in @by_object {
    for subscriber, _ in subscriptions { clients.add(subscriber.client) }
  }

  clients
}

// Returns a waiter's notification if its turn has come. Until then it keeps its place even if it's
// no longer due, or a value that swings to and fro would never reach the front.
pub fn Subscriptions.serve(
  edit self,
  waiter: Waiter,
  reading: Reading,
  now: MonotonicTime,
) -> Notification? {
  claim if result is some(notification) {
    @follows(old self, [notification], now)
  } else {
    @follows(old self, [], now)
  }

  spec whose = Subscriber { client: waiter.client, process_id: waiter.purpose.process_id }
  claim if (old self).find(reading.object, whose) is some(before) {
    if (old @invoke_ids).has_turn(waiter.client) {
      (result is not none) == before.is_due(reading, now)
    } else {
      result is none and @invoke_ids.line.has(waiter)
    }
  }

  subscriber = Subscriber { client: waiter.client, process_id: waiter.purpose.process_id }
  edit subscriptions = try @by_object.get(reading.object)
  edit subscription = try subscriptions.get(subscriber)
  if not @invoke_ids.has_turn(waiter.client) {
    @invoke_ids.join_line(waiter)
    return none
  }

  update = try report(edit subscription, subscriber, reading, edit @invoke_ids, now)
  Notification { object: reading.object, subscriber, update }
}

// Any answer to a confirmed notification ends its retries and offers, even a refusal.
pub fn Subscriptions.note_answer(edit self, client: Client, invoke_id: u8) {
  claim @only_reported(old self, []) and identical(@invoke_ids.line, old @invoke_ids.line)

  Purpose { object, process_id } = @invoke_ids.release(client, invoke_id) else return
  edit subscriptions = @by_object.get(object) else return
  edit subscription = subscriptions.get(Subscriber { client, process_id }) else return
  subscription.note_answer(invoke_id)
}

// Returns the notifications that are due to one object's subscribers.
pub fn Subscriptions.notify(edit self, reading: Reading, now: MonotonicTime) -> List<Notification> {
  claim @follows(old self, result, now) and @keeps_line(old self)
  claim @has_served(old self, reading, result, now)

  claim every notification in result { (old self).has_value_of(notification, reading, now) }

  edit subscriptions = @by_object.get(reading.object) else return []
  var notifications = List<Notification>()
  for subscriber, edit subscription in subscriptions {
    invariant every done: Subscriber {
      if not _rest.has(done)
          and (old self).find(reading.object, done) is some(earlier)
          and earlier.is_due(reading, now) {
        tells(notifications, reading.object, done, reading.flags)
          or (earlier.is_confirmed and @invoke_ids.line.has(waiter_for(reading.object, done)))
      }
    }

    prove (old self).find(reading.object, subscriber) is some(earlier)
      and identical(earlier, subscription)
    spec sent_before = notifications
    news = report(edit subscription, subscriber, reading, edit @invoke_ids, now)
    update = news else subscription.retry(now) else continue
    notifications.push(Notification { object: reading.object, subscriber, update })
    prove tells(notifications, reading.object, subscriber, update.flags)
    prove every done: Subscriber {
      if tells(sent_before, reading.object, done, reading.flags) {
        tells(notifications, reading.object, done, reading.flags)
      }
    }
  }

  notifications
}

fn waiter_for(object: ObjectId, subscriber: Subscriber) -> Waiter {
  Waiter {
    client: subscriber.client,
    purpose: Purpose { object, process_id: subscriber.process_id },
  }
}

// Returns a new update if one is due, which may offer an unanswered value again. A confirmed one
// waits in line for an invoke id.
fn report(
  edit subscription: Subscription,
  subscriber: Subscriber,
  reading: Reading,
  edit ids: InvokeIds,
  now: MonotonicTime,
) -> Update? {
  claim if result is not none { (old subscription).is_due(reading, now) }
  claim if (old subscription).is_due(reading, now)
      and (not subscription.is_confirmed or (old ids).has_turn(subscriber.client)) {
    result is not none
  }

  claim if result is not none {
    subscription.reported == (old subscription).next_report(reading)
  }

  claim if result is not none and subscription.is_confirmed {
    subscription.unanswered_since() == now
  }

  claim subscription.has_same_terms(old subscription)
  claim if result is none { identical(subscription, old subscription) }
  claim if result is some(update) {
    update.value == (old subscription).next_report(reading).value
      and update.flags == reading.flags
      and (update.invoke_id is not none) == subscription.is_confirmed
  }

  claim every waiter in (old ids).line { ids.line.has(waiter) }
  claim if (old subscription).is_due(reading, now) and result is none {
    ids.line.has(waiter_for(reading.object, subscriber))
  }

  if not subscription.is_due(reading, now) { return none }
  invoke_id: u8? = if subscription.is_confirmed {
    try ids.reserve(waiter_for(reading.object, subscriber), now + answer_limit)
  } else {
    none
  }

  next = subscription.next_report(reading)
  update = Update {
    value: next.value,
    flags: next.flags,
    seconds_left: subscription.seconds_left(now),
    invoke_id,
  }

  subscription.mark_reported(next)
  if subscription.is_confirmed { subscription.await_answer(update, now) }
  update
}

// Returns the value of the device's Active_COV_Subscriptions.
pub fn Subscriptions.encode_active(self, now: MonotonicTime) -> List<u8> {
  var bytes = List<u8>()
  for object, subscriptions in @by_object {
    watched =
      tags.context(0, :object(object)) + tags.context(1, :enumerated(Property.present_value.id))
    for subscriber, subscription in subscriptions {
      if not subscription.is_live(now) { continue }
      bytes.append(tags.enclosed(0, encode_subscriber(subscriber)))
      bytes.append(tags.enclosed(1, watched))
      bytes.append(tags.context(2, :boolean(subscription.is_confirmed)))
      bytes.append(tags.context(3, :unsigned(subscription.seconds_left(now))))
    }
  }

  bytes
}

fn encode_subscriber(subscriber: Subscriber) -> List<u8> {
  station = subscriber.client.address()
  address = tags.application(:unsigned(station.network)) + tags.application(:octets(station.mac))
  tags.enclosed(0, tags.enclosed(1, address)) + tags.context(1, :unsigned(subscriber.process_id))
}
