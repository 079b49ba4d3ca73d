// Every change-of-value subscription, and the notifications that they call for.
part cov_rules

import ./frame { Client }
import ./invoke_ids { InvokeIds }
import ./notification { Notification }
import ./refusals { ServiceError }
import ./standard { Property, StatusFlags }
import ./subscription {
  Reading, Subscriber, Subscription, SubscriptionKey, Terms, Update, answer_limit,
}
import ./tags { ObjectId }

pub const max_subscriptions = 20_000

pub type Subscriptions {
  by_object: Map<ObjectId, Map<Subscriber, Subscription>> = Map(),
  invoke_ids: InvokeIds,
}

pub fn Subscriptions.new() -> Subscriptions { Subscriptions { invoke_ids: InvokeIds() } }

pub fn Subscriptions.is_idle(self) -> Bool {
  claim if result {
    every key: SubscriptionKey { @find(key) is none }
  }

  @by_object.is_empty() and @invoke_ids.is_idle()
}

// Adds a subscription, or renews one.
pub fn Subscriptions.put(edit self, key: SubscriptionKey, subscription: Subscription)
    fails ServiceError {
  claim if succeeds { @find(key) == subscription }
  claim @is_same_except(old self, key)

  // Only a new one is refused, and only when there are 20,000.
  claim fails == ((old self).find(key) is none and (old self).count() >= 20_000)
  claim if fails { identical(self, old self) }

  is_renewal =
    @by_object.get(key.object) is some(subscriptions) and subscriptions.has(key.subscriber)
  if not is_renewal and @is_full() { fail :no_space_to_add_list_element }
  @by_object.get_or_insert(key.object, Map()).put(key.subscriber, subscription)
}

fn Subscriptions.is_full(self) -> Bool {
  claim result == (@count() >= max_subscriptions)

  var room = max_subscriptions
  for _, subscriptions in @by_object {
    if subscriptions.size >= room { return true }
    room -= subscriptions.size
  }

  false
}

pub fn Subscriptions.cancel(edit self, key: SubscriptionKey) {
  claim @find(key) is none
  claim @is_same_except(old self, key)

  edit subscriptions = @by_object.get(key.object) else return
  subscriptions.swap_remove(key.subscriber)
}

// Frees the memory of expired subscriptions, and their places among the 20,000. They're silent
// whether or not they've been dropped.
pub fn Subscriptions.drop_expired(edit self, now: MonotonicTime) {
  claim identical(@invoke_ids, old @invoke_ids)
  claim every key: SubscriptionKey {
    if (old self).find(key) is some(before) and before.is_live(now) {
      @find(key) is some(after) and identical(after, before)
    } else {
      @find(key) is none
    }
  }

  for _, edit subscriptions in @by_object {
    subscriptions.retain((_, subscription) => subscription.is_live(now))
  }

  @by_object.retain((_, subscriptions) => not subscriptions.is_empty())
}

// Returns the subscriptions that have been waiting for room. Pass each to `serve`, in order.
pub fn Subscriptions.call_line(edit self, now: MonotonicTime) -> List<SubscriptionKey> {
  claim identical(@by_object, old @by_object)

  // Ids outlast their subscriptions, so a flood of brief ones could otherwise fill the memory.
  if @invoke_ids.client_count() > max_subscriptions { @invoke_ids.keep_only(@clients()) }
  @invoke_ids.call_line(now)
}

fn Subscriptions.clients(self) -> Set<Client> {
  var clients = Set<Client>()
  for _, subscriptions in @by_object {
    for subscriber, _ in subscriptions { clients.add(subscriber.client) }
  }

  clients
}

// Returns a waiting subscription's notification if its turn has come. Until then it keeps its place
// even if it's no longer due, or a value that swings to and fro would never reach the front.
pub fn Subscriptions.serve(
  edit self,
  key: SubscriptionKey,
  reading: Reading,
  now: MonotonicTime,
) -> Notification? {
  proved require reading.object == key.object

  claim if result is some(notification) {
    @follows(old self, [notification], now)
  } else {
    @follows(old self, [], now)
  }

  claim if (old self).find(key) is some(before) {
    if (old @invoke_ids).has_turn(key.subscriber.client) {
      (result is not none) == before.is_due(reading, now)
    } else {
      result is none and @invoke_ids.line.has(key)
    }
  }

  edit subscriptions = try @by_object.get(key.object)
  edit subscription = try subscriptions.get(key.subscriber)
  if not @invoke_ids.has_turn(key.subscriber.client) {
    @invoke_ids.join_line(key)
    return none
  }

  update = try issue_update(edit subscription, key.subscriber, reading, edit @invoke_ids, now)
  Notification { key, update }
}

// Any answer to a confirmed notification ends its retries and offers, even a refusal.
pub fn Subscriptions.note_answer(edit self, client: Client, invoke_id: u8) {
  claim @only_reported(old self, []) and identical(@invoke_ids.line, old @invoke_ids.line)

  key = @invoke_ids.release(client, invoke_id) else return
  edit subscriptions = @by_object.get(key.object) else return
  edit subscription = subscriptions.get(key.subscriber) else return
  subscription.note_answer(invoke_id)
}

// Returns the notifications that are due to one object's subscribers.
pub fn Subscriptions.notify(edit self, reading: Reading, now: MonotonicTime) -> List<Notification> {
  claim @follows(old self, result, now) and @keeps_line(old self)
  claim @has_served(old self, reading, result, now)

  claim every notification in result { (old self).has_value_of(notification, reading, now) }

  edit subscriptions = @by_object.get(reading.object) else return []
  var notifications = List<Notification>()
  for subscriber, edit subscription in subscriptions {
    invariant every later, _ in _rest {
      identical(subscriptions.get(later), (old self).find(reading.key_of(later)))
    }

    invariant every done: SubscriptionKey {
      if done.object == reading.object
          and not _rest.has(done.subscriber)
          and (old self).find(done) is some(earlier)
          and earlier.is_due(reading, now) {
        tells(notifications, done, reading.flags)
          or (earlier.is_confirmed and @invoke_ids.line.has(done))
      }
    }

    prove (old self).find(reading.key_of(subscriber)) is some(earlier)
      and identical(earlier, subscription)
    news = issue_update(edit subscription, subscriber, reading, edit @invoke_ids, now)
    update = news else subscription.retry(now) else continue
    notifications.push(Notification { key: reading.key_of(subscriber), update })
    prove tells(notifications, reading.key_of(subscriber), update.flags)
  }

  notifications
}

// Returns a new update if one is due, which may offer an unanswered value again. A confirmed one
// waits in line for an invoke id.
fn issue_update(
  edit subscription: Subscription,
  subscriber: Subscriber,
  reading: Reading,
  edit ids: InvokeIds,
  now: MonotonicTime,
) -> Update? {
  claim if result is not none { (old subscription).is_due(reading, now) }
  claim if (old subscription).is_due(reading, now)
      and (not subscription.is_confirmed or (old ids).has_turn(subscriber.client)) {
    result is not none
  }

  claim if result is not none {
    subscription.baseline == (old subscription).next_baseline(reading)
  }

  claim if result is not none and subscription.is_confirmed {
    subscription.unanswered_since() == now
  }

  claim subscription.has_same_terms(old subscription)
  claim if result is none { identical(subscription, old subscription) }
  claim if result is some(update) {
    update.value == (old subscription).next_baseline(reading).value
      and update.flags == reading.flags
      and (update.invoke_id is not none) == subscription.is_confirmed
  }

  claim every key in (old ids).line { ids.line.has(key) }
  claim if (old subscription).is_due(reading, now) and result is none {
    ids.line.has(reading.key_of(subscriber))
  }

  if not subscription.is_due(reading, now) { return none }
  invoke_id: u8? = if subscription.is_confirmed {
    try ids.reserve(reading.key_of(subscriber), now + answer_limit)
  } else {
    none
  }

  next = subscription.next_baseline(reading)
  update = Update {
    value: next.value,
    flags: next.flags,
    seconds_left: subscription.seconds_left(now),
    invoke_id,
  }

  subscription.set_baseline(next)
  if subscription.is_confirmed { subscription.await_answer(update, now) }
  update
}

// Returns the value of the device's Active_COV_Subscriptions.
pub fn Subscriptions.encode_active(self, now: MonotonicTime) -> List<u8> {
  var bytes = List<u8>()
  for object, subscriptions in @by_object {
    watched =
      tags.context(0, :object(object)) + tags.context(1, :enumerated(Property.present_value.id))
    for subscriber, subscription in subscriptions {
      if not subscription.is_live(now) { continue }
      bytes.append(tags.enclosed(0, encode_subscriber(subscriber)))
      bytes.append(tags.enclosed(1, watched))
      bytes.append(tags.context(2, :boolean(subscription.is_confirmed)))
      bytes.append(tags.context(3, :unsigned(subscription.seconds_left(now))))
    }
  }

  bytes
}

fn encode_subscriber(subscriber: Subscriber) -> List<u8> {
  station = subscriber.client.address()
  address = tags.application(:unsigned(station.network)) + tags.application(:octets(station.mac))
  tags.enclosed(0, tags.enclosed(1, address)) + tags.context(1, :unsigned(subscriber.process_id))
}
