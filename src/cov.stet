// Every change-of-value subscription, and the notifications that they call for.
import ./frame { Client }
import ./invoke_ids { InvokeIds, Purpose, Waiter }
import ./notification { Notification, Subscriber }
import ./refusals { ServiceError }
import ./standard { Property }
import ./subscription { Reading, Subscription, Update, answer_limit }
import ./tags { ObjectId }

pub const max_subscriptions = 20_000

pub type Subscriptions {
  by_object: Map<ObjectId, Map<Subscriber, Subscription>> = Map(),
  invoke_ids: InvokeIds,
}

pub fn Subscriptions.new() -> Subscriptions { Subscriptions { invoke_ids: InvokeIds() } }

pub fn Subscriptions.is_idle(self) -> Bool { @by_object.is_empty() and @invoke_ids.is_idle() }

spec fn Subscriptions.find(self, object: ObjectId, subscriber: Subscriber) -> Subscription? {
  (try @by_object.get(object)).get(subscriber)
}

// Adds a subscription, or renews one.
pub fn Subscriptions.put(
  edit self,
  object: ObjectId,
  subscriber: Subscriber,
  subscription: Subscription,
) fails ServiceError {
  claim if succeeds { @find(object, subscriber) == subscription }

  is_renewal = @by_object.get(object) is some(subscriptions) and subscriptions.has(subscriber)
  if not is_renewal and @is_full() { fail :no_space_to_add_list_element }
  @by_object.get_or_insert(object, Map()).put(subscriber, subscription)
}

fn Subscriptions.is_full(self) -> Bool {
  var room = max_subscriptions
  for _, subscriptions in @by_object {
    if subscriptions.size >= room { return true }
    room -= subscriptions.size
  }

  false
}

pub fn Subscriptions.cancel(edit self, object: ObjectId, subscriber: Subscriber) {
  claim @find(object, subscriber) is none

  edit subscriptions = @by_object.get(object) else return
  subscriptions.swap_remove(subscriber)
}

// This only frees memory. An expired subscription is silent whether or not it has been dropped.
pub fn Subscriptions.drop_expired(edit self, now: MonotonicTime) {
  for _, edit subscriptions in @by_object {
    subscriptions.retain((_, subscription) => subscription.is_live(now))
  }

  @by_object.retain((_, subscriptions) => not subscriptions.is_empty())
}

// Returns the updates that have been waiting for room. Pass each to `serve`, in order.
pub fn Subscriptions.call_line(edit self, now: MonotonicTime) -> List<Waiter> {
  @invoke_ids.call_line(now)
}

// Returns a waiter's notification if its turn has come. Until then it keeps its place even if it's
// no longer due, or a value that swings to and fro would never reach the front.
pub fn Subscriptions.serve(
  edit self,
  waiter: Waiter,
  reading: Reading,
  now: MonotonicTime,
) -> Notification? {
  subscriber = Subscriber { client: waiter.client, process_id: waiter.purpose.process_id }
  edit subscriptions = try @by_object.get(reading.object)
  edit subscription = try subscriptions.get(subscriber)
  if not @invoke_ids.has_turn(waiter.client) {
    @invoke_ids.join_line(waiter)
    return none
  }

  update = try report(edit subscription, subscriber, reading, edit @invoke_ids, now)
  Notification { object: reading.object, subscriber, update }
}

// Any answer to a confirmed notification ends its retries, even a refusal.
pub fn Subscriptions.note_answer(edit self, client: Client, invoke_id: u8) {
  Purpose { object, process_id } = @invoke_ids.release(client, invoke_id) else return
  edit subscriptions = @by_object.get(object) else return
  edit subscription = subscriptions.get(Subscriber { client, process_id }) else return
  subscription.note_answer(invoke_id)
}

// Returns the notifications that are due to one object's subscribers.
pub fn Subscriptions.notify(edit self, reading: Reading, now: MonotonicTime) -> List<Notification> {
  // Each is for a subscription to that object which hasn't expired.
  claim every notification in result {
    notification.object == reading.object
      and (old self).find(reading.object, notification.subscriber) is some(before)
      and before.is_live(now)
  }

  edit subscriptions = @by_object.get(reading.object) else return []
  var notifications = List<Notification>()
  for subscriber, edit subscription in subscriptions {
    news = report(edit subscription, subscriber, reading, edit @invoke_ids, now)
    update = news else subscription.retry(now) else continue
    notifications.push(Notification { object: reading.object, subscriber, update })
  }

  notifications
}

// Returns a new update if one is due. A confirmed one waits in line for an invoke id.
fn report(
  edit subscription: Subscription,
  subscriber: Subscriber,
  reading: Reading,
  edit ids: InvokeIds,
  now: MonotonicTime,
) -> Update? {
  claim if result is not none { (old subscription).is_due(reading, now) }
  claim if (old subscription).is_due(reading, now) and not subscription.is_confirmed {
    result is not none
  }

  claim subscription.reported
    == if result is none {
      old subscription.reported
    } else {
      (old subscription).value_to_report(reading)
    }

  claim subscription.expires_at == old subscription.expires_at

  if not subscription.is_due(reading, now) { return none }
  purpose = Purpose { object: reading.object, process_id: subscriber.process_id }
  invoke_id: u8? = if subscription.is_confirmed {
    try ids.reserve(Waiter { client: subscriber.client, purpose }, now + answer_limit)
  } else {
    none
  }

  value = subscription.value_to_report(reading)
  update = Update { value: F32(value), seconds_left: subscription.seconds_left(now), invoke_id }
  subscription.mark_reported(value)
  if subscription.is_confirmed { subscription.await_answer(update, now) }
  update
}

// Returns the value of the device's Active_COV_Subscriptions.
pub fn Subscriptions.encode_active(self, now: MonotonicTime) -> List<u8> {
  var bytes = List<u8>()
  for object, subscriptions in @by_object {
    watched =
      tags.context(0, :object(object)) + tags.context(1, :enumerated(Property.present_value.id))
    for subscriber, subscription in subscriptions {
      if not subscription.is_live(now) { continue }
      bytes.append(tags.enclosed(0, encode_subscriber(subscriber)))
      bytes.append(tags.enclosed(1, watched))
      bytes.append(tags.context(2, :boolean(subscription.is_confirmed)))
      bytes.append(tags.context(3, :unsigned(subscription.seconds_left(now))))
    }
  }

  bytes
}

fn encode_subscriber(subscriber: Subscriber) -> List<u8> {
  station = subscriber.client.address()
  address = tags.application(:unsigned(station.network)) + tags.application(:octets(station.mac))
  tags.enclosed(0, tags.enclosed(1, address)) + tags.context(1, :unsigned(subscriber.process_id))
}
