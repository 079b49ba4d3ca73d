// The limits on what's kept. The cov_*.tests files have what a subscriber sees.
import ./bench { Person, ann }

const watched = ObjectId { object_type: 1, instance: 1 }

fn key_for(person: Person, process_id: u32) -> SubscriptionKey {
  SubscriptionKey {
    object: watched,
    subscriber: Subscriber { client: person.client(), process_id },
  }
}

test "when there's no more room, a subscription can still be renewed" {
  now = Clock.monotonic()
  var all = Subscriptions()
  for id in 0..max_subscriptions { all.put(key_for(ann, u32(id)), Subscription(1, now)) }

  latecomer = key_for(ann, max_subscriptions)
  expect all.put(latecomer, Subscription(1, now)) fails :no_space_to_add_list_element
  all.put(key_for(ann, 0), Subscription(1, now))
  all.drop_expired(now + 1s)
  all.put(latecomer, Subscription(1, now))
}

test "a flood of brief subscriptions leaves ids only with those who still subscribe" {
  now = Clock.monotonic()
  reading = Reading { object: watched, value: 0.0, increment: 1.0 }
  var all = Subscriptions()
  for port in 0..=max_subscriptions {
    key = key_for(Person { port: u16(port) }, 1)
    all.put(key, Subscription(0, now, is_confirmed: true))
    expect all.notify(reading, now).size == 1
    if key.subscriber.client != ann.client() { all.cancel(key) }
  }

  _ = all.call_line(now)
  expect all.invoke_ids.client_count() == 1
  expect all.invoke_ids.release(ann.client(), u8.wrap(ann.port)) is not none
}
