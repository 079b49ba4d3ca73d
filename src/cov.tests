// The limits on what's kept. The cov_*.tests files have what a subscriber sees.
import ./bench { Person, ann }

test "when there's no more room, a subscription can still be renewed" {
  now = Clock.monotonic()
  object = ObjectId { object_type: 0, instance: 1 }
  client = ann.client()
  var all = Subscriptions()
  for id in 0..max_subscriptions {
    all.put(object, Subscriber { client, process_id: u32(id) }, Subscription(1, now))
  }

  latecomer = Subscriber { client, process_id: max_subscriptions }
  expect all.put(object, latecomer, Subscription(1, now)) fails :no_space_to_add_list_element
  all.put(object, Subscriber { client, process_id: 0 }, Subscription(1, now))
  all.drop_expired(now + 1s)
  all.put(object, latecomer, Subscription(1, now))
}

test "a flood of brief subscriptions leaves ids only with those who still subscribe" {
  now = Clock.monotonic()
  reading = Reading { object: ObjectId { object_type: 1, instance: 1 }, value: 0.0, increment: 1.0 }
  var all = Subscriptions()
  for port in 0..=max_subscriptions {
    subscriber = Subscriber { client: Person { port: u16(port) }.client(), process_id: 1 }
    all.put(reading.object, subscriber, Subscription(0, now, is_confirmed: true))
    expect all.notify(reading, now).size == 1
    if subscriber.client != ann.client() { all.cancel(reading.object, subscriber) }
  }

  _ = all.call_line(now)
  expect all.invoke_ids.client_count() == 1
  expect all.invoke_ids.release(ann.client(), u8.wrap(ann.port)) is not none
}
