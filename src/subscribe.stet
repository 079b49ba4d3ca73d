// The SubscribeCOV service (ASHRAE 135, clause 13.14).
import ./device { Device }
import ./frame { Client }
import ./refusals { Reject }
import ./subscription { Subscriber, Subscription, SubscriptionKey, Terms }
import ./tags { ObjectId, Reader }

pub type Wish = subscribe(is_confirmed: Bool, lifetime_seconds: u32) | cancel

pub data SubscribeRequest { key: SubscriptionKey, wish: Wish }

pub fn parse_subscribe(device: Device, client: Client, parameters: [u8]) -> SubscribeRequest {
  claim never panics
  claim terminates
  claim if succeeds { result.key.subscriber.client == client }

  var reader = Reader(parameters)
  subscriber = Subscriber { client, process_id: reader.unsigned(0) }
  object = device.resolve(reader.object(1))
  wants_confirmed = reader.optional_boolean(2)
  lifetime = reader.optional_unsigned(3)
  reader.finish()

  wish: Wish = match (wants_confirmed, lifetime) {
    (none, none) => :cancel
    (none, some(_)) => fail Reject.missing_required_parameter
    (some(is_confirmed), _) => :subscribe(is_confirmed, lifetime else 0)
  }

  SubscribeRequest { key: SubscriptionKey { object, subscriber }, wish }
}

// The terms that a subscription has to have once this request is carried out.
pub spec fn SubscribeRequest.terms_after(
  self,
  before: Device,
  key: SubscriptionKey,
  now: MonotonicTime,
) -> Terms? {
  unchanged = before.subscriptions.terms(key)
  if key != @key { return unchanged }
  :subscribe(is_confirmed, seconds) = @wish else return none
  if not before.admits(key) { return unchanged }
  if seconds == 0 { return Terms { is_confirmed, expires_at: none } }
  Terms { is_confirmed, expires_at: now + Duration.from_seconds(seconds) }
}

pub spec fn has_subscribed(
  after: Device,
  before: Device,
  client: Client,
  parameters: [u8],
  now: MonotonicTime,
) -> Bool {
  if parse_subscribe(before, client, parameters) returns request {
    every key: SubscriptionKey {
      after.subscriptions.terms(key) == request.terms_after(before, key, now)
    }
  } else {
    after.subscriptions.keeps_terms(before.subscriptions)
  }
}

// Starts, renews or cancels a subscription, and returns the object that it's to.
pub fn subscribe_cov(
  edit device: Device,
  client: Client,
  parameters: [u8],
  now: MonotonicTime,
) -> ObjectId {
  claim has_subscribed(device, old device, client, parameters, now)

  SubscribeRequest { key, wish } = parse_subscribe(device, client, parameters)
  match wish {
    :cancel => device.subscriptions.cancel(key)
    :subscribe(is_confirmed, lifetime) =>
      device.subscribe(key, Subscription(lifetime, now, is_confirmed))
  }

  key.object
}
