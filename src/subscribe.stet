// The SubscribeCOV service (ASHRAE 135, clause 13.14).
import ./device { Device }
import ./frame { Client }
import ./notification { Subscriber }
import ./refusals { Reject }
import ./subscription { Subscription, Terms }
import ./tags { ObjectId, Reader }

pub type Wish = subscribe(is_confirmed: Bool, lifetime_seconds: u32) | cancel

pub data SubscribeRequest { object: ObjectId, subscriber: Subscriber, wish: Wish }

pub fn parse_subscribe(device: Device, client: Client, parameters: [u8]) -> SubscribeRequest {
  claim never panics
  claim terminates
  claim if succeeds { result.subscriber.client == client }

  var reader = Reader(parameters)
  subscriber = Subscriber { client, process_id: reader.unsigned(0) }
  object = device.resolve(reader.object(1))
  wants_confirmed = reader.optional_boolean(2)
  lifetime = reader.optional_unsigned(3)
  reader.finish()

  wish: Wish = match (wants_confirmed, lifetime) {
    (none, none) => :cancel
    (none, some(_)) => fail Reject.missing_required_parameter
    (some(is_confirmed), _) => :subscribe(is_confirmed, lifetime else 0)
  }

  SubscribeRequest { object, subscriber, wish }
}

// The terms that a subscription has to have once this request is carried out.
pub spec fn SubscribeRequest.terms_after(
  self,
  before: Device,
  object: ObjectId,
  subscriber: Subscriber,
  now: MonotonicTime,
) -> Terms? {
  unchanged = before.subscriptions.terms(object, subscriber)
  if object != @object or subscriber != @subscriber { return unchanged }
  :subscribe(is_confirmed, seconds) = @wish else return none
  if not before.admits(object, subscriber) { return unchanged }
  if seconds == 0 { return Terms { is_confirmed, expires_at: none } }
  Terms { is_confirmed, expires_at: now + Duration.from_seconds(seconds) }
}

pub spec fn has_subscribed(
  after: Device,
  before: Device,
  client: Client,
  parameters: [u8],
  now: MonotonicTime,
) -> Bool {
  if parse_subscribe(before, client, parameters) returns request {
    every object: ObjectId {
      every subscriber: Subscriber {
        after.subscriptions.terms(object, subscriber)
          == request.terms_after(before, object, subscriber, now)
      }
    }
  } else {
    after.subscriptions.keeps_terms(before.subscriptions)
  }
}

// Starts, renews or cancels a subscription, and returns the object that it's to.
pub fn subscribe_cov(
  edit device: Device,
  client: Client,
  parameters: [u8],
  now: MonotonicTime,
) -> ObjectId {
  claim has_subscribed(device, old device, client, parameters, now)

  SubscribeRequest { object, subscriber, wish } = parse_subscribe(device, client, parameters)
  match wish {
    :cancel => device.subscriptions.cancel(object, subscriber)
    :subscribe(is_confirmed, lifetime) =>
      device.subscribe(object, subscriber, Subscription(lifetime, now, is_confirmed))
  }

  object
}
