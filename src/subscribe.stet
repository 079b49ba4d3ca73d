// The SubscribeCOV service (ASHRAE 135, clause 13.14).
import ./device { Device }
import ./frame { Client }
import ./notification { Subscriber }
import ./refusals { Reject }
import ./subscription { Subscription }
import ./tags { ObjectId, Reader }

// Starts, renews or cancels a subscription, and returns the object that it's to.
pub fn subscribe_cov(
  edit device: Device,
  client: Client,
  parameters: [u8],
  now: MonotonicTime,
) -> ObjectId {
  var reader = Reader(parameters)
  subscriber = Subscriber { client, process_id: reader.unsigned(0) }
  object = device.resolve(reader.object(1))
  wants_confirmed = reader.optional_boolean(2)
  lifetime = reader.optional_unsigned(3)
  reader.finish()

  match (wants_confirmed, lifetime) {
    (none, none) => device.subscriptions.cancel(object, subscriber)
    (none, some(_)) => fail Reject.missing_required_parameter
    (some(is_confirmed), _) =>
      device.subscribe(object, subscriber, Subscription(lifetime else 0, now, is_confirmed))
  }

  object
}
