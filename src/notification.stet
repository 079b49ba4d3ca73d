// One change-of-value notification, and how it's written (ASHRAE 135, clauses 13.6 and 13.7).
import ./apdu
import ./frame { Outgoing }
import ./standard { Property }
import ./subscription { SubscriptionKey, Update }
import ./tags { ObjectId }

pub data Notification { key: SubscriptionKey, update: Update }

pub fn Notification.outgoing(self, device: ObjectId) -> Outgoing {
  claim result.client == @key.subscriber.client and result.apdu.size <= 50

  parameters = encode_notification(device, @key, @update)
  message = match @update.invoke_id {
    some(id) => apdu.confirmed_request(id, standard.confirmed_cov_notification, parameters)
    none => apdu.unconfirmed_request(standard.unconfirmed_cov_notification, parameters)
  }

  Outgoing { client: @key.subscriber.client, apdu: message }
}

// Even with the largest numbers, a notification fits in the 50 bytes that every client accepts.
fn encode_notification(device: ObjectId, key: SubscriptionKey, update: Update) -> List<u8> {
  claim 4 + result.size <= 50

  values = encode_property_value(:present_value, :real(update.value))
    + encode_property_value(:status_flags, update.flags.encoded())
  concat([
    tags.context(0, :unsigned(key.subscriber.process_id)),
    tags.context(1, :object(device)),
    tags.context(2, :object(key.object)),
    tags.context(3, :unsigned(update.seconds_left)),
    tags.enclosed(4, values),
  ])
}

fn encode_property_value(property: Property, value: tags.Value) -> List<u8> {
  tags.context(0, :enumerated(property.id)) + tags.enclosed(2, tags.application(value))
}
