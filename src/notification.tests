import ./bench { ann }
import ./standard { StatusFlags }
import ./subscription { Subscriber }

test "the largest notification fits in the smallest message" {
  object = ObjectId { object_type: 1, instance: 1 }
  subscriber = Subscriber { client: ann.client(), process_id: 0xffff_ffff }
  update = Update { value: 1.0, flags: StatusFlags {}, seconds_left: 0xffff_ffff, invoke_id: 0 }
  parameters = encode_notification(object, SubscriptionKey { object, subscriber }, update)
  expect apdu.confirmed_request(0, 1, parameters).size <= 50
}
