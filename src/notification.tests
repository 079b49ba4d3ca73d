import ./bench { ann }

test "the largest notification fits in the smallest message" {
  object = ObjectId { object_type: 1, instance: 1 }
  subscriber = Subscriber { client: ann.client(), process_id: 0xffff_ffff }
  parameters = encode_notification(object, subscriber, object, 1.0, 0xffff_ffff)
  expect apdu.confirmed_request(0, 1, parameters).size <= 50
}
