// How clients find the device: Who-Is and I-Am (ASHRAE 135, clause 16.10).
import ./frame
import ./refusals { Reject }
import ./tags { Instance, ObjectId, Reader }

const unconfirmed_request: u8 = 0x10
const i_am: u8 = 0
const who_is: u8 = 8

const device_type = 8
const no_segmentation = 3
const vendor_id = 555  // ASHRAE keeps this one for examples.

// Returns the APDU that answers an unconfirmed request, if it calls for one.
pub fn answer(instance: Instance, apdu: [u8]) -> List<u8>? fails Reject {
  if not apdu.starts_with([unconfirmed_request, who_is]) { return none }
  var reader = Reader(apdu[2..])
  if not reader.is_at_end() {
    low = reader.unsigned(0)
    high = reader.unsigned(1)
    reader.finish()
    if not (low <= instance <= high) { return none }
  }

  concat([
    [unconfirmed_request, i_am],
    tags.application(:object(ObjectId { object_type: device_type, instance })),
    tags.application(:unsigned(frame.max_apdu_size)),
    tags.application(:enumerated(no_segmentation)),
    tags.application(:unsigned(vendor_id)),
  ])
}
