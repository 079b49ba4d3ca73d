// How clients find the device: Who-Is and I-Am (ASHRAE 135, clause 16.10).
import ./apdu
import ./device { Device, segmentation, vendor_id }
import ./frame { Apdu }
import ./refusals { Reject }
import ./standard
import ./tags { Reader }

// Returns an I-Am, unless the request is for other devices.
pub fn who_is(device: Device, parameters: [u8]) -> Apdu? fails Reject {
  var reader = Reader(parameters)
  is_asked = read_range_has(edit reader, device)
  reader.finish()
  if not is_asked { return none }

  apdu.unconfirmed_request(standard.i_am, concat([
    tags.application(:object(device.id)),
    tags.application(:unsigned(frame.max_apdu_size)),
    tags.application(:enumerated(segmentation)),
    tags.application(:unsigned(vendor_id)),
  ]))
}

// A request with no range of instances is for every device.
fn read_range_has(edit reader: Reader, device: Device) -> Bool fails Reject {
  low = reader.optional_unsigned(0) else return true
  high = reader.unsigned(1)
  low <= device.id.instance <= high
}
