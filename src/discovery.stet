// How clients find the device and its objects (ASHRAE 135, clauses 16.9 and 16.10).
import ./apdu
import ./device { Device, segmentation, vendor_id }
import ./frame { Apdu }
import ./refusals { Reject }
import ./standard
import ./tags { Reader }

// Returns an I-Am, unless the request is for other devices.
pub fn who_is(device: Device, parameters: [u8]) -> Apdu? fails Reject {
  var reader = Reader(parameters)
  is_asked = read_range_has(edit reader, device)
  reader.finish()
  if not is_asked { return none }

  apdu.unconfirmed_request(standard.i_am, concat([
    tags.application(:object(device.id)),
    tags.application(:unsigned(frame.max_apdu_size)),
    tags.application(:enumerated(segmentation)),
    tags.application(:unsigned(vendor_id)),
  ]))
}

// Returns an I-Have, unless the request is for other devices. It fails if the object isn't here.
pub fn who_has(device: Device, parameters: [u8]) -> Apdu? {
  var reader = Reader(parameters)
  if not read_range_has(edit reader, device) { return none }
  object = if reader.has(2) {
    reader.object(2)
  } else {
    try device.object_named(try reader.text(3))
  }

  reader.finish()

  apdu.unconfirmed_request(standard.i_have, concat([
    tags.application(:object(device.id)),
    tags.application(:object(object)),
    tags.application(:text(device.name_of(object))),
  ]))
}

// A request with no range of instances is for every device.
fn read_range_has(edit reader: Reader, device: Device) -> Bool fails Reject {
  low = reader.optional_unsigned(0) else return true
  high = reader.unsigned(1)
  low <= device.id.instance <= high
}
