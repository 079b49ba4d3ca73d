// The services that read and write properties (ASHRAE 135, clause 15). Each takes a request's
// parameters, and returns the results for its acknowledgment.
import ./device { Device, Reference }
import ./tags { Reader }

pub fn read_property(device: Device, parameters: [u8], now: MonotonicTime) -> List<u8> {
  var reader = Reader(parameters)
  object = device.resolve(reader.object(0))
  reference = Reference { object, property: reader.unsigned(1), index: reader.optional_unsigned(2) }
  reader.finish()

  concat([
    tags.context(0, :object(object)),
    encode_property(1, reference),
    tags.enclosed(3, device.read(reference, now)),
  ])
}

// Writes the property under one tag, and its index, if there is one, under the next.
fn encode_property(tag: u8, reference: Reference) -> List<u8> {
  require tag < 14

  property = tags.context(tag, :enumerated(reference.property))
  index = reference.index else return property
  property + tags.context(tag + 1, :unsigned(index))
}
