// The services that read and write properties (ASHRAE 135, clause 15). Each takes a request's
// parameters, and returns any results for its acknowledgment.
import ./damper { Priority }
import ./device { Device, Reference }
import ./refusals { Reject }
import ./tags { Reader }

const lowest_priority = 16

pub fn read_property(device: Device, parameters: [u8], now: MonotonicTime) -> List<u8> {
  var reader = Reader(parameters)
  reference = read_reference(edit reader, device)
  reader.finish()

  concat([
    tags.context(0, :object(reference.object)),
    encode_property(1, reference),
    tags.enclosed(3, device.read(reference, now)),
  ])
}

pub fn write_property(edit device: Device, parameters: [u8], now: MonotonicTime) {
  claim if fails { identical(device, old device) }

  var reader = Reader(parameters)
  reference = read_reference(edit reader, device)
  value = reader.enclosed(3)
  priority = Priority.of(reader.optional_unsigned(4) else lowest_priority)
    else fail Reject.parameter_out_of_range
  reader.finish()

  device.write(reference, value, priority, now)
}

fn read_reference(edit reader: Reader, device: Device) -> Reference {
  object = device.resolve(reader.object(0))
  Reference { object, property: reader.unsigned(1), index: reader.optional_unsigned(2) }
}

// Writes the property under one tag, and its index, if there is one, under the next.
fn encode_property(tag: u8, reference: Reference) -> List<u8> {
  require tag < 14

  property = tags.context(tag, :enumerated(reference.property))
  index = reference.index else return property
  property + tags.context(tag + 1, :unsigned(index))
}
