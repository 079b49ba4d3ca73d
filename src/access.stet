// The services that read and write properties (ASHRAE 135, clause 15). Each takes a request's
// parameters, and those that read return the results for its acknowledgment.
import ./apdu
import ./damper { Priority }
import ./device { Device, Reference }
import ./refusals { Abort, Reject }
import ./replies { max_results_size }
import ./standard { Property, PropertyGroup }
import ./tags { ObjectId, Reader }

const lowest_priority = 16

pub fn read_property(device: Device, parameters: [u8], now: MonotonicTime) -> List<u8> {
  var reader = Reader(parameters)
  reference = read_reference(edit reader, device)
  reader.finish()

  concat([
    tags.context(0, :object(reference.object)),
    encode_property(1, reference),
    tags.enclosed(3, device.read(reference, now)),
  ])
}

pub fn read_property_multiple(device: Device, parameters: [u8], now: MonotonicTime) -> List<u8> {
  var reader = Reader(parameters), results = List<u8>()
  loop {
    object = device.resolve(reader.object(0))
    var values = List<u8>()
    for reference in read_references(reader.enclosed(1), device, object) {
      values.append(read_result(device, reference, now))

      // A short request can ask for the same large property hundreds of times, so this stops early.
      if results.size + values.size > max_results_size { fail Abort.buffer_overflow }
    }

    results.append(tags.context(0, :object(object)) + tags.enclosed(1, values))
    if reader.is_at_end() { return results }
  }
}

// Reads a list of one or more properties of an object, and replaces each group with its members.
fn read_references(list: [u8], device: Device, object: ObjectId) -> List<Reference> {
  var reader = Reader(list), references = List<Reference>()
  loop {
    reference = Reference {
      object,
      property: reader.unsigned(0),
      index: reader.optional_unsigned(1),
    }

    references.append(expand(device, reference))
    if reader.is_at_end() { return references }
  }
}

// A group of an unknown object is left as it is, and reading it then gives the error.
fn expand(device: Device, reference: Reference) -> List<Reference> {
  group =
    PropertyGroup.all.first_where(each => each.id == reference.property) else return [reference]
  if reference.index is not none { return [reference] }
  properties = device.properties(reference.object) catch _ { return [reference] }
  properties
    .filter(property => is_in_group(property, group))
    .map(property => Reference { object: reference.object, property: property.id })
}

fn is_in_group(property: Property, group: PropertyGroup) -> Bool {
  property != :property_list and match group {
    :all_properties => true
    :required => property.is_required
    :optional => not property.is_required
  }
}

// A property that can't be read has an error in place of its value, and doesn't fail the request.
fn read_result(device: Device, reference: Reference, now: MonotonicTime) -> List<u8> {
  outcome = tags.enclosed(4, device.read(reference, now)) catch reason {
    tags.enclosed(5, apdu.encode_error(reason))
  }

  encode_property(2, reference) + outcome
}

// Returns the object that was written.
pub fn write_property(edit device: Device, parameters: [u8], now: MonotonicTime) -> ObjectId {
  claim if fails { identical(device, old device) }
  claim identical(device.subscriptions, old device.subscriptions)
  claim has_obeyed(device, old device, parameters, now)
  claim if succeeds {
    result == parse_write(old device, parameters).reference.object
  }

  write = parse_write(device, parameters)
  device.write(write.reference, write.value, write.priority, now)
  write.reference.object
}

// A valid write has been carried out, and any other has left the dampers alone.
pub spec fn has_obeyed(
  after: Device,
  before: Device,
  parameters: [u8],
  now: MonotonicTime,
) -> Bool {
  if parse_write(before, parameters) returns write
      and before.accepts(write.reference, write.value) {
    after.has_written(before, write.reference, write.value, write.priority, now)
  } else {
    after.has_same_dampers(before)
  }
}

pub data WriteRequest { reference: Reference, value: [u8], priority: Priority }

pub fn parse_write(device: Device, parameters: [u8]) -> WriteRequest {
  from parameters
  claim never panics
  claim terminates

  var reader = Reader(parameters)
  reference = read_reference(edit reader, device)
  value = reader.enclosed(3)
  priority = Priority.of(reader.optional_unsigned(4) else lowest_priority)
    else fail Reject.parameter_out_of_range
  reader.finish()

  WriteRequest { reference, value, priority }
}

fn read_reference(edit reader: Reader, device: Device) -> Reference {
  object = device.resolve(reader.object(0))
  Reference { object, property: reader.unsigned(1), index: reader.optional_unsigned(2) }
}

// Writes the property under one tag, and its index, if there is one, under the next.
fn encode_property(tag: u8, reference: Reference) -> List<u8> {
  require tag < 14

  property = tags.context(tag, :enumerated(reference.property))
  index = reference.index else return property
  property + tags.context(tag + 1, :unsigned(index))
}
