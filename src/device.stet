// The device and its objects, as clients see them.
import ./config { Config }
import ./frame
import ./refusals { ServiceError }
import ./standard { ConfirmedService, Property, UnconfirmedService }
import ./tags { Instance, ObjectId, Value }

pub const vendor_id = 555   // ASHRAE keeps this one for examples.
pub const segmentation = 3  // none

const version = "1.0"
const protocol_revision = 14

// How many services and object types that revision has.
const service_count = 41
const object_type_count = 55

pub type Device { instance: Instance, pub readonly name: Text }

pub fn Device.new(config: Config) -> Device {
  Device { instance: config.device.instance, name: config.device.name }
}

pub fn Device.id(self) -> ObjectId {
  ObjectId { object_type: standard.device_type, instance: @instance }
}

// Replaces the wildcard device with this one.
pub fn Device.resolve(self, id: ObjectId) -> ObjectId {
  is_wildcard = id.object_type == standard.device_type and id.instance == standard.wildcard_instance
  if is_wildcard { @id() } else { id }
}

// Index 0 of an array is its size.
pub data Reference { object: ObjectId, property: u32, index: u32? = none }

type Contents = single(Value) | array(List<Value>) | encoded_list(List<u8>)

// Returns the encoded value of a property.
pub fn Device.read(self, reference: Reference) -> List<u8> fails ServiceError {
  if reference.object != @id() { fail :unknown_object }
  property =
    Property.all.first_where(each => each.id == reference.property) else fail :unknown_property
  if reference.index is not none and not property.is_array { fail :property_is_not_an_array }

  match @contents(property) {
    :single(value) => tags.application(value)
    :array(items) => encode_array(items, reference.index)
    :encoded_list(bytes) => bytes
  }
}

fn encode_array(items: [Value], index: u32?) -> List<u8> fails ServiceError {
  match index {
    none => items.flat_map(item => tags.application(item))
    some(0) => tags.application(:unsigned(u32(items.size)))
    some(number) => tags.application(items.get(Int(number) - 1) else fail :invalid_array_index)
  }
}

fn Device.contents(self, property: Property) -> Contents {
  match property {
    :object_identifier => :single(:object(@id()))
    :object_name => :single(:text(@name))
    :object_type => :single(:enumerated(standard.device_type))
    :property_list => :array(property_list(Property.all))
    :system_status => :single(:enumerated(0))  // operational
    :vendor_name => :single(:text("Simulated Air Damper Network"))
    :vendor_identifier => :single(:unsigned(vendor_id))
    :model_name => :single(:text("Damper simulator"))
    :firmware_revision | :application_software_version => :single(:text(version))
    :protocol_version => :single(:unsigned(1))
    :protocol_revision => :single(:unsigned(protocol_revision))
    :protocol_services_supported => :single(:bits(services_supported()))
    :protocol_object_types_supported => :single(:bits(object_types_supported()))
    :object_list => :array([:object(@id())])
    :max_apdu_length_accepted => :single(:unsigned(frame.max_apdu_size))
    :segmentation_supported => :single(:enumerated(segmentation))
    :device_address_binding => :encoded_list([])
    :database_revision => :single(:unsigned(1))
  }
}

// Property_List leaves out the four properties that every object has.
fn property_list(properties: [Property]) -> List<Value> {
  properties
    .filter(each => each is not :object_identifier | :object_name | :object_type | :property_list)
    .map(each => Value.enumerated(each.id))
}

fn services_supported() -> List<Bool> {
  List.filled_by(service_count, bit => {
    ConfirmedService.all.any(service => service.choice == bit)
      or UnconfirmedService.all.any(service => service.bit == bit)
  })
}

fn object_types_supported() -> List<Bool> {
  List.filled_by(object_type_count, bit => bit == standard.device_type)
}
