// The properties that each object has, and the value of each.
part of device

const version = "1.0"
const protocol_revision = 14

// How many services and object types that revision has.
const service_count = 41
const object_type_count = 55

const percent_units = 98

fn Object.has(self, property: Property) -> Bool {
  match property.found_in {
    :every_object => true
    :device => self is :device
    :every_point => self is not :device
    :analog_points => self is :command(_) | :position(_)
    :command => self is :command(_)
    :position => self is :position(_)
    :fault => self is :fault(_)
  }
}

fn Object.properties(self) -> List<Property> { Property.all.filter(property => @has(property)) }

pub fn Device.properties(self, id: ObjectId) -> List<Property> fails ServiceError {
  @find(id).properties()
}

// Index 0 of an array is its size.
pub data Reference { object: ObjectId, property: u32, index: u32? = none }

type Contents = single(Value) | array(List<Value>) | empty_list | subscription_list

// Returns the encoded value of a property.
pub fn Device.read(self, reference: Reference, now: MonotonicTime) -> List<u8> fails ServiceError {
  match @contents(reference.object, reference.property, now) {
    :array(items) => encode_array(items, reference.index)
    _ if reference.index is not none => fail :property_is_not_an_array
    :single(value) => tags.application(value)
    :empty_list => []
    :subscription_list => @subscriptions.encode_active(now)
  }
}

fn Device.contents(self, id: ObjectId, property_id: u32, now: MonotonicTime) -> Contents
    fails ServiceError {
  object = @find(id)
  property = Property.all.first_where(each => each.id == property_id) else fail :unknown_property
  match property {
    :object_identifier => :single(:object(id))
    :object_name => :single(:text(@name_of(id)))
    :object_type => :single(:enumerated(id.object_type))
    :property_list => :array(property_list(object))
    else => match object {
      :device => @own_contents(property)
      :command(installed) => installed.command_contents(property)
      :position(installed) => :single(installed.position_value(property, now))
      :fault(installed) => installed.fault_contents(property)
    }
  }
}

fn encode_array(items: [Value], index: u32?) -> List<u8> fails ServiceError {
  match index {
    none => items.flat_map(item => tags.application(item))
    some(0) => tags.application(:unsigned(u64(items.size)))
    some(number) => tags.application(items.get(Int(number) - 1) else fail :invalid_array_index)
  }
}

// Property_List leaves out the four properties that every object has.
fn property_list(object: Object) -> List<Value> {
  object.properties()
    .filter(property => property.found_in != :every_object)
    .map(property => Value.enumerated(property.id))
}

fn Device.own_contents(self, property: Property) -> Contents fails ServiceError {
  match property {
    :system_status => :single(:enumerated(0))  // operational
    :vendor_name => :single(:text("Simulated Air Damper Network"))
    :vendor_identifier => :single(:unsigned(vendor_id))
    :model_name => :single(:text("Damper simulator"))
    :firmware_revision | :application_software_version => :single(:text(version))
    :protocol_version => :single(:unsigned(1))
    :protocol_revision => :single(:unsigned(protocol_revision))
    :protocol_services_supported => :single(:bits(services_supported()))
    :protocol_object_types_supported => :single(:bits(object_types_supported()))
    :object_list => :array(@object_list().map(id => Value.object(id)))
    :max_apdu_length_accepted => :single(:unsigned(frame.max_apdu_size))
    :segmentation_supported => :single(:enumerated(segmentation))
    :max_segments_accepted => :single(:unsigned(1))
    :apdu_segment_timeout => :single(:unsigned(u32(transfer.segment_timeout.ms())))
    :apdu_timeout => :single(:unsigned(u32(answer_timeout.ms())))
    :number_of_apdu_retries => :single(:unsigned(apdu.max_retries))
    :device_address_binding => :empty_list
    :active_cov_subscriptions => :subscription_list
    :database_revision => :single(:unsigned(1))
    else => fail :unknown_property
  }
}

fn services_supported() -> List<Bool> {
  List.filled_by(service_count, bit => {
    ConfirmedService.all.any(service => service.choice == bit)
      or UnconfirmedService.all.any(service => service.bit == bit)
  })
}

fn object_types_supported() -> List<Bool> {
  List.filled_by(object_type_count, bit => {
    [analog_input_type, analog_output_type, device_type, multi_state_value_type].any(
      object_type => object_type == bit
    )
  })
}

fn Installed.command_contents(self, property: Property) -> Contents fails ServiceError {
  match property {
    :present_value => :single(:real(@damper.command()))
    :priority_array => :array(@damper.slots.map(slot => slot_value(slot)))
    :relinquish_default => :single(:real(@damper.relinquish_default))
    else => :single(@analog_value(property))
  }
}

fn slot_value(slot: Percent?) -> Value {
  if slot is some(value) { :real(value) } else { :null }
}

// This shares its reading with subscribers, so that they follow just what a read gives.
fn Installed.position_value(self, property: Property, now: MonotonicTime) -> Value
    fails ServiceError {
  match property {
    :present_value => :real(@position_reading(now).value)
    :status_flags => @position_reading(now).flags.encoded()
    :out_of_service => :boolean(@sensor.is_out_of_service())
    :reliability => :enumerated(@sensor.reliability())
    else => @analog_value(property)
  }
}

fn Installed.fault_contents(self, property: Property) -> Contents fails ServiceError {
  match property {
    :present_value => :single(:unsigned(@damper.state.number()))
    :number_of_states => :single(:unsigned(u64(State.all.size)))
    :state_text => :array(State.all.map(state => Value.text(state.name)))
    else => :single(point_value(property))
  }
}

fn Installed.analog_value(self, property: Property) -> Value fails ServiceError {
  match property {
    :units => :enumerated(percent_units)
    :min_pres_value => :real(0.0)
    :max_pres_value => :real(100.0)
    :cov_increment => :real(@config.cov_increment)
    else => point_value(property)
  }
}

fn point_value(property: Property) -> Value fails ServiceError {
  match property {
    :status_flags => StatusFlags {}.encoded()
    :event_state => :enumerated(0)  // normal
    :out_of_service => :boolean(false)
    else => fail :unknown_property
  }
}
