// The numbers that ASHRAE 135 gives to the object types, properties and services that are used
// here.
import ./tags { ObjectType, Value }

pub const analog_input_type: ObjectType = 0
pub const analog_output_type: ObjectType = 1
pub const device_type: ObjectType = 8
pub const multi_state_value_type: ObjectType = 19

// As a device's instance, this means whichever device receives the request.
pub const wildcard_instance = 4_194_303

pub data StatusFlags { is_faulty: Bool = false, is_out_of_service: Bool = false }

// The other two bits are in-alarm and overridden, which no object here ever is.
pub fn StatusFlags.encoded(self) -> Value { :bits([false, @is_faulty, false, @is_out_of_service]) }

// Which of this device's objects have a property. A damper's three objects are its points.
pub type FoundIn = every_object | device | every_point | analog_points | command | position | fault

pub table Property                | id: u32 | found_in: FoundIn | is_required: Bool = true {
  object_identifier               | 75      | :every_object
  object_name                     | 77      | :every_object
  object_type                     | 79      | :every_object
  property_list                   | 371     | :every_object
  system_status                   | 112     | :device
  vendor_name                     | 121     | :device
  vendor_identifier               | 120     | :device
  model_name                      | 70      | :device
  firmware_revision               | 44      | :device
  application_software_version    | 12      | :device
  protocol_version                | 98      | :device
  protocol_revision               | 139     | :device
  protocol_services_supported     | 97      | :device
  protocol_object_types_supported | 96      | :device
  object_list                     | 76      | :device
  max_apdu_length_accepted        | 62      | :device
  segmentation_supported          | 107     | :device
  max_segments_accepted           | 167     | :device
  apdu_segment_timeout            | 10      | :device
  apdu_timeout                    | 11      | :device
  number_of_apdu_retries          | 73      | :device
  device_address_binding          | 30      | :device
  database_revision               | 155     | :device
  active_cov_subscriptions        | 152     | :device
  present_value                   | 85      | :every_point
  status_flags                    | 111     | :every_point
  event_state                     | 36      | :every_point
  out_of_service                  | 81      | :every_point
  units                           | 117     | :analog_points
  min_pres_value                  | 69      | :analog_points    | false
  max_pres_value                  | 65      | :analog_points    | false
  cov_increment                   | 22      | :analog_points    | false
  priority_array                  | 87      | :command
  relinquish_default              | 104     | :command
  reliability                     | 103     | :position         | false
  number_of_states                | 74      | :fault
  state_text                      | 110     | :fault            | false
}

// In ReadPropertyMultiple, these ids each stand for several properties.
pub table PropertyGroup | id: u32 {
  all_properties        | 8
  optional              | 80
  required              | 105
}

// A confirmed service's choice is also its bit in Protocol_Services_Supported.
pub table ConfirmedService | choice: u8 {
  read_property            | 12
  write_property           | 15
  read_property_multiple   | 14
  subscribe_cov            | 5
}

pub table UnconfirmedService | choice: u8 | bit: Int {
  who_is                     | 8          | 34
  who_has                    | 7          | 33
}

// The services that this device only sends.
pub const i_am: u8 = 0
pub const i_have: u8 = 1
pub const unconfirmed_cov_notification: u8 = 2
pub const confirmed_cov_notification: u8 = 1
