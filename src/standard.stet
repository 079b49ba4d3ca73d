// The numbers that ASHRAE 135 gives to the object types, properties and services that are used
// here.
import ./tags { ObjectType }

pub const device_type: ObjectType = 8

// As a device's instance, this means whichever device receives the request.
pub const wildcard_instance = 4_194_303

pub table Property                | id: u32 | is_array: Bool = false {
  application_software_version    | 12
  device_address_binding          | 30
  firmware_revision               | 44
  max_apdu_length_accepted        | 62
  model_name                      | 70
  object_identifier               | 75
  object_list                     | 76      | true
  object_name                     | 77
  object_type                     | 79
  protocol_object_types_supported | 96
  protocol_services_supported     | 97
  protocol_version                | 98
  segmentation_supported          | 107
  system_status                   | 112
  vendor_identifier               | 120
  vendor_name                     | 121
  protocol_revision               | 139
  database_revision               | 155
  property_list                   | 371     | true
}

// A confirmed service's choice is also its bit in Protocol_Services_Supported.
pub table ConfirmedService | choice: u8 {
  read_property            | 12
}

pub table UnconfirmedService | choice: u8 | bit: Int {
  who_is                     | 8          | 34
}

// The services that this device only sends.
pub const i_am: u8 = 0
