// The ways in which BACnet says no. The codes are those of ASHRAE 135, clause 21.

// The request itself is malformed, or asks for a service that the device doesn't have.
pub table Reject             | code: u8 {
  invalid_tag                | 4
  missing_required_parameter | 5
  parameter_out_of_range     | 6
  too_many_arguments         | 7
  unrecognized_service       | 9
}

// The request was understood, but can't be carried out. Class 1 is for objects, 2 for properties
// and 3 for resources.
pub table ServiceError                 | class: u8 | code: u8 {
  unknown_object                       | 1         | 31
  unknown_property                     | 2         | 32
  invalid_array_index                  | 2         | 42
  property_is_not_an_array             | 2         | 50
  invalid_data_type                    | 2         | 9
  value_out_of_range                   | 2         | 37
  write_access_denied                  | 2         | 40
  optional_functionality_not_supported | 1         | 45
  no_space_to_add_list_element         | 3         | 19
}

// The request or its reply can't be carried.
pub table Abort              | code: u8 {
  other                      | 0
  buffer_overflow            | 1
  invalid_apdu_in_this_state | 2
  segmentation_not_supported | 4
  window_size_out_of_range   | 7
  out_of_resources           | 9
  tsm_timeout                | 10
}
