// The ways in which BACnet says no. The codes are those of ASHRAE 135, clause 21.

// The request itself is malformed, or asks for a service that the device doesn't have.
pub table Reject             | code: u8 {
  invalid_tag                | 4
  missing_required_parameter | 5
  parameter_out_of_range     | 6
  too_many_arguments         | 7
}
