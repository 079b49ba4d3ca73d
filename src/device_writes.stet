// The properties that clients can write, and what each write does.
part of device

// A write is for the Present_Value of a damper's Analog Output, with a null or a percentage.
pub spec fn Device.accepts(self, reference: Reference, encoded: [u8]) -> Bool {
  reference.object.object_type == 1
    and @dampers.has(reference.object.instance)
    and reference.property == 85
    and reference.index is none
    and decode_command(encoded) succeeds
}

// One slot of one damper has this value. Nothing else has changed, and the flap hasn't jumped.
pub spec fn Device.has_written(
  self,
  before: Device,
  instance: Instance,
  priority: Priority,
  value: Percent?,
  now: MonotonicTime,
) -> Bool {
  earlier = before.dampers.get(instance) else return false
  later = @dampers.get(instance) else return false
  @id == before.id
    and later.damper.slots[priority - 1] == value
    and (every index in 0..16 {
      index == priority - 1 or later.damper.slots[index] == earlier.damper.slots[index]
    })
    and later.damper.relinquish_default == earlier.damper.relinquish_default
    and later.damper.position(now) == earlier.damper.position(now)
    and identical(later.config, earlier.config)
    and every other: Instance {
      other == instance or identical(@dampers.get(other), before.dampers.get(other))
    }
}

// Commands a damper, or releases a slot. No other property can be written.
pub fn Device.write(
  edit self,
  reference: Reference,
  encoded: [u8],
  priority: Priority,
  now: MonotonicTime,
) fails ServiceError {
  claim if fails { identical(self, old self) }
  claim identical(@subscriptions, old @subscriptions)
  claim succeeds == (old self).accepts(reference, encoded)
  claim if succeeds {
    @has_written(old self, reference.object.instance, priority, decode_command(encoded), now)
  }

  is_command = reference.object.object_type == analog_output_type
    and reference.property == Property.present_value.id
  if not is_command or reference.index is not none {
    // If it can't be read either, that's the better reason to give.
    _ = @read(reference, now)
    fail :write_access_denied
  }

  edit installed = @dampers.get(reference.object.instance) else fail :unknown_object
  installed.damper.write(priority, decode_command(encoded), now)
}

// Returns none for a null, which releases a slot.
pub fn decode_command(encoded: [u8]) -> Percent? fails ServiceError {
  if tags.is_null(encoded) { return none }
  number = tags.real_from(encoded) else fail :invalid_data_type
  percent = Percent.of(number) else fail :value_out_of_range
  percent
}
