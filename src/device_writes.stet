// The properties that clients can write, and what each write does.
part of device

table Writable   | object_type: ObjectType | property: Property {
  command        | analog_output_type      | :present_value
  fallback       | analog_output_type      | :relinquish_default
  state          | multi_state_value_type  | :present_value
  out_of_service | analog_input_type       | :out_of_service
  sensor_value   | analog_input_type       | :present_value
  reliability    | analog_input_type       | :reliability
}

// Whether a write is valid. The numbers are the standard's, so that a slip in the table would show.
pub spec fn Device.accepts(self, reference: Reference, encoded: [u8]) -> Bool {
  installed = @dampers.get(reference.object.instance) else return false
  reference.index is none and match (reference.object.object_type, reference.property) {
    (1, 85) => decode_command(encoded) succeeds
    (1, 104) => decode_percent(encoded) succeeds
    (19, 85) => decode_state(encoded) succeeds
    (0, 81) => decode_boolean(encoded) succeeds
    (0, 85) => installed.sensor.override is not none and decode_percent(encoded) succeeds
    (0, 103) => installed.sensor.override is not none and decode_reliability(encoded) succeeds
    else => false
  }
}

// A valid write has been carried out. Nothing else has changed, and the flap hasn't jumped.
pub spec fn Device.has_written(
  self,
  before: Device,
  reference: Reference,
  encoded: [u8],
  priority: Priority,
  now: MonotonicTime,
) -> Bool {
  instance = reference.object.instance
  earlier = before.dampers.get(instance) else return false
  later = @dampers.get(instance) else return false
  @id == before.id
    and later.damper.position(now) == earlier.damper.position(now)
    and identical(later.config, earlier.config)
    and (every other: Instance {
      other == instance or identical(@dampers.get(other), before.dampers.get(other))
    })
    and match (reference.object.object_type, reference.property) {
      (1, 85) => decode_command(encoded) returns value and later.has_slot(earlier, priority, value)
      (1, 104) => decode_percent(encoded) returns value and later.has_fallback(earlier, value)
      (19, 85) => decode_state(encoded) returns state and later.has_state(earlier, state)
      (0, 81) => decode_boolean(encoded) returns is_out and later.has_service(earlier, is_out, now)
      (0, 85) => decode_percent(encoded) returns value
        and earlier.sensor.override is some(override)
        and later.has_override(earlier, Override { ..override, value })
      (0, 103) => decode_reliability(encoded) returns reliability
        and earlier.sensor.override is some(override)
        and later.has_override(earlier, Override { ..override, reliability })
      else => false
    }
}

spec fn Installed.has_slot(self, before: Installed, priority: Priority, value: Percent?) -> Bool {
  @damper.slots[priority - 1] == value
    and (every index in 0..16 {
      index == priority - 1 or @damper.slots[index] == before.damper.slots[index]
    })
    and identical(@damper.relinquish_default, before.damper.relinquish_default)
    and @damper.state == before.damper.state
    and identical(@sensor, before.sensor)
}

// A new fallback is in force at once if every slot is empty, and never beats one that's filled.
spec fn Installed.has_fallback(self, before: Installed, value: Percent) -> Bool {
  is_commanded = any slot in before.damper.slots { slot is not none }
  identical(@damper.relinquish_default, value)
    and @damper.command() == (if is_commanded { before.damper.command() } else { value })
    and identical(@damper.slots, before.damper.slots)
    and @damper.state == before.damper.state
    and identical(@sensor, before.sensor)
    and if identical(value, before.damper.relinquish_default) { identical(self, before) }
}

spec fn Installed.has_state(self, before: Installed, state: State) -> Bool {
  @damper.state == state
    and identical(@damper.slots, before.damper.slots)
    and identical(@damper.relinquish_default, before.damper.relinquish_default)
    and @damper.command() == before.damper.command()
    and identical(@sensor, before.sensor)
    and if state == before.damper.state { identical(self, before) }
}

// A sensor freezes where the flap is, unless it's out of service already.
spec fn Installed.has_service(self, before: Installed, is_out: Bool, now: MonotonicTime) -> Bool {
  frozen = before.sensor.override
    else Override { value: before.damper.position(now), reliability: 0 }
  @has_override(before, if is_out { frozen } else { none })
}

// A write to a sensor leaves its damper exactly as it was, so the flap moves as it would have.
spec fn Installed.has_override(self, before: Installed, override: Override?) -> Bool {
  identical(@sensor.override, override) and identical(@damper, before.damper)
}

// Only a command has any use for its priority.
pub fn Device.write(
  edit self,
  reference: Reference,
  encoded: [u8],
  priority: Priority,
  now: MonotonicTime,
) fails ServiceError {
  claim if fails { identical(self, old self) }
  claim identical(@subscriptions, old @subscriptions)
  claim succeeds == (old self).accepts(reference, encoded)
  claim if succeeds { @has_written(old self, reference, encoded, priority, now) }

  writable = writable_at(reference) else {
    // If it can't be read either, that's the better reason to give.
    _ = @read(reference, now)
    fail :write_access_denied
  }

  edit installed = @dampers.get(reference.object.instance) else fail :unknown_object
  match writable {
    :command => installed.damper.write(priority, decode_command(encoded), now)
    :fallback => installed.damper.set_relinquish_default(decode_percent(encoded), now)
    :state => installed.damper.set_state(decode_state(encoded), now)
    :out_of_service =>
      installed.sensor.set_out_of_service(decode_boolean(encoded), installed.damper.position(now))
    :sensor_value => {
      edit override = installed.sensor.override else fail :write_access_denied
      override.value = decode_percent(encoded)
    }
    :reliability => {
      edit override = installed.sensor.override else fail :write_access_denied
      override.reliability = decode_reliability(encoded)
    }
  }
}

fn writable_at(reference: Reference) -> Writable? {
  if reference.index is not none { return none }
  Writable.all.first_where(each => {
    each.object_type == reference.object.object_type and each.property.id == reference.property
  })
}

// Returns none for a null, which releases a slot.
fn decode_command(encoded: [u8]) -> Percent? fails ServiceError {
  if tags.is_null(encoded) { return none }
  decode_percent(encoded)
}

fn decode_percent(encoded: [u8]) -> Percent fails ServiceError {
  number = tags.real_from(encoded) else fail :invalid_data_type
  Percent.of(number) else fail :value_out_of_range
}

fn decode_state(encoded: [u8]) -> State fails ServiceError {
  unsigned = tags.unsigned_from(encoded) else fail :invalid_data_type
  :fits(number) = unsigned else fail :value_out_of_range
  State.all.first_where(state => state.number() == number) else fail :value_out_of_range
}

fn decode_boolean(encoded: [u8]) -> Bool fails ServiceError {
  tags.boolean_from(encoded) else fail :invalid_data_type
}

fn decode_reliability(encoded: [u8]) -> Reliability fails ServiceError {
  enumerated = tags.enumerated_from(encoded) else fail :invalid_data_type
  :fits(number) = enumerated else fail :value_out_of_range
  Reliability.of(number) else fail :value_out_of_range
}
