// The device and its objects, as clients see them. Each damper is three objects with the same
// instance: an Analog Output for its command, an Analog Input for its position, and a Multi-state
// Value for its actuator's fault.
part device_notifications, device_reads, device_writes

import ./apdu
import ./config { Config, DamperConfig, Name }
import ./cov { Subscriptions, join_rounds }
import ./damper { Damper, Percent, Priority, Spring, State }
import ./frame
import ./notification { Notification }
import ./refusals { ServiceError }
import ./sensor { Override, Reliability, Sensor }
import ./standard { ConfirmedService, Property, StatusFlags, UnconfirmedService }
import ./standard { analog_input_type, analog_output_type, device_type, multi_state_value_type }
import ./subscription { Reading, Subscription, SubscriptionKey, answer_timeout }
import ./tags { Instance, ObjectId, ObjectType, ShortText, Value }
import ./transfer

pub const vendor_id = 555   // ASHRAE keeps this one for examples.
pub const segmentation = 1  // It sends segments, but doesn't receive them.

type Installed { config: DamperConfig, damper: Damper, sensor: Sensor = Sensor {} }

pub type Device {
  pub readonly id: ObjectId,
  name: Name,
  dampers: Map<Instance, Installed>,
  pub subscriptions: Subscriptions,
}
  claim every instance, installed in @dampers { installed.config.instance == instance }
  claim @id.object_type == device_type

pub spec fn Device.has_same_dampers(self, before: Device) -> Bool {
  @id == before.id and identical(@dampers, before.dampers)
}

pub fn Device.new(config: Config) -> Device {
  var dampers = Map<Instance, Installed>()
  for each in config.dampers {
    spring = Spring { fail_position: each.fail_position, stroke_seconds: each.spring_seconds }
    damper = Damper(each.relinquish_default, each.stroke_seconds, spring)
    dampers[each.instance] = Installed { config: each, damper }
  }

  id = ObjectId { object_type: device_type, instance: config.device.instance }
  Device { id, name: config.device.name, dampers, subscriptions: Subscriptions() }
}

// Replaces the wildcard device with this one.
pub fn Device.resolve(self, id: ObjectId) -> ObjectId {
  is_wildcard = id.object_type == device_type and id.instance == standard.wildcard_instance
  if is_wildcard { @id } else { id }
}

fn Device.object_list(self) -> List<ObjectId> {
  var ids: List<ObjectId> = [@id]
  for instance, _ in @dampers {
    ids.push(ObjectId { object_type: analog_output_type, instance })
    ids.push(ObjectId { object_type: analog_input_type, instance })
    ids.push(ObjectId { object_type: multi_state_value_type, instance })
  }

  ids
}

type Object = device | command(read Installed) | position(read Installed) | fault(read Installed)

fn Device.find(self, id: ObjectId) -> Object fails ServiceError {
  if id == @id { return :device }
  installed = @dampers.get(id.instance) else fail :unknown_object
  if id.object_type == analog_output_type { return :command(installed) }
  if id.object_type == analog_input_type { return :position(installed) }
  if id.object_type == multi_state_value_type { return :fault(installed) }
  fail :unknown_object
}

pub fn Device.name_of(self, id: ObjectId) -> ShortText fails ServiceError {
  match @find(id) {
    :device => @name
    :command(installed) => installed.config.command_name()
    :position(installed) => installed.config.position_name()
    :fault(installed) => installed.config.fault_name()
  }
}

pub fn Device.object_named(self, name: Str) -> ObjectId? fails ServiceError {
  for id in @object_list() {
    if @name_of(id) == name { return id }
  }

  none
}

// These two are what subscribers follow. A read of the position gives the second too.
fn Installed.command_reading(self) -> Reading {
  Reading {
    object: ObjectId { object_type: analog_output_type, instance: @config.instance },
    value: @damper.command(),
    increment: @config.cov_increment,
  }
}

fn Installed.position_reading(self, now: MonotonicTime) -> Reading {
  Reading {
    object: ObjectId { object_type: analog_input_type, instance: @config.instance },
    value: @sensor.value(@damper.position(now)),
    increment: @config.cov_increment,
    goal: if @sensor.is_out_of_service() { none } else { @damper.goal() },
    flags: @sensor.flags(),
  }
}
