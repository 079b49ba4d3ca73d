// The device and its objects, as clients see them. Each damper is three objects with the same
// instance: an Analog Output for its command, an Analog Input for its position, and a Multi-state
// Value for its actuator's fault.
part device_writes

import ./apdu
import ./config { Config, DamperConfig, Name }
import ./cov { Subscriptions, join_rounds }
import ./damper { Damper, Percent, Priority, Spring, State }
import ./frame
import ./notification { Notification }
import ./refusals { ServiceError }
import ./sensor { Override, Reliability, Sensor }
import ./standard { ConfirmedService, Property, StatusFlags, UnconfirmedService }
import ./standard { analog_input_type, analog_output_type, device_type, multi_state_value_type }
import ./subscription { Reading, Subscription, SubscriptionKey, answer_timeout }
import ./tags { Instance, ObjectId, ObjectType, ShortText, Value }
import ./transfer

pub const vendor_id = 555   // ASHRAE keeps this one for examples.
pub const segmentation = 1  // It sends segments, but doesn't receive them.

const version = "1.0"
const protocol_revision = 14

// How many services and object types that revision has.
const service_count = 41
const object_type_count = 55

const percent_units = 98

type Installed { config: DamperConfig, damper: Damper, sensor: Sensor = Sensor {} }

pub type Device {
  pub readonly id: ObjectId,
  name: Name,
  dampers: Map<Instance, Installed>,
  pub subscriptions: Subscriptions,
}
  claim every instance, installed in @dampers { installed.config.instance == instance }
  claim @id.object_type == device_type

pub spec fn Device.has_same_dampers(self, before: Device) -> Bool {
  @id == before.id and identical(@dampers, before.dampers)
}

pub fn Device.new(config: Config) -> Device {
  var dampers = Map<Instance, Installed>()
  for each in config.dampers {
    spring = Spring { fail_position: each.fail_position, stroke_seconds: each.spring_seconds }
    damper = Damper(each.relinquish_default, each.stroke_seconds, spring)
    dampers[each.instance] = Installed { config: each, damper }
  }

  id = ObjectId { object_type: device_type, instance: config.device.instance }
  Device { id, name: config.device.name, dampers, subscriptions: Subscriptions() }
}

// Replaces the wildcard device with this one.
pub fn Device.resolve(self, id: ObjectId) -> ObjectId {
  is_wildcard = id.object_type == device_type and id.instance == standard.wildcard_instance
  if is_wildcard { @id } else { id }
}

fn Device.object_list(self) -> List<ObjectId> {
  var ids: List<ObjectId> = [@id]
  for instance, _ in @dampers {
    ids.push(ObjectId { object_type: analog_output_type, instance })
    ids.push(ObjectId { object_type: analog_input_type, instance })
    ids.push(ObjectId { object_type: multi_state_value_type, instance })
  }

  ids
}

type Object = device | command(read Installed) | position(read Installed) | fault(read Installed)

fn Device.find(self, id: ObjectId) -> Object fails ServiceError {
  if id == @id { return :device }
  installed = @dampers.get(id.instance) else fail :unknown_object
  if id.object_type == analog_output_type { return :command(installed) }
  if id.object_type == analog_input_type { return :position(installed) }
  if id.object_type == multi_state_value_type { return :fault(installed) }
  fail :unknown_object
}

pub fn Device.name_of(self, id: ObjectId) -> ShortText fails ServiceError {
  match @find(id) {
    :device => @name
    :command(installed) => installed.config.command_name()
    :position(installed) => installed.config.position_name()
    :fault(installed) => installed.config.fault_name()
  }
}

pub fn Device.object_named(self, name: Str) -> ObjectId? fails ServiceError {
  for id in @object_list() {
    if @name_of(id) == name { return id }
  }

  none
}

fn Object.has(self, property: Property) -> Bool {
  match property.found_in {
    :every_object => true
    :device => self is :device
    :every_point => self is not :device
    :analog_points => self is :command(_) | :position(_)
    :command => self is :command(_)
    :position => self is :position(_)
    :fault => self is :fault(_)
  }
}

fn Object.properties(self) -> List<Property> { Property.all.filter(property => @has(property)) }

pub fn Device.properties(self, id: ObjectId) -> List<Property> fails ServiceError {
  @find(id).properties()
}

// Index 0 of an array is its size.
pub data Reference { object: ObjectId, property: u32, index: u32? = none }

type Contents = single(Value) | array(List<Value>) | empty_list | subscription_list

// Returns the encoded value of a property.
pub fn Device.read(self, reference: Reference, now: MonotonicTime) -> List<u8> fails ServiceError {
  match @contents(reference.object, reference.property, now) {
    :array(items) => encode_array(items, reference.index)
    _ if reference.index is not none => fail :property_is_not_an_array
    :single(value) => tags.application(value)
    :empty_list => []
    :subscription_list => @subscriptions.encode_active(now)
  }
}

fn Device.contents(self, id: ObjectId, property_id: u32, now: MonotonicTime) -> Contents
    fails ServiceError {
  object = @find(id)
  property = Property.all.first_where(each => each.id == property_id) else fail :unknown_property
  match property {
    :object_identifier => :single(:object(id))
    :object_name => :single(:text(@name_of(id)))
    :object_type => :single(:enumerated(id.object_type))
    :property_list => :array(property_list(object))
    else => match object {
      :device => @own_contents(property)
      :command(installed) => installed.command_contents(property)
      :position(installed) => :single(installed.position_value(property, now))
      :fault(installed) => installed.fault_contents(property)
    }
  }
}

// Whether the object is a damper's command or position, and the subscription is a renewal or has
// room.
pub spec fn Device.admits(self, key: SubscriptionKey) -> Bool {
  key.object.object_type <= 1
    and @dampers.has(key.object.instance)
    and (@subscriptions.find(key) is not none or @subscriptions.count() < 20_000)
}

pub fn Device.subscribe(edit self, key: SubscriptionKey, subscription: Subscription)
    fails ServiceError {
  claim @has_same_dampers(old self)
  claim succeeds == (old self).admits(key)
  claim if fails { identical(self, old self) }

  if @find(key.object) is :device | :fault(_) { fail :optional_functionality_not_supported }
  @subscriptions.put(key, subscription)
}

// Whether everyone who was due to hear of this object is sent a notification, or waits in line.
pub spec fn Device.has_served(
  self,
  before: Device,
  object: ObjectId,
  sent: [Notification],
  now: MonotonicTime,
) -> Bool {
  reading = @reading(object, now) else return true
  @subscriptions.has_served(before.subscriptions, reading, sent, now)
}

// Returns the notifications that are due for a damper's objects, if there is such a damper.
pub fn Device.notify(edit self, instance: Instance, now: MonotonicTime) -> List<Notification> {
  claim @has_same_dampers(old self)
  claim @subscriptions.follows(old @subscriptions, result, now)
  claim every object: ObjectId {
    if object.instance == instance { @has_served(old self, object, result, now) }
  }

  installed = @dampers.get(instance) else return []
  installed.notify(edit @subscriptions, now)
}

// The updates that have been waiting for room go first.
pub fn Device.notify_all(edit self, now: MonotonicTime) -> List<Notification> {
  claim @has_same_dampers(old self)
  claim @subscriptions.follows(old @subscriptions, result, now)
  claim every object: ObjectId { @has_served(old self, object, result, now) }

  var notifications = @serve_line(now)
  for _, installed in @dampers {
    invariant @subscriptions.follows(old @subscriptions, notifications, now)
    invariant every key, done in @dampers {
      _rest.has(key) or done.is_served(old @subscriptions, @subscriptions, notifications, now)
    }

    spec before = @subscriptions
    due = installed.notify(edit @subscriptions, now)
    proof join_rounds(old @subscriptions, notifications, before, due, @subscriptions, now)
    notifications.append(due)
  }

  notifications
}

fn Device.serve_line(edit self, now: MonotonicTime) -> List<Notification> {
  claim @has_same_dampers(old self)
  claim @subscriptions.follows(old @subscriptions, result, now)

  var notifications = List<Notification>()
  for key in @subscriptions.call_line(now) {
    invariant @subscriptions.follows(old @subscriptions, notifications, now)

    reading = @reading(key.object, now) else continue
    spec before = @subscriptions
    served = @subscriptions.serve(key, reading, now)
    proof join_rounds(
      old @subscriptions,
      notifications,
      before,
      if served is some(one) { [one] } else { [] },
      @subscriptions,
      now,
    )
    notifications.push(served else continue)
  }

  notifications
}

// Returns none unless the object is a damper's command or position.
pub fn Device.reading(self, object: ObjectId, now: MonotonicTime) -> Reading? {
  claim if @dampers.get(object.instance) is some(installed) and object.object_type <= 1 {
    result is some(reading)
      and reading.object == object
      and reading.increment == installed.config.cov_increment
      and if object.object_type == 1 {
        shows(reading, installed.damper.command(), StatusFlags {}, goal: none)
      } else if installed.sensor.override is some(override) {
        flags = StatusFlags { is_faulty: override.reliability != 0, is_out_of_service: true }
        shows(reading, override.value, flags, goal: none)
      } else {
        shows(
          reading,
          installed.damper.position(now),
          StatusFlags {},
          goal: installed.damper.goal(),
        )
      }
  }

  installed = try @dampers.get(object.instance)
  if object.object_type == analog_output_type { return installed.command_reading() }
  if object.object_type == analog_input_type { return installed.position_reading(now) }
  none
}

spec fn shows(reading: Reading, value: Percent, flags: StatusFlags, goal: Percent?) -> Bool {
  reading.value == value and reading.flags == flags and reading.goal == goal
}

spec fn Installed.is_served(
  self,
  before: Subscriptions,
  after: Subscriptions,
  sent: [Notification],
  now: MonotonicTime,
) -> Bool {
  after.has_served(before, @command_reading(), sent, now)
    and after.has_served(before, @position_reading(now), sent, now)
}

fn Installed.notify(
  self,
  edit subscriptions: Subscriptions,
  now: MonotonicTime,
) -> List<Notification> {
  claim subscriptions.follows(old subscriptions, result, now)
    and subscriptions.keeps_line(old subscriptions)
  claim @is_served(old subscriptions, subscriptions, result, now)

  of_command = subscriptions.notify(@command_reading(), now)
  spec between = subscriptions
  of_position = subscriptions.notify(@position_reading(now), now)
  proof join_rounds(old subscriptions, of_command, between, of_position, subscriptions, now)
  of_command + of_position
}

fn Installed.command_reading(self) -> Reading {
  Reading {
    object: ObjectId { object_type: analog_output_type, instance: @config.instance },
    value: @damper.command(),
    increment: @config.cov_increment,
  }
}

fn Installed.position_reading(self, now: MonotonicTime) -> Reading {
  Reading {
    object: ObjectId { object_type: analog_input_type, instance: @config.instance },
    value: @sensor.value(@damper.position(now)),
    increment: @config.cov_increment,
    goal: if @sensor.is_out_of_service() { none } else { @damper.goal() },
    flags: @sensor.flags(),
  }
}

fn encode_array(items: [Value], index: u32?) -> List<u8> fails ServiceError {
  match index {
    none => items.flat_map(item => tags.application(item))
    some(0) => tags.application(:unsigned(u64(items.size)))
    some(number) => tags.application(items.get(Int(number) - 1) else fail :invalid_array_index)
  }
}

// Property_List leaves out the four properties that every object has.
fn property_list(object: Object) -> List<Value> {
  object.properties()
    .filter(property => property.found_in != :every_object)
    .map(property => Value.enumerated(property.id))
}

fn Device.own_contents(self, property: Property) -> Contents fails ServiceError {
  match property {
    :system_status => :single(:enumerated(0))  // operational
    :vendor_name => :single(:text("Simulated Air Damper Network"))
    :vendor_identifier => :single(:unsigned(vendor_id))
    :model_name => :single(:text("Damper simulator"))
    :firmware_revision | :application_software_version => :single(:text(version))
    :protocol_version => :single(:unsigned(1))
    :protocol_revision => :single(:unsigned(protocol_revision))
    :protocol_services_supported => :single(:bits(services_supported()))
    :protocol_object_types_supported => :single(:bits(object_types_supported()))
    :object_list => :array(@object_list().map(id => Value.object(id)))
    :max_apdu_length_accepted => :single(:unsigned(frame.max_apdu_size))
    :segmentation_supported => :single(:enumerated(segmentation))
    :max_segments_accepted => :single(:unsigned(1))
    :apdu_segment_timeout => :single(:unsigned(u32(transfer.segment_timeout.ms())))
    :apdu_timeout => :single(:unsigned(u32(answer_timeout.ms())))
    :number_of_apdu_retries => :single(:unsigned(apdu.max_retries))
    :device_address_binding => :empty_list
    :active_cov_subscriptions => :subscription_list
    :database_revision => :single(:unsigned(1))
    else => fail :unknown_property
  }
}

fn services_supported() -> List<Bool> {
  List.filled_by(service_count, bit => {
    ConfirmedService.all.any(service => service.choice == bit)
      or UnconfirmedService.all.any(service => service.bit == bit)
  })
}

fn object_types_supported() -> List<Bool> {
  List.filled_by(object_type_count, bit => {
    [analog_input_type, analog_output_type, device_type, multi_state_value_type].any(
      object_type => object_type == bit
    )
  })
}

fn Installed.command_contents(self, property: Property) -> Contents fails ServiceError {
  match property {
    :present_value => :single(:real(@damper.command()))
    :priority_array => :array(@damper.slots.map(slot => slot_value(slot)))
    :relinquish_default => :single(:real(@damper.relinquish_default))
    else => :single(@analog_value(property))
  }
}

fn slot_value(slot: Percent?) -> Value {
  if slot is some(value) { :real(value) } else { :null }
}

// This shares its reading with subscribers, so that they follow just what a read gives.
fn Installed.position_value(self, property: Property, now: MonotonicTime) -> Value
    fails ServiceError {
  match property {
    :present_value => :real(@position_reading(now).value)
    :status_flags => @position_reading(now).flags.encoded()
    :out_of_service => :boolean(@sensor.is_out_of_service())
    :reliability => :enumerated(@sensor.reliability())
    else => @analog_value(property)
  }
}

fn Installed.fault_contents(self, property: Property) -> Contents fails ServiceError {
  match property {
    :present_value => :single(:unsigned(@damper.state.number()))
    :number_of_states => :single(:unsigned(u64(State.all.size)))
    :state_text => :array(State.all.map(state => Value.text(state.name)))
    else => :single(point_value(property))
  }
}

fn Installed.analog_value(self, property: Property) -> Value fails ServiceError {
  match property {
    :units => :enumerated(percent_units)
    :min_pres_value => :real(0.0)
    :max_pres_value => :real(100.0)
    :cov_increment => :real(@config.cov_increment)
    else => point_value(property)
  }
}

fn point_value(property: Property) -> Value fails ServiceError {
  match property {
    :status_flags => StatusFlags {}.encoded()
    :event_state => :enumerated(0)  // normal
    :out_of_service => :boolean(false)
    else => fail :unknown_property
  }
}
