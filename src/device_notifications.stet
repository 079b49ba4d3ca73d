// Which objects take subscriptions, and the rounds of notifications to their subscribers.
part of device

// Whether the object is a damper's command or position, and the subscription is a renewal or has
// room.
pub spec fn Device.admits(self, key: SubscriptionKey) -> Bool {
  key.object.object_type <= 1
    and @dampers.has(key.object.instance)
    and (@subscriptions.find(key) is not none or @subscriptions.count() < 20_000)
}

pub fn Device.subscribe(edit self, key: SubscriptionKey, subscription: Subscription)
    fails ServiceError {
  claim @has_same_dampers(old self)
  claim succeeds == (old self).admits(key)
  claim if fails { identical(self, old self) }

  if @find(key.object) is :device | :fault(_) { fail :optional_functionality_not_supported }
  @subscriptions.put(key, subscription)
}

// Whether everyone who was due to hear of this object is sent a notification, or waits in line.
pub spec fn Device.has_served(
  self,
  before: Device,
  object: ObjectId,
  sent: [Notification],
  now: MonotonicTime,
) -> Bool {
  reading = @reading(object, now) else return true
  @subscriptions.has_served(before.subscriptions, reading, sent, now)
}

// Returns the notifications that are due for a damper's objects, if there is such a damper.
pub fn Device.notify(edit self, instance: Instance, now: MonotonicTime) -> List<Notification> {
  claim @has_same_dampers(old self)
  claim @subscriptions.follows(old @subscriptions, result, now)
  claim every object: ObjectId {
    if object.instance == instance { @has_served(old self, object, result, now) }
  }

  installed = @dampers.get(instance) else return []
  installed.notify(edit @subscriptions, now)
}

// The updates that have been waiting for room go first.
pub fn Device.notify_all(edit self, now: MonotonicTime) -> List<Notification> {
  claim @has_same_dampers(old self)
  claim @subscriptions.follows(old @subscriptions, result, now)
  claim every object: ObjectId { @has_served(old self, object, result, now) }

  var notifications = @serve_line(now)
  for _, installed in @dampers {
    invariant @subscriptions.follows(old @subscriptions, notifications, now)
    invariant every key, done in @dampers {
      _rest.has(key) or done.is_served(old @subscriptions, @subscriptions, notifications, now)
    }

    spec before = @subscriptions
    due = installed.notify(edit @subscriptions, now)
    proof join_rounds(old @subscriptions, notifications, before, due, @subscriptions, now)
    notifications.append(due)
  }

  notifications
}

fn Device.serve_line(edit self, now: MonotonicTime) -> List<Notification> {
  claim @has_same_dampers(old self)
  claim @subscriptions.follows(old @subscriptions, result, now)

  var notifications = List<Notification>()
  for key in @subscriptions.call_line(now) {
    // Each turn is a round of its own, which joins those before it.
    invariant @subscriptions.follows(old @subscriptions, notifications, now)

    reading = @reading(key.object, now) else continue
    spec before = @subscriptions
    served = @subscriptions.serve(key, reading, now)
    proof join_rounds(
      old @subscriptions,
      notifications,
      before,
      if served is some(one) { [one] } else { [] },
      @subscriptions,
      now,
    )
    notifications.push(served else continue)
  }

  notifications
}

// Returns none unless the object is a damper's command or position.
pub fn Device.reading(self, object: ObjectId, now: MonotonicTime) -> Reading? {
  claim if @dampers.get(object.instance) is some(installed) and object.object_type <= 1 {
    result is some(reading)
      and reading.object == object
      and reading.increment == installed.config.cov_increment
      and if object.object_type == 1 {
        shows(reading, installed.damper.command(), StatusFlags {}, goal: none)
      } else if installed.sensor.override is some(override) {
        flags = StatusFlags { is_faulty: override.reliability != 0, is_out_of_service: true }
        shows(reading, override.value, flags, goal: none)
      } else {
        shows(
          reading,
          installed.damper.position(now),
          StatusFlags {},
          goal: installed.damper.goal(),
        )
      }
  }

  installed = try @dampers.get(object.instance)
  if object.object_type == analog_output_type { return installed.command_reading() }
  if object.object_type == analog_input_type { return installed.position_reading(now) }
  none
}

spec fn shows(reading: Reading, value: Percent, flags: StatusFlags, goal: Percent?) -> Bool {
  reading.value == value and reading.flags == flags and reading.goal == goal
}

spec fn Installed.is_served(
  self,
  before: Subscriptions,
  after: Subscriptions,
  sent: [Notification],
  now: MonotonicTime,
) -> Bool {
  after.has_served(before, @command_reading(), sent, now)
    and after.has_served(before, @position_reading(now), sent, now)
}

fn Installed.notify(
  self,
  edit subscriptions: Subscriptions,
  now: MonotonicTime,
) -> List<Notification> {
  claim subscriptions.follows(old subscriptions, result, now)
    and subscriptions.keeps_line(old subscriptions)
  claim @is_served(old subscriptions, subscriptions, result, now)

  of_command = subscriptions.notify(@command_reading(), now)
  spec between = subscriptions
  of_position = subscriptions.notify(@position_reading(now), now)
  proof join_rounds(old subscriptions, of_command, between, of_position, subscriptions, now)
  of_command + of_position
}
