// One damper: its sixteen command slots, and the flap that moves toward the command in force unless
// its actuator has failed.

// How far open a damper is. It's an F32 so that a command reads back exactly as it was written.
pub type Percent = F32 where 0.0 <= it <= 100.0, "must be from 0 to 100"

// Where the flap is. In an F32, a slow flap's travel between two commands would be rounded away.
type Place = F64 where 0.0 <= it <= 100.0

// 1 is the most urgent.
pub type Priority = Int where 1 <= it <= 16

// How long the flap takes to go from shut to fully open.
pub type StrokeSeconds = F64 where 0.001 <= it <= 1e6, "must be from 0.001 to 1000000"

// Clients know each state of the actuator by its name, and by its number from 1.
pub type State = working | jammed | unpowered

pub fn State.number(self) -> u64 { u64(Int(self) + 1) }

// Where the flap goes without power, and how long a whole stroke then takes.
pub data Spring { fail_position: Percent, stroke_seconds: StrokeSeconds }

// The flap's position is worked out from where it was when its move began, so it doesn't depend on
// how often anyone looks or writes.
pub type Damper {
  pub readonly slots: [Percent?; 16],
  pub readonly relinquish_default: Percent,
  pub readonly state: State,
  stroke_seconds: StrokeSeconds,
  spring: Spring,
  origin: Place,
  left_origin_at: MonotonicTime,
}

// A new damper works, and is at rest at its relinquish default.
pub fn Damper.new(
  relinquish_default: Percent,
  stroke_seconds: StrokeSeconds,
  spring: Spring,
) -> Damper {
  claim every slot in result.slots { slot is none }
  claim result.relinquish_default == relinquish_default and result.origin == F64(relinquish_default)
  claim result.state == :working

  Damper {
    slots: [none; 16],
    relinquish_default,
    state: :working,
    stroke_seconds,
    spring,
    origin: F64(relinquish_default),
    left_origin_at: MonotonicTime.distant_past(),
  }
}

// Returns the command in force, which a working damper obeys.
pub fn Damper.command(self) -> Percent {
  claim every index in 0..16 {
    if @slots[index] is some(value) and (every earlier in 0..index { @slots[earlier] is none }) {
      result == value
    }
  }

  claim if (every slot in @slots { slot is none }) { result == @relinquish_default }

  for slot in @slots {
    if slot is some(value) { return value }
  }

  @relinquish_default
}

// Fills a slot, or releases it if `value` is none.
pub fn Damper.write(edit self, priority: Priority, value: Percent?, now: MonotonicTime) {
  claim @slots[priority - 1] == value
  claim every index in 0..16 {
    index == priority - 1 or @slots[index] == (old @slots)[index]
  }

  claim @relinquish_default == old @relinquish_default and @stroke_seconds == old @stroke_seconds
  claim @state == old @state and identical(@spring, old @spring)

  // The flap doesn't jump.
  claim @position(now) == (old self).position(now) by { same_place(self, old self, now) }

  claim @has_followed_command(old self, now)

  (place, command) = (@place(now), @command())
  @slots[priority - 1] = value
  @follow_command(place, command, now)
}

pub fn Damper.set_relinquish_default(edit self, value: Percent, now: MonotonicTime) {
  // The slots, the state and the other settings are left alone, and the flap doesn't jump.
  claim identical(self, Damper {
    ..old self,
    relinquish_default: value,
    origin: @origin,
    left_origin_at: @left_origin_at,
  })

  claim @position(now) == (old self).position(now) by { same_place(self, old self, now) }
  claim @has_followed_command(old self, now)
  claim if identical(value, old @relinquish_default) { identical(self, old self) }

  // A flap that's commanded, jammed or on its spring goes on just as it would have.
  claim if @state != :working or (any slot in @slots { slot is not none }) {
    every later: MonotonicTime { @position(later) == (old self).position(later) }
  }

  (place, command) = (@place(now), @command())
  @relinquish_default = value
  @follow_command(place, command, now)
}

// A working damper starts on a new command from exactly where the flap is. Any other write leaves
// the move as it was.
spec fn Damper.has_followed_command(self, before: Damper, now: MonotonicTime) -> Bool {
  if @state == :working and @command() != before.command() {
    @origin == before.place(now) and @left_origin_at == now
  } else {
    @origin == before.origin and @left_origin_at == before.left_origin_at
  }
}

// Starts a new move if a write calls for one. `place` and `command` are from just before the write.
fn Damper.follow_command(edit self, place: Place, command: Percent, now: MonotonicTime) {
  if @state == :working and @command() != command {
    @origin = place
    @left_origin_at = now
  }
}

// Causes a fault, or clears it.
pub fn Damper.set_state(edit self, state: State, now: MonotonicTime) {
  // The slots and the settings are left alone, and the flap doesn't jump.
  claim identical(self, Damper {
    ..old self,
    state,
    origin: @origin,
    left_origin_at: @left_origin_at,
  })

  claim @position(now) == (old self).position(now)

  claim if state == old @state {
    identical(self, old self)
  } else {
    @origin == (old self).place(now) and @left_origin_at == now
  }

  if state == @state { return }
  @origin = @place(now)
  @left_origin_at = now
  @state = state
}

proof fn same_place(one: Damper, other: Damper, now: MonotonicTime) {
  require one.place(now) == other.place(now)

  claim one.position(now) == other.position(now)
}

// Returns where the flap will come to rest, unless something is written first.
pub fn Damper.goal(self) -> Percent {
  claim every now: MonotonicTime {
    if now > @left_origin_at
        and (now - @left_origin_at).float_seconds() >= @stroke_seconds
        and (now - @left_origin_at).float_seconds() >= @spring.stroke_seconds {
      @position(now) == result
    }
  }

  match @state {
    :working => @command()
    :jammed => F32(@origin)
    :unpowered => @spring.fail_position
  }
}

// Returns where the flap is, as a sensor that's in service gives it.
pub fn Damper.position(self, now: MonotonicTime) -> Percent {
  claim (F64(result) - @place(now)).abs() <= 0.00001

  claim match @state {
    :working => @is_on_way(result, @command(), @stroke_seconds, now)
    :jammed => result == F32(@origin)
    :unpowered => @is_on_way(result, @spring.fail_position, @spring.stroke_seconds, now)
  } by {
    cases @state
  }

  F32(@place(now))
}

// The flap never passes its target or moves away from it, and it's there once it has had the time
// for a whole stroke.
spec fn Damper.is_on_way(
  self,
  position: Percent,
  target: Percent,
  stroke_seconds: StrokeSeconds,
  now: MonotonicTime,
) -> Bool {
  (F32(@origin) <= position <= target or target <= position <= F32(@origin))
    and if now > @left_origin_at and (now - @left_origin_at).float_seconds() >= stroke_seconds {
      position == target
    }
}

// The flap moves toward its goal at the speed of its stroke until it arrives. The tolerance is a
// hundredth of what the slowest flap covers in a microsecond, so even a new command at every
// instant can't hold it up.
spec fn Damper.keeps_speed(
  self,
  place: Place,
  goal: Percent,
  stroke_seconds: StrokeSeconds,
  now: MonotonicTime,
) -> Bool {
  if now <= @left_origin_at { return place == @origin }
  strokes = (now - @left_origin_at).float_seconds() / stroke_seconds
  moved = (place - @origin).abs()
  (@origin <= place <= F64(goal) or F64(goal) <= place <= @origin)
    and moved <= 100.0 * strokes + 1e-12
    and (place == F64(goal) or moved >= 100.0 * strokes - 1e-12)
}

fn Damper.place(self, now: MonotonicTime) -> Place {
  claim match @state {
    :working => @keeps_speed(result, @command(), @stroke_seconds, now)
    :jammed => result == @origin
    :unpowered => @keeps_speed(result, @spring.fail_position, @spring.stroke_seconds, now)
  }

  match @state {
    :working => @place_toward(@command(), @stroke_seconds, now)
    :jammed => @origin
    :unpowered => @place_toward(@spring.fail_position, @spring.stroke_seconds, now)
  }
}

fn Damper.place_toward(
  self,
  goal: Percent,
  stroke_seconds: StrokeSeconds,
  now: MonotonicTime,
) -> Place {
  claim @keeps_speed(result, goal, stroke_seconds, now)

  if now <= @left_origin_at { return @origin }
  target = F64(goal)
  seconds = (now - @left_origin_at).float_seconds()
  if seconds >= stroke_seconds { return target }

  travel = 100.0 * (seconds / stroke_seconds)
  prove 0.0 <= travel <= 100.0
  prove @origin <= @origin + travel and @origin - travel <= @origin
  if target > @origin { return min(@origin + travel, target) }

  // Rounding mustn't leave it a hair short of 0, which a REAL would show.
  if @origin - travel <= 5e-13 { target } else { max(@origin - travel, target) }
}
