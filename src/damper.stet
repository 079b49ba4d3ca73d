// One damper: its sixteen command slots, and the flap that moves toward the command in force.

// How far open a damper is. It's an F32 so that a command reads back exactly as it was written.
pub type Percent = F32 where 0.0 <= it <= 100.0, "must be from 0 to 100"

// 1 is the most urgent.
pub type Priority = Int where 1 <= it <= 16

// How long the flap takes to go from shut to fully open.
pub type StrokeSeconds = F64 where 0.001 <= it <= 1e6, "must be from 0.001 to 1000000"

// The flap's position is worked out from where it was at the latest write, so it doesn't depend on
// how often anyone looks.
pub type Damper {
  pub readonly slots: [Percent?; 16],
  pub readonly relinquish_default: Percent,
  stroke_seconds: StrokeSeconds,
  origin: Percent,
  left_origin_at: MonotonicTime,
}

// A new damper is at rest at its relinquish default.
pub fn Damper.new(relinquish_default: Percent, stroke_seconds: StrokeSeconds) -> Damper {
  claim every slot in result.slots { slot is none }
  claim result.relinquish_default == relinquish_default and result.origin == relinquish_default

  Damper {
    slots: [none; 16],
    relinquish_default,
    stroke_seconds,
    origin: relinquish_default,
    left_origin_at: MonotonicTime.distant_past(),
  }
}

// Returns the position that the damper is obeying.
pub fn Damper.command(self) -> Percent {
  claim every index in 0..16 {
    if @slots[index] is some(value) and (every earlier in 0..index { @slots[earlier] is none }) {
      result == value
    }
  }

  claim if (every slot in @slots { slot is none }) { result == @relinquish_default }

  for slot in @slots {
    if slot is some(value) { return value }
  }

  @relinquish_default
}

// Fills a slot, or releases it if `value` is none.
pub fn Damper.write(edit self, priority: Priority, value: Percent?, now: MonotonicTime) {
  claim @slots[priority - 1] == value
  claim every index in 0..16 {
    index == priority - 1 or @slots[index] == (old @slots)[index]
  }

  claim @relinquish_default == old @relinquish_default

  // The flap doesn't jump.
  claim @position(now) == (old self).position(now)

  @origin = @position(now)
  @left_origin_at = now
  @slots[priority - 1] = value
}

// Returns where the flap is. It moves at a constant speed.
pub fn Damper.position(self, now: MonotonicTime) -> Percent {
  // It never passes its command, or moves away from it.
  claim @origin <= result <= @command() or @command() <= result <= @origin

  // It's there once it has had the time for a whole stroke.
  claim if now > @left_origin_at and (now - @left_origin_at).float_seconds() >= @stroke_seconds {
    result == @command()
  }

  if now <= @left_origin_at { return @origin }
  target = @command()
  seconds = (now - @left_origin_at).float_seconds()
  if seconds >= @stroke_seconds { return target }

  travel = F32(100.0 * seconds / @stroke_seconds)
  if target > @origin { min(@origin + travel, target) } else { max(@origin - travel, target) }
}
