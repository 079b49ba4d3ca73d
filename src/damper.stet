// One damper: its sixteen command slots, and the flap that moves toward the command in force.

// How far open a damper is. It's an F32 so that a command reads back exactly as it was written.
pub type Percent = F32 where 0.0 <= it <= 100.0, "must be from 0 to 100"

// Where the flap is. In an F32, a slow flap's travel between two commands would be rounded away.
type Place = F64 where 0.0 <= it <= 100.0

// 1 is the most urgent.
pub type Priority = Int where 1 <= it <= 16

// How long the flap takes to go from shut to fully open.
pub type StrokeSeconds = F64 where 0.001 <= it <= 1e6, "must be from 0.001 to 1000000"

// The flap's position is worked out from where it was when its command last changed, so it doesn't
// depend on how often anyone looks or writes.
pub type Damper {
  pub readonly slots: [Percent?; 16],
  pub readonly relinquish_default: Percent,
  stroke_seconds: StrokeSeconds,
  origin: Place,
  left_origin_at: MonotonicTime,
}

// A new damper is at rest at its relinquish default.
pub fn Damper.new(relinquish_default: Percent, stroke_seconds: StrokeSeconds) -> Damper {
  claim every slot in result.slots { slot is none }
  claim result.relinquish_default == relinquish_default and result.origin == F64(relinquish_default)

  Damper {
    slots: [none; 16],
    relinquish_default,
    stroke_seconds,
    origin: F64(relinquish_default),
    left_origin_at: MonotonicTime.distant_past(),
  }
}

// Returns the position that the damper is obeying.
pub fn Damper.command(self) -> Percent {
  claim every index in 0..16 {
    if @slots[index] is some(value) and (every earlier in 0..index { @slots[earlier] is none }) {
      result == value
    }
  }

  claim if (every slot in @slots { slot is none }) { result == @relinquish_default }

  for slot in @slots {
    if slot is some(value) { return value }
  }

  @relinquish_default
}

// Fills a slot, or releases it if `value` is none.
pub fn Damper.write(edit self, priority: Priority, value: Percent?, now: MonotonicTime) {
  claim @slots[priority - 1] == value
  claim every index in 0..16 {
    index == priority - 1 or @slots[index] == (old @slots)[index]
  }

  claim @relinquish_default == old @relinquish_default and @stroke_seconds == old @stroke_seconds

  // The flap doesn't jump.
  claim @position(now) == (old self).position(now) by { same_place(self, old self, now) }

  // A new command starts from exactly where the flap is. Any other write leaves the move as it was.
  claim if @command() != (old self).command() {
    @origin == (old self).place(now) and @left_origin_at == now
  } else {
    @origin == old @origin and @left_origin_at == old @left_origin_at
  }

  (place, command) = (@place(now), @command())
  @slots[priority - 1] = value
  if @command() != command {
    @origin = place
    @left_origin_at = now
  }
}

proof fn same_place(one: Damper, other: Damper, now: MonotonicTime) {
  require one.place(now) == other.place(now)

  claim one.position(now) == other.position(now)
}

// Returns where the flap is, as clients are told it.
pub fn Damper.position(self, now: MonotonicTime) -> Percent {
  claim (F64(result) - @place(now)).abs() <= 0.00001

  // It never passes its command, or moves away from it.
  claim F32(@origin) <= result <= @command() or @command() <= result <= F32(@origin)

  // It's there once it has had the time for a whole stroke.
  claim if now > @left_origin_at and (now - @left_origin_at).float_seconds() >= @stroke_seconds {
    result == @command()
  }

  F32(@place(now))
}

fn Damper.place(self, now: MonotonicTime) -> Place {
  claim @origin <= result <= F64(@command()) or F64(@command()) <= result <= @origin
  claim if now <= @left_origin_at { result == @origin }

  // It moves at the speed of its stroke until it arrives. The tolerance is a hundredth of what the
  // slowest flap covers in a microsecond, so even a new command at every instant can't hold it up.
  claim if now > @left_origin_at {
    strokes = (now - @left_origin_at).float_seconds() / @stroke_seconds
    moved = (result - @origin).abs()
    moved <= 100.0 * strokes + 1e-12
      and (result == F64(@command()) or moved >= 100.0 * strokes - 1e-12)
  }

  if now <= @left_origin_at { return @origin }
  target = F64(@command())
  seconds = (now - @left_origin_at).float_seconds()
  if seconds >= @stroke_seconds { return target }

  travel = 100.0 * (seconds / @stroke_seconds)
  prove 0.0 <= travel <= 100.0
  prove @origin <= @origin + travel and @origin - travel <= @origin
  if target > @origin { min(@origin + travel, target) } else { max(@origin - travel, target) }
}
