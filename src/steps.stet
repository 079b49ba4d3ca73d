// The positions that are a whole number of increments from an origin. Each is worked out afresh
// from those two, so rounding never adds up.
import ./damper { Percent }

// A position this near to a step is on it. That covers the rounding of a position, an origin and an
// increment that were all written as decimals.
pub const tolerance = 0.00001

// A step takes in that much on either side, so two positions this near may be the same step. The
// claims spell out both numbers, so that a slip in either would show.
const step_width = 2.0 * tolerance

pub data Steps { origin: Percent, increment: Percent }

// Steps that touch or overlap can't be counted, since a position could be on two of them.
pub fn Steps.are_countable(self) -> Bool { F64(@increment) > step_width }

// The smallest countable increment goes into a whole stroke five million times.
type Count = Int where -6_000_000 <= it <= 6_000_000

pub spec fn Steps.has(self, position: F32) -> Bool {
  any count: Count { @is_at(position, count) }
}

spec fn Steps.is_at(self, position: F32, count: Count) -> Bool {
  (F64(position) - (F64(@origin) + F64(count) * F64(@increment))).abs() <= 0.00001
}

// Whether `next` may be told of a flap that was last told as `last`. It's a step that the flap has
// passed since, and the latest, or else there's no news. If the flap rests on a step, it's exact.
pub spec fn Steps.follows(
  self,
  next: Percent,
  last: Percent,
  position: Percent,
  goal: Percent,
) -> Bool {
  (last <= next <= position or position <= next <= last)
    and (next == last or @has(next))
    and (F64(position) - F64(next)).abs() <= F64(@increment) + 0.00009
    and if position == goal and @has(position) { next == position }
}

// Returns what to tell of a flap, which is `last` if there's no news.
pub fn Steps.next(self, last: Percent, position: Percent, goal: Percent) -> Percent {
  proved require F64(@increment) > 0.00002

  claim @follows(result, last, position, goal)

  is_rising = position > last
  passed = @last_passed(position, goal, is_rising)
  proof keeps_up(F64(last), F64(passed), F64(position), F64(@increment))
  if passed == position and position == goal { return passed }

  // A step that was told as a goal may now be rounded differently, and is still the same step.
  gain = if is_rising { F64(passed) - F64(last) } else { F64(last) - F64(passed) }
  if gain > step_width { passed } else { last }
}

proof fn keeps_up(last: F64, passed: F64, position: F64, increment: F64) {
  require 0.0 <= last <= 100.0, 0.0 <= position <= 100.0, 0.0 <= increment <= 100.0
  require (position - passed).abs() <= increment + 0.00004

  claim (position - passed).abs() <= increment + 0.00009
  claim if last <= position and passed - last <= 0.00002 {
    (position - last).abs() <= increment + 0.00009
  }

  claim if last >= position and last - passed <= 0.00002 {
    (position - last).abs() <= increment + 0.00009
  }
}

// Returns the last step that a flap has reached. If its goal is on a step, that step is exactly the
// goal.
fn Steps.last_passed(self, position: Percent, goal: Percent, is_rising: Bool) -> F32 {
  proved require F64(@increment) > 0.00002

  claim if is_rising { result <= position } else { result >= position }
  claim (F64(position) - F64(result)).abs() <= F64(@increment) + 0.00004
  claim if 0.0 <= result <= 100.0 { @has(result) }
  claim if position == goal and @has(position) { result == position }

  nearest = @nearest(position)
  proof neighbors(self, position, nearest)
  proof same_position(self, position, goal)
  prove 0.0 <= F64(@increment) <= 100.0 and 0.0 <= F64(position) <= 100.0
  prove if position == goal and @has(position) { @is_at(goal, nearest) }
  step = @step(nearest, goal)
  if is_rising and step > position { return @step(nearest - 1, goal) }
  if not is_rising and step < position { return @step(nearest + 1, goal) }
  step
}

fn Steps.place(self, count: Count) -> F64 { F64(@origin) + F64(count) * F64(@increment) }

fn Steps.step(self, count: Count, goal: Percent) -> F32 {
  claim if -1.0 <= @place(count) <= 101.0 or 0.0 <= result <= 100.0 { @is_at(result, count) }
  claim if @place(count).abs() <= 260.0 { (F64(result) - @place(count)).abs() <= 0.00002 }
  claim if @is_at(goal, count) { result == goal }

  place = @place(count)
  if (F64(goal) - place).abs() <= tolerance { goal } else { F32(place) }
}

fn Steps.nearest(self, position: Percent) -> Count {
  proved require F64(@increment) > 0.00002

  claim result.abs() <= 5_000_001
  claim (F64(position) - @place(result)).abs() <= F64(@increment) / 2.0 + 2e-13
  claim every count: Count {
    if @is_at(position, count) { count == result }
  } by {
    only_one(self, position, count, result)
  }

  prove 0.000020000001 <= F64(@increment) <= 100.0
  increments = (F64(position) - F64(@origin)) / F64(@increment)
  increments.round().to_int() else panic("that's at most five million")
}

// A position is on no step but the nearest.
proof fn only_one(steps: Steps, position: Percent, count: Count, nearest: Count) {
  require F64(steps.increment) > 0.00002
  require (F64(position) - steps.place(nearest)).abs() <= F64(steps.increment) / 2.0 + 2e-13

  claim if steps.is_at(position, count) { count == nearest }

  if steps.is_at(position, count) {
    prove 0.000020000001 <= F64(steps.increment) <= 100.0
    prove (F64(count) * F64(steps.increment)).abs() <= 101.0
    prove (F64(nearest) * F64(steps.increment)).abs() <= 151.0
    prove (F64(count) - F64(nearest)).abs() <= 0.999999995
  }
}

// The steps beside the nearest are well to either side of the position, and not far off.
proof fn neighbors(steps: Steps, position: Percent, nearest: Count) {
  require F64(steps.increment) > 0.00002, nearest.abs() <= 5_000_001
  require (F64(position) - steps.place(nearest)).abs() <= F64(steps.increment) / 2.0 + 2e-13

  spec increment = F64(steps.increment)
  spec here = steps.place(nearest)
  spec below = steps.place(nearest - 1)
  spec above = steps.place(nearest + 1)
  claim here - increment - 1e-12 <= below
  claim above <= here + increment + 1e-12
  claim -151.0 <= below <= F64(position) - 0.00001000000001
  claim F64(position) + 0.00001000000001 <= above <= 251.0
  claim -51.0 <= here <= 151.0

  prove 0.000020000001 <= increment <= 100.0
  prove -51.0 <= here <= 151.0
  prove (F64(nearest) * increment).abs() <= 152.0
  prove F64(nearest + 1) == F64(nearest) + 1.0
  prove (F64(nearest + 1) * increment - F64(nearest) * increment - increment).abs() <= 1.2e-13
}

// 0 and -0 are equal, but not identical.
pub proof fn same_position(steps: Steps, one: Percent, other: Percent) {
  claim every count: Count {
    if one == other and steps.is_at(one, count) { steps.is_at(other, count) }
  }

  claim if one == other and steps.has(one) { steps.has(other) }
}
