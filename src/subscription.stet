// One change-of-value subscription, and the rule for when its subscriber is told (ASHRAE 135,
// clause 13.1).
import ./apdu
import ./damper { Percent }
import ./standard { StatusFlags }
import ./tags { ObjectId }

// An object's present value, and how far that has to move to be worth reporting. A gradual value
// passes through every point on its way, as a flap does and a command doesn't.
pub data Reading {
  object: ObjectId,
  value: Percent,
  increment: Percent,
  is_gradual: Bool = false,
  flags: StatusFlags = StatusFlags {},
}

// A value that was reported. It's wider than a Percent so that increments add up without drifting.
pub type Mark = F64 where 0.0 <= it <= 100.0

pub data Report { value: Mark, flags: StatusFlags }

// As REALs, 0.6 and 0.7 are slightly less than 0.1 apart. This covers such rounding up to 100.
const rounding_allowance = 0.00002

// How long a subscriber has to answer a confirmed notification before it's sent again.
pub const answer_timeout = 3s

// How long it has in all, through every retry.
pub const answer_limit = answer_timeout * (1 + apdu.max_retries)

// What a notification says. Only a confirmed one has an invoke id.
pub data Update { value: F32, flags: StatusFlags, seconds_left: u64, invoke_id: u8? }

type Unanswered { update: Update, resend_at: MonotonicTime, give_up_at: MonotonicTime }

pub type Subscription {
  pub readonly is_confirmed: Bool,
  pub readonly expires_at: MonotonicTime?,
  pub readonly reported: Report? = none,
  unanswered: Unanswered? = none,
}
  // Only the latest value and flags are ever sent again, so old ones can't follow newer ones.
  claim if @unanswered is some(latest) { @was_told(latest.update) }

pub spec fn Subscription.was_told(self, update: Update) -> Bool {
  @reported is some(last) and update.value == F32(last.value) and update.flags == last.flags
}

pub spec data Terms { is_confirmed: Bool, expires_at: MonotonicTime? }

pub spec fn Subscription.terms(self) -> Terms {
  Terms { is_confirmed: @is_confirmed, expires_at: @expires_at }
}

pub spec fn Subscription.has_same_terms(self, other: Subscription) -> Bool {
  @terms() == other.terms()
}

// A lifetime of 0 means that it never expires.
pub fn Subscription.new(
  lifetime_seconds: u32,
  now: MonotonicTime,
  is_confirmed: Bool = false,
) -> Subscription {
  claim result.reported is none and result.is_confirmed == is_confirmed
  claim result.expires_at
    == if lifetime_seconds == 0 { none } else { now + Duration.from_seconds(lifetime_seconds) }

  if lifetime_seconds == 0 { return Subscription { is_confirmed, expires_at: none } }
  Subscription { is_confirmed, expires_at: now + Duration.from_seconds(lifetime_seconds) }
}

pub fn Subscription.is_live(self, now: MonotonicTime) -> Bool {
  claim result != (@expires_at is some(moment) and now >= moment)

  end = @expires_at else return true
  now < end
}

// This rounds up, because 0 would tell the subscriber that it never expires.
pub fn Subscription.seconds_left(self, now: MonotonicTime) -> u64 {
  require @is_live(now)

  end = @expires_at else return 0
  u64((end - now).micros().ceil_div(1_000_000))
}

pub fn Subscription.is_due(self, reading: Reading, now: MonotonicTime) -> Bool {
  claim if @expires_at is some(end) and now >= end { not result }
  claim if @is_live(now) and @reported is none { result }
  claim if @is_live(now) and @reported is some(last) and reading.flags != last.flags { result }
  claim if @is_live(now) and @reported is some(last) and reading.flags == last.flags {
    distance = (F64(reading.value) - last.value).abs()
    (if F64(reading.value) != last.value and distance >= F64(reading.increment) { result })
      and (if F64(reading.value) == last.value or distance < F64(reading.increment) - 0.0001 {
        not result
      })
  }

  if not @is_live(now) { return false }
  last = @reported else return true
  if reading.flags != last.flags { return true }
  distance = (F64(reading.value) - last.value).abs()
  F64(reading.value) != last.value and distance >= F64(reading.increment) - rounding_allowance
}

// A flap is only sampled, so it's usually a little past the increment when that's noticed. This
// returns the last whole increment that it passed. Otherwise the excess would add up, and a move
// of four increments could be reported as three. New flags always go with the exact value.
pub fn Subscription.value_to_report(self, reading: Reading) -> Mark {
  claim if @reported is some(last) and reading.is_gradual and reading.flags == last.flags {
    last.value <= result <= F64(reading.value) or F64(reading.value) <= result <= last.value
  } else {
    result == F64(reading.value)
  }

  value = F64(reading.value)
  increment = F64(reading.increment)
  Report { value: last, flags } = @reported else return value
  if reading.flags != flags { return value }
  if not reading.is_gradual or increment <= rounding_allowance { return value }

  distance = (value - last).abs()
  travel = ((distance + rounding_allowance) / increment).floor() * increment
  if travel >= distance - rounding_allowance { return value }
  if value > last { min(last + travel, value) } else { max(last - travel, value) }
}

pub fn Subscription.mark_reported(edit self, value: Mark, flags: StatusFlags) {
  @reported = Report { value, flags }
  @unanswered = none
}

pub fn Subscription.await_answer(edit self, update: Update, now: MonotonicTime) {
  proved require @was_told(update)

  @unanswered = Unanswered {
    update,
    resend_at: now + answer_timeout,
    give_up_at: now + answer_limit,
  }
}

pub fn Subscription.note_answer(edit self, invoke_id: u8) {
  if @unanswered?.update.invoke_id == invoke_id { @unanswered = none }
}

// Returns the latest update, if it's time to send it again.
pub fn Subscription.retry(edit self, now: MonotonicTime) -> Update? {
  claim if @expires_at is some(end) and now >= end { result is none }
  claim @has_same_terms(old self) and identical(@reported, old @reported)
  claim if result is some(update) { @was_told(update) }

  if not @is_live(now) { return none }
  edit unanswered = try @unanswered
  if now < unanswered.resend_at or now >= unanswered.give_up_at { return none }
  unanswered.resend_at = now + answer_timeout
  unanswered.update
}
