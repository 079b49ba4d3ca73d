// One change-of-value subscription, and the rule for when its subscriber is told (ASHRAE 135,
// clause 13.1). When a `Reading` has outdated its `Baseline`, the subscriber is sent an `Update`.
import ./apdu
import ./damper { Percent }
import ./frame { Client }
import ./standard { StatusFlags }
import ./steps { Steps, same_position, tolerance }
import ./tags { ObjectId }

// A client can subscribe to one object several times, with different process ids.
pub data Subscriber { client: Client, process_id: u32 }

// Names one subscription.
pub data SubscriptionKey { object: ObjectId, subscriber: Subscriber }

// An object's present value, and how far that has to move to be worth reporting. Only a flap has a
// `goal`, which is where it will come to rest. It passes through every point on its way there, as a
// command doesn't.
pub data Reading {
  object: ObjectId,
  value: Percent,
  increment: Percent,
  goal: Percent? = none,
  flags: StatusFlags = StatusFlags {},
}

pub fn Reading.key_of(self, subscriber: Subscriber) -> SubscriptionKey {
  claim result.object == @object and identical(result.subscriber, subscriber)

  SubscriptionKey { object: @object, subscriber }
}

// What a subscriber was last told, which each reading is compared with. A flap's increments count
// from `origin`, since counting from each update in turn would let their errors add up. So an
// update for a whole increment keeps the origin, even when it's exact because the flap rests there.
pub data Baseline { value: Percent, flags: StatusFlags, origin: Percent }

pub fn Baseline.exact(value: Percent, flags: StatusFlags) -> Baseline {
  Baseline { value, flags, origin: value }
}

// A distance may fall this far short of the increment and still count, since each of its two ends
// was rounded. As REALs, 0.6 and 0.7 are slightly less than 0.1 apart.
const distance_slack = 2.0 * tolerance

// How long a subscriber has to answer a confirmed notification before it's sent again.
pub const answer_timeout = 3s

// How long it has in all, through every retry.
pub const answer_limit = answer_timeout * (1 + apdu.max_retries)

// If the last retry isn't answered, this is how long after it the update is offered afresh.
const offer_pause = 30s

// What a notification says. Only a confirmed one has an invoke id.
pub data Update { value: F32, flags: StatusFlags, seconds_left: u64, invoke_id: u8? }

type Unanswered { update: Update, last_sent_at: MonotonicTime, retries_end_at: MonotonicTime }

pub type Subscription {
  pub readonly is_confirmed: Bool,
  pub readonly expires_at: MonotonicTime?,
  pub readonly baseline: Baseline? = none,
  unanswered: Unanswered? = none,
}
  // Only the latest value and flags are ever sent again, so old ones can't follow newer ones.
  claim if @unanswered is some(latest) { @was_told(latest.update) }

pub spec fn Subscription.was_told(self, update: Update) -> Bool {
  @baseline is some(last) and update.value == last.value and update.flags == last.flags
}

// When the latest update last went out, unless it has been answered or needs no answer.
pub spec fn Subscription.unanswered_since(self) -> MonotonicTime? { @unanswered?.last_sent_at }

pub spec data Terms { is_confirmed: Bool, expires_at: MonotonicTime? }

pub spec fn Subscription.terms(self) -> Terms {
  Terms { is_confirmed: @is_confirmed, expires_at: @expires_at }
}

pub spec fn Subscription.has_same_terms(self, other: Subscription) -> Bool {
  @terms() == other.terms()
}

// A lifetime of 0 means that it never expires.
pub fn Subscription.new(
  lifetime_seconds: u32,
  now: MonotonicTime,
  is_confirmed: Bool = false,
) -> Subscription {
  claim result.baseline is none and result.is_confirmed == is_confirmed
  claim result.expires_at
    == if lifetime_seconds == 0 { none } else { now + Duration.from_seconds(lifetime_seconds) }

  if lifetime_seconds == 0 { return Subscription { is_confirmed, expires_at: none } }
  Subscription { is_confirmed, expires_at: now + Duration.from_seconds(lifetime_seconds) }
}

pub fn Subscription.is_live(self, now: MonotonicTime) -> Bool {
  claim result != (@expires_at is some(moment) and now >= moment)

  end = @expires_at else return true
  now < end
}

// This rounds up, because 0 would tell the subscriber that it never expires.
pub fn Subscription.seconds_left(self, now: MonotonicTime) -> u64 {
  require @is_live(now)

  end = @expires_at else return 0
  u64((end - now).micros().ceil_div(1_000_000))
}

pub fn Subscription.is_due(self, reading: Reading, now: MonotonicTime) -> Bool {
  claim if @expires_at is some(end) and now >= end { not result }
  claim if @is_live(now) and @baseline is none { result }
  claim if @is_live(now) and @baseline is some(last) {
    result
      == (last.is_outdated_by(reading) or (@unanswered_since() is some(sent) and now >= sent + 30s))
  }

  if not @is_live(now) { return false }
  last = @baseline else return true
  if last.is_outdated_by(reading) { return true }
  @unanswered is some(unanswered) and now >= unanswered.last_sent_at + offer_pause
}

// Returns what the next update has to tell. Unless there's news, that's what the last one told.
pub fn Subscription.next_baseline(self, reading: Reading) -> Baseline {
  claim result.flags == reading.flags
  claim if @baseline is some(last) and not last.is_outdated_by(reading) {
    result == last
  } else {
    reading.is_told_by(result, @baseline)
  }

  last = @baseline else return Baseline.exact(reading.value, reading.flags)
  if last.is_outdated_by(reading) { last.next(reading) } else { last }
}

fn Baseline.is_outdated_by(self, reading: Reading) -> Bool {
  spec moved = (F64(reading.value) - F64(@value)).abs()
  spec increment = F64(reading.increment)
  claim if reading.flags != @flags or moved >= increment + 0.0001 { result }
  claim if reading.value != @value and reading.goal is none and moved >= increment { result }
  claim if reading.value != @value and @is_settled(reading) { result }
  claim if reading.flags == @flags and reading.value == @value { not result }
  claim if reading.flags == @flags and moved < increment - 0.0001 and not @is_settled(reading) {
    not result
  }

  if reading.flags != @flags { return true }
  next = @next(reading).value
  if next == @value { return false }

  distance = (F64(reading.value) - F64(@value)).abs()
  proof same_position(@steps(reading), next, reading.value)
  prove 0.0 <= F64(reading.increment) <= 100.0
  if distance >= F64(reading.increment) - distance_slack { return true }

  // A flap that has come to rest on a whole increment is told exactly, however little it has moved.
  is_at_rest = reading.goal == reading.value
  is_at_rest and next == reading.value
}

// Whether a flap has come to rest on a whole increment.
spec fn Baseline.is_settled(self, reading: Reading) -> Bool {
  reading.goal == reading.value and @steps(reading).has(reading.value)
}

fn Baseline.steps(self, reading: Reading) -> Steps {
  Steps { origin: @origin, increment: reading.increment }
}

// Whether a baseline is right for a subscriber who was last sent `earlier`. It's exact, unless it's
// for a flap's movement alone. Then it's a whole increment from the same origin as ever.
spec fn Reading.is_told_by(self, baseline: Baseline, earlier: Baseline?) -> Bool {
  if earlier is some(last)
      and last.flags == @flags
      and @goal is some(goal)
      and F64(@increment) > 0.00002 {
    baseline.flags == @flags
      and baseline.origin == last.origin
      and Steps { origin: last.origin, increment: @increment }.follows(
        baseline.value, last.value, @value, goal,
      )
  } else {
    baseline == Baseline { value: @value, flags: @flags, origin: @value }
  }
}

// A flap is only sampled, so it's usually a little past the increment when that's noticed. It's
// reported as the last whole increment that it passed. Otherwise the excess would add up, and a
// move of four increments could be reported as three. New flags always go with the exact value.
fn Baseline.next(self, reading: Reading) -> Baseline {
  claim reading.is_told_by(result, self)

  exact = Baseline.exact(reading.value, reading.flags)
  goal = reading.goal else return exact
  increments = @steps(reading)
  if reading.flags != @flags or not increments.are_countable() { return exact }
  Baseline { ..self, value: increments.next(@value, reading.value, goal) }
}

pub fn Subscription.set_baseline(edit self, baseline: Baseline) {
  @baseline = baseline
  @unanswered = none
}

pub fn Subscription.await_answer(edit self, update: Update, now: MonotonicTime) {
  proved require @was_told(update)

  @unanswered = Unanswered { update, last_sent_at: now, retries_end_at: now + answer_limit }
}

pub fn Subscription.note_answer(edit self, invoke_id: u8) {
  if @unanswered?.update.invoke_id == invoke_id { @unanswered = none }
}

// Returns the latest update, if it's time to send it again.
pub fn Subscription.retry(edit self, now: MonotonicTime) -> Update? {
  claim if @expires_at is some(end) and now >= end { result is none }
  claim @has_same_terms(old self) and identical(@baseline, old @baseline)
  claim if result is some(update) { @was_told(update) }

  // Running out of retries doesn't end the offer.
  claim @unanswered_since() == if result is none { (old self).unanswered_since() } else { now }

  if not @is_live(now) { return none }
  edit unanswered = try @unanswered
  if now < unanswered.last_sent_at + answer_timeout or now >= unanswered.retries_end_at {
    return none
  }

  unanswered.last_sent_at = now
  unanswered.update
}
