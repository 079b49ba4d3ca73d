import ./bench { Bench, command_1, fault_1, lab, position_1 }
import ./config { Config, DamperConfig }
import /test/wire { notice_in, real_in }

fn reading(value: Percent, increment: Percent) -> Reading {
  Reading { object: ObjectId { object_type: 0, instance: 1 }, value, increment }
}

test "a step of exactly the increment is reported, however the decimals round" {
  now = Clock.monotonic()
  var subscription = Subscription(0, now)
  for hundredths in 0..9990 {
    subscription.set_baseline(Baseline.exact(F32(F64(hundredths) / 100.0), StatusFlags {}))
    expect subscription.is_due(reading(F32(F64(hundredths + 10) / 100.0), 0.1), now)
    expect not subscription.is_due(reading(F32(F64(hundredths + 9) / 100.0), 0.1), now)
  }
}

test "with an increment of 0, every change is reported and nothing else is" {
  now = Clock.monotonic()
  var subscription = Subscription(0, now)
  subscription.set_baseline(Baseline.exact(1.0, StatusFlags {}))
  expect subscription.is_due(reading(1.000001, 0.0), now)
  expect not subscription.is_due(reading(1.0, 0.0), now)
}

test "new flags are reported with the exact value, however little it has moved" {
  now = Clock.monotonic()
  flags = StatusFlags { is_faulty: each(false, true), is_out_of_service: true }
  (before, after) = each((StatusFlags {}, flags), (flags, StatusFlags {}))
  flap = Reading { ..reading(each(20.0, 22.0, 33.0), 5.0), goal: 50.0, flags: after }
  var subscription = Subscription(1, now)
  subscription.set_baseline(Baseline.exact(20.0, before))
  expect subscription.is_due(flap, now) and not subscription.is_due(flap, now + 1s)
  expect subscription.next_baseline(flap) == Baseline.exact(flap.value, after)

  subscription.set_baseline(Baseline.exact(flap.value, after))
  expect not subscription.is_due(flap, now)
}

test "a subscription ends at the very moment that its lifetime does" {
  now = Clock.monotonic()
  subscription = Subscription(60, now)
  expect subscription.seconds_left(now) == 60 and subscription.seconds_left(now + 60s - 1us) == 1
  expect not subscription.is_live(now + 60s)
  expect Subscription(0xffff_ffff, now).seconds_left(now) == 0xffff_ffff
}

// Positions and increments are drawn as the decimals that a person would write.
type Thousandths = Int where 0 <= it <= 100_000
type Increment = Int where 1 <= it <= 20_000
type StepCount = Int where -12 <= it <= 12

// With a stroke of 10 s, a flap moves 0.00001 in a microsecond.
type Nudge = Int where -3 <= it <= 3

// Each of these begins with a sample that finds a moving flap at a whole increment, or beside one.
data Event { nudge: Nudge, action: Action }
type Action = look | command(steps: StepCount, nudge: Nudge) | jam | mend | renew | rest

// Follows the first flap, and checks each update against the last exact value.
type Follower { bench: Bench, increment: F64, origin: F64 = 0.0, last: F32 = 0.0 }

fn Follower.subscribe(edit self) {
  @last = notice_in(@bench.subscribe(position_1)).value
  @origin = F64(@last)
}

fn Follower.position(edit self) -> F32 { real_in(@bench.read(position_1, "19 55")) }

fn Follower.steps_to(self, value: F32) -> F64 { ((F64(value) - @origin) / @increment).round() }

fn Follower.is_whole(self, value: F32) -> Bool {
  (F64(value) - (@origin + @steps_to(value) * @increment)).abs() <= 0.00001
}

fn Follower.wait(edit self, time: Duration) {
  @bench.wait(time)
  for value in @bench.values() {
    expect @is_whole(value) and value != @last

    // The only reason to hear of one increment twice is that the flap has stopped there.
    if @steps_to(value) == @steps_to(@last) { expect value == @position() }
    @last = value
  }

  expect (F64(@position()) - F64(@last)).abs() < @increment + 0.0001
}

fn Follower.wait_for_increment(edit self, goal: F32, nudge: Nudge) {
  position = @position()
  steps = @steps_to(position) + if goal > position { 1.0 } else { -1.0 }
  distance = (@origin + steps * @increment - F64(position)).abs()
  @wait(1us * ((distance / 0.00001).round().to_int_clamped(0, 10_000_000) + nudge))
}

fn Follower.wait_for_rest(edit self) {
  @wait(10s)
  position = @position()
  if @is_whole(position) { expect @last == position }
}

test "whenever a flap is sampled, its updates are whole increments and end where it rests" (
  start: Thousandths,
  increment: Increment,
  events: List<Event>,
) {
  damper = DamperConfig {
    instance: 1,
    name: "A",
    relinquish_default: F32(F64(start) / 1000.0),
    stroke_seconds: 10.0,
    cov_increment: F32(F64(increment) / 1000.0),
  }

  bench = Bench(Config { ..lab, dampers: [damper] })
  var follower = Follower { bench, increment: F64(damper.cov_increment) }
  var goal = damper.relinquish_default
  follower.subscribe()
  for event in events {
    follower.wait_for_increment(goal, event.nudge)
    match event.action {
      :look => {}
      :command(steps, nudge) => {
        away = (follower.steps_to(follower.position()) + F64(steps)) * F64(increment) / 1000.0
        goal = F32((follower.origin + away + F64(nudge) * 0.000005).clamp(0.0, 100.0))
        follower.bench.write(command_1, 8, goal)
      }
      :jam => follower.bench.set(fault_1, "19 55", "21 02")
      :mend => follower.bench.set(fault_1, "19 55", "21 01")
      :renew => follower.subscribe()
      :rest => follower.wait_for_rest()
    }

    follower.wait(0s)
  }

  follower.wait_for_rest()
}
