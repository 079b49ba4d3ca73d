// Compares the server with a plain model of one damper and its subscribers, written from README.md
// and NOTES.md. The model counts in half percents, which is how far the lab's first flap moves in a
// sample.
import ./bench { Bench, Person, ann, bob, command_1, fault_1, lab, lab_id, position_1 }
import ./config { Config, DamperConfig }
import /test/wire { hex, notice_in, real, real_in }

const increment = 10
const configured_fallback = 40
const fail_position = 65
const spring_step = 4
const samples_per_second = 20

// How many samples after a confirmed notification it's retried, and then offered afresh.
const retry_ages = [60, 120, 180]
const offer_age = 780

const site = Config {
  ..lab,
  dampers: [DamperConfig { ..lab.dampers[0], fail_position: 32.5, spring_seconds: 2.5 }],
}

// Each of these has few values, so that steps often name the same subscription or slot.
type Few = Int where 0 <= it <= 3
type Whole = Int where 0 <= it <= 100
type StateNumber = Int where 1 <= it <= 3
type Samples = Int where 1 <= it <= 70
data Name { is_ann: Bool, has_second_process: Bool, is_of_flap: Bool }

type Step =
  | subscribe(name: Name, is_confirmed: Bool, seconds: Few, is_long: Bool)
  | cancel(Name)
  | write(slot: Few, percent: Whole?)
  | set_fallback(Whole)
  | set_state(StateNumber)
  | set_out_of_service(Bool)
  | set_sensor(Whole)
  | set_reliability(Few)
  | set_answering(is_ann: Bool, does_answer: Bool)
  | wait(Samples)
  | wait_long(tens_of_seconds: Few)

fn Name.person(self) -> Person {
  if @is_ann { ann } else { bob }
}

fn Name.process_id(self) -> Int {
  if @has_second_process { 2 } else { 1 }
}

fn Name.object(self) -> Str {
  if @is_of_flap { position_1 } else { command_1 }
}

// A Present_Value, and the last byte of Status_Flags.
data Seen { halves: Int, flags: u8 }

data Watch {
  name: Name,
  is_confirmed: Bool,
  samples_left: Int?,
  told: Seen? = none,
  unanswered: Unanswered? = none,
}

data Unanswered { heard: Heard, age: Int = 0, is_retry_due: Bool = false }

// A notification, with its parameters up to the value.
data Heard { is_ann: Bool, is_confirmed: Bool, head: List<u8>, seen: Seen }

type Model {
  slots: [Int?; 4] = [none; 4],
  fallback: Int = configured_fallback,
  flap: Int = configured_fallback,
  state: StateNumber = 1,
  is_out_of_service: Bool = false,
  sensor: Int = 0,
  reliability: Int = 0,
  watches: List<Watch> = [],
  silent: Set<Person> = Set(),
}

fn Model.command(self) -> Int { @slots.filter_map(slot => slot).first() else @fallback }

fn Model.input(self) -> Seen {
  if not @is_out_of_service { return Seen { halves: @flap, flags: 0x00 } }
  Seen { halves: @sensor, flags: if @reliability == 0 { 0x10 } else { 0x50 } }
}

fn Model.notify(edit self) -> List<Heard> {
  (output, input) = (Seen { halves: @command(), flags: 0x00 }, @input())
  is_flap_seen = not @is_out_of_service
  var heard = List<Heard>()
  for edit watch in @watches {
    current = if watch.name.is_of_flap { input } else { output }
    news = news_for(watch.told, current, is_flap: watch.name.is_of_flap and is_flap_seen)
    is_offered_again = watch.unanswered?.age == offer_age
    if (if is_offered_again { news else watch.told } else { news }) is some(seen) {
      watch.told = seen
      notification = watch.notification(seen)
      heard.push(notification)
      watch.unanswered = if watch.is_confirmed { Unanswered { heard: notification } } else { none }
    } else if edit watch.unanswered is some(unanswered) and unanswered.is_retry_due {
      heard.push(unanswered.heard)
      unanswered.is_retry_due = false
    } else {
      continue
    }

    if not @silent.has(watch.name.person()) { watch.unanswered = none }
  }

  heard
}

fn news_for(told: Seen?, current: Seen, is_flap: Bool) -> Seen? {
  last = told else return current
  if last.flags != current.flags { return current }
  whole_increments = (current.halves - last.halves) / increment
  if whole_increments == 0 { return none }
  if is_flap {
    Seen { ..current, halves: last.halves + whole_increments * increment }
  } else {
    current
  }
}

fn Watch.notification(self, seen: Seen) -> Heard {
  seconds = (@samples_left else 0).ceil_div(samples_per_second)
  head = hex("09 0{@name.process_id()} 1c {lab_id} 2c {@name.object()} 39 {seconds.hex(2)}")
  Heard { is_ann: @name.is_ann, is_confirmed: @is_confirmed, head, seen }
}

fn Model.sample(edit self) {
  if @state == 1 { @flap += (@command() - @flap).sign() }
  if @state == 3 {
    @flap += (fail_position - @flap).clamp(-spring_step, spring_step)
  }

  for edit watch in @watches {
    watch.samples_left = watch.samples_left.map(left => left - 1)
    if edit watch.unanswered is some(unanswered) {
      unanswered.age += 1
      unanswered.is_retry_due = retry_ages.has(unanswered.age)
    }
  }

  @watches.retain(watch => watch.samples_left != 0)
}

fn in_halves(value: F64) -> Int {
  halves = (value * 2.0).round().to_int_clamped(0, 200)
  expect value.is_near(F64(halves) / 2.0, 0.0001)
  halves
}

fn hear(edit bench: Bench, model: Model, person: Person, messages: [List<u8>]) -> List<Heard> {
  messages.map(message => {
    notice = notice_in(message)
    is_confirmed = notice.invoke_id is not none
    if is_confirmed and not model.silent.has(person) { _ = bench.answer(message, person) }

    Heard {
      is_ann: person == ann,
      is_confirmed,
      head: notice.head,
      seen: Seen { halves: in_halves(notice.value), flags: notice.flags },
    }
  })
}

// The order of different subscriptions' notifications is left open.
fn compare(edit bench: Bench, edit model: Model, already_heard: [Heard] = []) {
  (to_ann, to_bob) = (bench.received(ann), bench.received(bob))
  heard =
    hear(edit bench, model, ann, to_ann) + hear(edit bench, model, bob, to_bob) + already_heard
  expected = model.notify()
  expect heard.size == expected.size and expected.all(notification => heard.has(notification))
}

fn compare_reads(edit bench: Bench, model: Model) {
  halves = in_halves(real_in(bench.read(position_1, "19 55")))
  expect Seen { halves, flags: bench.read(position_1, "19 6f")[2] } == model.input()
  expect bench.read(position_1, "19 67") == hex("91 0{model.reliability}")
  expect in_halves(real_in(bench.read(command_1, "19 55"))) == model.command()
  expect in_halves(real_in(bench.read(command_1, "19 68"))) == model.fallback
}

const engineer = Person { port: 3 }

fn write_sensor(edit bench: Bench, model: Model, property: Str, value: Str) {
  expect bench.ask("00 05 02 0f  0c {position_1} {property} 3e {value} 3f", engineer)
    == hex(if model.is_out_of_service { "20 02 0f" } else { "50 02 0f 91 02 91 28" })
}

fn wait(edit bench: Bench, edit model: Model, samples: Int) {
  for _ in 0..samples {
    bench.wait(50ms)
    model.sample()
    compare(edit bench, edit model)
  }
}

fn take_step(edit bench: Bench, edit model: Model, step: Step) {
  match step {
    :subscribe(name, is_confirmed, few, is_long) => {
      // A long one ends just before or after its first notification would be offered again.
      seconds = if is_long { 38 + few } else { few }
      first =
        bench.subscribe(name.object(), name.person(), seconds, is_confirmed, name.process_id())
      model.watches.retain(watch => watch.name != name)
      samples_left: Int? = if seconds == 0 { none } else { seconds * samples_per_second }
      model.watches.push(Watch { name, is_confirmed, samples_left })
      heard = hear(edit bench, model, name.person(), [first])
      compare(edit bench, edit model, heard)
    }
    :cancel(name) => {
      bench.cancel(name.object(), name.person(), name.process_id())
      model.watches.retain(watch => watch.name != name)
      compare(edit bench, edit model)
    }
    :write(slot, percent) => {
      bench.write(command_1, slot + 1, percent.map(whole => F32(whole)), engineer)
      model.slots[slot] = percent.map(whole => whole * 2)
      compare(edit bench, edit model)
    }
    :set_fallback(percent) => {
      bench.set(command_1, "19 68", real(F32(percent)), engineer)
      model.fallback = percent * 2
      compare(edit bench, edit model)
    }
    :set_state(state) => {
      bench.set(fault_1, "19 55", "21 0{state}", engineer)
      model.state = state
      compare(edit bench, edit model)
    }
    :set_out_of_service(is_out) => {
      bench.set(position_1, "19 51", "1{Int(is_out)}", engineer)
      if not model.is_out_of_service { model.sensor = model.flap }
      if not is_out { model.reliability = 0 }
      model.is_out_of_service = is_out
      compare(edit bench, edit model)
    }
    :set_sensor(percent) => {
      write_sensor(edit bench, model, "19 55", real(F32(percent)))
      if model.is_out_of_service { model.sensor = percent * 2 }
      compare(edit bench, edit model)
    }
    :set_reliability(reliability) => {
      write_sensor(edit bench, model, "19 67", "91 0{reliability}")
      if model.is_out_of_service { model.reliability = reliability }
      compare(edit bench, edit model)
    }
    :set_answering(is_ann, does_answer) => {
      person = if is_ann { ann } else { bob }
      _ = if does_answer { model.silent.swap_remove(person) } else { model.silent.add(person) }
    }
    :wait(samples) => wait(edit bench, edit model, samples)
    :wait_long(tens) => wait(edit bench, edit model, tens * 10 * samples_per_second)
  }

  compare_reads(edit bench, model)
}

test "subscribers hear just what a plain model says, when it says" (steps: List<Step>) {
  var bench = Bench(site), model = Model {}
  for step in steps { take_step(edit bench, edit model, step) }

  // This outlasts every short lifetime, and the time before a retry.
  take_step(edit bench, edit model, :wait(70))
  if model.watches.any(watch => watch.unanswered is not none) {
    wait(edit bench, edit model, offer_age)
  }
}
