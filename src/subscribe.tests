// Compares the server with a plain model of one damper and its subscribers, written from NOTES.md.
// The model counts in half percents, which is how far the lab's first flap moves in a sample.
import ./bench { Bench, Person, ann, bob, command_1, lab_id, position_1 }
import ./wire { hex }

const increment = 10
const fallback = 40
const samples_per_second = 20

// Each of these has few values, so that steps often name the same subscription or slot.
type Few = Int where 0 <= it <= 3
type Whole = Int where 0 <= it <= 100
type Samples = Int where 1 <= it <= 70
data Name { is_ann: Bool, has_second_process: Bool, is_of_flap: Bool }

type Step =
  | subscribe(name: Name, is_confirmed: Bool, seconds: Few)
  | cancel(Name)
  | write(slot: Few, percent: Whole?)
  | wait(Samples)

fn Name.person(self) -> Person {
  if @is_ann { ann } else { bob }
}

fn Name.process(self) -> Str {
  if @has_second_process { "02" } else { "01" }
}

fn Name.object(self) -> Str {
  if @is_of_flap { position_1 } else { command_1 }
}

fn Name.request(self) -> Text { "00 05 03 05  09 {@process()} 1c {@object()}" }

data Watch { name: Name, is_confirmed: Bool, samples_left: Int?, told: Int? = none }

// A notification, with its parameters up to the value.
data Heard { is_ann: Bool, is_confirmed: Bool, head: List<u8>, halves: Int }

type Model { slots: [Int?; 4] = [none; 4], flap: Int = fallback, watches: List<Watch> = [] }

fn Model.command(self) -> Int { @slots.filter_map(slot => slot).first() else fallback }

fn Model.notify(edit self) -> List<Heard> {
  (command, flap) = (@command(), @flap)
  var heard = List<Heard>()
  for edit watch in @watches {
    halves = if watch.name.is_of_flap { flap } else { command }
    if watch.told is some(last) and (halves - last).abs() < increment { continue }
    watch.told = halves
    seconds = (watch.samples_left else 0).ceil_div(samples_per_second)
    head = hex("09 {watch.name.process()} 1c {lab_id} 2c {watch.name.object()} 39 {seconds.hex(2)}")
    heard.push(Heard { is_ann: watch.name.is_ann, is_confirmed: watch.is_confirmed, head, halves })
  }

  heard
}

fn Model.sample(edit self) {
  @flap += (@command() - @flap).sign()
  for edit watch in @watches {
    watch.samples_left = watch.samples_left.map(left => left - 1)
  }

  @watches.retain(watch => watch.samples_left != 0)
}

fn hear(edit bench: Bench, person: Person, messages: [List<u8>]) -> List<Heard> {
  messages.map(message => {
    is_confirmed = message[0] == 0x00
    if is_confirmed {
      expect bench.send("20 {message[2].hex(2)} 01", person).is_empty()
    }

    bits = message.be32(message.size - 13) else panic("that isn't a notification")
    value = F64(F32.from_bits(bits))
    halves = (value * 2.0).round().to_int_clamped(0, 200)
    expect value.is_near(F64(halves) / 2.0, 0.0001)
    head = copy message[(if is_confirmed { 4 } else { 2 })..message.size - 18]
    Heard { is_ann: person == ann, is_confirmed, head, halves }
  })
}

// The order of different subscriptions' notifications is left open.
fn compare(edit bench: Bench, edit model: Model, already_heard: [Heard] = []) {
  (to_ann, to_bob) = (bench.received(ann), bench.received(bob))
  heard = hear(edit bench, ann, to_ann) + hear(edit bench, bob, to_bob) + already_heard
  expected = model.notify()
  expect heard.size == expected.size and expected.all(notification => heard.has(notification))
}

fn take_step(edit bench: Bench, edit model: Model, step: Step) {
  match step {
    :subscribe(name, is_confirmed, seconds) => {
      request = "{name.request()} 29 0{Int(is_confirmed)} 39 0{seconds}"
      replies = bench.send(request, name.person())
      expect replies[0] == hex("20 03 05")
      model.watches.retain(watch => watch.name != name)
      samples_left: Int? = if seconds == 0 { none } else { seconds * samples_per_second }
      model.watches.push(Watch { name, is_confirmed, samples_left })
      heard = hear(edit bench, name.person(), replies[1..])
      compare(edit bench, edit model, heard)
    }
    :cancel(name) => {
      expect bench.ask(name.request(), name.person()) == hex("20 03 05")
      model.watches.retain(watch => watch.name != name)
      compare(edit bench, edit model)
    }
    :write(slot, percent) => {
      bench.write(command_1, slot + 1, percent.map(whole => F32(whole)), Person { port: 3 })
      model.slots[slot] = percent.map(whole => whole * 2)
      compare(edit bench, edit model)
    }
    :wait(samples) => for _ in 0..samples {
      bench.wait(50ms)
      model.sample()
      compare(edit bench, edit model)
    }
  }
}

test "subscribers hear just what a plain model says, when it says" (steps: List<Step>) {
  var bench = Bench(), model = Model {}
  for step in steps { take_step(edit bench, edit model, step) }

  // This outlasts every lifetime, and the time before a retry.
  take_step(edit bench, edit model, :wait(70))
}
