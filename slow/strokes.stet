// Follows whole strokes on the built server, over real sockets and in real time, and checks every
// update. It takes five minutes and a machine that's otherwise idle, so the gate leaves it out.
// README.md says how to run it.
import net
import sockets { Datagrams }
import tasks
import /test/client { ask, connect, receive, send }
import /test/launch { start_server }
import /test/wire { answer_to, notice_in, subscribe_ack, subscribe_request }

data Trial {
  dampers: Int,
  stroke_seconds: Int,
  increment: F64,
  clients: Int = 1,
  silent_clients: Int = 0,
  is_confirmed: Bool = false,
  is_on_port_0: Bool = false,
}

const crowd = Trial {
  dampers: 250,
  stroke_seconds: 10,
  increment: 1.0,
  clients: 12,
  is_confirmed: true,
}

const small_crowd = Trial { ..crowd, dampers: 100, clients: 8, is_on_port_0: true }

const trials = [
  crowd,
  Trial { ..crowd, silent_clients: 1 },
  Trial { ..crowd, silent_clients: 1, is_on_port_0: true },
  small_crowd,
  Trial { ..small_crowd, silent_clients: 1 },
  Trial { dampers: 100, stroke_seconds: 90, increment: 0.1 },
  Trial { dampers: 1000, stroke_seconds: 150, increment: 0.5 },
]

// Returns a notification's instance and value, and answers it if it's confirmed.
fn hear(socket: net.Socket) -> (Int, F64) {
  message = receive(socket)
  notice = notice_in(message)
  if notice.invoke_id is some(id) { send(socket, answer_to(id)) }
  (notice.instance, F64(notice.value))
}

fn subscribe(port: net.Port, trial: Trial, is_silent: Bool) -> net.Socket {
  socket = connect(port)
  _ = Datagrams.set_option(socket, :receive_buffer, :number(4 << 20))
  for instance in 0..trial.dampers {
    request =
      subscribe_request("0000 {instance.hex(4)}", lifetime: 600, is_confirmed: trial.is_confirmed)
    ask(socket, request, subscribe_ack)
    if is_silent { _ = receive(socket) } else { _ = hear(socket) }
  }

  socket
}

fn follow(socket: net.Socket, trial: Trial) {
  step_count = (100.0 / trial.increment).round().to_int() else panic("the increment is 0")
  var steps = List.filled(trial.dampers, 0)
  for _ in 0..trial.dampers * step_count {
    (instance, value) = hear(socket)
    steps[instance] += 1
    expected = F64(steps[instance]) * trial.increment
    is_right = if steps[instance] == step_count {
      value == 100.0
    } else {
      (value - expected).abs() <= 0.00001
    }

    if not is_right {
      panic("flap {instance} was told as {value} in place of {expected}")
    }
  }
}

fn run(trial: Trial) {
  motion = [("stroke_seconds", F64(trial.stroke_seconds)), ("cov_increment", trial.increment)]
  server = start_server(trial.dampers, motion, trial.is_on_port_0)
  port = server.port

  clients = List.filled_by(trial.clients, _ => subscribe(port, trial, is_silent: false))
  _silent = List.filled_by(trial.silent_clients, _ => subscribe(port, trial, is_silent: true))
  writer = connect(port)
  tasks.all(
    () => for instance in 0..trial.dampers {
      ask(writer, "00 05 04 0f  0c 0040 {instance.hex(4)} 19 55 3e 44 42c80000 3f", "20 04 0f")
    },
    () => { _ = tasks.map(clients, socket => follow(socket, trial)) },
  )

  server.stop()
}

fn main() {
  for index, trial in trials {
    run(trial)
    Console.line("trial {index + 1} of {trials.size} passed")
  }
}
