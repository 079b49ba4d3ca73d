// Starts and stops the built server for a script. The script runs in an empty folder, with the
// program's path in PROGRAM and a free port in PORT.
import exec
import io
import net
import settings

pub type RunningServer { process: exec.Child, pub readonly port: net.Port }

// The device is 1234, and its dampers count from 0. Each has `damper_settings`, as names and
// values.
pub fn start_server(
  damper_count: Int,
  damper_settings: [(Str, F64)] = [],
  is_on_port_0: Bool = false,
) -> RunningServer {
  program = Env.get("PROGRAM") else panic("PROGRAM isn't set")
  free_port = settings.port("PORT") else panic("PORT isn't set")
  address = if is_on_port_0 { "127.0.0.1:0" } else { "127.0.0.1:{free_port}" }
  io.save("dampers.json", configuration(damper_count, damper_settings))

  command = exec.any_program(program, ["--listen", address, "--config", "dampers.json"])
  :started(process) = exec.start(command, exec.Start { output: :pipe, error: :inherit })
    else panic("the server didn't start")
  line = Exec.stream(process, :output)?.next() else panic("the server didn't start")
  RunningServer { process, port: if is_on_port_0 { port_in(line) } else { free_port } }
}

pub fn RunningServer.stop(self) {
  if exec.stop(@process, :term, 10s) is not :exited(0) { panic("the server didn't stop cleanly") }
}

fn configuration(damper_count: Int, damper_settings: [(Str, F64)]) -> Text {
  fields = damper_settings.map(((name, value)) => ", \"{name}\": {value}").join("")
  dampers = List.filled_by(damper_count, instance => {
    `{"instance": N, "name": "Room N"`.replace("N", "{instance}") + fields + "}"
  })

  `{"device": {"instance": 1234, "name": "Lab"}, "dampers": [` + dampers.join(",") + "]}"
}

fn port_in(first_line: [u8]) -> net.Port {
  number = first_line.cut_last(':').1?.trim().to_int() else panic("the server didn't give its port")
  net.Port.of(number) else panic("that isn't a port")
}
