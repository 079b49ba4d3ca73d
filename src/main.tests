// These tests run the real main on a simulated network and clock.
import json
import sim
import tasks
import server/scenarios { checkpoint, send_sigterm, start, udp_connect_to, write_bytes }
import ./bench { building, command_1, fault_1, lab, lab_id, position_1 }
import ./config { Config, DamperConfig }
import ./crowd { Crowd }
import /test/wire { hex, real, subscribe_ack, subscribe_request, unicast }

with scenarios

const i_am = "10 00 c4 020004d2 22 05c4 91 01 22 022b"

fn with_server(scenario: fn()) {
  scenarios.run(
    main,
    settings: ["--listen", "127.0.0.1:8090", "--config", "dampers.json"],
    files: [("dampers.json", json.encode(lab))],
    () => {
      udp_connect_to("ann", 8090)
      scenario()
    },
  )
}

// Sends a datagram, unless it's empty, and returns the next one that arrives within the time limit.
fn send(client: Str, datagram: [u8], limit: Duration = 100ms) -> List<u8> {
  write_bytes(client, datagram, limit).bytes()
}

test "Who-Is is answered if its range has the device" {
  with_server(() => {
    expect send("ann", unicast(hex("10 08"))) == unicast(hex(i_am))
    expect send("ann", hex("81 0b 000c 01 20 ffff 00 ff 10 08")) == unicast(hex(i_am))
    expect send("ann", unicast(hex("10 08 0a 04d2 1a 04d2"))) == unicast(hex(i_am))
    expect send("ann", unicast(hex("10 08 09 00 1a 04d1"))).is_empty()
    expect send("ann", unicast(hex("10 08 0a 04d3 1b 3fffff"))).is_empty()
    expect send("ann", unicast(hex("10 08 09 00"))).is_empty()
  })
}

test "a reply goes back through the client's router, at the request's priority" {
  with_server(() => {
    expect send("ann", hex("81 0a 000c 01 0a 0007 01 2a 10 08"))
      == hex("81 0a 001a 01 22 0007 01 2a ff {i_am}")
  })
}

test "a request that's meant for a BBMD is refused" {
  with_server(() => {
    expect send("ann", hex("81 05 0006 003c")) == hex("81 00 0006 0030")
    expect send("ann", hex("81 02 0004")) == hex("81 00 0006 0020")
  })
}

test "a datagram that isn't a request for this device gets no reply" {
  datagram = each(
    "81",
    "82 0a 0008 01 00 10 08",             // not BACnet/IP
    "81 0a 0009 01 00 10 08",             // the wrong length
    "81 0a 0008 02 00 10 08",             // another version
    "81 0a 0008 01 80 10 08",             // a network message
    "81 0a 000c 01 20 0007 00 ff 10 08",  // for another network
    "81 0a 000b 01 08 0007 00 10 08",     // from a broadcast address
    "81 0a 000a 01 08 0007 06 2a",        // an address that's cut short
    "81 00 0006 0030",                    // a refusal
    "81 0a 0015 01 00 {i_am}",
  )
  with_server(() => { expect send("ann", hex(datagram)).is_empty() })
}

test "a datagram of over 2,048 bytes is dropped, and the server goes on" {
  with_server(() => {
    unknown_service = hex("00 05 01 14")
    expect send("ann", unicast(unknown_service + List.filled(2038, u8(0))))
      == unicast(hex("60 01 09"))
    expect send("ann", unicast(unknown_service + List.filled(2039, u8(0)))).is_empty()
    expect send("ann", unicast(hex("10 08"))) == unicast(hex(i_am))
  })
}

test "a segment is sent again every two seconds, and then the reply is aborted" {
  with_server(() => {
    first = send("ann", unicast(hex("02 00 01 0e  0c {lab_id} 1e 09 08 1f")))
    expect first[4..].starts_with(hex("01 04  3c 01 00"))
    for _ in 0..3 {
      expect send("ann", [], limit: 1500ms).is_empty()
      expect send("ann", [], limit: 1s) == first
    }

    expect send("ann", [], limit: 3s) == unicast(hex("71 01 0a"))
    expect send("ann", [], limit: 1m).is_empty()
  })
}

fn write_request(priority: Int, value: Str) -> List<u8> {
  unicast(hex("00 05 01 0f  0c {command_1} 19 55 3e {value} 3f 49 {priority.hex(2)}"))
}

test "of several clients that command a damper at once, the most urgent wins" {
  with_server(() => {
    for index in 0..3 { udp_connect_to("client-{index}", 8090) }

    replies = simulate(only: [], () => tasks.map_index(3, index => {
      send("client-{index}", write_request(index + 1, real(F32(50 + index))), limit: 5s)
    }))

    expect replies.all(reply => reply == unicast(hex("20 01 0f")))

    read = unicast(hex("00 05 01 0c  0c {command_1} 19 55"))
    for index, value in [F32(50.0), 51.0, 52.0] {
      expect send("ann", read).ends_with(hex("3e {real(value)} 3f"))
      _ = send("client-{index}", write_request(index + 1, "00"))
    }

    expect send("ann", read).ends_with(hex("3e {real(20.0)} 3f"))
  })
}

test "a subscriber follows the flap until its subscription expires" {
  with_server(() => {
    udp_connect_to("bob", 8090)
    expect send("ann", unicast(hex(subscribe_request(position_1, lifetime: 2))))
      == unicast(hex(subscribe_ack))
    _ = send("bob", write_request(8, real(100.0)))

    for value in [F32(20.0), 25.0, 30.0, 35.0] {
      expect send("ann", [], limit: 1s).contains(hex("09 55 2e {real(value)} 2f"))
    }

    expect send("ann", [], limit: 1m).is_empty()
  })
}

test "a command and two faults that come at once all take effect" {
  writes = [
    "0c {command_1} 19 55 3e {real(80.0)} 3f",
    "0c {fault_1} 19 55 3e 21 03 3f",
    "0c {position_1} 19 51 3e 11 3f",
  ]
  with_server(() => {
    for index in 0..3 { udp_connect_to("client-{index}", 8090) }

    _ = send("ann", unicast(hex(subscribe_request(position_1))))
    replies = simulate(only: [], () => tasks.map_index(3, index => {
      send("client-{index}", unicast(hex("00 05 01 0f {writes[index]}")), limit: 5s)
    }))

    expect replies.all(reply => reply == unicast(hex("20 01 0f")))

    // The flap may have moved before the sensor froze, but nothing follows the new flag.
    loop {
      update = send("ann", [])
      if update.ends_with(hex("82 04 10 2f 4f")) { break }
      expect update.ends_with(hex("82 04 00 2f 4f"))
    }

    expect send("ann", [], limit: 1m).is_empty()
    for (write, position) in [
      ("0c {position_1} 19 51 3e 10 3f", F32(0.0)),
      ("0c {fault_1} 19 55 3e 21 01 3f", F32(80.0)),
    ] {
      _ = send("client-0", unicast(hex("00 05 01 0f {write}")))
      _ = send("client-0", [], limit: 10s)
      expect send("client-0", unicast(hex("00 05 01 0c  0c {position_1} 19 55")))
        .ends_with(hex("3e {real(position)} 3f"))
    }
  })
}

fn fallback_request(percent: F32) -> List<u8> {
  unicast(hex("00 05 01 0f  0c {command_1} 19 68 3e {real(percent)} 3f"))
}

fn reads_as(object: Str, property: Str, percent: F32) -> Bool {
  send("ann", unicast(hex("00 05 01 0c  0c {object} {property}")))
    .ends_with(hex("3e {real(percent)} 3f"))
}

test "a fallback, a command and a release that come at once all take effect" {
  requests = [fallback_request(35.0), write_request(16, real(70.0)), write_request(8, "00")]
  with_server(() => {
    for index in 0..3 { udp_connect_to("client-{index}", 8090) }

    expect send("ann", write_request(8, real(50.0))) == unicast(hex("20 01 0f"))
    replies = simulate(only: [], () => tasks.map_index(3, index => {
      send("client-{index}", requests[index], limit: 5s)
    }))

    expect replies.all(reply => reply == unicast(hex("20 01 0f")))
    expect reads_as(command_1, "19 55", 70.0)

    _ = send("ann", write_request(16, "00"))
    _ = send("ann", [], limit: 10s)
    expect reads_as(command_1, "19 55", 35.0) and reads_as(position_1, "19 55", 35.0)
  })
}

test "a restart brings back the configured fallback" {
  with_server(() => {
    for request in [write_request(8, real(50.0)), fallback_request(35.0)] {
      expect send("ann", request) == unicast(hex("20 01 0f"))
    }

    _ = send("ann", [], limit: 1s)
    expect reads_as(command_1, "19 68", 35.0)

    start([])
    expect reads_as(command_1, "19 68", 20.0)
    expect reads_as(command_1, "19 55", 20.0) and reads_as(position_1, "19 55", 20.0)
  })
}

test "the server doesn't start with a clash, or a setting that's out of range" {
  (name, more) = each(
    ("Lab", `}, {"instance": 1, "name": "Outside air"`),
    ("Lab", `, "fail_position": 101`),
    ("Lab", `, "spring_seconds": 0`),
    ("Outside air fault", ""),
  )
  file = `{"device": {"instance": 1234, "name": "`
    + name
    + `"}, `
    + `"dampers": [{"instance": 1, "name": "Outside air"`
    + more
    + "}]}"
  scenarios.run(main, autostart: false, files: [("dampers.json", file)], () => {
    since = checkpoint()
    _ = start(["--listen", "127.0.0.1:8090", "--config", "dampers.json"])
    expect since.exit_codes() == [2]
  })
}

test "SIGTERM stops the server at once" {
  with_server(() => {
    since = checkpoint()
    send_sigterm()
    expect since.exit_codes() == [0] and checkpoint().at - since.at < 1000
  })
}

// Runs the server's own loop on a `Crowd`'s socket, with dampers that have a stroke of 10 s.
fn serve_crowd(edit crowd: Crowd, damper_count: Int, time: Duration) {
  dampers =
    building(damper_count).dampers.map(damper => DamperConfig { ..damper, stroke_seconds: 10.0 })
  var server = Server(Config { ..lab, dampers })
  socket = net.listen_udp("127.0.0.1", 0)

  // Otherwise each datagram would take 2 ms, and no server could keep up.
  sim.set_max_delay(0s)
  with Udp = edit crowd { tasks.limit_waits(time, () => serve(socket, edit server)) }
}

test "each of many confirmed subscribers is told every increment" {
  set_time_limit(120s)
  (client_count, damper_count) = each((12, 250), (8, 100))
  silent_count = each(0, 1)
  var crowd = Crowd()
  crowd.silence(u16(client_count + 1))
  for port in 1..=client_count + silent_count {
    for instance in 1..=damper_count {
      request = subscribe_request("0000 {instance.hex(4)}", lifetime: 300, is_confirmed: true)
      crowd.request(u16(port), request)
    }
  }

  for instance in 1..=damper_count {
    crowd.request(999, "00 05 01 0f  0c 0040 {instance.hex(4)} 19 55 3e {real(100.0)} 3f")
  }

  serve_crowd(edit crowd, damper_count, 14s)
  for port in 1..=client_count {
    for instance in 1..=damper_count {
      expect crowd.values(u16(port), instance) == List.filled_by(101, index => F32(index))
    }
  }
}

type ClientCount = Int where 1 <= it <= 600
type DamperCount = Int where 1 <= it <= 256

// A command's updates go out with the reply to its write, and a flap's at a sample.
test "whatever sets off a burst of notifications, no answer is dropped and no update is missed" (
  client_count: ClientCount,
  most_dampers: DamperCount,
  silent_ports: List<ClientCount>,
  is_of_flap: Bool,
) {
  damper_count = min(most_dampers, 1200 / client_count)
  object_type = if is_of_flap { "0000" } else { "0040" }
  var crowd = Crowd()
  for port in silent_ports { crowd.silence(u16(port)) }

  for instance in 1..=damper_count {
    for port in 1..=client_count {
      request = subscribe_request("{object_type} {instance.hex(4)}", is_confirmed: true)
      crowd.request(u16(port), request)
    }
  }

  for instance in 1..=damper_count {
    crowd.request(999, "00 05 01 0f  0c 0040 {instance.hex(4)} 19 55 3e {real(3.0)} 3f")
  }

  // This outlasts the time before a retry.
  serve_crowd(edit crowd, damper_count, 3500ms)
  expect crowd.drop_count() == 0
  expected: List<F32> = if is_of_flap { [0.0, 1.0, 2.0, 3.0] } else { [0.0, 3.0] }
  for port in 1..=client_count {
    if silent_ports.has(port) { continue }
    for instance in 1..=damper_count { expect crowd.values(u16(port), instance) == expected }
  }
}

test "slow samples leave time for requests, and no more than they have to" {
  (took, time) = each((0s, 10ms), (30ms, 15ms), (60ms, 30ms), (100ms, 50ms), (1s, 50ms))
  expect time_for_requests(took) == time
}

test "on port 0, the server asks for the receive buffer of a fixed port" {
  scenarios.run(main, autostart: false, files: [("dampers.json", json.encode(lab))], () => {
    _ = start(["--listen", "127.0.0.1:0", "--config", "dampers.json"])
    expect Datagrams.set_option(what: :receive_buffer, value: :number(1 << 20)) returned :done
  })
}
