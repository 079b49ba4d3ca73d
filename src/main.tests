// These tests run the real main on a simulated network and clock.
import json
import server/scenarios { checkpoint, send_sigterm, udp_connect_to, write_bytes }
import ./bench { lab, lab_id }
import ./wire { hex, unicast }

with scenarios

const i_am = "10 00 c4 020004d2 22 05c4 91 01 22 022b"

fn with_server(scenario: fn()) {
  scenarios.run(
    main,
    settings: ["--listen", "127.0.0.1:8090", "--config", "dampers.json"],
    files: [("dampers.json", json.encode(lab))],
    () => {
      udp_connect_to("ann", 8090)
      scenario()
    },
  )
}

// Sends a datagram, unless it's empty, and returns the next one that arrives within the time limit.
fn send(client: Str, datagram: [u8], limit: Duration = 100ms) -> List<u8> {
  write_bytes(client, datagram, limit).bytes()
}

test "Who-Is is answered if its range has the device" {
  with_server(() => {
    expect send("ann", unicast(hex("10 08"))) == unicast(hex(i_am))
    expect send("ann", hex("81 0b 000c 01 20 ffff 00 ff 10 08")) == unicast(hex(i_am))
    expect send("ann", unicast(hex("10 08 0a 04d2 1a 04d2"))) == unicast(hex(i_am))
    expect send("ann", unicast(hex("10 08 09 00 1a 04d1"))).is_empty()
    expect send("ann", unicast(hex("10 08 0a 04d3 1b 3fffff"))).is_empty()
    expect send("ann", unicast(hex("10 08 09 00"))).is_empty()
  })
}

test "a reply goes back through the client's router, at the request's priority" {
  with_server(() => {
    expect send("ann", hex("81 0a 000c 01 0a 0007 01 2a 10 08"))
      == hex("81 0a 001a 01 22 0007 01 2a ff {i_am}")
  })
}

test "a request that's meant for a BBMD is refused" {
  with_server(() => {
    expect send("ann", hex("81 05 0006 003c")) == hex("81 00 0006 0030")
    expect send("ann", hex("81 02 0004")) == hex("81 00 0006 0020")
  })
}

test "a datagram that isn't a request for this device gets no reply" {
  datagram = each(
    "81",
    "82 0a 0008 01 00 10 08",             // not BACnet/IP
    "81 0a 0009 01 00 10 08",             // the wrong length
    "81 0a 0008 02 00 10 08",             // another version
    "81 0a 0008 01 80 10 08",             // a network message
    "81 0a 000c 01 20 0007 00 ff 10 08",  // for another network
    "81 0a 000b 01 08 0007 00 10 08",     // from a broadcast address
    "81 0a 000a 01 08 0007 06 2a",        // an address that's cut short
    "81 00 0006 0030",                    // a refusal
    "81 0a 0015 01 00 {i_am}",
  )
  with_server(() => { expect send("ann", hex(datagram)).is_empty() })
}

test "a segment is sent again every two seconds, and then the reply is aborted" {
  with_server(() => {
    first = send("ann", unicast(hex("02 00 01 0e  0c {lab_id} 1e 09 08 1f")))
    expect first[4..].starts_with(hex("01 04  3c 01 00"))
    for _ in 0..3 {
      expect send("ann", [], limit: 1500ms).is_empty()
      expect send("ann", [], limit: 1s) == first
    }

    expect send("ann", [], limit: 3s) == unicast(hex("71 01 0a"))
    expect send("ann", [], limit: 1m).is_empty()
  })
}

test "SIGTERM stops the server at once" {
  with_server(() => {
    since = checkpoint()
    send_sigterm()
    expect since.exit_codes() == [0] and checkpoint().at - since.at < 1000
  })
}
