# Simulated Air Damper Network

A BACnet/IP server that simulates ventilation dampers, for testing control sequences. Clients discover the device, read properties, command positions at sixteen priorities, and subscribe to changes as the dampers move.

## Running it

    stet build
    tmp/main --listen 127.0.0.1:47808 --config dampers.json

To hear broadcasts from other machines, listen on `0.0.0.0:47808`. BACnet/IP has no authentication, so keep it to a test network. Nothing is saved, and a restart empties every slot and subscription. SIGTERM stops it, and a bad option or configuration exits with 2.

Any BACnet client will do. Without one, this subscribes to damper 1's position, commands 40% at priority 8, and prints the five values that it's sent, from 20 to 40:

```python
import socket, struct

client = socket.socket(type=socket.SOCK_DGRAM)
client.connect(("127.0.0.1", 47808))
client.settimeout(2)
client.send(bytes.fromhex("810a0015 0104 00050105 0901 1c00000001 2900 393c"))
client.send(bytes.fromhex("810a001a 0104 0005020f 0c00400001 1955 3e44422000003f 4908"))
try:
    while True:
        message = client.recv(1500)
        if message[6:8] == b"\x10\x02":
            print(round(struct.unpack(">f", message[-13:-9])[0], 1))
except TimeoutError:
    pass
```

## Configuration
[dampers.json](dampers.json) is an example. The `device` has an `instance` and a `name`, and each of up to 5,000 `dampers` has these:

| Field | Meaning | Default |
|-|-|-|
| `instance` | 0 to 4194302, and different for each damper | required |
| `name` | 1 to 400 bytes, and different for each damper | required |
| `relinquish_default` | where it starts, and goes when all its slots are empty, from 0 to 100% | 0 |
| `stroke_seconds` | the time from shut to fully open, from 0.001 to 1,000,000 | 90 |
| `cov_increment` | how far a value moves before subscribers are told, from 0 to 100% | 1 |

Each damper is two objects with its instance, and both take subscriptions:
- **Analog Output**, "*name* command". Write a REAL from 0 to 100 to its Present_Value, or a null to release the slot. Reading it gives the command in force.
- **Analog Input**, "*name* position". Its Present_Value is the flap, which moves toward that command at a constant speed.

## What it speaks
Who-Is, Who-Has, ReadProperty, ReadPropertyMultiple, WriteProperty, and SubscribeCOV with confirmed or unconfirmed notifications, at protocol revision 14. It sends segmented replies, and serves clients that are behind BACnet routers. NOTES.md has the timeouts and limits.

**Left out:**
- Receiving segmented requests, which are aborted.
- Every other service, such as WritePropertyMultiple, SubscribeCOVProperty, ReadRange, DeviceCommunicationControl, ReinitializeDevice, time synchronization, and alarms and events. Confirmed ones are rejected.
- Writing anything but a command. So there's no Out_Of_Service, and no simulated faults.
- Sending broadcasts. I-Am and I-Have go only to whoever asked, and there's no I-Am at startup.
- BBMDs. Their requests are refused, and broadcasts that they forward are ignored, so a client on another subnet has to send its Who-Is to the server's address.
- Routing, network-layer messages, BACnet/SC, BACnet/IPv6, and character sets other than UTF-8.

## What's proved, and what's only tested
**Proved,** for every input:
- A damper's command is its most urgent filled slot, or its relinquish default if there's none.
- A write changes only its own slot of its own damper, and a refused one changes nothing.
- The flap doesn't jump when it's commanded, never passes its command, and is there after one stroke time.
- No reply to a confirmed request, and no segment, is larger than the client's limit. Segments are started only if the client accepts that many.
- A reply's segments join up to exactly that reply. The server moves past a segment only on an acknowledgment that covers it, and each timeout uses up one of a fixed number of retries.
- A notification is due when a subscription is new or the value has moved by the increment, and not when it has moved less, to within 0.0001%. An expired subscription has nothing due and nothing to retry, and a canceled one is gone.
- No datagram makes the server panic.

**Only tested:** reading and writing the wire format, which includes a request's priority, limits and lifetime; which requests are refused, and why; the flap's speed; that its updates fall on whole increments; that timers fire and due notifications go out; whole transfers over a network that loses, repeats and reorders packets; the retries of confirmed notifications; and the quotas. test/run.stet tries the built server with 5,000 dampers and 20,000 subscriptions.

**Not tried:** another vendor's BACnet client, or real broadcasts. The tests' bytes were written by hand, from knowledge of the standard.
