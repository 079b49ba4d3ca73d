# Simulated Air Damper Network

This server simulates ventilation dampers, so that you can test a building's control sequences without the building. A **damper** is a motorized flap that regulates the airflow in a duct, from 0% (shut) to 100% (fully open). Clients talk to the server over UDP in BACnet/IP, the building automation protocol of ASHRAE 135.

A client commands a position, and the flap moves there gradually. Several controllers may want the same damper, so each damper has sixteen **priority slots**, which each hold one command or are empty. The damper obeys the most urgent slot that's filled, and slot 1 is the most urgent. When all are empty, it goes to its fallback position, which BACnet calls its relinquish default.

A client can read a value at any time, or take a **subscription**, which is a standing request to be told about it. The server then sends the current value, and an update whenever that moves by a configured increment, until the subscription's lifetime runs out. Clients can also make dampers and their sensors fail, to see how a sequence copes.

## Running it
Build the server, and start it with the three dampers of [dampers.json](dampers.json):

    stet build
    tmp/main --listen 127.0.0.1:47808 --config dampers.json

It prints `listening on 127.0.0.1:47808`. Any BACnet client should do, but you can try it with just Python 3. Damper 1 starts at 20%, and has an increment of 5. Save this as try.py, and run `python3 try.py` in another terminal:

```python
import socket, struct

client = socket.socket(type=socket.SOCK_DGRAM)
client.connect(("127.0.0.1", 47808))
client.settimeout(2)

# Subscribe to damper 1's position for 60 seconds, with updates that need no answer.
client.send(bytes.fromhex("810a0015 0104 00050105 0901 1c00000001 2900 393c"))

# Command damper 1 to 40%, in priority slot 8.
client.send(bytes.fromhex("810a001a 0104 0005020f 0c00400001 1955 3e44422000003f 4908"))

# Print the position in each update, until none has come for two seconds.
try:
    while True:
        message = client.recv(1500)
        if message[6:8] == b"\x10\x02":
            print(round(struct.unpack(">f", message[-13:-9])[0], 1))
except socket.timeout:
    pass
```

It prints these over two seconds, as the flap opens:

    20.0
    25.0
    30.0
    35.0
    40.0

The flap then stays at 40%, so restart the server to see it move again. Nothing is saved: a restart empties every slot, ends every subscription, clears every fault, and brings back the configured fallback positions. SIGTERM stops the server, and a bad option or configuration makes it exit with 2.

To hear broadcasts from other machines, listen on `0.0.0.0:47808`. BACnet/IP has no authentication, so keep it to a test network.

## Configuration
[dampers.json](dampers.json) is an example. The `device` has an `instance` and a `name`, and each of up to 5,000 `dampers` has these:

| Field | Meaning | Default |
|-|-|-|
| `instance` | 0 to 4194302, and different for each damper | required |
| `name` | 1 to 400 bytes, and different for each damper | required |
| `relinquish_default` | where it starts, and its fallback position until a client writes another, from 0 to 100% | 0 |
| `stroke_seconds` | the time from shut to fully open, from 0.001 to 1,000,000 | 90 |
| `cov_increment` | how far a value moves before subscribers are told, from 0 to 100% | 1 |
| `fail_position` | where its spring takes it without power, from 0 to 100% | 0 |
| `spring_seconds` | the time of a whole stroke by spring, from 0.001 to 1,000,000 | 20 |

A BACnet client sees a device as a list of objects, each with a type, an instance number and properties to read or write. Each damper is three objects with its instance, whose names can't be the device's. The first two take subscriptions:
- The **Analog Output** is named "*name* command". Write a REAL (a 32-bit float) from 0 to 100 to its Present_Value, or a null to release the slot. Reading it gives the command in force.
- The **Analog Input** is named "*name* position". Its Present_Value is what a sensor says of the flap, which moves toward that command at a constant speed.
- The **Multi-state Value** is named "*name* fault". Its Present_Value is the state of the actuator, which is the motor that moves the flap.

## Fallback positions
**To change a damper's fallback position while the server runs,** write a REAL from 0 to 100 to the Analog Output's Relinquish_Default. With the client above, that looks like this:

```python
# Set damper 1's fallback position to 35%.
client.send(bytes.fromhex("810a0018 0104 0005030f 0c00400001 1968 3e44420c00003f"))
```

It takes no slot, so it needs no priority, and any command beats it. If there's none, it's the Output's Present_Value at once, and subscribers are told as they are of any new command. A null is refused, so to undo the change, write the old value. It has no effect on `fail_position`.

## Faults
**To fail an actuator,** write an Unsigned to the Multi-state Value's Present_Value. As on site, no flag is set, so a sequence has to notice that the position is wrong.

| State | Its text | The flap |
|-|-|-|
| 1 | working | follows its command |
| 2 | jammed | stays where it is |
| 3 | unpowered | is driven by its spring to `fail_position` |

**To fail a sensor,** write true to the Analog Input's Out_Of_Service, which freezes its Present_Value. You can then write that, as a REAL from 0 to 100, and its Reliability, as an Enumerated from 0 to 5, or 7. Status_Flags shows both, and subscribers are told when it changes. Write false to bring back the real position.

## Subscribing
Each update is sent in a message called a notification. If a subscription is *confirmed*, its client has to answer each one.
- **Give each subscription a lifetime,** and renew it. One without a lifetime never expires, so if its client goes away, it holds one of the server's 20,000 places until a restart.
- **Use confirmed subscriptions to follow over 250 moving flaps.** Updates go out in bursts, and an unconfirmed one that's lost isn't sent again. With a default socket buffer, some were lost at 300.
- **A confirmed update outlasts an outage.** It's retried after 3, 6 and 9 seconds, and offered afresh 30 seconds after that, until it's answered or replaced or the subscription ends.
- **Increments are skipped above about 40,000 confirmed updates a second,** for all clients together, as measured on four cores that the clients shared. With 250 flaps and a 10 s stroke, 16 clients each got every update, beside one that never answered. At 20 and 24 clients, some runs skipped up to 1%. The final position still arrives. One client can have 256 updates in each 50 ms sample.
- **Let the server have its 1 MiB receive buffer,** which it asks for on any port. Those figures had it. Linux caps it at `net.core.rmem_max`. At that setting's usual 212,992, twelve such clients got every update on four cores, but lost nearly half on two.
- **Lost answers cost updates,** since a client can have only 256 notifications to answer, and one that's unanswered counts for 12 seconds. One client followed 100 flaps with a 10 s stroke. It got all 10,000 confirmed updates with 1% of its answers lost, and about half with 5%.

## Long replies
A reply that's too large for one message goes out in numbered segments, which the client acknowledges. Each has the invoke id, which is the number that the client gave its request.

**Use a new invoke id for each request,** since a segment is matched to its request only by that id, and segment numbers wrap to 0 after 256. If you repeat a request while its reply of over 256 segments is partway out, you get an Abort, and asking again works. Three limits remain for a client that reuses an id:
- If its request is lost, or crosses an old segment on the way, a segment numbered 0 from the end of the earlier reply can still pass for the start of a new one. That takes a reply of over 256 segments, which larger segments avoid.
- If a reply has 256 segments or fewer, or its first isn't acknowledged yet, a repeat is ignored. The client then gets the earlier reply whole, with the values that it had then, or the rest of it and an Abort.
- If a client doesn't learn that its reply has ended, as when the Abort is lost, a stray copy of a request starts a new reply, and the client can join the two.

## What it speaks
The server answers Who-Is, Who-Has, ReadProperty, ReadPropertyMultiple, WriteProperty, and SubscribeCOV with confirmed or unconfirmed notifications, at protocol revision 14. It sends segmented replies, and serves clients that are behind BACnet routers. NOTES.md has the timeouts and limits.

**These parts of the standard are left out:**
- Receiving segmented requests, which are aborted.
- Every other service, such as WritePropertyMultiple, SubscribeCOVProperty, ReadRange, DeviceCommunicationControl, ReinitializeDevice, time synchronization, and alarms and events. Confirmed ones are rejected.
- Writing anything but a command, a fallback position or a fault. So only an Analog Input can be taken out of service.
- Sending broadcasts. I-Am and I-Have go only to whoever asked, and there's no I-Am at startup.
- Working with broadcast management devices (BBMDs). Their requests are refused, and broadcasts that they forward are ignored, so a client on another subnet has to send its Who-Is to the server's address.
- Routing, network-layer messages, BACnet/SC, BACnet/IPv6, and character sets other than UTF-8.

## What's proved, and what's only tested
`stet prove` checks the proofs, and `stet test --scripts` runs the tests. `stet prove --list-claims` gives the exact wording of all that's proved.

**These are proved for every input,** starting from a request as the server has read it:
- **Commands.** A damper's command is its most urgent filled slot, or else its fallback position. A valid write sets just the slot, fallback position or fault that it names, and nothing else changes those.
- **Motion.** No write makes a flap jump. A working flap moves toward its command at the speed of its stroke, never passes it, and gets there. An unpowered one does the same toward its fail position, at its spring's speed, and a jammed one stays still.
- **Replies.** No reply is larger, or in more segments, than its client accepts. A reply's segments join up to exactly that reply, and no other reply takes its place while it's under way. One that isn't acknowledged is tried three more times, and then aborted.
- **Subscriptions.** A subscription begins or changes only as its own client asks, and no notification is made for one that has expired or been canceled. An update that's due is made by the next sample, unless it's confirmed and waits in line.
- **Updates.** An update is due when a subscription is new, its flags have changed, or its value has moved by the increment, to within 0.0001. A moving flap's updates don't drift from the whole increments.
- **Staying up.** No datagram makes the server panic or loop forever.

The proofs of motion, of a reply's retries and of the values in updates cover just the code that works those out. The code that passes them on to a client is only tested.

**These are only tested:**
- **Messages.** Tests check how requests are read, which values count as valid, which error a refusal gives, and what's in each reply and notification. That includes every value that a read gives.
- **Setup and timing.** Tests check that each damper gets its configured settings, that samples and retries run on time, and that the datagrams that the server makes are sent.
- **Delivery.** Tests check whole replies over a network that loses, repeats and reorders packets, and how a repeated request is told from a new one. They also check that every waiting update gets its turn, and that one client doesn't make another miss updates.
- **All that a subscriber hears.** src/model.tests compares it with a plain model, through commands, fallback positions, faults and outages.
- **The largest sizes.** test/run.stet tries the built server with 5,000 dampers and 20,000 subscriptions.
- **Whole strokes in real time.** slow/strokes.stet follows them with many clients. It takes five minutes, so run it by hand: `stet build && stet build slow/strokes.stet -o tmp/strokes && cd tmp && PROGRAM=$PWD/main PORT=47809 ./strokes`.

The server hasn't been tried with another vendor's BACnet client, or with real broadcasts. The tests' bytes were written by hand, from knowledge of the standard.
