# Simulated Air Damper Network

A BACnet/IP server that simulates ventilation dampers, for testing control sequences. Clients discover the device, read properties, command positions at sixteen priorities, change fallback positions, subscribe to changes as the dampers move, and make dampers and their sensors fail.

## Running it

    stet build
    tmp/main --listen 127.0.0.1:47808 --config dampers.json

To hear broadcasts from other machines, listen on `0.0.0.0:47808`. BACnet/IP has no authentication, so keep it to a test network. Nothing is saved, and a restart empties every slot and subscription, clears every fault, and brings back the configured fallback positions. SIGTERM stops it, and a bad option or configuration exits with 2.

Any BACnet client will do. Without one, this subscribes to damper 1's position, commands 40% at priority 8, and prints the five values that it's sent, from 20 to 40:

```python
import socket, struct

client = socket.socket(type=socket.SOCK_DGRAM)
client.connect(("127.0.0.1", 47808))
client.settimeout(2)
client.send(bytes.fromhex("810a0015 0104 00050105 0901 1c00000001 2900 393c"))
client.send(bytes.fromhex("810a001a 0104 0005020f 0c00400001 1955 3e44422000003f 4908"))
try:
    while True:
        message = client.recv(1500)
        if message[6:8] == b"\x10\x02":
            print(round(struct.unpack(">f", message[-13:-9])[0], 1))
except TimeoutError:
    pass
```

## Configuration
[dampers.json](dampers.json) is an example. The `device` has an `instance` and a `name`, and each of up to 5,000 `dampers` has these:

| Field | Meaning | Default |
|-|-|-|
| `instance` | 0 to 4194302, and different for each damper | required |
| `name` | 1 to 400 bytes, and different for each damper | required |
| `relinquish_default` | where it starts, and its fallback position until a client writes another, from 0 to 100% | 0 |
| `stroke_seconds` | the time from shut to fully open, from 0.001 to 1,000,000 | 90 |
| `cov_increment` | how far a value moves before subscribers are told, from 0 to 100% | 1 |
| `fail_position` | where its spring takes it without power, from 0 to 100% | 0 |
| `spring_seconds` | the time of a whole stroke by spring, from 0.001 to 1,000,000 | 20 |

Each damper is three objects with its instance, whose names can't be the device's. The first two take subscriptions:
- **Analog Output**, "*name* command". Write a REAL from 0 to 100 to its Present_Value, or a null to release the slot. Reading it gives the command in force.
- **Analog Input**, "*name* position". Its Present_Value is the flap, which moves toward that command at a constant speed.
- **Multi-state Value**, "*name* fault". Its Present_Value is the state of the actuator.

## Fallback positions
A damper goes to its fallback position whenever all sixteen of its slots are empty. **To change that while the server runs,** write a REAL from 0 to 100 to the Analog Output's Relinquish_Default. With the client above, this sets damper 1's to 35%:

```python
client.send(bytes.fromhex("810a0018 0104 0005030f 0c00400001 1968 3e44420c00003f"))
```

It takes no slot, so it needs no priority, and any command beats it. If there's none, it's the Output's Present_Value at once, and subscribers are told as they are of any new command. A null is refused, so to undo the change, write the old value. It has no effect on `fail_position`.

## Faults
**To fail an actuator,** write an Unsigned to the Multi-state Value's Present_Value. As on site, no flag is set, so a sequence has to notice that the position is wrong.

| State | Its text | The flap |
|-|-|-|
| 1 | working | follows its command |
| 2 | jammed | stays where it is |
| 3 | unpowered | is driven by its spring to `fail_position` |

**To fail a sensor,** write true to the Analog Input's Out_Of_Service, which freezes its Present_Value. You can then write that, as a REAL from 0 to 100, and its Reliability, as an Enumerated from 0 to 5, or 7. Status_Flags shows both, and subscribers are told when it changes. Write false to bring back the real position.

## Subscribing
- **Give each subscription a lifetime,** and renew it. One without a lifetime outlasts its client, and holds one of the 20,000 places until a restart.
- **Use confirmed subscriptions to follow over 250 moving flaps.** Updates go out in bursts, and an unconfirmed one that's lost isn't sent again. With a default socket buffer, some were lost at 300.
- **A confirmed update outlasts an outage.** It's retried after 3, 6 and 9 seconds, and offered afresh 30 seconds after that, until it's answered or replaced or the subscription ends.
- **Increments are skipped above about 40,000 confirmed updates a second,** for all clients together, as measured on four cores that the clients shared. With 250 flaps and a 10 s stroke, 16 clients each got every update, beside one that never answered. At 20 and 24 clients, some runs skipped up to 1%. The final position still arrives. One client can have 256 updates in each 50 ms sample.
- **Let the server have its 1 MiB receive buffer,** which it asks for on any port. Those figures had it. Linux caps it at `net.core.rmem_max`. At that setting's usual 212,992, twelve such clients got every update on four cores, but lost nearly half on two.

## Long replies
**Use a new invoke id for each request,** since a segment is matched to its request only by that id, and segment numbers wrap to 0 after 256. If you repeat a request while its reply of over 256 segments is partway out, you get an Abort, and asking again works. Three limits remain for a client that reuses an id:
- If its request is lost, or crosses an old segment on the way, a segment numbered 0 from the end of the earlier reply can still pass for the start of a new one. That takes a reply of over 256 segments, which larger segments avoid.
- If a reply has 256 segments or fewer, or its first isn't acknowledged yet, a repeat is ignored. The client then gets the earlier reply whole, with the values that it had then, or the rest of it and an Abort.
- If a client doesn't learn that its reply has ended, as when the Abort is lost, a stray copy of a request starts a new reply, and the client can join the two.

## What it speaks
Who-Is, Who-Has, ReadProperty, ReadPropertyMultiple, WriteProperty, and SubscribeCOV with confirmed or unconfirmed notifications, at protocol revision 14. It sends segmented replies, and serves clients that are behind BACnet routers. NOTES.md has the timeouts and limits.

**Left out:**
- Receiving segmented requests, which are aborted.
- Every other service, such as WritePropertyMultiple, SubscribeCOVProperty, ReadRange, DeviceCommunicationControl, ReinitializeDevice, time synchronization, and alarms and events. Confirmed ones are rejected.
- Writing anything but a command, a fallback position or a fault. So only an Analog Input can be taken out of service.
- Sending broadcasts. I-Am and I-Have go only to whoever asked, and there's no I-Am at startup.
- BBMDs. Their requests are refused, and broadcasts that they forward are ignored, so a client on another subnet has to send its Who-Is to the server's address.
- Routing, network-layer messages, BACnet/SC, BACnet/IPv6, and character sets other than UTF-8.

## What's proved, and what's only tested
The proofs have three limits:
- **They start from a request as the server has read it.** Reading its priority, value, limits and lifetime is only tested, and so is which values count as valid.
- **They say what the server holds and sends, but not what a read gives.** That a read shows the command, the fallback position or the flap is only tested.
- **Some cover just the part that decides.** These are the rules on motion, on a segmented reply's timing and completion, on the values in updates and retries, on keeping an update unanswered, and on who waits in line. The code that passes their answers on is only tested. Most others hold all the way to the datagrams that the server makes.

**Proved,** for every input:
- **Commands.** A damper's command is its most urgent filled slot, or its relinquish default if there's none. A valid command always sets its own slot of its own damper, and no other. Nothing but a valid write changes a damper's slots, settings or faults, and a broadcast changes nothing.
- **Fallback positions.** A valid write always sets exactly its value, and nothing else changes that. It's the command at once if every slot is empty, and never beats a filled one. It changes no slot, fault, sensor or other damper, and doesn't make the flap jump. The same value again changes nothing.
- **Faults.** A valid write of a state always sets it, changes no slot or command, and doesn't make the flap jump. The same state again changes nothing. A write to a sensor leaves every damper exactly as it was. A sensor freezes at its flap's position, and takes a value or a Reliability only while it's out of service.
- **Motion.** The flap doesn't jump when it's commanded. A working one moves at the speed of its stroke, and never passes its command. It's there one stroke time after its command or state last changed, however often it's written to. An unpowered one goes to its fail position in the same way, at its spring's speed, and a jammed one stays where it is. A new fallback position makes no difference to a flap while a slot is filled or its actuator has failed.
- **Sizes.** A confirmed request gets an answer, which may be a refusal, unless it was broadcast or its reply is already going out in segments. No reply or segment is larger than the client's limit, and no reply has more segments than the client accepts. At most 256 replies are kept, of at most a megabyte each.
- **Segments.** A reply's segments join up to exactly that reply, and never change. While it's under way, no other reply takes its place, and no other client can disturb it. Another request from its client with the same invoke id ends it, with or without an Abort. Once the server has handled a request, no reply with that invoke id is left past its first segment with one numbered 0 still to send.
- **Lost segments.** An acknowledgment counts just when it names a segment that's awaiting one, and a client that acknowledges each window gets to the end. A window that isn't acknowledged is sent again three times. Then the client is sent an Abort, no sooner than eight seconds after the window first went out.
- **Subscriptions.** One begins, is renewed or is canceled only as its own client asks, and otherwise lasts until it expires. A valid request is refused only if it would add to 20,000. No notification, retry or fresh offer is made for a subscription that has expired or been canceled.
- **Updates.** One is due just when a subscription is new, its flags differ from those last sent, its value has moved by the increment, to within 0.0001%, its flap has come to rest on a whole increment and wasn't last reported exactly, or its last update has gone unanswered for 30 seconds since it last went out. It goes out at once after a subscription or a write to that object, and otherwise at the next sample. Only a confirmed one may wait in line instead. Running out of retries leaves it unanswered.
- **Their values.** An update has the current flags and value, which for a sensor that's out of service is the frozen or written one. The exception is an update for a flap's movement alone. That's within 0.00001 of a whole number of increments from the last exact value sent, is never ahead of the flap, and is at most an increment behind it, to within 0.0001%. If the flap rests on a whole increment, or the increment is 0.00002 or less, it's the exact position. A retry repeats the last value and flags sent, and so does a fresh offer when there's no news.
- **The line.** A confirmed update waits just when its own client has 256 unanswered notifications, or an earlier update in the line. It joins at the back. An answer that's lost leaves a notification unanswered, so this doesn't prove that clients never hold each other up.
- **Staying up.** No datagram makes the server panic or loop forever. It counts itself idle only when it has nothing to send.

**Only tested:**
- Reading the wire format, the contents of replies, how a notification is encoded, which error a refusal gives, and that a segmented request is aborted.
- That a read of a sensor gives the value and flags that its subscribers follow.
- That each damper gets its own settings from the configuration, at every start.
- That samples and timers run on time, even when the server is busy, that the datagrams it makes are sent, and that the answers to a burst of notifications aren't dropped.
- That the line keeps its order from one sample to the next, so that every update gets its turn.
- That no update goes out twice except as a retry or a fresh offer. src/subscribe.tests compares all that subscribers hear with a plain model, through commands, fallback positions, faults and outages.
- That every segment of a window goes out, and not just its first.
- Telling a repeated request from a new one, and whole transfers over a network that loses, repeats and reorders segments and acknowledgments. "Long replies" above has the cases in which a client can still be misled.
- When confirmed notifications are retried, that only their own answer ends their offers, one client's quota of transfers, and that invoke ids are given out in turn and freed.
- Its largest sizes. test/run.stet tries the built server with 5,000 dampers and 20,000 subscriptions.
- Whole strokes in real time, with many clients. slow/strokes.stet takes five minutes, so run it by hand: `stet build && stet build slow/strokes.stet -o tmp/strokes && cd tmp && PROGRAM=$PWD/main PORT=47809 ./strokes`.

**Not tried:** another vendor's BACnet client, or real broadcasts. The tests' bytes were written by hand, from knowledge of the standard.
