# Notes

## Open questions about the spec
- **Which value do subscribers follow, the command or the moving flap?** Either. Each damper is two objects: an Analog Output that is commanded, and an Analog Input that reports where the flap is. Both take subscriptions.
- **Is priority 6 writable?** ASHRAE 135 reserves it for minimum on and off times, but the spec gives a damper sixteen slots, so all sixteen can be written.
- **Does "abandoned cleanly" mean silence?** The standard lets a server just stop. This one also sends an Abort, so that the client needn't wait for its own timeout.
- **Should an invoke id be barred for a while after its reply is abandoned?** A segment is matched to its request only by that id. If the client doesn't learn that its reply has ended, as when the Abort is lost, a stray copy of a request then starts a new reply, and the client can join the two. The server can't tell such a copy from a new request, and answers it. Barring the id would narrow that, but would refuse honest retries. In the same way, a late copy of a write is obeyed again.
- **Should an update have the flap's actual position?** It has the last whole increment that the flap passed, so that updates don't drift. With an increment of 50, a fast flap that goes from 0 to 99 is reported as 50, while a read gives 99. A real device would send 99.
- **Should a subscription end when its client is gone?** One with no lifetime never does, and there's no quota for each client. So departed clients can take all 20,000 places until a restart.
- **Should notifications be paced?** A sample's all go out at once. A client that follows thousands of moving flaps can overflow its socket, and an unconfirmed update that's lost isn't sent again, even the last. Confirmed ones are, but skip increments beyond 256 a sample for one client.
- **Are broadcasts from a BBMD needed?** The standard has every device answer them. This one ignores them, since answering means sending to an address that didn't write to it, which package.stet doesn't allow.

## Rules that must always hold
1. A damper's command is the most urgent priority that's filled, or its relinquish default when all are empty.
2. My command or release changes only my slot of that damper, and a refused write changes nothing.
3. A working damper moves gradually toward its command, never passes it, and gets there, however often it's written to.
4. I'm never sent a reply that's larger, or in more segments, than I said I accept.
5. A segmented reply reaches me whole even if packets are lost, or else it's abandoned. No other reply takes its place while it's under way, so I never get a mix of two, short of the case in the open questions.
6. When I subscribe I get the current value, then an update whenever it moves by the increment, and nothing once my subscription has expired or I've canceled it. An update that has to wait for room gets its turn, and never waits for another client.
7. No datagram, however malformed, stops the server.
8. No fault changes a slot or the command in force, or makes the flap jump. Once a damper works again, it gets to the command that's then in force.
9. Nothing that I write to a sensor changes how any flap moves.
10. While my subscription lasts, I'm told whenever the flags differ from those that I was last sent, and a retry never brings back older ones.

## Other rules that a user would notice
**Commands**
- A write with no priority has priority 16.
- A command outside 0 to 100, or one that isn't a REAL or a null, is refused and not clamped or converted.

**Actuator faults**
- A damper starts working. A jammed flap stays where it is, and an unpowered one goes to its fail position at the spring's constant speed, and stays there.
- Any state may follow any other, and the flap goes on from where it is. Writing the same state again changes nothing.
- A failed damper still takes commands and releases, and its Analog Output reads and notifies as ever. These faults set no flag.
- The Multi-state Value is listed after its damper's Analog Input. Subscribing to it, or to the device, gets optional-functionality-not-supported.

**Sensor faults**
- Writing true to an Input's Out_Of_Service freezes its Present_Value, while the flap moves on unseen. Writing false brings back the flap's position and no-fault-detected. Writing the same again changes nothing.
- An Input's Status_Flags has out-of-service just while it's out of service, and fault just while its Reliability isn't no-fault-detected. Event_State stays normal.
- Other objects' Out_Of_Service is read-only.

**Writing a fault**
- It takes no slot, so a priority from 1 to 16 is ignored. Any other is rejected, as for a command.
- Writing Present_Value or Reliability of a sensor that's in service gets write-access-denied, whatever the value.
- Otherwise a null or a wrong type gets invalid-data-type. A state other than 1 to 3, a position outside 0 to 100, or a Reliability other than 0 to 5 or 7 gets value-out-of-range.

**Segmented replies**
- The server proposes a window of 16, and uses whatever the client answers, from 1 to 127.
- A window is sent again after 2 seconds, three times. Then the reply is aborted with tsm-timeout. A repeated acknowledgment doesn't extend that time.
- A reply is aborted with segmentation-not-supported if it's too large and the client takes no segments, and with buffer-overflow if it needs more segments than the client takes, or would be over a megabyte.
- While a reply's segments are going out, a repeat of its request is ignored. A different request with the same invoke id ends it. That request is answered, unless its own reply needs segments: then it's aborted with invalid-apdu-in-this-state, and can be sent again.
- There can be 256 segmented replies at once, and 64 for one client. More are aborted with out-of-resources.

**Subscriptions**
- A new command is reported at once. A moving flap is sampled every 50 ms, and an update has the last whole increment that it passed, so a fast one skips some.
- Movement counts from the value that this subscriber was last sent. If the flap stops less than an increment from that, there's no update.
- An increment of 0 reports every change.
- Subscribers to an Input follow what a read gives, never the hidden flap. A written sensor value is reported as a command is: at once and exactly, if it has moved by the increment.
- Flags that differ from those last sent make an update due at once, however little the value moved. It has the exact Present_Value, and movement counts from there.
- A lifetime of 0, or none, never expires. Subscribing again renews the lifetime and sends the current value. Canceling a subscription that doesn't exist succeeds.
- Expiry is judged when a notification is made, so one that was made just before may arrive just after.
- A confirmed notification is sent again after 3 seconds, three times, unless a newer one has replaced it. If it's never answered, the subscription still goes on.
- A client can have 256 confirmed notifications to answer. Beyond that, an update waits in line for room, and then has the latest value and flags. So flags that change and change back meanwhile aren't reported. The last notification is still retried while an update waits.
- A client's invoke ids are given out in turn, skipping those it has yet to answer. With nearly 256 to answer, an id is soon used again, and a second copy of its last answer would end the new notification's retries.
- The line moves at each sample, in order of arrival, and a renewal keeps its place. A client with 256 to answer holds up only itself.
- There can be 20,000 subscriptions. More are refused with no-space-to-add-list-element.

**The device**
- Its vendor id is 555, which ASHRAE keeps for examples.
- A broadcast is ignored unless it's an unconfirmed request, such as Who-Is.
- A datagram of over 2,048 bytes is dropped.
