# Notes

## Open questions about the spec
None.

## Rules that must always hold
1. A damper's command is the most urgent priority that's filled, or its relinquish default when all are empty.
2. My command or release changes only my slot of that damper, and a refused write changes nothing.
3. A working damper moves gradually toward its command, never passes it, and gets there, however often it's written to.
4. I'm never sent a reply that's larger, or in more segments, than I said I accept.
5. A segmented reply reaches me whole even if packets are lost, or else it's abandoned. No other reply takes its place while it's under way, so I never get a mix of two, short of the limits under "Long replies" in README.md.
6. When I subscribe I get the current value, then an update whenever it moves by the increment, and nothing once my subscription has expired or I've canceled it. An update that has to wait for room gets its turn, and never waits for another client. Nor does another client make me miss one, so long as the machine keeps up.
7. No datagram, however malformed, stops the server.
8. No fault changes a slot or the command in force, or makes the flap jump. Once a damper works again, it gets to the command that's then in force.
9. Nothing that I write to a sensor changes how any flap moves.
10. While my subscription lasts, I'm told whenever the flags differ from those that I was last sent, and a retry never brings back older ones.
11. Writing a relinquish default changes no slot, no fault and no other damper.
12. A filled slot, even the least urgent, always beats the relinquish default, whatever is written there.
13. Updates never drift from the whole increments, however long a flap moves and whenever it's sampled.
14. Once the server has my request, it never sends the end of an earlier reply that could pass for the whole answer.
15. While my confirmed subscription lasts, its latest update is offered until I answer, and never after the subscription has expired or been canceled.

## Other rules that a user would notice
**Commands**
- A write with no priority has priority 16.
- Priority 6 can be written like any other, though ASHRAE 135 reserves it for minimum on and off times.
- A late copy of a write can't be told from a new one, and is obeyed again.
- A command outside 0 to 100, or one that isn't a REAL or a null, is refused and not clamped or converted.

**Writing a relinquish default**
- It reads back exactly as it was written, and takes effect at once. If that changes the command in force, the flap and the Output's subscribers follow as they do any new command. Writing the same value again changes nothing.
- It takes no slot, so a priority from 1 to 16 is ignored. Any other is rejected, as for a command.
- A null or a wrong type gets invalid-data-type. A value outside 0 to 100, or NaN, gets value-out-of-range.
- A failed damper takes it as it takes a command. The fail position stays as configured.

**Actuator faults**
- A damper starts working. A jammed flap stays where it is, and an unpowered one goes to its fail position at the spring's constant speed, and stays there.
- Any state may follow any other, and the flap goes on from where it is. Writing the same state again changes nothing.
- A failed damper still takes commands and releases, and its Analog Output reads and notifies as ever. These faults set no flag.
- The Multi-state Value is listed after its damper's Analog Input. Subscribing to it, or to the device, gets optional-functionality-not-supported.

**Sensor faults**
- Writing true to an Input's Out_Of_Service freezes its Present_Value, while the flap moves on unseen. Writing false brings back the flap's position and no-fault-detected. Writing the same again changes nothing.
- An Input's Status_Flags has out-of-service just while it's out of service, and fault just while its Reliability isn't no-fault-detected. Event_State stays normal.
- Other objects' Out_Of_Service is read-only.

**Writing a fault**
- It takes no slot, so a priority from 1 to 16 is ignored. Any other is rejected, as for a command.
- Writing Present_Value or Reliability of a sensor that's in service gets write-access-denied, whatever the value.
- Otherwise a null or a wrong type gets invalid-data-type. A state other than 1 to 3, a position outside 0 to 100, or a Reliability other than 0 to 5 or 7 gets value-out-of-range.

**Segmented replies**
- The server proposes a window of 16, and uses whatever the client answers, from 1 to 127.
- A window is sent again after 2 seconds, three times. Then the client is sent an Abort with tsm-timeout, so that it needn't wait for its own timeout. A repeated acknowledgment doesn't extend that time.
- A reply is aborted with segmentation-not-supported if it's too large and the client takes no segments, and with buffer-overflow if it needs more segments than the client takes, or would be over a megabyte.
- While a reply's segments are going out, a repeat of its request is ignored. A different request with the same invoke id ends it. That request is answered, unless its own reply needs segments: then it's aborted with invalid-apdu-in-this-state, and can be sent again.
- If a reply has over 256 segments and its first has been acknowledged, a repeat of its request counts as a different one, even if it's only a stray copy.
- An invoke id is free as soon as its reply ends.
- There can be 256 segmented replies at once, and 64 for one client. More are aborted with out-of-resources.

**Subscriptions**
- A new command is reported at once. A moving flap is sampled every 50 ms, and an update has the last whole increment that it passed, to within 0.00001. A fast one skips some: with an increment of 50, a flap that goes from 0 to 99 is reported as 50, while a read gives 99.
- A flap's increments count from the last exact value that this subscriber was sent: its first, a renewal's, or one that came with new flags. A command's or a written sensor's count from the last value sent.
- A flap that comes to rest within 0.00001 of a whole increment is last reported exactly as a read gives it, even if that increment has been reported already. Increments still count from where they did. If it stops between two, there's no update for the part that's left.
- An increment of 0.00002 or less reports every change, exactly.
- Subscribers to an Input follow what a read gives, never the hidden flap. A written sensor value is reported as a command is: at once and exactly, if it has moved by the increment.
- Flags that differ from those last sent make an update due at once, however little the value moved. It has the exact Present_Value, and movement counts from there.
- A sample's notifications go out as fast as the machine can send them, and what arrives meanwhile is handled afterward, in order. If samples are slow, the next is put off to leave 10 to 50 ms for requests.
- An unconfirmed notification that's lost isn't sent again, even the last. Confirmed ones are, but skip increments beyond 256 a sample for one client.
- A lifetime of 0, or none, never expires, even if its client is gone. Subscribing again renews the lifetime and sends the current value. Canceling a subscription that doesn't exist succeeds.
- Expiry is judged when a notification is made, so one that was made just before may arrive just after.
- A confirmed notification is sent again after 3 seconds, three times, unless a newer one has replaced it. An Error, a Reject or an Abort is an answer.
- If the third retry isn't answered either, the same value and flags go out 30 seconds after it, as a new notification with its own invoke id and retries. That goes on for as long as the subscription does, even if its client is gone.
- A notification stops counting among its client's 256 after 12 seconds, and an answer that comes later is ignored. When it's offered again, it waits for room like any update.
- A client can have 256 confirmed notifications to answer. Beyond that, an update waits in line for room, and then has the latest value and flags. So flags that change and change back meanwhile aren't reported. The last notification is still retried while an update waits.
- A client's invoke ids are given out in turn, skipping those it has yet to answer. With nearly 256 to answer, an id is soon used again, and a second copy of its last answer would end the new notification's retries.
- The line moves at each sample, in order of arrival, and a renewal keeps its place. A client with 256 to answer holds up only itself.
- There can be 20,000 subscriptions. More are refused with no-space-to-add-list-element. There's no quota for each client, so departed clients with no lifetime can hold them all until a restart.

**The device**
- Its vendor id is 555, which ASHRAE keeps for examples.
- A broadcast is ignored unless it's an unconfirmed request, such as Who-Is. One that a BBMD forwards is always ignored, since the server sends only to addresses that have written to it.
- A datagram of over 2,048 bytes is dropped.
