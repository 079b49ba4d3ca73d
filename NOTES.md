# Notes

## Rules that must always hold
1. A damper's command is its most urgent filled slot, or its relinquish default when all are empty. So even the least urgent slot beats any relinquish default.
2. My command or release changes only my slot of that damper, and a refused write changes nothing.
3. A working damper moves gradually toward its command, never passes it, and gets there, however often it's written to.
4. I'm never sent a reply that's larger, or in more segments, than I said I accept.
5. A segmented reply reaches me whole even if packets are lost, or else it's abandoned. No other reply takes its place while it's under way, and once the server has my request, it never sends the end of an earlier reply that could pass for the whole answer. So I never get a mix of two, short of the limits under "Long replies" in README.md.
6. When I subscribe I get the current value, then an update whenever it moves by the increment, and nothing once my subscription has expired or I've canceled it. Until then, my latest confirmed update is offered until I answer. An update that has to wait for room gets its turn, and never waits for another client. Nor does another client make me miss one, so long as the machine keeps up.
7. No datagram, however malformed, stops the server.
8. No fault changes a slot or the command in force, or makes the flap jump. Once a damper works again, it gets to the command that's then in force.
9. Nothing that I write to a sensor changes how any flap moves.
10. While my subscription lasts, I'm told whenever the flags differ from those that I was last sent, and a retry never brings back older ones.
11. Writing a relinquish default changes no slot, no fault and no other damper.
12. Updates never drift from the whole increments, however long a flap moves and whenever it's sampled.

## Other rules that a user would notice
**Writes**
- A priority outside 1 to 16 is rejected. Only a command takes a slot, so every other write ignores a valid priority.
- A command with no priority has priority 16. Priority 6 can be written like any other, though ASHRAE 135 reserves it for minimum on and off times.
- A bad value is refused, and never clamped or converted. A wrong type gets invalid-data-type, and so does a null for anything but a command. A value outside its range, or NaN, gets value-out-of-range.
- Writing Present_Value or Reliability of a sensor that's in service gets write-access-denied, whatever the value.
- A relinquish default reads back exactly as it was written.
- Writing the same relinquish default, state or Out_Of_Service again changes nothing.
- A late copy of a write can't be told from a new one, and is obeyed again.

**Faults**
- A damper starts working. Any state may follow any other, and a spring moves the flap at a constant speed.
- A failed damper still takes commands, releases and relinquish defaults, and its Analog Output reads and notifies as a working one's does.
- An Input's Status_Flags has out-of-service just while it's out of service, and fault just while its Reliability isn't no-fault-detected. Event_State is always normal.
- Putting an Input back in service sets its Reliability to no-fault-detected.

**Segmented replies**
- The server proposes a window of 16, and uses whatever the client answers, from 1 to 127.
- A window is sent again after 2 seconds, three times. Then, 8 seconds after it first went out, the client is sent an Abort with tsm-timeout, so that it needn't wait for its own timeout. Only an acknowledgment of a segment that's awaiting one counts, so a repeated one doesn't extend that time.
- A reply is aborted with segmentation-not-supported if it's too large and the client takes no segments, and with buffer-overflow if it needs more segments than the client takes, or would be over a megabyte.
- A different request with the same invoke id ends a reply whose segments are going out. That request is answered, unless its own reply needs segments: then it's aborted with invalid-apdu-in-this-state, and can be sent again.
- If a reply has over 256 segments and its first has been acknowledged, a repeat of its request counts as a different one, even if it's only a stray copy.
- An invoke id is free as soon as its reply ends.
- There can be 256 segmented replies at once, and 64 for one client. More are aborted with out-of-resources.

**Subscriptions**
- A lifetime of 0 is the same as none. Subscribing again renews the lifetime and sends the current value. Canceling a subscription that doesn't exist succeeds.
- Expiry is judged when a notification is made, so one that was made just before may arrive just after.
- Subscribing to a Multi-state Value, or to the device, gets optional-functionality-not-supported.
- When all 20,000 places are taken, a new subscription is refused with no-space-to-add-list-element, but a renewal isn't. There's no quota for each client, so one can hold them all.

**Updates**
- A new command or a written sensor value is reported at once and exactly, if it has moved by the increment from the last value sent, to within 0.0001.
- A moving flap is sampled every 50 ms, and an update has the last whole increment that it passed, to within 0.00001. A fast one skips some: with an increment of 50, a flap that goes from 0 to 99 is reported as 50, while a read gives 99.
- A flap's increments count from this subscriber's first value, a renewal's, or one that came with new flags, whichever is latest.
- A flap that comes to rest within 0.00001 of a whole increment is last reported exactly as a read gives it, even if that increment has been reported already. That update doesn't move the point that increments count from. If the flap stops between two, there's no update for the part that's left.
- An increment of 0.00002 or less reports every change, exactly.
- Subscribers to an Input follow what a read gives, never the hidden flap.
- Flags that differ from those last sent make an update due at once, with the exact Present_Value, however little that moved.
- A sample's notifications go out as fast as the machine can send them, and what arrives meanwhile is handled afterward, in order. If samples are slow, the next is put off to leave 10 to 50 ms for requests.

**Confirmed notifications**
- An Error, a Reject or an Abort counts as an answer.
- A notification stops counting among its client's 256 after 12 seconds, and an answer that comes later is ignored.
- An update that's offered afresh is a new notification, with its own invoke id and retries. It has the same value and flags unless there's news, and waits for room like any other.
- A client can have 256 notifications to answer. Beyond that, an update waits in line for room, and then has the latest value and flags. So flags that change and change back meanwhile aren't reported. The last notification is still retried while an update waits.
- The line moves at each sample, in order of arrival, and a renewal keeps its place. While a client has an update in the line, its later ones join at the back.
- A client's invoke ids are given out in turn, skipping those it has yet to answer. With nearly 256 to answer, an id is soon used again, and a second copy of its last answer would end the new notification's retries.

**The device**
- Its vendor id is 555, which ASHRAE keeps for examples.
- Object_List has the device, and then each damper's Analog Output, Analog Input and Multi-state Value, in that order.
- A broadcast is ignored unless it's an unconfirmed request, such as Who-Is. The server sends only to addresses that have written to it.
- A datagram of over 2,048 bytes is dropped.
