# Notes

## Open questions about the spec
- **Which value do subscribers follow, the command or the moving flap?** Either. Each damper is two objects: an Analog Output that is commanded, and an Analog Input that reports where the flap is. Both take subscriptions.
- **Is priority 6 writable?** ASHRAE 135 reserves it for minimum on and off times, but the spec gives a damper sixteen slots, so all sixteen can be written.
- **Does "abandoned cleanly" mean silence?** The standard lets a server just stop. This one also sends an Abort, so that the client needn't wait for its own timeout.

## Rules that must always hold
1. A damper obeys the most urgent priority that's filled, and goes to its relinquish default when all are empty.
2. My write or release changes only my slot of that damper, and a refused write changes nothing.
3. A damper moves gradually toward its command, never passes it, and gets there.
4. I'm never sent a reply that's larger, or in more segments, than I said I accept.
5. A segmented reply reaches me whole even if packets are lost, or else it's abandoned. I never get a mix of two replies.
6. When I subscribe I get the current value, then an update whenever it moves by the increment, and nothing once my subscription has expired or I've canceled it.
7. No datagram, however malformed, stops the server.
