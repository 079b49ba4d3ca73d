# Reviews

## 2027-01-06, at 1cd1fe5
I read all the code, and tried the built server over loopback with a client of my own:
- Fallback positions under a command and on a jammed damper, their refusals, and actuator and sensor faults together.
- Configurations that are odd, cut short or as large as allowed, datagrams of 0 to 65,507 bytes, and 200,000 damaged requests.
- Discovery, with a loopback broadcast and a routed client, and every property of each kind of object.
- Segmented replies of up to 1,667 segments, with windows of 1 to 127, and with up to 20% of packets lost or repeated.
- Expiry, a stranger's cancel, 20,000 subscriptions, and up to 20 subscribing clients at once.

I didn't try another vendor's client, or listening on `0.0.0.0`.

### Bug: confirmed subscribers miss updates because of other clients
**Input.** Configure 100 dampers with `stroke_seconds` 10, and no other setting. Start eight clients, each a process with its own socket. Each takes a confirmed subscription to all 100 Analog Inputs, for 300 s, and answers every notification at once with a SimpleACK. From a ninth socket, command each Output to 100, one after another. Listen for 14 s.

**Right answer.** Each client is told 1, 2, … 100 for each flap, which is 10,000 updates. SPEC.md promises an update whenever a value moves by the increment. NOTES.md lets a client skip increments only beyond 256 a sample, or when it has 256 to answer, and its rule 6 says that an update never waits for another client. Here a client is due at most 100 a sample, and answers them all.

**What it did.** In three runs, the worst-served client got 3,487, 5,457 and 3,045 of its 10,000 updates, with steps such as 94 to 99. One client alone gets all 10,000, and so does each of eight with unconfirmed subscriptions. The clients' sockets dropped nothing. The server's own socket dropped about 1,790 datagrams in each run, by /proc/net/udp, with Linux's default buffer of 212,992 bytes.

It also happens with the default 90 s stroke, where a flap went from 20 to 24 with no update for 3.8 s. And it happens with just two clients that follow 250 flaps each, which lost 2 to 3%. In two runs under such a load, a bystander's ReadProperty also went unanswered, once in about 700. Wherever I checked, the final position did arrive.

### For the owner to decide
README.md or NOTES.md names each of these gaps. I saw each one, and each could hurt a user.
1. **A reply can be a mix of two,** though SPEC.md says whole or abandoned. I took the first segment of a ReadPropertyMultiple that read Relinquish_Default ten times, and ignored the next 8.5 s, Abort included. Another client wrote 70, and then a stray copy of my request arrived. The segments joined up to four values of 0 and six of 70, with no error. It takes a long outage and a very late packet.
2. **An unconfirmed subscriber can be left with a wrong position for good.** One client followed 1,000 flaps from 0 to 100, with a default socket buffer. It never heard that 188 of them had arrived.
3. **A fast flap with a large increment can move far with no update.** With `stroke_seconds` 0.001 and `cov_increment` 60, commands of 100 and then 10 were reported as just 60. Reads gave 100 and then 10, so a move of 90 went untold.
4. **A late copy of a command undoes its release.** Command 9 at priority 1, release it, and send the first datagram again: the Output reads 9.
5. **One departed client can lock out all subscribers until a restart.** After it took 20,000 subscriptions with no lifetime and closed its socket, a new client got no-space-to-add-list-element.

## 2027-01-06, at 7f25320
A second look at the same code, where the review above didn't go. I tried the built server over loopback with a client of my own:
- The exact values of every update over whole strokes of 90 and 150 s, for up to 5,000 flaps.
- Asking again after the last acknowledgment of a segmented reply was lost, including where segment numbers wrap.
- Lost answers to confirmed notifications, 50 subscribers that vanish, a server paused across an expiry, and a second server on the same port.
- The time to read all 15,001 objects by index (1.1 s) and to put 20,000 subscriptions on one object (1.6 s), and memory through 480,000 subscriptions and commands (steady).

I found two new bugs. The code hasn't changed, so the one above is still open. I didn't try another vendor's client, or listening on `0.0.0.0`, either.

### Bug: updates drift, and a subscriber is never told that the flap is fully open
**Input.** Configure 100 dampers with `cov_increment` 0.1, and no other setting. From one client with a 4 MB socket buffer, take an unconfirmed subscription to each Analog Input, for 600 s. Command each Output to 100, and listen for 95 s.

**Right answer.** For each flap, 0, 0.1, … 99.9 and then 100. The move is exactly 1,000 increments, and NOTES.md says that "an update has the last whole increment that it passed, so that updates don't drift".

**What it did.** In four runs, 3, 3, 7 and 4 of the 100 flaps never got their last update. One ended with 99.70003, 99.80003 and 99.90002, and then nothing, while a read gave 100. The values had drifted just above the whole increments, so the last step fell just short of one. A sequence that waits to be told "fully open" waits for good, on a different damper each run. Neither the client's socket nor the server's dropped anything.

It's rarer with larger increments. With `stroke_seconds` 150 and `cov_increment` 0.5, it hit 4 of 1,000 flaps. With every setting at its default, it hit 1 of 5,000 in each of two runs, and that subscriber was left at 99.00002 or 99.00004.

### Bug: after one lost acknowledgment, the end of an old reply passes for a whole new one
**Input.** Configure 768 dampers. Read Object_List in 50-byte segments, with the APDU `0200010c 0c020004d2 194c` for device 1234, and acknowledge with a window of 1. All 257 segments arrive. Lose the last acknowledgment, and send the same request again. The client has its whole reply, so it's free to use that invoke id again, as one that polls with a fixed id does.

**Right answer.** The whole list of 11,534 bytes, or an Abort. SPEC.md says that a reply either arrives whole despite lost packets or is abandoned cleanly, and so does rule 5 in NOTES.md. This isn't the limit that NOTES.md names, since no packet is late or doubled, and no Abort is lost.

**What it did.** After 2 s it sent the old reply's last segment. That has the number 0 and says that no more follow, so it's a complete reply, of just the last 14 bytes. With no acknowledgment lost, both reads are whole.

The remnant can be well formed, and so give a wrong answer with no warning:
1. Configure 130 dampers, and fill all sixteen slots of Outputs 3 to 130 with 50.
2. Read Priority_Array of Outputs 1 to 130 in one ReadPropertyMultiple, in 50-byte segments with a window of 15. Lose the last acknowledgment.
3. From another client, command Output 130 to 70 at priority 1, which is acknowledged. Then send the same read again.

In three runs of three, segments 0 to 4 came, and joined up to a valid reply that had only Outputs 129 and 130. It gave 50 for the slot that held 70.

This needs a reply of over 256 segments, whose last window has one numbered 0. In the other cases that I tried, such as a window of 16, the old reply's segments began at another number, which a client can notice.

### For the owner to decide
1. **A confirmed subscriber can be left with a wrong value for good.** NOTES.md names this gap. I commanded 70, and ignored the notification and its three retries, as in an outage of 10 s. Nothing came in the next 15 s, though the subscription was live.
2. **A sensor fault can go untold.** NOTES.md names this too. While a client had 256 notifications to answer, another took an Input out of service, set no-sensor, and restored it a second later. The subscriber never heard of it.
3. **A few lost answers cost many updates.** One client had confirmed subscriptions to 100 flaps with a 10 s stroke. With 1% of its answers lost, it got all 10,000 updates. With 5%, it got 5,768, and once heard nothing for 2.4 s. That fits the limit of 256 to answer in NOTES.md, but try it when the first review's bug is fixed.
4. **A flap that moves more than an increment in 50 ms skips updates,** as NOTES.md says. With the default increment, a whole stroke of 2 s gave 40 updates, not 100. At the largest size, slower flaps skip too. While 19,900 other subscriptions followed flaps with a 10 s stroke, a client with just one missed 2 to 17 of its 100 updates, in four runs. Beside 5,000 it missed none.
