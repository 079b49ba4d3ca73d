# Reviews

## 2027-01-06, at 1cd1fe5
I read all the code, and tried the built server over loopback with a client of my own:
- Fallback positions under a command and on a jammed damper, their refusals, and actuator and sensor faults together.
- Configurations that are odd, cut short or as large as allowed, datagrams of 0 to 65,507 bytes, and 200,000 damaged requests.
- Discovery, with a loopback broadcast and a routed client, and every property of each kind of object.
- Segmented replies of up to 1,667 segments, with windows of 1 to 127, and with up to 20% of packets lost or repeated.
- Expiry, a stranger's cancel, 20,000 subscriptions, and up to 20 subscribing clients at once.

I didn't try another vendor's client, or listening on `0.0.0.0`.

### Bug: confirmed subscribers miss updates because of other clients
**Input.** Configure 100 dampers with `stroke_seconds` 10, and no other setting. Start eight clients, each a process with its own socket. Each takes a confirmed subscription to all 100 Analog Inputs, for 300 s, and answers every notification at once with a SimpleACK. From a ninth socket, command each Output to 100, one after another. Listen for 14 s.

**Right answer.** Each client is told 1, 2, … 100 for each flap, which is 10,000 updates. SPEC.md promises an update whenever a value moves by the increment. NOTES.md lets a client skip increments only beyond 256 a sample, or when it has 256 to answer, and its rule 6 says that an update never waits for another client. Here a client is due at most 100 a sample, and answers them all.

**What it did.** In three runs, the worst-served client got 3,487, 5,457 and 3,045 of its 10,000 updates, with steps such as 94 to 99. One client alone gets all 10,000, and so does each of eight with unconfirmed subscriptions. The clients' sockets dropped nothing. The server's own socket dropped about 1,790 datagrams in each run, by /proc/net/udp, with Linux's default buffer of 212,992 bytes.

It also happens with the default 90 s stroke, where a flap went from 20 to 24 with no update for 3.8 s. And it happens with just two clients that follow 250 flaps each, which lost 2 to 3%. In two runs under such a load, a bystander's ReadProperty also went unanswered, once in about 700. Wherever I checked, the final position did arrive.

### For the owner to decide
README.md or NOTES.md names each of these gaps. I saw each one, and each could hurt a user.
1. **A reply can be a mix of two,** though SPEC.md says whole or abandoned. I took the first segment of a ReadPropertyMultiple that read Relinquish_Default ten times, and ignored the next 8.5 s, Abort included. Another client wrote 70, and then a stray copy of my request arrived. The segments joined up to four values of 0 and six of 70, with no error. It takes a long outage and a very late packet.
2. **An unconfirmed subscriber can be left with a wrong position for good.** One client followed 1,000 flaps from 0 to 100, with a default socket buffer. It never heard that 188 of them had arrived.
3. **A fast flap with a large increment can move far with no update.** With `stroke_seconds` 0.001 and `cov_increment` 60, commands of 100 and then 10 were reported as just 60. Reads gave 100 and then 10, so a move of 90 went untold.
4. **A late copy of a command undoes its release.** Command 9 at priority 1, release it, and send the first datagram again: the Output reads 9.
5. **One departed client can lock out all subscribers until a restart.** After it took 20,000 subscriptions with no lifetime and closed its socket, a new client got no-space-to-add-list-element.
