// The terms in which the server's claims are written. None of this is built. Services are named by
// their numbers in the standard, so that a slip in the server's own table would show.
part of server

// What the server reads in a datagram, and from whom.
spec fn message_in(sender: net.Peer, bytes: [u8]) -> (Caller, Message)? {
  :message(caller, contents) = frame.parse(sender, bytes) else return none
  (caller, try apdu.parse(contents))
}

spec fn Server.has_obeyed(self, before: Server, request: Request, now: MonotonicTime) -> Bool {
  is_write_property = request.service == 15
  if is_write_property {
    access.has_obeyed(@device, before.device, request.parameters, now)
  } else {
    @device.has_same_dampers(before.device)
  }
}
