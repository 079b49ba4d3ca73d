// All of the server's state. It's given each datagram and the time, and returns the datagrams to
// send. It does no input or output itself.
import net
import ./access
import ./apdu { Request }
import ./config { Config }
import ./device { Device }
import ./discovery
import ./frame { Apdu, Outgoing }
import ./refusals { Abort, Reject, ServiceError }
import ./standard { ConfirmedService, UnconfirmedService }

pub data Datagram { peer: net.Peer, bytes: List<u8> }

pub type Server { device: Device }

pub fn Server.new(config: Config) -> Server { Server { device: Device(config) } }

pub fn Server.receive(
  edit self,
  sender: net.Peer,
  bytes: [u8],
  now: MonotonicTime,
) -> List<Datagram> {
  match frame.parse(sender, bytes) {
    :message(client, priority, message) => {
      framed(@handle(message, now).map(reply => Outgoing { client, priority, apdu: reply }))
    }
    :refused(reply) => [Datagram { peer: sender, bytes: reply }]
    :ignored => []
  }
}

fn framed(messages: [Outgoing]) -> List<Datagram> {
  messages.map(message => Datagram { peer: message.client.peer, bytes: message.datagram() })
}

// Returns the replies to a message.
fn Server.handle(edit self, message: [u8], now: MonotonicTime) -> List<Apdu> {
  match apdu.parse(message) else return [] {
    :request(request) => [@answer(request, now)]
    :unacceptable_request(invoke_id, reason) => [apdu.abort(invoke_id, reason)]
    :unconfirmed_request(service, parameters) => {
      // There's no way to reject an unconfirmed request.
      reply = @answer_unconfirmed(service, parameters) catch _ { return [] }
      [reply else return []]
    }
  }
}

fn Server.answer_unconfirmed(self, choice: u8, parameters: [u8]) -> Apdu? fails Reject {
  match try UnconfirmedService.all.first_where(service => service.choice == choice) {
    :who_is => discovery.who_is(@device, parameters)
  }
}

fn Server.answer(edit self, request: Request, now: MonotonicTime) -> Apdu {
  @execute(request, now) catch e {
    match e {
      Reject(reason) => apdu.reject(request.invoke_id, reason)
      ServiceError(reason) => apdu.error(request, reason)
      Abort(reason) => apdu.abort(request.invoke_id, reason)
    }
  }
}

fn Server.execute(edit self, request: Request, now: MonotonicTime) -> Apdu {
  service = ConfirmedService.all.first_where(service => service.choice == request.service)
    else fail Reject.unrecognized_service
  match service {
    :read_property => reply_with(request, access.read_property(@device, request.parameters, now))
    :read_property_multiple =>
      reply_with(request, access.read_property_multiple(@device, request.parameters, now))
    :write_property => {
      access.write_property(edit @device, request.parameters, now)
      apdu.simple_ack(request)
    }
  }
}

fn reply_with(request: Request, results: [u8]) -> Apdu fails Abort {
  if apdu.complex_ack_header_size + results.size > request.limits.max_size {
    fail :segmentation_not_supported
  }

  apdu.complex_ack(request, results)
}
