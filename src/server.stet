// All of the server's state. It's given each datagram and returns those to send, and it does no
// input or output itself.
import net
import ./config { Config }
import ./discovery
import ./frame { Outgoing }
import ./tags { Instance }

pub data Datagram { peer: net.Peer, bytes: List<u8> }

pub type Server { instance: Instance }

pub fn Server.new(config: Config) -> Server { Server { instance: config.device.instance } }

pub fn Server.receive(self, sender: net.Peer, bytes: [u8]) -> List<Datagram> {
  match frame.parse(sender, bytes) {
    :message(client, priority, apdu) => {
      // There's no way to reject an unconfirmed request.
      reply = discovery.answer(@instance, apdu) catch _ { return [] }
      framed([Outgoing { client, priority, apdu: reply else return [] }])
    }
    :refused(reply) => [Datagram { peer: sender, bytes: reply }]
    :ignored => []
  }
}

fn framed(messages: [Outgoing]) -> List<Datagram> {
  messages.map(message => Datagram { peer: message.client.peer, bytes: message.datagram() })
}
