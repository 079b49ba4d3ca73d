// The two headers in front of every message: BACnet/IP's (ASHRAE 135, annex J) and the network
// layer's (clause 6). What follows them is the APDU, the application layer's message.
import addr
import cursor { Cursor }
import net

// The largest APDU that BACnet/IP carries.
pub const max_apdu_size = 1476

const bacnet_ip: u8 = 0x81
const protocol_version: u8 = 1
const every_network: u16 = 0xffff
const max_hop_count: u8 = 255

// The functions of BACnet/IP that this device uses.
const result_function: u8 = 0x00
const unicast_function: u8 = 0x0a
const broadcast_function: u8 = 0x0b

// The parts of the network layer's control byte.
const network_message_flag: u8 = 0x80
const destination_flag: u8 = 0x20
const source_flag: u8 = 0x08
const expects_reply_flag: u8 = 0x04
const priority_mask: u8 = 0x03

pub type Mac = List<u8> where it.size <= 255

// An address on another BACnet network.
pub data Station { network: u16, mac: Mac }

// If there's a `station`, then `peer` is the router that it's behind.
pub data Client { peer: net.Peer, endpoint: addr.Endpoint, station: Station? = none }

pub type NetworkPriority = u8 where it <= 3

// Who sent a message, and at what priority.
pub data Caller { client: Client, priority: NetworkPriority }

// The client's BACnet address. On this network, which is number 0, that's its IP address and port.
pub fn Client.address(self) -> Station {
  if @station is some(station) { return station }
  Station { network: 0, mac: concat([@endpoint.address.bytes(), @endpoint.port.be_bytes()]) }
}

pub type Incoming = message(caller: Caller, apdu: [u8]) | refused(reply: List<u8>) | ignored

// The result code for each function that only a broadcast management device (BBMD) performs.
table refusal_code(function: u8) -> u16? {
  0x01 => 0x0010  // Write-Broadcast-Distribution-Table
  0x02 => 0x0020  // Read-Broadcast-Distribution-Table
  0x05 => 0x0030  // Register-Foreign-Device
  0x06 => 0x0040  // Read-Foreign-Device-Table
  0x08 => 0x0050  // Delete-Foreign-Device-Table-Entry
  0x09 => 0x0060  // Distribute-Broadcast-To-Network
  else => none
}

// Whether a datagram is for everyone on this network, or names other networks.
pub spec fn is_for_others_too(datagram: [u8]) -> Bool {
  datagram.size >= 6 and (datagram[1] == 0x0b or (datagram[5] & 0x20) != 0)
}

pub fn parse(sender: net.Peer, datagram: [u8]) -> Incoming {
  claim if result is :message(caller, _) { caller.client.peer == sender }
  claim if result is :refused(reply) { apdu_in(reply).is_empty() }
  claim if result is :message(_, apdu) and is_for_others_too(datagram) { may_be_broadcast(apdu) }

  if datagram.size < 4 or datagram[0] != bacnet_ip { return :ignored }
  if datagram.be16(2) != u16.of(datagram.size) { return :ignored }

  function = datagram[1]
  if refusal_code(function) is some(code) {
    return :refused(with_link_header(result_function, code.be_bytes()))
  }

  if function != unicast_function and function != broadcast_function { return :ignored }
  parse_network_layer(sender, datagram[4..], is_broadcast: function == broadcast_function) catch _ {
    :ignored
  }
}

// Only an unconfirmed request may be (clause 5.4.5.1).
pub fn may_be_broadcast(apdu: [u8]) -> Bool { apdu.size >= 1 and (apdu[0] & 0xf0) == 0x10 }

fn parse_network_layer(sender: net.Peer, bytes: [u8], is_broadcast: Bool) -> Incoming {
  var input = cursor.new(bytes)
  if input.u8() != protocol_version { return :ignored }
  control = input.u8()
  destination = if (control & destination_flag) != 0 { read_station(edit input) } else { none }
  source = if (control & source_flag) != 0 { read_station(edit input) } else { none }

  // Network messages, and messages for another network, are the business of routers.
  if (control & network_message_flag) != 0 { return :ignored }
  if destination is some(station) {
    if station.network != every_network { return :ignored }
    _hop_count = input.u8()
  }

  if (is_broadcast or destination is not none) and not may_be_broadcast(input.rest) {
    return :ignored
  }

  // A reply to such a source would be broadcast.
  if source is some(station) and (station.network == every_network or station.mac.is_empty()) {
    return :ignored
  }

  // A sender with no IP address is on a Unix socket, and can't be replied to.
  endpoint = sender.endpoint() else return :ignored
  client = Client { peer: sender, endpoint, station: source }
  :message(Caller { client, priority: control & priority_mask }, input.rest)
}

fn read_station(edit input: Cursor) -> Station {
  network = input.be16()
  size = input.u8()
  Station { network, mac: input.bytes(size) }
}

pub type Apdu = List<u8> where it.size <= max_apdu_size

pub data Outgoing { client: Client, priority: NetworkPriority = 0, apdu: Apdu }

// A reply has the network priority of its request.
pub fn Caller.reply(self, take apdu: Apdu) -> Outgoing {
  Outgoing { client: @client, priority: @priority, apdu }
}

// What a client finds behind the headers of a datagram from this device.
pub spec fn apdu_in(datagram: [u8]) -> [u8] {
  if datagram.size < 6 or datagram[1] != 0x0a { return [] }
  is_routed = (datagram[5] & 0x20) != 0
  if not is_routed { return datagram[6..] }
  if datagram.size < 9 or datagram.size < 10 + datagram[8] { return [] }
  datagram[10 + datagram[8]..]
}

// Whether a datagram asks a router to pass it on to just this station, or else has no such request.
pub spec fn is_routed_to(datagram: [u8], station: Station?) -> Bool {
  is_routed = datagram.size >= 6 and (datagram[5] & 0x20) != 0
  to = station else return not is_routed
  is_routed
    and datagram.size >= 9 + to.mac.size
    and big_endian(datagram[6..8]) == to.network
    and datagram[8] == to.mac.size
    and datagram[9..9 + to.mac.size] == to.mac
}

pub fn Outgoing.datagram(self, expects_reply: Bool) -> List<u8> {
  claim apdu_in(result) == @apdu and is_routed_to(result, @client.station)

  control = if expects_reply { @priority | expects_reply_flag } else { @priority }
  var bytes: List<u8> = [protocol_version]
  if @client.station is some(station) {
    bytes.push(control | destination_flag)
    bytes.put_be16(station.network)
    bytes.push(u8(station.mac.size))
    bytes.extend(station.mac)
    bytes.push(max_hop_count)
  } else {
    bytes.push(control)
  }

  bytes.extend(@apdu)
  with_link_header(unicast_function, bytes)
}

fn with_link_header(function: u8, body: [u8]) -> List<u8> {
  require body.size + 4 <= 0xffff

  concat([[bacnet_ip, function], u16(body.size + 4).be_bytes(), body])
}
