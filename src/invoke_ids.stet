// The invoke ids of confirmed notifications, and the line of updates that are waiting for one. A
// client's answer names only the id, so an id stays reserved until it's answered or the
// notification's retries have run out.
import ./frame { Client }
import ./subscription { Subscriber, SubscriptionKey }
import ./tags { ObjectId }

// The client is left out of the subscription's key, so that its address isn't stored 256 times.
type Reservation { object: ObjectId, process_id: u32, until: MonotonicTime }

// One client's ids. They're given out in turn, so that a second copy of an answer isn't taken for
// the answer to a later notification. That's why this is kept while such a copy could still come.
type Ledger { next: u8, kept_until: MonotonicTime, reserved: Map<u8, Reservation> = Map() }

pub type InvokeIds {
  first_id: u8 = 0,  // where a new ledger starts, which varies
  by_client: Map<Client, Ledger> = Map(),
  pub readonly line: Set<SubscriptionKey> = Set(),  // in order of arrival
  waiting_clients: Set<Client> = Set(),
}
  // The last field only sums up the line.
  claim every key in @line { @waiting_clients.has(key.subscriber.client) }
  claim every client in @waiting_clients {
    any key in @line { key.subscriber.client == client }
  }

pub fn InvokeIds.new() -> InvokeIds { InvokeIds {} }

pub fn InvokeIds.is_idle(self) -> Bool { @by_client.is_empty() and @line.is_empty() }

// Whether this very client has used every id, or has an earlier update in the line.
spec fn InvokeIds.is_behind(self, client: Client) -> Bool {
  (@by_client.get(client) is some(ledger) and ledger.reserved.size >= 256)
    or any key in @line { key.subscriber.client == client }
}

pub fn InvokeIds.has_turn(self, client: Client) -> Bool {
  // No client is ever held up by another.
  claim result == not @is_behind(client)

  if @waiting_clients.has(client) { return false }
  ledger = @by_client.get(client) else return true
  ledger.reserved.size < 256
}

// Returns none if the update has to wait, and then it's in the line.
pub fn InvokeIds.reserve(edit self, key: SubscriptionKey, until: MonotonicTime) -> u8? {
  claim (result is none) == (old self).is_behind(key.subscriber.client)

  // It waits at the back, unless it has a place already.
  claim if result is none and not (old @line).has(key) {
    @line.keys() == (old @line).keys() + [key]
  } else {
    identical(@line, old @line)
  }

  // One id never stands for two notifications.
  claim if result is some(id) and (old @by_client).get(key.subscriber.client) is some(ledger) {
    not ledger.reserved.has(id)
  }

  if not @has_turn(key.subscriber.client) {
    @join_line(key)
    return none
  }

  edit ledger =
    @by_client.get_or_insert(key.subscriber.client, Ledger { next: @first_id, kept_until: until })
  @first_id +%= 1
  spec free = free_id(ledger.reserved)
  var id = ledger.next
  while ledger.reserved.has(id) {
    decreases (Int(free) - id).floor_mod(256)

    id +%= 1
  }

  ledger.next = id +% 1
  ledger.kept_until = until
  ledger.reserved[id] = Reservation {
    object: key.object,
    process_id: key.subscriber.process_id,
    until,
  }

  id
}

// The search for an id ends, because fewer than 256 reservations can't use them all.
spec fn free_id(reserved: Map<u8, Reservation>) -> u8 {
  claim if reserved.size < 256 { not reserved.has(result) }

  ids = range_list(0, 256)
  index = ids.find_where(id => not reserved.has(u8.wrap(id))) else {
    proof pigeonhole(ids, id => u8.wrap(id), reserved.keys())
    return 0
  }

  u8.wrap(ids[index])
}

pub fn InvokeIds.join_line(edit self, key: SubscriptionKey) {
  if not @line.add(key) { return }
  @waiting_clients.add(key.subscriber.client)
}

// Frees an id, and returns the subscription that it was reserved for.
pub fn InvokeIds.release(edit self, client: Client, id: u8) -> SubscriptionKey? {
  claim identical(@line, old @line)

  edit ledger = try @by_client.get(client)
  Reservation { object, process_id, .. } = try ledger.reserved.swap_remove(id)
  SubscriptionKey { object, subscriber: Subscriber { client, process_id } }
}

pub fn InvokeIds.client_count(self) -> Size { @by_client.size }

// Frees the ids of every other client.
pub fn InvokeIds.keep_only(edit self, clients: Set<Client>) {
  @by_client.retain((client, _) => clients.has(client))
}

// Frees the ids that have expired, and empties the line. Each subscription that's returned has to
// ask again, in that order and before anyone else does.
pub fn InvokeIds.call_line(edit self, now: MonotonicTime) -> List<SubscriptionKey> {
  claim result == (old @line).keys() and @line.is_empty()

  @by_client.retain((_, ledger) => now < ledger.kept_until)
  for _, edit ledger in @by_client {
    ledger.reserved.retain((_, reservation) => now < reservation.until)
  }

  @waiting_clients.clear()
  replace(edit @line, Set()).into_list()
}
