// The invoke ids of confirmed notifications, and the line of updates that are waiting for one. A
// client's answer names only the id, so an id stays reserved until it's answered or the
// notification is given up on.
import ./frame { Client }
import ./tags { ObjectId }

// Which of a client's subscriptions a notification was for.
pub data Purpose { object: ObjectId, process_id: u32 }

pub data Waiter { client: Client, purpose: Purpose }

type Reservation { purpose: Purpose, until: MonotonicTime }

// Ids are given out in turn, so that one isn't used again straight after its answer.
pub type InvokeIds {
  next: u8 = 0,
  by_client: Map<Client, Map<u8, Reservation>> = Map(),
  pub readonly line: Set<Waiter> = Set(),  // in order of arrival
  waiting_clients: Set<Client> = Set(),
}
  // The last field only sums up the line.
  claim every waiter in @line { @waiting_clients.has(waiter.client) }
  claim every client in @waiting_clients {
    any waiter in @line { waiter.client == client }
  }

pub fn InvokeIds.new() -> InvokeIds { InvokeIds {} }

pub fn InvokeIds.is_idle(self) -> Bool { @by_client.is_empty() and @line.is_empty() }

// Whether this very client has used every id, or has an earlier update in the line.
spec fn InvokeIds.is_behind(self, client: Client) -> Bool {
  (@by_client.get(client) is some(reserved) and reserved.size >= 256)
    or any waiter in @line { waiter.client == client }
}

pub fn InvokeIds.has_turn(self, client: Client) -> Bool {
  // No client is ever held up by another.
  claim result == not @is_behind(client)

  if @waiting_clients.has(client) { return false }
  reserved = @by_client.get(client) else return true
  reserved.size < 256
}

// Returns none if the update has to wait, and then it's in the line.
pub fn InvokeIds.reserve(edit self, waiter: Waiter, until: MonotonicTime) -> u8? {
  claim (result is none) == (old self).is_behind(waiter.client)

  // It waits at the back, unless it has a place already.
  claim if result is none and not (old @line).has(waiter) {
    @line.keys() == (old @line).keys() + [waiter]
  } else {
    identical(@line, old @line)
  }

  // One id never stands for two notifications.
  claim if result is some(id) and (old @by_client).get(waiter.client) is some(reserved) {
    not reserved.has(id)
  }

  if not @has_turn(waiter.client) {
    @join_line(waiter)
    return none
  }

  edit reserved = @by_client.get_or_insert(waiter.client, Map())
  spec free = free_id(reserved)
  while reserved.has(@next) {
    decreases (Int(free) - @next).floor_mod(256)

    @next +%= 1
  }

  id = @next
  @next +%= 1
  reserved[id] = Reservation { purpose: waiter.purpose, until }
  id
}

// The search for an id ends, because fewer than 256 reservations can't use them all.
spec fn free_id(reserved: Map<u8, Reservation>) -> u8 {
  claim if reserved.size < 256 { not reserved.has(result) }

  ids = range_list(0, 256)
  index = ids.find_where(id => not reserved.has(u8.wrap(id))) else {
    proof pigeonhole(ids, id => u8.wrap(id), reserved.keys())
    return 0
  }

  u8.wrap(ids[index])
}

pub fn InvokeIds.join_line(edit self, waiter: Waiter) {
  if not @line.add(waiter) { return }
  @waiting_clients.add(waiter.client)
}

// Frees an id, and returns what it was reserved for.
pub fn InvokeIds.release(edit self, client: Client, id: u8) -> Purpose? {
  claim identical(@line, old @line)

  edit reserved = try @by_client.get(client)
  reserved.swap_remove(id)?.purpose
}

pub fn InvokeIds.client_count(self) -> Size { @by_client.size }

// Frees the ids of every other client.
pub fn InvokeIds.keep_only(edit self, clients: Set<Client>) {
  @by_client.retain((client, _) => clients.has(client))
}

// Frees the ids that have expired, and empties the line. Each waiter that's returned has to ask
// again, in that order and before anyone else does.
pub fn InvokeIds.call_line(edit self, now: MonotonicTime) -> List<Waiter> {
  claim result == (old @line).keys() and @line.is_empty()

  for _, edit reserved in @by_client {
    reserved.retain((_, reservation) => now < reservation.until)
  }

  @by_client.retain((_, reserved) => not reserved.is_empty())
  @waiting_clients.clear()
  replace(edit @line, Set()).into_list()
}
