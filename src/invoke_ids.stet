// The invoke ids of confirmed notifications. A client's answer names only the id, so an id stays
// reserved until it's answered or the notification is given up on.
import ./frame { Client }
import ./tags { ObjectId }

// How many clients can have notifications to answer at one time.
const max_clients = 1024

// Which of a client's subscriptions a notification was for.
pub data Purpose { object: ObjectId, process_id: u32 }

type Reservation { purpose: Purpose, until: MonotonicTime }

// Ids are given out in turn, so that one isn't used again straight after its answer.
pub type InvokeIds { next: u8 = 0, by_client: Map<Client, Map<u8, Reservation>> = Map() }

pub fn InvokeIds.new() -> InvokeIds { InvokeIds {} }

pub fn InvokeIds.is_idle(self) -> Bool { @by_client.is_empty() }

// Returns none if no id is free.
pub fn InvokeIds.reserve(edit self, client: Client, purpose: Purpose, until: MonotonicTime) -> u8? {
  if @by_client.size >= max_clients and not @by_client.has(client) { return none }
  edit reserved = @by_client.get_or_insert(client, Map())
  if reserved.size >= 256 { return none }

  while reserved.has(@next) { @next +%= 1 }

  id = @next
  @next +%= 1
  reserved[id] = Reservation { purpose, until }
  id
}

// Frees an id, and returns what it was reserved for.
pub fn InvokeIds.release(edit self, client: Client, id: u8) -> Purpose? {
  edit reserved = try @by_client.get(client)
  reserved.swap_remove(id)?.purpose
}

pub fn InvokeIds.drop_expired(edit self, now: MonotonicTime) {
  for _, edit reserved in @by_client {
    reserved.retain((_, reservation) => now < reservation.until)
  }

  @by_client.retain((_, reserved) => not reserved.is_empty())
}
