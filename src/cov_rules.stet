// The terms in which claims speak of subscriptions. None of this is built.
part of cov

pub spec fn Subscriptions.find(self, key: SubscriptionKey) -> Subscription? {
  (try @by_object.get(key.object)).get(key.subscriber)
}

pub spec fn Subscriptions.terms(self, key: SubscriptionKey) -> Terms? { (try @find(key)).terms() }

pub spec fn Subscriptions.keeps_terms(self, before: Subscriptions) -> Bool {
  every key: SubscriptionKey { @terms(key) == before.terms(key) }
}

pub spec fn Subscriptions.count(self) -> Int {
  @by_object.entry_list().sum(entry => entry.value.size)
}

pub spec fn Subscriptions.is_waiting(self, key: SubscriptionKey) -> Bool {
  @invoke_ids.line.has(key)
}

pub spec fn Subscriptions.is_same_except(
  self,
  before: Subscriptions,
  key: SubscriptionKey,
) -> Bool {
  identical(@invoke_ids, before.invoke_ids)
    and every other: SubscriptionKey { other == key or identical(@find(other), before.find(other)) }
}

// Whether this very subscription exists and hasn't expired.
pub spec fn Subscriptions.allows(self, notification: Notification, now: MonotonicTime) -> Bool {
  @find(notification.key) is some(subscription) and subscription.is_live(now)
}

// Whether a notification has the value and flags that are due, or repeats those that were sent
// last.
spec fn Subscriptions.has_value_of(
  self,
  notification: Notification,
  reading: Reading,
  now: MonotonicTime,
) -> Bool {
  before = @find(notification.key) else return false
  update = notification.update
  notification.key.object == reading.object
    and (before.was_told(update)
      or (before.is_due(reading, now)
        and update.value == before.next_baseline(reading).value
        and update.flags == reading.flags))
}

pub spec fn tells(sent: [Notification], key: SubscriptionKey, flags: StatusFlags) -> Bool {
  any notification in sent {
    notification.key == key and notification.update.flags == flags
  }
}

// No subscription has begun, ended or changed its terms, and none counts anything as reported
// unless it was sent a notification with those flags.
pub spec fn Subscriptions.only_reported(self, before: Subscriptions, sent: [Notification]) -> Bool {
  every key: SubscriptionKey {
    match (before.find(key), @find(key)) {
      (some(earlier), some(later)) => later.has_same_terms(earlier)
        and (identical(later.baseline, earlier.baseline)
          or (later.baseline is some(last) and tells(sent, key, last.flags)))
      (none, none) => true
      else => false
    }
  }
}

// An update that's unanswered stays so, and its pause runs on, unless its subscriber is sent more.
pub spec fn Subscriptions.keeps_offers(self, before: Subscriptions, sent: [Notification]) -> Bool {
  every key: SubscriptionKey {
    if before.find(key) is some(earlier) and @find(key) is some(later) {
      later.unanswered_since() == earlier.unanswered_since()
        or (later.baseline is some(last) and tells(sent, key, last.flags))
    }
  }
}

pub spec fn Subscriptions.keeps_line(self, before: Subscriptions) -> Bool {
  every key in before.invoke_ids.line { @invoke_ids.line.has(key) }
}

// Everyone who was due this reading is sent a notification with its flags, or else waits in line
// for a confirmed one.
pub spec fn Subscriptions.has_served(
  self,
  before: Subscriptions,
  reading: Reading,
  sent: [Notification],
  now: MonotonicTime,
) -> Bool {
  every key: SubscriptionKey {
    if key.object == reading.object
        and before.find(key) is some(earlier)
        and earlier.is_due(reading, now) {
      tells(sent, key, reading.flags) or (earlier.is_confirmed and @is_waiting(key))
    }
  }
}

// What every round of notifications keeps to.
pub spec fn Subscriptions.follows(
  self,
  before: Subscriptions,
  sent: [Notification],
  now: MonotonicTime,
) -> Bool {
  @only_reported(before, sent)
    and @keeps_offers(before, sent)
    and every notification in sent { before.allows(notification, now) }
}

// Two rounds of notifications make one.
pub proof fn join_rounds(
  start: Subscriptions,
  first: [Notification],
  middle: Subscriptions,
  second: [Notification],
  end: Subscriptions,
  now: MonotonicTime,
) {
  require middle.follows(start, first, now), end.follows(middle, second, now)

  claim end.follows(start, first + second, now)
  claim every reading: Reading {
    if end.has_served(middle, reading, second, now)
        or (middle.has_served(start, reading, first, now) and end.keeps_line(middle)) {
      end.has_served(start, reading, first + second, now)
    }
  }
}
