// The terms in which claims speak of subscriptions. None of this is built.
part of cov

pub spec fn Subscriptions.find(self, object: ObjectId, subscriber: Subscriber) -> Subscription? {
  (try @by_object.get(object)).get(subscriber)
}

pub spec fn Subscriptions.terms(self, object: ObjectId, subscriber: Subscriber) -> Terms? {
  (try @find(object, subscriber)).terms()
}

pub spec fn Subscriptions.keeps_terms(self, before: Subscriptions) -> Bool {
  every object: ObjectId {
    every subscriber: Subscriber {
      @terms(object, subscriber) == before.terms(object, subscriber)
    }
  }
}

pub spec fn Subscriptions.count(self) -> Int {
  @by_object.entry_list().sum(entry => entry.value.size)
}

pub spec fn Subscriptions.is_waiting(self, object: ObjectId, subscriber: Subscriber) -> Bool {
  @invoke_ids.line.has(waiter_for(object, subscriber))
}

pub spec fn Subscriptions.is_same_except(
  self,
  before: Subscriptions,
  object: ObjectId,
  subscriber: Subscriber,
) -> Bool {
  identical(@invoke_ids, before.invoke_ids) and every other_object: ObjectId {
    every other: Subscriber {
      (other_object == object and other == subscriber)
        or identical(@find(other_object, other), before.find(other_object, other))
    }
  }
}

// Whether this very subscription exists and hasn't expired.
pub spec fn Subscriptions.allows(self, notification: Notification, now: MonotonicTime) -> Bool {
  @find(notification.object, notification.subscriber) is some(subscription)
    and subscription.is_live(now)
}

// Whether a notification has the value and flags that are due, or repeats those that were sent
// last.
spec fn Subscriptions.has_value_of(
  self,
  notification: Notification,
  reading: Reading,
  now: MonotonicTime,
) -> Bool {
  before = @find(reading.object, notification.subscriber) else return false
  update = notification.update
  notification.object == reading.object
    and (before.was_told(update)
      or (before.is_due(reading, now)
        and update.value == before.next_report(reading).value
        and update.flags == reading.flags))
}

pub spec fn tells(
  sent: [Notification],
  object: ObjectId,
  subscriber: Subscriber,
  flags: StatusFlags,
) -> Bool {
  any notification in sent {
    notification.object == object
      and notification.subscriber == subscriber
      and notification.update.flags == flags
  }
}

// No subscription has begun, ended or changed its terms, and none counts anything as reported
// unless it was sent a notification with those flags.
pub spec fn Subscriptions.only_reported(self, before: Subscriptions, sent: [Notification]) -> Bool {
  every object: ObjectId {
    every subscriber: Subscriber {
      match (before.find(object, subscriber), @find(object, subscriber)) {
        (some(earlier), some(later)) => later.has_same_terms(earlier)
          and (identical(later.reported, earlier.reported)
            or (later.reported is some(last) and tells(sent, object, subscriber, last.flags)))
        (none, none) => true
        else => false
      }
    }
  }
}

// An update that's unanswered stays so, and its pause runs on, unless its subscriber is sent more.
pub spec fn Subscriptions.keeps_offers(self, before: Subscriptions, sent: [Notification]) -> Bool {
  every object: ObjectId {
    every subscriber: Subscriber {
      if before.find(object, subscriber) is some(earlier)
          and @find(object, subscriber) is some(later) {
        later.unanswered_since() == earlier.unanswered_since()
          or (later.reported is some(last) and tells(sent, object, subscriber, last.flags))
      }
    }
  }
}

pub spec fn Subscriptions.keeps_line(self, before: Subscriptions) -> Bool {
  every waiter in before.invoke_ids.line { @invoke_ids.line.has(waiter) }
}

// Everyone who was due this reading is sent a notification with its flags, or else waits in line
// for a confirmed one.
pub spec fn Subscriptions.has_served(
  self,
  before: Subscriptions,
  reading: Reading,
  sent: [Notification],
  now: MonotonicTime,
) -> Bool {
  every subscriber: Subscriber {
    if before.find(reading.object, subscriber) is some(earlier) and earlier.is_due(reading, now) {
      tells(sent, reading.object, subscriber, reading.flags)
        or (earlier.is_confirmed and @is_waiting(reading.object, subscriber))
    }
  }
}

// What every round of notifications keeps to.
pub spec fn Subscriptions.follows(
  self,
  before: Subscriptions,
  sent: [Notification],
  now: MonotonicTime,
) -> Bool {
  @only_reported(before, sent)
    and @keeps_offers(before, sent)
    and every notification in sent { before.allows(notification, now) }
}

// Two rounds of notifications make one.
pub proof fn join_rounds(
  start: Subscriptions,
  first: [Notification],
  middle: Subscriptions,
  second: [Notification],
  end: Subscriptions,
  now: MonotonicTime,
) {
  require middle.follows(start, first, now), end.follows(middle, second, now)

  claim end.follows(start, first + second, now)
  claim every reading: Reading {
    if end.has_served(middle, reading, second, now)
        or (middle.has_served(start, reading, first, now) and end.keeps_line(middle)) {
      end.has_served(start, reading, first + second, now)
    }
  }

  prove every object: ObjectId {
    every subscriber: Subscriber {
      every flags: StatusFlags {
        if tells(first, object, subscriber, flags) or tells(second, object, subscriber, flags) {
          tells(first + second, object, subscriber, flags)
        }
      }
    }
  }
}
