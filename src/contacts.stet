// Tracks the keys that are physically down, and decides which of those presses were meant.
import ./keys { KeyId, Time, deadline }
import ./settings { Settings, Threshold }

pub type Contact = waiting(since: Time) | accepted | bounced

// A press that hasn't been held long enough yet, and the time at which it will have been.
pub data Candidate { key: KeyId, due: Time }

pub type Contacts {
  down: Map<KeyId, Contact>,   // These are in the order that they were pressed.
  released: Map<KeyId, Time>,  // When each key's bounce time last began.
}

pub fn Contacts.new() -> Contacts { Contacts { down: Map(), released: Map() } }

pub fn Contacts.keys(self) -> List<KeyId> { @down.keys() }

pub fn Contacts.has(self, key: KeyId) -> Bool { @down.has(key) }

// Whether the key is down, and its press was accepted.
pub fn Contacts.is_held(self, key: KeyId) -> Bool { @down.get(key) == :accepted }

pub spec fn Contacts.contact(self, key: KeyId) -> Contact? { @down.get(key) }

pub spec fn Contacts.released_at(self, key: KeyId) -> Time? { @released.get(key) }

// Whether the waiting presses are in the order of their times, and none is later than now.
pub spec fn Contacts.is_in_order(self, now: Time) -> Bool {
  opaque

  every later, entry in @down.entry_list() {
    if entry.value is :waiting(since) {
      since <= now and every earlier in 0..later {
        if @down.entry_list()[earlier].value is :waiting(before) { before <= since }
      }
    }
  }
}

pub proof fn stays_in_order(contacts: Contacts, now: Time, later: Time) {
  about contacts.is_in_order(now), contacts.is_in_order(later)

  claim if contacts.is_in_order(now) and now <= later { contacts.is_in_order(later) }
}

// Records a press, and returns what it is so far, or none if the key was already down.
pub fn Contacts.touch(edit self, key: KeyId, now: Time, bounce: Threshold) -> Contact? {
  claim if (old self).is_in_order(now) { @is_in_order(now) }

  if @down.has(key) { return none }
  is_bounce = @released.get(key) is some(released) and now - released < bounce
  contact: Contact = if is_bounce { :bounced } else { :waiting(now) }
  @down[key] = contact
  contact
}

// Records a release, and returns what the press had come to, or none if the key wasn't down.
pub fn Contacts.lift(edit self, key: KeyId, now: Time) -> Contact? {
  claim if (old self).is_in_order(now) { @is_in_order(now) }
  claim result == (old self).contact(key)
  claim every other: KeyId {
    @contact(other) == if other == key { none } else { (old self).contact(other) }
  }

  contact = copy try @down.get(key)

  // A brush doesn't start the bounce time, or it would block the real press that follows it. A
  // bounce starts it again, so that a whole run of tremors counts as one press.
  if contact is not :waiting(_) { @released[key] = now }

  // swap_remove would change the order of the others.
  @down.retain((other, _) => other != key)
  contact
}

// The waiting press to accept next. One that's overdue is due now, and of several that are due at
// the same time, it's the one that was pressed first.
pub fn Contacts.next_candidate(self, settings: Settings, now: Time) -> Candidate? {
  claim if result is some(candidate) {
    @contact(candidate.key) is some(:waiting(since))
      and deadline(since, settings.slow_for(candidate.key)) is some(due)
      and candidate.due == max(due, now)
  }

  claim every key: KeyId {
    if @is_in_order(now)
        and @contact(key) is some(:waiting(since))
        and deadline(since, settings.slow_for(key)) is some(due) {
      result is some(candidate) and candidate.due <= max(due, now)
    }
  }

  var next: Candidate? = none
  for key, contact in @down {
    invariant if next is some(candidate) {
      not settings.own.is_empty()
        and @contact(candidate.key) is some(:waiting(since))
        and deadline(since, settings.slow_for(candidate.key)) is some(due)
        and candidate.due == max(due, now)
    }

    invariant every other: KeyId {
      if not _rest.has(other)
          and @contact(other) is some(:waiting(since))
          and deadline(since, settings.slow_for(other)) is some(due) {
        next is some(candidate) and candidate.due <= max(due, now)
      }
    }

    :waiting(since) = contact else continue
    due = max(deadline(since, settings.slow_for(key)) else continue, now)

    // If all keys wait for the same time, no later press can overtake this one.
    if settings.own.is_empty() { return Candidate { key, due } }
    if next is some(earlier) and earlier.due <= due { continue }
    next = Candidate { key, due }
  }

  next
}

pub fn Contacts.accept(edit self, key: KeyId) {
  claim every now: Time {
    if (old self).is_in_order(now) { @is_in_order(now) }
  }

  claim every other: KeyId {
    @contact(other) == if other == key { :accepted } else { (old self).contact(other) }
  }

  @down[key] = :accepted
}
