// Tracks the keys that are physically down, and decides which of those presses were meant.
import ./keys { KeyId, Time, deadline }
import ./settings { Threshold }

pub type Contact = waiting(since: Time) | accepted | bounced

// A press that hasn't been held long enough yet, and the time at which it will have been.
pub data Candidate { key: KeyId, due: Time }

pub type Contacts {
  down: Map<KeyId, Contact>,   // These are in the order that they were pressed.
  released: Map<KeyId, Time>,  // When each key's bounce time last began.
}

pub fn Contacts.new() -> Contacts { Contacts { down: Map(), released: Map() } }

pub fn Contacts.keys(self) -> List<KeyId> { @down.keys() }

pub fn Contacts.has(self, key: KeyId) -> Bool { @down.has(key) }

// Whether the key is down, and its press was accepted.
pub fn Contacts.is_held(self, key: KeyId) -> Bool { @down.get(key) == :accepted }

pub spec fn Contacts.contact(self, key: KeyId) -> Contact? { @down.get(key) }

// Records a press, and returns what it is so far, or none if the key was already down.
pub fn Contacts.touch(edit self, key: KeyId, now: Time, bounce: Threshold) -> Contact? {
  if @down.has(key) { return none }
  is_bounce = @released.get(key) is some(released) and now - released < bounce
  contact: Contact = if is_bounce { :bounced } else { :waiting(now) }
  @down[key] = contact
  contact
}

// Records a release, and returns what the press had come to, or none if the key wasn't down.
pub fn Contacts.lift(edit self, key: KeyId, now: Time) -> Contact? {
  claim result == (old self).contact(key)
  claim every other: KeyId {
    @contact(other) == if other == key { none } else { (old self).contact(other) }
  }

  contact = copy try @down.get(key)

  // A brush doesn't start the bounce time, or it would block the real press that follows it. A
  // bounce starts it again, so that a whole run of tremors counts as one press.
  if contact is not :waiting(_) { @released[key] = now }

  // swap_remove would change the order of the others.
  @down.retain((other, _) => other != key)
  contact
}

// The press that has waited longest. All wait for the same time, so it's the first to be due.
pub fn Contacts.next_candidate(self, slow: Threshold) -> Candidate? {
  claim if result is some(candidate) { @has(candidate.key) and not @is_held(candidate.key) }

  for key, contact in @down {
    if contact is :waiting(since) { return Candidate { key, due: try deadline(since, slow) } }
  }

  none
}

pub fn Contacts.accept(edit self, key: KeyId) { @down[key] = :accepted }
