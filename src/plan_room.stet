// The memory that one connection has for making its tables' plans.
must only panic explicitly  // A panic in a shared value would end the whole server.

import tasks { Notify }
import ./jobs { Canceled }

pub shared port PlanRoom = Room { could_hold, changed, join_line, enter, leave }

// Plans get in in the order that they came, so that small ones can't keep a large one out.
pub type Room {
  size: Size,
  used: Size = 0,
  joined_count: Int = 0,
  entered_count: Int = 0,
  has_changed: Notify,
}
  claim @used <= @size

pub fn Room.new(size: Size) -> Room { Room { size, has_changed: Notify.new() } }

pub fn Room.could_hold(self, bytes: Int) -> Bool { bytes <= @size }

pub fn Room.changed(self) -> Notify { @has_changed }

// Returns the caller's place.
pub fn Room.join_line(edit self) -> Int {
  @joined_count += 1
  @joined_count - 1
}

pub fn Room.enter(edit self, place: Int, bytes: Size) -> Bool {
  claim result == (place == old @entered_count and old @used + bytes <= @size)
  claim @used == old @used + if result { bytes } else { 0 }

  if place != @entered_count or bytes > @size - @used { return false }
  @used += bytes
  @entered_count += 1
  @has_changed.wake_all()
  true
}

pub fn Room.leave(edit self, bytes: Size) {
  @used = Size.of(@used - bytes) else panic("a plan only gives back what it took")
  @has_changed.wake_all()
}

unique type Stay { bytes: Size } cleanup PlanRoom.leave(bytes)

// Waits until there's room for work that takes this much, which has to fit alone. The wait is only
// canceled when the connection ends, so nobody is left behind a place that was given up.
pub fn with_room<R, E>(bytes: Size, work: fn() -> R fails E | Canceled) -> R fails E | Canceled {
  place = PlanRoom.join_line()
  if not PlanRoom.changed().wait_until(() => PlanRoom.enter(place, bytes)) { fail Canceled {} }
  _stay = Stay { bytes }
  work()
}
