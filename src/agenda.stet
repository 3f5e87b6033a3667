// What one connection is owed: its open calls, and the lines that have yet to be sent. This decides
// what is worked on next and what is sent next. Nothing here waits or searches.
must only panic explicitly  // A panic in a shared value would end the whole server.

import ./protocol { CallId }
import ./state { Snapshot }
import ./streets { Junction }

// With this many, the connection's input waits until a trip has been answered.
const max_open_trips = 1024

pub shared port Calls = Agenda {
  is_open,
  has_room,
  is_finished,
  add_trip,
  next_trip,
  finish_trip,
  reply,
  has_output,
  take_output,
}

pub data Trip { id: CallId, snapshot: Snapshot, from: Junction, to: Junction }

pub type Agenda {
  open_trips: Set<CallId> = Set(),
  waiting_trips: Deque<Trip> = Deque(),
  replies: Text = "",
}

pub fn Agenda.new() -> Agenda { Agenda {} }

pub fn Agenda.is_open(self, id: CallId) -> Bool { @open_trips.has(id) }

pub fn Agenda.has_room(self) -> Bool { @open_trips.size < max_open_trips }

pub fn Agenda.is_finished(self) -> Bool { @open_trips.is_empty() and not @has_output() }

pub fn Agenda.add_trip(edit self, take trip: Trip) {
  @open_trips.add(trip.id)
  @waiting_trips.push_back(trip)
}

pub fn Agenda.next_trip(edit self) -> Trip? { @waiting_trips.pop_front() }

pub fn Agenda.finish_trip(edit self, id: CallId, line: Str) {
  @open_trips.swap_remove(id)
  @reply(line)
}

pub fn Agenda.reply(edit self, line: Str) { @replies.add(line) }

pub fn Agenda.has_output(self) -> Bool { not @replies.is_empty() }

pub fn Agenda.take_output(edit self) -> Text { replace(edit @replies, "") }
