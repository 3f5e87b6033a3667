// What one connection is owed: its open calls, and the lines that have yet to be sent. This decides
// what is worked on next and what is sent next. Nothing here waits or searches.
must only panic explicitly  // A panic in a shared value would end the whole server.

import ./protocol { CallId }
import ./state { Snapshot }
import ./streets { Junction }

// At either of these limits, the connection's input waits.
const max_open_trips = 1024
const max_unsent_reply_bytes = 64 << 10

// One more is refused. If it waited, so would the trips behind it.
const max_open_tables = 64

// No row is begun while this many are unsent, so a slow reader costs neither memory nor searches.
const max_unsent_rows = 16

pub shared port Calls = Agenda {
  is_open,
  has_room,
  is_finished,
  add_trip,
  next_trip,
  finish_trip,
  add_table,
  next_row,
  finish_row,
  cancel_table,
  reply,
  has_output,
  take_output,
}

pub data Trip { id: CallId, snapshot: Snapshot, from: Junction, to: Junction }
pub data Table { id: CallId, snapshot: Snapshot, sources: List<Junction>, targets: List<Junction> }

// A row has no snapshot but its table's, which can't change.
pub data Row { table: Frozen<Table>, index: Size }

type OpenTable {
  table: Frozen<Table>,
  begun: Size = 0,
  finished: Size = 0,
  is_canceled: Bool = false,
}

pub type Agenda {
  open_trips: Set<CallId> = Set(),
  waiting_trips: Deque<Trip> = Deque(),
  tables: List<OpenTable> = [],  // The one that has waited longest for a turn is first.
  replies: Text = "",
  table_lines: Deque<Text> = Deque(),
}

pub fn Agenda.new() -> Agenda { Agenda {} }

pub fn Agenda.is_open(self, id: CallId) -> Bool {
  @open_trips.has(id) or @find_table(id) is not none
}

pub fn Agenda.has_room(self) -> Bool {
  @open_trips.size < max_open_trips and @replies.size < max_unsent_reply_bytes
}

pub fn Agenda.is_finished(self) -> Bool {
  @open_trips.is_empty() and @tables.is_empty() and not @has_output()
}

pub fn Agenda.add_trip(edit self, take trip: Trip) {
  @open_trips.add(trip.id)
  @waiting_trips.push_back(trip)
}

pub fn Agenda.next_trip(edit self) -> Trip? { @waiting_trips.pop_front() }

pub fn Agenda.finish_trip(edit self, id: CallId, line: Str) {
  @open_trips.swap_remove(id)
  @reply(line)
}

// Returns false if too many tables are open.
pub fn Agenda.add_table(edit self, table: Frozen<Table>) -> Bool {
  if @tables.size >= max_open_tables { return false }
  @tables.push(OpenTable { table })
  @end_if_finished(@tables.size - 1)
  true
}

// Tables take turns, a row each.
pub fn Agenda.next_row(edit self) -> Row? {
  if @table_lines.size >= max_unsent_rows { return none }
  var open = @tables.remove(try @tables.find_where(it => it.has_rows_to_begin()))
  row = Row { table: open.table, index: open.begun }
  open.begun += 1
  @tables.push(open)
  row
}

pub fn Agenda.finish_row(edit self, id: CallId, take line: Text) {
  at = @find_table(id) else panic("a table stays open until every row that it began is finished")
  @tables[at].finished += 1
  @table_lines.push_back(line)
  @end_if_finished(at)
}

// The rows that have begun are still sent, so none can turn up after the id is used again.
pub fn Agenda.cancel_table(edit self, id: CallId) {
  at = @find_table(id) else return
  @tables[at].is_canceled = true
  @end_if_finished(at)
}

fn Agenda.find_table(self, id: CallId) -> Size? { @tables.find_where(it => it.table.id == id) }

fn OpenTable.has_rows_to_begin(self) -> Bool { not @is_canceled and @begun < @table.sources.size }

fn Agenda.end_if_finished(edit self, at: Size) {
  require at < @tables.size

  open = @tables[at]
  if open.has_rows_to_begin() or open.finished < open.begun { return }
  @table_lines.push_back(
    protocol.table_end_line(open.table.id, open.table.snapshot.version, open.is_canceled)
  )
  _ = @tables.remove(at)
}

pub fn Agenda.reply(edit self, line: Str) { @replies.add(line) }

pub fn Agenda.has_output(self) -> Bool { not @replies.is_empty() or not @table_lines.is_empty() }

// Every reply, and then just one line of a table, so that the next reply waits for no more than
// that.
pub fn Agenda.take_output(edit self) -> Text {
  replace(edit @replies, "") + (@table_lines.pop_front() else "")
}
