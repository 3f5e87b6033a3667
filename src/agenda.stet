// What one connection is owed: its open calls, and the lines that have yet to be sent. This decides
// what is worked on next and what is sent next. Nothing here waits or searches.
must only panic explicitly  // A panic in a shared value would end the whole server.

import ./answers { Table, TablePlan, Trip }
import ./protocol { CallId }
import ./state { Version }

// At this limit, the connection's input waits.
const max_open_trips = 1024

// At this one its open trips wait too, since a route can be far longer than its call.
const max_unsent_reply_bytes = 64 << 10

const max_trips_at_once = 4

// One more is refused. If it waited, so would the trips behind it.
const max_open_tables = 64

// No rows are begun while this much of them is unsent, so a slow reader costs neither memory nor
// searches.
const max_unsent_batches = 16
const max_unsent_row_bytes = 64 << 10

// A plan can be large, and it keeps its version's matrices. So just this many long tables have one
// at a time, and the others wait for a turn. Short tables have as many places of their own.
const max_plans = 3
const max_short_table_entries = 1 << 16

pub shared port Calls = Agenda {
  is_open,
  has_open,
  has_room,
  is_finished,
  add_trip,
  next_trips,
  set_trip_aside,
  next_long_trip,
  finish_trips,
  add_table,
  next_table_job,
  leave_to_plain_search,
  needs_plain_search,
  finish_planning,
  finish_batch,
  cancel_table,
  reply,
  has_output,
  take_output,
}

pub type CallKind = trip | table

pub data Planned { plan: Frozen<TablePlan>, batch_size: Size, turn_end: MonotonicTime }

// Some rows of the plan's table, from a position in its `row_order`.
pub data Batch { planned: Planned, first: Size, count: Size }

// What a batch has found out about its plan.
pub type PlanState = good | turn_is_over | too_narrow

pub type TableJob = plan(Frozen<Table>) | rows(Batch)

type Stage = unplanned | planning | planned(Planned)

type OpenTable {
  table: Frozen<Table>,
  is_short: Bool,
  stage: Stage = :unplanned,
  begun: Size = 0,
  open_batches: Int = 0,
  is_canceled: Bool = false,
  needs_plain_search: Bool = false,
}

pub type Agenda {
  open_trips: Map<CallId, Version> = Map(),  // each one's network
  waiting_trips: Deque<Trip> = Deque(),
  long_trips: Deque<Trip> = Deque(),  // These wait for the plain search.
  tables: List<OpenTable> = [],       // The one that has waited longest for a turn is first.
  replies: Text = "",
  table_lines: Deque<Text> = Deque(),
}
  // However many tables are open, few plans are kept. This uses neither the code's limit nor its
  // count, so that a slip in one of those can't change the claim too.
  claim @tables.count(it => it.is_short and it.stage is not :unplanned) <= 3
    and @tables.count(it => not it.is_short and it.stage is not :unplanned) <= 3

fn plan_count(tables: [OpenTable], is_short: Bool) -> Size {
  tables.count(it => it.is_short == is_short and it.stage is not :unplanned)
}

pub fn Agenda.new() -> Agenda { Agenda {} }

pub fn Agenda.is_open(self, id: CallId) -> Bool {
  @open_trips.has(id) or @find_table(id) is not none
}

pub fn Agenda.has_open(self, kind: CallKind, network: Version) -> Bool {
  match kind {
    :trip => @open_trips.any((_, it) => it == network)
    :table => @tables.any(it => it.table.snapshot.network.version == network)
  }
}

pub fn Agenda.has_room(self) -> Bool {
  @open_trips.size < max_open_trips and @replies.size < max_unsent_reply_bytes
}

pub fn Agenda.is_finished(self) -> Bool {
  @open_trips.is_empty() and @tables.is_empty() and not @has_output()
}

pub fn Agenda.add_trip(edit self, take trip: Trip) {
  @open_trips[trip.id] = trip.snapshot.network.version
  @waiting_trips.push_back(trip)
}

// One worker's share of the oldest trips, which all have the same version. In the slow networks,
// a search takes too long for one trip to wait for another.
pub fn Agenda.next_trips(edit self, worker_count: Size, slow_networks: [Version]) -> List<Trip>? {
  if @replies.size >= max_unsent_reply_bytes { return none }
  var trips: List<Trip> = [try @waiting_trips.pop_front()]
  if slow_networks.has(trips[0].snapshot.network.version) { return trips }

  version = trips[0].snapshot.version
  for _ in 0..min(@waiting_trips.size / max(worker_count, 1), max_trips_at_once - 1) {
    if @waiting_trips.first()?.snapshot.version != version { break }
    trips.push(@waiting_trips.pop_front() else break)
  }

  trips
}

// A trip that needs the plain search waits in a line of its own, so that no other is behind it.
pub fn Agenda.set_trip_aside(edit self, take trip: Trip) { @long_trips.push_back(trip) }

pub fn Agenda.next_long_trip(edit self) -> Trip? {
  if @replies.size >= max_unsent_reply_bytes { none } else { @long_trips.pop_front() }
}

pub fn Agenda.finish_trips(edit self, trips: [Trip], lines: Str) {
  for trip in trips { @open_trips.swap_remove(trip.id) }
  @reply(lines)
}

// Returns false if too many tables are open.
pub fn Agenda.add_table(edit self, table: Frozen<Table>) -> Bool {
  if @tables.size >= max_open_tables { return false }
  is_short = table.sources.size <= max_short_table_entries / max(table.targets.size, 1)
  @tables.push(OpenTable { table, is_short })
  @end_if_finished(@tables.size - 1)
  true
}

// Tables take turns, a batch each.
pub fn Agenda.next_table_job(edit self) -> TableJob? {
  if @has_backlog() { return none }
  var open = @tables.remove(
    try @tables.find_where(
      it => it.has_rows_to_begin() and match it.stage {
        :unplanned => plan_count(@tables, it.is_short) < max_plans
        :planning => false
        :planned(_) => true
      }
    )
  )

  job = if open.stage is :planned(planned) {
    TableJob.rows(open.begin_batch(planned))
  } else {
    open.stage = :planning
    TableJob.plan(open.table)
  }

  @tables.push(open)
  job
}

fn Agenda.has_backlog(self) -> Bool {
  var room = max_unsent_row_bytes
  for lines in @table_lines {
    if lines.size >= room { return true }
    room -= lines.size
  }

  @table_lines.size >= max_unsent_batches
}

pub fn Agenda.leave_to_plain_search(edit self, id: CallId) {
  at = @find_table(id) else panic("a table stays open while it's being worked on")
  @tables[at].needs_plain_search = true
}

pub fn Agenda.needs_plain_search(self, id: CallId) -> Bool {
  @tables.any(it => it.table.id == id and it.needs_plain_search)
}

// Returns the plan's first batch, unless the table has been canceled.
pub fn Agenda.finish_planning(edit self, planned: Planned) -> Batch? {
  at = @tables.find_where(it => it.table.id == planned.plan.table.id and it.stage is :planning)
    else panic("a table stays open while it's being planned")
  @tables[at].stage = :planned(planned)
  if @tables[at].has_rows_to_begin() { return @tables[at].begin_batch(planned) }
  @end_if_finished(at)
  none
}

fn OpenTable.begin_batch(edit self, planned: Planned) -> Batch {
  // Each batch takes up where the last left off, so no row is skipped or begun twice.
  claim result.first == old @begun and @begun == result.first + result.count
  claim if old @begun <= @table.sources.size { @begun <= @table.sources.size }
  claim @open_batches == old @open_batches + 1

  first = @begun
  @begun = max(min(first + planned.batch_size, @table.sources.size), first)
  @open_batches += 1
  Batch { planned, first, count: @begun - first }
}

// A table whose turn is over only gives its plan up if another is waiting for the place.
pub fn Agenda.finish_batch(edit self, id: CallId, take lines: Text, plan: PlanState) {
  at = @find_table(id) else panic("a table stays open until every row that it began is finished")
  is_wanted = @tables.any(it => it.is_short == @tables[at].is_short and it.waits_for_plan())
  edit open = @tables[at]
  open.open_batches -= 1
  if open.stage is :planned(_) and (plan is :too_narrow or (plan is :turn_is_over and is_wanted)) {
    open.stage = :unplanned
  }

  @table_lines.push_back(lines)
  @end_if_finished(at)
}

// The rows that have begun are still sent, so none can turn up after the id is used again.
pub fn Agenda.cancel_table(edit self, id: CallId) {
  at = @find_table(id) else return
  @tables[at].is_canceled = true
  @end_if_finished(at)
}

fn Agenda.find_table(self, id: CallId) -> Size? { @tables.find_where(it => it.table.id == id) }

fn OpenTable.has_rows_to_begin(self) -> Bool { not @is_canceled and @begun < @table.sources.size }

fn OpenTable.waits_for_plan(self) -> Bool { @has_rows_to_begin() and @stage is :unplanned }

fn Agenda.end_if_finished(edit self, at: Size) {
  require at < @tables.size

  // A table is only done once every row has been begun, and every batch has come back.
  spec ending = (old @tables)[at]
  claim before protocol.table_end_line(id, version, is_canceled) {
    id == ending.table.id
      and version == ending.table.snapshot.version
      and is_canceled == ending.is_canceled
      and ending.open_batches <= 0
      and (is_canceled or ending.begun >= ending.table.sources.size)
  }

  open = @tables[at]
  if open.has_rows_to_begin() or open.open_batches > 0 or open.stage is :planning { return }
  @table_lines.push_back(
    protocol.table_end_line(open.table.id, open.table.snapshot.version, open.is_canceled)
  )
  _ = @tables.remove(at)
}

pub fn Agenda.reply(edit self, line: Str) { @replies.add(line) }

pub fn Agenda.has_output(self) -> Bool { not @replies.is_empty() or not @table_lines.is_empty() }

// Every reply, and then just one batch of rows, so that the next reply waits for no more than that.
pub fn Agenda.take_output(edit self) -> Text {
  rows = @table_lines.pop_front() else ""
  if @replies.is_empty() { rows } else { replace(edit @replies, "") + rows }
}
