// The tasks that search for one connection. They take turns with those of other connections, and
// search on helper threads, so that no search holds up reading or sending.
import cores
import semaphore { Semaphore }
import tasks { Notify }
import ./agenda { Calls, Row, Trip }
import ./protocol
import ./search

// All connections wait in one line. None has more workers than there are turns, so one with a long
// backlog can't get far ahead of the others. Rows have a line of their own, so no trip is behind
// one.
pub shared port TripTurns = Semaphore
pub shared port RowTurns = Semaphore

// This also limits the tasks that each connection keeps.
const max_cores = 16

pub fn trips_at_once() -> Size { min(cores.count(), max_cores) }

// Tables leave a core free for trips and for the sockets.
pub fn rows_at_once() -> Size { max(trips_at_once() - 1, 1) }

// Works on the connection's calls until it's canceled. `changed` is woken when its agenda changes.
pub fn run(changed: Notify) {
  _ = tasks.all(
    () => tasks.each_index(trips_at_once(), _ => work_on_trips(changed)),
    () => tasks.each_index(rows_at_once(), _ => work_on_rows(changed)),
  )
}

fn work_on_trips(changed: Notify) {
  while changed.wait_for_item(() => Calls.next_trip()) is :ok(trip) {
    line = in_turn(TripTurns, () => answer_trip(trip)) else return
    Calls.finish_trip(trip.id, line)
    changed.wake_all()
  }
}

fn work_on_rows(changed: Notify) {
  while changed.wait_for_item(() => Calls.next_row()) is :ok(row) {
    line = in_turn(RowTurns, () => answer_row(row)) else return
    Calls.finish_row(row.table.id, line)
    changed.wake_all()
  }
}

// Returns none if the task is canceled.
fn in_turn(turns: port Semaphore, answer: pure fn() -> Text) -> Text? {
  semaphore.with_permit(turns, () => cores.compute(answer)) catch tasks.CancelReason(_) { none }
}

// These two use no port, so they can't see any closures but those of the version that they report.
fn answer_trip(trip: Trip) -> Text uses nothing {
  Trip { id, snapshot, from, to } = trip
  route = search.trip(snapshot.network.value, snapshot.closed.value, from, to)
  protocol.trip_line(id, snapshot.version, from, route)
}

fn answer_row(row: Row) -> Text uses nothing {
  agenda.Table { id, snapshot, sources, targets } = row.table.value
  times = search.row(snapshot.network.value, snapshot.closed.value, sources[row.index], targets)
  protocol.row_line(id, snapshot.version, row.index, times)
}
