// The lines in which every connection's workers wait for their turns.
import semaphore { Semaphore }
import tasks
import ./jobs { Canceled }

// All connections wait in one line. Each has just a few workers, so one with a long backlog can't
// get far ahead of the others. Rows have a line of their own, so no trip is behind one.
pub shared port TripTurns = Semaphore
pub shared port RowTurns = Semaphore

// The trips that are too long for their network's own router take the plain search, one at a time.
pub shared port LongTripTurns = Semaphore

// Routers are made one at a time, since those who wait mostly need the same one. A table may need
// one for a version long past, so tables have their own line for that too.
pub shared port TripRouterTurns = Semaphore
pub shared port TableRouterTurns = Semaphore

pub fn in_turn<R, E>(turns: port Semaphore, work: fn() -> R fails E | Canceled) -> R
    fails E | Canceled {
  semaphore.with_permit(turns, () => work()) catch tasks.CancelReason(_) { fail Canceled {} }
}
