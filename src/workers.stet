// The tasks that search for one connection. They take turns with those of other connections, and
// search on other threads, so that no search holds up reading or sending.
//
// A trip's way through here starts at `add_trip`, and a table's at `add_table`. routing.stet says
// which router each gets.
import cores
import tasks { Notify }
import ./agenda { Batch, Calls, PlanState, Planned }
import ./answers { Table, TablePlan, Trip }
import ./jobs { Canceled, compute }
import ./kept_routers { KeptRouters }
import ./min_plus { TooLong }
import ./plan_room { PlanRoom, with_room }
import ./prepared { Prepared }
import ./protocol { CallId }
import ./router { NoWiderTimes }
import ./routing
import ./searchers { RowJobs, TripJobs }
import ./state { Refusal, Snapshot }
import ./streets { Junction }
import ./turns { LongTripTurns, RowTurns, TableRouterTurns, TripTurns, in_turn }

// A batch of rows has about this many entries.
const batch_entries = 16_384
const max_batch_size = 256

// A table's turn lasts this many times as long as its planning did, so that little of the work goes
// into making plans again.
const turn_length = 4

// This also limits the tasks that each connection keeps.
const max_cores = 16

pub fn trips_at_once() -> Size { min(cores.count(), max_cores) }

// Tables leave a core free for trips and for the sockets.
pub fn rows_at_once() -> Size { max(trips_at_once() - 1, 1) }

// With fewer threads than turns, a thread often finds its next job waiting.
pub fn trip_thread_count() -> Size { max(trips_at_once() - 1, 1) }
pub fn row_thread_count() -> Size { max(rows_at_once() - 1, 1) }

// Works on the connection's calls until it's canceled. `changed` is woken when its agenda changes.
pub fn run(changed: Notify) {
  // While some trips are searched, the spare workers get the next version's router ready.
  _ = tasks.all(
    () => tasks.each_index(2 * trips_at_once(), _ => until_canceled(() => work_on_trips(changed))),
    () => until_canceled(() => work_on_long_trips(changed)),
    () => tasks.each_index(rows_at_once(), _ => until_canceled(() => work_on_tables(changed))),
  )
}

// If a worker quit while its connection went on, the calls that it had taken would never be
// answered.
fn until_canceled(work: fn() fails Canceled) {
  work() catch Canceled(_) {
    if not tasks.is_canceled() { panic("a job is only dropped when its connection ends") }
  }
}

// `newest` is the network's newest router as the trip arrives. There may be a newer one by its
// turn.
pub fn add_trip(take trip: Trip, newest: Frozen<Prepared>) {
  Calls.add_trip(trip)
  KeptRouters.keep(:newest(newest.network.version), newest)
  if KeptRouters.get(:last(:trip)) is none { KeptRouters.keep(:last(:trip), newest) }
}

fn work_on_trips(changed: Notify) {
  // A trip never joins a line that tables wait in.
  claim never uses PlanRoom
  claim never uses RowTurns
  claim never uses TableRouterTurns
  claim never uses RowJobs

  worker_count = trips_at_once()
  while changed.wait_for_item(() => Calls.next_trips(worker_count, KeptRouters.slow_networks()))
      is :ok(trips) {
    answer_trips(trips) catch NoWiderTimes(_) {
      for trip in trips {
        answer_trips([trip]) catch NoWiderTimes(_) { Calls.set_trip_aside(trip) }
      }
    }

    changed.wake_all()
  }
}

fn answer_trips(trips: [Trip]) {
  lines = routing.with_trip_router(trips[0].snapshot, router => {
    in_turn(TripTurns, () => searchers.answer_trips(router, trips))
  })

  finish_trips(trips, lines.value)
}

fn work_on_long_trips(changed: Notify) {
  // These neither wait for tables nor take the other trips' turns.
  claim never uses PlanRoom
  claim never uses RowTurns
  claim never uses TableRouterTurns
  claim never uses RowJobs
  claim never uses TripTurns

  while changed.wait_for_item(() => Calls.next_long_trip()) is :ok(trip) {
    lines = in_turn(LongTripTurns, () => {
      searchers.answer_trips(routing.private_plain_search(trip.snapshot), [trip]) catch TooLong(_) {
        panic("no time is too long for the plain search")
      }
    })

    finish_trips([trip], lines.value)
    changed.wake_all()
  }
}

fn finish_trips(trips: [Trip], lines: Str) {
  Calls.finish_trips(trips, lines)
  kept_routers.drop_unused()
}

// Opens a table, unless it's refused. `newest` is the network's newest router as it arrives.
pub fn add_table(
  id: CallId,
  snapshot: Snapshot,
  sources: [Junction],
  targets: [Junction],
  newest: Frozen<Prepared>,
) {
  // A table with no rows needs no plan, and is done at once.
  needs_plan = not sources.is_empty()
  if needs_plan and not PlanRoom.could_hold(newest.router.plan_bytes(targets)) {
    fail Refusal.too_large
  }

  row_order = newest.router.row_order(sources)
  is_added = Calls.add_table(Frozen.of(Table { id, snapshot, sources, targets, row_order }))
  if not is_added { fail Refusal.too_many_tables }
  KeptRouters.keep(:newest(newest.network.version), newest)
  kept_routers.drop_unused()
}

pub fn cancel_table(id: CallId) {
  Calls.cancel_table(id)
  kept_routers.drop_unused()
}

fn work_on_tables(changed: Notify) {
  // Nor does a table take a trip's turn at searching, or its thread.
  claim never uses TripTurns
  claim never uses TripJobs

  while changed.wait_for_item(() => Calls.next_table_job()) is :ok(job) {
    match job {
      :rows(batch) => work_on_batch(batch)
      :plan(table) => {
        batch = Calls.finish_planning(with_plan(table, planned => planned))
        changed.wake_all()
        if batch is some(first) { work_on_batch(first) }
      }
    }

    kept_routers.drop_unused()
    changed.wake_all()
  }
}

fn work_on_batch(batch: Batch) {
  table = batch.planned.plan.table
  indexes = table.row_order[batch.first..][..batch.count]
  var is_too_narrow = false
  lines = find_rows(batch.planned, indexes) catch TooLong(_) {
    is_too_narrow = true
    with_plan(table, planned => {
      indexes.chunks(planned.batch_size).map(part => find_rows(planned, part)).join("")
    })
  }

  plan_state: PlanState = if is_too_narrow {
    :too_narrow
  } else if Clock.monotonic() >= batch.planned.turn_end {
    :turn_is_over
  } else {
    :good
  }

  Calls.finish_batch(table.id, lines, plan_state)
}

fn find_rows(planned: Planned, indexes: [Size]) -> Text {
  in_turn(RowTurns, () => searchers.answer_rows(planned.plan, indexes).value)
}

// Plans a table, and does some work with the plan. If a time is too long for either, both are done
// again with wider times. Where there are none, or their plan wouldn't fit in the connection's
// memory, the table goes on by itself with the plain search. It can't be refused, since it may have
// sent rows.
fn with_plan<R: Copy + Owned>(
  table: Frozen<Table>,
  work: fn(Planned) -> R fails TooLong | Canceled,
) -> R {
  start = Clock.monotonic()
  if not Calls.needs_plain_search(table.id) {
    outcome = routing.with_table_router(table.snapshot, router => {
      some(work(try plan(router, table, start)))
    }) catch NoWiderTimes(_) {
      none
    }

    if outcome is some(done) { return done }
    Calls.leave_to_plain_search(table.id)
  }

  router = in_turn(TableRouterTurns, () => routing.private_plain_search(table.snapshot))
  work(
    plan(router, table, start) else panic("the plain search's plan takes no room")
  ) catch TooLong(_) {
    panic("no time is too long for the plain search")
  }
}

// Returns none if the plan wouldn't fit even by itself.
fn plan(router: Frozen<Prepared>, table: Frozen<Table>, start: MonotonicTime) -> Planned? {
  bytes = router.router.plan_bytes(table.targets)
  if not PlanRoom.could_hold(bytes) { return none }
  made = with_room(bytes, () => {
    in_turn(RowTurns, () => compute(() => Frozen.of(TablePlan(router.value, table))))
  })

  now = Clock.monotonic()

  // The vector loops take rows four at a time.
  row_count = 4 * max(batch_entries / 4 / max(table.targets.size, 1), 1)
  Planned {
    plan: made,
    batch_size: if made.plan is :plain(_, _) { 1 } else { min(row_count, max_batch_size) },
    turn_end: now + (now - start) * turn_length,
  }
}
