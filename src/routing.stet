// Which router a call gets.
//
// A call first gets one of its network's own routers, for its own version. If a time turns out too
// long for that, it gets a wider one, which later calls then share. If there's none, that fails
// with NoWiderTimes, and the call's worker comes back for a plain search of the call's own.
import semaphore { Semaphore }
import shared_state
import server/mailbox { Mailbox }
import ./agenda { CallKind }
import ./jobs { Canceled }
import ./kept_routers { KeptRouters }
import ./min_plus { TooLong }
import ./prepared { Prepared }
import ./router { Width }
import ./searchers { Job, Reply, RowJobs, TripJobs }
import ./state { Loaded, Roads, Snapshot }
import ./turns { TableRouterTurns, TripRouterTurns, in_turn }

pub fn with_trip_router<R: Owned>(
  snapshot: Snapshot,
  work: fn(Frozen<Prepared>) -> R fails TooLong | Canceled,
) -> R {
  with_router(:trip, TripRouterTurns, TripJobs, snapshot, work)
}

pub fn with_table_router<R: Owned>(
  snapshot: Snapshot,
  work: fn(Frozen<Prepared>) -> R fails TooLong | Canceled,
) -> R {
  with_router(:table, TableRouterTurns, RowJobs, snapshot, work)
}

// This is never offered to the calls that the network's own routers can answer.
pub fn private_plain_search(snapshot: Snapshot) -> Frozen<Prepared> {
  nearest = KeptRouters.get(:plain(snapshot.network.version)) else newest_router(snapshot.network)
  made = Frozen.of(nearest.as_plain(snapshot))
  KeptRouters.keep(:plain(snapshot.network.version), made)
  made
}

// What a call needs of a router. `outgrown` is the width that it has found too narrow, if any.
data Need { kind: CallKind, snapshot: Snapshot, outgrown: Width? = none }

fn Need.is_met_by(self, prepared: Prepared) -> Bool {
  prepared.serves(@snapshot) and @is_wide_enough(prepared)
}

fn Need.is_wide_enough(self, prepared: Prepared) -> Bool {
  if @outgrown is some(width) { prepared.router.width().bits > width.bits } else { true }
}

// Does the work again with a wider router each time that it fails with TooLong. If a router has to
// be made, that waits in `turns` and uses the threads that take `jobs`.
fn with_router<R: Owned>(
  kind: CallKind,
  turns: port Semaphore,
  jobs: port Mailbox<Job, Reply>,
  snapshot: Snapshot,
  work: fn(Frozen<Prepared>) -> R fails TooLong | Canceled,
) -> R {
  var need = Need { kind, snapshot }
  loop {
    prepared = ready_router(need) else wait_for_router(need, turns, jobs)
    need.outgrown = prepared.router.width()
    return work(prepared) catch TooLong(_) { continue }
  }
}

// One that the call can have without waiting.
fn ready_router(need: Need) -> Frozen<Prepared>? {
  newest = newest_router(need.snapshot.network)
  if need.is_met_by(newest.value) { return newest }

  // A table's router is never narrower than the newest, so it has to go by `nearest_router`.
  if need.kind is :table { return none }
  last = try KeptRouters.get(:last(:trip))
  if need.is_met_by(last.value) { last } else { none }
}

fn wait_for_router(
  need: Need,
  turns: port Semaphore,
  jobs: port Mailbox<Job, Reply>,
) -> Frozen<Prepared> {
  // A router that's being made for trips is often the one that a table needs.
  if need.kind is :table {
    in_turn(TripRouterTurns, () => {})
  }

  in_turn(turns, () => {
    nearest = nearest_router(need)
    found = if need.is_met_by(nearest.value) { nearest } else { make_router(need, nearest, jobs) }
    KeptRouters.keep(:last(need.kind), found)
    found
  })
}

fn nearest_router(need: Need) -> Frozen<Prepared> {
  newest = newest_router(need.snapshot.network)
  last = KeptRouters.get(:last(need.kind)) else return newest
  if last.is_nearer(newest.value, need.snapshot) { last } else { newest }
}

pub fn newest_router(network: Loaded) -> Frozen<Prepared> {
  shared_state.read(Roads, roads => roads.router_for(network))
    else KeptRouters.get(:newest(network.version))
    else panic("an open call's network has a router")
}

// Makes a router from another, and offers it to later calls on every connection.
fn make_router(
  need: Need,
  nearest: Frozen<Prepared>,
  jobs: port Mailbox<Job, Reply>,
) -> Frozen<Prepared> {
  made = Frozen.of(
    if need.is_wide_enough(nearest.value) {
      searchers.router_under(jobs, nearest, need.snapshot)
    } else {
      nearest.widened(need.snapshot)
    }
  )

  network = need.snapshot.network.version
  shared_state.change(Roads, (roads, tx) => {
    roads.offer_router(made)
    roads.log_if_plain(network, made.router, edit tx)
  })

  KeptRouters.keep(:newest(network), made)
  made
}
