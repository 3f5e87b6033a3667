// The state that all connections share: the network, its closures and its traffic.
import shared_state { SharedState, Table, Tx, Visitor }
import ./conditions { Conditions }
import ./driving { can_drive, leg_seconds }
import ./closure_history { ClosureHistory }
import ./prepared { Prepared }
import ./router { Router }
import ./streets { Junction, Leg, RouteStep, Street, StreetId, StreetMap, WayId }
import ./time_history { TimeHistory }
import ./traffic { Report, Seconds }

pub shared port Roads = SharedState<State>

// Every load, closure, reopening and traffic report makes a new version. The first load is
// version 1.
pub type Version = Int

// A network is known by the version that its load made.
pub type Loaded {
  pub readonly version: Version,
  pub readonly junction_count: Size,
  pub readonly street_count: Size,
  pub readonly map: ProofOnly<StreetMap>,
}
  claim @junction_count == @map.junction_count and @street_count == @map.streets.size

// The roads at one version. A call keeps the snapshot that it began with, whatever changes later.
pub type Snapshot {
  pub readonly version: Version,
  pub readonly network: Loaded,
  pub readonly conditions: Frozen<Conditions>,
}

pub type Refusal =
  | no_network
  | network_changed
  | no_such_junction
  | no_such_street
  | no_such_direction
  | no_such_version
  | version_forgotten
  | too_many_tables
  | too_large

// `prepared` is the newest router that any call has needed for the latest network.
pub type State {
  latest: Snapshot? = none,
  closure_history: ClosureHistory = ClosureHistory(),
  time_history: TimeHistory = TimeHistory(),
  prepared: Frozen<Prepared>? = none,
  logged_as_plain: Table<Version, ()> = Table(),  // networks, by their versions
}
  claim if @latest is some(snapshot) {
    snapshot.network.version <= snapshot.version
      and @prepared is some(it)
      and it.shares_network(snapshot)
  }
  // No number is given to two different snapshots, or to two different networks.
  claim every method { @follows(old self) }

spec fn State.follows(self, earlier: State) -> Bool {
  if identical(@latest, earlier.latest) { return true }
  now = @latest else return false
  before = earlier.latest else return true
  now.version > before.version
    and (identical(now.network, before.network) or now.network.version == now.version)
}

pub fn State.new() -> State { State {} }

pub fn new() -> SharedState<State> { shared_state.new(State(), State.visit_tables) }

fn State.visit_tables(edit self, edit visitor: Visitor) {
  @closure_history.visit_tables(edit visitor)
  @time_history.visit_tables(edit visitor)
  @logged_as_plain.visit(edit visitor)
}

fn State.version(self) -> Version { @latest?.version else 0 }

spec fn State.has_closed(self, id: StreetId) -> Bool {
  @latest is some(it) and it.conditions.closed.has(id)
}

spec fn State.reported(self, way: WayId) -> Seconds? {
  (try @latest).conditions.traffic.reported(way)
}

pub fn State.network(self) -> Loaded? { @latest?.network }

// Replaces the network. Street numbers now mean something else, so no closure or traffic stays.
pub fn State.load(edit self, router: Router) -> Version {
  proved require identical(router.conditions(), Conditions {})
  claim result == @version() == old @version() + 1
  claim @latest is some(it) and identical(it.network.map, router.map())
  claim every id: StreetId { not @has_closed(id) }
  claim every way: WayId { @reported(way) is none }

  version = @version() + 1
  map = router.map()
  network = Loaded {
    version,
    junction_count: map.junction_count,
    street_count: map.streets.size,
    map: proof_only(map),
  }

  snapshot = Snapshot { version, network, conditions: Frozen.of(Conditions {}) }
  if @latest is some(before) {
    @closure_history.record(before.conditions.closed, snapshot.conditions.closed)
  }

  @time_history.forget_before(version)
  @prepared = Frozen.of(Prepared(snapshot, router))
  @latest = snapshot
  version
}

// Closes or reopens all of these streets in one step.
pub fn State.set_closed(edit self, ids: [StreetId], is_closed: Bool) -> Version {
  claim succeeds == (old @latest is some(it) and every id in ids { id < it.network.street_count })
  claim if fails { identical(self, old self) }
  claim identical(@latest?.network, old @latest?.network)
  claim every way: WayId { @reported(way) == (old self).reported(way) }
  claim if succeeds { result == @version() == old @version() + 1 }
  claim if succeeds {
    every id: StreetId {
      @has_closed(id) == if ids.has(id) { is_closed } else { (old self).has_closed(id) }
    }
  }

  before = @latest else fail Refusal.no_network
  if not ids.all(id => id < before.network.street_count) { fail Refusal.no_such_street }

  var closed = copy before.conditions.closed
  for done, id in ids {
    invariant every other: StreetId {
      closed.has(other)
        == if ids[..done].has(other) { is_closed } else { before.conditions.closed.has(other) }
    }

    if is_closed { closed.add(id) } else { closed.remove(id) }
  }

  version = before.version + 1
  @closure_history.record(before.conditions.closed, closed)
  conditions = Frozen.of(Conditions { closed, traffic: before.conditions.traffic })
  @latest = Snapshot { version, network: before.network, conditions }
  version
}

// Puts a whole report into effect in one step, if the network that it's about is still loaded.
pub fn State.add_report(edit self, network: Loaded, report: Report) -> Version {
  claim succeeds == (old @latest?.network.version == network.version)
  claim if fails { identical(self, old self) }
  claim identical(@latest?.network, old @latest?.network)
  claim every id: StreetId { @has_closed(id) == (old self).has_closed(id) }
  claim if succeeds { result == @version() == old @version() + 1 }
  claim if succeeds {
    every way: WayId {
      @reported(way) == report.outcome(way, (old self).reported(way))
    }
  }

  before = @latest else fail Refusal.no_network
  if before.network.version != network.version { fail Refusal.network_changed }

  (version, closed) = (before.version + 1, before.conditions.closed)
  conditions = Frozen.of(Conditions { closed, traffic: before.conditions.traffic.after(report) })
  prepared = @prepared else panic("the latest network has a router")
  @closure_history.record(closed, closed)
  @time_history.record(
    version,
    before.conditions.traffic,
    conditions.traffic,
    prepared.router.map(),
  )
  @latest = Snapshot { version, network: before.network, conditions }
  version
}

// The streets that were closed at a version, numbered as in that version's network.
pub fn State.closed_at(self, version: Version) -> List<Size> {
  latest = @latest else fail Refusal.no_network
  if not (1 <= version <= latest.version) { fail Refusal.no_such_version }
  closed = @closure_history.rewind(latest.conditions.closed, latest.version - version)
    else fail Refusal.version_forgotten
  closed.list()
}

// Each step's time at a version, whether its street was closed or not.
pub fn State.times_at(self, version: Version, steps: [RouteStep]) -> List<u32> {
  claim if succeeds { result.size == steps.size }

  // At the latest version, these are the times that a route's seconds are the sum of.
  claim if succeeds and @latest is some(now) and version == now.version and @prepared is some(it) {
    every i in 0..steps.size {
      every from: Junction {
        leg = Leg { street: steps[i].street, from, to: steps[i].to }
        if can_drive(it.network.map, leg) {
          result[i] == leg_seconds(it.network.map, now.conditions.value, leg)
        }
      }
    }
  }

  latest = @latest else fail Refusal.no_network
  if not (1 <= version <= latest.version) { fail Refusal.no_such_version }
  if not @time_history.reaches(version, latest.version) { fail Refusal.version_forgotten }

  prepared = @prepared else panic("the latest network has a router")
  (map, traffic) = (prepared.router.map(), latest.conditions.traffic)
  var ways = List<WayId>()
  for step in steps {
    if not map.has_street(step.street) { fail Refusal.no_such_street }
    ways.push(map.way_toward(step.street, step.to) else fail Refusal.no_such_direction)
  }

  if version == latest.version { return ways.map(way => traffic.seconds(map, way)) }
  var times = Map.of(ways, way => (way, traffic.seconds(map, way)))
  @time_history.rewind(edit times, version)
  ways.map(way => times.get(way) else panic("each way has a time"))
}

// The leg that a step stands for in the latest network, whether its street is closed or not.
pub fn State.leg_for(self, step: RouteStep) -> Leg {
  claim if succeeds { result.street == step.street and result.to == step.to }
  claim if succeeds and @prepared is some(it) { can_drive(it.network.map, result) }

  // No step that can be driven is refused.
  claim if fails and @prepared is some(it) {
    every from: Junction {
      not can_drive(it.network.map, Leg { street: step.street, from, to: step.to })
    }
  }

  prepared = @prepared else fail Refusal.no_network
  map = prepared.router.map()
  if not map.has_street(step.street) { fail Refusal.no_such_street }
  if map.way_toward(step.street, step.to) is none { fail Refusal.no_such_direction }
  Street { from, to, .. } = map.streets[step.street]
  Leg { street: step.street, from: if step.to == to { from } else { to }, to: step.to }
}

// The snapshot that a new call about these junctions is to use.
pub fn State.snapshot_for(self, junctions: [Junction]) -> Snapshot {
  claim if succeeds { identical(some(result), @latest) }

  snapshot = @latest else fail Refusal.no_network
  if not junctions.all(it => it < snapshot.network.junction_count) { fail Refusal.no_such_junction }

  snapshot
}

// The newest router for a network, unless that has been replaced.
pub fn State.router_for(self, network: Loaded) -> Frozen<Prepared>? {
  claim if result is some(it) { it.network.version == network.version }

  if @latest?.network.version == network.version { @prepared } else { none }
}

// Keeps a router that was made for a network, if later calls can use it.
pub fn State.offer_router(edit self, offered: Frozen<Prepared>) {
  if @router_for(offered.network) is some(kept) and offered.replaces(kept.value) {
    @prepared = offered
  }
}

// Tells whoever runs the server that a network is slow, just once. Several connections can each
// find that out, even after the network has been replaced.
pub fn State.log_if_plain(edit self, network: Version, router: Router, edit tx: Tx) {
  if router is not :plain(_, _) or @logged_as_plain.has(network) { return }
  @logged_as_plain.put(network, ())
  tx.log_after_commit("network {network} uses the plain search")
}
