// The state that all connections share: the network, and which of its streets are closed.
import bitset { BitSet }
import shared_state { SharedState, Visitor }
import ./history { History }
import ./router { Router }
import ./streets { Junction, StreetId }

pub shared port Roads = SharedState<State>

// Every load, closure and reopening makes a new version. The first load is version 1.
pub type Version = Int

// A router for the closures of one version.
pub data Prepared { version: Version, router: Router }

// Once a network has needed wider times, it keeps them.
pub fn Prepared.replaces(self, other: Prepared) -> Bool {
  (@router.time_bits(), @version) > (other.router.time_bits(), other.version)
}

// A network is known by the version that its load made.
pub data Loaded { version: Version, junction_count: Size, street_count: Size }

// The roads at one version. A call keeps the snapshot that it began with, whatever changes later.
pub type Snapshot {
  pub readonly version: Version,
  pub readonly network: Loaded,
  pub readonly closed: Frozen<BitSet>,
}

pub type Refusal =
  | no_network
  | no_such_junction
  | no_such_street
  | no_such_version
  | version_forgotten
  | too_many_tables

// `prepared` is the newest router that any call has needed for the latest network.
pub type State {
  latest: Snapshot? = none,
  history: History = History(),
  prepared: Frozen<Prepared>? = none,
}

pub fn State.new() -> State { State {} }

pub fn new() -> SharedState<State> { shared_state.new(State(), State.visit_tables) }

fn State.visit_tables(edit self, edit visitor: Visitor) { @history.visit_tables(edit visitor) }

fn State.version(self) -> Version { @latest?.version else 0 }

spec fn State.has_closed(self, id: StreetId) -> Bool { @latest is some(it) and it.closed.has(id) }

// Replaces the network. Street numbers now mean something else, so nothing stays closed.
pub fn State.load(edit self, router: Router) -> Version {
  claim result == @version() == old @version() + 1
  claim every id: StreetId { not @has_closed(id) }

  version = @version() + 1
  map = router.map()
  network = Loaded { version, junction_count: map.junction_count, street_count: map.streets.size }
  @prepared = Frozen.of(Prepared { version, router })
  @publish(network, BitSet.new())
}

// Closes or reopens all of these streets in one step.
pub fn State.set_closed(edit self, ids: [StreetId], is_closed: Bool) -> Version {
  claim succeeds == (old @latest is some(it) and every id in ids { id < it.network.street_count })
  claim if fails { identical(self, old self) }
  claim identical(@latest?.network, old @latest?.network)
  claim if succeeds { result == @version() == old @version() + 1 }
  claim if succeeds {
    every id: StreetId {
      @has_closed(id) == if ids.has(id) { is_closed } else { (old self).has_closed(id) }
    }
  }

  before = @latest else fail Refusal.no_network
  if not ids.all(id => id < before.network.street_count) { fail Refusal.no_such_street }

  var closed = copy before.closed.value
  for done, id in ids {
    invariant every other: StreetId {
      closed.has(other) == if ids[..done].has(other) { is_closed } else { before.closed.has(other) }
    }

    if is_closed { closed.add(id) } else { closed.remove(id) }
  }

  @publish(before.network, closed)
}

fn State.publish(edit self, network: Loaded, take closed: BitSet) -> Version {
  if @latest is some(before) { @history.record(before.closed.value, closed) }
  version = @version() + 1
  @latest = Snapshot { version, network, closed: Frozen.of(closed) }
  version
}

// The streets that were closed at a version, numbered as in that version's network.
pub fn State.closed_at(self, version: Version) -> List<Size> {
  latest = @latest else fail Refusal.no_network
  if not (1 <= version <= latest.version) { fail Refusal.no_such_version }
  closed = @history.rewind(latest.closed.value, latest.version - version)
    else fail Refusal.version_forgotten
  closed.list()
}

// The snapshot that a new call about these junctions is to use.
pub fn State.snapshot_for(self, junctions: [Junction]) -> Snapshot {
  claim if succeeds { identical(some(result), @latest) }

  snapshot = @latest else fail Refusal.no_network
  if not junctions.all(it => it < snapshot.network.junction_count) { fail Refusal.no_such_junction }

  snapshot
}

// The newest router for a network, unless that has been replaced.
pub fn State.router_for(self, network: Loaded) -> Frozen<Prepared>? {
  if @latest?.network == network { @prepared } else { none }
}

// Keeps a router that was made for a network, if later calls can use it.
pub fn State.offer_router(edit self, network: Loaded, offered: Frozen<Prepared>) {
  if @router_for(network) is some(kept) and offered.replaces(kept.value) { @prepared = offered }
}
