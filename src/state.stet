// The state that all connections share: the network, and which of its streets are closed.
import bitset { BitSet }
import shared_state { SharedState }
import ./network { Network }
import ./streets { Junction, StreetId }

pub shared port Roads = SharedState<State>

// Every load, closure and reopening makes a new version. The first load is version 1.
pub type Version = Int

// The roads at one version. A call keeps the snapshot that it began with, whatever changes later.
pub type Snapshot {
  pub readonly version: Version,
  pub readonly network: Frozen<Network>,
  pub readonly closed: Frozen<BitSet>,
}

pub type Refusal = no_network | no_such_junction | no_such_street | too_many_tables

pub type State { latest: Snapshot? = none }

pub fn State.new() -> State { State {} }

pub fn new() -> SharedState<State> { shared_state.new(State()) }

fn State.version(self) -> Version { @latest?.version else 0 }

// Replaces the network. Street numbers now mean something else, so nothing stays closed.
pub fn State.load(edit self, network: Frozen<Network>) -> Version {
  version = @version() + 1
  @latest = Snapshot { version, network, closed: Frozen.of(BitSet.new()) }
  version
}

// Closes or reopens all of these streets in one step.
pub fn State.set_closed(edit self, ids: [StreetId], is_closed: Bool) -> Version {
  before = @latest else fail Refusal.no_network
  if not ids.all(id => before.network.map.has_street(id)) { fail Refusal.no_such_street }

  var closed = copy before.closed.value
  for id in ids {
    if is_closed { closed.add(id) } else { closed.remove(id) }
  }

  version = before.version + 1
  @latest = Snapshot { version, network: before.network, closed: Frozen.of(closed) }
  version
}

// The snapshot that a new call about these junctions is to use.
pub fn State.snapshot_for(self, junctions: [Junction]) -> Snapshot {
  snapshot = @latest else fail Refusal.no_network
  if not junctions.all(it => snapshot.network.map.has_junction(it)) {
    fail Refusal.no_such_junction
  }

  snapshot
}
