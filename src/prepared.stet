// A router that knows which version it's for. There's no way to make one for other conditions or
// another network than that version's.
import ./router { Router }
import ./state { Loaded, Snapshot }

// A number is only ever given to one snapshot or network (see State), so they're compared by it.
pub type Prepared {
  pub readonly network: Loaded,
  pub readonly snapshot: Snapshot,
  pub readonly router: Router,
}
  claim @network.version == @snapshot.network.version
  claim @router.is_for(@network.map, @snapshot.conditions.value)

pub fn Prepared.new(take snapshot: Snapshot, take router: Router) -> Prepared {
  proved require router.is_for(snapshot.network.map, snapshot.conditions.value)
  claim identical(result.snapshot, old snapshot)
    and identical(result.network, (old snapshot).network)

  Prepared { network: snapshot.network, snapshot, router }
}

pub fn Prepared.serves(self, snapshot: Snapshot) -> Bool { @snapshot.version == snapshot.version }

pub fn Prepared.shares_network(self, snapshot: Snapshot) -> Bool {
  @network.version == snapshot.network.version
}

// Once a network has needed wider times, it keeps them.
pub fn Prepared.replaces(self, other: Prepared) -> Bool {
  (@router.width().bits, @snapshot.version) > (other.router.width().bits, other.snapshot.version)
}

// Whether this is the better one to make the snapshot's router from. It's never the narrower, since
// a table's rows are only in order for its first router and wider ones.
pub fn Prepared.is_nearer(self, other: Prepared, snapshot: Snapshot) -> Bool {
  @shares_network(snapshot)
    and @router.width().bits >= other.router.width().bits
    and @distance_to(snapshot) < other.distance_to(snapshot)
}

// A large report is just one version, and far more work than many closures.
fn Prepared.distance_to(self, snapshot: Snapshot) -> Int {
  (@snapshot.version - snapshot.version).abs()
    + @snapshot.conditions.traffic.differing_page_count(snapshot.conditions.traffic)
}

pub fn Prepared.under(self, snapshot: Snapshot) -> Prepared {
  require @shares_network(snapshot)
  claim if succeeds { identical(result.snapshot, snapshot) }

  Prepared { network: @network, snapshot, router: @router.under(snapshot.conditions) }
}

// The same on the caller's thread, if few streets have changed.
pub fn Prepared.under_similar(self, snapshot: Snapshot) -> Prepared? {
  require @shares_network(snapshot)
  claim if succeeds and result is some(it) { identical(it.snapshot, snapshot) }

  Prepared { network: @network, snapshot, router: try @router.under_similar(snapshot.conditions) }
}

// What to use in place of a router that has failed with TooLong. This can fail with NoWiderTimes.
pub fn Prepared.widened(self, snapshot: Snapshot) -> Prepared {
  require @shares_network(snapshot)
  claim if succeeds { identical(result.snapshot, snapshot) }

  // Other calls come to share this, and all that needed it was one call's question.
  claim if succeeds { result.router is not :plain(_, _) }

  Prepared { network: @network, snapshot, router: @router.widened(snapshot.conditions) }
}

pub fn Prepared.as_plain(self, snapshot: Snapshot) -> Prepared {
  require @shares_network(snapshot)
  claim if succeeds { identical(result.snapshot, snapshot) }

  Prepared { network: @network, snapshot, router: @router.as_plain(snapshot.conditions) }
}
