// The routers that one connection keeps, for just as long as its open calls can use them.
must only panic explicitly  // A panic in a shared value would end the whole server.

import ./agenda { CallKind, Calls }
import ./prepared { Prepared }
import ./state { Version }

pub shared port KeptRouters = Shelf { get, keep, slow_networks, slots, drop }

// There's no slot for each version, as that could take a great deal of memory.
pub type Slot =
  // Open calls need a router even if their network is replaced.
  | newest(network: Version)
  // Trips and tables can each fall behind the newest router, so the next one's is often the last
  // one's, or best made from it.
  | last(CallKind)
  // This is just for the calls whose times are too long for their network's own routers.
  | plain(network: Version)

pub type Shelf { routers: Map<Slot, Frozen<Prepared>> = Map() }

pub fn Shelf.new() -> Shelf { Shelf {} }

pub fn Shelf.get(self, slot: Slot) -> Frozen<Prepared>? { @routers.get(slot) }

pub fn Shelf.keep(edit self, slot: Slot, offered: Frozen<Prepared>) {
  edit kept = @routers.get_or_insert(slot, offered)
  if slot is not :newest(_) or offered.replaces(kept.value) { kept = offered }
}

// The networks whose own routers are the plain search.
pub fn Shelf.slow_networks(self) -> List<Version> {
  @routers.filter_map((slot, kept) => {
    if slot is :newest(network) and kept.router is :plain(_, _) { network } else { none }
  })
}

// Each slot that's in use, with its router's network.
pub fn Shelf.slots(self) -> List<(Slot, Version)> {
  @routers.map((slot, kept) => (slot, kept.network.version))
}

pub fn Shelf.drop(edit self, slot: Slot) { @routers.swap_remove(slot) }

// This has to follow whatever can end a call.
pub fn drop_unused() {
  for (slot, network) in KeptRouters.slots() {
    is_used = match slot {
      :newest(_) | :plain(_) => CallKind.all.any(kind => Calls.has_open(kind, network))
      :last(kind) => Calls.has_open(kind, network)
    }

    if not is_used { KeptRouters.drop(slot) }
  }
}
