// Answers trips and tables on one network under one set of conditions, by the fastest means that's
// exact for it.
//
// That's usually a hierarchy with 15-bit times. If a time turns out too long for those, it has
// 16-bit or 32-bit ones. The plain search is for times too long for any, and for a map that has no
// short cuts or would take too much memory.
import ./conditions { Conditions }
import ./dissection { Tangled }
import ./driving { is_timed_route, is_travel_time }
import ./hierarchy { Hierarchy }
import ./jobs { compute }
import ./layouts { Layout }
import ./min_plus { Medium, Narrow, TooLong, Wide }
import ./network { Network }
import ./search { Route }
import ./streets { Junction, Start, StreetMap, Turn }
import ./tables { Targets }
import ./trips

pub type Router =
  | narrow(Hierarchy<Narrow>)
  | medium(Hierarchy<Medium>)
  | wide(Hierarchy<Wide>)
  | plain(Frozen<Network>, conditions: Frozen<Conditions>)

// The size of each of a router's times. The plain search's are Ints, which no drive can outgrow.
pub table Width | bits: Int | bytes: Size {
  narrow        | 15        | 2
  medium        | 16        | 2
  wide          | 32        | 4
  unlimited     | 64        | 8
}

// A router can't be widened: it has the widest times, or there's no room for wider ones, or even
// those are too narrow. Only the plain search is left.
pub data NoWiderTimes {}

// What a router keeps of its map, whatever its width and its conditions.
type Basis = regions(read Layout) | index(read Frozen<Network>)

fn Router.basis(self) -> Basis {
  match self {
    :narrow(roads) => :regions(roads.layout)
    :medium(roads) => :regions(roads.layout)
    :wide(roads) => :regions(roads.layout)
    :plain(net, _) => :index(net)
  }
}

pub spec fn Router.is_for(self, map: StreetMap, conditions: Conditions) -> Bool {
  identical(@map(), map) and identical(@conditions(), conditions)
}

// With the map itself, a network then takes about 6 GB.
const max_bytes = 5_800_000_000

fn has_room(layout: Layout, width: Width) -> Bool {
  layout.whole.byte_count(width.bytes) <= max_bytes
}

pub fn Router.new(take map: Frozen<StreetMap>) -> Router {
  claim if succeeds { result.is_for((old map).value, Conditions {}) }

  conditions = Frozen.of(Conditions {})
  layout = Layout(map) catch Tangled(_) { return plain_search(map, conditions) }
  if not has_room(layout, :narrow) { return plain_search(map, conditions) }
  Router.narrow(Hierarchy<Narrow>.new(layout, conditions)) catch TooLong(_) {
    wider_than_narrow(layout, conditions) catch NoWiderTimes(_) { plain_search(map, conditions) }
  }
}

// A rush hour often takes a large city just past 15 bits. A network with no traffic skips 16 if it
// has room for 32, since a try that failed would slow its load.
fn wider_than_narrow(layout: Layout, conditions: Frozen<Conditions>) -> Router {
  claim if succeeds {
    result.is_for(layout.map.value, conditions.value) and result.width() is :medium | :wide
  }

  if not conditions.traffic.has_times() and has_room(layout, :wide) {
    return wide_router(layout, conditions)
  }

  Router.medium(Hierarchy<Medium>.new(layout, conditions)) catch TooLong(_) {
    wide_router(layout, conditions)
  }
}

fn wide_router(layout: Layout, conditions: Frozen<Conditions>) -> Router {
  claim if succeeds {
    result.is_for(layout.map.value, conditions.value) and result is :wide(_)
  }

  if not has_room(layout, :wide) { fail NoWiderTimes {} }
  Router.wide(Hierarchy<Wide>.new(layout, conditions)) catch TooLong(_) { fail NoWiderTimes {} }
}

fn plain_search(map: Frozen<StreetMap>, conditions: Frozen<Conditions>) -> Router {
  claim if succeeds {
    result.is_for(map.value, conditions.value) and result is :plain(_, _)
  }

  :plain(compute(() => Frozen.of(Network(map.value))), conditions)
}

// What to use in place of a router that has failed with TooLong. This can fail with NoWiderTimes.
pub fn Router.widened(self, conditions: Frozen<Conditions>) -> Router {
  claim if succeeds { result.is_for(@map(), conditions.value) }
  claim if succeeds {
    result.width().bits > @width().bits and result is not :plain(_, _)
  }

  match self {
    :narrow(roads) => wider_than_narrow(roads.layout, conditions)
    :medium(roads) => wide_router(roads.layout, conditions)
    :wide(_) | :plain(_, _) => fail NoWiderTimes {}
  }
}

// The plain search, for the same map.
pub fn Router.as_plain(self, conditions: Frozen<Conditions>) -> Router {
  claim if succeeds {
    result.is_for(@map(), conditions.value) and result is :plain(_, _)
  }

  match @basis() {
    :regions(layout) => plain_search(layout.map, conditions)
    :index(net) => :plain(net, conditions)
  }
}

pub fn Router.under(self, conditions: Frozen<Conditions>) -> Router {
  claim if succeeds {
    result.is_for(@map(), conditions.value) and result.width().bits >= @width().bits
  }

  {
    match self {
      :narrow(roads) => Router.narrow(roads.under(conditions))
      :medium(roads) => Router.medium(roads.under(conditions))
      :wide(roads) => Router.wide(roads.under(conditions))
      :plain(net, _) => Router.plain(net, conditions)
    }
  } catch TooLong(_) {
    @widened(conditions) catch NoWiderTimes(_) { @as_plain(conditions) }
  }
}

// The same on the caller's thread, if few streets have changed.
pub fn Router.under_similar(self, conditions: Frozen<Conditions>) -> Router? {
  claim if succeeds and result is some(it) {
    it.is_for(@map(), conditions.value) and it.width() == @width()
  }

  match self {
    :narrow(roads) => :narrow(try roads.under_similar(conditions))
    :medium(roads) => :medium(try roads.under_similar(conditions))
    :wide(roads) => :wide(try roads.under_similar(conditions))
    :plain(net, _) => :plain(net, conditions)
  }
}

pub fn Router.width(self) -> Width {
  match self {
    :narrow(_) => :narrow
    :medium(_) => :medium
    :wide(_) => :wide
    :plain(_, _) => :unlimited
  }
}

pub fn Router.map(self) -> read StreetMap {
  match @basis() {
    :regions(layout) => layout.map.value
    :index(net) => net.map
  }
}

pub fn Router.conditions(self) -> read Conditions {
  match self {
    :narrow(roads) => roads.conditions.value
    :medium(roads) => roads.conditions.value
    :wide(roads) => roads.conditions.value
    :plain(_, conditions) => conditions.value
  }
}

pub fn Router.trip(self, from: Start, to: Junction) -> Route? {
  claim if succeeds and result is some(route) {
    is_timed_route(@map(), @conditions(), from, to, route.legs, route.seconds)
  }

  claim if succeeds and self is :plain(_, _) {
    is_travel_time(@map(), @conditions(), from, to, result?.seconds)
  }

  // What would harm a driver, said without the help of driving.stet.
  claim if succeeds and result is some(route) {
    every i, leg in route.legs {
      street = @map().streets[leg.street]
      not @conditions().closed.has(leg.street)
        and not (street.is_one_way and leg.to != street.to)
        and not (i > 0 and @map().bans
          .has(Turn { from: route.legs[i - 1].street, via: leg.from, onto: leg.street }))
    }
  }

  // A moving driver's route begins with the leg that they're on.
  claim if succeeds and result is some(route) and from is :along(leg) { route.legs.first() == leg }

  // A van is only sent back the way it came where it could leave by no other street.
  claim if succeeds and result is some(route) and @map().bans_u_turns {
    every i in 1..route.legs.size {
      leg = route.legs[i]
      leg.street != route.legs[i - 1].street
        or every id, other in @map().streets { id == leg.street or not other.leaves(leg.from) }
    }
  }

  match self {
    :narrow(roads) => trips.trip(roads, from, to)
    :medium(roads) => trips.trip(roads, from, to)
    :wide(roads) => trips.trip(roads, from, to)
    :plain(net, conditions) => search.trip(net.value, conditions.value, from, to)
  }
}

// The positions of a table's sources, in the order in which their rows have to be found.
pub fn Router.row_order(self, sources: [Junction]) -> List<Size> {
  claim is_permutation(result, range_list(0, sources.size))

  var order = List<Size>.filled_by(sources.size, index => index)
  if @basis() is :regions(layout) {
    order.sort_by_int(index => layout.numbering.first_node(sources[index]))
  }

  order
}

// The work that all of a table's rows share.
pub type Plan =
  | narrow(Targets<Narrow>)
  | medium(Targets<Medium>)
  | wide(Targets<Wide>)
  | plain(Frozen<Network>, conditions: Frozen<Conditions>)

pub spec fn Plan.is_from(self, router: Router) -> Bool {
  match self {
    :narrow(targets) => identical(router, Router.narrow(targets.hierarchy))
    :medium(targets) => identical(router, Router.medium(targets.hierarchy))
    :wide(targets) => identical(router, Router.wide(targets.hierarchy))
    :plain(net, conditions) => identical(router, Router.plain(net, conditions))
  }
}

// The most memory that making a plan takes at once.
pub fn Router.plan_bytes(self, targets: [Junction]) -> Size {
  match @basis() {
    :regions(layout) => @width().bytes * tables.peak_time_count(layout, targets)
    :index(_) => 0
  }
}

pub fn Router.plan(self, targets: [Junction]) -> Plan {
  claim if succeeds { result.is_from(self) }

  match self {
    :narrow(roads) => :narrow(Targets(roads, targets))
    :medium(roads) => :medium(Targets(roads, targets))
    :wide(roads) => :wide(Targets(roads, targets))
    :plain(net, conditions) => :plain(net, conditions)
  }
}
