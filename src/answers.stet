// Works out the lines that answer trips and tables, each from a router for the version it names.
import ./driving { is_timed_route, is_travel_time }
import ./min_plus { Medium, Narrow, Wide }
import ./prepared { Prepared }
import ./protocol { CallId }
import ./router { Plan }
import ./search { Route }
import ./state { Snapshot, Version }
import ./streets { Junction, Start }
import ./wording { trip_text }

pub data Trip { id: CallId, snapshot: Snapshot, from: Start, to: Junction }

pub fn trip_line(prepared: Prepared, trip: Trip) -> Text {
  require prepared.serves(trip.snapshot)

  // The line gives a legal route and its true time, in the version that it names, or else none.
  claim if succeeds {
    any found: Route? {
      result.bytes == trip_text(trip.id, prepared.snapshot.version, trip.from.junction(), found)
        and may_answer(prepared, trip, found)
    }
  }

  found = prepared.router.trip(trip.from, trip.to)
  protocol.trip_line(trip.id, trip.snapshot.version, trip.from.junction(), found)
}

// Only the plain search is proved to find the quickest route, and to miss none.
pub spec fn may_answer(prepared: Prepared, trip: Trip, found: Route?) -> Bool {
  (map, conditions) = (prepared.network.map, prepared.snapshot.conditions.value)
  (if found is some(route) {
    is_timed_route(map, conditions, trip.from, trip.to, route.legs, route.seconds)
  })
    and if prepared.router is :plain(_, _) {
      is_travel_time(map, conditions, trip.from, trip.to, found?.seconds)
    }
}

pub data Table {
  id: CallId,
  snapshot: Snapshot,
  sources: List<Junction>,
  targets: List<Junction>,
  row_order: List<Size>,
}

// Rows only come from one of these. However often a table is planned, and with times of whatever
// width, its plan is for its own version.
pub type TablePlan {
  pub readonly table: Frozen<Table>,
  pub readonly plan: Plan,
  prepared: ProofOnly<Prepared>,
}
  claim @prepared.serves(@table.snapshot) and @plan.is_from(@prepared.router)

pub fn TablePlan.new(prepared: Prepared, table: Frozen<Table>) -> TablePlan {
  require prepared.serves(table.snapshot)
  claim if succeeds { identical(result.table, table) }

  TablePlan { table, plan: prepared.router.plan(table.targets), prepared: proof_only(prepared) }
}

spec fn TablePlan.is_named(self, id: CallId, version: Version) -> Bool {
  id == @table.id and version == @table.snapshot.version == @prepared.snapshot.version
}

pub fn TablePlan.row_lines(self, indexes: [Size]) -> Text {
  // Every row is written under its table's id and version.
  claim before protocol.row_lines<Narrow>(named, at, rows, _, _) {
    @is_named(named, at) and rows == indexes
  }

  claim before protocol.row_lines<Medium>(named, at, rows, _, _) {
    @is_named(named, at) and rows == indexes
  }

  claim before protocol.row_lines<Wide>(named, at, rows, _, _) {
    @is_named(named, at) and rows == indexes
  }

  claim before protocol.row_line(named, at, _, _) { @is_named(named, at) }

  // The plain search's entries are also the quickest times in that version.
  claim before protocol.row_line(_, _, index, times) {
    times.size == @table.targets.size and index < @table.sources.size and every i in 0..times.size {
      is_travel_time(
        @prepared.network.map,
        @prepared.snapshot.conditions.value,
        :at(@table.sources[index]),
        @table.targets[i],
        times[i],
      )
    }
  }

  (id, version) = (@table.id, @table.snapshot.version)
  sources = indexes.map(index => @table.sources[index])
  match @plan {
    :narrow(targets) =>
      protocol.row_lines(id, version, indexes, targets.times_from(sources), targets.slots)
    :medium(targets) =>
      protocol.row_lines(id, version, indexes, targets.times_from(sources), targets.slots)
    :wide(targets) =>
      protocol.row_lines(id, version, indexes, targets.times_from(sources), targets.slots)
    :plain(net, conditions) => indexes
      .map(index => {
        times = search.row(net.value, conditions.value, @table.sources[index], @table.targets)
        protocol.row_line(id, version, index, times)
      })
      .join("")
  }
}
