// Works out the lines that answer trips and tables, each from a router for the version it names.
import ./prepared { Prepared }
import ./protocol { CallId }
import ./router { Plan }
import ./search
import ./state { Snapshot }
import ./streets { Junction }

pub data Trip { id: CallId, snapshot: Snapshot, from: Junction, to: Junction }

pub fn trip_line(prepared: Prepared, trip: Trip) -> Text {
  require prepared.serves(trip.snapshot)

  Trip { id, snapshot, from, to } = trip
  protocol.trip_line(id, snapshot.version, from, prepared.router.trip(from, to))
}

pub data Table {
  id: CallId,
  snapshot: Snapshot,
  sources: List<Junction>,
  targets: List<Junction>,
  row_order: List<Size>,
}

// Rows only come from one of these. However often a table is planned, and with times of whatever
// width, its plan is for its own version.
pub type TablePlan {
  pub readonly table: Frozen<Table>,
  pub readonly plan: Plan,
  prepared: ProofOnly<Prepared>,
}
  claim @prepared.serves(@table.snapshot) and @plan.is_from(@prepared.router)

pub fn TablePlan.new(prepared: Prepared, table: Frozen<Table>) -> TablePlan {
  require prepared.serves(table.snapshot)
  claim if succeeds { identical(result.table, table) }

  TablePlan { table, plan: prepared.router.plan(table.targets), prepared: proof_only(prepared) }
}

pub fn TablePlan.row_lines(self, indexes: [Size]) -> Text {
  (id, version) = (@table.id, @table.snapshot.version)
  sources = indexes.map(index => @table.sources[index])
  match @plan {
    :narrow(targets) =>
      protocol.row_lines(id, version, indexes, targets.times_from(sources), targets.slots)
    :wide(targets) =>
      protocol.row_lines(id, version, indexes, targets.times_from(sources), targets.slots)
    :plain(net, closed) => indexes
      .map(index => {
        times = search.row(net.value, closed.value, @table.sources[index], @table.targets)
        protocol.row_line(id, version, index, times)
      })
      .join("")
  }
}
