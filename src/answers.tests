import sim
import tasks
import ./router { Router }
import ./towns { Town, one_way }

test "a router for one version never answers for another" {
  var roads = state.State()
  _ = roads.load(Router(Frozen.of(Town { size: 2, streets: [one_way(0, 1, 5)] }.map())))
  _ = roads.set_closed([0], true)
  snapshot = roads.snapshot_for([])
  stale = try roads.router_for(snapshot.network)
  trip = Trip { id: 7, snapshot, from: :at(0), to: 1 }
  table = Frozen.of(Table { id: 8, snapshot, sources: [0], targets: [1], row_order: [0] })

  sim.allow_panics(2)
  expect tasks.isolated(() => trip_line(stale.value, trip)) fails tasks.StopReport { .. }
  expect tasks.isolated(() => TablePlan(stale.value, table).row_lines([0])) fails tasks.StopReport {
    ..,
  }

  fresh = stale.under(snapshot)
  expect trip_line(fresh, trip) == "7 no_route 2\n"
  expect TablePlan(fresh, table).row_lines([0]) == "8 row 2 0 -\n"
}
