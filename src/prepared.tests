import ./state { State }
import ./towns { Town, one_way }
import ./traffic { Report }

test "a version just before a large report is made from an earlier one, and not by undoing that" {
  streets = List.filled_by(20_000, i => one_way(u32(i / 20), u32(i / 20 + 1), 1))
  var roads = State(), report = Report()
  _ = roads.load(Router(Frozen.of(Town { size: 1001, streets }.map())))
  network = try roads.network()
  earlier = (try roads.router_for(network)).value
  for id in 0..u32(3) { _ = roads.set_closed([id], true) }
  wanted = roads.snapshot_for([])

  for id in 0..u32(streets.size) { report.set(2 * id, 2) }
  _ = roads.add_report(network, report)
  later = earlier.under(roads.snapshot_for([]))
  expect earlier.is_nearer(later, wanted) and not later.is_nearer(earlier, wanted)
}
