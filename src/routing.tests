import ./kept_routers { Shelf }
import ./router { Router }
import ./towns { Town, chain, double_chain }

with Roads = state.new(), KeptRouters = Shelf(), TripJobs = mailbox.new()

fn load(town: Town) {
  router = Router(Frozen.of(town.map()))
  _ = shared_state.change(Roads, (roads, _) => roads.load(router))
}

test "a network that needs the plain search after it's replaced is still logged once" {
  load(double_chain())
  snapshot = shared_state.change(Roads, (roads, _) => {
    for street in 0..u32(300) { _ = roads.set_closed([street], true) }
    roads.snapshot_for([])
  })

  wide = newest_router(snapshot.network)
  load(chain(1, 1))
  for _ in 0..2 {
    _ = make_router(Need { kind: :trip, snapshot }, wide, TripJobs)
  }

  expect Log.line.calls.map(call => "{call.args.s}") == ["network 1 uses the plain search"]
}
