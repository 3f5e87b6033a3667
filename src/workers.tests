import ./agenda { Agenda }
import ./answers { Trip }
import ./router { Router }
import ./towns { Town, one_way }

with Roads = state.new(),
  Calls = Agenda(),
  TripJobs = mailbox.new(),
  RowJobs = mailbox.new(),
  TripTurns = Semaphore(1),
  RowTurns = Semaphore(1),
  TripRouterTurns = Semaphore(1),
  TableRouterTurns = Semaphore(1)

// Closes a street, and returns the version that this makes.
fn close(street: u32) -> Snapshot {
  shared_state.change(Roads, (roads, _) => {
    _ = roads.set_closed([street], true)
    roads.snapshot_for([])
  })
}

fn output_after_a_while() -> Text {
  _ = tasks.sleep(1s)
  var output = ""
  while Calls.has_output() { output.add(Calls.take_output()) }
  output
}

test "a trip is answered while a table waits for its router or its rows" {
  town = Town { size: 2, streets: [one_way(0, 1, 1), one_way(0, 1, 2), one_way(0, 1, 3)] }
  router = Router(Frozen.of(town.map()))
  _ = shared_state.change(Roads, (roads, _) => roads.load(router))
  table = Table { id: 1, snapshot: close(0), sources: [0], targets: [1], row_order: [0] }
  expect Calls.add_table(Frozen.of(table))

  changed = Notify.new()
  is_router_late = each(true, false)
  tasks.cancel_when(
    () => {
      if is_router_late {
        in_turn(TableRouterTurns, () => expect_trip_first(changed))
      } else {
        in_turn(RowTurns, () => expect_trip_first(changed))
      }

      expect output_after_a_while() == "1 row 2 0 2\n1 done 2\n"
    },
    () => if tasks.sleep(1ms) is :woke { run(changed) },
  )
}

fn expect_trip_first(changed: Notify) {
  expect output_after_a_while() == ""
  Calls.add_trip(Trip { id: 2, snapshot: close(1), from: 0, to: 1 })
  changed.wake_all()
  expect output_after_a_while() == "2 route 3 3 0 2>1\n"
}
