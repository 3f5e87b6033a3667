import semaphore { Semaphore }
import shared_state
import sim
import server/mailbox
import ./agenda { Agenda }
import ./answers { Trip }
import ./conditions { Conditions }
import ./hierarchy { Hierarchy }
import ./kept_routers { Shelf, Slot }
import ./layouts { Layout }
import ./min_plus { Medium, Narrow, Wide }
import ./plan_room { Room }
import ./router { Router, Width }
import ./routing { newest_router }
import ./shapes { Shape }
import ./state { Roads }
import ./towns { Town, chain, one_way }
import ./turns { TripRouterTurns }

with Roads = state.new(),
  Calls = Agenda(),
  KeptRouters = Shelf(),
  PlanRoom = Room(1 << 20),
  TripJobs = mailbox.new(),
  RowJobs = mailbox.new(),
  TripTurns = Semaphore(1),
  LongTripTurns = Semaphore(1),
  RowTurns = Semaphore(1),
  TripRouterTurns = Semaphore(1),
  TableRouterTurns = Semaphore(1)

// Closes a street, and returns the version that this makes.
fn close(street: u32) -> Snapshot {
  shared_state.change(Roads, (roads, _) => {
    _ = roads.set_closed([street], true)
    roads.snapshot_for([])
  })
}

fn ask_trip(id: Int, snapshot: Snapshot, from: Junction = 0, to: Junction = 1) {
  add_trip(Trip { id: u64(id), snapshot, from: :at(from), to }, newest_router(snapshot.network))
}

fn ask_table(id: Int, snapshot: Snapshot, from: Junction = 0, to: Junction = 1) {
  add_table(u64(id), snapshot, [from], [to], newest_router(snapshot.network))
}

fn output_after_a_while() -> Text {
  _ = tasks.sleep(1s)
  var output = ""
  while Calls.has_output() { output.add(Calls.take_output()) }
  output
}

test "a trip is answered while a table waits for its router or its rows" {
  town = Town { size: 2, streets: [one_way(0, 1, 1), one_way(0, 1, 2), one_way(0, 1, 3)] }
  router = Router(Frozen.of(town.map()))
  _ = shared_state.change(Roads, (roads, _) => roads.load(router))
  ask_table(1, close(0))

  changed = Notify.new()
  is_router_late = each(true, false)
  tasks.cancel_when(
    () => {
      if is_router_late {
        in_turn(TableRouterTurns, () => expect_trip_first(changed))
      } else {
        in_turn(RowTurns, () => expect_trip_first(changed))
      }

      expect output_after_a_while() == "1 row 2 0 2\n1 done 2\n"
    },
    () => if tasks.sleep(1ms) is :woke { run(changed) },
  )
}

fn expect_trip_first(changed: Notify) {
  expect output_after_a_while() == ""
  ask_trip(2, close(1))
  changed.wake_all()
  expect output_after_a_while() == "2 route 3 3 0 2>1\n"
}

// With this many junctions, routers are made on the searchers' threads. Street i takes i seconds.
fn load_city(street_count: Size) {
  town = Town { size: 2000, streets: List.filled_by(street_count, i => one_way(0, 1, u32(i))) }
  router = Router(Frozen.of(town.map()))
  _ = shared_state.change(Roads, (roads, _) => roads.load(router))
}

// Runs the workers during a scene, and returns the version of each router that's made for trips.
fn versions_worked_in(changed: Notify, scene: concurrent fn()) -> List<Int> {
  var versions = List<Int>()
  tasks.cancel_when(
    () => mailbox.serve(TripJobs, job => {
      if job is :change(_, snapshot) { versions.push(snapshot.version) }
      _ = tasks.sleep(1ms)
      mailbox.call(RowJobs, job) catch _ { :stopped }
    }),
    () => tasks.cancel_when(scene, () => {
      _ = tasks.all(() => run(changed), () => searchers.serve(RowJobs))
    }),
  )

  versions
}

test "trips that a later table has passed have their closures worked in just once" {
  load_city(3)
  snapshot = close(0)
  for id in 0..100 { ask_trip(id, snapshot) }
  ask_table(100, close(1))

  versions = versions_worked_in(Notify.new(), () => {
    expect output_after_a_while().count(" route 2 1 0 1>1\n") == 100
  })

  expect versions == [2]
}

type Event = trips(count: u8) | closure | table | trip_elsewhere | pause(ms: u8)
type Events = List<Event> where it.size <= 30

test "whatever else is asked for, a connection's trips have no version worked in twice" (
  events: Events,
) {
  load_city(events.size + 1)
  changed = Notify.new()
  versions = versions_worked_in(changed, () => {
    var expected = ""
    for at, event in events {
      // Each version has closed the quickest street that was left.
      snapshot = shared_state.read(Roads, roads => roads.snapshot_for([]))
      (version, street) = (snapshot.version, snapshot.version - 1)
      match event {
        :trips(count) => for id in 100 * at..100 * at + count % 40 {
          ask_trip(id, snapshot)
          expected.add("{id} route {version} {street} 0 {street}>1\n")
        }
        :closure => _ = close(u32(street))
        :table => {
          id = 100 * at
          ask_table(id, snapshot)
          expected.add("{id} row {version} 0 {street}\n{id} done {version}\n")
        }
        :trip_elsewhere => {
          made = Frozen.of(newest_router(snapshot.network).under(snapshot))
          shared_state.change(Roads, (roads, _) => roads.offer_router(made))
        }
        :pause(ms) => _ = tasks.sleep(Duration.from_ms(ms % 8))
      }

      changed.wake_all()
    }

    expect all_output(changed).lines().sorted() == expected.lines().sorted()
  })

  expect Set.of(versions).size == versions.size
  expect KeptRouters.slots() == []
}

fn all_output(changed: Notify) -> Text {
  var output = ""
  while not Calls.is_finished() {
    changed.wake_all()
    output.add(output_after_a_while())
  }

  output
}

fn kept_slots() -> Set<Slot> { Set.of(KeptRouters.slots().map(it => it.0)) }

test "a network's router is kept for just as long as it has open calls" {
  load_city(1)
  snapshot = latest()
  ask_trip(1, snapshot)
  ask_table(2, snapshot)
  KeptRouters.keep(:last(:table), newest_router(snapshot.network))
  expect kept_slots() == Set.of([Slot.newest(1), :last(:trip), :last(:table)])
  finish_trips(try Calls.next_trips(1, []), "route\n")
  expect kept_slots() == Set.of([Slot.newest(1), :last(:table)])
  cancel_table(2)
  expect kept_slots().is_empty()

  add_table(3, snapshot, [], [1], newest_router(snapshot.network))
  expect kept_slots().is_empty()
}

test "a network is slow if its own router is the plain search, and not just one call's" {
  load_city(1)
  snapshot = latest()
  ask_trip(1, snapshot)
  plain = routing.private_plain_search(snapshot)
  expect KeptRouters.slow_networks() == []
  KeptRouters.keep(:newest(1), plain)

  // A narrower router doesn't take its place.
  ask_trip(2, snapshot)
  expect KeptRouters.slow_networks() == [1]
}

test "a job that's dropped ends its connection, and doesn't leave the call unanswered" {
  load_city(1)
  ask_trip(1, close(0))
  TripJobs.close()
  sim.allow_panics(1)
  changed = Notify.new()
  expect tasks.isolated(() => tasks.within(1s, () => run(changed))) fails tasks.StopReport { .. }
}

// Loads a chain of 300 streets whose regions' times only just fit their width, and returns how long
// each street takes.
fn load_chain(width: Width, has_room_for_32: Bool) -> Int {
  seconds = match width {
    :narrow => 200
    :medium => 400
    else => 13_000_000
  }

  var layout = Layout(Frozen.of(chain(300, seconds).map()))

  // Only the estimate of memory reads this count.
  if not has_room_for_32 {
    layout.whole = Frozen.of(Shape { ..layout.whole.value, time_count: 2_000_000_000 })
  }

  conditions = Frozen.of(Conditions {})
  router: Router = match width {
    :narrow => :narrow(Hierarchy<Narrow>.new(layout, conditions))
    :medium => :medium(Hierarchy<Medium>.new(layout, conditions))
    else => :wide(Hierarchy<Wide>.new(layout, conditions))
  }

  _ = shared_state.change(Roads, (roads, _) => roads.load(router))
  seconds
}

fn latest() -> Snapshot { shared_state.read(Roads, roads => roads.snapshot_for([])) }

// It's about the drive from near the chain's start to near its end, or else just about one street.
data Question { is_table: Bool, is_long: Bool, offset: u8, pause_ms: u8 }
type Questions = List<Question> where it.size <= 12

test "whatever trips and tables ask, they're right, and later calls keep the fast search" (
  questions: Questions,
) {
  seconds = load_chain(each(:narrow, :medium, :wide), has_room_for_32: each(true, false))
  (snapshot, changed) = (latest(), Notify.new())
  tasks.cancel_when(
    () => {
      var expected = List<Text>()
      for id, question in questions {
        from = u32(question.offset % 40)
        to = if question.is_long { 300 - from } else { from + 1 }
        total = (to - from) * seconds
        if question.is_table {
          ask_table(id, snapshot, from, to)
          expected += ["{id} row 1 0 {total}", "{id} done 1"]
        } else {
          ask_trip(id, snapshot, from, to)
          steps = List.filled_by(to - from, i => " {from + i}>{from + i + 1}").join("")
          expected.push("{id} route 1 {total} {from}{steps}")
        }

        changed.wake_all()
        if question.pause_ms % 4 == 0 { _ = tasks.sleep(1ms) }
      }

      expect all_output(changed).lines().sorted() == expected.join("\n").lines().sorted()
    },
    () => run(changed),
  )

  expect newest_router(snapshot.network).router is not :plain(_, _)
  expect Log.line never called
  expect KeptRouters.slots() == []
}

test "a trip that needs the plain search holds up none that came with it or after it" {
  seconds = load_chain(:wide, has_room_for_32: true)
  (snapshot, changed) = (latest(), Notify.new())
  for id in 0..100 {
    ask_trip(id, snapshot, to: if id % 2 == 0 { 300 } else { 1 })
  }

  tasks.cancel_when(
    () => {
      early = in_turn(LongTripTurns, () => output_after_a_while())
      expect early.lines().size == early.count(" route 1 {seconds} ") == 50
      expect all_output(changed).count(" route 1 {300 * seconds} ") == 50
    },
    () => if tasks.sleep(1ms) is :woke { run(changed) },
  )

  expect KeptRouters.slots() == []
}

test "a table whose wider plan wouldn't fit goes on with the plain search" {
  seconds = load_chain(:narrow, has_room_for_32: true)
  (snapshot, changed) = (latest(), Notify.new())
  with PlanRoom = Room(newest_router(snapshot.network).router.plan_bytes([300])) {
    ask_table(1, snapshot, to: 300)
    tasks.cancel_when(
      () => expect all_output(changed) == "1 row 1 0 {300 * seconds}\n1 done 1\n",
      () => run(changed),
    )
  }

  expect newest_router(snapshot.network).router is :wide(_)
}
