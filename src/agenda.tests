import ./prepared { Prepared }
import ./router { Router }
import ./state { Snapshot }
import ./streets { StreetMap }

fn small_router() -> Router { Router(Frozen.of(StreetMap(1))) }

fn snapshot() -> Snapshot {
  var roads = state.State()
  _ = roads.load(small_router())
  roads.snapshot_for([])
}

fn table_of(id: CallId, rows: Size) -> Frozen<Table> {
  (sources, row_order) = (List.filled(rows, u32(0)), List<Size>.filled_by(rows, row => row))
  Frozen.of(Table { id, snapshot: snapshot(), sources, targets: [0], row_order })
}

fn prepared() -> Frozen<Prepared> { Frozen.of(Prepared(snapshot(), small_router())) }

fn plan_of(table: Frozen<Table>, batch_size: Size) -> Planned {
  Planned {
    plan: Frozen.of(TablePlan(prepared().value, table)),
    batch_size,
    turn_end: Clock.monotonic(),
  }
}

// Begins a batch of one row.
fn Agenda.begin_row(edit self) -> (CallId, Size)? {
  batch = match try @next_table_job() {
    :rows(batch) => batch
    :plan(table) => try @finish_planning(plan_of(table, 1))
  }

  (batch.planned.plan.table.id, batch.first)
}

fn Agenda.finish_row(edit self, id: CallId, line: Str) {
  @finish_batch(id, line, PlanState.all[Int(id % 3)])
}

fn Agenda.all_output(edit self) -> Text {
  var output = ""
  while @has_output() { output.add(@take_output()) }
  output
}

test "tables take turns" {
  var agenda = Agenda()
  expect agenda.add_table(table_of(1, 4)) and agenda.add_table(table_of(2, 2))
  var order = List<(CallId, Size)>()
  while agenda.begin_row() is some(row) { order.push(row) }
  expect order == [(1, 0), (2, 0), (1, 1), (2, 1), (1, 2), (1, 3)]
}

test "a table isn't done while one of its rows is being searched" {
  var agenda = Agenda()
  expect agenda.add_table(table_of(1, 2))
  expect agenda.begin_row() == (1, 0) and agenda.begin_row() == (1, 1)
  agenda.finish_row(1, "second\n")
  expect agenda.all_output() == "second\n" and agenda.is_open(1) and not agenda.is_finished()
  agenda.finish_row(1, "first\n")
  expect agenda.all_output() == "first\n1 done 1\n" and agenda.is_finished()
}

test "unsent rows pause a table, and a trip overtakes them" {
  var agenda = Agenda()
  expect agenda.add_table(table_of(1, 100))
  while agenda.begin_row() is not none { agenda.finish_row(1, "row\n") }
  agenda.add_trip(Trip { id: 2, snapshot: snapshot(), from: :at(0), to: 0 })
  trips = try agenda.next_trips(1, [])
  expect trips.map(trip => trip.id) == [2]
  agenda.finish_trips(trips, "route\n")
  expect agenda.all_output() == "route\n" + "row\n".repeat(16)
  expect agenda.begin_row() == (1, 16)
}

test "unsent routes pause the trips, until they're taken" {
  var agenda = Agenda()
  for id in [u64(1), 2] {
    agenda.add_trip(Trip { id, snapshot: snapshot(), from: :at(0), to: 0 })
  }

  long_route = " 1>1".repeat(100_000)
  agenda.finish_trips(try agenda.next_trips(8, []), long_route)
  expect agenda.next_trips(8, [])?.size is none
  expect agenda.take_output() == long_route
  expect (try agenda.next_trips(8, [])).map(trip => trip.id) == [2]
}

test "a canceled table ends after the rows that it had begun" {
  var agenda = Agenda()
  expect agenda.add_table(table_of(1, 5))
  expect agenda.begin_row() == (1, 0)
  agenda.cancel_table(1)
  expect agenda.begin_row() is none and agenda.is_open(1)
  agenda.finish_row(1, "row\n")
  expect agenda.all_output() == "row\n1 canceled 1\n" and agenda.is_finished()
}

test "a table that's canceled while it's being planned ends after that, with no rows" {
  var agenda = Agenda()
  expect agenda.add_table(table_of(1, 5))
  :plan(table) = (try agenda.next_table_job()) else panic("a table begins with a plan")
  expect agenda.next_table_job() is none
  agenda.cancel_table(1)
  expect agenda.is_open(1) and agenda.finish_planning(plan_of(table, 4)) is none
  expect agenda.all_output() == "1 canceled 1\n" and agenda.is_finished()
}

test "three long tables have plans at once, and one whose turn is over makes way for another" {
  var agenda = Agenda()
  for id in 0..4 { expect agenda.add_table(table_of(u64(id), 70_000)) }
  for id in [u64(0), 1, 2] { expect agenda.begin_row() == (id, 0) }
  for id in [u64(0), 1, 2] { expect agenda.begin_row() == (id, 1) }

  agenda.finish_batch(0, "", :good)
  agenda.finish_batch(1, "", :turn_is_over)
  for row in [(u64(3), 0), (0, 2), (2, 2), (3, 1)] { expect agenda.begin_row() == row }

  agenda.finish_batch(3, "", :turn_is_over)
  expect agenda.begin_row() == (1, 2)
}

test "a short table doesn't wait for long ones, and nor do they give up their plans for it" {
  var agenda = Agenda()
  for id in 0..3 { expect agenda.add_table(table_of(u64(id), 70_000)) }
  for _ in 0..3 { _ = agenda.begin_row() }
  expect agenda.add_table(table_of(3, 1))
  agenda.finish_batch(0, "", :turn_is_over)
  for _ in 0..3 { expect agenda.next_table_job() is some(:rows(_)) }
  expect agenda.begin_row() == (3, 0)
}

test "the last batch has the rows that are left" {
  var agenda = Agenda()
  expect agenda.add_table(table_of(1, 6))
  :plan(table) = (try agenda.next_table_job()) else panic("a table begins with a plan")
  expect agenda.finish_planning(plan_of(table, 4))?.count == 4
  expect agenda.next_table_job() is some(:rows(Batch { first: 4, count: 2, .. }))
}

type Step = add(rows: u8) | begin | finish(pick: u8) | cancel(pick: u8) | send

test "in any order of events, a table ends once, and if it's done it has had each row once" (
  steps: List<Step>,
) {
  var agenda = Agenda(), output = ""
  var sizes = List<Size>(), canceled = Set<Int>(), running = List<(CallId, Size)>()
  for step in steps {
    match step {
      :add(rows) => if agenda.add_table(table_of(u64(sizes.size), rows % 5)) {
        sizes.push(rows % 5)
      }
      :begin => if agenda.begin_row() is some(row) { running.push(row) }
      :finish(pick) => if not running.is_empty() {
        (id, index) = running.remove(pick % running.size)
        agenda.finish_row(id, "{id} row {index}\n")
      }
      :cancel(pick) => {
        if agenda.is_open(pick % 4) { canceled.add(pick % 4) }
        agenda.cancel_table(pick % 4)
      }
      :send => output.add(agenda.take_output())
    }
  }

  loop {
    output.add(agenda.all_output())
    (id, index) = running.pop() else agenda.begin_row() else break
    agenda.finish_row(id, "{id} row {index}\n")
  }

  expect agenda.is_finished()
  for id, size in sizes {
    var lines = output.lines().filter(line => line.starts_with("{id} ")).map(line => copy line)
    expect lines.pop() == if canceled.has(id) { "{id} canceled 1" } else { "{id} done 1" }
    expect lines.sorted() == List.filled_by(lines.size, index => "{id} row {index}")
    expect lines.size == size or (canceled.has(id) and lines.size < size)
  }
}

test "trips are only searched together if they have the same version" {
  var roads = state.State(), agenda = Agenda()
  for id in 0..6 {
    if id is 0 | 2 { _ = roads.load(small_router()) }
    agenda.add_trip(Trip { id: u64(id), snapshot: roads.snapshot_for([]), from: :at(0), to: 0 })
  }

  expect (try agenda.next_trips(1, [])).map(trip => trip.id) == [0, 1]
  expect (try agenda.next_trips(1, [])).map(trip => trip.id) == [2, 3, 4, 5]
}

test "in a slow network, each trip is searched by itself" {
  var agenda = Agenda()
  for id in 0..u64(6) {
    agenda.add_trip(Trip { id, snapshot: snapshot(), from: :at(0), to: 0 })
  }

  expect (try agenda.next_trips(1, [1])).map(trip => trip.id) == [0]
  expect (try agenda.next_trips(1, [7])).map(trip => trip.id) == [1, 2, 3, 4]
}

type Asked = trips(count: u8) | table(rows: u8)

// Does all the work that the agenda gives out, a job at a time, with this for each route and row.
fn Agenda.work_until_paused(edit self, answer: Str) {
  loop {
    if @next_trips(1, []) is some(trips) {
      @finish_trips(trips, answer.repeat(trips.size))
    } else {
      (id, _) = @begin_row() else return
      @finish_row(id, answer)
    }
  }
}

test "whatever a client asks for, little is kept while it isn't reading, and all comes later" (
  calls: List<Asked>,
  answer_size: u16,
) {
  var agenda = Agenda(), answer_count = 0
  (roads, answer) = (snapshot(), "x".repeat(answer_size) + "!")
  for at, call in calls {
    match call {
      :trips(count) => for id in 100 * at..100 * at + count % 30 {
        agenda.add_trip(Trip { id: u64(id), snapshot: roads, from: :at(0), to: 0 })
        answer_count += 1
      }
      :table(rows) => if agenda.add_table(table_of(u64(100 * at), rows % 30)) {
        answer_count += rows % 30
      }
    }
  }

  while not agenda.is_finished() {
    agenda.work_until_paused(answer)
    unsent = agenda.all_output()

    // The last jobs, of four trips and of a row, may go over the limit.
    expect 0 < unsent.size <= 150_000 + 5 * answer.size
    answer_count -= unsent.count("!")
  }

  expect answer_count == 0
}
