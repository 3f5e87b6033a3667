// Threads that wait for searches to do.
//
// `cores.compute` begins each job on its caller's thread, and only moves a long one. Most searches
// are over before that, so they'd all share the thread that serves the sockets.
import tasks
import server/mailbox { Mailbox }
import ./agenda { Table, Trip }
import ./jobs { Canceled, compute }
import ./min_plus { TooLong }
import ./protocol
import ./router { Plan, Router }
import ./search

pub type Search = trips(Router, List<Trip>) | rows(Frozen<Table>, Frozen<Plan>, indexes: List<Size>)

pub type Outcome = lines(Frozen<Text>) | too_long | stopped

pub locked port TripSearches = Mailbox<Search, Outcome>
pub locked port RowSearches = Mailbox<Search, Outcome>

// Does searches until their mailbox is closed. A panic ends only the connection that asked.
pub fn serve(searches: port Mailbox<Search, Outcome>) {
  mailbox.serve(searches, wanted => {
    tasks.isolated(() => Outcome.lines(Frozen.of(wanted.answer()))) catch failure {
      match failure {
        TooLong(_) => :too_long
        tasks.StopReport(_) => :stopped
      }
    }
  })
}

pub fn ask(searches: port Mailbox<Search, Outcome>, take wanted: Search) -> Text {
  if not wanted.is_worth_sending() { return compute(() => wanted.answer()) }
  match mailbox.call(searches, wanted, is_read_only: true) catch _ { fail Canceled {} } {
    :lines(lines) => lines.value
    :too_long => fail TooLong {}
    :stopped => panic("a search was stopped")
  }
}

// In a smaller network, a search takes less time than waking a thread.
const min_junctions = 2000

// The plain search takes so long that it has to stop when its connection does.
fn Search.is_worth_sending(self) -> Bool {
  (is_plain, junction_count) = match self {
    :trips(router, _) => (router is :plain(_, _), router.map().junction_count)
    :rows(table, plan, _) =>
      (plan is :plain(_, _), table.snapshot.network.router.map().junction_count)
  }

  not is_plain and junction_count >= min_junctions
}

// This uses no port, so it can't see any closures but those that it's given.
pub fn Search.answer(self) -> Text uses nothing {
  match self {
    :trips(router, trips) => answer_trips(router, trips)
    :rows(table, plan, indexes) => answer_rows(table.value, plan.value, indexes)
  }
}

fn answer_trips(router: Router, trips: [Trip]) -> Text {
  var lines = ""
  for Trip { id, snapshot, from, to } in trips {
    lines.add(protocol.trip_line(id, snapshot.version, from, router.trip(from, to)))
  }

  lines
}

fn answer_rows(table: Table, plan: Plan, indexes: [Size]) -> Text {
  (id, version) = (table.id, table.snapshot.version)
  sources = indexes.map(index => table.sources[index])
  match plan {
    :narrow(targets) =>
      protocol.row_lines(id, version, indexes, targets.times_from(sources), targets.slots)
    :wide(targets) =>
      protocol.row_lines(id, version, indexes, targets.times_from(sources), targets.slots)
    :plain(net, closed) => indexes
      .map(index => {
        times = search.row(net.value, closed.value, table.sources[index], table.targets)
        protocol.row_line(id, version, index, times)
      })
      .join("")
  }
}
