// Threads that wait for searches to do.
//
// `cores.compute` doesn't suit such short jobs. It begins each on its caller's thread and only
// moves a long one, so most would share the thread that serves the sockets. And the system lets its
// helpers wait while other threads are busy.
import bitset { BitSet }
import tasks
import server/mailbox { Mailbox }
import ./agenda { Table, Trip }
import ./jobs { Canceled, compute }
import ./min_plus { TooLong }
import ./protocol
import ./router { Plan, Router }
import ./search

pub type Job =
  | trips(Router, List<Trip>)
  | rows(Frozen<Table>, Frozen<Plan>, indexes: List<Size>)
  | change(Router, closed: Frozen<BitSet>)

pub type Reply = lines(Frozen<Text>) | changed(Router?) | too_long | stopped

pub locked port TripJobs = Mailbox<Job, Reply>
pub locked port RowJobs = Mailbox<Job, Reply>

// Works until the mailbox is closed. A panic ends only the connection that asked.
pub fn serve(jobs: port Mailbox<Job, Reply>) {
  mailbox.serve(jobs, job => tasks.isolated(() => job.reply()) catch _ { :stopped })
}

pub fn answer_trips(router: Router, trips: [Trip]) -> Frozen<Text> {
  :lines(lines) = ask(TripJobs, :trips(router, trips)) else fail TooLong {}
  lines
}

pub fn answer_rows(table: Frozen<Table>, plan: Frozen<Plan>, indexes: [Size]) -> Frozen<Text> {
  :lines(lines) = ask(RowJobs, :rows(table, plan, indexes)) else fail TooLong {}
  lines
}

pub fn router_under(
  jobs: port Mailbox<Job, Reply>,
  router: Router,
  closed: Frozen<BitSet>,
) -> Router {
  :changed(some(changed)) = ask(jobs, :change(router, closed)) else return router.under(closed)
  changed
}

fn ask(jobs: port Mailbox<Job, Reply>, take job: Job) -> Reply {
  if not job.is_worth_sending() { return compute(() => job.reply()) }
  reply = mailbox.call(jobs, job, is_read_only: true) catch _ { fail Canceled {} }
  if reply is :stopped { panic("a searcher was stopped") }
  reply
}

// In a smaller network, a search takes less time than waking a thread.
const min_junctions = 2000

// The plain search takes so long that it has to stop when its connection does.
fn Job.is_worth_sending(self) -> Bool {
  match self {
    :trips(router, _) | :change(router, _) =>
      router is not :plain(_, _) and router.map().junction_count >= min_junctions
    :rows(table, plan, _) =>
      plan is not :plain(_, _) and table.snapshot.network.junction_count >= min_junctions
  }
}

// This uses no port, so it can't see any closures but those that it's given.
fn Job.reply(self) -> Reply uses nothing {
  {
    match self {
      :trips(router, trips) => Reply.lines(Frozen.of(trip_lines(router, trips)))
      :rows(table, plan, indexes) =>
        Reply.lines(Frozen.of(row_lines(table.value, plan.value, indexes)))
      :change(router, closed) => Reply.changed(router.under_similar(closed))
    }
  } catch TooLong(_) {
    :too_long
  }
}

fn trip_lines(router: Router, trips: [Trip]) -> Text {
  var lines = ""
  for Trip { id, snapshot, from, to } in trips {
    lines.add(protocol.trip_line(id, snapshot.version, from, router.trip(from, to)))
  }

  lines
}

fn row_lines(table: Table, plan: Plan, indexes: [Size]) -> Text {
  (id, version) = (table.id, table.snapshot.version)
  sources = indexes.map(index => table.sources[index])
  match plan {
    :narrow(targets) =>
      protocol.row_lines(id, version, indexes, targets.times_from(sources), targets.slots)
    :wide(targets) =>
      protocol.row_lines(id, version, indexes, targets.times_from(sources), targets.slots)
    :plain(net, closed) => indexes
      .map(index => {
        times = search.row(net.value, closed.value, table.sources[index], table.targets)
        protocol.row_line(id, version, index, times)
      })
      .join("")
  }
}
