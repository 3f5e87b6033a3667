// Threads that wait for searches to do.
//
// `cores.compute` doesn't suit such short jobs. It begins each on its caller's thread and only
// moves a long one, so most would share the thread that serves the sockets. And the system lets its
// helpers wait while other threads are busy.
import tasks
import server/mailbox { Mailbox }
import ./answers { TablePlan, Trip }
import ./jobs { Canceled, compute }
import ./min_plus { TooLong }
import ./prepared { Prepared }
import ./state { Snapshot }

pub type Job =
  | trips(Frozen<Prepared>, List<Trip>)
  | rows(Frozen<TablePlan>, indexes: List<Size>)
  | change(Frozen<Prepared>, Snapshot)

pub type Reply = lines(Frozen<Text>) | changed(Prepared?) | too_long | stopped

pub locked port TripJobs = Mailbox<Job, Reply>
pub locked port RowJobs = Mailbox<Job, Reply>

// Works until the mailbox is closed. A panic ends only the connection that asked.
pub fn serve(jobs: port Mailbox<Job, Reply>) {
  mailbox.serve(jobs, job => tasks.isolated(() => job.reply()) catch _ { :stopped })
}

pub fn answer_trips(prepared: Frozen<Prepared>, trips: [Trip]) -> Frozen<Text> {
  :lines(lines) = ask(TripJobs, :trips(prepared, trips)) else fail TooLong {}
  lines
}

pub fn answer_rows(plan: Frozen<TablePlan>, indexes: [Size]) -> Frozen<Text> {
  :lines(lines) = ask(RowJobs, :rows(plan, indexes)) else fail TooLong {}
  lines
}

pub fn router_under(
  jobs: port Mailbox<Job, Reply>,
  nearest: Frozen<Prepared>,
  snapshot: Snapshot,
) -> Prepared {
  :changed(some(changed)) =
    ask(jobs, :change(nearest, snapshot)) else return nearest.under(snapshot)
  changed
}

fn ask(jobs: port Mailbox<Job, Reply>, take job: Job) -> Reply {
  if not job.is_worth_sending() { return compute(() => job.reply()) }
  reply = mailbox.call(jobs, job, is_read_only: true) catch _ { fail Canceled {} }
  if reply is :stopped { panic("a searcher was stopped") }
  reply
}

// In a smaller network, a search takes less time than waking a thread.
const min_junctions = 2000

// The plain search takes so long that it has to stop when its connection does.
fn Job.is_worth_sending(self) -> Bool {
  match self {
    :trips(prepared, _) | :change(prepared, _) =>
      prepared.router is not :plain(_, _) and prepared.network.junction_count >= min_junctions
    :rows(rows, _) =>
      rows.plan is not :plain(_, _) and rows.table.snapshot.network.junction_count >= min_junctions
  }
}

// This uses no port, so it can't see any closures or times but those that it's given.
fn Job.reply(self) -> Reply uses nothing {
  {
    match self {
      :trips(prepared, trips) => {
        var lines = ""
        for trip in trips { lines.add(answers.trip_line(prepared.value, trip)) }
        Reply.lines(Frozen.of(lines))
      }
      :rows(plan, indexes) => Reply.lines(Frozen.of(plan.row_lines(indexes)))
      :change(nearest, snapshot) => Reply.changed(nearest.under_similar(snapshot))
    }
  } catch TooLong(_) {
    :too_long
  }
}
