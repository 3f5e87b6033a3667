// Threads that wait to do the work that drivers are waiting for.
//
// `cores.compute` suits tables, but not this. It begins each job on its caller's thread and only
// moves a long one, so most trips would share the thread that serves the sockets. And the system
// lets its helpers wait while other threads are busy.
import bitset { BitSet }
import tasks
import server/mailbox { Mailbox }
import ./agenda { Trip }
import ./jobs { Canceled, compute }
import ./min_plus { TooLong }
import ./protocol
import ./router { Router }

pub data Request { router: Router, job: Job }
pub type Job = answer(List<Trip>) | change_to(closed: Frozen<BitSet>)
pub type Reply = lines(Frozen<Text>) | changed(Router?) | too_long | stopped

pub locked port Searchers = Mailbox<Request, Reply>

// Works until the mailbox is closed. A panic ends only the connection that asked.
pub fn serve() {
  mailbox.serve(Searchers, request => tasks.isolated(() => request.reply()) catch _ { :stopped })
}

pub fn answer_trips(router: Router, trips: [Trip]) -> Frozen<Text> {
  :lines(lines) = ask(Request { router, job: :answer(trips) }) else fail TooLong {}
  lines
}

pub fn router_under(router: Router, closed: Frozen<BitSet>) -> Router {
  :changed(some(changed)) =
    ask(Request { router, job: :change_to(closed) }) else return router.under(closed)
  changed
}

// In a smaller network, a search takes less time than waking a thread.
const min_junctions = 2000

fn ask(take request: Request) -> Reply {
  // The plain search takes so long that it has to stop when its connection does.
  if request.router is :plain(_, _) or request.router.map().junction_count < min_junctions {
    return compute(() => request.reply())
  }

  reply = mailbox.call(Searchers, request, is_read_only: true) catch _ { fail Canceled {} }
  if reply is :stopped { panic("a searcher was stopped") }
  reply
}

// This uses no port, so it can't see any closures but those that it's given.
fn Request.reply(self) -> Reply uses nothing {
  match @job {
    :answer(trips) => Reply.lines(Frozen.of(lines_for(@router, trips))) catch TooLong(_) {
      :too_long
    }
    :change_to(closed) => Reply.changed(@router.under_similar(closed)) catch TooLong(_) {
      :too_long
    }
  }
}

fn lines_for(router: Router, trips: [Trip]) -> Text {
  var lines = ""
  for Trip { id, snapshot, from, to } in trips {
    lines.add(protocol.trip_line(id, snapshot.version, from, router.trip(from, to)))
  }

  lines
}
