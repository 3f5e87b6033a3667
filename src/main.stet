// travel-times --listen HOST:PORT
//
// A road routing server, which answers single trips while tables of travel times stream out.

import cli
import cores
import net
import semaphore { Semaphore }
import tasks
import server/listener
import server/mailbox
import ./searchers { RowJobs, TripJobs }
import ./state { Roads }
import ./talk
import ./turns { LongTripTurns, RowTurns, TableRouterTurns, TripRouterTurns, TripTurns }
import ./workers

data Options is cli.Cli {
  listen: net.Address,  // where clients connect
}

// The exit code is 2 for a bad option, and 1 for any other failure.
fn main() { run(talk.max_connection_bytes) }

fn run(connection_bytes: Size) {
  Options { listen: address } = cli.read<Options>("travel-times")
  (trip_threads, row_threads) = (workers.trip_thread_count(), workers.row_thread_count())
  with TripJobs = mailbox.new(), RowJobs = mailbox.new() {
    cores.each(1 + trip_threads + row_threads, thread => {
      if thread > trip_threads { return searchers.serve(RowJobs) }
      if thread > 0 { return searchers.serve(TripJobs) }
      serve(address, connection_bytes)
      TripJobs.close()
      RowJobs.close()
    })
  }
}

fn serve(address: net.Address, connection_bytes: Size) {
  // allow(per-core-state): only one thread serves connections.
  with Roads = state.new(),
      TripRouterTurns = Semaphore(1),
      TableRouterTurns = Semaphore(1),
      LongTripTurns = Semaphore(1),
      TripTurns = Semaphore(workers.trips_at_once()),
      RowTurns = Semaphore(workers.rows_at_once()) {
    has_listened = listener.serve(
      address.host,
      address.port,
      talk.options(connection_bytes),
      port => Console.line("listening on {address.line_with_port(port)}"),
      connection => talk.handle_connection(edit connection, connection_bytes),
      talk.send_goodbye,
    )
    if not has_listened { tasks.quit(1) }
  }
}
