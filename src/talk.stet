// Handles one connection. A single task reads its calls and sends their answers, and leaves the
// searching to the connection's workers.
import net
import shared_state
import tasks { Notify }
import server/listener { Connection }
import ./agenda { Agenda, Calls }
import ./answers { Trip }
import ./kept_routers { KeptRouters, Shelf }
import ./loading { Load }
import ./plan_room { PlanRoom, Room }
import ./prepared { Prepared }
import ./protocol { Call, CallId, Goodbye }
import ./reporting { Reporting }
import ./state { Refusal, Roads, Snapshot, State }
import ./streets { Junction, Start, StreetId }
import ./workers

// Reading and sending take turns, so that neither a flood of calls nor one of answers stops the
// other.
const max_lines_per_turn = 256

// How much a client may send while it isn't reading its answers.
const max_unread_input = 4 << 20

const silence_timeout = 60s  // in the middle of a line, a load or a report

// For one connection's work in progress. Finished networks and plans don't count. The plans that
// are being made get half of it, so they leave the rest for loads, closures and plain searches.
pub const max_connection_bytes = 8 << 30

pub fn options(connection_bytes: Size) -> listener.Options {
  listener.Options {
    read_timeout: silence_timeout,
    shutdown_timeout: 4s,
    files_per_connection: 0,
    memory_per_connection: 1 << 20,
    limits: tasks.Limits { cpu: :per_slice(10s), memory: connection_bytes },
  }
}

pub fn handle_connection(edit connection: Connection, connection_bytes: Size) {
  changed = Notify.new()
  var session = Session { changed }
  with Calls = Agenda(), KeptRouters = Shelf(), PlanRoom = Room(connection_bytes / 2) {
    tasks.cancel_when(() => session.serve(edit connection), () => workers.run(changed))
  }
}

// A call of many lines, whose end has yet to come.
type Arriving = load(Load) | report(Reporting)

// `changed` is woken when the connection's agenda changes.
type Session { changed: Notify, arriving: Arriving? = none, has_input_ended: Bool = false }

fn Session.serve(edit self, edit connection: Connection) {
  loop {
    if Calls.has_output() {
      output = Calls.take_output()
      @changed.wake_all()
      connection.send_while_reading(output, max_unread_input)
    }

    if Calls.is_finished() {
      if @has_input_ended { return }
      if @arriving is none { connection.mark_idle() }
    }

    // A client that has only closed its sending side still gets its answers.
    if @has_input_ended or not Calls.has_room() {
      _ = connection.wait_for(@changed, forever, () => Calls.has_output())
      continue
    }

    @read_lines(edit connection) catch Goodbye(reason) {
      return connection.send(Calls.take_output() + protocol.goodbye_line(reason))
    }
  }
}

// Waits until there's input or output, and handles the lines that have arrived.
fn Session.read_lines(edit self, edit connection: Connection) {
  // An app keeps its one connection however quiet it is. TCP keepalive drops a dead one.
  connection.idle_timeout = if @arriving is none { forever } else { silence_timeout }
  for _ in 0..max_lines_per_turn {
    line = @next_line(edit connection) else break
    @handle_line(line)
    if edit @arriving is some(call) { connection.skip(call.add_lines(connection.buffered())) }
    if not Calls.has_room() or not connection.buffered().has('\n') { break }
  }

  @changed.wake_all()
}

fn Session.next_line(edit self, edit connection: Connection) -> List<u8>? {
  connection.read_line_or(protocol.max_line_size, @changed, () => Calls.has_output()) catch reason {
    if reason is :too_long { fail Goodbye.line_too_long }
    if reason is not :closed { fail reason }
    @has_input_ended = true
    none
  }
}

// A bad line closes the connection, since the client may be speaking some other protocol.
fn Session.handle_line(edit self, line: [u8]) {
  if @arriving.take() is some(arriving) {
    @arriving = match take arriving {
      :load(load) => continue_load(load, protocol.parse_map_line(line) else fail Goodbye.bad_line)
      :report(report) =>
        continue_report(report, protocol.parse_report_line(line) else fail Goodbye.bad_line)
    }

    return
  }

  call = protocol.parse_call(line) else fail Goodbye.bad_line

  // An error under this id would pass for the open call's answer.
  if Calls.is_open(call.id) and call.command is not :cancel { fail Goodbye.id_in_use }
  @start(call) catch Refusal(reason) { Calls.reply(protocol.error_line(call.id, reason)) }
}

// Returns none once the load has ended.
fn continue_load(take load: Load, line: protocol.MapLine) -> Arriving? {
  if line is :end {
    Calls.reply(load.finish())
    return none
  }

  load.add_line(line)
  :load(load)
}

// Returns none once the report has ended.
fn continue_report(take report: Reporting, line: protocol.ReportLine) -> Arriving? {
  if line is :end {
    Calls.reply(report.finish())
    return none
  }

  report.add_line(line)
  :report(report)
}

fn Arriving.add_lines(edit self, input: [u8]) -> Size {
  match edit self {
    :load(load) => load.add_lines(input)
    :report(report) => report.add_lines(input)
  }
}

// A call takes its snapshot here, so it sees just the changes that were read before it.
fn Session.start(edit self, call: Call) {
  Call { id, command } = call
  match command {
    :load(junction_count) => @arriving = :load(Load(id, junction_count))
    :traffic => @arriving = :report(Reporting(id))
    :close(ids) => set_closed(id, ids, true)
    :reopen(ids) => set_closed(id, ids, false)
    :closures(version) => {
      closed = shared_state.read(Roads, roads => roads.closed_at(version))
      Calls.reply(protocol.closed_line(id, version, closed))
    }
    :times(version, steps) => {
      times = shared_state.read(Roads, roads => roads.times_at(version, steps))
      Calls.reply(protocol.seconds_line(id, version, times))
    }
    :trip(departure, to) => {
      (from, (snapshot, prepared)) = shared_state.read(Roads, roads => {
        start: Start = match departure {
          :junction(junction) => :at(junction)
          :step(step) => :along(roads.leg_for(step))
        }

        (start, roads_for(roads, [start.junction(), to]))
      })

      workers.add_trip(Trip { id, snapshot, from, to }, prepared)
    }
    :cancel => workers.cancel_table(id)
    :table(sources, targets) => {
      (snapshot, prepared) = shared_state.read(Roads, roads => roads_for(roads, sources + targets))
      workers.add_table(id, snapshot, sources, targets, prepared)
    }
  }
}

fn roads_for(roads: State, junctions: [Junction]) -> (Snapshot, Frozen<Prepared>) {
  snapshot = roads.snapshot_for(junctions)
  prepared = roads.router_for(snapshot.network) else panic("the latest network has a router")
  (snapshot, prepared)
}

fn set_closed(id: CallId, ids: [StreetId], is_closed: Bool) {
  version = shared_state.change(Roads, (roads, _) => roads.set_closed(ids, is_closed))
  Calls.reply(protocol.ok_line(id, version))
}

// The listener calls this whenever a connection ends, unless handle_connection returned normally.
pub fn send_goodbye(socket: net.Conn, reason: listener.EndReason) {
  goodbye: Goodbye = match reason {
    :full => :full
    :draining => :stopping
    :idle => :too_slow
    :too_long => :line_too_long
    :stopped(_) | :closed | :aborted => return
  }

  _ = Net.write(socket, protocol.goodbye_line(goodbye))
}
