// Handles one connection: it reads the calls, and sends their answers.
import cores
import net
import shared_state
import tasks
import server/listener { Connection }
import ./network { Network }
import ./protocol { Call, CallId, Goodbye }
import ./search
import ./state { Refusal, Roads }
import ./streets { MapError, StreetId, StreetMap }

pub const options: listener.Options = listener.Options {
  idle_timeout: forever,  // An app keeps its one connection. TCP keepalive drops a dead one.
  read_timeout: 60s,
  shutdown_timeout: 4s,
  files_per_connection: 0,
  limits: tasks.Limits { cpu: :per_slice(10s), memory: 1 << 30 },
}

pub fn handle_connection(edit connection: Connection) {
  serve_calls(edit connection) catch Goodbye(reason) {
    connection.send(protocol.goodbye_line(reason))
  }
}

fn serve_calls(edit connection: Connection) {
  loop {
    connection.mark_idle()
    line = connection.read_line(protocol.max_line_size)

    // A bad line closes the connection, since the client may be speaking some other protocol.
    call = protocol.parse_call(line) else fail Goodbye.bad_line
    answer = run(edit connection, call) catch Refusal(reason) {
      protocol.error_line(call.id, reason)
    }

    connection.send(answer)
  }
}

fn run(edit connection: Connection, call: Call) -> Text {
  match call.command {
    :load(junction_count) => load(edit connection, call.id, junction_count)
    :close(ids) => set_closed(call.id, ids, true)
    :reopen(ids) => set_closed(call.id, ids, false)
    :trip(from, to) => {
      snapshot = shared_state.read(Roads, roads => roads.snapshot_for([from, to]))
      route = search.trip(snapshot.network.value, snapshot.closed.value, from, to)
      protocol.trip_line(call.id, snapshot.version, from, route)
    }
  }
}

fn set_closed(id: CallId, ids: [StreetId], is_closed: Bool) -> Text {
  protocol.ok_line(id, shared_state.change(Roads, (roads, _) => roads.set_closed(ids, is_closed)))
}

fn load(edit connection: Connection, id: CallId, junction_count: Size) -> Text {
  var line_number = 0
  map = read_map(edit connection, junction_count, edit line_number) catch MapError(reason) {
    while read_map_line(edit connection) is not :end {}
    return protocol.load_error_line(id, reason, line_number)
  }

  loaded = cores.compute(() => Frozen.of(Network(map))) else fail listener.EndReason.aborted
  protocol.ok_line(id, shared_state.change(Roads, (roads, _) => roads.load(loaded)))
}

fn read_map(edit connection: Connection, junction_count: Size, edit line_number: Int) -> StreetMap {
  var map = StreetMap(junction_count)
  loop {
    line_number += 1
    match read_map_line(edit connection) {
      :street(street) => map.add_street(street)
      :ban(turn) => map.ban(turn)
      :end => return map
    }
  }
}

fn read_map_line(edit connection: Connection) -> protocol.MapLine {
  protocol.parse_map_line(connection.read_line(protocol.max_line_size)) else fail Goodbye.bad_line
}

// The listener calls this whenever a connection ends, unless handle_connection returned normally.
pub fn send_goodbye(socket: net.Conn, reason: listener.EndReason) {
  goodbye: Goodbye = match reason {
    :full => :full
    :draining => :stopping
    :idle => :too_slow
    :too_long => :line_too_long
    :stopped(_) | :closed | :aborted => return
  }

  _ = Net.write(socket, protocol.goodbye_line(goodbye))
}
