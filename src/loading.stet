// A network that is arriving, a line at a time. Nobody sees it until it's whole.
import shared_state
import server/listener
import ./protocol { CallId }
import ./router { Router }
import ./state { Roads }
import ./streets { MapError, StreetMap }

pub type Load { id: CallId, line_number: Int = 0, progress: Progress }

// After a fault the remaining lines are still read, since they aren't calls.
type Progress = building(StreetMap) | refused(MapError)

pub fn Load.new(id: CallId, junction_count: Size) -> Load {
  map = StreetMap(junction_count) catch reason { return Load { id, progress: :refused(reason) } }
  Load { id, progress: :building(map) }
}

pub fn Load.add_line(edit self, change: fn(edit StreetMap) fails MapError) {
  if edit @progress is :building(map) {
    @line_number += 1
    change(edit map) catch reason { @progress = :refused(reason) }
  }
}

// Adds the lines that some input begins with, and returns their size. It leaves the load's end, and
// any line that's unfinished or can't be read.
pub fn Load.add_lines(edit self, input: [u8]) -> Size {
  var rest = input
  loop {
    if protocol.read_usual_street(rest) is some((street, size)) {
      @add_line(map => map.add_street(street))
      rest = rest[size..]
      continue
    }

    end = rest.first_items(protocol.max_line_size).find('\n') else break
    match protocol.parse_map_line(rest[..end]) else break {
      :street(street) => @add_line(map => map.add_street(street))
      :ban(turn) => @add_line(map => map.ban(turn))
      :no_u_turns => @add_line(map => map.ban_u_turns())
      :end => break
    }

    rest = rest[end + 1..]
  }

  input.size - rest.size
}

// Puts the network into use, unless it was refused, and returns the answer to the call.
pub fn Load.finish(take self) -> Text {
  match take @progress {
    :refused(reason) => protocol.faulty_line(@id, reason, @line_number)
    :building(map) => {
      loaded = Router(Frozen.of(map)) catch _ { fail listener.EndReason.aborted }
      shared_state.change(Roads, (roads, tx) => {
        version = roads.load(loaded)
        roads.report_if_plain(version, loaded, edit tx)
        protocol.ok_line(@id, version)
      })
    }
  }
}
