// A network that is arriving, a line at a time. Nobody sees it until it's whole.
import shared_state
import server/listener
import ./drafts { Draft }
import ./protocol { CallId, MapLine }
import ./router { Router }
import ./state { Roads }
import ./streets { StreetMap }

pub type Load { id: CallId, draft: Draft<StreetMap> }

pub fn Load.new(id: CallId, junction_count: Size) -> Load {
  map = StreetMap(junction_count) catch reason {
    return Load { id, draft: Draft { progress: :refused(reason) } }
  }

  Load { id, draft: Draft { progress: :building(map) } }
}

pub inline fn Load.add_line(edit self, line: MapLine) {
  @draft.add_line(map => match line {
    :street(street) => map.add_street(street)
    :ban(turn) => map.ban(turn)
    :no_u_turns => map.ban_u_turns()
    :end => panic("a load's end isn't one of its lines")
  })
}

// Adds the lines that some input begins with, and returns their size. It leaves the load's end, and
// any line that's unfinished or can't be read.
pub fn Load.add_lines(edit self, input: [u8]) -> Size {
  var rest = input
  loop {
    if protocol.read_usual_street(rest) is some((street, size)) {
      @add_line(:street(street))
      rest = rest[size..]
      continue
    }

    end = rest.first_items(protocol.max_line_size).find('\n') else break
    line = protocol.parse_map_line(rest[..end]) else break
    if line is :end { break }
    @add_line(line)
    rest = rest[end + 1..]
  }

  input.size - rest.size
}

// Puts the network into use, unless it was refused, and returns the answer to the call.
pub fn Load.finish(take self) -> Text {
  match take @draft.progress {
    :refused(reason) => protocol.faulty_line(@id, reason, @draft.line_number)
    :building(map) => {
      loaded = Router(Frozen.of(map)) catch _ { fail listener.EndReason.aborted }
      shared_state.change(Roads, (roads, tx) => {
        version = roads.load(loaded)
        roads.log_if_plain(version, loaded, edit tx)
        protocol.ok_line(@id, version)
      })
    }
  }
}
