// A traffic report that is arriving, a line at a time. Nobody sees it until it's whole.
import shared_state
import ./drafts { Draft, LineFault }
import ./driving { can_drive }
import ./protocol { CallId, ReportLine, Stretch }
import ./state { Loaded, Refusal, Roads }
import ./streets { Leg, StreetMap, way_along }
import ./traffic { Report, Seconds }

const max_lines = 8_000_000

// `network` is the one that was loaded when the report began.
pub type Reporting { id: CallId, network: Loaded?, draft: Draft<Report> }

pub fn Reporting.new(id: CallId) -> Reporting {
  network = shared_state.read(Roads, roads => roads.network())
  Reporting { id, network, draft: Draft { progress: :building(Report()) } }
}

pub fn Reporting.add_line(edit self, line: ReportLine) {
  @with_map((reporting, map) => reporting.add_to(map, line))
}

// Adds the lines that some input begins with, and returns their size. It leaves the report's end,
// and any line that's unfinished or can't be read.
pub fn Reporting.add_lines(edit self, input: [u8]) -> Size {
  var rest = input
  @with_map((reporting, map) => {
    while rest.first_items(protocol.max_line_size).find('\n') is some(end) {
      line = protocol.parse_report_line(rest[..end]) else break
      if line is :end { break }
      reporting.add_to(map, line)
      rest = rest[end + 1..]
    }
  })

  input.size - rest.size
}

// The map is looked up each time, so that a slow report keeps no old matrices in memory. There's
// none if the network has been replaced, and then the report is sure to be refused.
inline fn Reporting.with_map(edit self, add: fn(edit Reporting, read StreetMap?)) {
  prepared = shared_state.read(Roads, roads => roads.router_for(try @network))
  if prepared is some(it) { add(edit self, it.router.map()) } else { add(edit self, none) }
}

fn Reporting.add_to(edit self, map: read StreetMap?, line: ReportLine) {
  loaded = map else return
  is_one_too_many = @draft.line_number >= max_lines
  @draft.add_line(report => {
    apply(edit report, loaded, line)
    if is_one_too_many { fail LineFault.too_large }
  })
}

fn apply(edit report: Report, map: StreetMap, line: ReportLine) {
  match line {
    :time(stretch, seconds) => set_time(edit report, map, stretch, seconds)
    :usual(stretch) => set_time(edit report, map, stretch, none)
    :reset => report.reset()
    :end => panic("a report's end isn't one of its lines")
  }
}

spec fn covers(stretch: Stretch, leg: Leg) -> Bool {
  leg.street == stretch.street and (stretch.toward is none or stretch.toward == leg.to)
}

fn set_time(edit report: Report, map: StreetMap, stretch: Stretch, seconds: u32?) {
  // The line times each direction that it names, and no other direction of any street.
  claim if succeeds {
    every leg: Leg, before: Seconds? {
      if can_drive(map, leg) {
        way = way_along(leg.street, leg.from, leg.to)
        report.outcome(way, before)
          == if covers(stretch, leg) { seconds } else { (old report).outcome(way, before) }
      }
    }
  }

  claim if succeeds { (seconds else 0) <= 86_400 }
  claim every leg: Leg {
    if can_drive(map, leg) and covers(stretch, leg) and (seconds else 0) <= 86_400 { succeeds }
  }

  if not map.has_street(stretch.street) { fail LineFault.no_such_street }
  street = map.streets[stretch.street]
  ends = if stretch.toward is some(junction) {
    [junction, junction]
  } else {
    [street.to, if street.is_one_way { street.to } else { street.from }]
  }

  first = map.way_toward(stretch.street, ends[0]) else fail LineFault.no_such_direction
  second = map.way_toward(stretch.street, ends[1]) else fail LineFault.no_such_direction
  var time: Seconds? = none
  if seconds is some(given) { time = Seconds.of(given) else fail LineFault.too_large }
  report.set(first, time)
  if second != first { report.set(second, time) }
}

// Puts the report into effect, unless it's refused, and returns the answer to the call.
pub fn Reporting.finish(self) -> Text {
  network = @network else return protocol.error_line(@id, :no_network)
  shared_state.change(Roads, (roads, _) => match @draft.progress {
    :building(report) => protocol.ok_line(@id, roads.add_report(network, report))
    :refused(reason) => {
      if roads.network()?.version != network.version { fail Refusal.network_changed }
      protocol.faulty_line(@id, reason, @draft.line_number)
    }
  }) catch Refusal(reason) {
    protocol.error_line(@id, reason)
  }
}
