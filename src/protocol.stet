// The lines that clients send, and those that they get back. README.md describes them.
import ./min_plus { Time }
import ./search { Route }
import ./state { Refusal, Version }
import ./streets { Junction, MapError, Street, StreetId, Turn }
import ./tables { Sheet }

pub const max_line_size = 256 << 10

// The client picks a number for each call, and every line of the answer begins with it.
pub type CallId = u64

pub data Call { id: CallId, command: Command }

pub type Command =
  | load(junction_count: u32)
  | close(List<StreetId>)
  | reopen(List<StreetId>)
  | closures(Version)
  | trip(from: Junction, to: Junction)
  | table(sources: List<Junction>, targets: List<Junction>)
  | cancel

// The lines that follow a `load`.
pub type MapLine = street(Street) | ban(Turn) | end

pub fn parse_call(line: [u8]) -> Call? {
  words = line.words().list()
  [id, name, ..] = words else return none
  Call { id: try id.to_u64(), command: try parse_command(name, words[2..]) }
}

fn parse_command(name: [u8], arguments: [[u8]]) -> Command? {
  match (name, arguments) {
    ("load", [count]) => :load(try parse_number(count))
    ("close", _) => :close(try parse_numbers(arguments))
    ("reopen", _) => :reopen(try parse_numbers(arguments))
    ("closures", [version]) => :closures(try Int.of(try version.to_u64()))
    ("trip", [from, to]) => :trip(try parse_number(from), try parse_number(to))
    ("cancel", []) => :cancel
    ("table", _) => {
      split = try arguments.find_where(word => word == "to")
      :table(try parse_numbers(arguments[..split]), try parse_numbers(arguments[split + 1..]))
    }
    else => none
  }
}

pub fn parse_map_line(line: [u8]) -> MapLine? {
  match line.words().list() {
    ["end"] => :end
    [kind, first, second, third] => {
      (a, b, c) = (try parse_number(first), try parse_number(second), try parse_number(third))
      match kind {
        "oneway" => :street(Street { from: a, to: b, seconds: c, is_one_way: true })
        "twoway" => :street(Street { from: a, to: b, seconds: c, is_one_way: false })
        "ban" => :ban(Turn { from: a, via: b, onto: c })
        else => none
      }
    }
    else => none
  }
}

fn parse_number(word: [u8]) -> u32? { u32.of(try word.to_u64()) }

fn parse_numbers(words: [[u8]]) -> List<u32>? {
  var numbers = List<u32>()
  for word in words { numbers.push(try parse_number(word)) }
  numbers
}

pub fn ok_line(id: CallId, version: Version) -> Text { "{id} ok {version}\n" }

pub fn closed_line(id: CallId, version: Version, closed: [Size]) -> Text {
  var line = "{id} closed {version}"
  for street in closed { line.add(" {street}") }
  line + "\n"
}

pub fn trip_line(id: CallId, version: Version, from: Junction, found: Route?) -> Text {
  route = found else return "{id} no_route {version}\n"
  var line = "{id} route {version} {route.seconds} {from}"
  for leg in route.legs { line.add(" {leg.street}>{leg.to}") }
  line + "\n"
}

pub fn row_line(id: CallId, version: Version, index: Size, times: [Int?]) -> Text {
  var line = "{id} row {version} {index}"
  for time in times {
    if time is some(seconds) { line.add(" {seconds}") } else { line.add(" -") }
  }

  line + "\n"
}

pub fn row_lines<T: Time>(
  id: CallId,
  version: Version,
  indexes: [Size],
  sheet: Sheet<T>,
  slots: [u32],
) -> Text {
  var lines = ""
  for row, index in indexes {
    times = slots.map(slot => sheet.times[row * sheet.slot_count + slot].seconds())
    lines.add(row_line(id, version, index, times.map(it => if it == T.no_way {
      none
    } else {
      some(it)
    })))
  }

  lines
}

pub fn table_end_line(id: CallId, version: Version, is_canceled: Bool) -> Text {
  if is_canceled { "{id} canceled {version}\n" } else { "{id} done {version}\n" }
}

pub fn error_line(id: CallId, reason: Refusal) -> Text { "{id} error {reason.name}\n" }

// The `load` line itself is line 0.
pub fn load_error_line(id: CallId, reason: MapError, line_number: Int) -> Text {
  "{id} error {reason.name} {line_number}\n"
}

// Why the server is closing a connection.
pub type Goodbye = bad_line | id_in_use | line_too_long | too_slow | full | stopping

pub fn goodbye_line(reason: Goodbye) -> Text { "bye {reason.name}\n" }
