// The lines that clients send, and those that they get back. README.md describes them.
part proofs/protocol

import ./digits { spells }
import ./drafts { LineFault }
import ./min_plus { Time }
import ./search { Route }
import ./state { Refusal, Version }
import ./streets { Junction, RouteStep, Street, StreetId, Turn }
import ./tables { Sheet, entry_at }
import ./wording {
  entry_text, kind_of, leg_text, row_text, say_steps, says_call, says_command, says_departure,
  says_map_line, says_report_line, says_street, says_stretch, spell_all, trip_text,
}

pub const max_line_size = 256 << 10

// The client picks a number for each call, and every line of the answer begins with it.
pub type CallId = u64

pub data Call { id: CallId, command: Command }

pub type Command =
  | load(junction_count: u32)
  | close(List<StreetId>)
  | reopen(List<StreetId>)
  | closures(Version)
  | traffic
  | times(Version, steps: List<RouteStep>)
  | trip(from: Departure, to: Junction)
  | table(sources: List<Junction>, targets: List<Junction>)
  | cancel

// A trip's start, as its call writes it.
pub type Departure = junction(Junction) | step(RouteStep)

// The lines that follow a `load`.
pub type MapLine = street(Street) | ban(Turn) | no_u_turns | end

// A street toward one junction, or in each way that it can be driven.
pub data Stretch { street: StreetId, toward: Junction? }

// The lines that follow a `traffic`.
pub type ReportLine = time(Stretch, seconds: u32) | usual(Stretch) | reset | end

pub fn parse_call(line: [u8]) -> Call? {
  claim every meant: Call { (result == meant) == says_call(line.word_list(), meant) }

  words = line.words().list()
  [id, name, ..] = words else return none
  Call { id: try id.to_u64(), command: try parse_command(name, words[2..]) }
}

fn parse_command(name: [u8], arguments: [[u8]]) -> Command? {
  claim if result is some(command) { says_command(name, arguments, command) }
  claim every meant: Command {
    if says_command(name, arguments, meant) { result == meant }
  }

  match (name, arguments) {
    ("load", [count]) => :load(try parse_number(count))
    ("close", _) => :close(try parse_numbers(arguments))
    ("reopen", _) => :reopen(try parse_numbers(arguments))
    ("closures", [version]) => :closures(try Int.of(try version.to_u64()))
    ("traffic", []) => :traffic
    ("times", [version, ..]) =>
      :times(try Int.of(try version.to_u64()), try parse_steps(arguments[1..]))
    ("trip", [from, to]) => :trip(try parse_departure(from), try parse_number(to))
    ("cancel", []) => :cancel
    ("table", _) => {
      split = try arguments.find_where(word => word == "to")
      :table(try parse_numbers(arguments[..split]), try parse_numbers(arguments[split + 1..]))
    }
    else => none
  }
}

pub fn parse_map_line(line: [u8]) -> MapLine? {
  claim every meant: MapLine { (result == meant) == says_map_line(line.word_list(), meant) }

  match line.words().list() {
    ["end"] => :end
    ["no_u_turns"] => :no_u_turns
    [kind, first, second, third] => {
      (a, b, c) = (try parse_number(first), try parse_number(second), try parse_number(third))
      match kind {
        "oneway" => :street(Street { from: a, to: b, seconds: c, is_one_way: true })
        "twoway" => :street(Street { from: a, to: b, seconds: c, is_one_way: false })
        "ban" => :ban(Turn { from: a, via: b, onto: c })
        else => none
      }
    }
    else => none
  }
}

pub fn parse_report_line(line: [u8]) -> ReportLine? {
  claim every meant: ReportLine {
    (result == meant) == says_report_line(line.word_list(), meant)
  }

  match line.words().list() {
    ["time", stretch, seconds] => :time(try parse_stretch(stretch), try parse_number(seconds))
    ["usual", stretch] => :usual(try parse_stretch(stretch))
    ["reset"] => :reset
    ["end"] => :end
    else => none
  }
}

fn parse_stretch(word: [u8]) -> Stretch? {
  claim every meant: Stretch { (result == meant) == says_stretch(word, meant) }

  at = word.find('>') else return Stretch { street: try parse_number(word), toward: none }
  Stretch { street: try parse_number(word[..at]), toward: try parse_number(word[at + 1..]) }
}

fn parse_departure(word: [u8]) -> Departure? {
  claim every meant: Departure { (result == meant) == says_departure(word, meant) }

  if parse_number(word) is some(junction) { return :junction(junction) }
  stretch = try parse_stretch(word)
  :step(RouteStep { street: stretch.street, to: try stretch.toward })
}

fn parse_steps(words: [[u8]]) -> List<RouteStep>? {
  claim if result is some(steps) { say_steps(words, steps) }
  claim every meant: List<RouteStep> {
    if say_steps(words, meant) { result == meant }
  }

  var steps = List<RouteStep>()
  for word in words {
    stretch = try parse_stretch(word)
    steps.push(RouteStep { street: stretch.street, to: try stretch.toward })
  }

  steps
}

// The street that some input begins with, and the size of its line, if that's written in the usual
// way: with single spaces, and numbers of up to seven digits.
pub inline fn read_usual_street(input: [u8]) -> (Street, Size)? {
  claim if result is some((street, size)) {
    0 < size <= input.size
      and input[size - 1] == '\n'
      and (every i in 0..size - 1 { input[i] != '\n' })
      and says_street(input[..size - 1].word_list(), street)
  }

  if input.size < 32 { return none }
  kind = input.load_le64(0) & 0x00ff_ffff_ffff_ffff
  is_one_way = kind == one_way_word
  if not (is_one_way | (kind == two_way_word)) { return none }

  (from, second) = try read_field(input, 6)
  (to, third) = try read_field(input, second)
  (seconds, end) = try read_field(input, third)
  line_end = if input[end] == '\r' { end + 1 } else { end }
  if input[line_end] != '\n' { return none }

  street = Street { from, to, seconds, is_one_way }
  spec line = input[..line_end]
  proof usual_line_says_street(line, street, second, third, end)
  (street, line_end + 1)
}

// The number after a space, and where it ends.
inline fn read_field(input: [u8], at: Size) -> (u32, Size)? {
  claim if result is some((number, end)) { has_number(input, at, end, number) }

  if input[at] != ' ' { return none }
  (number, length) = try digits.read_short(input, at + 1)
  (number, at + 1 + length)
}

const one_way_word: u64 = "oneway ".bytes.load_le64_padded()
const two_way_word: u64 = "twoway ".bytes.load_le64_padded()

fn parse_number(word: [u8]) -> u32? {
  claim every number: u32 { (result == number) == spells(word, number) }

  u32.of(try word.to_u64())
}

fn parse_numbers(words: [[u8]]) -> List<u32>? {
  claim if result is some(numbers) { spell_all(words, numbers) }
  claim every meant: List<u32> {
    if spell_all(words, meant) { result == meant }
  }

  var numbers = List<u32>()
  for word in words { numbers.push(try parse_number(word)) }
  numbers
}

pub fn ok_line(id: CallId, version: Version) -> Text { "{id} ok {version}\n" }

pub fn closed_line(id: CallId, version: Version, closed: [Size]) -> Text {
  var line = "{id} closed {version}"
  for street in closed { line.add(" {street}") }
  line + "\n"
}

pub fn seconds_line(id: CallId, version: Version, times: [u32]) -> Text {
  var line = "{id} seconds {version}"
  for seconds in times { line.add(" {seconds}") }
  line + "\n"
}

pub fn trip_line(id: CallId, version: Version, from: Junction, found: Route?) -> Text {
  claim result.bytes == trip_text(id, version, from, found)

  route = found else return "{id} no_route {version}\n"
  var line = "{id} route {version} {route.seconds} {from}".into_bytes(), at = line.size
  line.grow_by(route.legs.size * 2 * digits.max_size + 1, 0)
  spec start = copy line[..at]
  for done, leg in route.legs {
    invariant at <= line.size
      and line[..at] == start + route.legs[..done].flat_map(it => leg_text(it))

    at = digits.write(edit line, at, ' ', leg.street)
    at = digits.write(edit line, at, '>', leg.to)
  }

  line[at] = '\n'
  into_text(line, at + 1)
}

fn into_text(take bytes: List<u8>, size: Size) -> Text {
  proved require size <= bytes.size
  claim result.bytes == (old bytes)[..size]

  bytes.truncate(size)
  bytes.into_text() else panic("an answer is ASCII")
}

pub fn row_line(id: CallId, version: Version, index: Size, times: [Int?]) -> Text {
  claim result.bytes == row_text(id, version, index, times)

  var line = "{id} row {version} {index}"
  spec start = copy line
  for done, time in times {
    invariant line.bytes == start.bytes + times[..done].flat_map(it => entry_text(it))

    if time is some(seconds) { line.add(" {seconds}") } else { line.add(" -") }
  }

  line + "\n"
}

pub fn row_lines<T: Time>(
  id: CallId,
  version: Version,
  indexes: [Size],
  sheet: Sheet<T>,
  slots: [u32],
) -> Text {
  claim result.bytes == rows_text(id, version, indexes, sheet, slots, indexes.size)

  start = "{id} row {version}"
  var lines = List<u8>(), at: Size = 0
  lines.reserve(indexes.size * (start.size + 6 * slots.size))
  for row, index in indexes {
    invariant at <= lines.size and lines[..at] == rows_text(id, version, indexes, sheet, slots, row)

    spec before = lines[..at]
    lines.grow_to(at + start.size + (1 + slots.size) * digits.max_size + 1, 0)
    lines[at..][..start.size].copy_from(start.bytes)
    at = digits.write_spaced(edit lines, at + start.size, u32(index))
    at = write_times(edit lines, at, sheet.times.chunk(row, sheet.slot_count), slots)
    prove lines[..at] == before + row_text(id, version, index, sheet.row(row, slots))
  }

  into_text(lines, at)
}

// The lines for the sheet's first `count` rows.
pub spec fn rows_text<T: Time>(
  id: CallId,
  version: Version,
  indexes: [Size],
  sheet: Sheet<T>,
  slots: [u32],
  count: Int,
) -> [u8] {
  if not (0 < count <= indexes.size) { return [] }
  rows_text(id, version, indexes, sheet, slots, count - 1)
    + row_text(id, version, indexes[count - 1], sheet.row(count - 1, slots))
}

// Finishes a row, and returns where it ends.
fn write_times<T: Time>(edit out: [u8], start: Size, times: [T], slots: [u32]) -> Size {
  proved require start <= out.size
  claim out.size == old out.size and result <= out.size
  claim out[..result]
    == (old out)[..start]
      + slots.map(slot => entry_at(times, slot)).flat_map(it => entry_text(it))
      + ['\n']

  var at = start
  for slot in slots {
    seconds = times[slot].seconds()
    if seconds < T.no_way {
      at = digits.write_spaced(edit out, at, u32(seconds))
    } else {
      out[at..][..2].copy_from(" -")
      at += 2
    }
  }

  out[at] = '\n'
  at + 1
}

pub fn table_end_line(id: CallId, version: Version, is_canceled: Bool) -> Text {
  if is_canceled { "{id} canceled {version}\n" } else { "{id} done {version}\n" }
}

pub fn error_line(id: CallId, reason: Refusal) -> Text { "{id} error {reason.name}\n" }

// The `load` or `traffic` line itself is line 0.
pub fn faulty_line(id: CallId, reason: LineFault, line_number: Int) -> Text {
  "{id} error {reason.name} {line_number}\n"
}

// Why the server is closing a connection.
pub type Goodbye = bad_line | id_in_use | line_too_long | too_slow | full | stopping

pub fn goodbye_line(reason: Goodbye) -> Text { "bye {reason.name}\n" }
