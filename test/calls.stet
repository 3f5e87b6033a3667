// The trips and the table that the scripts time.
import crc
import ./city { number }
import ./server { Client, verify }
import ./timing { median }

// Returns the trip's answer, and passes over the rows of open tables. Its id is 1.
pub fn ask_trip(edit client: Client, from: Str, to: Str) -> Text {
  var line = client.ask("1 trip {from} {to}\n")
  while line.words_n(3)[1] == "row" { line = client.line() }
  verify(line.starts_with("1 route ") or line.starts_with("1 no_route "), "a trip is answered next")
  line
}

pub fn timed_trip(edit client: Client, from: Str, to: Str, edit waits: List<Duration>) -> Text {
  start = Clock.monotonic()
  line = ask_trip(edit client, from, to)
  waits.push(Clock.monotonic() - start)
  line
}

// Asks for a trip several times, and returns its median wait.
pub fn check_trip(edit client: Client, from: Int, to: Int, seconds: Int) -> Duration {
  var waits = List<Duration>()
  for _ in 0..9 {
    line = timed_trip(edit client, "{from}", "{to}", edit waits)
    words = line.words_n(5)
    verify(words[1] == "route" and number(words[3]) == seconds, "the trip takes {seconds} seconds")
  }

  median(waits)
}

// A table to 1,000 junctions that are `step` apart, from the first few of them or all. Its id is 3.
pub fn table_call(step: Size, source_count: Size = 1000) -> Text {
  stops = List.filled_by(1000, i => "{i * step}")
  "3 table {stops[..source_count].join(" ")} to {stops.join(" ")}\n"
}

pub data TableOutcome { rows: List<Text>, version: Int, wait: Duration }

pub fn ask_table(edit client: Client, step: Size, source_count: Size = 1000) -> TableOutcome {
  start = Clock.monotonic()
  client.send(table_call(step, source_count))
  rows = List.filled_by(source_count, _ => client.line())
  last = client.line()
  version = last.strip_prefix("3 done ") else panic("expected that the table is whole")
  TableOutcome { rows, version: number(version), wait: Clock.monotonic() - start }
}

// This covers each row's index and entries, and not its version.
pub fn TableOutcome.checksum(self) -> Int {
  @rows.sum(row => Int(crc.crc32c(0, row.words_n(4)[3])))
}
