// Sends the built server traffic reports for whole cities, and checks that its answers are right
// and prompt and that its memory levels off. It prints their times.
import random { Rng }
import ./calls { ask_table, table_call }
import ./city { City, number }
import ./grids { grid }
import ./server { Client, Server, verify, with_fast_server }
import ./timing { median, timed, verify_prompt }

// This spreads a table's stops over the whole of a grid or a city.
fn table_step(side: Size) -> Size { side * side / 1000 - 1 }

// The last entry of row 0, and the lines that aren't rows of this version.
fn corner_and_rest(lines: [Text], version: Int) -> (Int, List<Text>) {
  var corner = 0, others = List<Text>()
  for line in lines {
    if line.starts_with("3 row {version} 0 ") { corner = number(line.cut_last(' ').1 else "") }
    if not line.starts_with("3 row {version} ") { others.push(line) }
  }

  (corner, others.sorted())
}

fn rush_hour_with_a_table_open(running: Server, load: Str) {
  var report = "2 traffic\n"
  for id, line in load.lines()[1..].filter(line => line.starts_with("twoway")) {
    report.add("time {id}>{line.words_n(4)[2]} {10 + id % 29}\n")
  }

  var client = running.connect()
  verify(client.ask(load) == "1 ok 1", "the grid loads")
  (start, table) = (Clock.monotonic(), table_call(table_step(500)))
  first = corner_and_rest(client.exchange("{table}{report}end\n", 1002), 1)
  verify(first == (8848, ["2 ok 2", "3 done 1"]), "the open table keeps its times")
  verify(client.ask("4 trip 0 249999\n").starts_with("4 route 2 16892 "), "one way is slower")
  verify(client.ask("4 trip 249999 0\n").starts_with("4 route 2 11778 "), "the other isn't")
  second = corner_and_rest(client.exchange(table, 1001), 2)
  verify(second == (13_488, ["3 done 2"]), "a new table has new times")
  verify(client.ask("2 traffic\nreset\nend\n") == "2 ok 3", "the traffic clears")
  verify(client.ask("4 trip 0 249999\n").starts_with("4 route 3 11778 "), "it's quick again")
  verify(Clock.monotonic() - start < 10s, "all of that is prompt")
}

// From sending the first call to the answer to the last.
fn wait_for(edit client: Client, calls: [Str]) -> Duration {
  timed(() => {
    for call in calls {
      verify(not client.ask(call).contains("error"), "no call is refused")
    }
  })
}

// Both ends are on main roads, so there's a route.
fn long_trip(side: Size, edit rng: Rng) -> Text {
  "4 trip {List.filled_by(2, _ => "{rng.below(side / 10) * 10 * side + rng.below(side)}").join(" ")}\n"
}

// Medians of a trip by itself, and of changing a street on its route and then asking for it again.
data Waits { table: Duration, trip: Duration, closure: Duration, report: Duration }

fn measure_waits(edit client: Client, side: Size, edit rng: Rng) -> Waits {
  table = ask_table(edit client, table_step(side)).wait
  var waits = List.filled(3, List<Duration>())
  for _ in 0..40 {
    trip = long_trip(side, edit rng)
    route = client.ask(trip)
    step = rng.choice(route.words().filter(word => word.has('>'))) else continue
    street = step.cut('>').0
    waits[0].push(wait_for(edit client, [trip]))
    waits[1].push(wait_for(edit client, ["5 close {street}\n", trip]))
    _ = wait_for(edit client, ["5 reopen {street}\n", trip])
    waits[2].push(wait_for(edit client, ["5 traffic\ntime {street} 600\nend\n", trip]))
    _ = wait_for(edit client, ["5 traffic\nusual {street}\nend\n", trip])
  }

  medians = waits.map(times => median(times))
  Waits { table, trip: medians[0], closure: medians[1], report: medians[2] }
}

fn Waits.describe(self) -> Text {
  "table {@table}, trip {@trip}, after a closure {@closure}, after a small report {@report}"
}

fn check_routes(edit client: Client, roads: City, side: Size, edit rng: Rng) {
  for _ in 0..20 {
    route = client.ask(long_trip(side, edit rng))
    words = route.words().list()
    (version, steps) = (words[2], words[5..])
    expected = steps.map(step => {
      (street, toward) = step.cut('>')
      roads.rush_seconds(number(street), number(toward else ""), 0)
    })

    times = client.ask("6 times {version} {steps.join(" ")}\n")
    verify(times.words().list()[3..].map(number) == expected, "the steps have the reported times")
    verify(number(words[3]) == expected.sum(), "a route takes as long as its steps")
    _ = roads.drive(Set(), number(words[4]), steps)
  }
}

// What the proved plain search gave for ten rows in the rush hour, without their version.
fn check_rows(edit client: Client, side: Size, known_checksum: Int) {
  checksum = ask_table(edit client, table_step(side), source_count: 10).checksum()
  verify(checksum == known_checksum, "the rows are the plain search's")
}

fn check_city(running: Server, side: Size, last_lines: Str, known_checksum: Int, limit: Duration) {
  var rng = random.new(1)
  roads = City(side, 1, edit rng)
  report = roads.rush_hour(0)
  var client = running.connect()
  verify(client.ask(roads.load.replace("end\n", last_lines)) == "0 ok 1", "the city loads")
  (before, memory_before) = (measure_waits(edit client, side, edit rng), running.peak_memory())

  verify_prompt("reports and the calls after them are prompt", () => {
    client.send(report)
    wait = wait_for(edit client, ["end\n", long_trip(side, edit rng)])
    check_routes(edit client, roads, side, edit rng)
    check_rows(edit client, side, known_checksum)
    after = measure_waits(edit client, side, edit rng)
    Console.print(
      "{side} wide, {last_lines.words().first() else ""}: {before.describe()}, "
        + "{memory_before else 0} MB\n  a full report {wait}, then {after.describe()}, "
        + "{running.peak_memory() else 0} MB"
    )

    are_later_calls_prompt = after.trip < 3 * before.trip and after.table < 3 * before.table
    if wait < limit and are_later_calls_prompt and after.report < 2 * after.closure { return true }

    // The next try has to change every street again.
    _ = wait_for(edit client, ["2 traffic\nreset\nend\n", long_trip(side, edit rng)])
    false
  })
}

// Each hour has full reports, and enough small ones that the day has more versions than are kept.
fn memory_levels_off() {
  var rng = random.new(1), memory = List<Int>()
  roads = City(500, 1, edit rng)
  reports = List.filled_by(3, stage => roads.rush_hour(stage) + "end\n")
  running = Server.start()
  var feed = running.connect(), driver = running.connect()
  _ = feed.ask(roads.load)
  for _ in 0..24 {
    for report in reports {
      _ = wait_for(edit feed, [report])
      _ = wait_for(edit driver, [long_trip(500, edit rng)])
    }

    for _ in 0..10 {
      for _ in 0..500 {
        feed.send("2 traffic\ntime {rng.below(roads.street_count())} 30\nend\n")
      }

      for _ in 0..500 {
        verify(feed.line().starts_with("2 ok "), "a report is taken")
      }
    }

    memory.push(running.peak_memory() else 0)
  }

  running.stop()
  Console.print("A day of reports took {memory[5]} MB after six hours, and {memory[23]} MB in all.")
  verify(4 * memory[23] <= 5 * memory[5], "memory levels off")
}

fn main() {
  for last_lines in ["end\n", "no_u_turns\nend\n"] {
    with_fast_server(running => rush_hour_with_a_table_open(running, grid(:no_bans) + last_lines))
  }

  memory_levels_off()
  with_fast_server(running => check_city(running, 500, "end\n", 22_570_446_392, 1s))
  with_fast_server(running => check_city(running, 500, "no_u_turns\nend\n", 22_789_514_358, 1s))
  with_fast_server(running => check_city(running, 1414, "end\n", 19_958_414_065, 5s))
  with_fast_server(running => check_city(running, 1414, "no_u_turns\nend\n", 27_043_765_548, 5s))
}
