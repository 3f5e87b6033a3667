// Sends the built server many large tables at once, and checks their memory, their time and how
// long trips wait beside them. SIDE sets the city's width in junctions.
import random { Rng }
import settings
import tasks
import ./city { City, number, stops }
import ./server { Client, Server, verify }
import ./timing { timed }

data Table { version: Int, source_count: Size, target_count: Size }

fn Table.call(self, id: Int, side: Size, edit rng: Rng) -> Text {
  sources = stops(side, side, @source_count, edit rng).join(" ")
  "{id} table {sources} to {stops(side, side, @target_count, edit rng).join(" ")}\n"
}

// Sends the calls on a new connection, and reads until all are done. A table's id is its position.
fn ask_for_tables(running: Server, calls: Str, tables: [Table]) {
  var client = running.connect()
  client.send(calls)
  var rows = List.filled(tables.size, Set<Int>()), done_count = 0
  while done_count < tables.size {
    line = client.line()
    words = line.words_n(5)
    if words[1] == "ok" { continue }
    id = number(words[0])
    verify(number(words[2]) == tables[id].version, "a table keeps its version")
    if words[1] == "row" {
      verify(rows[id].add(number(words[3])), "no row comes twice")
    } else {
      verify(words[1] == "done" and rows[id].size == tables[id].source_count, "a table is whole")
      done_count += 1
    }
  }
}

fn closure(count: Size, roads: City, edit rng: Rng) -> Text {
  "1000 close {List.filled_by(count, _ => "{rng.below(roads.street_count())}").join(" ")}\n"
}

// Once the planner's closures are in, closes one more street before each trip.
fn drive(edit driver: Client, side: Size, roads: City, edit waits: List<Duration>) {
  var rng = random.new(4)
  while tasks.sleep(20ms) is :woke {
    if driver.ask("1 closures 61\n").contains("error") { continue }
    _ = driver.ask(closure(1, roads, edit rng))
    trip = "1 trip {stops(side, side, 2, edit rng).join(" ")}\n"
    waits.push(timed(() => _ = driver.ask(trip)))
  }
}

// Every table needs matrices of its own, and each of a driver's trips needs a new closure worked
// in.
fn tables_between_closures(side: Size, roads: City) {
  running = Server.start()
  var rng = random.new(2), driver = running.connect()
  _ = driver.ask(roads.load)
  memory_at_first = running.peak_memory()

  tables = List.filled_by(60, i => Table { version: 1 + i, source_count: 2000, target_count: 2000 })
  var calls = ""
  for id, table in tables {
    calls.add(table.call(id, side, edit rng) + closure(200, roads, edit rng))
  }

  var waits = List<Duration>()
  total = timed(
    () => tasks.cancel_when(
      () => drive(edit driver, side, roads, edit waits) catch _ {
        verify(tasks.is_canceled(), "the driver is answered")
      },
      () => ask_for_tables(running, calls, tables) catch _ { panic("the planner was cut off") },
    )
  )

  memory = running.peak_memory()
  running.stop()
  waits.sort()
  long_wait = waits[waits.size * 9 / 10]
  Console.print(
    "60 tables took {total} and {memory else 0} MB, in a city that loads in "
      + "{memory_at_first else 0} MB. Trips waited {long_wait} (90%) and {waits[waits.size - 1]} (most)."
  )

  verify(waits.size >= 10 and long_wait < total / tables.size, "a trip is quicker than a table")
  if (memory, memory_at_first) is (some(peak), some(loaded)) {
    verify(peak <= 5 * loaded, "the tables take at most five times the city's memory")
  }
}

// Each of these has a large plan, which takes far longer to make than a batch of its rows does.
fn wide_tables(side: Size, roads: City) {
  running = Server.start()
  var rng = random.new(3), loader = running.connect(), times = List<Duration>()
  _ = loader.ask(roads.load)
  for count in [2, 8, 2] {
    tables = List.filled(count, Table { version: 1, source_count: 200, target_count: 16_000 })
    calls = List.filled_by(count, id => tables[id].call(id, side, edit rng)).join("")
    times.push(timed(() => ask_for_tables(running, calls, tables)))
  }

  running.stop()
  Console.print("Two wide tables took {times[0]} and {times[2]}, and eight took {times[1]}.")
  verify(times[1] < max(times[0], times[2]) * 12, "eight take about four times as long as two")
}

// Planners on two connections each keep more endless tables open than there are places for plans.
fn nobody_waits_for_a_table(side: Size, roads: City) {
  running = Server.start()
  var rng = random.new(5), client = running.connect()
  _ = client.ask(roads.load)
  endless = Table { version: 1, source_count: 16_000, target_count: 16_000 }
  calls = List.filled_by(4, id => endless.call(id, side, edit rng)).join("")
  tasks.cancel_when(
    () => {
      client.send(calls)
      var begun = Set<Int>()
      while begun.size < 4 { begun.add(endless_row(client.line())) }

      client.send(
        Table { version: 1, source_count: 100, target_count: 100 }.call(4, side, edit rng)
      )
      client.send(
        Table { version: 1, source_count: 300, target_count: 300 }.call(5, side, edit rng)
      )
      for id in 100..150 {
        client.send("{id} trip {stops(side, side, 2, edit rng).join(" ")}\n")
      }

      var open_count = 52
      while open_count > 0 {
        line = client.line()
        words = line.words_n(3)
        if number(words[0]) < 4 {
          _ = endless_row(line)
        } else if words[1] != "row" {
          open_count -= 1
        }
      }
    },
    () => read_endlessly(running, calls) catch _ {
      verify(tasks.is_canceled(), "the other planner is answered")
    },
  )

  running.stop()
}

// Returns the table's id.
fn endless_row(line: Str) -> Int {
  words = line.words_n(3)
  verify(words[1] == "row", "everything else is answered before an endless table is done")
  number(words[0])
}

fn read_endlessly(running: Server, calls: Str) {
  var client = running.connect()
  client.send(calls)
  while not tasks.is_canceled() { _ = endless_row(client.line()) }
}

fn main() {
  side = settings.int("SIDE", 2) else 500
  var rng = random.new(1)
  roads = City(side, 1, edit rng)
  tables_between_closures(side, roads)
  wide_tables(side, roads)
  nobody_waits_for_a_table(side, roads)
}
