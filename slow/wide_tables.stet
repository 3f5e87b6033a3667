// Sends the built server tables whose plans take gigabytes, together on one connection with a trip.
// This takes about 10 GB and several minutes.
import /test/city { number }
import /test/grids { grid }
import /test/server { Server, verify, with_fast_server }

// For the tables from the first three junctions: how each row begins, and its last entry.
const known_rows = [("0 803 1607 ", "21808"), ("10 793 1597 ", "21807"), ("21 782 1586 ", "21803")]

fn ask_together(running: Server, count: Size) {
  var client = running.connect(), rows = Set<Int>(), done = Set<Int>()
  (start, targets) = (Clock.monotonic(), List.filled_by(32_000, i => "{i * 62}").join(" "))
  tables = List.filled_by(count, from => "{2 + from} table {from} to {targets}\n").join("")
  verify(client.ask(tables + "99 trip 0 1999395\n").starts_with("99 route 1 36348 "), "it's first")
  trip_wait = Clock.monotonic() - start

  while done.size < count {
    line = client.line()
    words = line.words_n(5)
    from = number(words[0]) - 2
    if words[1] == "done" {
      verify(rows.has(from) and done.add(from), "a table is done after its row")
      continue
    }

    verify(words[1] == "row" and rows.add(from), "a table has one row")
    verify(words[4].words().count() == 32_000, "the row is whole")
    (first, last) = known_rows.get(from) else continue
    verify(words[4].starts_with(first) and words[4].ends_with(" {last}"), "the row is right")
  }

  Console.print(
    "{count} tables took {Clock.monotonic() - start} and {running.peak_memory() else 0} MB, and the "
      + "trip {trip_wait}"
  )

  verify(trip_wait < 1s, "the trip is prompt")
}

fn main() {
  with_fast_server(running => {
    var loader = running.connect()
    verify(loader.ask(grid(:no_bans, side: 1414) + "no_u_turns\nend\n") == "1 ok 1", "it loads")
    for count in [3, 8] { ask_together(running, count) }
  })
}
