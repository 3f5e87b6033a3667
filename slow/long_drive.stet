// Asks the built server about long drives in a network that has no room for 32-bit times, and
// checks that later calls are as quick as before. This takes about 10 GB.
import /test/calls { ask_table, check_trip }
import /test/server { Server, verify, verify_fast_search, with_fast_server }

// A grid of a million junctions with diagonals, and a depot that's some way from its first corner.
fn diagonal_grid(depot_seconds: Int) -> Text {
  var load = "1 load 1000001\nno_u_turns\n"
  for j in 0..1_000_000 {
    (has_east, has_south) = (j % 1000 < 999, j < 999_000)
    if has_east { load.add("twoway {j} {j + 1} {5 + j % 7}\n") }
    if has_south { load.add("twoway {j} {j + 1000} {5 + j % 11}\n") }
    if has_east and has_south { load.add("twoway {j} {j + 1001} {10 + j % 3}\n") }
  }

  load + "twoway 0 1000000 {depot_seconds}\nend\n"
}

fn check_calls_after(running: Server, depot_seconds: Int, question: Str, answer: [Str]) {
  var asker = running.connect(), other = running.connect()
  verify(asker.ask(diagonal_grid(depot_seconds)) == "1 ok 1", "the grid loads")
  (trip, table) = (check_trip(edit asker, 0, 999_999, 10_163), ask_table(edit asker, 1001))

  asker.send(question)
  for start in answer {
    verify("{asker.line()}\n".starts_with(start), "the long drive is right")
  }

  verify_fast_search()

  (later_trip, later_table) =
    (check_trip(edit other, 0, 999_999, 10_163), ask_table(edit other, 1001))
  Console.print("trip {trip} and then {later_trip}, table {table.wait} and then {later_table.wait}")
  verify(later_table.checksum() == table.checksum(), "the table has the same entries")
  verify(later_trip < 3 * trip and later_table.wait < 3 * table.wait, "both are about as quick")
}

fn main() {
  table = "3 table 1000000 to 999999\n"
  with_fast_server(it => check_calls_after(it, 10_800, table, ["3 row 1 0 20963\n", "3 done 1\n"]))
  with_fast_server(it => check_calls_after(it, 10_800, "3 trip 1000000 999999\n", [
    "3 route 1 20963 ",
  ]))

  // This entry is too long for 16 bits too, so that table alone takes the plain search.
  with_fast_server(it => check_calls_after(it, 30_000, table, ["3 row 1 0 40163\n", "3 done 1\n"]))
}
