// Tables: their rows, their versions, and the memory that their plans take.
import random
import server/scenarios { close, wait }
import ../main { send, send_and_stall, square, with_server, with_small_server, with_square }

with scenarios

test "a table has a row for each source, and then ends" {
  with_square(() => {
    reply = simulate(only: [], () => send("app", "2 table 0 1 2 0 to 1 2 4\n"))
    expect reply.ends_with("2 done 1\n")
    expect reply.lines().sorted() == [
      "2 done 1", "2 row 1 0 60 140 -", "2 row 1 1 0 30 -", "2 row 1 2 200 0 -",
      "2 row 1 3 60 140 -",
    ]
  })
}

test "a table may be empty, and has to name junctions that exist" {
  with_server(() => {
    _ = send("app", square())
    expect send("app", "2 table to 1\n") == "2 done 1\n"
    expect send("app", "2 table 1 to\n") == "2 row 1 0\n2 done 1\n"
    expect send("app", "2 table {each("0 5 to 0", "0 to 0 5")}\n") == "2 error no_such_junction\n"
  })
}

// This table's rows don't fit in a connection's buffer, so it stays open until they're read.
const long_table_rows = 100

fn long_table(id: Int) -> Text {
  "{id} table{" 1".repeat(long_table_rows)} to{" 2".repeat(2000)}\n"
}

// Whether the output has each row of `long_table(id)` once, as it is at version 1, and then its
// end.
fn has_long_table(output: Str, id: Int) -> Bool {
  times = " 30".repeat(2000)
  rows = List.filled_by(long_table_rows, row => "{id} row 1 {row}{times}\n").join("")
  lines = output.lines().filter(line => line.starts_with("{id} "))
  lines.last() == "{id} done 1" and lines[..lines.size - 1].sorted() == rows.lines().sorted()
}

test "a table keeps its closures, while later calls see new ones and finish first" {
  with_square(() => {
    var output = send_and_stall("app", long_table(2))
    wait(1s)
    output += send("app", "3 close 1\n4 trip 1 2\n5 table 1 to 2\n")
    expect has_long_table(output, 2)
    expect output.starts_with("2 row") and output.ends_with("2 done 1\n")
    expect output.lines().filter(line => not line.starts_with("2 ")).sorted()
      == ["3 ok 2", "4 route 2 200 1 0>0 3>3 2>2", "5 done 2", "5 row 2 0 200"]
  })
}

test "a table keeps its times, and carries on while a report arrives" {
  with_square(() => {
    start = send_and_stall("app", long_table(2))
    expect send("feed", "1 traffic\ntime 1 {each(5, 86_400)}\nend\n2 table 1 to 3\n")
      .contains("done")
    expect has_long_table(start + send("app", "3 traffic\ntime 1 7\n"), 2)
    expect send("app", "end\n4 trip 1 2\n") == "3 ok 3\n4 route 3 7 1 1>2\n"
  })
}

test "more tables than can have plans each keep their closures, as trips run ahead of them" {
  with_square(() => {
    calls = List.filled_by(
      8,
      id => long_table(id) + "9 {if id % 2 == 0 { "close" } else { "reopen" }} 1\n",
    )
    var output = send_and_stall("app", calls.join(""))
    wait(1s)
    expect send("driver", "1 trip 1 2\n") == "1 route 9 30 1 1>2\n"
    output += send("app", "")
    for id in 0..8 {
      times = (if id % 2 == 0 { " 30" } else { " 200" }).repeat(2000)
      rows = List.filled_by(long_table_rows, row => "{id} row {id + 1} {row}{times}\n").join("")
      lines = output.lines().filter(line => line.starts_with("{id} "))
      expect lines.last() == "{id} done {id + 1}"
      expect lines[..lines.size - 1].sorted() == rows.lines().sorted()
    }
  })
}

test "a planner who stops reading holds nobody up, and keeps the table through a new load" {
  with_square(() => {
    start = send_and_stall("planner", long_table(1))
    wait(1s)
    expect send("app", "2 load 3\noneway 1 2 7\nend\n") == "2 ok 2\n"
    expect send("app", "3 table 1 to 2\n") == "3 row 2 0 7\n3 done 2\n"
    expect not start.contains("done")
    expect has_long_table(start + send("planner", ""), 1)
  })
}

test "planners who disconnect leave their turns to the others" {
  with_square(() => {
    for _ in 0..4 {
      _ = send_and_stall("planner", long_table(1))
      close("planner")
    }

    expect send("app", "2 table 1 to 2\n") == "2 row 1 0 30\n2 done 1\n"
  })
}

test "a canceled table stops early, and a late cancel does nothing" {
  with_square(() => {
    output = send_and_stall("app", long_table(2)) + send("app", "2 cancel\n")
    expect output.ends_with("2 canceled 1\n") and output.count("row") < long_table_rows
    expect send("app", "2 cancel\n2 table 1 to 2\n") == "2 row 1 0 30\n2 done 1\n"
  })
}

test "a 65th open table is refused" {
  with_square(() => {
    output = send("app", List.filled_by(65, id => "{id} table 0 1 to 2\n").join(""))
    expect output.lines().filter(line => line.contains("error")) == ["64 error too_many_tables"]
    expect output.count("done") == 64
  })
}

// A grid whose streets all take as long, so that a time is just a distance. It needs 32 bits.
const grid_side = 40

fn even_grid() -> Text {
  var load = "1 load {grid_side * grid_side}\n"
  for here in 0..grid_side * grid_side {
    if (here + 1) % grid_side != 0 { load.add("twoway {here} {here + 1} 1000\n") }
    if here / grid_side < grid_side - 1 { load.add("twoway {here} {here + grid_side} 1000\n") }
  }

  load + "end\n"
}

test "however wide its tables are, a connection gets its trip, and each table that fits alone" (
  seed: u64,
) {
  set_time_limit(120s)
  var rng = random.new(seed)
  counts = List.filled_by(1 + rng.below(6), _ => 1 + rng.below(grid_side * grid_side))
  calls = List.filled_by(counts.size, id => {
    "{id} table 0 to {List.filled_by(counts[id], to => "{to}").join(" ")}\n"
  })

  with_small_server(1 << 20, () => {
    expect send("loader", even_grid()) == "1 ok 1\n"
    lines = send("app", calls.join("") + "9 trip 0 1\n").lines().map(line => Text(line))
    expect lines.has("9 route 1 1000 0 0>1")
    for id, count in counts {
      answer = lines.filter(line => line.starts_with("{id} "))
      if answer == ["{id} error too_large"] {
        expect count > 100 and send("app", calls[id]) == "{id} error too_large\n"
      } else {
        times = List.filled_by(count, to => "{1000 * (to % grid_side + to / grid_side)}")
        expect answer == ["{id} row 1 0 {times.join(" ")}", "{id} done 1"]
      }
    }
  })
}

test "a table that can't fit is refused, unless it has no rows, and its connection carries on" {
  everywhere = List.filled_by(grid_side * grid_side, to => "{to}").join(" ")
  with_small_server(1 << 20, () => {
    expect send("app", even_grid()) == "1 ok 1\n"
    expect send("app", "2 table 0 to {everywhere}\n") == "2 error too_large\n"
    expect send("app", "2 table to {everywhere}\n") == "2 done 1\n"
    expect send("app", "2 table 0 to{" 1".repeat(2000)}\n").ends_with(" 1000\n2 done 1\n")
  })
}
