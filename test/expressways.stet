// Loads the built server with grids that have expressways, and checks that it stays prompt.
import ./calls { check_trip }
import ./grids { check_grid, expressway, grid }
import ./server { Server, verify, with_fast_server }

// An expressway along each of these rows, and down the same columns.
fn grid_with(lines: [Size], gap: Size) -> Text {
  grid(:no_bans)
    + lines.map(line => expressway(500, :along_row, line, gap)).join("")
    + lines.map(line => expressway(500, :down_column, line, gap)).join("")
}

fn crossing_expressways(running: Server) {
  var client = running.connect()
  _ = check_grid(edit client, 500, grid_with([250], 50) + "end\n", 8646)
  open = check_trip(edit client, 125_000, 125_450, 1800)
  verify(client.ask("4 close 499004\n") == "4 ok 2", "a part of the expressway closes")
  closed = check_trip(edit client, 125_000, 125_450, 2252)
  verify(max(open, closed) < 20ms, "trips along the expressway are prompt")
}

fn three_each_way(running: Server) {
  var client = running.connect()
  load = grid_with([120, 240, 360], 20)
  usual = check_grid(edit client, 500, load + "end\n", 6363)
  strict = check_grid(edit client, 500, load + "no_u_turns\nend\n", 6363)
  verify(usual == strict, "no_u_turns changes no entry")
}

fn main() {
  with_fast_server(running => crossing_expressways(running))
  with_fast_server(running => three_each_way(running))
}
