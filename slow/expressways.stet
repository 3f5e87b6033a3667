// Loads the built server with the largest grid and one expressway. This takes about 6 GB.
import /test/grids { check_grid, expressway, grid }
import /test/server { verify, with_fast_server }

fn main() {
  load = grid(:no_bans, side: 1414) + expressway(1414, :along_row, 707, 50)
  var checksums = Set<Int>()
  for bans in ["", "ban 0 0 0\n", "no_u_turns\n"] {
    with_fast_server(running => {
      var client = running.connect()
      checksums.add(check_grid(edit client, 1414, load + bans + "end\n", 26_887))
    })
  }

  verify(checksums.size == 1, "those bans change no entry")
}
