// Full grids with bans or expressways, and a check that a server answers promptly on one.
import ./calls { ask_table, check_trip }
import ./server { Client, verify, verify_fast_search }
import ./timing { timed, verify_prompt }

pub type Bans = no_bans | one_at_each_junction | each_u_turn

// A full grid, without the line that ends its load.
pub fn grid(bans: Bans, side: Size = 500) -> Text {
  var load = "1 load {side * side}\n", count = 0, from_west: Int? = none
  for here in 0..side * side {
    way_in = from_west.take()
    for (next, seconds) in [(here + 1, 10 + here % 7), (here + side, 10 + here % 11)] {
      is_east = next == here + 1
      if next >= side * side or (is_east and next % side == 0) { continue }
      load.add("twoway {here} {next} {seconds}\n")
      if bans is :each_u_turn {
        load.add("ban {count} {here} {count}\nban {count} {next} {count}\n")
      }

      if is_east {
        from_west = count
      } else if bans is :one_at_each_junction and way_in is some(street) {
        load.add("ban {street} {here} {count}\n")
      }

      count += 1
    }
  }

  load
}

pub type Heading = along_row | down_column

// The lines for an expressway whose exits are `gap` junctions apart.
pub fn expressway(side: Size, heading: Heading, line: Size, gap: Size) -> Text {
  (first, step) = if heading is :along_row { (line * side, gap) } else { (line, gap * side) }
  List
    .filled_by((side - 1) / gap, i => {
      "twoway {first + i * step} {first + (i + 1) * step} {4 * gap}\n"
    })
    .join("")
}

// Loads a grid, and checks the trip from corner to corner and the table. Returns its checksum.
pub fn check_grid(edit client: Client, side: Size, load: Str, seconds: Int) -> Int {
  load_time = timed(() => verify(client.ask(load).starts_with("1 ok "), "the grid loads"))
  verify_fast_search()
  var checksums = List<Int>()
  verify_prompt("the trip and the table are prompt", () => {
    trip = check_trip(edit client, 0, side * side - 1, seconds)
    table = ask_table(edit client, side * side / 1000)
    checksums.push(table.checksum())
    Console.print("{side} wide: load {load_time}, trip {trip}, table {table.wait}")
    trip < 20ms and table.wait < 5s
  })

  verify(Set.of(checksums).size == 1, "the table is the same each time")
  checksums[0]
}
