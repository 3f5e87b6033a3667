// Full grids with bans or expressways, and a check that a server answers promptly on one.
import crc
import ./city { number }
import ./server { Client, verify, verify_fast_search }

pub type Bans = no_bans | one_at_each_junction | each_u_turn

// A full grid, without the line that ends its load.
pub fn grid(bans: Bans, side: Size = 500) -> Text {
  var load = "1 load {side * side}\n", count = 0, from_west: Int? = none
  for here in 0..side * side {
    way_in = from_west.take()
    for (next, seconds) in [(here + 1, 10 + here % 7), (here + side, 10 + here % 11)] {
      is_east = next == here + 1
      if next >= side * side or (is_east and next % side == 0) { continue }
      load.add("twoway {here} {next} {seconds}\n")
      if bans is :each_u_turn {
        load.add("ban {count} {here} {count}\nban {count} {next} {count}\n")
      }

      if is_east {
        from_west = count
      } else if bans is :one_at_each_junction and way_in is some(street) {
        load.add("ban {street} {here} {count}\n")
      }

      count += 1
    }
  }

  load
}

pub type Heading = along_row | down_column

// The lines for an expressway whose exits are `gap` junctions apart.
pub fn expressway(side: Size, heading: Heading, line: Size, gap: Size) -> Text {
  (first, step) = if heading is :along_row { (line * side, gap) } else { (line, gap * side) }
  List
    .filled_by((side - 1) / gap, i => {
      "twoway {first + i * step} {first + (i + 1) * step} {4 * gap}\n"
    })
    .join("")
}

// Asks for a trip several times, and returns its median wait.
pub fn check_trip(edit client: Client, from: Int, to: Int, seconds: Int) -> Duration {
  waits = List.filled_by(9, _ => {
    start = Clock.monotonic()
    words = client.ask("2 trip {from} {to}\n").words_n(5).map(word => Text(word))
    verify(words[1] == "route" and number(words[3]) == seconds, "the trip takes {seconds} seconds")
    Clock.monotonic() - start
  })

  waits.sorted()[4]
}

// `checksum` covers each row's index and entries.
pub data TableOutcome { checksum: Int, wait: Duration }

// The table is from and to 1,000 junctions that are `step` apart.
pub fn ask_table(edit client: Client, step: Size) -> TableOutcome {
  (start, stops) = (Clock.monotonic(), List.filled_by(1000, i => "{i * step}").join(" "))
  client.send("3 table {stops} to {stops}\n")
  var checksum = 0
  for _ in 0..1000 { checksum += crc.crc32c(0, client.line().words_n(4)[3]) }
  verify(client.line().starts_with("3 done "), "the table is whole")
  TableOutcome { checksum, wait: Clock.monotonic() - start }
}

// Loads a grid, and checks the trip from corner to corner and the table. Returns its checksum.
pub fn check_grid(edit client: Client, side: Size, load: Str, seconds: Int) -> Int {
  start = Clock.monotonic()
  verify(client.ask(load).starts_with("1 ok "), "the grid loads")
  loaded = Clock.monotonic()
  verify_fast_search()
  trip = check_trip(edit client, 0, side * side - 1, seconds)
  table = ask_table(edit client, side * side / 1000)
  Console.print("{side} wide: load {loaded - start}, trip {trip}, table {table.wait}")
  verify(trip < 20ms and table.wait < 5s, "the trip and the table are prompt")
  table.checksum
}
