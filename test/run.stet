// Runs the built server on the largest network that it allows, for what a simulation can't show:
// real sockets, and searches that take time.
import random
import ./server { Client, Server, verify }

// The network is a grid whose edges wrap around, so every junction has four streets.
const width = 2000
const junction_count = 2_000_000

fn word(line: Str, at: Size) -> Text { line.words().get(at) else panic("a line is too short") }

fn load_largest_network(edit client: Client) {
  var rng = random.new(1), text = "1 load {junction_count}\n"
  for j in 0..junction_count {
    kind = if rng.below(5) == 0 { "oneway" } else { "twoway" }
    text.add("{kind} {j} {(j + 1) % junction_count} {5 + rng.below(60)}\n")
    text.add("twoway {j} {(j + width) % junction_count} {5 + rng.below(60)}\n")
    if j % 2 == 0 { text.add("ban {2 * j + 1} {j} {2 * j}\n") }
  }

  for extra in ["oneway 0 1 1", "ban 0 0 0"] {
    verify(client.ask("{text}{extra}\nend\n") == "1 error too_large 5000001", "{extra} is too much")
  }

  verify(client.ask("{text}end\n") == "1 ok 1", "the largest network loads")
}

// A table whose line is nearly as long as a line may be, and which would take hours.
fn endless_table(id: Int) -> Text {
  sources = List.filled_by(16_000, i => "{i * 125}").join(" ")
  "{id} table {sources} to {sources}\n"
}

fn trips_overtake_a_table(edit client: Client) {
  first_row = client.ask(endless_table(2))
  from = (word(first_row, 3).to_int() else panic("a row has no index")) * 125
  var row_count = 0
  for id in 100..120 {
    answer = ask_beside_table(edit client, "{id} trip {id} {id + 20 * width}\n", edit row_count)
    verify(answer.starts_with("{id} route 1 "), "a short trip is answered")
  }

  // If trips waited in line with rows, there would be a row for each.
  verify(row_count < 15, "trips don't wait for rows, but {row_count} rows came first")

  far = ask_beside_table(edit client, "3 trip {from} 1001000\n", edit row_count)
  verify(word(far, 3) == word(first_row, 4 + 1_001_000 / 125), "a table's entry is the trip's time")

  // A step that divided the grid's width would cut it into strips.
  closure = "4 close {List.filled_by(32_000, i => "{i * 123}").join(" ")}\n"
  verify(ask_beside_table(edit client, closure, edit row_count) == "4 ok 2", "streets close")
  for _ in 0..4 {
    verify(client.line().starts_with("2 row 1 "), "the table keeps its closures")
  }

  verify(ask_beside_table(edit client, "2 cancel\n", edit row_count) == "2 canceled 1", "it stops")
  verify(client.ask("5 closures 2\n").words().count() == 3 + 32_000, "the closures are listed")
}

fn ask_beside_table(edit client: Client, call: Str, edit row_count: Int) -> Text {
  var line = client.ask(call)
  while line.starts_with("2 row 1 ") {
    verify(line.words().count() == 4 + 16_000, "a row is whole")
    row_count += 1
    line = client.line()
  }

  line
}

fn answers_follow_a_half_close(running: Server) {
  var client = running.connect(), count = 0
  client.send(
    List.filled_by(1100, id => "{id} trip {id} {id + 5 * width}\n").join("")
      + "5000 table 1 2 to 3\n"
  )
  client.stop_sending()
  while client.receive() is some(line) {
    verify(word(line, 1) is "route" | "row" | "done", "\"{line}\" is an answer")
    count += 1
  }

  verify(count == 1103, "every call is answered")
}

fn an_unfinished_last_line_is_ignored() {
  running = Server.start()
  var client = running.connect(), other = running.connect()
  streets = "twoway 0 1 60\noneway 1 2 30\ntwoway 2 3 40\ntwoway 3 0 100\nban 0 1 1\n"
  verify(client.ask("1 load 4\n{streets}end\n") == "1 ok 1", "the square loads")
  client.send("2 trip 0 1\n3 close 0")
  client.stop_sending()
  verify(client.line() == "2 route 1 60 0 0>1", "the whole line is answered")
  verify(client.receive() is none, "the unfinished one isn't")
  verify(other.ask("4 trip 0 1\n") == "4 route 1 60 0 0>1", "nothing is closed")
  running.stop()
}

fn many_clients_agree(running: Server) {
  var clients = List<Client>(), answers = Set<Text>()
  for _ in 0..100 { clients.push(running.connect()) }
  for client in clients { client.send("1 trip 7 40007\n") }
  for edit client in clients { answers.add(client.line()) }
  verify(answers.size == 1 and answers.all(it => it.starts_with("1 route 2 ")), "all get one route")
}

// It has two lines for each street.
fn the_longest_report_is_taken(edit client: Client) {
  var text = "6 traffic\n"
  for j in 0..junction_count {
    text.add("usual {2 * j}\ntime {2 * j} 3\n")
    text.add("time {2 * j + 1}>{j} 86400\ntime {2 * j + 1}>{(j + width) % junction_count} 2\n")
  }

  verify(client.ask("{text}reset\nend\n") == "6 error too_large 8000001", "one more is too much")
  verify(client.ask("{text}end\n") == "6 ok 3", "the longest report is taken")
  verify(client.ask("7 trip 7 40008\n").starts_with("7 route 3 43 7 "), "a trip uses it")
  verify(client.ask("7 trip 12>7 40008\n").starts_with("7 route 3 46 6 12>7 "), "so does a step")
  verify(client.ask("8 times 2\n") == "8 error version_forgotten", "it's over a million changes")

  // This line is nearly as long as a line may be.
  steps = List.filled_by(20_000, j => "{2 * j + 1}>{j}").join(" ")
  verify(client.ask("9 times 3 {steps}\n") == "9 seconds 3{" 86400".repeat(20_000)}", "it's read")
}

fn main() {
  an_unfinished_last_line_is_ignored()

  running = Server.start()
  var client = running.connect()
  load_largest_network(edit client)
  trips_overtake_a_table(edit client)
  answers_follow_a_half_close(running)
  many_clients_agree(running)
  the_longest_report_is_taken(edit client)

  _ = client.ask(endless_table(2))
  running.stop()  // with a table open
}
