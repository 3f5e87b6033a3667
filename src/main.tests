// Runs the real main on a simulated network and clock, for the tests in scenes/.
import server/scenarios { write_bytes }

with scenarios

// Street 1 is one-way, and the turn onto it from street 0 is banned.
//
//   (0) --- 0: 60 s --- (1)
//    |                   |
//  3: 100 s           1: 30 s
//    |                   v
//   (3) --- 2: 40 s --- (2)      (4)
const square_streets = """
  twoway 0 1 60
  oneway 1 2 30
  twoway 2 3 40
  twoway 3 0 100
  ban 0 1 1
  """

// The call that loads the square. No street leads to the junctions from 4 on.
pub fn square(junction_count: Size = 5) -> Text {
  "1 load {junction_count}\n{square_streets}\nend\n"
}

pub fn with_server(scenario: fn()) {
  scenarios.run(main, settings: ["--listen", "127.0.0.1:8090"], scenario)
}

pub fn with_small_server(connection_bytes: Size, scenario: fn()) {
  scenarios.run(
    () => {
      run(connection_bytes) catch _ { return 1 }
      0
    },
    settings: ["--listen", "127.0.0.1:8090"],
    scenario,
  )
}

// With many more junctions, though no more streets, the searches go to threads of their own.
pub fn with_square(scenario: fn()) {
  load = square(each(5, 2000))
  with_server(() => {
    expect send("app", load) == "1 ok 1\n"
    scenario()
  })
}

// Sends text on the named connection, which stays open, and returns what arrives within a second.
pub fn send(connection: Str, text: Str) -> Text {
  write_bytes(connection, text, 1s).bytes().utf8_lossy()
}

// Sends text, and returns the little that arrives before the client stops reading.
pub fn send_and_stall(connection: Str, text: Str) -> Text {
  write_bytes(connection, text, 0s).bytes().utf8_lossy()
}

// Runs a dialogue on a fresh server. Each line names a connection, what it sends, and after an
// arrow what it gets, in any order. Commas separate lines. SQUARE loads the square, and STREETS is
// just its streets and its ban.
pub fn expect_dialogue(dialogue: Str) {
  load = square(each(4, 2000))
  with_server(() => {
    for line in dialogue.lines() {
      (connection, rest) = line.cut(':')
      (sent, expected) = (rest else panic("a line names its connection")).cut_text(" ->")
      calls = sent.trim().replace("SQUARE", load.trim()).replace("STREETS", square_streets)
      reply = send(connection, calls.replace(", ", "\n") + "\n")
      expect reply.lines().sorted()
        == (expected else "").trim().replace(", ", "\n").lines().sorted()
    }
  })
}
