// These tests run the real main on a simulated network and clock.
import server/scenarios { checkpoint, send_sigterm, write_bytes }

with scenarios

// Street 1 is one-way, and the turn onto it from street 0 is banned.
//
//   (0) --- 0: 60 s --- (1)
//    |                   |
//  3: 100 s           1: 30 s
//    |                   v
//   (3) --- 2: 40 s --- (2)      (4)
const town = """
  1 load 5
  twoway 0 1 60
  oneway 1 2 30
  twoway 2 3 40
  twoway 3 0 100
  ban 0 1 1
  end

  """

fn with_server(scenario: fn()) {
  scenarios.run(main, settings: ["--listen", "127.0.0.1:8090"], scenario)
}

fn with_town(scenario: fn()) {
  with_server(() => {
    expect send("app", town) == "1 ok 1\n"
    scenario()
  })
}

// Sends text on the named connection, which stays open, and returns what arrives within a second.
fn send(connection: Str, text: Str) -> Text {
  write_bytes(connection, text, 1s).bytes().utf8_lossy()
}

test "a faulty network is refused at its first fault, and the connection goes on" {
  with_town(() => {
    expect send("app", "2 load 2\ntwoway 0 1 5\noneway 1 2 5\nban 9 9 9\nend\n")
      == "2 error no_such_junction 2\n"
    expect send("app", "3 load 2000001\nend\n") == "3 error too_large 0\n"
    expect send("app", town) == "1 ok 2\n"
  })
}

test "a line that can't be read closes the connection" {
  with_server(() => {
    reply = write_bytes("app", each("hello\n", "1 load 2\nroad 0 1 5\n") + town, 1s)
    expect reply.bytes() == "bye bad_line\n"
    expect reply.is_closed()
  })
}

test "a line that's too long closes the connection" {
  with_server(() => {
    expect send("app", "1".repeat((256 << 10) + 1) + "\n") == "bye line_too_long\n"
  })
}

test "a shutdown doesn't wait for an idle client" {
  with_town(() => {
    since = checkpoint()
    send_sigterm()
    expect since.exit_codes() == [0]
    expect checkpoint().at - since.at < 1000
  })
}
