// Clients that send too much, too little or the wrong thing, and shutting down.
import server/scenarios { checkpoint, send_sigterm, wait, write_bytes }
import ../main { expect_dialogue, send, send_and_stall, square, with_server, with_square }
import ../towns { Town, chain }

with scenarios

test "a client may send more trips than can be open at once" {
  with_square(() => {
    replies = send("app", List.filled_by(1500, id => "{id} trip 0 4\n").join(""))
    expected = List.filled_by(1500, id => "{id} no_route 1\n").join("")
    expect replies.lines().sorted() == expected.lines().sorted()
  })
}

test "a driver who stops reading holds nobody up, and gets every route later" {
  route = "route 1 300 0" + List.filled_by(300, i => " {i}>{i + 1}").join("")
  with_server(() => {
    expect send("app", Town { ..chain(300, 1), size: each(301, 2000) }.load_call()) == "1 ok 1\n"
    start = send_and_stall("driver", List.filled_by(200, id => "{id} trip 0 300\n").join(""))
    wait(1s)
    expect send("app", "2 trip 0 300\n") == "2 {route}\n"
    expected = List.filled_by(200, id => "{id} {route}\n").join("")
    expect (start + send("driver", "")).lines().sorted() == expected.lines().sorted()
  })
}

test "a client may be silent between calls, but not in the middle of one" {
  with_square(() => {
    _ = send("stalled", each("1 load 3\n", "1 tri"))
    wait(2m)
    expect send("stalled", "") == "bye too_slow\n"
    expect send("app", "2 trip 0 4\n") == "2 no_route 1\n"
  })
}

test "reusing an open call's id closes the connection" {
  with_square(() => {
    expect send("app", "2 {each("trip 0 1", "table 0 to 1")}\n2 close 1\n") == "bye id_in_use\n"
  })
}

test "canceling a trip does nothing, and an id has up to 64 bits" {
  expect_dialogue("""
    A: SQUARE -> 1 ok 1
    A: 2 trip 0 2, 2 cancel -> 2 route 1 140 0 3>3 2>2
    A: 18446744073709551615 trip 0 1 -> 18446744073709551615 route 1 60 0 0>1
    A: 18446744073709551616 trip 0 1 -> bye bad_line
    """)
}

test "a line that can't be read closes the connection" {
  with_server(() => {
    reply = write_bytes("app", each("hello\n", "1 load 2\nroad 0 1 5\n") + square(), 1s)
    expect reply.bytes() == "bye bad_line\n"
    expect reply.is_closed()
  })
}

test "a line that's too long closes the connection" {
  with_server(() => {
    expect send("app", "1".repeat((256 << 10) + 1) + "\n") == "bye line_too_long\n"
  })
}

test "a shutdown doesn't wait for an idle client" {
  with_square(() => {
    since = checkpoint()
    send_sigterm()
    expect since.exit_codes() == [0]
    expect checkpoint().at - since.at < 1000
  })
}
