expect parse_call("7 load 12") == Call { id: 7, command: :load(12) }

expect parse_map_line("oneway 1 2 30")
  == :street(Street { from: 1, to: 2, seconds: 30, is_one_way: true })

expect parse_map_line("twoway 1 2 0")
  == :street(Street { from: 1, to: 2, seconds: 0, is_one_way: false })

expect parse_map_line("ban 4 5 6") == :ban(Turn { from: 4, via: 5, onto: 6 })

test "a malformed call is rejected" {
  line = each("", "1", "load 1", "x load 1", "1 load", "1 load -1", "1 load 4294967296", "1 go 2")
  expect parse_call(line) is none
}

test "a malformed line of a map is rejected" {
  line = each("", "end 1", "oneway 1 2", "oneway 1 2 -3", "twoway 1 2 3.5", "road 1 2 3")
  expect parse_map_line(line) is none
}

test "no bytes make a parser panic" (line: List<u8>) {
  _ = parse_call(line)
  _ = parse_map_line(line)
  _ = parse_report_line(line)
}

expect parse_call("8 trip 3 4") == Call { id: 8, command: :trip(:junction(3), 4) }
expect parse_call("8 trip 2>3 4")?.command == :trip(:step(RouteStep { street: 2, to: 3 }), 4)
expect parse_call("9 close 3 4") == Call { id: 9, command: :close([3, 4]) }
expect parse_call("9 reopen 3 x") is none
expect parse_call("5 table 1 2 to 3") == Call { id: 5, command: :table([1, 2], [3]) }
expect parse_call("5 table 1 2 3") is none
expect parse_call("5 table 1 to 2 to 3") is none

test "the quick reader of streets agrees with the plain one" (
  numbers: [u32; 3],
  is_one_way: Bool,
  slip: (u8, u8)?,
) {
  words = numbers.map(number => "{number >> (number % 32)}").join(" ")
  var input = "{if is_one_way { "oneway" } else { "twoway" }} {words}\n".repeat(4).into_bytes()
  if slip is some((at, byte)) { input[at % 32] = byte }
  (street, size) = read_usual_street(input) else return
  expect input.find('\n') == size - 1 and parse_map_line(input[..size]) == :street(street)
}

expect read_usual_street("twoway 1234567 0 0000007\r\n".repeat(2))
  == (Street { from: 1_234_567, to: 0, seconds: 7, is_one_way: false }, 26)

expect parse_call("2 traffic") == Call { id: 2, command: :traffic }
expect parse_report_line("time 3>4 250") == :time(Stretch { street: 3, toward: 4 }, 250)
expect parse_report_line("usual 3") == :usual(Stretch { street: 3, toward: none })

test "a malformed line of a report is rejected" {
  line = each(
    "",
    "time 0",
    "time 0 -1",
    "time 0 4294967296",
    "time 0> 1",
    "time >0 1",
    "time 0>1>2 1",
    "time 0 > 1",
    "usual",
    "usual 0 1",
    "reset 0",
    "end 1",
    "twoway 0 1 1",
  )

  expect parse_report_line(line) is none
}

test "a step has to be whole, and only a trip's start may be one" {
  call = each(
    "trip 0> 1",
    "trip >0 1",
    "trip 0>1>2 1",
    "trip 0 > 1 2",
    "trip 0>1",
    "trip 0>1 1>2 2",
    "trip 4294967296>1 2",
    "trip 0>4294967296 2",
    "trip 0 0>1",
    "trip 0>1 1>2",
    "table 0>1 to 2",
    "table 0 to 0>1",
  )

  expect parse_call("1 {call}") is none
}
