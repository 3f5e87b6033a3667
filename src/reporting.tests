import ./router { Router }
import ./towns { Town, one_way }

with Roads = state.new()

test "a report may have 8 million lines, and the next one's own fault comes first" {
  router = Router(Frozen.of(Town { size: 2, streets: [one_way(0, 1, 5)] }.map()))
  _ = shared_state.change(Roads, (roads, _) => roads.load(router))
  (lines, answer) = each(
    ("reset\n", "1 ok 2\n"),
    ("reset\nreset\nusual 1\n", "1 error too_large 8000001\n"),
    ("reset\nusual 1\n", "1 error no_such_street 8000001\n"),
  )

  var report = Reporting(1)
  report.draft.line_number = 7_999_999
  expect report.add_lines(lines + "end\nreset\n") == lines.size
  expect report.finish() == answer
}
