// Why the quick reader of streets finds the same words as the plain one.
part of protocol

spec fn has_no_space(word: [u8]) -> Bool {
  every c in word { not c.is_space() }
}

// A space and a word come first, and the word has ended after them.
proof fn word_after_space(line: [u8], start: Int, end: Int) {
  require 0 <= start, start + 1 < end <= line.size, line[start] == ' '
  require has_no_space(line[start + 1..end]), end == line.size or line[end].is_space()
  claim line[start..].word_list() == [line[start + 1..end]] + line[end..].word_list()

  rest = line[start..]
  prove every i in 1..end - start { rest[i] == line[start + 1..end][i - 1] }
  prove rest.word_start(0) == 1
  prove rest.word_end(2) == end - start
  prove rest[1..end - start] == line[start + 1..end] and rest[end - start..] == line[end..]
}

proof fn first_word(line: [u8], end: Int) {
  require 0 < end < line.size, has_no_space(line[..end]), line[end] == ' '
  claim line.word_list() == [line[..end]] + line[end..].word_list()

  prove every i in 0..end { line[i] == line[..end][i] }
  prove line.word_start(0) == 0
  prove line.word_end(1) == end
}

// The input has a space at `start`, and then this number up to `end`.
spec fn has_number(input: [u8], start: Int, end: Int, number: Int) -> Bool {
  0 <= start < end <= input.size and input[start] == ' ' and spells(input[start + 1..end], number)
}

proof fn usual_line_says_street(line: [u8], street: Street, second: Int, third: Int, end: Int) {
  require has_number(line, 6, second, street.from), has_number(line, second, third, street.to)
  require has_number(line, third, end, street.seconds)
  require line[..6] == kind_of(street),
    line.size == end or (line.size == end + 1 and line[end] == '\r')
  claim says_street(line.word_list(), street)
  claim every i in 0..line.size { line[i] != '\n' }

  first_word(line, 6)
  word_after_space(line, 6, second)
  word_after_space(line, second, third)
  word_after_space(line, third, end)
  prove line[end..].word_list().size == 0
  prove line.word_list()
    == [line[..6], line[7..second], line[second + 1..third], line[third + 1..end]]
  prove every i in 0..6 { line[i] == line[..6][i] }
  prove every i in 7..second { line[i] == line[7..second][i - 7] }
  prove every i in second + 1..third { line[i] == line[second + 1..third][i - second - 1] }
  prove every i in third + 1..end { line[i] == line[third + 1..end][i - third - 1] }
}

proof fn kind_is_read(input: [u8], kind: u64) {
  require input.size >= 8, kind == input.load_le64(0) & 0x00ff_ffff_ffff_ffff
  claim if kind == one_way_word { input[..6] == "oneway" }
  claim if kind == two_way_word { input[..6] == "twoway" }

  loaded_word_has_bytes(input, 0)
  prove every k in 0..7 { byte_of(kind, k) == input[k] }
}
