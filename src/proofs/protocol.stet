// Why the quick reader of streets finds the same words as the plain one.
part of protocol

spec fn has_no_space(word: [u8]) -> Bool {
  every c in word { not c.is_space() }
}

// A space and a word come first, and the word has ended after them.
proof fn word_after_space(line: [u8], start: Int, end: Int) {
  require 0 <= start, start + 1 < end <= line.size, line[start] == ' '
  require has_no_space(line[start + 1..end]), end == line.size or line[end].is_space()
  claim line[start..].word_list() == [line[start + 1..end]] + line[end..].word_list()
}

proof fn first_word(line: [u8], end: Int) {
  require 0 < end < line.size, has_no_space(line[..end]), line[end] == ' '
  claim line.word_list() == [line[..end]] + line[end..].word_list()
}

// The input has a space at `start`, and then this number up to `end`.
spec fn has_number(input: [u8], start: Int, end: Int, number: Int) -> Bool {
  0 <= start < end <= input.size and input[start] == ' ' and spells(input[start + 1..end], number)
}

proof fn usual_line_says_street(line: [u8], street: Street, second: Int, third: Int, end: Int) {
  require has_number(line, 6, second, street.from), has_number(line, second, third, street.to)
  require has_number(line, third, end, street.seconds)
  require line[..6] == kind_of(street),
    line.size == end or (line.size == end + 1 and line[end] == '\r')
  claim says_street(line.word_list(), street)
  claim every i in 0..line.size { line[i] != '\n' }

  // The line's four words, in order.
  first_word(line, 6)
  word_after_space(line, 6, second)      // FROM
  word_after_space(line, second, third)  // TO
  word_after_space(line, third, end)     // SECONDS
}
