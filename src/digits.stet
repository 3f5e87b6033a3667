// Reads and writes decimal numbers eight bytes at a time, for the lines that have millions of them.
part proofs/digits

const zeros: u64 = 0x3030_3030_3030_3030

// The number of one to seven digits that the input has at `at`, and its length.
pub inline fn read_short(input: [u8], at: Size) -> (u32, Size)? {
  claim if result is some((number, length)) {
    at + length < input.size
      and spells(input[at..at + length], number)
      and not ('0' <= input[at + length] <= '9')
  }

  bytes = input.load_le64(at)
  length = digit_count(bytes)
  if not (1 <= length <= 7) { return none }
  aligned = (bytes ^ zeros) <<% (64 - 8 * length)
  proof loaded_word_has_bytes(input, at)
  proof aligned_digits(bytes, length, aligned)
  proof word_spells(input[at..at + length], aligned)
  (join_digits(aligned), length)
}

// The word is all digits, and they make this number.
pub spec fn spells(word: [u8], number: Int) -> Bool {
  word.size > 0 and (every c in word { '0' <= c <= '9' }) and value_of_digits(word, 10) == number
}

inline fn digit_count(bytes: u64) -> Size {
  claim result <= 8 and (result == 8 or not ('0' <= byte_of(bytes, result) <= '9'))
  claim every k in 0..8 { k >= result or '0' <= byte_of(bytes, k) <= '9' }

  values = bytes ^ zeros

  // Adding 0x76 sets the top bit of a byte that's over 9.
  others =
    (values | ((values & 0x7f7f_7f7f_7f7f_7f7f) + 0x7676_7676_7676_7676)) & 0x8080_8080_8080_8080
  others.trailing_zeros() / 8
}

// Each product joins neighboring groups of digits, and what it pushes off the top isn't wanted.
inline fn join_digits(values: u64) -> u32 {
  proved require has_digit_values(values)
  claim result == eight_digits(values)

  pairs = ((values *% (10 * 256 + 1)) >> 8) & 0x00ff_00ff_00ff_00ff
  proof pairs_are_joined(values, pairs)
  fours = ((pairs *% (100 * 65_536 + 1)) >> 16) & 0x0000_ffff_0000_ffff
  proof fours_are_joined(pairs, fours)
  proof eights_are_joined(fours)
  u32((fours *% (10_000 * 4_294_967_296 + 1)) >> 32)
}

// The four digits of each number below 10,000, as values from 0 to 9.
type Quads { all: List<u32> }
  claim @all.size == 10_000 and every n in 0..10_000 { is_quad(@all[n], n) }

const quads: Quads = Quads { all: List.filled_by(10_000, n => quad(n)) }

fn quad(n: Int) -> u32 {
  require 0 <= n < 10_000
  claim is_quad(result, n)

  u32(n / 1000 + 256 * (n / 100 % 10) + 65_536 * (n / 10 % 10) + 16_777_216 * (n % 10))
}

// `write` needs this much room.
pub const max_size = 11

// Writes one byte and then a number, and returns where they end. It may spoil the bytes after that.
pub inline fn write(edit out: [u8], at: Size, prefix: u8, number: u32) -> Size {
  claim out.size == old out.size and result <= at + max_size and result <= out.size
  claim out[..result] == (old out)[..at] + [prefix] + decimal(number)

  edit room = out[at..][..max_size]
  room[0] = prefix
  at
    + 1
    + if number >= 100_000_000 {
      write_long(edit room[1..], number)
    } else {
      write_short(edit room[1..], number)
    }
}

inline fn write_short(edit out: [u8], number: u32) -> Size {
  require number < 100_000_000
  claim out.size == old out.size and result <= out.size and out[..result] == decimal(number)

  (high, low) = (quads.all[number / 10_000], quads.all[number % 10_000])
  values = u64(high) | (u64(low) << 32)
  proof quads_are_joined(high, low, number)
  zero_count = (values | (1 << 56)).trailing_zeros() / 8
  word = (values | zeros) >> (8 * zero_count)
  out.store_le64(0, word)
  proof leading_zeros_are_dropped(values, zero_count, word)
  prove every k in 0..8 { out[k] == byte_of(word, k) }
  proof word_spells(out[..8 - zero_count], values)
  proof one_decimal(out[..8 - zero_count])
  8 - zero_count
}

fn write_long(edit out: [u8], number: u32) -> Size {
  claim out.size == old out.size and result <= out.size and out[..result] == decimal(number)

  text = "{number}"
  out[..text.size].copy_from(text.bytes)
  text.size
}

// Each number below 10,000 after a space, with their length in the last byte.
type Spaced { all: List<u64> }
  claim @all.size == 10_000 and every n in 0..10_000 { is_spaced(@all[n], n) }

const spaced: Spaced = Spaced { all: List.filled_by(10_000, n => spaced_word(u32(n))) }

fn spaced_word(number: u32) -> u64 {
  require number < 10_000
  claim is_spaced(result, number)

  var bytes = [u8(0); max_size]
  size = write(edit bytes, 0, ' ', number)
  if size > 7 { panic("a small number leaves room for its length") }
  bytes[7] = u8(size)
  bytes.load_le64(0)
}

// The same as `write` with a space, and quicker for a small number.
pub inline fn write_spaced(edit out: [u8], at: Size, number: u32) -> Size {
  claim out.size == old out.size and result <= at + max_size and result <= out.size
  claim out[..result] == (old out)[..at] + [' '] + decimal(number)

  if number >= spaced.all.size { return write(edit out, at, ' ', number) }
  word = spaced.all[number]
  out.store_le64(at, word)
  at + Int(word >> 56)
}
