// Reads and writes decimal numbers eight bytes at a time, for the lines that have millions of them.

const zeros: u64 = 0x3030_3030_3030_3030

// The number of one to seven digits that these eight bytes begin with, and its length.
pub inline fn read_short(bytes: u64) -> (u32, Size)? {
  values = bytes ^ zeros

  // Adding 0x76 sets the top bit of a byte that's over 9.
  others =
    (values | ((values & 0x7f7f_7f7f_7f7f_7f7f) + 0x7676_7676_7676_7676)) & 0x8080_8080_8080_8080
  length = others.trailing_zeros() / 8
  if not (1 <= length <= 7) { return none }

  // Each product joins neighboring groups of digits, and what it pushes off the top isn't wanted.
  aligned = values <<% (64 - 8 * length)
  pairs = ((aligned *% (10 * 256 + 1)) >> 8) & 0x00ff_00ff_00ff_00ff
  fours = ((pairs *% (100 * 65_536 + 1)) >> 16) & 0x0000_ffff_0000_ffff
  (u32((fours *% (10_000 * 4_294_967_296 + 1)) >> 32), length)
}

// The four digits of each number below 10,000, as values from 0 to 9.
const quads: List<u32> = List.filled_by(10_000, n => {
  u32((n / 1000) | ((n / 100 % 10) << 8) | ((n / 10 % 10) << 16) | ((n % 10) << 24))
})

// `write` needs this much room.
pub const max_size = 11

// Writes one byte and then a number, and returns where they end. It may spoil the bytes after that.
pub inline fn write(edit out: [u8], at: Size, prefix: u8, number: u32) -> Size {
  edit room = out[at..][..max_size]
  room[0] = prefix
  if number >= 100_000_000 { return at + 1 + write_long(edit room[1..], number) }

  values = u64(quads[number / 10_000]) | (u64(quads[number % 10_000]) << 32)
  zero_count = (values | (1 << 56)).trailing_zeros() / 8
  room.store_le64(1, (values | zeros) >> (8 * zero_count))
  at + 9 - zero_count
}

fn write_long(edit out: [u8], number: u32) -> Size {
  text = "{number}"
  out[..text.size].copy_from(text.bytes)
  text.size
}

// Each number below 10,000 after a space, with their length in the last byte.
const spaced: List<u64> = List.filled_by(10_000, n => {
  text = " {n}"
  text.bytes.load_le64_padded() | (u64(text.size) << 56)
})

// The same as `write` with a space, and quicker for a small number.
pub inline fn write_spaced(edit out: [u8], at: Size, number: u32) -> Size {
  if number >= spaced.size { return write(edit out, at, ' ', number) }
  out.store_le64(at, spaced[number])
  at + Int(spaced[number] >> 56)
}
