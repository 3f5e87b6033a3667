// Why the tricks on words read and write the right digits.
part of digits

spec fn has_digit_values(values: u64) -> Bool {
  every k in 0..8 { byte_of(values, k) <= 9 }
}

// The lowest byte is the leading digit.
spec fn eight_digits(values: u64) -> Int {
  10_000_000 * Int(byte_of(values, 0))
    + 1_000_000 * Int(byte_of(values, 1))
    + 100_000 * Int(byte_of(values, 2))
    + 10_000 * Int(byte_of(values, 3))
    + 1000 * Int(byte_of(values, 4))
    + 100 * Int(byte_of(values, 5))
    + 10 * Int(byte_of(values, 6))
    + Int(byte_of(values, 7))
}

spec fn is_quad(word: u32, n: Int) -> Bool {
  (a, b, c, d) = (word % 256, word / 256 % 256, word / 65_536 % 256, word / 16_777_216)
  a <= 9 and b <= 9 and c <= 9 and d <= 9 and 1000 * a + 100 * b + 10 * c + d == n
}

spec fn is_spaced(word: u64, n: Int) -> Bool {
  require n >= 0

  text = [u8(' ')] + decimal(n)
  byte_of(word, 7) == text.size <= 7 and every k in 0..text.size { byte_of(word, k) == text[k] }
}

proof fn aligned_digits(bytes: u64, length: Int, aligned: u64) {
  require 1 <= length <= 7, aligned == (bytes ^ zeros) <<% (64 - 8 * length)
  require every k in 0..8 { k >= length or '0' <= byte_of(bytes, k) <= '9' }
  claim every k in 0..8 {
    byte_of(aligned, k) == if k < 8 - length { 0 } else { byte_of(bytes, k - (8 - length)) - 48 }
  }
}

// Some digits make the same number as their values do after leading zeros.
proof fn word_spells(word: [u8], values: u64) {
  require 1 <= word.size <= 8, every c in word { '0' <= c <= '9' }
  require every k in 0..8 {
    byte_of(values, k) == if k < 8 - word.size { 0 } else { word[k - (8 - word.size)] - 48 }
  }

  claim spells(word, eight_digits(values))
}

proof fn pairs_are_joined(values: u64, pairs: u64) {
  require has_digit_values(values),
    pairs == ((values *% (10 * 256 + 1)) >> 8) & 0x00ff_00ff_00ff_00ff
  claim every k in 0..4 {
    byte_of(pairs, 2 * k) == 10 * Int(byte_of(values, 2 * k)) + byte_of(values, 2 * k + 1)
      and byte_of(pairs, 2 * k + 1) == 0
  } by bits
}

proof fn fours_are_joined(pairs: u64, fours: u64) {
  require every k in 0..4 {
    byte_of(pairs, 2 * k) <= 99 and byte_of(pairs, 2 * k + 1) == 0
  }

  require fours == ((pairs *% (100 * 65_536 + 1)) >> 16) & 0x0000_ffff_0000_ffff
  claim fours & 0xffff_ffff == 100 * Int(byte_of(pairs, 0)) + byte_of(pairs, 2) by bits
  claim fours >> 32 == 100 * Int(byte_of(pairs, 4)) + byte_of(pairs, 6) by bits
}

proof fn eights_are_joined(fours: u64) {
  require fours & 0xffff_ffff <= 9999, fours >> 32 <= 9999
  claim (fours *% (10_000 * 4_294_967_296 + 1)) >> 32
    == 10_000 * (fours & 0xffff_ffff) + (fours >> 32)
}

proof fn quads_are_joined(high: u32, low: u32, number: Int) {
  require number >= 0, is_quad(high, number / 10_000), is_quad(low, number % 10_000)
  claim has_digit_values(u64(high) | (u64(low) << 32))
  claim eight_digits(u64(high) | (u64(low) << 32)) == number

  values = u64(high) | (u64(low) << 32)

  // The first four digits are the bytes of `high`.
  prove byte_of(values, 0) == high % 256
    and byte_of(values, 1) == high / 256 % 256
    and byte_of(values, 2) == high / 65_536 % 256
    and byte_of(values, 3) == high / 16_777_216 by bits

  // The last four digits, in the same way.
  prove byte_of(values, 4) == low % 256
    and byte_of(values, 5) == low / 256 % 256
    and byte_of(values, 6) == low / 65_536 % 256
    and byte_of(values, 7) == low / 16_777_216 by bits
}

proof fn leading_zeros_are_dropped(values: u64, zero_count: Int, word: u64) {
  require has_digit_values(values), zero_count == (values | (1 << 56)).trailing_zeros() / 8
  require 0 <= zero_count <= 7, word == (values | zeros) >> (8 * zero_count)
  claim zero_count == 7 or byte_of(word, 0) != '0'
  claim every k in 0..8 { k >= 8 - zero_count or '0' <= byte_of(word, k) <= '9' } by {
    cases zero_count
  }

  claim every k in 0..8 {
    byte_of(values, k) == if k < zero_count { 0 } else { byte_of(word, k - zero_count) - 48 }
  }
}
