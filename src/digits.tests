test "numbers are written as they print" (bits: u32, shift: u8) {
  for number in [bits >> (shift % 32), u32(10.pow(shift % 10)), u32(10.pow(shift % 10) - 1)] {
    var out = [u8(0); 2 * max_size]
    middle = write(edit out, 0, '>', number)
    end = write_spaced(edit out, middle, number)
    expect out[..end] == ">{number} {number}"
  }
}

test "a short number is read up to whatever follows it" (number: u32, length: u8, rest: [u8; 8]) {
  bytes = concat([number.zero_pad(10).last_bytes(length % 9), rest])
  size = bytes.skip(0, ascii_set("0123456789"))
  expected = if 1 <= size <= 7 { some((u32(try bytes[..size].to_u64()), size)) } else { none }
  expect read_short(bytes, 0) == expected
}
