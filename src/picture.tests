import codec

expect adler32("Wikipedia") == 0x11e6_0398

// Python's zlib made these checksums, and can read this stream.
test "a small picture's file is the same as a known one" {
  picture = Picture.filled_by(2, 2, (x, y) => Color { red: u8(x), green: u8(y), blue: 9 })
  expect codec.hex(picture.png())
    == "89504e470d0a1a0a"
      + "0000000d4948445200000002000000020802000000fdd49a73"
      + "0000001e494441547801000e00f1ff0000000901000900000109010109010000ffff00fa0029975bb91c"
      + "0000000049454e44ae426082"
}

test "data that's too long for one block is split" {
  stream = zlib_stored(List.filled(0x1_0000, u8(7)))
  expect stream[2..7] == [0, 0xff, 0xff, 0, 0]
  expect stream[7 + 0xffff..stream.size - 4] == [0, 1, 0, 0xfe, 0xff, 7, 1, 0, 0, 0xff, 0xff]
}
