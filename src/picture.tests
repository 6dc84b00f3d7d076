import codec
import random
import ../tests/plain_png { adler32, zlib_stored }

expect adler32("Wikipedia") == 0x11e6_0398

// Python's zlib made these checksums, and can read this stream.
test "a small picture's file is the same as a known one" {
  picture = Picture.filled_by(2, 2, (x, y) => Color { red: u8(x), green: u8(y), blue: 9 })
  expect codec.hex(picture.png())
    == "89504e470d0a1a0a"
      + "0000000d4948445200000002000000020802000000fdd49a73"
      + "0000001e494441547801000e00f1ff0000000901000900000109010109010000ffff00fa0029975bb91c"
      + "0000000049454e44ae426082"
}

test "data that's too long for one block is split" {
  stream = zlib_stored(List.filled(0x1_0000, u8(7)))
  expect stream[2..7] == [0, 0xff, 0xff, 0, 0]
  expect stream[7 + 0xffff..stream.size - 4] == [0, 1, 0, 0xfe, 0xff, 7, 1, 0, 0, 0xff, 0xff]
}

fn noise(edit rng: random.Rng, width: Side, height: Side) -> Picture {
  salt = rng.next() | 1
  Picture.filled_by(width, height, (column, row) => {
    bits = u64(row * width + column) *% salt
    Color { red: u8.wrap(bits >> 56), green: u8.wrap(bits >> 48), blue: u8.wrap(bits >> 40) }
  })
}

test "a file is the same as the plain version's" (seed: u32) {
  var rng = random.new(seed)
  picture = noise(edit rng, 1 + rng.below(70), 1 + rng.below(9))
  expect picture.png() == plain_png.png(picture)
}

test "a block can end anywhere in a pixel or a row" {
  var rng = random.new(1)
  (width, height) = each((1, 16_384), (2, 9363), (21_845, 1), (21_844, 2), (300, 150), (28, 771))
  picture = noise(edit rng, width, height)
  expect picture.png() == plain_png.png(picture)
}

// The stream is 1 MiB less 2 bytes at the first width, and each pixel adds 3.
test "the stream's end can fall on either side of a chunk's" {
  set_time_limit(120s)
  var rng = random.new(2)
  picture = noise(edit rng, 349_494 + each(0..5), 1)
  expect picture.png() == plain_png.png(picture)
}

test "the largest bytes don't overflow the checksum's columns" {
  bytes = List.filled(adler_columns * adler_rows + 65, u8(255))
  var adler = Adler {}
  adler.add(bytes)
  expect adler.checksum() == adler32(bytes)
}
