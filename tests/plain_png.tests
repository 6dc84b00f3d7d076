// The plain version of a PNG file, which builds each layer in a list of its own.
import crc
import ../src/picture { Picture }

const png_signature: [u8; 8] = [0x89, 'P', 'N', 'G', '\r', '\n', 0x1a, '\n']

// A chunk can't hold 2 GiB, so the data is spread over as many chunks of this size as it needs.
const data_chunk_size = 1 << 20

// Returns the bytes of a PNG file, which isn't compressed.
pub fn png(picture: Picture) -> List<u8> {
  var header = List<u8>()
  header.put_be32(u32(picture.width))
  header.put_be32(u32(picture.height))
  header.extend([8, 2, 0, 0, 0])  // 8 bits each of red, green and blue, with no interlacing.

  var scanlines = List<u8>()
  for row in picture.colors.chunks(picture.width) {
    scanlines.push(0)  // This row has no filter.
    for color in row { scanlines.extend([color.red, color.green, color.blue]) }
  }

  var file: List<u8> = copy png_signature[..]
  put_chunk(edit file, "IHDR", header)
  for piece in zlib_stored(scanlines).chunks(data_chunk_size) {
    put_chunk(edit file, "IDAT", piece)
  }

  put_chunk(edit file, "IEND", [])
  file
}

fn put_chunk(edit file: List<u8>, kind: [u8], contents: [u8]) {
  file.put_be32(u32(contents.size))
  file.extend(kind)
  file.extend(contents)
  file.put_be32(crc.crc32(crc.crc32(0, kind), contents))
}

// Wraps bytes as a zlib stream of stored blocks (RFC 1950 and 1951).
pub fn zlib_stored(bytes: [u8]) -> List<u8> {
  var stream: List<u8> = [0x78, 0x01]
  for block in bytes.chunks(0xffff) {
    stream.push(0)
    stream.put_le16(u16(block.size))
    stream.put_le16(~u16(block.size))
    stream.extend(block)
  }

  stream.extend([1, 0, 0, 0xff, 0xff])  // The last block is empty.
  stream.put_be32(adler32(bytes))
  stream
}

pub fn adler32(bytes: [u8]) -> u32 {
  var low: u32 = 1, high: u32 = 0
  for byte in bytes {
    low = (low + byte) % 65_521
    high = (high + low) % 65_521
  }

  (high << 16) | low
}
