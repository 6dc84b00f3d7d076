// Writes a picture as a PNG file.
//
// The file has three layers. The scanlines are the rows of pixels, each after a filter byte. A zlib
// stream holds them in stored blocks (RFC 1950 and 1951), and the file holds that stream in chunks.
// Nothing is compressed, so every byte's place is known, and each chunk is written by itself
// straight from the pixels.
part of picture

const png_signature: [u8; 8] = [0x89, 'P', 'N', 'G', '\r', '\n', 0x1a, '\n']

// A chunk can't hold 2 GiB, so the data is spread over as many chunks of this size as it needs.
const data_chunk_size = 1 << 20

// A chunk has its size and its kind before its contents, and a CRC after them.
const chunk_head_size = 8
const chunk_frame_size = chunk_head_size + 4

const zlib_head: [u8; 2] = [0x78, 0x01]
const block_head_size = 5
const block_size = 0xffff
const empty_last_block: [u8; block_head_size] = [1, 0, 0, 0xff, 0xff]
const adler_size = 4

// Returns the bytes of a PNG file, which isn't compressed.
pub fn Picture.png(self) -> List<u8> {
  var header = List<u8>()
  header.put_be32(u32(@width))
  header.put_be32(u32(@height))
  header.extend([8, 2, 0, 0, 0])  // 8 bits each of red, green and blue, with no interlacing.

  var head: List<u8> = copy png_signature[..], tail = List<u8>()
  put_chunk(edit head, "IHDR", header)
  put_chunk(edit tail, "IEND", [])

  stream_size = @blocks_end() + block_head_size + adler_size
  chunks_end = head.size + stream_size + stream_size.ceil_div(data_chunk_size) * chunk_frame_size
  var file = blank(chunks_end + tail.size, u8(0))
  file[..head.size].copy_from(head)
  @write_data_chunks(edit file[head.size..chunks_end], stream_size)
  file[chunks_end..].copy_from(tail)
  file
}

fn put_chunk(edit file: List<u8>, kind: [u8], contents: [u8]) {
  file.put_be32(u32(contents.size))
  file.extend(kind)
  file.extend(contents)
  file.put_be32(crc.crc32(crc.crc32(0, kind), contents))
}

fn Picture.scanlines_size(self) -> Size { @height * (1 + 3 * @width) }

// Returns the place in the zlib stream that comes after the last scanline.
fn Picture.blocks_end(self) -> Size {
  zlib_head.size + @scanlines_size() + @scanlines_size().ceil_div(block_size) * block_head_size
}

// A chunk that has been written up to the end of the scanlines, with the checksums of that much.
type BegunChunk { written: Size = 0, crc: u32 = 0, adler: Adler = Adler {} }

fn Picture.write_data_chunks(self, edit chunks: [u8], stream_size: Size) {
  stride = data_chunk_size + chunk_frame_size
  var begun = List.filled(stream_size.ceil_div(data_chunk_size), BegunChunk {})
  parallel.each_index(begun.size, number => {
    begun[number] = @begin_chunk(number * data_chunk_size, edit chunks.chunk_up_to(number, stride))
  })

  // The stream ends with a checksum of all the scanlines, and that end may span two chunks.
  var adler = Adler {}
  for chunk in begun { adler = adler.followed_by(chunk.adler) }
  ending = concat([empty_last_block[..], adler.checksum().be_bytes()[..]])

  var at: Size = 0
  for number, BegunChunk { written, crc: crc_so_far, .. } in begun {
    edit rest = chunks.chunk_up_to(number, stride)[chunk_head_size + written..]
    piece = ending[at..at + rest.size - 4]
    rest[..piece.size].copy_from(piece)
    rest.store_be32(piece.size, crc.crc32(crc_so_far, piece))
    at += piece.size
  }
}

// Writes the chunk whose contents start at this place in the zlib stream.
fn Picture.begin_chunk(self, start: Size, edit chunk: [u8]) -> BegunChunk {
  size = chunk.size - chunk_frame_size
  chunk.store_be32(0, u32(size))
  chunk[4..chunk_head_size].copy_from("IDAT")

  // Each piece is summed as soon as it's written, while it's still in the cache.
  var begun = BegunChunk { crc: crc.crc32(0, "IDAT") }
  wanted = min(size, @blocks_end() - start)
  while begun.written < wanted {
    edit room = chunk[chunk_head_size + begun.written..chunk_head_size + wanted]
    count = @write_stream_piece(start + begun.written, edit room, edit begun.adler)
    begun.crc = crc.crc32(begun.crc, room[..count])
    begun.written += count
  }

  begun
}

// Writes the zlib stream from this place, until the room is full or a head or a block ends. Returns
// how many bytes that was.
fn Picture.write_stream_piece(self, at: Size, edit room: [u8], edit adler: Adler) -> Size {
  if at < zlib_head.size { return copy_what_fits(zlib_head[at..], edit room) }

  block_start = (at - zlib_head.size) / (block_head_size + block_size) * block_size
  within = (at - zlib_head.size) % (block_head_size + block_size)
  size = u16(min(block_size, @scanlines_size() - block_start))
  if within < block_head_size {
    (low, high) = (u8.wrap(size), u8(size >> 8))
    head = [0, low, high, ~low, ~high]
    return copy_what_fits(head[within..], edit room)
  }

  done = within - block_head_size
  count = min(room.size, size - done)
  @write_scanlines(block_start + done, edit room[..count])
  adler.add(room[..count])
  count
}

fn copy_what_fits(bytes: [u8], edit room: [u8]) -> Size {
  count = min(bytes.size, room.size)
  room[..count].copy_from(bytes[..count])
  count
}

// Fills the room with the scanlines' bytes from this place on.
simd fn Picture.write_scanlines(self, start: Size, edit room: [u8]) {
  line_size = 1 + 3 * @width
  var row = start / line_size, within = start % line_size, done: Size = 0
  while done < room.size {
    if within == 0 {
      room[done] = 0  // This row has no filter.
      (done, within) = (done + 1, 1)
    }

    count = min(room.size - done, line_size - within)
    write_channels(@colors.chunk(row, @width), within - 1, edit room[done..done + count])
    (row, within, done) = (row + 1, 0, done + count)
  }
}

// Fills the room with the colors' bytes from this place on. Either end may be inside a color.
inline fn write_channels(colors: [Color], start: Size, edit room: [u8]) {
  lead = min(room.size, start.round_up(3) - start)
  whole = (room.size - lead) / 3
  for at in 0..lead { room[at] = channel_at(colors, start + at) }
  write_colors(colors[start.ceil_div(3)..][..whole], edit room[lead..lead + 3 * whole])
  for at in lead + 3 * whole..room.size { room[at] = channel_at(colors, start + at) }
}

fn channel_at(colors: [Color], at: Size) -> u8 {
  color = colors[at / 3]
  [color.red, color.green, color.blue][at % 3]
}

inline fn write_colors(colors: [Color], edit room: [u8]) {
  require room.size == 3 * colors.size

  for at, color in colors {
    (room[3 * at], room[3 * at + 1], room[3 * at + 2]) = (color.red, color.green, color.blue)
  }
}

const adler_modulus = 65_521

// The sums behind Adler-32, for a run of bytes. Two runs can be summed apart, and then joined.
type Adler {
  size: Size = 0,
  sum: Int = 0,       // The sum of the bytes.
  weighted: Int = 0,  // The same, with each byte counted once for itself and for each later one.
}

fn Adler.followed_by(self, later: Adler) -> Adler {
  Adler {
    size: @size + later.size,
    sum: (@sum + later.sum) % adler_modulus,
    weighted: (@weighted + @sum * (later.size % adler_modulus) + later.weighted) % adler_modulus,
  }
}

fn Adler.checksum(self) -> u32 {
  u32((((@weighted + @size) % adler_modulus) << 16) | ((@sum + 1) % adler_modulus))
}

// Bytes are summed in columns. With this many rows at most, a column's sums fit in 32 bits.
const adler_columns = 64
const adler_rows = 4096

simd fn Adler.add(edit self, bytes: [u8]) {
  for run in bytes.chunks(adler_columns * adler_rows) {
    rows = run.size / adler_columns
    var sums = [u32(0); adler_columns], weighted = [u32(0); adler_columns]
    for row in 0..rows {
      // This is why the sums can't overflow, and so need no guards.
      invariant every k in 0..adler_columns {
        sums[k] <= 255 * row and weighted[k] <= 255 * adler_rows * row
      }

      for k in 0..adler_columns {
        sums[k] += run[row * adler_columns + k]
        weighted[k] += sums[k]
      }
    }

    var later = Adler { size: run.size }
    for k in 0..adler_columns {
      later.sum += sums[k]
      later.weighted += adler_columns * Int(weighted[k]) - k * Int(sums[k])
    }

    for byte in run[rows * adler_columns..] {
      later.sum += byte
      later.weighted += later.sum
    }

    self = @followed_by(later)
  }
}
