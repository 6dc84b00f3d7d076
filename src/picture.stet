// A grid of colors, which can be written as a PNG file.
part png

import crc
import parallel
import ./rgb { Color }

// The upper limit is the largest that a PNG file can record.
pub type Side = Int where 1 <= it < 1 << 31

pub type Picture {
  pub readonly width: Side,
  pub readonly height: Side,
  pub readonly colors: List<Color>,  // These are in reading order.
} where colors.size == width * height

// Asks for the color at each column and row.
pub fn Picture.filled_by(width: Side, height: Side, color_at: fn(Int, Int) -> Color) -> Picture {
  colors = List.filled_by(width * height, at => color_at(at % width, at / width))
  Picture { width, height, colors }
}

// Starts with black, and has each strip of this many rows drawn, on any core. The last strip may
// have fewer rows.
internal fn Picture.drawn_in_strips(
  width: Side,
  height: Side,
  strip_height: Side,
  draw: pure fn(Size, edit [Color]),
) -> Picture {
  var colors = blank(width * height, Color {})
  parallel.each_index(height.ceil_div(strip_height), number => {
    draw(number, edit colors.chunk_up_to(number, width * strip_height))
  })

  Picture { width, height, colors }
}

// One core can fill a list of this size in about the time that it takes to start the others.
const worth_sharing = 1 << 17

fn blank<T: Plain>(size: Size, item: T) -> List<T> {
  if size < worth_sharing { List.filled(size, item) } else { parallel.filled_by(size, _ => item) }
}
