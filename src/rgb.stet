// A pixel's color, and the colors of thirty-two lanes.
import ./lane_vectors { Lane, lane_count }

pub data Color { red: u8 = 0, green: u8 = 0, blue: u8 = 0 }

// A level that's out of range is clamped, as on a real display, and a NaN is dark.
pub inline fn channel(level: F64) -> u8 { u8((level * 255.0 + 0.5).to_int_clamped(0, 255)) }

// One byte for each lane.
pub type Plane = [u8; lane_count]

// One color for each lane.
pub data Colors { reds: Plane, greens: Plane, blues: Plane }

pub inline fn Colors.all(color: Color) -> Colors {
  Colors {
    reds: [color.red; lane_count],
    greens: [color.green; lane_count],
    blues: [color.blue; lane_count],
  }
}

pub inline fn Colors.by(color_of: fn(Lane) -> Color) -> Colors {
  var colors = Colors.all(Color {})
  for lane in 0..lane_count {
    Color { red, green, blue } = color_of(lane)
    (colors.reds[lane], colors.greens[lane], colors.blues[lane]) = (red, green, blue)
  }

  colors
}

pub inline fn Colors.of(self, lane: Lane) -> Color {
  Color { red: @reds[lane], green: @greens[lane], blue: @blues[lane] }
}

pub inline fn Colors.are_all_the_same(self) -> Bool {
  claim if result {
    every lane in 0..lane_count { @of(lane) == @of(0) }
  }

  var differences: u8 = 0
  for lane in 0..lane_count {
    differences |= (@reds[lane] ^ @reds[0])
      | (@greens[lane] ^ @greens[0])
      | (@blues[lane] ^ @blues[0])
  }

  differences == 0
}
