// Sample kernels, each of which leaves lanes idle in its own way. They use only the public builder.

pub module

import ./divergent { Builder, Kernel, Register }

// The part of the plane to draw. The span is the length of the picture's shorter side.
pub data View { x: F64 = 0.0, y: F64 = 0.0, span: F64 }

// Adds the instructions that find the center of the lane's pixel, and returns its x and its y.
pub fn point_in_view(edit k: Builder, view: View) -> (Register, Register) {
  (width, height, half) = (k.input(:width), k.input(:height), k.number(0.5))
  pixel_size = k.divide(k.number(view.span), k.binary(:min, width, height))
  right = k.subtract(k.add(k.input(:column), half), k.multiply(width, half))
  up = k.subtract(k.multiply(height, half), k.add(k.input(:row), half))
  x = k.add(k.number(view.x), k.multiply(right, pixel_size))
  y = k.add(k.number(view.y), k.multiply(up, pixel_size))
  (x, y)
}

// Lanes leave one loop at different times, and wait for the slowest. Those in the set's main
// cardioid skip the loop, and wait for all of it. A pass takes 14 steps.
pub fn mandelbrot(view: View = View { x: -0.7, span: 2.7 }, max_passes: u32 = 1000) -> Kernel {
  var k = Builder.new()
  (x, y) = point_in_view(edit k, view)

  quarter = k.number(0.25)
  (shifted, y_squared) = (k.subtract(x, quarter), k.multiply(y, y))
  q = k.add(k.multiply(shifted, shifted), y_squared)
  is_outside = k.less(k.multiply(quarter, y_squared), k.multiply(q, k.add(q, shifted)))
  k.begin_if("outside the cardioid", is_outside)
  paint_escape_time(edit k, (k.register(), k.register()), (x, y), max_passes)
  k.end_if()
  finished(k)
}

// The same loop, for the Julia set of c = c_x + c_y i.
pub fn julia(
  c_x: F64 = -0.8,
  c_y: F64 = 0.156,
  view: View = View { span: 3.2 },
  max_passes: u32 = 1000,
) -> Kernel {
  var k = Builder.new()
  start = point_in_view(edit k, view)
  paint_escape_time(edit k, start, (k.number(c_x), k.number(c_y)), max_passes)
  finished(k)
}

// Repeats z = z^2 + c, and paints by how soon z escapes. It leaves the pixel black if z doesn't.
fn paint_escape_time(
  edit k: Builder,
  z: (Register, Register),
  c: (Register, Register),
  max_passes: u32,
) {
  (x, y) = z
  (passes, limit) = (k.number(0.0), k.number(F64(max_passes)))
  (one, radius_squared) = (k.number(1.0), k.number(256.0))

  k.begin_loop()
  (x_squared, y_squared) = (k.multiply(x, x), k.multiply(y, y))
  length_squared = k.add(x_squared, y_squared)
  has_escaped = k.less(radius_squared, length_squared)
  k.break_if("escaped", has_escaped)
  k.break_unless("passes left", k.less(passes, limit))
  k.emit(:binary(y, :add, k.multiply(k.add(x, x), y), c.1))
  k.emit(:binary(x, :add, k.subtract(x_squared, y_squared), c.0))
  k.emit(:binary(passes, :add, passes, one))
  k.end_loop()

  k.begin_if("needs a color", has_escaped)

  // How far z overshot gives a fraction of a pass, which smooths away the bands.
  overshoot = k.unary(:log2, k.unary(:log2, length_squared))
  smooth = k.subtract(k.add(passes, k.number(5.0)), overshoot)
  angle = k.multiply(k.unary(:log2, k.binary(:max, smooth, one)), k.number(1.2))
  k.paint(wave(edit k, angle, 0.6), wave(edit k, angle, 1.2), wave(edit k, angle, 1.9))
  k.end_if()
}

// Returns a level that swings between 0 and 1 as the angle grows.
fn wave(edit k: Builder, angle: Register, phase: F64) -> Register {
  half = k.number(0.5)
  k.add(half, k.multiply(half, k.unary(:cos, k.add(angle, k.number(phase)))))
}

fn finished(k: Builder) -> Kernel {
  k.finish() catch mistake { panic("a sample is built correctly, but {mistake}") }
}
