// Sample kernels, each of which leaves lanes idle in its own way. They use only the public builder.
// Each has three sections, which are "setup", "loop" and "color".

pub module

import ./divergent { Builder, Kernel, Register }

// The part of the plane to draw. The span is the length of the picture's shorter side.
pub data View { x: F64 = 0.0, y: F64 = 0.0, span: F64 }

// Adds the instructions that find the center of the lane's pixel, and returns its x and its y.
pub fn point_in_view(edit k: Builder, view: View) -> (Register, Register) {
  (width, height, half) = (k.input(:width), k.input(:height), k.number(0.5))
  pixel_size = k.divide(k.number(view.span), k.binary(:min, width, height))
  right = k.subtract(k.add(k.input(:column), half), k.multiply(width, half))
  up = k.subtract(k.multiply(height, half), k.add(k.input(:row), half))
  x = k.add(k.number(view.x), k.multiply(right, pixel_size))
  y = k.add(k.number(view.y), k.multiply(up, pixel_size))
  (x, y)
}

// Lanes leave one loop at different times, and wait for the slowest. Those in the set's main
// cardioid skip the loop, and wait for all of it. A pass takes 14 steps.
pub fn mandelbrot(view: View = View { x: -0.7, span: 2.7 }, max_passes: u32 = 1000) -> Kernel {
  var k = Builder.new()
  k.begin_section("setup")
  (x, y) = point_in_view(edit k, view)

  quarter = k.number(0.25)
  (shifted, y_squared) = (k.subtract(x, quarter), k.multiply(y, y))
  q = k.add(k.multiply(shifted, shifted), y_squared)
  is_outside = k.less(k.multiply(quarter, y_squared), k.multiply(q, k.add(q, shifted)))
  k.begin_if("outside the cardioid", is_outside)
  k.end_section()

  paint_escape_time(edit k, (k.register(), k.register()), (x, y), max_passes)
  k.end_if()
  finished(k)
}

// The same loop, for the Julia set of c = c_x + c_y i.
pub fn julia(
  c_x: F64 = -0.8,
  c_y: F64 = 0.156,
  view: View = View { span: 3.2 },
  max_passes: u32 = 1000,
) -> Kernel {
  var k = Builder.new()
  k.begin_section("setup")
  start = point_in_view(edit k, view)
  c = (k.number(c_x), k.number(c_y))
  k.end_section()

  paint_escape_time(edit k, start, c, max_passes)
  finished(k)
}

// Repeats z = z^2 + c, and paints by how soon z escapes. It leaves the pixel black if z doesn't.
fn paint_escape_time(
  edit k: Builder,
  z: (Register, Register),
  c: (Register, Register),
  max_passes: u32,
) {
  (x, y) = z
  k.begin_section("setup")
  (passes, limit) = (k.number(0.0), k.number(F64(max_passes)))
  (one, radius_squared) = (k.number(1.0), k.number(256.0))
  k.end_section()

  k.begin_section("loop")
  k.begin_loop()
  (x_squared, y_squared) = (k.multiply(x, x), k.multiply(y, y))
  length_squared = k.add(x_squared, y_squared)
  has_escaped = k.less(radius_squared, length_squared)
  k.break_if("escaped", has_escaped)
  k.break_unless("passes left", k.less(passes, limit))
  k.emit(:binary(y, :add, k.multiply(k.add(x, x), y), c.1))
  k.emit(:binary(x, :add, k.subtract(x_squared, y_squared), c.0))
  k.emit(:binary(passes, :add, passes, one))
  k.end_loop()
  k.end_section()

  k.begin_section("color")
  k.begin_if("needs a color", has_escaped)

  // How far z overshot gives a fraction of a pass, which smooths away the bands.
  overshoot = k.unary(:log2, k.unary(:log2, length_squared))
  smooth = k.subtract(k.add(passes, k.number(5.0)), overshoot)
  angle = k.multiply(k.unary(:log2, k.binary(:max, smooth, one)), k.number(1.2))
  k.paint(wave(edit k, angle, 0.6), wave(edit k, angle, 1.2), wave(edit k, angle, 1.9))
  k.end_if()
  k.end_section()
}

// Returns a level that swings between 0 and 1 as the angle grows.
fn wave(edit k: Builder, angle: Register, phase: F64) -> Register {
  half = k.number(0.5)
  k.add(half, k.multiply(half, k.unary(:cos, k.add(angle, k.number(phase)))))
}

// A Pythagoras tree of 3-4-5 triangles. Each lane searches the tree for the largest square that
// holds its point, with a stack in its own memory, so neighbors part and rejoin all through the
// loop.
pub fn tree(view: View = View { x: -0.04, y: 2.1, span: 6.8 }, levels: u8 = 13) -> Kernel {
  var k = Builder.new(memory_size: cells_per_square * (Int(levels) + 1))
  k.begin_section("setup")
  (zero, one, half) = (k.number(0.0), k.number(1.0), k.number(0.5))
  stack = Stack { size: k.register(), one }
  (point_x, point_y) = point_in_view(edit k, view)
  stack.push(edit k, [point_x, point_y, zero])
  (found, none_found) = (k.number(F64(levels)), k.number(F64(levels)))

  // A square is the unit square in its own coordinates, and its branches lie within this circle.
  (circle_y, radius_squared) = (k.number(1.5), k.number(4.3 * 4.3))
  (left_slope, right_slope) = (k.number(0.75), k.number(-4.0 / 3.0))
  (apex_x, apex_y) = (k.number(0.64), k.number(1.48))
  k.end_section()

  k.begin_section("loop")
  k.begin_loop()
  k.break_unless("squares left", stack.size)
  (level, y, x) = (stack.pop(edit k), stack.pop(edit k), stack.pop(edit k))
  above = k.subtract(y, circle_y)
  is_near = k.less(k.add(k.multiply(x, x), k.multiply(above, above)), radius_squared)
  k.begin_if("worth a look", k.select(is_near, k.less(level, found), zero))

  (off_x, off_y) = (k.unary(:abs, k.subtract(x, half)), k.unary(:abs, k.subtract(y, half)))
  k.begin_if("in the square", k.binary(:at_most, k.binary(:max, off_x, off_y), half))
  k.assign(found, level)
  k.begin_else()
  next = k.add(level, one)
  (left_x, left_y) = turn(edit k, x, k.subtract(y, one), left_slope)
  stack.push(edit k, [left_x, left_y, next])
  (right_x, right_y) = turn(edit k, k.subtract(x, apex_x), k.subtract(y, apex_y), right_slope)
  stack.push(edit k, [right_x, right_y, next])
  k.end_if()

  k.end_if()
  k.end_loop()
  k.end_section()

  k.begin_section("color")
  k.begin_if("on the tree", k.less(found, none_found))
  height = k.divide(found, none_found)
  k.paint(ramp(edit k, height, 0.4, 0.3), ramp(edit k, height, 0.22, 0.8), k.number(0.12))
  k.begin_else()
  k.paint(k.number(0.96), k.number(0.95), k.number(0.88))
  k.end_if()
  k.end_section()
  finished(k)
}

// A square on the stack is the point's x and y in its coordinates, and its level.
const cells_per_square = 3

// A stack at the start of each lane's memory.
type Stack { size: Register, one: Register }

fn Stack.push(self, edit k: Builder, values: [Register]) {
  for value in values {
    k.store(@size, value)
    k.emit(:binary(@size, :add, @size, @one))
  }
}

fn Stack.pop(self, edit k: Builder) -> Register {
  k.emit(:binary(@size, :subtract, @size, @one))
  k.load(@size)
}

// Returns a point's coordinates in a smaller square, whose base rises at this slope.
fn turn(edit k: Builder, x: Register, y: Register, slope: Register) -> (Register, Register) {
  (k.add(x, k.multiply(slope, y)), k.subtract(y, k.multiply(slope, x)))
}

fn ramp(edit k: Builder, share: Register, from: F64, to: F64) -> Register {
  k.add(k.number(from), k.multiply(share, k.number(to - from)))
}

fn finished(k: Builder) -> Kernel {
  k.finish() catch mistake { panic("a sample is built correctly, but {mistake}") }
}
