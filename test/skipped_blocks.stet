// Checks that the length of a block that every lane skips adds little to a render's time.
//
// Each kernel is timed against one that has a single instruction in each such block, and so takes
// the same lane steps.
import divergent { Builder, Color, Frame, Kernel, Register, Tally }
import ../samples { View, point_in_view }

const times_allowed = 4

// The other scripts run beside this one, so only the quickest of this many renders counts.
const most_tries = 10

// Adds `amount` to this many new registers, which have to start at 0, and returns the last.
fn add_totals(edit k: Builder, count: Size, amount: Register) -> Register {
  totals = List.filled_by(count, _ => k.register())
  for total in totals { k.emit(:binary(total, :add, total, amount)) }
  totals[count - 1]
}

fn add_skipped_blocks(edit k: Builder, count: Size, length: Size, x: Register) {
  is_on = k.register()
  for _ in 0..count {
    k.begin_if("effect", is_on)
    _ = add_totals(edit k, length, x)
    k.end_if()
  }
}

fn only_blocks(count: Size, length: Size) -> Kernel {
  var k = Builder.new()
  add_skipped_blocks(edit k, count, length, k.input(:column))
  k.finish()
}

// The blocks come between a Julia set's start and its loop.
fn fractal_after_blocks(count: Size, length: Size) -> Kernel {
  var k = Builder.new()
  (x, y) = point_in_view(edit k, View { span: 3.2 })
  add_skipped_blocks(edit k, count, length, x)

  (c_x, c_y, four) = (k.number(-0.8), k.number(0.156), k.number(4.0))
  (left, one) = (k.number(1000.0), k.number(1.0))
  k.begin_loop()
  (xx, yy) = (k.multiply(x, x), k.multiply(y, y))
  k.break_if("escaped", k.less(four, k.add(xx, yy)))
  k.break_unless("passes left", left)
  k.assign(y, k.add(k.multiply(k.add(x, x), y), c_y))
  k.assign(x, k.add(k.subtract(xx, yy), c_x))
  k.assign(left, k.subtract(left, one))
  k.end_loop()
  k.paint(x, y, one)
  k.finish()
}

fn render_into(edit quickest: Duration, kernel: Kernel) -> Frame {
  start = Clock.monotonic()
  frame = divergent.render(kernel, 1920, 1080)
  quickest = min(quickest, Clock.monotonic() - start)
  frame
}

fn is_as_quick(name: Str, short: Kernel, long: Kernel, total: Tally? = none) -> Bool {
  var short_time = 1h, long_time = 1h
  for _ in 0..most_tries {
    (expected, found) = (render_into(edit short_time, short), render_into(edit long_time, long))
    if found.total != (total else expected.total) or found.image() != expected.image() {
      Console.print("{name}: the frame has changed")
      return false
    }

    if long_time <= short_time * times_allowed or long_time > 10s { break }
  }

  Console.print("{name}: {long_time}, against {short_time}")
  long_time <= short_time * times_allowed
}

fn blocks_are_cheap(count: Size, length: Size, total: Tally) -> Bool {
  is_as_quick(
    "{count} blocks of {length}",
    only_blocks(count, 1),
    only_blocks(count, length),
    total,
  )
}

// Each of the first 400 columns enters a block of its own, whose totals still have to start at 0.
fn entered_blocks_start_at_zero() -> Bool {
  var k = Builder.new()
  (x, half) = (k.input(:column), k.number(0.5))
  for column in 0..400 {
    k.begin_if("its column", k.binary(:equal, x, k.number(F64(column))))
    last = add_totals(edit k, 127, half)
    k.paint(last, last, last)
    k.end_if()
  }

  expected = List.filled_by(512 * 512, pixel => {
    if pixel % 512 < 400 { Color { red: 128, green: 128, blue: 128 } } else { Color {} }
  })

  is_right = divergent.render(k.finish(), 512, 512).image().colors == expected
  if not is_right {
    Console.print("a block that one column enters has the wrong color")
  }

  is_right
}

fn main() -> u8 {
  results = [
    blocks_are_cheap(400, 127, Tally { issued: 25_984_800, active: 831_513_600 }),
    blocks_are_cheap(20, 100, Tally { issued: 1_360_800, active: 43_545_600 }),
    is_as_quick("a fractal", fractal_after_blocks(20, 1), fractal_after_blocks(20, 100)),
    entered_blocks_start_at_zero(),
  ]

  u8(Int(results.has(false)))
}
