// Checks that the length of a block that every lane skips adds little to a render's time.
//
// Each kernel is timed against one that has a single instruction in each such block, and so takes
// the same lane steps.
import divergent { Builder, Color, Kernel, Register, Tally }
import ../samples { View, point_in_view }
import ../tests/script_checks { Stopwatch, check }
import ../tests/usual_loop { add_escape_loop }

const times_allowed = 4
const most_tries = 10

// Adds `amount` to this many new registers, which have to start at 0, and returns the last.
fn add_totals(edit k: Builder, count: Size, amount: Register) -> Register {
  totals = List.filled_by(count, _ => k.register())
  for total in totals { k.emit(:binary(total, :add, total, amount)) }
  totals[count - 1]
}

fn add_skipped_blocks(edit k: Builder, count: Size, length: Size, x: Register) {
  is_on = k.register()
  for _ in 0..count {
    k.begin_if("effect", is_on)
    _ = add_totals(edit k, length, x)
    k.end_if()
  }
}

fn only_blocks(count: Size, length: Size) -> Kernel {
  var k = Builder.new()
  add_skipped_blocks(edit k, count, length, k.input(:column))
  k.finish()
}

// The blocks come between a Julia set's start and its loop.
fn fractal_after_blocks(count: Size, length: Size) -> Kernel {
  var k = Builder.new()
  (x, y) = point_in_view(edit k, View { span: 3.2 })
  add_skipped_blocks(edit k, count, length, x)

  (c_x, c_y, left) = (k.number(-0.8), k.number(0.156), k.number(1000.0))
  add_escape_loop(edit k, (x, y), (c_x, c_y), :down(left))
  k.paint(x, y, k.number(1.0))
  k.finish()
}

fn check_times(name: Str, short: Kernel, long: Kernel, total: Tally? = none) {
  var of_short = Stopwatch.new(), of_long = Stopwatch.new()
  while of_long.should_try(most_tries, of_short.quickest * times_allowed) {
    (expected, found) = (of_short.render(short, 1920, 1080), of_long.render(long, 1920, 1080))
    check(found.total == (total else expected.total), "the blocks of {name} take no steps")
    check(found.image() == expected.image(), "the blocks of {name} change no pixel")
  }

  Console.print("{name}: {of_long.quickest}, against {of_short.quickest}")
  check(of_long.quickest <= of_short.quickest * times_allowed, "long blocks add little time")
}

fn check_blocks(count: Size, length: Size, total: Tally) {
  check_times("{count} ifs of {length}", only_blocks(count, 1), only_blocks(count, length), total)
}

// Each of the first 400 columns enters a block of its own, whose totals still have to start at 0.
fn check_entered_blocks() {
  var k = Builder.new()
  (x, half) = (k.input(:column), k.number(0.5))
  for column in 0..400 {
    k.begin_if("its column", k.binary(:equal, x, k.number(F64(column))))
    last = add_totals(edit k, 127, half)
    k.paint(last, last, last)
    k.end_if()
  }

  expected = List.filled_by(512 * 512, pixel => {
    if pixel % 512 < 400 { Color { red: 128, green: 128, blue: 128 } } else { Color {} }
  })

  check(
    divergent.render(k.finish(), 512, 512).image().colors == expected,
    "a block that one column enters has its color",
  )
}

fn main() {
  check_blocks(400, 127, Tally { issued: 25_984_800, active: 831_513_600 })
  check_blocks(20, 100, Tally { issued: 1_360_800, active: 43_545_600 })
  check_times("a fractal", fractal_after_blocks(20, 1), fractal_after_blocks(20, 100))
  check_entered_blocks()
}
