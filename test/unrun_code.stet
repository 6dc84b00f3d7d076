// Checks that a million instructions that no lane runs add under three seconds to a render.
import divergent { Builder, Color, Register, Tally }

const instruction_count = 1_000_000
const time_allowed = 3s

// The other scripts run beside this one, so only the quickest of this many renders counts.
const most_tries = 5

// Each group paints with 90 registers, moves each into the next, and then has eight ways out.
fn add_rotations(edit k: Builder, x: Register) {
  (r, out) = (List.filled_by(90, _ => k.register()), k.label())
  for _ in 0..7_800 {
    for i in 0..90 by 3 { k.paint(r[i], r[i + 1], r[i + 2]) }
    for i in reverse 1..90 { k.assign(r[i], r[i - 1]) }
    k.emit(:binary(r[0], :add, r[0], x))
    for _ in 0..8 { k.branch_if("out", x, out) }
  }

  k.place(out)
  for register in r { k.paint(register, register, register) }
}

// Renders a kernel that reads its column, and skips all the rest.
fn is_cheap(name: Str, width: Int, height: Int, add_code: fn(edit Builder, Register)) -> Bool {
  var k = Builder.new()
  x = k.input(:column)
  k.begin_if("never", k.register())
  add_code(edit k, x)
  k.end_if()
  kernel = k.finish()

  pixels = width * height
  var quickest = 1h
  for _ in 0..most_tries {
    start = Clock.monotonic()
    frame = divergent.render(kernel, width, height)
    quickest = min(quickest, Clock.monotonic() - start)
    if kernel.code.size < instruction_count * 99 / 100
        or frame.total != Tally { issued: 2 * pixels / 32, active: 2 * pixels }
        or frame.count_pixels(outcome => outcome == :finished(Color {})) != pixels {
      Console.print("{name}: the kernel or the frame is wrong")
      return false
    }

    if quickest < time_allowed or quickest > 3 * time_allowed { break }
  }

  Console.print("{name} at {width} by {height}: {quickest}")
  quickest < time_allowed
}

fn main() -> u8 { u8(Int(not is_cheap("rotations", 32, 4, add_rotations))) }
