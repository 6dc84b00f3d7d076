// Checks that a render's time goes on what its lanes do, and not on what they have room to do.
//
// Each case is one fractal with a great deal of something that its lanes hardly use. It has to
// render in seconds, and give the same picture as it does with little to spare.
import divergent { Builder, Frame, Options, Register }
import random
import ../samples { View, point_in_view }
import ../tests/script_checks { check }
import ../tests/usual_loop { add_escape_loop }

const side = 512
const max_passes = 100

// SPEC.md asks for a hundred million lane steps "in seconds".
const time_allowed = 10s

type Spare =
  | high_cells     // The lanes use the bottom of their memory.
  | low_cells      // They use the top.
  | cells_between  // They use a few places, all over it.
  | table_cells
  | registers       // No instruction names these.
  | constants       // This and the rest are in code that no lane runs.
  | results         // Each is written long before it's read.
  | running_totals  // Each is read before it's written, and so has to start at 0.
  | branches

fn add_unused_code(edit k: Builder, spare: Spare, amount: Size, x: Register) {
  k.begin_if("never", k.register())
  match spare {
    :registers => for _ in 0..amount { _ = k.register() }
    :constants => for n in 0..amount / 2 { _ = k.number(F64(n)) }
    :results => {
      for result in List.filled_by(amount / 4, _ => k.add(x, x)) { k.paint(result, x, x) }
    }
    :running_totals => for _ in 0..amount / 4 {
      total = k.register()
      k.emit(:binary(total, :add, total, x))
    }
    :branches => for _ in 0..amount / 4 {
      k.begin_if("unused", x)
      k.end_if()
    }
    else => {}
  }

  k.end_if()
}

// Returns the cell that a lane uses on its first pass, and how far on the next pass's is.
fn cells_used(spare: Spare, memory_size: Size) -> (Int, Int) {
  match spare {
    :low_cells => (memory_size - 1, -1)
    :cells_between => (0, memory_size / max_passes)
    else => (0, 1)
  }
}

// Draws a Julia set. Each pass adds a cell to its orbit, so one that didn't start at 0 would show.
fn julia_with(spare: Spare, amount: Size, c: (F64, F64)) -> Frame {
  memory_size = if spare is :high_cells | :low_cells | :cells_between { amount } else { max_passes }
  (first, stride) = cells_used(spare, memory_size)
  var k = Builder.new(memory_size)
  (x, y) = point_in_view(edit k, View { span: 2.5 })
  add_unused_code(edit k, spare, amount, x)

  (c_x, c_y, limit) = (k.number(c.0), k.number(c.1), k.number(F64(max_passes)))
  (passes, cell, step) = (k.register(), k.number(F64(first)), k.number(F64(stride)))
  add_escape_loop(edit k, (x, y), (c_x, c_y), :up(passes, limit), (edit body) => {
    body.emit(:binary(x, :add, x, body.load(cell)))
    body.store(cell, x)
    body.assign(cell, body.add(cell, step))
  })

  k.paint(k.divide(passes, limit), x, k.look_up(k.register()))

  table = List.filled(if spare is :table_cells { amount } else { 1 }, 0.5)
  divergent.render(k.finish(), side, side, Options { table })
}

// To try other cases, pass a seed.
fn main() {
  var rng = random.new(Env.args().first()?.to_int() else 0)
  for spare in Spare.all {
    amount = 1_000_000 + rng.below(100_000)
    c = (-0.8 + 0.02 * rng.float(), 0.15 + 0.01 * rng.float())

    start = Clock.monotonic()
    frame = julia_with(spare, amount, c)
    elapsed = Clock.monotonic() - start
    lane_steps = 32 * frame.total.issued
    Console.print("{spare.name}: {lane_steps.with_commas()} lane steps in {elapsed}")

    check(lane_steps >= 100_000_000, "the picture is as much work as SPEC.md speaks of")
    check(elapsed < time_allowed, "it renders in seconds")
    check(
      frame.image().colors == julia_with(spare, max_passes, c).image().colors,
      "it's the same with little to spare",
    )
  }
}
