import ./builder { Builder }
import ./frame { Frame, Options, render }
import ./kernel { Kernel }

// Positions 2 to 4 are its loop, which column n goes around n times, and 5 is its paint.
fn countdown() -> Kernel {
  var k = Builder.new()
  (left, one) = (k.input(:column), k.number(1.0))
  k.begin_loop()
  k.break_unless("more", left)
  k.emit(:binary(left, :subtract, left, one))
  k.end_loop()
  k.paint(one, one, one)
  k.finish()
}

fn render_row(kernel: Kernel, width: Int, options: Options = Options {}) -> Frame {
  render(kernel, width, 1, Options { ..options, patch_shape: :shape_32x1 })
}

fn steps(issued: Size, active: Size, at_branches: Size, stopped: Size, off_picture: Size) -> Tally {
  Tally {
    issued,
    active,
    idle_at_branches: at_branches,
    idle_stopped: stopped,
    idle_off_picture: off_picture,
  }
}

test "each instruction has the steps of the times that it was issued" {
  (once, in_loop) = (steps(1, 4, 0, 0, 28), steps(3, 6, 6, 0, 84))
  expect render_row(countdown(), 4).profile().instructions
    == [once, once, steps(4, 10, 6, 0, 112), in_loop, in_loop, once].map(tally => Counts { tally })
}

test "a runaway is counted at the instruction that it had no step left for" {
  profile = render_row(countdown(), 4, Options { step_limit: 7 }).profile()
  expect profile.instructions[4] == Counts { tally: steps(1, 3, 1, 0, 28), runaways: 2 }
  expect profile.instructions[5] == Counts { tally: steps(1, 2, 0, 2, 28) }

  unstarted = render_row(countdown(), 200, Options { step_limit: 0 }).profile()
  expect unstarted.instructions[0] == Counts { runaways: 200 }
}

expect render(Builder.new().finish(), 40, 40).profile().instructions.is_empty()
