// Checks that the search for a way out takes time in proportion to a kernel's length.
//
// Each kernel has a million branches, so a search that grew with their square would take hours.
import divergent { BuildError, Builder }
import ../tests/script_checks { check }

const branch_count = 1_000_000
const time_allowed = 10s

type Shape = loops_in_a_row | nested_loops | jump_table

fn add_branches(edit k: Builder, shape: Shape) {
  flag = k.register()
  match shape {
    :loops_in_a_row => for _ in 0..branch_count {
      k.begin_loop()
      k.break_if("leave", flag)
      k.end_loop()
    }
    :nested_loops => {
      for _ in 0..branch_count {
        k.begin_loop()
        k.break_if("leave", flag)
      }

      for _ in 0..branch_count { k.end_loop() }
    }
    :jump_table => {
      labels = List.filled_by(branch_count, _ => k.label())
      for label in labels { k.branch_if("case", flag, label) }
      for label in labels {
        k.place(label)
        k.paint(flag, flag, flag)
      }
    }
  }
}

// The loop with no way out is either around the branches, or in an if that comes after them.
fn check_refusal(shape: Shape, is_around: Bool) {
  var k = Builder.new()
  if not is_around { add_branches(edit k, shape) }
  k.begin_if("enter", k.register())
  k.begin_loop()
  if is_around { add_branches(edit k, shape) }
  k.end_loop()
  k.end_if()

  start = Clock.monotonic()
  _ = k.finish() catch mistake {
    elapsed = Clock.monotonic() - start
    Console.print("{shape.name}: found in {elapsed} that {mistake}")
    expected = BuildError.no_way_out(if is_around { 1 } else { 2 * branch_count + 1 })
    check(mistake == expected, "the loop with no way out is named")
    check(elapsed < time_allowed, "it's found in seconds")
    return
  }

  panic("{shape.name}: the kernel was accepted")
}

fn main() {
  for shape in Shape.all {
    for is_around in [false, true] { check_refusal(shape, is_around) }
  }
}
