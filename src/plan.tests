import ./builder { Builder }
import ./planner { empty_plan }
import ../tests/rigs { usual_plan }
import ../tests/usual_loop { add_escape_loop }

// An escape-time loop, and then a load. It has an op of each kind that counts steps.
fn sample() -> Kernel {
  var k = Builder.new(memory_size: 1)
  (x, y, c) = (k.register(), k.register(), k.input(:column))
  add_escape_loop(edit k, (x, y), (c, c), :uncounted)
  k.paint(k.load(c), x, y)
  k.finish() catch mistake { panic("{mistake}") }
}

test "a plan follows its own kernel, and no other" {
  kernel = sample()
  expect usual_plan(kernel).follows(kernel) and empty_plan(kernel).follows(kernel)
  expect not usual_plan(kernel).follows(Builder.new().finish())
}

type Slip =
  | miscounted_jump
  | misdirected_jump
  | stale_entry
  | swapped_sides
  | miscounted_branch
  | misplaced_fault
  | missing_aim
  | short_reach
  | short_pass
  | early_exit
  | wrong_rejoin

test "a plan that miscounts or misdirects its lanes is refused" {
  slip = each(Slip.all)
  var plan = usual_plan(sample())
  for edit op in plan.ops {
    if slip is :missing_aim and op.action is :aim { op.action = :paint }
    match edit op.action {
      :jump(link) if slip is :miscounted_jump => link.steps += 1
      :jump(link) if slip is :misdirected_jump => link.to = 0
      :jump(link) if slip is :stale_entry => link.entry = none
      :branch_norm_more(exit) if slip is :swapped_sides => exit.flip = ~exit.flip
      :branch_norm_more(exit) if slip is :miscounted_branch => exit.steps -= 1
      :load(access) if slip is :misplaced_fault => access.at += 1
      else => {}
    }
  }

  match slip {
    :short_reach => plan.entries[0] = Entry {
      ..(plan.entries[0] else panic("0 is a head")),
      reach: 1,
    }
    :short_pass => plan.escape_loops[0].steps_per_pass -= 1
    :early_exit => plan.escape_loops[0].steps_to_exit -= 1
    :wrong_rejoin => plan.escape_loops[0].rejoin += 1
    else => {}
  }

  expect not plan.follows(sample())
}

// A Julia set, with an effect that's switched off before its constants.
test "a skipped block with many registers doesn't take a later loop off the fast path" {
  var k = Builder.new()
  (x, y) = (k.input(:column), k.input(:row))
  k.begin_if("effect", k.register())
  for total in List.filled_by(300, _ => k.register()) { k.emit(:binary(total, :add, total, x)) }
  k.end_if()

  c = k.number(0.3)
  add_escape_loop(edit k, (x, y), (c, c), :uncounted)
  k.paint(x, y, y)
  expect usual_plan(k.finish()).escape_loops.size == 1
}
