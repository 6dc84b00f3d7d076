// Finds the traces that are escape-time loops.
part of planner

// The ops of a trace that jumps back to its own head, sorted by what they do.
type LoopOps { escape: Op? = none, square: Op? = none, test: Op? = none, others: List<Op> = [] }

// Describes the trace that has just been planned, if all that one pass hands to the next is a
// complex number that it tests and squares, and perhaps a counter that it tests and moves by 1.
fn Planner.escape_loop(self, trace: Trace) -> EscapeLoop? {
  ops = try sort_loop_ops(@trace_ops)
  (test, update) = (try ops.escape, try ops.square)
  :square(square) = update.action else return none
  (exit, stays_at_radius) = try exit_when_large(test.action)
  (x, y, c, d) = (update.a, update.b, update.c, update.d)
  if (test.a, test.b) != (x, y) and (test.a, test.b) != (y, x) { return none }

  // What's added or compared must never change.
  changing = ops.others.map(op => op.to) + [x, y]
  if changing.has(c) or changing.has(d) or @value_in(test.c)?.number is none { return none }

  var counter: Counter? = none
  if ops.test is some(count_test) { counter = try @counter(count_test, ops.others, changing) }

  // The other ops are skipped on most passes, so no later pass may read what they write.
  carried = [x, y, counter?.count else x]
  if changing.any(slot => not carried.has(slot) and @value_in(slot)?.formula == :given) {
    return none
  }

  // Nor may a lane that escapes, which has to wait right there.
  branch = @kernel.branches[exit.branch]
  rejoin = @kernel.rejoin_point(branch)
  if branch.target() != rejoin or rejoin == trace.head { return none }
  for at in branch.at..trace.end {
    register = @kernel.written_at(at) else continue
    if @flow.is_live(register, rejoin) and not carried.has(Slot(register.number)) { return none }
  }

  EscapeLoop {
    head: trace.head,
    x,
    y,
    c,
    d,
    square,
    radius: test.c,
    stays_at_radius,
    exit,
    rejoin,
    steps_to_exit: Steps(branch.at + 1 - trace.head),
    steps_per_pass: Steps(trace.end - trace.head),
    counter,
  }
}

fn sort_loop_ops(ops: [Op]) -> LoopOps? {
  var sorted = LoopOps {}
  for op in ops {
    earlier: Op? = match op.action {
      :branch_norm_less(_) | :branch_norm_at_most(_) => replace(edit sorted.escape, op)
      :branch_norm_more(_) | :branch_norm_at_least(_) => replace(edit sorted.escape, op)
      :branch(_) | :branch_less(_) | :branch_at_most(_) | :branch_equal(_) =>
        replace(edit sorted.test, op)
      :square(_) => replace(edit sorted.square, op)
      :and_less | :and_norm_less | :paint | :aim | :load(_) | :store(_) | :look_up(_) => return none
      :random => return none  // A pass that skipped its draw would change all the later ones.
      else => {
        sorted.others.push(op)
        none
      }
    }

    if earlier is not none { return none }
  }

  sorted
}

// If lanes leave when their norm is large, returns the exit, and whether they stay when it's equal.
fn exit_when_large(action: Action) -> (Exit, Bool)? {
  match action {
    :branch_norm_more(exit) if exit.flip == 0 => (exit, true)
    :branch_norm_at_least(exit) if exit.flip == 0 => (exit, false)
    :branch_norm_at_most(exit) if exit.flip != 0 => (exit, true)
    :branch_norm_less(exit) if exit.flip != 0 => (exit, false)
    else => none
  }
}

fn Planner.counter(self, test: Op, others: [Op], changing: [Slot]) -> Counter? {
  change = try others.first_where(op => test.reads(op.to))
  if change.action is not :add | :subtract { return none }

  count = change.to
  amount = if change.a == count { change.b } else { change.a }
  if change.a != count and (change.b != count or change.action is :subtract) { return none }
  step = (try (try @value_in(amount)).number) * if change.action is :add { 1.0 } else { -1.0 }
  if step.abs() != 1.0 { return none }

  (exit, bound) = match test.action {
    :branch(exit) => (exit, @zeros())
    :branch_less(exit) | :branch_at_most(exit) | :branch_equal(exit) => {
      (exit, if test.a == count { test.b } else { test.a })
    }
    else => return none
  }

  if changing.has(bound) { none } else { Counter { count, step, bound, branch: exit.branch } }
}

fn Planner.value_in(self, slot: Slot) -> Value? { @values.first_where(value => value.home == slot) }
