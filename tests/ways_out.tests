// Checks which loops `finish` refuses for having no way out, and what becomes of the others.
import divergent {
  BranchTally, BuildError, Builder, Color, Frame, Kernel, Options, Register, Tally,
}
import random

// Returns a builder whose first instruction reads the column, and the register that has it.
fn begin() -> (Builder, Register) {
  var k = Builder.new()
  column = k.input(:column)
  (k, column)
}

fn empty_loop(edit k: Builder) {
  k.begin_loop()
  k.end_loop()
}

fn loop_around_an_if(has_break: Bool) -> Builder {
  var (k, column) = begin()
  k.begin_loop()
  k.begin_if("inner", column)
  k.paint(column, column, column)
  k.end_if()
  if has_break { k.break_if("never", k.register()) }
  k.end_loop()
  k
}

fn render_row(kernel: Kernel) -> Frame {
  divergent.render(kernel, 32, 1, Options { step_limit: 100, patch_shape: :shape_32x1 })
}

test "a loop whose break was forgotten is refused" {
  expect loop_around_an_if(has_break: false).finish() fails :no_way_out(1)
}

expect "{BuildError.no_way_out(1)}" == "the loop at instruction 1 has no way out"

test "a loop whose break is never taken is stopped, and lanes rejoin inside it" {
  kernel = loop_around_an_if(has_break: true).finish()
  frame = render_row(kernel)
  expect frame.count_pixels(outcome => outcome is :runaway(_)) == 32
  expect frame.total == Tally { issued: 125, active: 3200, idle_at_branches: 25, idle_stopped: 775 }
  expect kernel.rejoin_point(kernel.branches[0]) == 3
  expect frame.branches[0].tally == BranchTally { issued: 33, splits: 25, idle: 25 }
}

test "the mistake names the loop that can't be left, and not one before it" {
  var (k, column) = begin()
  k.begin_loop()
  k.break_if("leave", column)
  k.end_loop()
  empty_loop(edit k)
  expect k.finish() fails :no_way_out(3)
}

test "an outer loop's break is no way out of the inner one" {
  var (k, column) = begin()
  k.begin_loop()
  k.break_if("leave", column)
  empty_loop(edit k)
  k.end_loop()
  expect k.finish() fails :no_way_out(2)
}

test "an inner loop's break is no way out of the outer one" {
  var (k, column) = begin()
  k.begin_loop()
  k.paint(column, column, column)
  k.begin_loop()
  k.break_if("leave", column)
  k.end_loop()
  k.end_loop()
  expect k.finish() fails :no_way_out(1)
}

test "a loop is refused even on a side that no lane would take, and the first is named" {
  var (k, _) = begin()
  k.begin_if("never", k.register())
  empty_loop(edit k)
  if each(false, true) {
    k.begin_else()
    empty_loop(edit k)
  }

  k.end_if()
  expect k.finish() fails :no_way_out(2)
}

test "a loop of labels is named by its lowest position, once there's no other mistake" {
  var (k, column) = begin()
  (a, b) = (k.label(), k.label())
  k.jump(b)
  k.place(a)
  k.paint(column, column, column)
  k.place(b)
  k.jump(a)
  expect k.finish() fails :no_way_out(2)
  k.begin_if("if", column)
  expect k.finish() fails :unended_block(4)
  k.end_if()
  k.jump(k.label())
  expect k.finish() fails :unplaced_label(5)
  k.place(a)
  expect k.finish() fails :label_placed_twice(6)
}

test "a loop that no path comes to needs no way out" {
  var (k, _) = begin()
  k.halt()
  empty_loop(edit k)

  frame = render_row(k.finish())
  for column in 0..32 {
    pixel = frame.pixel(column, 0)
    expect pixel.outcome == :finished(Color {}) and pixel.active == 2
  }
}

test "branches that no path comes to keep their rejoin points" {
  var (k, column) = begin()
  k.halt()
  k.begin_loop()
  k.begin_if("can't end", column)
  k.end_if()
  k.end_loop()
  k.begin_if("can end", column)
  k.paint(column, column, column)
  k.end_if()
  k.paint(column, column, column)

  kernel = k.finish()
  expect kernel.branches.map(branch => kernel.rejoin_point(branch)) == [7, 6]
}

test "a halt is a way out" {
  var (k, column) = begin()
  k.begin_loop()
  k.begin_if("halt", column)
  k.halt()
  k.end_if()
  k.end_loop()

  frame = render_row(k.finish())
  expect frame.pixel(0, 0).outcome == :runaway(3)
  for other in 1..32 {
    pixel = frame.pixel(other, 0)
    expect pixel.outcome == :finished(Color {}) and pixel.active == 3
  }
}

// The plain version follows the rule's words, on a kernel that's only its jumps and branches.
type Line = paint | halt | jump(to: Int) | branch(to: Int)

// Returns every position that a path from this one can come to, including itself.
fn places_after(lines: [Line], from: Int) -> Set<Int> {
  var seen = Set<Int>(), waiting: List<Int> = [from]
  while waiting.pop() is some(at) {
    if seen.has(at) { continue }
    seen.add(at)
    match lines.get(at) {
      some(:paint) => waiting.push(at + 1)
      some(:halt) => waiting.push(lines.size)
      some(:jump(to)) => waiting.push(to)
      some(:branch(to)) => waiting.extend([at + 1, to])
      none => {}
    }
  }

  seen
}

fn plain_mistake(lines: [Line]) -> BuildError? {
  after = List.filled_by(lines.size + 1, at => places_after(lines, at))
  if after[0].all(at => after[at].has(lines.size)) { return none }
  lowest = after[0].keys().filter(at => after[at].all(later => after[later].has(at))).min()
  :no_way_out(lowest else panic("a path that can't end comes to a loop"))
}

fn mistake_in(lines: [Line]) -> BuildError? {
  var k = Builder.new()
  (labels, flag) = (List.filled_by(lines.size + 1, _ => k.label()), k.register())
  for at, line in lines {
    k.place(labels[at])
    match line {
      :paint => k.paint(flag, flag, flag)
      :halt => k.halt()
      :jump(to) => k.jump(labels[to])
      :branch(to) if at % 2 == 0 => k.branch_if("if", flag, labels[to])
      :branch(to) => k.branch_unless("unless", flag, labels[to])
    }
  }

  k.place(labels[lines.size])
  _ = k.finish() catch mistake { return mistake }
  none
}

test "every kernel of up to four instructions is refused just as the rule says" {
  size = each(0..=4)
  var choices: List<Line> = [:paint, :halt]
  for to in 0..=size { choices.extend([:jump(to), :branch(to)]) }
  for number in 0..choices.size.pow(size) {
    lines = List.filled_by(size, at => choices[number / choices.size.pow(at) % choices.size])
    expect mistake_in(lines) == plain_mistake(lines)
  }
}

test "a tangled kernel is refused just as the rule says" (seed: u32) {
  var rng = random.new(seed), lines = List<Line>()
  size = rng.below(40)
  for at in 0..size {
    // Short hops make many small loops, of which some lead to others.
    to = if rng.chance(0.6) { (at + rng.below(7) - 3).clamp(0, size) } else { rng.below(size + 1) }
    lines.push(match rng.below(20) {
      0 => :halt
      1..=4 => :jump(to)
      5..=14 => :branch(to)
      else => :paint
    })
  }

  expect mistake_in(lines) == plain_mistake(lines)
}
