// Makes a few small changes to a kernel. The planner looks for patterns, and a kernel that misses
// one by a single operand shows whether it asks for all that its shortcut needs.
import random
import ./drawn_jumps { Jumps, accepted_kernel }
import ./kernel_lines { Line, builder_for, line_at }
import ../src/builder { Builder }
import ../src/kernel { Kernel }
import ../src/operations { Binary, Operation, Register, Unary }

const odd_numbers: List<F64> = [
  0.0,
  -0.0,
  1.0,
  -1.0,
  2.0,
  3.0,
  0.5,
  1.5,
  -2.7,
  5e-324,
  1e-160,
  9007199254740990.0,
  1e154,
  1e308,
  F64.infinity(),
  F64.nan(),
]

// This many registers are stored at the end, so that more of a wrong plan's work shows.
const extra_cells = 2

type Editor {
  k: Builder,
  rng: random.Rng,
  lines: List<List<Line>>,  // What has become of each of the original instructions.
  at: Size = 0,             // The one that's being changed.
}

pub fn altered(kernel: Kernel, seed: u32) -> Kernel {
  lines = List<List<Line>>.filled_by(kernel.code.size, at => [line_at(kernel, at)])
  var editor = Editor { k: builder_for(kernel, extra_cells), rng: random.new(~seed), lines }
  for _ in 0..1 + editor.rng.below(3) {
    editor.choose_a_place()
    editor.change()
  }

  if editor.rng.chance(0.1) { editor.add_unused_totals() }
  accepted_kernel(jumps => {
    var writer = copy editor
    writer.write(jumps, kernel.memory_size)
    writer.k
  })
}

// Mostly chooses an instruction in the first loop, if there is one.
fn Editor.choose_a_place(edit self) {
  @at = @rng.below(@lines.size)
  for at, lines in @lines {
    if lines.last() is some(:jump(top)) and top <= at {
      if @rng.chance(0.7) { @at = top + @rng.below(at + 1 - top) }
      return
    }
  }
}

fn Editor.change(edit self) {
  some(line) = @lines[@at].pop() else return
  replacement: List<Line> = match @rng.below(12) {
    0 => []
    1 => [line] + copy @lines[@nearby()]
    2..=3 => [:compute(@new_operation()), line]
    4 => @new_branch() + [line]
    else => @changed(line)
  }

  @lines[@at].extend(replacement)
}

fn Editor.changed(edit self, line: Line) -> List<Line> {
  match line {
    :compute(:set(to, _)) if @rng.chance(0.6) => [:compute(:set(to, @odd_number()))]
    :compute(:set(to, _)) => [line] + @varying(to)
    :compute(:binary(to, op, a, b)) => [
      :compute(match @rng.below(7) {
        0 => :binary(@operand(), op, a, b)
        1..=2 => :binary(to, op, @operand(), b)
        3..=4 => :binary(to, op, a, @operand())
        5 => :binary(to, op, b, a)
        else => :binary(to, @binary(), a, b)
      }),
    ]
    :compute(:unary(to, op, _)) => [:compute(:unary(to, op, @operand()))]
    :branch(name, condition, jumps_if, to) => [
      match @rng.below(3) {
        0 => :branch(name, @operand(), jumps_if, to)
        1 => :branch(name, condition, not jumps_if, to)
        else => :branch(name, condition, jumps_if, @rng.below(@lines.size + 1))
      },
    ]
    else => [line, :compute(@new_operation())]
  }
}

// Makes what was a constant differ from lane to lane.
fn Editor.varying(edit self, to: Register) -> List<Line> {
  (column, scale) = (@k.register(), @k.register())
  [
    :compute(:input(column, :column)),
    :compute(:set(scale, [0.1, -0.25, 1.0][@rng.below(3)])),
    :compute(:binary(column, :multiply, column, scale)),
    :compute(:binary(to, :add, to, column)),
  ]
}

// Adds code that no lane runs, with so many registers that a patch clears only those that the last
// one may have written. There may also be more of them than the planner follows.
fn Editor.add_unused_totals(edit self) {
  at = if @rng.chance(0.5) { 0 } else { @rng.below(@lines.size) }
  @lines[at].push(:branch("unused", @k.register(), false, at + 1))
  for _ in 0..65 + @rng.below(300) {
    total = @k.register()
    @lines[at].push(:compute(:unary(total, :cos, total)))
  }
}

fn Editor.new_operation(edit self) -> Operation {
  to = @operand()
  match @rng.below(9) {
    0 => :paint(@operand(), @operand(), to)
    1 => :store(@k.register(), to)
    2..=3 => :unary(to, [Unary.same, :same, :abs, :negate][@rng.below(4)], @operand())
    4 => :binary(to, @binary(), @operand(), @operand())
    5 => :select(to, @operand(), to, @k.register())
    6 => :random(if @rng.chance(0.5) { to } else { @k.register() })
    else => :binary(to, @binary(), to, @operand())
  }
}

fn Editor.new_branch(edit self) -> List<Line> {
  condition = @k.register()
  [
    :compute(:binary(condition, :less, @operand(), @operand())),
    :branch("added", condition, @rng.chance(0.5), @rng.below(@lines.size + 1)),
  ]
}

fn Editor.binary(edit self) -> Binary {
  if @rng.chance(0.3) {
    Binary.all[@rng.below(Binary.all.size)]
  } else {
    [Binary.add, :subtract, :multiply][@rng.below(3)]
  }
}

fn Editor.odd_number(edit self) -> F64 { odd_numbers[@rng.below(odd_numbers.size)] }

fn Editor.nearby(edit self) -> Size { (@at + @rng.below(21) - 10).clamp(0, @lines.size - 1) }

// Returns a register that some instruction near the change uses.
fn Editor.operand(edit self) -> Register {
  some(:compute(operation)) = copy @lines[@nearby()].last() else return @k.register()
  registers = operation.registers()
  registers[@rng.below(registers.size)]
}

fn Editor.write(edit self, jumps: Jumps, first_extra_cell: Size) {
  labels = List.filled_by(@lines.size + 1, _ => @k.label())
  for at, lines in copy @lines {
    @k.place(labels[at])
    for line in lines { line.add(edit @k, labels, jumps) }
  }

  @k.place(labels[@lines.size])
  for cell in first_extra_cell..first_extra_cell + @rng.below(extra_cells + 1) {
    @k.store(@k.number(F64(cell)), @operand())
  }
}
