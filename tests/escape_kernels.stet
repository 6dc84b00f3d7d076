// Generates escape-time loops, spelled in many ways, and with numbers that test each shortcut.
import random
import ../src/builder { Builder, Label }
import ../src/kernel { Kernel }
import ../src/operations { Binary, Register }

const odd_numbers: List<F64> = [
  0.0,
  -0.0,
  0.5,
  -1.0,
  1e-160,
  3e-162,
  5e-324,
  1e99,
  1e101,
  1e308,
  F64.infinity(),
  F64.nan(),
]

type Maker { k: Builder, rng: random.Rng, oddness: F64 }

pub fn escape_kernel(seed: u32) -> Kernel {
  var rng = random.new(seed)
  oddness = [0.0, 0.0, 0.1, 0.5][rng.below(4)]
  var maker = Maker { k: Builder.new(memory_size: 5), rng, oddness }
  maker.write()
  maker.k.finish() catch mistake { panic("{mistake}") }
}

fn Maker.write(edit self) {
  (x, y) = (@spread(0.0, 0.01), @spread(0.1, -0.01))
  (c, d) = (@spread(-0.5, 0.03), @spread(0.7, -0.02))
  (radius, one) = (@number([4.0, 2.0, 0.25][@rng.below(3)]), @k.number(1.0))
  count = match @rng.below(10) {
    0 => @k.subtract(@k.input(:column), @number(20.0))
    1..=3 => @k.select(@is_past_a_column(), @number(-9.0), @number(F64(@rng.below(4))))
    else => @number(-9.0)
  }

  bound = @number([0.0, 3.0, 2.5, -30.0][@rng.below(4)])
  (is_counted, total) = (@rng.chance(0.85), @k.register())

  // Some lanes skip the loop, and the rest are parked and woken around it.
  @k.begin_if("enter", @k.less(@k.number(F64(@rng.below(9) - 4)), @k.input(:column)))
  (top, again, done) = (@k.label(), @k.label(), @k.label())
  count_exit = if @rng.chance(0.6) { done } else { [top, again, again][@rng.below(3)] }
  @k.place(top)
  is_tested_first = @rng.chance(0.5)
  if is_counted and is_tested_first { @test_count(count, bound, count_exit) }
  (xx, yy) = (@k.multiply(x, x), @k.multiply(y, y))
  norm = if @rng.chance(0.5) { @k.add(xx, yy) } else { @k.add(yy, xx) }
  @test_norm(norm, radius, done)
  if is_counted and not is_tested_first { @test_count(count, bound, count_exit) }

  @k.emit(:binary(y, if @rng.chance(0.5) { :add } else { :subtract }, @cross(x, y), d))
  @k.emit(:binary(x, :add, @k.subtract(xx, yy), c))

  // Now and then, a pass leaves something more for the next, or for the lanes that leave on it.
  if @rng.chance(0.05) { @k.assign(norm, x) }
  if @rng.chance(0.05) { @k.assign(total, @k.add(total, xx)) }
  if is_counted {
    @k.emit(:binary(count, if @rng.chance(0.8) { :add } else { :subtract }, count, one))
  }

  @k.jump(top)

  // An exit can lead back into the loop, so that its top is where lanes rejoin.
  @k.place(again)
  @k.assign(count, @number(-5.0))
  @k.branch_if("again", if @rng.chance(0.5) { one } else { @is_past_a_column() }, top)
  if @rng.chance(0.7) { @k.jump(top) }
  @k.place(done)
  @k.end_if()

  for at, register in [x, y, count, norm, total] { @k.store(@k.number(F64(at)), register) }
}

fn Maker.is_past_a_column(edit self) -> Register {
  @k.less(@k.number(F64(@rng.below(31))), @k.input(:column))
}

fn Maker.test_norm(edit self, norm: Register, radius: Register, exit: Label) {
  op: Binary = if @rng.chance(0.5) { :less } else { :at_most }
  match @rng.below(11) {
    0..=4 => @k.branch_if("escaped", @k.binary(op, radius, norm), exit)
    5..=9 => @k.branch_unless("inside", @k.binary(op, norm, radius), exit)
    else => @k.branch_if("small", @k.binary(op, norm, radius), exit)
  }
}

fn Maker.test_count(edit self, count: Register, bound: Register, exit: Label) {
  match @rng.below(6) {
    0 => @k.branch_unless("not zero", count, exit)
    1 => @k.branch_if("equal", @k.binary(:equal, bound, count), exit)
    2 => @k.branch_if("past", @k.binary(:at_most, bound, count), exit)
    3 => @k.branch_unless("above", @k.less(bound, count), exit)
    4 => @k.branch_unless("at most", @k.binary(:at_most, count, bound), exit)
    else => @k.branch_unless("below", @k.less(count, bound), exit)
  }
}

fn Maker.cross(edit self, x: Register, y: Register) -> Register {
  two = @k.number(2.0)
  cross = match @rng.below(4) {
    0 => @k.multiply(@k.add(x, x), y)
    1 => @k.multiply(x, @k.multiply(two, y))
    2 => @k.multiply(@k.multiply(x, y), two)
    else => @k.multiply(@k.multiply(two, @k.unary(:abs, x)), @k.unary(:abs, y))
  }

  if @rng.chance(0.3) { @k.unary(:abs, cross) } else { cross }
}

// Returns a register whose value changes from lane to lane.
fn Maker.spread(edit self, start: F64, step: F64) -> Register {
  scaled = @k.multiply(@k.input(:column), @number(step * @rng.float() * 2.0))
  @k.add(scaled, @number(start))
}

fn Maker.number(edit self, usual: F64) -> Register {
  @k.number(if @rng.chance(@oddness) { odd_numbers[@rng.below(odd_numbers.size)] } else { usual })
}
