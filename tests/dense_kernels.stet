// Generates kernels that give a planner the most chances to go wrong. They reuse a few registers,
// trade their values, nest formulas, share parts of them, and read results after a branch.
import random
import ./drawn_jumps { Jumps, accepted_kernel }
import ../src/builder { Builder }
import ../src/kernel { Kernel }
import ../src/operations { Binary, Input, Register, Unary }

const variable_count = 5
const stack_cells = 8

const numbers: List<F64> = [0.0, -0.0, 1.0, 1.0, -1.0, 2.0, 2.0, 3.0, 0.5, 0.3, 9.0, 1e-20, 1e308]

type Maker {
  k: Builder,
  rng: random.Rng,
  jumps: Jumps,
  variables: List<Register>,
  results: List<Register> = [],  // A lane may read one of these before it's been worked out.
  pointer: Register,
}

pub fn dense_kernel(seed: u32) -> Kernel {
  var k = Builder.new(memory_size: stack_cells + variable_count + 2)
  variables = List.filled_by(variable_count, _ => k.register())
  pointer = k.register()
  accepted_kernel(jumps => {
    var maker = Maker { k, rng: random.new(seed), jumps, variables, pointer }
    maker.write()
    maker.k
  })
}

fn Maker.write(edit self) {
  column = @k.input(:column)
  for at in 0..3 {
    @k.assign(@variables[at], @k.subtract(@k.divide(column, @k.number(9.0 + F64(at))), @number()))
  }

  spread = [40.0, 12.0, 4.0][@rng.below(3)]
  @k.assign(
    @pointer,
    @k.unary(:floor, @k.divide(@k.add(column, @k.number(9.0)), @k.number(spread))),
  )

  labels = List.filled_by(1 + @rng.below(4), _ => @k.label())
  end = @k.label()
  for label in labels {
    @k.place(label)
    for _ in 0..@rng.below(9) {
      target = if @rng.chance(0.4) { end } else { labels[@rng.below(labels.size)] }
      match @rng.below(20) {
        0..=2 => @k.branch_if("if", @condition(), target)
        3..=4 => @k.branch_unless("unless", @condition(), target)
        5 => @jumps.add(edit @k, target)
        else => @statement()
      }
    }
  }

  // Memory shows every bit of what the registers end with.
  @k.place(end)
  for at, register in copy @variables + List.filled_by(2, _ => @operand()) {
    if @rng.chance(0.8) { @k.store(@k.number(F64(stack_cells + at)), register) }
  }
}

fn Maker.statement(edit self) {
  (a, b, c) = (@variable(), @variable(), @variable())
  match @rng.below(13) {
    0..=2 => @k.assign(a, @formula(3))
    3 => @k.emit(:binary(a, @arithmetic(), @formula(2), @operand()))
    4 => {
      saved = @k.unary(:same, a)
      for (to, from) in [(a, b), (b, c), (c, saved)] { @k.assign(to, from) }
    }
    5..=6 => for _ in 0..1 + @rng.below(3) {
      @k.store(@pointer, @operand())
      @move_pointer(:add)
    }
    7..=8 => for _ in 0..1 + @rng.below(3) {
      @move_pointer(:subtract)
      if @rng.chance(0.5) { @k.emit(:load(a, @pointer)) } else { @results.push(@k.load(@pointer)) }
    }
    9 => @k.paint(@formula(1), a, @k.look_up(@k.unary(:floor, @k.unary(:abs, b))))
    10 => if @rng.chance(0.5) { @k.emit(:random(a)) } else { @results.push(@k.random()) }
    else => @square(a, b)
  }
}

fn Maker.move_pointer(edit self, op: Binary) {
  distance = if @rng.chance(0.8) { @k.number(1.0) } else { @number() }
  @k.emit(:binary(@pointer, op, @pointer, distance))
}

// Squares x + y i and adds something, in one of the many ways that a person might, or nearly so.
fn Maker.square(edit self, x: Register, y: Register) {
  (xx, yy) = (@k.multiply(x, x), @k.multiply(y, y))
  (p, q) = (@maybe_abs(x), @maybe_abs(if @rng.chance(0.9) { y } else { @operand() }))
  cross = match @rng.below(5) {
    0 => @k.multiply(@k.add(p, p), q)
    1 => @k.multiply(p, @k.multiply(q, @k.number(2.0)))
    2 => @k.multiply(@k.multiply(@number(), p), q)
    3 => @k.multiply(@number(), @maybe_abs(@k.multiply(p, q)))
    else => {
      product = @k.multiply(q, p)
      @k.add(product, product)
    }
  }

  @results.extend([xx, cross, @k.add(xx, yy)])
  @k.emit(:binary(y, @arithmetic(), @maybe_abs(cross), @operand()))
  @k.emit(:binary(x, @arithmetic(), @k.subtract(xx, yy), @operand()))
}

fn Maker.maybe_abs(edit self, a: Register) -> Register {
  if @rng.chance(0.25) { @k.unary(:abs, a) } else { a }
}

// allow(may-not-terminate): It goes deeper only by chance, and less often than it stops.
fn Maker.condition(edit self) -> Register {
  if @rng.chance(0.2) { return @formula(2) }
  if @rng.chance(0.2) {
    (first, second) = (@condition(), @condition())
    if @rng.chance(0.5) {
      return @k.select(first, second, @k.number([0.0, -0.0, 1.0][@rng.below(3)]))
    }

    return @k.binary([Binary.multiply, :min, :max][@rng.below(3)], first, second)
  }

  op = [Binary.less, :less, :at_most, :equal][@rng.below(4)]
  (a, b) = (if @rng.chance(0.3) { @norm() } else { @formula(1) }, @operand())
  condition = if @rng.chance(0.5) { @k.binary(op, a, b) } else { @k.binary(op, b, a) }
  @results.push(condition)
  condition
}

fn Maker.norm(edit self) -> Register {
  (x, y) = (@operand(), @operand())
  @k.add(@k.multiply(x, x), @k.multiply(y, y))
}

fn Maker.formula(edit self, depth: Int) -> Register {
  if depth <= 0 or @rng.chance(0.2) { return @operand() }

  a = @formula(depth - 1)
  made = match @rng.below(10) {
    0 => @k.unary(Unary.all[@rng.below(Unary.all.size)], a)
    1 => @k.binary(Binary.all[@rng.below(Binary.all.size)], a, @formula(depth - 1))
    2 => @k.select(@condition(), a, @operand())
    3 => @k.unary(:abs, a)
    4 => @k.binary(@arithmetic(), a, @norm())
    else => @k.binary(@arithmetic(), a, @formula(depth - 1))
  }

  @results.push(made)
  made
}

fn Maker.arithmetic(edit self) -> Binary {
  [Binary.add, :add, :subtract, :subtract, :multiply][@rng.below(5)]
}

fn Maker.operand(edit self) -> Register {
  match @rng.below(12) {
    0..=1 => @number()
    2 => @k.input(Input.all[@rng.below(Input.all.size)])
    3 => @pointer
    4..=5 if not @results.is_empty() => @results[@rng.below(@results.size)]
    else => @variable()
  }
}

fn Maker.variable(edit self) -> Register { @variables[@rng.below(variable_count)] }

fn Maker.number(edit self) -> Register { @k.number(numbers[@rng.below(numbers.size)]) }
