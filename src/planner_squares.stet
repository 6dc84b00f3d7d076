// Finds where a trace replaces two registers with a complex number's square, plus another number.
//
// The two halves each read both registers, so as separate ops they'd also need a copy of one.
part of planner

// A register that has to be written as lanes leave a trace, and its new value.
type Write { to: Slot, value: ValueNumber }

// A value that's `term + addend` or `term - addend`.
type Sum { term: ValueNumber, addend: ValueNumber, subtracts: Bool }

// If this write is the real half of a square, returns the op that does it and the imaginary half.
fn Planner.square_op(edit self, real: Write, writes: [Write]) -> Op? {
  for real_sum in @as_sums(real.value) {
    :binary(:subtract, xx, yy) = @values[real_sum.term].formula else continue
    (some(x), some(y)) = (@square_root(xx), @square_root(yy)) else continue
    if real_sum.subtracts or x == y or not @is_old_value(x, real.to) { continue }

    imaginary = writes.first_where(write => @is_old_value(y, write.to)) else continue
    for imaginary_sum in @as_sums(imaginary.value) {
      (doubling, is_folded) = @cross_term(imaginary_sum.term, x, y) else continue
      square = Square { doubling, is_folded, subtracts_d: imaginary_sum.subtracts }

      return @op_on(:square(square), real.to, [x, y, real_sum.addend, imaginary_sum.addend])
    }
  }

  none
}

fn Planner.is_old_value(self, value: ValueNumber, register: Slot) -> Bool {
  @values[value].formula is :given and @values[value].home == register
}

fn Planner.as_sums(self, value: ValueNumber) -> List<Sum> {
  match @formula_left(value) {
    :binary(:add, a, b) => {
      [Sum { term: a, addend: b, subtracts: false }, Sum { term: b, addend: a, subtracts: false }]
    }
    :binary(:subtract, a, b) => [Sum { term: a, addend: b, subtracts: true }]
    else => []
  }
}

// Says how the value is 2 x y, if it is, and whether it has lost its sign. Rounding ignores signs,
// so it doesn't matter whether the product lost its sign or both factors did.
fn Planner.cross_term(
  self,
  value: ValueNumber,
  x: ValueNumber,
  y: ValueNumber,
) -> (Doubling, Bool)? {
  whole = @factor(value)
  :binary(:multiply, a, b) = @values[whole.core].formula else return none
  (p, q) = (@factor(a), @factor(b))
  (of_x, of_y) = if p.core == x { (p, q) } else { (q, p) }
  if of_x.core != x or of_y.core != y { return none }
  if of_x.is_unsigned != of_y.is_unsigned and not whole.is_unsigned { return none }

  doubling: Doubling = match (of_x.is_doubled, of_y.is_doubled, whole.is_doubled) {
    (true, false, false) => :x
    (false, true, false) => :y
    (false, false, true) => :product
    else => return none
  }

  (doubling, whole.is_unsigned or of_x.is_unsigned)
}

// A value that's its core, perhaps doubled, and perhaps without its sign.
type Factor { core: ValueNumber, is_doubled: Bool = false, is_unsigned: Bool = false }

fn Planner.factor(self, value: ValueNumber) -> Factor {
  unsigned = @without_abs(value)
  some(half) = @half(unsigned) else return Factor { core: unsigned, is_unsigned: unsigned != value }
  core = @without_abs(half)
  Factor { core, is_doubled: true, is_unsigned: unsigned != value or core != half }
}

// Returns x, if the value is x + x or 2 * x, which are the same for every float.
fn Planner.half(self, value: ValueNumber) -> ValueNumber? {
  match @values[value].formula {
    :binary(:add, a, b) if a == b => a
    :binary(:multiply, a, b) if @values[a].number == 2.0 => b
    :binary(:multiply, a, b) if @values[b].number == 2.0 => a
    else => none
  }
}

fn Planner.without_abs(self, value: ValueNumber) -> ValueNumber {
  if @values[value].formula is :unary(:abs, a) { a } else { value }
}
