// Chooses the ops that work out a value.
//
// Reading and writing rows costs more than arithmetic on them, so one op does two or three
// instructions' work where it can, even if a part is then worked out again for another use.
part of planner

// Returns the row that holds a value, and first adds the ops that put it there, if none have yet.
// allow(deep-input): Operands come before their value, so it's no deeper than a trace is long.
fn Planner.ready(edit self, value: ValueNumber) -> Slot {
  decreases (value + 1, 0)

  home = @values[value].home
  if not @values[value].is_ready {
    op = @op_for(value, home)
    @trace_ops.push(op)
    @values[value].is_ready = true
  }

  home
}

// Returns an op that writes the value to a row, after it has made that op's operands ready.
// allow(may-not-terminate): It takes a claim to see that this ends, and `plan_of` proves it.
fn Planner.op_for(edit self, value: ValueNumber, to: Slot) -> Op {
  decreases (value, 3)

  if @norm_parts(value) is some((x, y)) { return @op_on(:norm, to, [x, y]) }

  match @formula_left(value) {
    :given => Op.of(:same, to, [@values[value].home])
    :unary(:abs, a) if @formula_left(a) is :binary(:subtract, x, y) => @op_on(:distance, to, [x, y])
    :unary(op, a) => @op_on(unary_action(op), to, [a])
    :binary(op, a, b) => @binary_op(op, a, b, to)
    :select(condition, a, b) if @formula_left(condition) is :binary(:less, x, y) => {
      @op_on(:select_less, to, [x, y, a, b])
    }
    :select(condition, a, b) => @op_on(:select, to, [condition, a, b])
  }
}

// allow(may-not-terminate): It takes a claim to see that this ends, and `plan_of` proves it.
fn Planner.binary_op(edit self, op: Binary, a: ValueNumber, b: ValueNumber, to: Slot) -> Op {
  decreases (max(a, b) + 1, 2)

  if a != b {
    if @formula_left(a) is :binary(inner, x, y) and with_first_inside(op, inner) is some(action) {
      return @op_on(action, to, [x, y, b])
    }

    if @formula_left(b) is :binary(inner, x, y) and with_second_inside(op, inner) is some(action) {
      return @op_on(action, to, [x, y, a])
    }
  }

  @op_on(binary_action(op), to, [a, b])
}

table with_first_inside(outer: Binary, inner: Binary) -> Action? {
  :add      | :multiply => :product_plus
  :add      | :add      => :sum_plus
  :add      | :subtract => :difference_plus
  :subtract | :multiply => :product_minus
  :multiply | :add      => :sum_times
  :multiply | :subtract => :difference_times
  _         | _         => none
}

fn with_second_inside(outer: Binary, inner: Binary) -> Action? {
  if outer is not :subtract { return with_first_inside(outer, inner) }
  if inner is :multiply { :minus_product } else { none }
}

// Returns x and y, if what's left to do for the value is x * x + y * y.
fn Planner.norm_parts(self, value: ValueNumber) -> (ValueNumber, ValueNumber)? {
  claim if result is some((x, y)) { x < value and y < value }

  :binary(:add, a, b) = @formula_left(value) else return none
  (try @square_root(a), try @square_root(b))
}

// Returns x, if the value is x * x or |x| * |x|.
fn Planner.square_root(self, value: ValueNumber) -> ValueNumber? {
  if @values[value].formula is :binary(:multiply, a, b) and a == b { @without_abs(a) } else { none }
}

// How a branch's op tests its condition, and the rows that it reads to do so.
type Test = is_true | less | at_most | equal | norm_less | norm_at_most | norm_more | norm_at_least

// If the condition is that two things both hold, this also adds the op that tests the first.
fn Planner.test_for(edit self, condition: ValueNumber) -> (Test, List<Slot>) {
  some((first, second)) = @both(condition) else return @single_test(condition)
  :binary(:less, a, b) = @formula_left(first) else return @single_test(condition)

  op = match @norm_parts(a) {
    some((x, y)) => @op_on(:and_norm_less, 0, [x, y, b])
    none => @op_on(:and_less, 0, [a, b])
  }

  @trace_ops.push(op)
  @single_test(second)
}

// Returns two conditions, if this one is true just when both of them are.
fn Planner.both(self, condition: ValueNumber) -> (ValueNumber, ValueNumber)? {
  match @formula_left(condition) {
    :select(first, second, otherwise) if @values[otherwise].number == 0.0 => (first, second)
    :binary(:multiply | :min, a, b) if @is_comparison(a) and @is_comparison(b) => (a, b)
    else => none
  }
}

fn Planner.is_comparison(self, value: ValueNumber) -> Bool {
  @values[value].formula is :binary(:less | :at_most | :equal, _, _)
}

fn Planner.single_test(edit self, condition: ValueNumber) -> (Test, List<Slot>) {
  (test, operands): (Test, List<ValueNumber>) = match @formula_left(condition) {
    :binary(:less, a, b) if @norm_parts(a) is some((x, y)) => (:norm_less, [x, y, b])
    :binary(:less, a, b) if @norm_parts(b) is some((x, y)) => (:norm_more, [x, y, a])
    :binary(:less, a, b) => (:less, [a, b])
    :binary(:at_most, a, b) if @norm_parts(a) is some((x, y)) => (:norm_at_most, [x, y, b])
    :binary(:at_most, a, b) if @norm_parts(b) is some((x, y)) => (:norm_at_least, [x, y, a])
    :binary(:at_most, a, b) => (:at_most, [a, b])
    :binary(:equal, a, b) => (:equal, [a, b])
    else => (:is_true, [condition])
  }

  (test, operands.map(operand => @ready(operand)))
}

fn Test.action(self, exit: Exit) -> Action {
  match self {
    :is_true => :branch(exit)
    :less => :branch_less(exit)
    :at_most => :branch_at_most(exit)
    :equal => :branch_equal(exit)
    :norm_less => :branch_norm_less(exit)
    :norm_at_most => :branch_norm_at_most(exit)
    :norm_more => :branch_norm_more(exit)
    :norm_at_least => :branch_norm_at_least(exit)
  }
}

// Returns what's left to do for a value.
fn Planner.formula_left(self, value: ValueNumber) -> Formula {
  claim result.reads_only_before(value)

  if @values[value].is_ready { :given } else { @values[value].formula }
}

// allow(may-not-terminate): It takes a claim to see that this ends, and `plan_of` proves it.
fn Planner.op_on(edit self, action: Action, to: Slot, operands: [ValueNumber]) -> Op {
  decreases (operands.max().map(last => last + 1) else 0, 1)

  var slots = [Slot(0); 4]
  for at, operand in operands { slots[at] = @ready(operand) }
  Op.of(action, to, slots[..operands.size])
}

table unary_action(op: Unary) -> Action {
  :same   => :same
  :negate => :negate
  :abs    => :abs
  :floor  => :floor
  :sqrt   => :sqrt
  :log2   => :log2
  :sin    => :sin
  :cos    => :cos
}

table binary_action(op: Binary) -> Action {
  :add      => :add
  :subtract => :subtract
  :multiply => :multiply
  :divide   => :divide
  :min      => :min
  :max      => :max
  :less     => :less
  :at_most  => :at_most
  :equal    => :equal
}

// An op that takes the place of one instruction, or of two, gives exactly their result.
pub proof fn ops_round_as_instructions_do(
  first: Unary,
  outer: Binary,
  inner: Binary,
  x: F64,
  y: F64,
  z: F64,
) {
  spec part = binary_value(inner, x, y)
  claim identical(value_of(unary_action(first), x, x, x, x), unary_value(first, x))
  claim identical(value_of(binary_action(inner), x, y, x, x), part)
  claim if with_first_inside(outer, inner) is some(action) {
    identical(value_of(action, x, y, z, x), binary_value(outer, part, z))
  }

  claim if with_second_inside(outer, inner) is some(action) {
    identical(value_of(action, x, y, z, x), binary_value(outer, z, part))
  }
}
