// Chooses the ops that work out a value.
part of planner

// Returns the row that holds a value, and first adds the ops that put it there, if none have yet.
fn Planner.ready(edit self, value: ValueNumber) -> Slot {
  home = @values[value].home
  if not @values[value].is_ready {
    op = @op_for(value, home)
    @trace_ops.push(op)
    @values[value].is_ready = true
  }

  home
}

// Returns an op that writes the value to a row, after it has made that op's operands ready.
fn Planner.op_for(edit self, value: ValueNumber, to: Slot) -> Op {
  match @formula_left(value) {
    :given => @op_on(:same, to, [value])
    :unary(op, a) => @op_on(unary_action(op), to, [a])
    :binary(op, a, b) => @op_on(binary_action(op), to, [a, b])
    :select(condition, a, b) => @op_on(:select, to, [condition, a, b])
  }
}

// Returns what's left to do for a value.
fn Planner.formula_left(self, value: ValueNumber) -> Formula {
  if @values[value].is_ready { :given } else { @values[value].formula }
}

fn Planner.op_on(edit self, action: Action, to: Slot, operands: [ValueNumber]) -> Op {
  var slots = [Slot(0); 4]
  for at, operand in operands { slots[at] = @ready(operand) }
  Op.of(action, to, slots[..operands.size])
}

table unary_action(op: Unary) -> Action {
  :same   => :same
  :negate => :negate
  :abs    => :abs
  :floor  => :floor
  :sqrt   => :sqrt
  :log2   => :log2
  :sin    => :sin
  :cos    => :cos
}

table binary_action(op: Binary) -> Action {
  :add      => :add
  :subtract => :subtract
  :multiply => :multiply
  :divide   => :divide
  :min      => :min
  :max      => :max
  :less     => :less
  :at_most  => :at_most
  :equal    => :equal
}
