// What an operation does in one lane that runs alone, with no mask. The claims about thirty-two
// lanes are stated in these terms. None of this is compiled, and it calls none of the processor's
// code.
part kernel_model, noise_model, op_model

import ./kernel { Kernel, every_step_keeps_a_way_out }
import ./operations { Binary, Input, Operation, Unary }
import ./plan { Action, Op, Plan, Square }
import ./post_dominators { nowhere }
import ./rgb { Color }

pub spec data LaneState { registers: [F64], memory: [F64], color: Color, stream: u64 }

// What one lane can read and can't change.
pub spec data Viewpoint { column: F64, row: F64, width: F64, height: F64, table: [F64], seed: Int }

// Returns the lane's state after the operation. A bad address leaves it as it was.
pub spec fn LaneState.after(self, operation: Operation, view: Viewpoint) -> LaneState {
  match operation {
    :set(to, value) => @with_register(to.number, value)
    :input(to, input) => @with_register(to.number, view.value_of(input))
    :random(to) => @drawn(to.number)
    :unary(to, op, a) => @with_register(to.number, unary_value(op, @register(a.number)))
    :binary(to, op, a, b) => {
      @with_register(to.number, binary_value(op, @register(a.number), @register(b.number)))
    }
    :select(to, condition, a, b) => {
      @with_register(
        to.number,
        @register(if @is_true(condition.number) { a.number } else { b.number }),
      )
    }
    :load(to, address) => @loaded(to.number, @memory, @register(address.number))
    :look_up(to, address) => @loaded(to.number, view.table, @register(address.number))
    :store(address, from) => @stored(@register(address.number), @register(from.number))
    :paint(red, green, blue) => @painted(red.number, green.number, blue.number)
  }
}

pub spec fn LaneState.has_bad_address(self, operation: Operation, view: Viewpoint) -> Bool {
  match operation {
    :load(_, address) | :store(address, _) =>
      cell_named(@register(address.number), @memory.size) is none
    :look_up(_, address) => cell_named(@register(address.number), view.table.size) is none
    else => false
  }
}

pub spec fn LaneState.register(self, number: Int) -> F64 { @registers.get(number) else 0.0 }

pub spec fn LaneState.is_true(self, number: Int) -> Bool { not (@register(number) == 0.0) }

pub spec fn LaneState.with_register(self, number: Int, value: F64) -> LaneState {
  if not 0 <= number < @registers.size { return self }
  LaneState { ..self, registers: @registers.with_item_at(number, value) }
}

pub spec fn LaneState.loaded(self, to: Int, cells: [F64], address: F64) -> LaneState {
  if cell_named(address, cells.size) is some(cell) { @with_register(to, cells[cell]) } else { self }
}

pub spec fn LaneState.stored(self, address: F64, value: F64) -> LaneState {
  cell = cell_named(address, @memory.size) else return self
  LaneState { ..self, memory: @memory.with_item_at(cell, value) }
}

pub spec fn LaneState.painted(self, red: Int, green: Int, blue: Int) -> LaneState {
  color = Color {
    red: brightness(@register(red)),
    green: brightness(@register(green)),
    blue: brightness(@register(blue)),
  }

  LaneState { ..self, color }
}

// Returns the cell whose number is exactly the address, among this many.
pub spec fn cell_named(address: F64, count: Int) -> Int? {
  cell = try address.to_int()
  if 0 <= cell < count and F64(cell) == address { cell } else { none }
}

// Adding 0 changes only the sign of a zero.
pub proof fn adding_zero_keeps_the_cell(address: F64, count: Int) {
  about cell_named(address + F64(i32(0)), count)
  claim cell_named(address + F64(i32(0)), count) == cell_named(address, count)
}

pub spec fn brightness(level: F64) -> u8 { u8((level * 255.0 + 0.5).to_int_clamped(0, 255)) }

pub spec fn Viewpoint.value_of(self, input: Input) -> F64 {
  match input {
    :column => @column
    :row => @row
    :width => @width
    :height => @height
  }
}

pub spec fn unary_value(op: Unary, a: F64) -> F64 {
  match op {
    :same => a
    :negate => -a
    :abs => a.abs()
    :floor => a.floor()
    :sqrt => a.sqrt()
    :log2 => a.log2()
    :sin => if a.abs() > 9007199254740992.0 { a.sin_full_range() } else { a.sin() }
    :cos => if a.abs() > 9007199254740992.0 { a.cos_full_range() } else { a.cos() }
  }
}

pub spec fn binary_value(op: Binary, a: F64, b: F64) -> F64 {
  match op {
    :add => a + b
    :subtract => a - b
    :multiply => a * b
    :divide => a / b
    :min => if a.is_nan() or b < a { b } else { a }
    :max => if a.is_nan() or b > a { b } else { a }
    :less => truth(a < b)
    :at_most => truth(a <= b)
    :equal => truth(a == b)
  }
}

spec fn truth(holds: Bool) -> F64 {
  if holds { 1.0 } else { 0.0 }
}
