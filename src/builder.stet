// Builds a kernel by calls. A call that computes adds one instruction, and returns a new register
// for its result. Mistakes are reported by `finish`, so that the other calls can be nested freely.
import ./kernel { Branch, Instruction, Kernel, Position }
import ./operations { Binary, Input, Operation, Register, Unary }
import ./outline { Outliner }

// A place to jump to. Like a register, it only has meaning for the builder that made it.
pub type Label { number: Size }

pub type BuildError =
  | unplaced_label(at: Position)      // The instruction here goes to a label that wasn't placed.
  | label_placed_twice(at: Position)  // This is the second place.
  | foreign_label(at: Position)
  | foreign_register(at: Position)
  | unmatched_call(at: Position)  // An else, an end or a break doesn't fit the open blocks.
  | unended_block(at: Position)   // The if or the loop that begins here has no end.
  | no_section_to_end(at: Position)
  | unended_section(at: Position)  // The innermost section that has no end begins here.
  | no_way_out(at: Position)       // A path from the start comes to this loop, and none leaves it.

BuildError is Shown {
  fn text(self) -> Text {
    match self {
      :unplaced_label(at) => "instruction {at} goes to a label that was never placed"
      :label_placed_twice(at) => "a label is placed for a second time at instruction {at}"
      :foreign_label(at) => "the label at instruction {at} is from another builder"
      :foreign_register(at) => "instruction {at} has a register from another builder"
      :unmatched_call(at) => "the else, end or break at instruction {at} has no block to match"
      :unended_block(at) => "the if or loop that begins at instruction {at} is never ended"
      :no_section_to_end(at) => "there is no section to end at instruction {at}"
      :unended_section(at) => "the section that begins at instruction {at} is never ended"
      :no_way_out(at) => "the loop at instruction {at} has no way out"
    }
  }
}

// An instruction whose label may not have been placed yet.
type Draft =
  | compute(Operation)
  | jump(Label)
  | branch(name: Text, condition: Register, jumps_if: Bool, to: Label)
  | halt

// An if or a loop that has begun and not ended. Its `end` label isn't placed yet.
type Block { kind: BlockKind, begins_at: Position, end: Label }
type BlockKind = if_side | else_side | loop_body(top: Label)

pub type Builder {
  memory_size: Size,
  drafts: List<Draft> = [],
  places: List<Position?> = [],  // Where each label is.
  register_count: Size = 0,
  open_blocks: List<Block> = [],
  sections: Outliner = Outliner.new(),
  first_mistake: BuildError? = none,
}

// Each lane will have `memory_size` cells of its own to load and store, which start at 0.
pub fn Builder.new(memory_size: Size = 0) -> Builder { Builder { memory_size } }

// Returns a new register, and adds no instruction.
pub fn Builder.register(edit self) -> Register {
  @register_count += 1
  Register.numbered(@register_count - 1)
}

// Adds any operation. Unlike the calls below, this can write its result to an existing register.
pub fn Builder.emit(edit self, operation: Operation) {
  @check_registers(operation.registers())
  @drafts.push(:compute(operation))
}

fn Builder.emit_to_new(edit self, operation_for: fn(Register) -> Operation) -> Register {
  to = @register()
  @emit(operation_for(to))
  to
}

pub fn Builder.number(edit self, value: F64) -> Register { @emit_to_new(to => :set(to, value)) }

pub fn Builder.input(edit self, input: Input) -> Register { @emit_to_new(to => :input(to, input)) }

// Draws a fresh number each time that it's run, which is at least 0 and less than 1.
pub fn Builder.random(edit self) -> Register { @emit_to_new(to => :random(to)) }

pub fn Builder.unary(edit self, op: Unary, a: Register) -> Register {
  @emit_to_new(to => :unary(to, op, a))
}

pub fn Builder.binary(edit self, op: Binary, a: Register, b: Register) -> Register {
  @emit_to_new(to => :binary(to, op, a, b))
}

pub fn Builder.add(edit self, a: Register, b: Register) -> Register { @binary(:add, a, b) }

pub fn Builder.subtract(edit self, a: Register, b: Register) -> Register {
  @binary(:subtract, a, b)
}

pub fn Builder.multiply(edit self, a: Register, b: Register) -> Register {
  @binary(:multiply, a, b)
}

pub fn Builder.divide(edit self, a: Register, b: Register) -> Register { @binary(:divide, a, b) }

pub fn Builder.less(edit self, a: Register, b: Register) -> Register { @binary(:less, a, b) }

// Chooses between two values without a branch, so that no lane is left idle.
pub fn Builder.select(
  edit self,
  condition: Register,
  if_true: Register,
  if_false: Register,
) -> Register {
  @emit_to_new(to => :select(to, condition, if_true, if_false))
}

pub fn Builder.assign(edit self, to: Register, from: Register) { @emit(:unary(to, :same, from)) }

// Reads a cell of the lane's own memory. An address that isn't a cell's number stops the lane.
pub fn Builder.load(edit self, address: Register) -> Register {
  @emit_to_new(to => :load(to, address))
}

pub fn Builder.store(edit self, address: Register, from: Register) { @emit(:store(address, from)) }

// Reads a cell of the table that the render was given.
pub fn Builder.look_up(edit self, address: Register) -> Register {
  @emit_to_new(to => :look_up(to, address))
}

// Sets the pixel's color from three levels between 0 and 1. The lane goes on, and may paint again.
pub fn Builder.paint(edit self, red: Register, green: Register, blue: Register) {
  @emit(:paint(red, green, blue))
}

// Returns a new label, which can be jumped to before it's placed.
pub fn Builder.label(edit self) -> Label {
  @places.push(none)
  Label { number: @places.size - 1 }
}

// Puts the label at the next instruction.
pub fn Builder.place(edit self, label: Label) {
  if label.number >= @places.size {
    @note(:foreign_label(@drafts.size))
  } else if @places[label.number] is not none {
    @note(:label_placed_twice(@drafts.size))
  } else {
    @places[label.number] = @drafts.size
  }
}

pub fn Builder.jump(edit self, to: Label) {
  @check_label(to)
  @drafts.push(:jump(to))
}

// Sends the lanes whose condition is true to the label. The name is for the report of idle lanes.
pub fn Builder.branch_if(edit self, name: Str, condition: Register, to: Label) {
  @branch(name, condition, true, to)
}

pub fn Builder.branch_unless(edit self, name: Str, condition: Register, to: Label) {
  @branch(name, condition, false, to)
}

fn Builder.branch(edit self, name: Str, condition: Register, jumps_if: Bool, to: Label) {
  @check_registers([condition])
  @check_label(to)
  @drafts.push(:branch(name, condition, jumps_if, to))
}

// Jumps to the end of the kernel.
pub fn Builder.halt(edit self) { @drafts.push(:halt) }

// The instructions from here to the matching `begin_else` or `end_if` run if the condition is true.
pub fn Builder.begin_if(edit self, name: Str, condition: Register) {
  end = @label()
  @open_blocks.push(Block { kind: :if_side, begins_at: @drafts.size, end })
  @branch_unless(name, condition, end)
}

pub fn Builder.begin_else(edit self) {
  some(Block { kind: :if_side, begins_at, end: else_start }) =
    @open_blocks.pop() else return @note(:unmatched_call(@drafts.size))

  end = @label()
  @jump(end)
  @place(else_start)
  @open_blocks.push(Block { kind: :else_side, begins_at, end })
}

pub fn Builder.end_if(edit self) {
  match @open_blocks.pop() {
    some(Block { kind: :if_side | :else_side, end, .. }) => @place(end)
    else => @note(:unmatched_call(@drafts.size))
  }
}

// The instructions from here to the matching `end_loop` repeat until the lane breaks out.
pub fn Builder.begin_loop(edit self) {
  (top, end) = (@label(), @label())
  @place(top)
  @open_blocks.push(Block { kind: :loop_body(top), begins_at: @drafts.size, end })
}

pub fn Builder.end_loop(edit self) {
  some(Block { kind: :loop_body(top), end, .. }) =
    @open_blocks.pop() else return @note(:unmatched_call(@drafts.size))

  @jump(top)
  @place(end)
}

// Leaves the innermost loop, even from inside an if.
pub fn Builder.break_if(edit self, name: Str, condition: Register) {
  @break_when(name, condition, true)
}

pub fn Builder.break_unless(edit self, name: Str, condition: Register) {
  @break_when(name, condition, false)
}

fn Builder.break_when(edit self, name: Str, condition: Register, breaks_if: Bool) {
  match @open_blocks.last_where(block => block.kind is :loop_body(_))?.end {
    some(end) => @branch(name, condition, breaks_if, end)
    none => @note(:unmatched_call(@drafts.size))
  }
}

// The instructions from here to the matching `end_section` are counted under this name. Sections
// nest in each other, but needn't line up with ifs or loops.
pub fn Builder.begin_section(edit self, name: Str) { @sections.begin(name, @drafts.size) }

pub fn Builder.end_section(edit self) {
  if not @sections.end(@drafts.size) { @note(:no_section_to_end(@drafts.size)) }
}

// Returns the kernel, or fails with the first mistake that was made in building it.
pub fn Builder.finish(self) -> Kernel fails BuildError {
  if @first_mistake is some(mistake) { fail mistake }
  if @open_blocks.last() is some(block) { fail :unended_block(block.begins_at) }
  if @sections.unended() is some(at) { fail :unended_section(at) }

  var code = List<Instruction>(), branches = List<Branch>()
  for at, draft in @drafts {
    match draft {
      :compute(operation) => code.push(:compute(operation))
      :jump(label) => code.push(:jump(@target(label, at)))
      :halt => code.push(:jump(@drafts.size))
      :branch(name, condition, jumps_if, label) => {
        target = @target(label, at)
        (if_true, if_false) = if jumps_if { (target, at + 1) } else { (at + 1, target) }
        code.push(:branch(branches.size))
        branches.push(Branch { name, at, condition, if_true, if_false })
      }
    }
  }

  outline = @sections.finish(code.size)
  Kernel.assemble(code, branches, outline, @register_count, @memory_size) catch refusal {
    fail :no_way_out(refusal.at)
  }
}

fn Builder.target(self, label: Label, at: Position) -> Position fails BuildError {
  @places[label.number] else fail :unplaced_label(at)
}

fn Builder.check_label(edit self, label: Label) {
  if label.number >= @places.size { @note(:foreign_label(@drafts.size)) }
}

fn Builder.check_registers(edit self, registers: [Register]) {
  if registers.any(register => register.number >= @register_count) {
    @note(:foreign_register(@drafts.size))
  }
}

fn Builder.note(edit self, take mistake: BuildError) {
  if @first_mistake is none { @first_mistake = mistake }
}
