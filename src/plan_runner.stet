// Runs a plan's ops under one mask. Every op writes only the active lanes, even in the plan's own
// rows, so lanes that are parked in the middle of a trace can go on from there later.
part of lane_file

// Why the ops stopped running.
pub type Halt =
  | reached(head: Position)  // It's the rejoin point, or its trace might pass the allowance.
  | faulted(lanes: Mask, at: Position, next: OpNumber)
  | parted(leaving: Mask, exit: Exit, next: OpNumber)

// Runs from an op until the mask has to change, and returns how many instructions that issued.
pub inline fn LaneFile.run_ops(
  edit self,
  plan: Plan,
  first: OpNumber,
  active: Mask,
  table: [F64],
  rejoin: Position,
  allowance: Int,
  edit branches: [BranchTally],
) -> (Size, Halt) {
  require @registers.size == plan.row_count
  tested claim @differs_only_in(active, old self)

  var next: Size = first, issued: Size = 0
  loop {
    op = plan.ops[next]
    next += 1
    match op.action {
      :same => @unary(op, :same, active)
      :negate => @unary(op, :negate, active)
      :abs => @unary(op, :abs, active)
      :floor => @unary(op, :floor, active)
      :sqrt => @unary(op, :sqrt, active)
      :log2 => @unary(op, :log2, active)
      :sin => @unary(op, :sin, active)
      :cos => @unary(op, :cos, active)
      :add => @binary(op, :add, active)
      :subtract => @binary(op, :subtract, active)
      :multiply => @binary(op, :multiply, active)
      :divide => @binary(op, :divide, active)
      :min => @binary(op, :min, active)
      :max => @binary(op, :max, active)
      :less => @binary(op, :less, active)
      :at_most => @binary(op, :at_most, active)
      :equal => @binary(op, :equal, active)
      :select => {
        @write(op.to, select_row(@registers[op.a], @registers[op.b], @registers[op.c]), active)
      }
      :paint => @paint(op.a, op.b, op.c, active)
      :load(access) => {
        issued += access.steps
        faulted = @load(op.to, op.a, active)
        if faulted != 0 {
          return (issued, :faulted(faulted, access.at, OpNumber(next)))
        }
      }
      :store(access) => {
        issued += access.steps
        faulted = @store(op.a, op.b, active)
        if faulted != 0 {
          return (issued, :faulted(faulted, access.at, OpNumber(next)))
        }
      }
      :look_up(access) => {
        issued += access.steps
        faulted = @look_up(op.to, op.a, active, table)
        if faulted != 0 {
          return (issued, :faulted(faulted, access.at, OpNumber(next)))
        }
      }
      :branch(exit) => {
        issued += exit.steps
        branches[exit.branch].issued += 1
        true_lanes = @true_lanes(op.a)
        leaving = active & if exit.leaves_if { true_lanes } else { ~true_lanes }
        if leaving == active {
          next = exit.ops
        } else if leaving != 0 {
          return (issued, :parted(leaving, exit, OpNumber(next)))
        }
      }
      :jump(link) => {
        issued += link.steps
        if link.to == rejoin or issued + link.entry.reach > allowance {
          return (issued, :reached(link.to))
        }

        next = link.entry.op
      }
    }
  }
}

inline fn LaneFile.unary(edit self, op: Op, unary: Unary, active: Mask) {
  @write(op.to, unary_row(unary, @registers[op.a]), active)
}

inline fn LaneFile.binary(edit self, op: Op, binary: Binary, active: Mask) {
  @write(op.to, binary_row(binary, @registers[op.a], @registers[op.b]), active)
}
