// A finished program, in the form that the processor runs.
part kernel_paths

import ./operations { Operation, Register }
import ./outline { Outline }
import ./post_dominators { Successors, nowhere }
import ./way_out

// An instruction's place in a kernel's code. The code's size stands for the end of the kernel.
pub type Position = Size

pub type Instruction =
  | compute(Operation)
  | jump(to: Position)
  | branch(index: Size)  // An index into the kernel's branches.

pub data Branch {
  name: Text,
  at: Position,
  condition: Register,
  if_true: Position,
  if_false: Position,
}

// One side of a branch is the next instruction. This returns the other.
internal fn Branch.target(self) -> Position {
  if @jumps_if_true() { @if_true } else { @if_false }
}

internal fn Branch.jumps_if_true(self) -> Bool { @if_false == @at + 1 }

// Every lane starts at the first instruction, and has finished when it reaches the end.
pub type Kernel {
  pub readonly code: List<Instruction>,
  pub readonly branches: List<Branch>,         // These are in the order of the code.
  internal readonly outline: Frozen<Outline>,  // The frames that it draws share this.
  meeting_points: List<Position>,              // Each instruction's immediate post-dominator.
  graph: ProofOnly<List<Successors>>,
  pub readonly register_count: Size,
  pub readonly memory_size: Size,    // The cells of memory that each lane has.
  internal readonly may_draw: Bool,  // Whether it has an instruction that draws a random number.
}
  where meeting_points.size == code.size
    and outline.innermost.size == code.size
    and (every at, instruction in code {
      instruction.is_sound(at, code.size, branches, register_count)
    })
    and every index, branch in branches { code.get(branch.at) == Instruction.branch(index) }
  claim @may_draw == @code.any(instruction => instruction is :compute(:random(_)))
  claim @graph.size == @code.size
  claim every at in 0..@code.size { is_node_for(@graph[at], @code[at], at, @branches) }
  claim every at in 0..@code.size {
    post_dominators.is_immediate(@graph, at, @meeting_points[at])
  }

  // Lanes that parted where there's no path to the end would never rejoin.
  claim way_out.can_always_end(@graph)

// Whether it names only positions, branches and registers that the kernel has.
fn Instruction.is_sound(
  self,
  at: Position,
  end: Position,
  branches: [Branch],
  register_count: Size,
) -> Bool {
  match self {
    :compute(operation) => operation.is_within(register_count)
    :jump(to) => to <= end
    :branch(index) => {
      branches.get(index) is some(branch)
        and branch.at == at
        and branch.condition.number < register_count
        and branch.if_true <= end
        and branch.if_false <= end
    }
  }
}

internal data NoWayOut { at: Position }

// The builder has checked that the code names only its own positions, branches and registers.
internal fn Kernel.assemble(
  take code: List<Instruction>,
  take branches: List<Branch>,
  take outline: Outline,
  register_count: Size,
  memory_size: Size,
) -> Kernel fails NoWayOut {
  claim fails == not way_out.can_always_end(graph_of(code, branches))

  // This comes first because the post-dominators can take far longer to find.
  graph = graph_of(code, branches)
  if way_out.first_closed_loop(graph) is some(at) { fail NoWayOut { at } }

  meeting_points = post_dominators.immediate(graph)
  may_draw = code.any(instruction => instruction is :compute(:random(_)))
  Kernel {
    code,
    branches,
    outline: Frozen.of(outline),
    meeting_points,
    graph: proof_only(graph),
    register_count,
    memory_size,
    may_draw,
  }
}

fn graph_of(code: [Instruction], branches: [Branch]) -> List<Successors> {
  claim result.size == code.size
  claim every at in 0..code.size { is_node_for(result[at], code[at], at, branches) }

  var graph = List<Successors>()
  for at, instruction in code {
    graph.push(match instruction {
      :compute(_) => (at + 1, at + 1)
      :jump(to) => (to, to)
      :branch(index) => (branches[index].if_true, branches[index].if_false)
    })
  }

  graph
}

// Returns where lanes that part at a branch run together again, which is its immediate
// post-dominator. That's the end of the kernel if they meet no sooner, or if no side can end.
pub fn Kernel.rejoin_point(self, branch: Branch) -> Position {
  claim @is_immediate_post_dominator(branch.at, result)

  @meeting_points[branch.at]
}

// These are in the order in which the sections were first begun.
pub fn Kernel.section_names(self) -> [Text] { @outline.names }

// Whether a lane can go from one position to the other in one step.
internal fn Kernel.leads(self, from: Position, to: Position) -> Bool {
  match @code.get(from) {
    some(:branch(index)) => @branches[index].if_true == to or @branches[index].if_false == to
    else => @only_successor(from) == to
  }
}

// Returns where an instruction leads, unless it's a branch.
internal fn Kernel.only_successor(self, at: Position) -> Position? {
  match try @code.get(at) {
    :compute(_) => at + 1
    :jump(to) => to
    :branch(_) => none
  }
}

// Returns where a jump or a branch can go, other than to the next instruction.
internal fn Kernel.target_at(self, at: Position) -> Position? {
  match @code[at] {
    :compute(_) => none
    :jump(to) => to
    :branch(index) => @branches[index].target()
  }
}

internal fn Kernel.written_at(self, at: Position) -> Register? {
  if @code[at] is :compute(operation) { operation.written() } else { none }
}

internal fn Kernel.each_read(self, at: Position, visit: fn(Register)) {
  match @code[at] {
    :compute(operation) => operation.each_read(visit)
    :jump(_) => {}
    :branch(index) => visit(@branches[index].condition)
  }
}
