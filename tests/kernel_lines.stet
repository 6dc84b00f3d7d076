// Turns a kernel back into a builder's calls, so that a generator can write it again with changes.
import ./drawn_jumps { Jumps }
import ../src/builder { Builder, Label }
import ../src/kernel { Kernel }
import ../src/operations { Operation, Register }

// An instruction whose target is a position in the original kernel.
pub type Line =
  | compute(Operation)
  | jump(to: Size)
  | branch(name: Text, condition: Register, jumps_if: Bool, to: Size)

pub fn line_at(kernel: Kernel, at: Size) -> Line {
  match kernel.code[at] {
    :compute(operation) => :compute(operation)
    :jump(to) => :jump(to)
    :branch(index) => {
      branch = kernel.branches[index]
      jumps_if = branch.if_false == at + 1
      to = if jumps_if { branch.if_true } else { branch.if_false }
      :branch(branch.name, branch.condition, jumps_if, to)
    }
  }
}

// Returns a builder that has the kernel's registers and memory, and no instructions yet.
pub fn builder_for(kernel: Kernel, extra_cells: Size = 0) -> Builder {
  var k = Builder.new(memory_size: kernel.memory_size + extra_cells)
  for _ in 0..kernel.register_count { _ = k.register() }
  k
}

// There's a label for each position in the original kernel, and one for its end.
pub fn Line.add(self, edit k: Builder, labels: [Label], jumps: Jumps = :plain) {
  match self {
    :compute(operation) => k.emit(operation)
    :jump(to) => jumps.add(edit k, labels[to])
    :branch(name, condition, true, to) => k.branch_if(name, condition, labels[to])
    :branch(name, condition, false, to) => k.branch_unless(name, condition, labels[to])
  }
}
