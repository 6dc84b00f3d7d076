// Lets a generator jump anywhere, and still get a kernel that `finish` accepts from every seed.
import ../src/builder { Builder, Label }
import ../src/kernel { Kernel }

pub type Jumps =
  | plain
  | with_way_out  // Each comes after a branch around it, which no lane takes.

pub fn Jumps.add(self, edit k: Builder, to: Label) {
  match self {
    :plain => k.jump(to)
    :with_way_out => {
      after = k.label()
      k.branch_if("never", k.register(), after)
      k.jump(to)
      k.place(after)
    }
  }
}

// If the kernel has a loop with no way out, it's written again with one. Its lanes still run away.
pub fn accepted_kernel(write: fn(Jumps) -> Builder) -> Kernel {
  write(:plain).finish() catch mistake {
    if mistake is not :no_way_out(_) { panic("{mistake}") }
    write(:with_way_out).finish() catch another { panic("{another}") }
  }
}
