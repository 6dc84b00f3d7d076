// Runs the kernel's own instructions one by one. Lanes do that when the picture is too small for a
// plan, and when they're near the step limit.
part of warp

// Runs up to the next head. Returns how many instructions were issued, which is at most
// `allowance`, and why it went no further.
simd fn Warp.run_singly(
  edit self,
  kernel: Kernel,
  plan: Plan,
  from: Position,
  around: Surroundings,
  allowance: Int,
  rejoin: Position,
  edit branches: [BranchTally],
  edit ledger: Ledger,
) -> (Size, Pause) {
  proved require from <= kernel.code.size, allowance >= 0
  proved require @file.fits(kernel, plan), branches.size == kernel.branches.size
  proved require plan.follows(kernel), allowance <= Size.largest()
  proved require kernel.must_pass(from, rejoin) or kernel.must_pass(from, nowhere)
  proved require ledger.is_ready(kernel.code.size)
  claim never panics except [too_many_steps]
  claim terminates
  claim @has_begun_stretch(ledger, old ledger) and ledger.has_run(result.0)
  claim result.1.is_before(kernel, plan, from, rejoin)
  claim identical(self, Warp { ..old self, file: @file })
  claim @file.differs_only_in(@active, old @file)
  claim result.1.is_sound(kernel, plan, @active, rejoin, allowance - result.0)
  claim result.0 > 0 or from == rejoin or result.1 is :out_of_steps(_)
  claim idle_of(branches) == idle_of(old branches)
  claim result.1.is_as_alone(kernel, around, @active, from, old @file, @file, result.0)

  simd512.enable()
  ledger.begin_stretch(from, @cost(1, @active.count_ones()))

  // If the loop read this from the warp, it would work out the vectors' masks for each instruction.
  active = @active
  var at = from, issued: Size = 0
  while at != rejoin and (issued == 0 or plan.entries[at] is none) {
    invariant at <= kernel.code.size and issued <= allowance and (issued > 0 or at == from)
    invariant Pause.arrived(at).is_as_alone(kernel, around, @active, from, old @file, @file, issued)
    invariant kernel.stays_before(from, at, rejoin) and idle_of(branches) == idle_of(old branches)
    invariant @has_begun_stretch(ledger, old ledger) and ledger.is_at(at, issued)
    decreases allowance - issued

    if issued >= allowance { return (issued, :out_of_steps(at)) }
    issued += 1
    proof lanes_finish_at_the_end(kernel, nowhere)
    prove every next: Position {
      if kernel.leads(at, next) { kernel.stays_before(from, next, rejoin) }
    } by {
      a_step_stays_before(kernel, at, next, rejoin)
    }

    prove at < kernel.code.size by {
      prove kernel.must_pass(at, rejoin) or kernel.must_pass(at, nowhere)
    }

    @file.note_entry(plan, at)
    match kernel.code[at] {
      :compute(operation) => {
        faulted = @file.execute(operation, active, around)
        if faulted != 0 { return (issued, :faulted(faulted, at, :instruction(at + 1))) }
        at += 1
      }
      :jump(to) => {
        at = to
        ledger.note_jump(issued, at)
      }
      :branch(index) => {
        Branch { condition, if_true, if_false, .. } = kernel.branches[index]
        branches[index].issued = as_count(branches[index].issued + 1)
        true_lanes = @file.true_lanes(condition.number) & active
        if true_lanes != 0 and true_lanes != active {
          return (
            issued,
            :disagreed(index, true_lanes, :instruction(if_true), :instruction(if_false)),
          )
        }

        side = if true_lanes != 0 { if_true } else { if_false }
        if side != at + 1 { ledger.note_jump(issued, side) }
        at = side
      }
    }
  }

  (issued, :arrived(at))
}
