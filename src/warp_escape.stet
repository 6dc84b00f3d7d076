// Keeps the warp's accounts for an escape-time loop, whose passes escape_loop.stet runs many at
// once.
part of warp

// Runs whole passes of the loop, and then counts them, and parks each lane that escaped from the
// step at which it did.
inline fn Warp.run_escape_loop(
  edit self,
  kernel: Kernel,
  plan: Plan,
  escape: EscapeLoop,
  allowance: Size,
  edit branches: [BranchTally],
  edit ledger: Ledger,
) {
  proved require plan.follows(kernel), plan.loop_follows(kernel, escape)
  spec exit_goal = kernel.goal_of(escape.exit.branch)
  proved require kernel.must_pass(escape.head, exit_goal),
    kernel.must_pass(escape.rejoin, exit_goal)
  proved require is_nested(kernel, plan, @splits),
    kernel.must_pass(exit_goal, goal(kernel, @splits))
  proved require @file.fits(kernel, plan), branches.size == kernel.branches.size
  proved require @active != 0, escape.is_within(plan.row_count)
  proved require ledger.is_ready(kernel.code.size)
  claim never panics except [too_many_steps]
  claim terminates
  claim has_booked(ledger, old ledger, @spent(), (old self).spent())
  claim is_nested(kernel, plan, @splits)
  claim goal(kernel, @splits) == exit_goal or goal(kernel, @splits) == goal(kernel, old @splits)
  claim @file.differs_only_in(old @active, old @file)
  claim @has_looped(old self, place_after(proof_only(kernel), plan, escape.exit), allowance)
  claim @has_charged(old self, idle_of(branches), idle_of(old branches))
  claim @stops == old @stops

  @file.run_passes(escape, @active, allowance / escape.steps_per_pass, edit @passes)
  branches[escape.exit.branch].issued =
    as_count(branches[escape.exit.branch].issued + @passes.count)
  branches[escape.exit.branch].splits =
    as_count(branches[escape.exit.branch].splits + @passes.departures().size)
  if escape.counter is some(counter) {
    branches[counter.branch].issued = as_count(branches[counter.branch].issued + @passes.count)
  }

  (start, place) = (@issued, place_after(proof_only(kernel), plan, escape.exit))
  prove @passes.count * escape.steps_per_pass <= allowance
  proof goals_are_rejoin_points(kernel, escape.exit.branch)
  var escaped = 0, their_passes = 0
  for number in 0..@passes.departures().size {
    invariant @issued - start <= allowance and @has_looped(old self, place, @issued - start)
    invariant @issued - start
      == if number == 0 {
        0
      } else {
        @passes.departures()[number - 1].passes * escape.steps_per_pass + escape.steps_to_exit
      }

    invariant @active == @passes.staying(old @active, number)
    invariant escaped + @active.count_ones() == (old @active).count_ones()
    invariant escaped >= 0 and 0 <= their_passes <= escaped * (@passes.count - 1)
    invariant @idle_stopped == old @idle_stopped + @stopped.count_ones() * (@issued - start)
    invariant @steps.sum()
      == (old @steps).sum()
        + @active.count_ones() * (@issued - start)
        + their_passes * escape.steps_per_pass
        + escaped * escape.steps_to_exit

    Departure { lanes, passes } = @passes.departures()[number]
    proof counts_divide(@active, lanes)
    escaped += lanes.count_ones()
    their_passes += lanes.count_ones() * passes
    @count_steps(start + passes * escape.steps_per_pass + escape.steps_to_exit - @issued)
    @park_at_rejoin(
      proof_only(kernel),
      proof_only(plan),
      escape.exit.branch,
      escape.rejoin,
      lanes,
      place,
      edit branches,
    )
  }

  @count_steps(start + @passes.count * escape.steps_per_pass - @issued)
  if @passes.count > 0 {
    @charge_passes(
      escape,
      their_passes + @active.count_ones() * @passes.count,
      escaped,
      edit ledger,
    )
  }
}

// The lanes made this many whole passes between them. Each that escaped began one more.
inline fn Warp.charge_passes(
  self,
  escape: EscapeLoop,
  whole_passes: Int,
  escaped: Int,
  edit ledger: Ledger,
) {
  proved require ledger.is_ready(ledger.end), escape.head + escape.steps_per_pass <= ledger.end
  proved require 0 < escape.steps_to_exit < escape.steps_per_pass
  proved require @passes.count * escape.steps_per_pass <= Size.largest()
  proved require whole_passes >= 0, escaped >= 0, whole_passes + escaped <= 32 * @passes.count
  claim never panics except [too_many_steps]

  spec issued = @passes.count * escape.steps_per_pass
  claim has_booked(
    ledger,
    old ledger,
    Sums {
      issued,
      active: whole_passes * escape.steps_per_pass + escaped * escape.steps_to_exit,
      stopped: @stopped.count_ones() * issued,
      absent: @absent.count_ones() * issued,
    },
    Sums {},
  )

  middle = escape.head + escape.steps_to_exit
  ledger.charge(escape.head, middle, @cost(@passes.count, whole_passes + escaped))
  ledger.charge(middle, escape.head + escape.steps_per_pass, @cost(@passes.count, whole_passes))
}
