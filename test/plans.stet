// Runs many generated kernels with a plan and without one, and compares every lane and every count.
//
// With no plan, a lane is proved to end as it would alone, so a difference is the planner's fault.
// This is a script because a built program tries far more kernels, on the real vector instructions.
// To search further, pass the first seed and how many to try.
import parallel
import random
import ../src/kernel { Kernel }
import ../src/lane_vectors { all_lanes, lane_count, row_by }
import ../src/warp { Outcome }
import ../tests/altered_kernels { altered }
import ../tests/dense_kernels { dense_kernel }
import ../tests/escape_kernels { escape_kernel }
import ../tests/rigs { Effort, PatchJob, Rig }
import ../tests/script_checks { check }
import ../tests/tangled_kernels { tangled_kernel }

const usual_count = 500_000

type Findings {
  outcomes: List<Outcome>,
  steps: [Int; lane_count],
  memory: List<u64>,
  effort: Effort,
}

fn kernel_for(seed: u32) -> Kernel {
  var rng = random.new(seed)
  match seed % 10 {
    0 => tangled_kernel(edit rng)
    1 => dense_kernel(seed)
    2 => escape_kernel(seed)
    3..=5 => altered(dense_kernel(seed), seed)
    else => altered(escape_kernel(seed), seed)
  }
}

// Runs two patches in one warp, so that the second can show what the first left behind.
fn findings(take rig: Rig, seed: u32) -> List<Findings> {
  var rng = random.new(seed), found = List<Findings>(), job = PatchJob { seed }
  for lanes in [all_lanes, u32.wrap(rng.next())] {
    (job.lanes, job.step_limit) = (lanes, 40 + rng.below(500))
    effort = rig.run(job)
    found.push(Findings {
      outcomes: List.filled_by(lane_count, lane => rig.warp.outcome(lane)),
      steps: rig.warp.steps,
      memory: rig.warp.file.memory.flat_map(row => row.map(value => value.bits())),
      effort,
    })

    job.columns = row_by(lane => F64(lane_count - 1 - lane))
  }

  found
}

fn plan_is_wrong(seed: u32) -> Bool {
  kernel = kernel_for(seed)
  findings(Rig.with_plan(kernel), seed) != findings(Rig.without_plan(kernel), seed)
}

fn main() {
  numbers = Env.args().map(arg => arg.to_int() else panic("{arg} isn't a number"))
  (first, count) = (numbers.get(0) else 0, numbers.get(1) else usual_count)
  seeds = List.filled_by(count, number => u32(first + number))
  wrong = parallel.filter(seeds, seed => plan_is_wrong(seed))
  Console.print("{wrong.size} of {count.with_commas()} plans were wrong {wrong.first_items(10)}")
  check(wrong.is_empty(), "every plan does what its kernel does")
}
