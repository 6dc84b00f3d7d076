// Runs one warp on one patch at a time, with no frame around it, so that a test can look inside.
import ./tangled_kernels
import ../src/kernel { Kernel }
import ../src/lane_file { Surroundings }
import ../src/lane_vectors { Mask, Row, all_lanes, lane_count, row_by }
import ../src/ledger { Ledger }
import ../src/plan { Plan }
import ../src/planner { empty_plan, plan_of }
import ../src/profile { Counts, count_instructions }
import ../src/tally { BranchTally, Tally }
import ../src/warp { Warp }
import ../src/watch { no_watch }

// Most tests run the middle row of a picture of this size.
pub const usual_width = 32
pub const usual_height = 3
pub const usual_row = 1

pub fn usual_plan(kernel: Kernel) -> Plan {
  claim result.follows(kernel)

  plan_of(kernel, usual_width, usual_height)
}

// What one patch is given.
pub data PatchJob {
  columns: Row = row_by(lane => F64(lane)),
  rows: Row = [F64(usual_row); lane_count],
  lanes: Mask = all_lanes,
  step_limit: Size = 1000,
  table: [F64] = tangled_kernels.table,
  seed: Int = 0,
}

// All that was counted in one patch, or in several together.
pub data Effort { total: Tally, branches: List<BranchTally>, instructions: List<Counts> }

// It keeps the picture's size with the plan, since a plan is only right for the size it was made
// for.
pub type Rig {
  kernel: read Kernel,
  width: Size,
  height: Size,
  pub readonly plan: Plan,
  pub readonly warp: Warp,
}
  claim @plan.follows(@kernel) and @warp.file.fits(@kernel, @plan)

pub fn Rig.with_plan(kernel: Kernel) -> Rig {
  plan = usual_plan(kernel)
  warp = Warp.new(kernel, plan)
  Rig { kernel, width: usual_width, height: usual_height, plan, warp }
}

pub fn Rig.without_plan(
  kernel: Kernel,
  width: Size = usual_width,
  height: Size = usual_height,
) -> Rig {
  plan = empty_plan(kernel)
  warp = Warp.new(kernel, plan)
  Rig { kernel, width, height, plan, warp }
}

pub fn Rig.surroundings(self, job: PatchJob) -> Surroundings {
  from job

  Surroundings {
    columns: job.columns,
    rows: job.rows,
    width: F64(@width),
    height: F64(@height),
    table: job.table,
    seed: job.seed,
  }
}

// Each patch gets new counts, but the same warp.
pub fn Rig.run(edit self, job: PatchJob = PatchJob {}) -> Effort {
  around = @surroundings(job)
  var branches = List.filled(@kernel.branches.size, BranchTally {})
  var ledger = Ledger.new(@kernel.code.size, no_watch)
  @warp.run(@kernel, @plan, job.lanes, around, job.step_limit, edit branches, edit ledger)
  instructions = count_instructions([ledger.close()], @kernel.code.size)
  Effort { total: @warp.tally(), branches, instructions }
}
