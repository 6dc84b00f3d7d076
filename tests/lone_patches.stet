// The plain version of a picture's counts. It has no batches and no plan: each patch gets a new
// warp and new counts, so nothing is carried from one to the next.
import ../src/frame { Options }
import ../src/kernel { Kernel }
import ../src/lane_file { Surroundings }
import ../src/lane_vectors { lanes_where, row_by }
import ../src/ledger { Ledger }
import ../src/planner { empty_plan }
import ../src/profile
import ../src/tally { BranchTally, Tally }
import ../src/warp { Warp }
import ../src/watch { no_watch }

pub data Counts { total: Tally, branches: List<BranchTally>, instructions: List<profile.Counts> }

type PatchCounts { total: Tally, branches: List<BranchTally> }

pub fn count(kernel: Kernel, width: Int, height: Int, options: Options) -> Counts {
  (plan, shape) = (empty_plan(kernel), options.patch_shape)
  var patches = List<PatchCounts>(), instructions = List.filled(kernel.code.size, profile.Counts {})
  for top in 0..height by shape.height {
    for left in 0..width by shape.width {
      columns = row_by(lane => F64(left + lane % shape.width))
      rows = row_by(lane => F64(top + lane / shape.width))
      lanes = lanes_where(lane => columns[lane] < F64(width) and rows[lane] < F64(height))
      around = Surroundings {
        columns,
        rows,
        width: F64(width),
        height: F64(height),
        table: options.table,
        seed: options.seed,
      }

      var warp = Warp.new(kernel, plan)
      var branches = List.filled(kernel.branches.size, BranchTally {})
      var ledger = Ledger.new(kernel.code.size, no_watch)
      warp.run(kernel, plan, lanes, around, options.step_limit, edit branches, edit ledger)
      patches.push(PatchCounts { total: warp.tally(), branches })
      for at, counts in profile.count_instructions([ledger.close()], kernel.code.size) {
        instructions[at] = sum_of([instructions[at], counts])
      }
    }
  }

  Counts {
    total: Tally {
      issued: patches.sum(patch => patch.total.issued),
      active: patches.sum(patch => patch.total.active),
      idle_at_branches: patches.sum(patch => patch.total.idle_at_branches),
      idle_stopped: patches.sum(patch => patch.total.idle_stopped),
      idle_off_picture: patches.sum(patch => patch.total.idle_off_picture),
    },
    branches: List.filled_by(kernel.branches.size, index => BranchTally {
      issued: patches.sum(patch => patch.branches[index].issued),
      splits: patches.sum(patch => patch.branches[index].splits),
      idle: patches.sum(patch => patch.branches[index].idle),
    }),
    instructions,
  }
}

pub fn sum_of(parts: [profile.Counts]) -> profile.Counts {
  profile.Counts {
    tally: Tally {
      issued: parts.sum(part => part.tally.issued),
      active: parts.sum(part => part.tally.active),
      idle_at_branches: parts.sum(part => part.tally.idle_at_branches),
      idle_stopped: parts.sum(part => part.tally.idle_stopped),
      idle_off_picture: parts.sum(part => part.tally.idle_off_picture),
    },
    runaways: parts.sum(part => part.runaways),
    bad_addresses: parts.sum(part => part.bad_addresses),
  }
}
