// The plain version of a picture's counts. It has no batches and no plan: each patch gets a new
// warp and new counts, so nothing is carried from one to the next.
import ./rigs { Effort, PatchJob, Rig }
import ../src/frame { Options }
import ../src/kernel { Kernel }
import ../src/lane_vectors { lanes_where, row_by }
import ../src/profile { Counts }
import ../src/tally { BranchTally, Tally }

pub fn count(kernel: Kernel, width: Int, height: Int, options: Options) -> Effort {
  Options { patch_shape: shape, step_limit, table, seed, .. } = options
  var totals = List<Counts>(), by_branch = List<List<BranchTally>>()
  var instructions = List.filled(kernel.code.size, Counts {})
  for top in 0..height by shape.height {
    for left in 0..width by shape.width {
      columns = row_by(lane => F64(left + lane % shape.width))
      rows = row_by(lane => F64(top + lane / shape.width))
      lanes = lanes_where(lane => columns[lane] < F64(width) and rows[lane] < F64(height))

      var rig = Rig.without_plan(kernel, width, height)
      patch = rig.run(PatchJob { columns, rows, lanes, step_limit, table, seed })
      totals.push(Counts { tally: patch.total })
      by_branch.push(patch.branches)
      for at, counts in patch.instructions { instructions[at] = sum_of([instructions[at], counts]) }
    }
  }

  Effort {
    total: sum_of(totals).tally,
    branches: List.filled_by(kernel.branches.size, index => BranchTally {
      issued: by_branch.sum(patch => patch[index].issued),
      splits: by_branch.sum(patch => patch[index].splits),
      idle: by_branch.sum(patch => patch[index].idle),
    }),
    instructions,
  }
}

pub fn sum_of(parts: [Counts]) -> Counts {
  Counts {
    tally: Tally {
      issued: parts.sum(part => part.tally.issued),
      active: parts.sum(part => part.tally.active),
      idle_at_branches: parts.sum(part => part.tally.idle_at_branches),
      idle_stopped: parts.sum(part => part.tally.idle_stopped),
      idle_off_picture: parts.sum(part => part.tally.idle_off_picture),
    },
    runaways: parts.sum(part => part.runaways),
    bad_addresses: parts.sum(part => part.bad_addresses),
  }
}
