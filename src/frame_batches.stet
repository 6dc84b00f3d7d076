// Shares a picture's patches among the cores, in batches, and adds up what those found.
part of frame

// More batches let the cores finish at nearly the same time. But each one sets up a warp of its
// own, so a large warp gets fewer, which have about this many rows between them. A branch's
// counts and moves take about as much room as a row.
const rows_to_set_up = 1 << 22

fn batch_count(kernel: Kernel, plan: Plan) -> Int {
  claim 16 <= result <= 256

  rows = plan.row_count + kernel.memory_size + kernel.branches.size
  (rows_to_set_up / max(rows, 1)).clamp(16, 256)
}

// Where a picture's patches are cut into batches, of which only the last may be smaller.
type Cuts {
  patch_count: Size,
  batch_size: Size,
  bounds: List<Size>,  // The first patch of each batch, and then the count.
}
  claim 0 < @batch_size <= packed_pixels.max_patches
  claim @bounds.size == @patch_count.ceil_div(@batch_size) + 1
  claim every number, bound in @bounds { bound == min(number * @batch_size, @patch_count) }

fn cut_into_batches(kernel: Kernel, plan: Plan, count: Size) -> Cuts {
  proved require count > 0
  claim result.patch_count == count

  batch_size = min(count.ceil_div(batch_count(kernel, plan)), packed_pixels.max_patches)
  bounds =
    List<Size>.filled_by(count.ceil_div(batch_size) + 1, number => min(number * batch_size, count))
  Cuts { patch_count: count, batch_size, bounds }
}

// What one core found in a batch of patches, apart from the patches themselves.
type Batch {
  pixels: PackedPixels,
  branches: List<BranchTally>,
  total: Tally,
  entries: Entries = Entries {},
  watched: List<Cost> = [],  // If a section is watched, there's one for each patch.
}

spec fn Batch.is_balanced(self, branch_count: Int) -> Bool {
  @branches.size == branch_count and idle_of(@branches).sum() == @total.idle_at_branches
}

// Whether there's a batch for each part that the patches were cut into, which has that part's
// totals.
spec fn are_batches_of(batches: [Batch], cuts: Cuts, patches: [Patch]) -> Bool {
  cuts.patch_count == patches.size
    and batches.size == cuts.bounds.size - 1
    and every number, batch in batches {
      are_totals_of(
        batch.total,
        batch.branches,
        patches[cuts.bounds[number]..cuts.bounds[number + 1]],
      )
    }
}

// Renders each batch on whichever core is free.
fn render_batches(
  kernel: Kernel,
  plan: Plan,
  watch: Watch,
  size: (Side, Side),
  options: Options,
  cuts: Cuts,
  edit patches: [Patch],
) -> List<Batch> {
  proved require plan.follows(kernel), watch.fits(kernel.code.size)
  proved require cuts.patch_count == patches.size == patch_count(size, options.patch_shape)
  claim are_batches_of(result, cuts, patches)
  claim every batch in result {
    batch.is_balanced(kernel.branches.size) and batch.is_booked(watch)
  }

  // Each patch ended as its batch says, is in its place, and has its pixels in that batch.
  claim every number, patch in patches {
    patch.has_ended(kernel, size, options, plan.is_empty_for(kernel))
  } by {
    spec part = number / cuts.batch_size
    prove part < result.size and cuts.bounds[part] <= number < cuts.bounds[part + 1]
  }

  claim every number, patch in patches {
    result.get(number / cuts.batch_size) is some(batch)
      and patch.is_drawn(number, size, options.patch_shape)
      and patch.is_kept_in(batch.pixels)
  }

  parallel.map_parts(edit patches, cuts.bounds, (number, edit part) => {
    render_batch(kernel, plan, watch, size, options, cuts.bounds[number], edit part)
  })
}

// Renders patches in reading order, from the one with this number.
simd fn render_batch(
  kernel: Kernel,
  plan: Plan,
  watch: Watch,
  size: (Side, Side),
  options: Options,
  first: Size,
  edit patches: [Patch],
) -> Batch {
  proved require plan.follows(kernel),
    first + patches.size <= patch_count(size, options.patch_shape)
  proved require patches.size <= packed_pixels.max_patches, watch.fits(kernel.code.size)
  claim never panics except [too_many_steps]
  claim terminates
  claim have_ended(patches, kernel, size, options, plan.is_empty_for(kernel))
  claim result.is_balanced(kernel.branches.size)
  claim result.is_booked(watch)
  claim are_totals_of(result.total, result.branches, patches)
  claim are_drawn(patches, first, size, options.patch_shape, result.pixels)

  ((width, height), shape) = (size, options.patch_shape)
  across = width.ceil_div(shape.width)
  var left: Size = first % across * shape.width, top: Size = first / across * shape.height
  var batch = Batch {
    pixels: PackedPixels.new(),
    branches: List.filled(kernel.branches.size, BranchTally {}),
    total: Tally {},
  }

  (right, down) = (row_by(lane => F64(lane % shape.width)), row_by(lane => F64(lane / shape.width)))
  var around = Surroundings {
    columns: right,
    rows: down,
    width: F64(width),
    height: F64(height),
    table: options.table,
    seed: options.seed,
  }

  var warp = Warp.new(kernel, plan), ledger = Ledger.new(kernel.code.size, watch)
  for number, edit patch in patches {
    // A patch loses nothing that the earlier ones counted or drew.
    invariant are_totals_of(batch.total, batch.branches, patches[..number])
    invariant have_ended(patches[..number], kernel, size, options, plan.is_empty_for(kernel))

    // Each earlier patch is in its place, and the batch has its pixels.
    invariant are_drawn(patches[..number], first, size, shape, batch.pixels)
    invariant batch.pixels.has_at_most(number)

    // The ledger has been given just what they cost.
    invariant ledger.is_ready(kernel.code.size) and identical(ledger.watch, watch)
    invariant ledger.booked == sums_of(batch.total)
    invariant if watch.is_on() {
      ledger.watched == no_cost and identical(ledger.taken, batch.watched)
    }

    spec before = batch
    proof the_next_corner(left, top, first + number, size, shape)
    around.columns = row_by(lane => F64(left) + right[lane])
    around.rows = row_by(lane => F64(top) + down[lane])
    lanes = lanes_where(
      lane => (around.columns[lane] < around.width) & (around.rows[lane] < around.height)
    )

    prove every lane in 0..lane_count {
      has(lanes, lane) == is_on_picture(left, top, lane, size, shape)
    } by {
      whole_numbers_are_exact(left, lane % shape.width, width)
      whole_numbers_are_exact(top, lane / shape.width, height)
    }

    prove every lane in 0..lane_count {
      identical(around.seen_by(lane), view_of(left, top, lane, size, options))
    } by {
      a_lane_sees_its_pixel(around, left, top, lane, size, options)
    }

    warp.run(kernel, plan, lanes, around, options.step_limit, edit batch.branches, edit ledger)
    packing = batch.pixels.add(warp, lanes)
    patch = Patch {
      left,
      top,
      tally: warp.tally(),
      packing,
      drawn_by: proof_only(EndedWarp { warp, lanes }),
    }

    if watch.is_on() { batch.watched.push(ledger.take_watched()) }
    batch.total = batch.total.plus(patch.tally)
    proof totals_take_in_a_patch(before, batch, patches[..number], patch)

    left += shape.width
    if left >= width { (left, top) = (0, top + shape.height) }
  }

  batch.pixels.finish()
  batch.entries = ledger.close()
  batch
}

// Returns the picture's total, and each branch's.
fn add_up(
  batches: [Batch],
  branch_count: Size,
  cuts: ProofOnly<Cuts>,
  patches: ProofOnly<List<Patch>>,
) -> (Tally, List<BranchTally>) {
  proved require are_batches_of(batches, cuts, patches)
  proved require every batch in batches { batch.is_balanced(branch_count) }
  claim result.1.size == branch_count and idle_of(result.1).sum() == result.0.idle_at_branches
  claim is_total_of(result.0, patches)
  claim every index, tally in result.1 { is_branch_total_of(tally, index, patches) }
  claim every part: Part {
    part_of(result.0, part) == batches.sum(batch => part_of(batch.total, part))
  }

  var total = Tally {}, tallies = List.filled(branch_count, BranchTally {})
  for number, batch in batches {
    invariant tallies.size == branch_count and idle_of(tallies).sum() == total.idle_at_branches
    invariant are_totals_of(total, tallies, patches[..cuts.bounds[number]])
    invariant every part: Part {
      part_of(total, part) == batches[..number].sum(each => part_of(each.total, part))
    }

    add_tallies(edit tallies, batch.branches)
    total = total.plus(batch.total)
  }

  (total, tallies)
}

fn add_tallies(edit totals: [BranchTally], more: [BranchTally]) {
  require totals.size == more.size
  claim every index in 0..totals.size {
    totals[index].issued == (old totals)[index].issued + more[index].issued
      and totals[index].splits == (old totals)[index].splits + more[index].splits
      and totals[index].idle == (old totals)[index].idle + more[index].idle
  }

  claim idle_of(totals).sum() == idle_of(old totals).sum() + idle_of(more).sum()

  for index in 0..totals.size { totals[index] = totals[index].plus(more[index]) }
}

// Returns the watched section's counts in each of this many patches.
fn watched_in(batches: [Batch], count: Size) -> List<Tally> {
  claim every part: Part {
    result.sum(tally => part_of(tally, part)) == batches.sum(batch => batch.watched_total(part))
  }

  var tallies = List<Tally>()
  tallies.reserve(count)
  for batch in batches {
    spec earlier = tallies
    for at, cost in batch.watched {
      invariant every part: Part {
        tallies.sum(tally => part_of(tally, part))
          == earlier.sum(tally => part_of(tally, part))
            + batch.watched[..at].sum(each => each.of(part))
      }

      tallies.push(tally_of(cost))
    }
  }

  tallies
}

// Returns what the frame keeps of each batch, without copying it.
fn take_apart(take batches: List<Batch>) -> (List<PackedPixels>, List<Entries>) {
  spec all_pixels = (old batches).map(batch => batch.pixels)
  spec all_entries = (old batches).map(batch => batch.entries)
  claim identical(result.0, all_pixels) and identical(result.1, all_entries)

  var pixels = List<PackedPixels>(), ledgers = List<Entries>()
  for batch in take batches {
    pixels.push(take batch.pixels)
    ledgers.push(take batch.entries)
  }

  (pixels, ledgers)
}
