// How patches lie over a picture and add up, for the frame's proofs. None of this is compiled.
part of frame

spec fn patch_count(size: (Side, Side), shape: PatchShape) -> Int {
  size.0.ceil_div(shape.width) * size.1.ceil_div(shape.height)
}

// Whether this is the top left pixel of the patch that has this number, in reading order.
spec fn is_corner(left: Int, top: Int, number: Int, size: (Side, Side), shape: PatchShape) -> Bool {
  across = size.0.ceil_div(shape.width)
  left == number % across * shape.width and top == number / across * shape.height
}

spec fn is_on_picture(
  left: Int,
  top: Int,
  lane: Lane,
  size: (Side, Side),
  shape: PatchShape,
) -> Bool {
  left + lane % shape.width < size.0 and top + lane / shape.width < size.1
}

// Whether the patch is in its place, and its warp ran just the lanes that are on the picture.
spec fn Patch.is_drawn(self, number: Int, size: (Side, Side), shape: PatchShape) -> Bool {
  is_corner(@left, @top, number, size, shape)
    and @drawn_by is some(ended)
    and @tally.issued == ended.warp.issued
    and every lane in 0..lane_count {
      has(ended.lanes, lane) == is_on_picture(@left, @top, lane, size, shape)
    }
}

spec fn Patch.is_kept_in(self, pixels: PackedPixels) -> Bool {
  @drawn_by is some(ended) and pixels.holds(@packing, ended.warp, ended.lanes)
}

spec fn are_drawn(
  patches: [Patch],
  first: Int,
  size: (Side, Side),
  shape: PatchShape,
  pixels: PackedPixels,
) -> Bool {
  every number, patch in patches {
    patch.is_drawn(first + number, size, shape) and patch.is_kept_in(pixels)
  }
}

// Returns what the lane that draws one of a patch's pixels should be told.
spec fn view_of(
  left: Size,
  top: Size,
  lane: Lane,
  size: (Side, Side),
  options: Options,
) -> Viewpoint {
  Viewpoint {
    column: F64(left + lane % options.patch_shape.width),
    row: F64(top + lane / options.patch_shape.width),
    width: F64(size.0),
    height: F64(size.1),
    table: options.table,
    seed: options.seed,
  }
}

// Whether each lane that had a pixel came to a proper end, which if asked is the one it would
// alone.
spec fn Patch.has_ended(
  self,
  kernel: Kernel,
  size: (Side, Side),
  options: Options,
  as_alone: Bool,
) -> Bool {
  @drawn_by is some(ended)
    and ended.warp.is_within(options.step_limit)
    and every lane in 0..lane_count {
      if has(ended.lanes, lane) {
        view = view_of(@left, @top, lane, size, options)
        ended.warp.has_ended(lane, kernel.code.size, options.step_limit)
          and if as_alone {
            ended.warp.has_ended_as_alone(lane, kernel, view, options.step_limit)
          }
      }
    }
}

spec fn have_ended(
  patches: [Patch],
  kernel: Kernel,
  size: (Side, Side),
  options: Options,
  as_alone: Bool,
) -> Bool {
  every patch in patches { patch.has_ended(kernel, size, options, as_alone) }
}

spec fn is_total_of(total: Tally, patches: [Patch]) -> Bool {
  total.issued == patches.sum(patch => patch.tally.issued)
    and total.active == patches.sum(patch => patch.tally.active)
    and total.idle_at_branches == patches.sum(patch => patch.tally.idle_at_branches)
    and total.idle_stopped == patches.sum(patch => patch.tally.idle_stopped)
    and total.idle_off_picture == patches.sum(patch => patch.tally.idle_off_picture)
}

spec fn Patch.share_of(self, branch: Int) -> BranchShare {
  if @drawn_by is some(ended) { ended.warp.share_of(branch) } else { BranchShare {} }
}

// Whether the tally is all that these patches' warps counted for this branch.
spec fn is_branch_total_of(total: BranchTally, branch: Int, patches: [Patch]) -> Bool {
  total.issued == patches.sum(patch => patch.share_of(branch).issued)
    and total.splits == patches.sum(patch => patch.share_of(branch).splits)
    and total.idle == patches.sum(patch => patch.share_of(branch).idle)
}

spec fn are_totals_of(total: Tally, branches: [BranchTally], patches: [Patch]) -> Bool {
  opaque

  is_total_of(total, patches)
    and every index, branch in branches { is_branch_total_of(branch, index, patches) }
}

proof fn totals_take_in_a_patch(before: Batch, after: Batch, earlier: [Patch], patch: Patch) {
  require are_totals_of(before.total, before.branches, earlier)
  require after.total == before.total.plus(patch.tally), after.branches.size == before.branches.size
  require every index, branch in after.branches {
    branch.since(before.branches[index]) == patch.share_of(index)
  }

  claim are_totals_of(after.total, after.branches, earlier + [patch])
}

spec fn is_booked(total: Tally, moves: [Move]) -> Bool {
  every part: Part { part_of(total, part) == total_of(moves, part) }
}

spec fn Batch.watched_total(self, part: Part) -> Int { @watched.sum(cost => cost.of(part)) }

// Whether its moves have all that its patches cost, and give the watched section what those did.
spec fn Batch.is_booked(self, watch: Watch) -> Bool {
  opaque

  is_booked(@total, @entries.moves)
    and if watch.is_on() {
      every part: Part {
        @watched_total(part) == total_in(@entries.moves, watch.extents, part)
      }
    }
}

proof fn batches_are_booked(batches: [Batch], watch: Watch) {
  require every batch in batches { batch.is_booked(watch) }

  spec moves = moves_in(batches.map(batch => batch.entries))
  claim every part: Part {
    batches.sum(batch => part_of(batch.total, part)) == total_of(moves, part)
  }

  claim if watch.is_on() {
    every part: Part {
      batches.sum(batch => batch.watched_total(part)) == total_in(moves, watch.extents, part)
    }
  }

  if batches.last() is some(last) {
    spec earlier = batches[..batches.size - 1]
    batches_are_booked(earlier, watch)
    prove moves == moves_in(earlier.map(batch => batch.entries)) + last.entries.moves
  }
}

proof fn the_next_corner(left: Int, top: Int, number: Int, size: (Side, Side), shape: PatchShape) {
  require 0 <= number < patch_count(size, shape), is_corner(left, top, number, size, shape)
  claim 0 <= left < size.0 and 0 <= top < size.1
  claim if left + shape.width < size.0 {
    is_corner(left + shape.width, top, number + 1, size, shape)
  } else {
    is_corner(0, top + shape.height, number + 1, size, shape)
  }
}

proof fn a_pixel_has_one_lane(column: Int, row: Int, size: (Side, Side), shape: PatchShape) {
  require 0 <= column < size.0, 0 <= row < size.1

  spec across = size.0.ceil_div(shape.width)
  spec number = row / shape.height * across + column / shape.width
  spec lane = row % shape.height * shape.width + column % shape.width
  claim 0 <= number < patch_count(size, shape)
  claim number % across == column / shape.width and number / across == row / shape.height
  claim 0 <= lane < lane_count
    and lane % shape.width == column % shape.width
    and lane / shape.width == row % shape.height
}

proof fn whole_numbers_are_exact(corner: Int, offset: Int, side: Side) {
  require 0 <= corner < 1 << 31, 0 <= offset < lane_count
  claim identical(F64(corner) + F64(offset), F64(corner + offset))
  claim (F64(corner) + F64(offset) < F64(side)) == (corner + offset < side)
}

proof fn a_lane_sees_its_pixel(
  around: Surroundings,
  left: Size,
  top: Size,
  lane: Lane,
  size: (Side, Side),
  options: Options,
) {
  spec across = options.patch_shape.width

  require left < size.0, top < size.1
  require identical(around.columns[lane], F64(left) + F64(lane % across))
  require identical(around.rows[lane], F64(top) + F64(lane / across))
  require identical(around.width, F64(size.0)), identical(around.height, F64(size.1))
  require identical(around.table, options.table), around.seed == options.seed

  claim identical(around.seen_by(lane), view_of(left, top, lane, size, options))

  // Adding the floats gives the same as adding the whole numbers, for the column and the row.
  whole_numbers_are_exact(left, lane % across, size.0)
  whole_numbers_are_exact(top, lane / across, size.1)
}
