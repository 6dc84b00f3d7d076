// Renders a picture, with one warp for each patch of it, and keeps the pixels and the counts.
part frame_lemmas, frame_views

import parallel
import unicode
import ./costs { Cost, Part, no_cost, part_of, sums_of, tally_of }
import ./kernel { Kernel }
import ./lane_file { Surroundings }
import ./lane_model { Viewpoint }
import ./lane_vectors { Lane, Mask, has, lane_count, lanes_where, row_by }
import ./ledger { Entries, Ledger }
import ./moves { Move, total_in, total_of }
import ./outline { Extent, Outline, SectionNumber }
import ./packed_pixels { PackedPixels, Packing }
import ./picture { Picture, Side }
import ./plan { Plan }
import ./planner
import ./profile { Profile, SectionReport, four_parts_are_enough, moves_in }
import ./rgb { Color, Colors, channel }
import ./tally { BranchShare, BranchTally, Tally, idle_of, too_many_steps }
import ./warp { Outcome, Warp }
import ./watch { Watch }

// How a warp's thirty-two lanes are laid over the picture, in columns by rows.
pub table PatchShape | width: Int | height: Int {
  shape_32x1         | 32         | 1
  shape_16x2         | 16         | 2
  shape_8x4          | 8          | 4
  shape_4x8          | 4          | 8
  shape_2x16         | 2          | 16
  shape_1x32         | 1          | 32
}

pub data Options {
  step_limit: Size = 100_000,  // A lane that needs more instructions than this is a runaway.
  patch_shape: PatchShape = :shape_8x4,
  table: List<F64> = [],  // What `look_up` reads.
  watch: Text? = none,    // The name of a section to count in each patch.
  seed: Int = 0,          // Chooses the numbers that `random` draws.
}

// The pixels that one warp drew. A patch at the right or bottom edge may reach past the picture.
pub type Patch {
  pub readonly left: Size = 0,
  pub readonly top: Size = 0,
  pub readonly tally: Tally = Tally {},
  packing: Packing = Packing.new(),
  drawn_by: ProofOnly<EndedWarp?> = proof_only(none),
}

// A warp as it was when its patch was done, and the lanes that had pixels.
spec data EndedWarp { warp: Warp, lanes: Mask }

// A pixel's active and idle steps add up to the instructions that its patch issued.
pub data Pixel { outcome: Outcome, active: Int, idle: Int }

pub data BranchReport { name: Text, at: Size, tally: BranchTally }

pub type Frame {
  pub readonly width: Side,
  pub readonly height: Side,
  pub readonly patch_shape: PatchShape,
  pub readonly patches: List<Patch>,          // These are in reading order.
  pub readonly branches: List<BranchReport>,  // These are in the order of the kernel's code.
  pub readonly total: Tally,

  // The watched section's whole counts in each of the patches. This is none if no section was
  // watched, or the kernel has none of that name.
  pub readonly watched: List<Tally>?,
  batch_size: Size,
  batches: List<PackedPixels>,  // Each has the pixels of that many patches.
  ledgers: List<Entries>,       // There's one for each batch.
  outline: Frozen<Outline>,
  watched_section: ProofOnly<SectionNumber?>,
}
  // Each step that was idle at a branch is blamed on just one.
  claim @branches.sum(branch => branch.tally.idle) == @total.idle_at_branches

  // The total, and each branch's counts, are the sums over all the patches.
  claim is_total_of(@total, @patches)
  claim every index, branch in @branches { is_branch_total_of(branch.tally, index, @patches) }

  // The ledgers have all that the patches cost, and give the watched section what those did.
  claim is_booked(@total, moves_in(@ledgers))
  claim (@watched is none) == (@watched_section is none)
  claim if @watched is some(tallies) and @watched_section is some(section) {
    section < @outline.names.size and every part: Part {
      tallies.sum(tally => part_of(tally, part))
        == total_in(moves_in(@ledgers), @outline.extents_of(section), part)
    }
  }

  // Each patch is in its place, and its batch has the pixels of the warp that drew it.
  claim @batch_size > 0 and @patches.size == patch_count((@width, @height), @patch_shape)
  claim every number, patch in @patches {
    @batches.get(number / @batch_size) is some(pixels)
      and patch.is_drawn(number, (@width, @height), @patch_shape)
      and patch.is_kept_in(pixels)
  }

// More batches let the cores finish at nearly the same time. But each one sets up a warp of its
// own, so a large warp gets fewer, which have about this many rows between them. A branch's
// counts and moves take about as much room as a row.
const rows_to_set_up = 1 << 22

fn batch_count(kernel: Kernel, plan: Plan) -> Int {
  claim 16 <= result <= 256

  rows = plan.row_count + kernel.memory_size + kernel.branches.size
  (rows_to_set_up / max(rows, 1)).clamp(16, 256)
}

// Planning an instruction takes about as long as running it in this many patches.
const fewest_to_plan = 4

// What one core found in a batch of patches, apart from the patches themselves.
type Batch {
  pixels: PackedPixels,
  branches: List<BranchTally>,
  total: Tally,
  entries: Entries = Entries {},
  watched: List<Cost> = [],  // If a section is watched, there's one for each patch.
}

spec fn Batch.is_balanced(self, branch_count: Int) -> Bool {
  @branches.size == branch_count and idle_of(@branches).sum() == @total.idle_at_branches
}

// Runs the kernel once for each pixel. A lane that's stopped doesn't fail the render, since the
// rest of the picture helps to find out why. Its pixel's outcome says what happened.
pub fn render(kernel: Kernel, width: Side, height: Side, options: Options = Options {}) -> Frame {
  claim result.width == width
    and result.height == height
    and result.patch_shape == options.patch_shape

  // Each of the kernel's branches has its own row.
  claim result.branches.size == kernel.branches.size and every index, row in result.branches {
    row.name == kernel.branches[index].name and row.at == kernel.branches[index].at
  }

  // The section that's watched is the one with that name, if there is one.
  claim identical(result.outline, kernel.outline)
  claim result.watched_section
    == if options.watch is some(name) { kernel.outline.names.find(name) } else { none }

  // Each lane kept to the step limit, and if there was no plan, ended exactly as it would alone.
  claim have_ended(
    result.patches,
    kernel,
    (width, height),
    options,
    result.patches.size < fewest_to_plan,
  )

  shape = options.patch_shape
  var patches = List.filled(width.ceil_div(shape.width) * height.ceil_div(shape.height), Patch {})
  plan = if patches.size < fewest_to_plan {
    planner.empty_plan(kernel)
  } else {
    planner.plan_of(kernel, width, height)
  }

  watch = Watch.of(kernel.outline, options.watch)
  batch_size = min(patches.size.ceil_div(batch_count(kernel, plan)), packed_pixels.max_patches)
  bounds = List.filled_by(
    patches.size.ceil_div(batch_size) + 1,
    number => min(number * batch_size, patches.size),
  )

  rendered = parallel.map_parts(edit patches, bounds, (number, edit part) => {
    render_batch(kernel, plan, watch, (width, height), options, bounds[number], edit part)
  })

  prove every number, batch in rendered {
    batch.is_balanced(kernel.branches.size)
      and are_totals_of(batch.total, batch.branches, patches[bounds[number]..bounds[number + 1]])
  }

  // Each patch ended as its batch says. Without this step, that takes a long search.
  spec has_no_plan = patches.size < fewest_to_plan
  prove every number, patch in patches {
    patch.has_ended(kernel, (width, height), options, has_no_plan)
  } by {
    spec part = number / batch_size
    prove part < rendered.size and bounds[part] <= number < bounds[part + 1]
    prove identical(patch, patches[bounds[part]..bounds[part + 1]][number - bounds[part]])
  }

  prove every number, patch in patches {
    rendered.get(number / batch_size) is some(batch)
      and patch.is_drawn(number, (width, height), shape)
      and patch.is_kept_in(batch.pixels)
  } by {
    spec part = number / batch_size
    prove part < rendered.size and bounds[part] <= number < bounds[part + 1]
  }

  var total = Tally {}, tallies = List.filled(kernel.branches.size, BranchTally {})
  for number, batch in rendered {
    invariant tallies.size == kernel.branches.size
      and idle_of(tallies).sum() == total.idle_at_branches
    invariant are_totals_of(total, tallies, patches[..bounds[number]])
    invariant every part: Part {
      part_of(total, part) == rendered[..number].sum(each => part_of(each.total, part))
    }

    add_tallies(edit tallies, batch.branches)
    total = total.plus(batch.total)
  }

  branches = List.filled_by(tallies.size, index => {
    BranchReport {
      name: kernel.branches[index].name,
      at: kernel.branches[index].at,
      tally: tallies[index],
    }
  })

  // Without this step, the frame's claim about its branches takes a long search.
  prove every index, branch in branches { is_branch_total_of(branch.tally, index, patches) } by {
    prove are_totals_of(total, tallies, patches) and branch.tally == tallies[index]
  }

  watched: List<Tally>? = if watch.is_on() { watched_in(rendered, patches.size) } else { none }
  spec all_entries = rendered.map(batch => batch.entries)
  prove every batch in rendered { batch.is_booked(watch) }
  proof batches_are_booked(rendered, watch)

  var batches = List<PackedPixels>(), ledgers = List<Entries>()
  spec all_pixels = rendered.map(batch => batch.pixels)
  for number, batch in take rendered {
    invariant identical(batches, all_pixels[..number])
    invariant identical(ledgers, all_entries[..number])

    batches.push(take batch.pixels)
    ledgers.push(take batch.entries)
  }

  Frame {
    width,
    height,
    patch_shape: shape,
    patches,
    branches,
    total,
    watched,
    batch_size,
    batches,
    ledgers,
    outline: kernel.outline,
    watched_section: proof_only(watch.section),
  }
}

fn watched_in(batches: [Batch], count: Size) -> List<Tally> {
  claim every part: Part {
    result.sum(tally => part_of(tally, part)) == batches.sum(batch => batch.watched_total(part))
  }

  var tallies = List<Tally>()
  tallies.reserve(count)
  for number, batch in batches {
    invariant every part: Part {
      tallies.sum(tally => part_of(tally, part))
        == batches[..number].sum(each => each.watched_total(part))
    }

    spec earlier = tallies
    for at, cost in batch.watched {
      invariant every part: Part {
        tallies.sum(tally => part_of(tally, part))
          == earlier.sum(tally => part_of(tally, part))
            + batch.watched[..at].sum(each => each.of(part))
      }

      tallies.push(tally_of(cost))
    }
  }

  tallies
}

fn add_tallies(edit totals: [BranchTally], more: [BranchTally]) {
  require totals.size == more.size
  claim every index in 0..totals.size {
    totals[index].issued == (old totals)[index].issued + more[index].issued
      and totals[index].splits == (old totals)[index].splits + more[index].splits
      and totals[index].idle == (old totals)[index].idle + more[index].idle
  }

  claim idle_of(totals).sum() == idle_of(old totals).sum() + idle_of(more).sum()

  for index in 0..totals.size { totals[index] = totals[index].plus(more[index]) }
}

// Renders patches in reading order, from the one with this number.
simd fn render_batch(
  kernel: Kernel,
  plan: Plan,
  watch: Watch,
  size: (Side, Side),
  options: Options,
  first: Size,
  edit patches: [Patch],
) -> Batch {
  proved require plan.follows(kernel),
    first + patches.size <= patch_count(size, options.patch_shape)
  proved require patches.size <= packed_pixels.max_patches, watch.fits(kernel.code.size)
  claim never panics except [too_many_steps]
  claim terminates
  claim have_ended(patches, kernel, size, options, plan.is_empty_for(kernel))
  claim result.is_balanced(kernel.branches.size)
  claim result.is_booked(watch)
  claim are_totals_of(result.total, result.branches, patches)
  claim are_drawn(patches, first, size, options.patch_shape, result.pixels)

  ((width, height), shape) = (size, options.patch_shape)
  across = width.ceil_div(shape.width)
  var left: Size = first % across * shape.width, top: Size = first / across * shape.height
  var batch = Batch {
    pixels: PackedPixels.new(),
    branches: List.filled(kernel.branches.size, BranchTally {}),
    total: Tally {},
  }

  (right, down) = (row_by(lane => F64(lane % shape.width)), row_by(lane => F64(lane / shape.width)))
  var around = Surroundings {
    columns: right,
    rows: down,
    width: F64(width),
    height: F64(height),
    table: options.table,
    seed: options.seed,
  }

  var warp = Warp.new(kernel, plan), ledger = Ledger.new(kernel.code.size, watch)
  for number, edit patch in patches {
    // A patch loses nothing that the earlier ones counted or drew.
    invariant are_totals_of(batch.total, batch.branches, patches[..number])
    invariant have_ended(patches[..number], kernel, size, options, plan.is_empty_for(kernel))

    // Each earlier patch is in its place, and the batch has its pixels.
    invariant are_drawn(patches[..number], first, size, shape, batch.pixels)
    invariant batch.pixels.has_at_most(number)

    // The ledger has been given just what they cost.
    invariant ledger.is_ready(kernel.code.size) and identical(ledger.watch, watch)
    invariant ledger.booked == sums_of(batch.total)
    invariant if watch.is_on() {
      ledger.watched == no_cost and identical(ledger.taken, batch.watched)
    }

    spec before = batch
    proof the_next_corner(left, top, first + number, size, shape)
    around.columns = row_by(lane => F64(left) + right[lane])
    around.rows = row_by(lane => F64(top) + down[lane])
    lanes = lanes_where(
      lane => (around.columns[lane] < around.width) & (around.rows[lane] < around.height)
    )

    prove every lane in 0..lane_count {
      has(lanes, lane) == is_on_picture(left, top, lane, size, shape)
    } by {
      whole_numbers_are_exact(left, lane % shape.width, width)
      whole_numbers_are_exact(top, lane / shape.width, height)
    }

    prove every lane in 0..lane_count {
      identical(around.seen_by(lane), view_of(left, top, lane, size, options))
    } by {
      a_lane_sees_its_pixel(around, left, top, lane, size, options)
    }

    warp.run(kernel, plan, lanes, around, options.step_limit, edit batch.branches, edit ledger)
    packing = batch.pixels.add(warp, lanes)
    patch = Patch {
      left,
      top,
      tally: warp.tally(),
      packing,
      drawn_by: proof_only(EndedWarp { warp, lanes }),
    }

    if watch.is_on() { batch.watched.push(ledger.take_watched()) }
    batch.total = batch.total.plus(patch.tally)
    proof totals_take_in_a_patch(before, batch, patches[..number], patch)

    left += shape.width
    if left >= width { (left, top) = (0, top + shape.height) }
  }

  batch.pixels.finish()
  batch.entries = ledger.close()
  batch
}

// Works out where in the kernel the effort went. That goes through all of the kernel's code, so
// keep the result if you'll need it again.
pub fn Frame.profile(self) -> Profile {
  // The instructions add up to the total, and so do the sections' own counts with the outside.
  claim @total.is_sum_of(result.instructions.map(counts => counts.tally))
  claim @total.is_sum_of(result.sections.map(section => section.own.tally) + [result.outside.tally])

  // A watched section's patches add up to its whole counts.
  claim if @watched is some(tallies) {
    @watched_section is some(number)
      and result.sections.get(number) is some(section)
      and section.name == @outline.names[number]
      and section.whole.tally.is_sum_of(tallies)
  }

  found = Profile.of(@ledgers, @outline)
  proof four_parts_are_enough(@total, found.instructions.map(counts => counts.tally))
  proof four_parts_are_enough(
    @total,
    found.sections.map(section => section.own.tally) + [found.outside.tally],
  )
  prove if @watched is some(tallies) and @watched_section is some(number) {
    found.sections[number].whole.tally.is_sum_of(tallies)
  } by {
    if @watched is some(tallies) and @watched_section is some(number) {
      four_parts_are_enough(found.sections[number].whole.tally, tallies)
    }
  }

  found
}

// Returns the patch that a pixel is in.
pub fn Frame.patch_at(self, column: Int, row: Int) -> read Patch {
  require 0 <= column < @width, 0 <= row < @height
  claim never panics
  claim result.left <= column < result.left + @patch_shape.width
  claim result.top <= row < result.top + @patch_shape.height
  claim identical(result, @patches[@patch_number(column, row)])

  proof a_pixel_has_one_lane(column, row, (@width, @height), @patch_shape)
  @patches[@patch_number(column, row)]
}

pub fn Frame.pixel(self, column: Int, row: Int) -> Pixel {
  require 0 <= column < @width, 0 <= row < @height
  claim never panics

  // It's what the lane that was given this column and row ended with.
  spec its_lane = row % @patch_shape.height * @patch_shape.width + column % @patch_shape.width
  claim @patch_at(column, row).drawn_by is some(ended)
    and 0 <= its_lane < lane_count
    and has(ended.lanes, its_lane)
    and result.outcome == ended.warp.outcome(its_lane)
    and result.active == ended.warp.steps[its_lane]
    and result.active + result.idle == ended.warp.issued

  proof a_pixel_has_one_lane(column, row, (@width, @height), @patch_shape)
  number = @patch_number(column, row)
  patch = @patches[number]
  pixels = @pixels_of(number)
  prove patch.is_kept_in(pixels)
  lane: Lane = (row - patch.top) * @patch_shape.width + (column - patch.left)
  prove patch.is_drawn(number, (@width, @height), @patch_shape)
  prove lane == its_lane
    and is_on_picture(patch.left, patch.top, lane, (@width, @height), @patch_shape)
  idle = pixels.idle(patch.packing, lane)
  Pixel { outcome: pixels.outcome(patch.packing, lane), active: patch.tally.issued - idle, idle }
}

fn Frame.patches_across(self) -> Size { @width.ceil_div(@patch_shape.width) }

fn Frame.patch_number(self, column: Size, row: Size) -> Size {
  row / @patch_shape.height * @patches_across() + column / @patch_shape.width
}

fn Frame.pixels_of(self, patch_number: Size) -> read PackedPixels {
  @batches[patch_number / @batch_size]
}
