// Renders a picture, with one warp for each patch of it, and keeps the pixels and the counts.
part frame_batches, frame_lemmas, frame_views

import parallel
import unicode
import ./costs { Cost, Part, no_cost, part_of, sums_of, tally_of }
import ./kernel { Kernel }
import ./lane_file { Surroundings }
import ./lane_model { Viewpoint }
import ./lane_vectors { Lane, Mask, has, lane_count, lanes_where, row_by }
import ./ledger { Entries, Ledger }
import ./moves { Move, total_in, total_of }
import ./outline { Extent, Outline, SectionNumber }
import ./packed_pixels { PackedPixels, Packing }
import ./picture { Picture, Side }
import ./plan { Plan }
import ./planner
import ./profile { Profile, SectionReport, four_parts_are_enough, moves_in }
import ./rgb { Color, Colors, channel }
import ./tally { BranchShare, BranchTally, Tally, idle_of, too_many_steps }
import ./warp { Outcome, Warp }
import ./watch { Watch }

// How a warp's thirty-two lanes are laid over the picture, in columns by rows.
pub table PatchShape | width: Int | height: Int {
  shape_32x1         | 32         | 1
  shape_16x2         | 16         | 2
  shape_8x4          | 8          | 4
  shape_4x8          | 4          | 8
  shape_2x16         | 2          | 16
  shape_1x32         | 1          | 32
}

pub data Options {
  step_limit: Size = 100_000,  // A lane that needs more instructions than this is a runaway.
  patch_shape: PatchShape = :shape_8x4,
  table: List<F64> = [],  // What `look_up` reads.
  watch: Text? = none,    // The name of a section to count in each patch.
  seed: Int = 0,          // Chooses the numbers that `random` draws.
}

// The pixels that one warp drew. A patch at the right or bottom edge may reach past the picture.
pub type Patch {
  pub readonly left: Size = 0,
  pub readonly top: Size = 0,
  pub readonly tally: Tally = Tally {},
  packing: Packing = Packing.new(),
  drawn_by: ProofOnly<EndedWarp?> = proof_only(none),
}

// A warp as it was when its patch was done, and the lanes that had pixels.
spec data EndedWarp { warp: Warp, lanes: Mask }

// A pixel's active and idle steps add up to the instructions that its patch issued.
pub data Pixel { outcome: Outcome, active: Int, idle: Int }

pub data BranchReport { name: Text, at: Size, tally: BranchTally }

pub type Frame {
  pub readonly width: Side,
  pub readonly height: Side,
  pub readonly patch_shape: PatchShape,
  pub readonly patches: List<Patch>,          // These are in reading order.
  pub readonly branches: List<BranchReport>,  // These are in the order of the kernel's code.
  pub readonly total: Tally,

  // The watched section's whole counts in each of the patches. This is none if no section was
  // watched, or the kernel has none of that name.
  pub readonly watched: List<Tally>?,
  batch_size: Size,
  batches: List<PackedPixels>,  // Each has the pixels of that many patches.
  ledgers: List<Entries>,       // There's one for each batch.
  outline: Frozen<Outline>,
  watched_section: ProofOnly<SectionNumber?>,
}
  // Each step that was idle at a branch is blamed on just one.
  claim @branches.sum(branch => branch.tally.idle) == @total.idle_at_branches

  // The total, and each branch's counts, are the sums over all the patches.
  claim is_total_of(@total, @patches)
  claim every index, branch in @branches { is_branch_total_of(branch.tally, index, @patches) }

  // The ledgers have all that the patches cost, and give the watched section what those did.
  claim is_booked(@total, moves_in(@ledgers))
  claim (@watched is none) == (@watched_section is none)
  claim if @watched is some(tallies) and @watched_section is some(section) {
    section < @outline.names.size and every part: Part {
      tallies.sum(tally => part_of(tally, part))
        == total_in(moves_in(@ledgers), @outline.extents_of(section), part)
    }
  }

  // Each patch is in its place, and its batch has the pixels of the warp that drew it.
  claim @batch_size > 0 and @patches.size == patch_count((@width, @height), @patch_shape)
  claim every number, patch in @patches {
    @batches.get(number / @batch_size) is some(pixels)
      and patch.is_drawn(number, (@width, @height), @patch_shape)
      and patch.is_kept_in(pixels)
  }

// Planning an instruction takes about as long as running it in this many patches.
const fewest_to_plan = 4

// Runs the kernel once for each pixel. A lane that's stopped doesn't fail the render, since the
// rest of the picture helps to find out why. Its pixel's outcome says what happened.
pub fn render(kernel: Kernel, width: Side, height: Side, options: Options = Options {}) -> Frame {
  claim result.width == width
    and result.height == height
    and result.patch_shape == options.patch_shape

  // Each of the kernel's branches has its own row.
  claim result.branches.size == kernel.branches.size and every index, row in result.branches {
    row.name == kernel.branches[index].name and row.at == kernel.branches[index].at
  }

  // The section that's watched is the one with that name, if there is one.
  claim identical(result.outline, kernel.outline)
  claim result.watched_section
    == if options.watch is some(name) { kernel.outline.names.find(name) } else { none }

  // Each lane kept to the step limit, and if there was no plan, ended exactly as it would alone.
  claim have_ended(
    result.patches,
    kernel,
    (width, height),
    options,
    result.patches.size < fewest_to_plan,
  )

  size = (width, height)
  shape = options.patch_shape
  var patches = List.filled(width.ceil_div(shape.width) * height.ceil_div(shape.height), Patch {})
  plan = plan_for(kernel, size, patches.size)
  watch = Watch.of(kernel.outline, options.watch)

  cuts = cut_into_batches(kernel, plan, patches.size)
  batches = render_batches(kernel, plan, watch, size, options, cuts, edit patches)
  (total, tallies) = add_up(batches, kernel.branches.size, proof_only(cuts), proof_only(patches))
  watched: List<Tally>? = if watch.is_on() { watched_in(batches, patches.size) } else { none }
  proof batches_are_booked(batches, watch)

  (pixels, ledgers) = take_apart(batches)
  Frame {
    width,
    height,
    patch_shape: shape,
    patches,
    branches: branch_reports(kernel, tallies),
    total,
    watched,
    batch_size: cuts.batch_size,
    batches: pixels,
    ledgers,
    outline: kernel.outline,
    watched_section: proof_only(watch.section),
  }
}

fn plan_for(kernel: Kernel, size: (Side, Side), count: Size) -> Plan {
  claim result.follows(kernel)
  claim if count < fewest_to_plan { result.is_empty_for(kernel) }

  if count < fewest_to_plan { return planner.empty_plan(kernel) }
  planner.plan_of(kernel, size.0, size.1)
}

fn branch_reports(kernel: Kernel, tallies: [BranchTally]) -> List<BranchReport> {
  List.filled_by(tallies.size, index => {
    branch = kernel.branches[index]
    BranchReport { name: branch.name, at: branch.at, tally: tallies[index] }
  })
}

// Works out where in the kernel the effort went. That goes through all of the kernel's code, so
// keep the result if you'll need it again.
pub fn Frame.profile(self) -> Profile {
  // The instructions add up to the total, and so do the sections' own counts with the outside.
  claim @total.is_sum_of(result.instructions.map(counts => counts.tally))
  claim @total.is_sum_of(result.sections.map(section => section.own.tally) + [result.outside.tally])

  // A watched section's patches add up to its whole counts.
  claim if @watched is some(tallies) {
    @watched_section is some(number)
      and result.sections.get(number) is some(section)
      and section.name == @outline.names[number]
      and section.whole.tally.is_sum_of(tallies)
  }

  found = Profile.of(@ledgers, @outline)
  proof four_parts_are_enough(@total, found.instructions.map(counts => counts.tally))
  proof four_parts_are_enough(
    @total,
    found.sections.map(section => section.own.tally) + [found.outside.tally],
  )

  found
}

// Returns the patch that a pixel is in.
pub fn Frame.patch_at(self, column: Int, row: Int) -> read Patch {
  require 0 <= column < @width, 0 <= row < @height
  claim never panics
  claim result.left <= column < result.left + @patch_shape.width
  claim result.top <= row < result.top + @patch_shape.height
  claim identical(result, @patches[@patch_number(column, row)])

  proof a_pixel_has_one_lane(column, row, (@width, @height), @patch_shape)
  @patches[@patch_number(column, row)]
}

pub fn Frame.pixel(self, column: Int, row: Int) -> Pixel {
  require 0 <= column < @width, 0 <= row < @height
  claim never panics

  // It's what the lane that was given this column and row ended with.
  spec its_lane = row % @patch_shape.height * @patch_shape.width + column % @patch_shape.width
  claim @patch_at(column, row).drawn_by is some(ended)
    and 0 <= its_lane < lane_count
    and has(ended.lanes, its_lane)
    and result.outcome == ended.warp.outcome(its_lane)
    and result.active == ended.warp.steps[its_lane]
    and result.active + result.idle == ended.warp.issued

  proof a_pixel_has_one_lane(column, row, (@width, @height), @patch_shape)
  number = @patch_number(column, row)
  patch = @patches[number]
  pixels = @pixels_of(number)
  prove patch.is_kept_in(pixels)
  lane: Lane = (row - patch.top) * @patch_shape.width + (column - patch.left)
  prove patch.is_drawn(number, (@width, @height), @patch_shape)
  prove lane == its_lane
    and is_on_picture(patch.left, patch.top, lane, (@width, @height), @patch_shape)
  idle = pixels.idle(patch.packing, lane)
  Pixel { outcome: pixels.outcome(patch.packing, lane), active: patch.tally.issued - idle, idle }
}

fn Frame.patches_across(self) -> Size { @width.ceil_div(@patch_shape.width) }

fn Frame.patch_number(self, column: Size, row: Size) -> Size {
  row / @patch_shape.height * @patches_across() + column / @patch_shape.width
}

fn Frame.pixels_of(self, patch_number: Size) -> read PackedPixels {
  @batches[patch_number / @batch_size]
}
