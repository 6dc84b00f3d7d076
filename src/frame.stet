// Renders a picture, with one warp for each patch of it, and keeps the pixels and the counts.
part frame_views

import parallel
import unicode
import ./kernel { Kernel }
import ./lane_file { Color, Lane, Surroundings, channel, lane_count }
import ./picture { Picture, Side }
import ./tally { BranchTally, Tally }
import ./warp { Outcome }

// How a warp's thirty-two lanes are laid over the picture, in columns by rows.
pub table PatchShape | width: Int | height: Int {
  shape_32x1         | 32         | 1
  shape_16x2         | 16         | 2
  shape_8x4          | 8          | 4
  shape_4x8          | 4          | 8
  shape_2x16         | 2          | 16
  shape_1x32         | 1          | 32
}

pub data Options {
  step_limit: Size = 100_000,  // A lane that needs more instructions than this is a runaway.
  patch_shape: PatchShape = :shape_8x4,
  table: List<F64> = [],  // What `look_up` reads.
}

// The pixels that one warp drew. A patch at the right or bottom edge may reach past the picture.
pub type Patch {
  pub readonly left: Size = 0,
  pub readonly top: Size = 0,
  pub readonly tally: Tally = Tally {},
  outcomes: [Outcome; lane_count] = [:runaway(0); lane_count],
  steps: [Int; lane_count] = [0; lane_count],
}

// A pixel's active and idle steps add up to the instructions that its patch issued.
pub data Pixel { outcome: Outcome, active: Int, idle: Int }

pub data BranchReport { name: Text, at: Size, tally: BranchTally }

pub type Frame {
  pub readonly width: Side,
  pub readonly height: Side,
  pub readonly patch_shape: PatchShape,
  pub readonly patches: List<Patch>,          // These are in reading order.
  pub readonly branches: List<BranchReport>,  // These are in the order of the kernel's code.
  pub readonly total: Tally,
}

// Runs the kernel once for each pixel. A lane that's stopped doesn't fail the render, since the
// rest of the picture helps to find out why. Its pixel's outcome says what happened.
pub fn render(kernel: Kernel, width: Side, height: Side, options: Options = Options {}) -> Frame {
  shape = options.patch_shape
  (across, down) = (width.ceil_div(shape.width), height.ceil_div(shape.height))
  var patches = List.filled(across * down, Patch {})

  // Rows of patches run on different cores, so each has its own counts for the branches.
  var branches_by_row = List.filled(down, List.filled(kernel.branches.size, BranchTally {}))
  parallel.each_index(down, row => {
    for column, edit patch in patches.chunk(row, across) {
      corner = (column * shape.width, row * shape.height)
      patch = render_patch(kernel, corner, (width, height), options, edit branches_by_row[row])
    }
  })

  var branches =
    kernel.branches.map(b => BranchReport { name: b.name, at: b.at, tally: BranchTally {} })
  for tallies in branches_by_row {
    for index, edit branch in branches { branch.tally = branch.tally.plus(tallies[index]) }
  }

  var total = Tally {}
  for patch in patches { total = total.plus(patch.tally) }
  Frame { width, height, patch_shape: shape, patches, branches, total }
}

fn render_patch(
  kernel: Kernel,
  corner: (Size, Size),
  size: (Side, Side),
  options: Options,
  edit branches: [BranchTally],
) -> Patch {
  ((left, top), (width, height)) = (corner, size)
  var columns = [0.0; lane_count], rows = [0.0; lane_count], lanes: u32 = 0
  for lane in 0..lane_count {
    column = left + lane % options.patch_shape.width
    row = top + lane / options.patch_shape.width
    (columns[lane], rows[lane]) = (F64(column), F64(row))
    if column < width and row < height { lanes |= u32(1) << lane }
  }

  around = Surroundings {
    columns,
    rows,
    width: F64(width),
    height: F64(height),
    table: options.table,
  }

  ended = warp.run(kernel, lanes, around, options.step_limit, edit branches)
  var patch = Patch { left, top, tally: ended.tally(), steps: ended.steps }
  for lane in 0..lane_count { patch.outcomes[lane] = ended.outcome(lane) }
  patch
}

// Returns the patch that a pixel is in.
pub fn Frame.patch_at(self, column: Int, row: Int) -> read Patch {
  require 0 <= column < @width, 0 <= row < @height

  across = @width.ceil_div(@patch_shape.width)
  @patches[row / @patch_shape.height * across + column / @patch_shape.width]
}

pub fn Frame.pixel(self, column: Int, row: Int) -> Pixel {
  require 0 <= column < @width, 0 <= row < @height

  patch = @patch_at(column, row)
  lane: Lane = (row - patch.top) * @patch_shape.width + (column - patch.left)
  active = patch.steps[lane]
  Pixel { outcome: patch.outcomes[lane], active, idle: patch.tally.issued - active }
}
