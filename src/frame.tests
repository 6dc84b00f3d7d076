import random
import ./builder { Builder }
import ../tests/lone_patches
import ../tests/tangled_kernels { table, tangled_kernel }

// In a picture that's 10 by 4, column 0 runs away, column 1 has a bad address, and the rest are
// white.
fn troubled_frame() -> Frame {
  var k = Builder.new()
  (column, one) = (k.input(:column), k.number(1.0))
  k.begin_if("bad address", k.binary(:equal, column, one))
  _ = k.load(one)
  k.end_if()
  k.begin_loop()
  k.break_if("not column 0", column)
  k.end_loop()
  k.paint(one, one, one)
  render(k.finish(), 10, 4, Options { step_limit: 20 })
}

const black = Color {}
const white = Color { red: 255, green: 255, blue: 255 }

test "a stopped pixel stands out in the image" {
  expect troubled_frame().image().colors[10..13] == [runaway_color, bad_address_color, white]
}

test "the maps are brightest where lanes idled most" {
  frame = troubled_frame()

  // The first patch issues 22 instructions, of which column 1 runs 5. The second issues 6.
  expect frame.idle_by_pixel().colors[..2] == [heat(2.0 / 17.0), white]
  expect frame.idle_by_pixel().colors[8] == black
  expect frame.idle_by_patch().colors[7..9] == [white, heat(144.0 / 460.0)]
}

expect heat(1.0 / 9.0) == Color { red: 255 }
expect WhiteCount.of(0) is none and WhiteCount.of(1) == 1

test "the report has the worst first, and says that pixels were stopped" {
  expect troubled_frame().report(patch_rows: 1) == """
    Lane steps            count   share
    active                  292   32.6%
    idle at branches        388   43.3%
    idle once stopped        72    8.0%
    idle off the picture    144   16.1%
    32 x 28 issued          896  100.0%

    Branch        at  issued  splits  idle steps  of all idle
    not column 0   5       9       1         360        59.6%
    bad address    3       2       1          28         4.6%

    Patch at  idle steps  of its steps
    0, 0             460         65.3%

    Stopped pixels: 4 runaway, 4 with a bad address
    """
}

test "a frame in which nothing ran can be shown" {
  frame = render(Builder.new().finish(), 1, 1)
  expect frame.idle_by_pixel().colors == [black] and frame.idle_by_patch().colors == [black]
  expect frame.effort_by_patch().colors == [black]
  expect frame.report().ends_with("0, 0               0             -")
}

// The plain versions of the views, which ask for one pixel at a time.
fn Frame.plain_image(self) -> Picture {
  Picture.filled_by(@width, @height, (column, row) => match @pixel(column, row).outcome {
    :finished(color) => color
    :runaway(_) => runaway_color
    :bad_address(_) => bad_address_color
  })
}

fn Frame.plain_heat_map(self, count_at: fn(Int, Int) -> Int, white_count: Int? = none) -> Picture {
  var most = 1
  for row in 0..@height {
    for column in 0..@width { most = max(most, count_at(column, row)) }
  }

  most = white_count else most
  Picture.filled_by(@width, @height, (column, row) => {
    count = count_at(column, row)
    if count > most { white } else { heat(F64(count) / F64(most)) }
  })
}

test "the views are those of the plain versions" (seed: u32) {
  var rng = random.new(seed)
  patch_shape = PatchShape.all[rng.below(PatchShape.all.size)]
  options = Options { step_limit: rng.below(400), patch_shape, table }
  frame = render(tangled_kernel(edit rng), 1 + rng.below(35), 1 + rng.below(9), options)

  expect frame.image() == frame.plain_image()
  expect frame.idle_by_pixel() == frame.plain_heat_map((x, y) => frame.pixel(x, y).idle)
  expect frame.idle_by_patch() == frame.plain_heat_map((x, y) => frame.patch_at(x, y).tally.idle())
  expect frame.effort_by_patch()
    == frame.plain_heat_map((x, y) => frame.patch_at(x, y).tally.issued)
  expect frame.batches.sum(batch => batch.runaways)
    == frame.count_pixels(outcome => outcome is :runaway(_))
  expect frame.batches.sum(batch => batch.bad_addresses)
    == frame.count_pixels(outcome => outcome is :bad_address(_))

  count = rng.below(8)
  numbers = List<Size>.filled_by(frame.patches.size, at => at)
  by_idle = numbers.sorted_by(at => -frame.patches[at].tally.idle())
  expect frame.idlest_patches(count) == by_idle.first_items(count)

  given = 1 + rng.below(300)
  expect frame.idle_by_pixel(given) == frame.plain_heat_map((x, y) => frame.pixel(x, y).idle, given)
  expect frame.idle_by_patch(given)
    == frame.plain_heat_map((x, y) => frame.patch_at(x, y).tally.idle(), given)
  expect frame.effort_by_patch(given)
    == frame.plain_heat_map((x, y) => frame.patch_at(x, y).tally.issued, given)
}

test "a batch can begin and end anywhere in a row of patches" {
  var k = Builder.new()
  scale = k.number(255.0)
  k.paint(k.divide(k.input(:column), scale), k.divide(k.input(:row), scale), scale)
  frame = render(k.finish(), 197, 90)

  expect frame.batch_size == 3
  expect frame.image()
    == Picture.filled_by(197, 90, (x, y) => { Color { red: u8(x), green: u8(y), blue: 255 } })
}

test "a branch keeps its counts from one patch of a batch to the next" {
  var k = Builder.new()
  (column, row) = (k.input(:column), k.input(:row))
  k.begin_if("below", row)
  k.paint(column, column, column)
  k.end_if()

  frame = render(k.finish(), 8000, 4)
  expect frame.batch_size > 1
  expect frame.branches[0].tally == BranchTally { issued: 1000, splits: 1000, idle: 8000 }
  expect frame.total == Tally { issued: 4000, active: 120_000, idle_at_branches: 8000 }
}

test "the counts are the sums of the patches', when a batch has several" (seed: u32) {
  var rng = random.new(seed)
  kernel = tangled_kernel(edit rng)
  patch_shape = PatchShape.all[rng.below(PatchShape.all.size)]
  options = Options { step_limit: rng.below(150), patch_shape, table }
  (width, height) = (23 * patch_shape.width + rng.below(9), 23 * patch_shape.height + rng.below(9))
  frame = render(kernel, width, height, options)

  expected = lone_patches.count(kernel, width, height, options)
  expect frame.batch_size > 2
  expect frame.total == expected.total
  expect frame.branches.map(branch => branch.tally) == expected.branches
  expect frame.profile().instructions == expected.instructions
}

test "long waits and distant stops are kept whole" {
  var k = Builder.new()
  column = k.input(:column)
  for _ in 0..300 { k.assign(column, column) }
  k.begin_loop()
  k.break_if("not column 0", column)
  k.end_loop()

  frame = render(k.finish(), 2, 1, Options { step_limit: 70_000 })
  expect frame.pixel(0, 0) == Pixel { outcome: :runaway(302), active: 70_000, idle: 0 }
  expect frame.pixel(1, 0) == Pixel { outcome: :finished(black), active: 302, idle: 69_698 }
}
