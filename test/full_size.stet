// Checks what only a built program shows: real sizes, real vector instructions and several cores.
import crc
import divergent { Builder, Color, Counts, Frame, Kernel, Options, Tally }
import ../samples { View, point_in_view }
import ../tests/lone_patches
import ../tests/script_checks { check }
import ../tests/usual_loop { add_escape_loop }

const side = 512

// SPEC.md asks for a hundred million lane steps "in seconds".
const time_allowed = 10s

fn timed_render(name: Str, kernel: Kernel, options: Options = Options {}) -> Frame {
  start = Clock.monotonic()
  frame = divergent.render(kernel, side, side, options)
  elapsed = Clock.monotonic() - start
  lane_steps = 32 * frame.total.issued
  Console.print("{name}: {lane_steps.with_commas()} lane steps in {elapsed}")

  check(lane_steps >= 100_000_000, "the picture is as much work as SPEC.md speaks of")
  check(elapsed < time_allowed, "it renders in seconds")
  check(
    frame.branches.sum(branch => branch.tally.idle) == frame.total.idle_at_branches,
    "the cores' counts for the branches add up",
  )

  frame
}

fn check_mandelbrot() {
  frame = timed_render("mandelbrot", samples.mandelbrot())
  profile = frame.profile()
  for at in 34..=47 {
    expected = match at {
      34..=38 => Tally { issued: 724_862, active: 14_014_394, idle_at_branches: 9_181_190 }
      39..=40 => Tally { issued: 718_560, active: 13_806_560, idle_at_branches: 9_187_360 }
      else => Tally { issued: 717_918, active: 13_794_606, idle_at_branches: 9_178_770 }
    }

    check(profile.instructions[at].tally == expected, "the loop's instructions have their counts")
  }

  section = profile.sections[1]
  check(
    section.name == "loop" and section.own == lone_patches.sum_of(profile.instructions[34..48]),
    "the loop is positions 34 to 47",
  )
  check(frame.report().contains("\nloop          10,086,856  95.6%"), "the report has its share")
}

fn check_mandelbrot_in_rows() {
  kernel = samples.mandelbrot()
  rows = timed_render("mandelbrot in rows", kernel, Options { patch_shape: :shape_32x1 })
  check(
    rows.image().png() == divergent.render(kernel, side, side).image().png(),
    "the patches' shape leaves the image as it was",
  )
  check(
    rows.total == Tally { issued: 14_653_320, active: 209_029_944, idle_at_branches: 259_876_296 },
    "rows have their counts",
  )
}

// The checksums were taken before there were seeds.
fn check_unused_seed() {
  frame = timed_render("mandelbrot with a seed", samples.mandelbrot(), Options { seed: 5 })
  check(
    frame.total.issued == 10_554_488,
    "a seed adds no instruction to a kernel that doesn't draw",
  )
  check(crc.crc32(0, frame.image().png()) == 3_783_222_169, "it leaves the image as it was")
  check(crc.crc32(0, frame.report()) == 3_149_270_367, "it leaves the report as it was")
}

// Works out the Julia sample's color directly, and the passes that it takes.
fn julia_pixel(column: Int, row: Int) -> (Color, Int) {
  pixel_size = 3.2 / F64(side)
  var x = (F64(column - side / 2) + 0.5) * pixel_size, y = (F64(side / 2 - row) - 0.5) * pixel_size
  var passes = 0
  while x * x + y * y <= 256.0 {
    if passes == 1000 { return (Color {}, passes) }
    (x, y) = (x * x - y * y - 0.8, 2.0 * x * y + 0.156)
    passes += 1
  }

  angle = max(F64(passes + 5) - (x * x + y * y).log2().log2(), 1.0).log2() * 1.2
  (Color { red: wave(angle + 0.6), green: wave(angle + 1.2), blue: wave(angle + 1.9) }, passes)
}

fn wave(angle: F64) -> u8 {
  u8(((0.5 + 0.5 * angle.cos()) * 255.0 + 0.5).to_int_clamped(0, 255))
}

fn check_julia() {
  frame = timed_render("julia", samples.julia(-0.8, 0.156, View { span: 3.2 }, 1000))
  image = frame.image()
  fixed_steps = frame.pixel(0, 0).active - 14 * julia_pixel(0, 0).1
  for row in 0..side {
    for column in 0..side {
      (color, passes) = julia_pixel(column, row)
      pixel = frame.pixel(column, row)
      check(pixel.outcome == :finished(color), "each pixel has the color that it would alone")
      check(image.colors[row * side + column] == color, "the cores draw it in its place")
      check(color == Color {} or pixel.active == fixed_steps + 14 * passes, "its steps are its own")
    }
  }
}

fn check_tree() {
  squares = timed_render("tree", samples.tree())
  rows = timed_render("tree in rows", samples.tree(), Options { patch_shape: :shape_32x1 })
  check(squares.count_pixels(outcome => outcome is :finished(_)) == side * side, "all lanes finish")
  check(squares.image().colors == rows.image().colors, "a pixel doesn't depend on its neighbors")
  check(squares.total.active == rows.total.active, "nor do its steps")
}

fn check_counts(kernel: Kernel, width: Int, height: Int, options: Options = Options {}) {
  frame = divergent.render(kernel, width, height, options)
  expected = lone_patches.count(kernel, width, height, options)
  splits = frame.branches.sum(branch => branch.tally.splits)
  Console.print("{width} by {height}: {splits.with_commas()} splits")

  check(frame.total == expected.total, "the total is the sum over the patches")
  check(
    frame.branches.map(branch => branch.tally) == expected.branches,
    "each branch's counts are its own sums over the patches",
  )

  instructions = frame.profile().instructions
  check(instructions == expected.instructions, "so are each instruction's")
  check(lone_patches.sum_of(instructions).tally == frame.total, "and those add up to the total")
}

fn check_watch(kernel: Kernel, width: Int, height: Int, step_limit: Size = 100_000) {
  plain = divergent.render(kernel, width, height, Options { step_limit })
  for section in plain.profile().sections {
    frame = divergent.render(kernel, width, height, Options { step_limit, watch: section.name })
    watched = frame.watched else panic("the kernel has this section")
    sum = lone_patches.sum_of(watched.map(tally => Counts { tally }))
    check(
      sum.tally == section.whole.tally,
      "a watched section's patches add up to its whole counts",
    )
    check(frame.image() == plain.image(), "a watch changes no pixel")
    check(frame.report() == plain.report() and frame.profile() == plain.profile(), "nor any count")
  }
}

fn check_runaways() {
  var k = Builder.new()
  k.begin_loop()
  k.break_if("never", k.register())
  k.end_loop()
  frame = timed_render("runaways", k.finish(), Options { step_limit: 10_000 })
  check(
    frame.count_pixels(outcome => outcome is :runaway(_)) == side * side,
    "all lanes are stopped",
  )
}

// Each lane keeps its orbit, in a memory that has room for far more passes than it makes.
fn check_large_memory() {
  var k = Builder.new(memory_size: 1 << 20)
  c = point_in_view(edit k, View { x: -0.7, span: 2.7 })
  (x, y, passes, limit) = (k.register(), k.register(), k.register(), k.number(100.0))
  add_escape_loop(edit k, (x, y), c, :up(passes, limit), (edit body) => body.store(passes, x))
  _ = timed_render("orbits in a large memory", k.finish())
}

// Nothing recurses, so a kernel's depth is limited only by memory.
fn check_deep_kernel() {
  depth = 100_000
  var k = Builder.new()
  column = k.input(:column)
  for level in 0..depth {
    k.begin_loop()
    k.break_if("deep enough", k.less(column, k.number(F64(level))))
  }

  for _ in 0..depth {
    k.break_if("leave", k.number(1.0))
    k.end_loop()
  }

  start = Clock.monotonic()
  kernel = k.finish()
  Console.print("{kernel.code.size.with_commas()} instructions in {Clock.monotonic() - start}")
  frame = divergent.render(kernel, 32, 4)
  check(frame.pixel(31, 0).active == 1 + 33 * 3 + 32 * 2, "a lane goes only as deep as it should")
}

fn main() {
  check_mandelbrot()
  check_mandelbrot_in_rows()
  check_unused_seed()
  check_julia()
  check_tree()
  check_counts(samples.mandelbrot(), 1920, 1080)

  // This one has stopped lanes, and lanes that are off the picture.
  check_counts(samples.tree(), 1001, 999, Options { step_limit: 500 })
  check_watch(samples.mandelbrot(), 1920, 1080)
  check_watch(samples.tree(), 1001, 999, step_limit: 500)
  check_runaways()
  check_large_memory()
  check_deep_kernel()
}
