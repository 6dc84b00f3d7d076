import random
import ./builder { Builder }
import ./frame { Frame, Options, PatchShape, render }
import ./kernel { Kernel }
import ./rgb { Color }
import ../tests/escape_kernels { escape_kernel }
import ../tests/lockstep
import ../tests/lone_lane { World }
import ../tests/lone_patches { sum_of }
import ../tests/marked_kernels { marked, names }
import ../tests/tangled_kernels { table, tangled_kernel }

// Positions 2 to 4 are its loop, which column n goes around n times, and 5 is its paint.
fn countdown() -> Kernel {
  var k = Builder.new()
  (left, one) = (k.input(:column), k.number(1.0))
  k.begin_section("loop")
  k.begin_loop()
  k.break_unless("more", left)
  k.emit(:binary(left, :subtract, left, one))
  k.end_loop()
  k.end_section()
  k.begin_section("color")
  k.paint(one, one, one)
  k.end_section()
  k.finish()
}

fn render_row(kernel: Kernel, width: Int, options: Options = Options {}) -> Frame {
  render(kernel, width, 1, Options { ..options, patch_shape: :shape_32x1 })
}

fn steps(issued: Size, active: Size, at_branches: Size, stopped: Size, off_picture: Size) -> Tally {
  Tally {
    issued,
    active,
    idle_at_branches: at_branches,
    idle_stopped: stopped,
    idle_off_picture: off_picture,
  }
}

// A section with no other in it.
fn flat(name: Str, counts: Counts) -> SectionReport {
  SectionReport { name, own: counts, whole: counts }
}

test "each instruction has the steps of the times that it was issued" {
  (once, in_loop) = (steps(1, 4, 0, 0, 28), steps(3, 6, 6, 0, 84))
  expect render_row(countdown(), 4).profile().instructions
    == [once, once, steps(4, 10, 6, 0, 112), in_loop, in_loop, once].map(tally => Counts { tally })
}

test "a runaway is counted at the instruction that it had no step left for" {
  profile = render_row(countdown(), 4, Options { step_limit: 7 }).profile()
  expect profile.instructions[4] == Counts { tally: steps(1, 3, 1, 0, 28), runaways: 2 }
  expect profile.instructions[5] == Counts { tally: steps(1, 2, 0, 2, 28) }
  expect profile.sections == [
    flat("loop", Counts { tally: steps(5, 15, 5, 0, 140), runaways: 2 }),
    flat("color", Counts { tally: steps(1, 2, 0, 2, 28) }),
  ]

  unstarted = render_row(countdown(), 200, Options { step_limit: 0 }).profile()
  expect unstarted.instructions[0] == Counts { runaways: 200 }
}

expect render(Builder.new().finish(), 40, 40).profile().instructions.is_empty()

test "each section has its instructions' counts, and the outside has the rest" {
  profile = render_row(countdown(), 4).profile()
  expect profile.outside == Counts { tally: steps(2, 8, 0, 0, 56) }
  expect profile.sections == [
    flat("loop", Counts { tally: steps(10, 22, 18, 0, 280) }),
    flat("color", Counts { tally: steps(1, 4, 0, 0, 28) }),
  ]
}

fn nested_paints() -> Kernel {
  var k = Builder.new()
  column = k.input(:column)
  for name in ["a", "b", "a"] {
    k.begin_section(name)
    k.paint(column, column, column)
  }

  for _ in 0..3 { k.end_section() }
  k.begin_section("b")
  for _ in 0..2 { k.paint(column, column, column) }
  k.end_section()
  k.begin_section("c")
  k.end_section()
  k.finish()
}

test "a section can be nested in itself, begun again or empty" {
  sections = render_row(nested_paints(), 32).profile().sections
  expect sections.map(each => (each.name, each.own.tally.issued, each.whole.tally.issued))
    == [("a", 2, 3), ("b", 3, 4), ("c", 0, 0)]
}

test "a section needn't line up with an if, and has its instructions' bad addresses" {
  var k = Builder.new(memory_size: 30)
  column = k.input(:column)
  k.begin_if("column", column)
  k.begin_section("x")
  _ = k.load(column)
  k.begin_else()
  k.paint(column, column, column)
  k.end_if()
  k.paint(column, column, column)
  k.end_section()

  profile = render_row(k.finish(), 32).profile()
  expect profile.instructions[2] == Counts { tally: steps(1, 31, 1, 0, 0), bad_addresses: 2 }
  expect profile.instructions[4] == Counts { tally: steps(1, 1, 29, 2, 0) }
  expect profile.sections == [flat("x", Counts { tally: steps(4, 91, 31, 6, 0), bad_addresses: 2 })]
}

fn section_table(drawn: Frame) -> Text { drawn.report().split_text("\n\n").list()[2] }

test "the report has the sections after the branches, with those that issued most first" {
  expect section_table(render_row(countdown(), 4)) == """
    Section       own issued  share  whole issued  share  idle steps  stopped pixels
    loop                  10  76.9%            10  76.9%         298               0
    (no section)           2  15.4%             2  15.4%          56               0
    color                  1   7.7%             1   7.7%          28               0
    """
}

test "the report's rows go by own issued, and show whole issued too" {
  expect section_table(render_row(nested_paints(), 32)) == """
    Section       own issued  share  whole issued  share  idle steps  stopped pixels
    b                      3  50.0%             4  66.7%           0               0
    a                      2  33.3%             3  50.0%           0               0
    (no section)           1  16.7%             1  16.7%           0               0
    c                      0   0.0%             0   0.0%           0               0
    """
}

test "ties keep the frame's order, the outside loses them, and idle steps and stops are a row's own" {
  var k = Builder.new(memory_size: 1)
  column = k.input(:column)
  k.begin_section("z")
  k.paint(column, column, column)
  k.begin_section("a")
  for _ in 0..2 { _ = k.load(column) }
  for _ in 0..2 { k.end_section() }

  // Column 0 runs away, and the other two have a bad address.
  expect section_table(render_row(k.finish(), 3, Options { step_limit: 3 })) == """
    Section       own issued  share  whole issued  share  idle steps  stopped pixels
    z                      1  33.3%             2  66.7%          29               0
    a                      1  33.3%             1  33.3%          29               3
    (no section)           1  33.3%             1  33.3%          29               0
    """
}

test "the outside has a row, even if nothing was issued" {
  var k = Builder.new()
  k.begin_section("empty")
  k.end_section()
  expect section_table(render_row(k.finish(), 1)) == """
    Section       own issued  share  whole issued  share  idle steps  stopped pixels
    empty                  0      -             0      -           0               0
    (no section)           0      -             0      -           0               0
    """
}

const white = Color { red: 255, green: 255, blue: 255 }

// The colors of a map of two patches.
fn halves(left: Color, right: Color) -> List<Color> {
  List.filled(32, left) + List.filled(32, right)
}

test "the map of effort shows what each patch issued, on its own scale or on one that it's given" {
  drawn = render_row(countdown(), 64)
  expect drawn.patches.map(patch => patch.tally.issued) == [97, 193]
  expect drawn.effort_by_patch().colors == halves(Color { ..white, blue: 32 }, white)
  expect drawn.effort_by_patch(white: 873).colors
    == halves(Color { red: 255 }, Color { red: 255, green: 105 })
  expect drawn.effort_by_patch(white: each(1, 97)).colors == halves(white, white)
}

test "a watched section has its counts in each patch, and two maps" {
  drawn = render_row(countdown(), 64, Options { watch: "loop" })
  expect drawn.watched == [steps(94, 1520, 1488, 0, 0), steps(190, 4592, 1488, 0, 0)]
  expect drawn.effort_by_patch().colors == halves(Color { ..white, blue: 32 }, white)
  expect drawn.watched_effort()?.colors == halves(Color { ..white, blue: 28 }, white)
  expect drawn.watched_idle()?.colors == halves(white, white)

  red = Color { red: 255 }
  expect drawn.watched_effort(white: 9 * 94)?.colors == halves(red, Color { ..red, green: 108 })
  expect drawn.watched_idle(white: 9 * 1488)?.colors == halves(red, red)
}

test "a section that costs every patch the same, and never idles, has plain maps" {
  drawn = render_row(countdown(), 64, Options { watch: "color" })
  expect drawn.watched_effort()?.colors == halves(white, white)
  expect drawn.watched_idle()?.colors == halves(Color {}, Color {})

  // Lanes that are off the picture are idle too.
  expect render_row(countdown(), 1, Options { watch: "color" }).watched_idle()?.colors == [white]
}

test "watched counts and maps are absent if there's no such section, and 0 if it's empty" {
  watch: Text? = each(none, "colour", "", "(no section)")
  drawn = render_row(countdown(), 64, Options { watch })
  expect drawn.watched is none and drawn.watched_effort() is none and drawn.watched_idle() is none

  empty = render_row(nested_paints(), 64, Options { watch: "c" })
  expect empty.watched == [Tally {}, Tally {}]
  expect empty.watched_effort()?.colors == halves(Color {}, Color {})
}

test "each patch keeps its own watched counts, when a batch has several" {
  drawn = render(countdown(), 70, 200, Options { patch_shape: :shape_32x1, watch: "loop" })
  row = [steps(94, 1520, 1488, 0, 0), steps(190, 4592, 1488, 0, 0), steps(208, 1203, 45, 0, 5408)]
  expect drawn.watched == List.filled_by(600, number => row[number % 3])
}

// A kernel with no sections, and how to render it. Some of the pictures are too small for a plan.
data Job { kernel: Kernel, width: Int, height: Int, options: Options }

fn drawn_job(edit rng: random.Rng) -> Job {
  kernel = if rng.chance(0.5) {
    tangled_kernel(edit rng)
  } else {
    escape_kernel(u32.wrap(rng.next()))
  }

  patch_shape = PatchShape.all[rng.below(PatchShape.all.size)]
  options = Options { step_limit: rng.below(400), patch_shape, table }
  Job { kernel, width: 1 + rng.below(35), height: 1 + rng.below(9), options }
}

fn expect_same_frames(a: Frame, b: Frame) {
  expect a.total == b.total and a.branches == b.branches
  expect a.patches.map(patch => patch.tally) == b.patches.map(patch => patch.tally)
  expect a.profile().instructions == b.profile().instructions
  for row in 0..a.height {
    for column in 0..a.width { expect a.pixel(column, row) == b.pixel(column, row) }
  }
}

test "sections are counted by what was open at each instruction, and change nothing else" (
  seed: u32,
) {
  var rng = random.new(seed)
  Job { kernel, width, height, options } = drawn_job(edit rng)
  marks = marked(kernel, edit rng)
  drawn = render(marks.kernel, width, height, options)
  expect_same_frames(drawn, render(kernel, width, height, options))

  Profile { instructions, sections, outside } = drawn.profile()
  expect sum_of(sections.map(section => section.own) + [outside]).tally == drawn.total
  expect outside == sum_of(marks.pick(instructions, open => open.is_empty()))
  expect sections == marks.first_begun.map(name => SectionReport {
    name,
    own: sum_of(marks.pick(instructions, open => open.last() == name)),
    whole: sum_of(marks.pick(instructions, open => open.has(name))),
  })
}

// Counts one patch's instructions by a replay of the paths that its lanes take alone.
fn Job.replay(self, left: Int, top: Int) -> List<Counts> {
  across = @options.patch_shape.width
  runs = List<lone_lane.Run?>.filled_by(32, lane => {
    (column, row) = (left + lane % across, top + lane / across)
    if column >= @width or row >= @height { return none }
    world = World { column, row, width: @width, height: @height, table, seed: 0 }
    lone_lane.run(@kernel, world, @options.step_limit)
  })

  lockstep.count_instructions(@kernel, runs)
}

test "a watch has each patch's own counts, which add up, and changes nothing else" (seed: u32) {
  var rng = random.new(seed)
  job = drawn_job(edit rng)
  (marks, name) = (marked(job.kernel, edit rng), names[rng.below(names.size)])
  drawn = render(marks.kernel, job.width, job.height, Options { ..job.options, watch: name })
  expect_same_frames(drawn, render(job.kernel, job.width, job.height, job.options))

  expect (drawn.watched is not none) == marks.first_begun.has(name)
  watched = drawn.watched else return
  expect watched == drawn.patches.map(patch => {
    sum_of(marks.pick(job.replay(patch.left, patch.top), open => open.has(name))).tally
  })

  sections = drawn.profile().sections
  expect sections.first_where(section => section.name == name)?.whole.tally
    == sum_of(watched.map(tally => Counts { tally })).tally
}
