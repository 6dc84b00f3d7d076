import random
import ./src/clearing { few_cells, few_registers }
import ./tests/lockstep
import ./tests/lone_lane { World }
import ./tests/lone_patches { sum_of }
import ./tests/tangled_kernels { table, tangled_kernel }

test "each lane is told where its pixel is, whatever the patches' shape" {
  var k = Builder.new()
  scale = k.number(255.0)
  area = k.multiply(k.input(:width), k.input(:height))
  k.paint(k.divide(k.input(:column), scale), k.divide(k.input(:row), scale), k.divide(area, scale))

  drawn = render(k.finish(), 35, 7, Options { patch_shape: each(PatchShape.all) })
  for row in 0..7 {
    for column in 0..35 {
      expected = Color { red: u8(column), green: u8(row), blue: 245 }
      expect drawn.pixel(column, row).outcome == :finished(expected)
    }
  }
}

test "lanes look things up in the render's table, and one that looks past its end is stopped" {
  var k = Builder.new()
  level = k.look_up(k.input(:column))
  k.paint(level, k.register(), k.register())

  drawn = render(k.finish(), 3, 1, Options { table: [1.0, 0.2] })
  expect [0, 1, 2].map(column => drawn.pixel(column, 0).outcome)
    == [:finished(Color { red: 255 }), :finished(Color { red: 51 }), :bad_address(1)]
}

test "only the patch that a boundary crosses has idle lanes" {
  var k = Builder.new()
  end = k.label()
  column = k.input(:column)
  k.branch_unless("left of 10", k.less(column, k.number(10.0)), end)
  k.paint(column, column, column)
  k.place(end)

  drawn = render(k.finish(), 24, 4)
  expect drawn.patches.map(patch => (patch.left, patch.tally.idle())) == [(0, 0), (8, 24), (16, 0)]
  expect drawn.pixel(9, 0).idle == 0 and drawn.pixel(10, 0).idle == 1
  expect drawn.branches == [
    BranchReport {
      name: "left of 10",
      at: 3,
      tally: BranchTally { issued: 3, splits: 1, idle: 24 },
    },
  ]
}

test "the lanes past the edge of a one-pixel picture are idle" {
  var k = Builder.new()
  k.halt()
  expect render(k.finish(), 1, 1).total == Tally { issued: 1, active: 1, idle_off_picture: 31 }
}

test "a picture's pixels and counts are those of lanes that run alone" (seed: u32) {
  var rng = random.new(seed)
  program = tangled_kernel(edit rng)
  (width, height, step_limit) = (1 + rng.below(18), 1 + rng.below(9), rng.below(150))
  shape = PatchShape.all[rng.below(PatchShape.all.size)]
  drawn = render(program, width, height, Options { step_limit, patch_shape: shape, table, seed })

  var seen = Set<(Int, Int)>(), tallies = List<Tally>(), by_branch = List<List<BranchTally>>()
  var by_instruction = List<List<Counts>>(), times_run = List.filled(program.code.size, 0)
  for patch in drawn.patches {
    var runs = List<lone_lane.Run?>()
    for row in patch.top..patch.top + shape.height {
      for column in patch.left..patch.left + shape.width {
        if column >= width or row >= height {
          runs.push(none)
          continue
        }

        run = lone_lane.run(program, World { column, row, width, height, table, seed }, step_limit)
        (active, idle) = (run.path.size, patch.tally.issued - run.path.size)
        expect drawn.pixel(column, row) == Pixel { outcome: run.outcome, active, idle }
        expect not seen.has((column, row))
        seen.add((column, row))
        for at in run.path { times_run[at] += 1 }
        runs.push(run)
      }
    }

    (patch_tally, branch_tallies) = lockstep.count(program, runs)
    expect patch.tally == patch_tally
    tallies.push(patch_tally)
    by_branch.push(branch_tallies)
    by_instruction.push(lockstep.count_instructions(program, runs))
  }

  expect seen.size == width * height
  expect drawn.total == Tally {
    issued: tallies.sum(each => each.issued),
    active: tallies.sum(each => each.active),
    idle_at_branches: drawn.branches.sum(branch => branch.tally.idle),
    idle_stopped: tallies.sum(each => each.idle_stopped),
    idle_off_picture: tallies.sum(each => each.idle_off_picture),
  }

  for index, branch in drawn.branches {
    expect branch.tally == BranchTally {
      issued: by_branch.sum(each => each[index].issued),
      splits: by_branch.sum(each => each[index].splits),
      idle: by_branch.sum(each => each[index].idle),
    }
  }

  instructions = drawn.profile().instructions
  expect instructions.map(counts => Int(counts.tally.active)) == times_run
  expect sum_of(instructions).tally == drawn.total
  for at, counts in instructions {
    expect counts == sum_of(by_instruction.map(each => each[at]))
  }
}

fn is_all(drawn: Frame, color: Color) -> Bool { drawn.image().colors.all(each => each == color) }

test "a kernel can be rendered again at another size" {
  var k = Builder.new()
  (width, height, scale) = (k.input(:width), k.input(:height), k.number(255.0))
  k.paint(k.divide(width, scale), k.divide(height, scale), k.divide(width, height))

  program = k.finish()
  expect is_all(render(program, 40, 200), Color { red: 40, green: 200, blue: 51 })
  expect is_all(render(program, 200, 40), Color { red: 200, green: 40, blue: 255 })
  expect is_all(render(program, 2, 4), Color { red: 2, green: 4, blue: 128 })
  expect is_all(render(program, 40, 200), Color { red: 40, green: 200, blue: 51 })
}

// The wider picture is run from a plan, which works out the NaN only once.
test "a NaN is true, is ignored by a minimum, and is painted as 0" {
  var k = Builder.new()
  (zero, half) = (k.number(0.0), k.number(0.5))
  nan = k.divide(zero, zero)
  k.begin_if("a NaN", nan)
  k.paint(k.binary(:min, nan, half), nan, k.divide(half, zero))
  k.end_if()

  (width, total) =
    each((8, Tally { issued: 7, active: 224 }), (32, Tally { issued: 28, active: 896 }))

  drawn = render(k.finish(), width, 4)
  expect is_all(drawn, Color { red: 128, blue: 255 }) and drawn.total == total
}

test "no patch sees the registers or the cells that the one before it wrote" {
  (register_count, cell_count) = (few_registers + each(0, 1), few_cells + each(0, 1))
  var k = Builder.new(memory_size: cell_count)
  totals = List.filled_by(register_count, _ => k.register())
  (column, step, last) = (k.input(:column), k.number(1.0 / 255.0), k.number(F64(cell_count - 1)))
  k.begin_if("left half", k.less(column, k.number(4.0)))
  for total in totals { k.emit(:binary(total, :add, total, step)) }
  k.store(last, k.add(k.load(last), step))
  k.end_if()

  var sum = totals[0]
  for total in totals[1..] { sum = k.add(sum, total) }
  k.paint(sum, k.load(last), k.number(0.0))

  row = List.filled(4, Color { red: u8(register_count), green: 1 }) + List.filled(4, Color {})
  expect render(k.finish(), 8, 4096).image().colors.chunks(8).all(colors => colors == row)
}

test "a pixel that paints and then faults is stopped, in a section named like the outside" {
  var k = Builder.new(memory_size: 1)
  (column, one) = (k.input(:column), k.number(1.0))
  k.begin_section("(no section)")
  k.paint(one, one, one)
  _ = k.load(k.unary(:negate, column))
  k.end_section()

  drawn = render(k.finish(), 2, 1, Options { watch: "(no section)" })
  (white, cyan) = (Color { red: 255, green: 255, blue: 255 }, Color { green: 255, blue: 255 })
  expect drawn.pixel(1, 0).outcome == :bad_address(4) and drawn.image().colors == [white, cyan]
  expect drawn.total == Tally { issued: 5, active: 10, idle_off_picture: 150 }
  expect drawn.watched == [Tally { issued: 3, active: 6, idle_off_picture: 90 }]
  expect drawn.report(patch_rows: 0).split_text("\n\n").list()[1..4].join("\n\n") == """
    Branch  at  issued  splits  idle steps  of all idle

    Section       own issued  share  whole issued  share  idle steps  stopped pixels
    (no section)           3  60.0%             3  60.0%          90               1
    (no section)           2  40.0%             2  40.0%          60               0

    Patch at  idle steps  of its steps
    """
}
