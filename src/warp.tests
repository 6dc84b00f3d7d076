import random
import ./builder { Builder }
import ./operations
import ../tests/altered_kernels { altered }
import ../tests/dense_kernels { dense_kernel }
import ../tests/escape_kernels { escape_kernel }
import ../tests/lockstep
import ../tests/lone_lane { World }
import ../tests/rigs { Effort, PatchJob, Rig, usual_height, usual_plan, usual_row, usual_width }
import ../tests/tangled_kernels { table, tangled_kernel }
import ../tests/usual_loop { add_escape_loop }

const render_seed = -7

fn job(lanes: Mask = all_lanes, step_limit: Size = 1000) -> PatchJob {
  PatchJob { lanes, step_limit, seed: render_seed }
}

fn run_row(kernel: Kernel, lanes: Mask = all_lanes, step_limit: Size = 1000) -> Warp {
  run_and_count(kernel, lanes, step_limit).0
}

fn run_and_count(
  kernel: Kernel,
  lanes: Mask = all_lanes,
  step_limit: Size = 1000,
) -> (Warp, Effort) {
  var rig = Rig.with_plan(kernel)
  effort = rig.run(job(lanes, step_limit))
  (rig.warp, effort)
}

fn alone(kernel: Kernel, column: Lane, step_limit: Size) -> lone_lane.Run {
  (row, width, height) = (usual_row, usual_width, usual_height)
  lone_lane.run(kernel, World { column, row, width, height, table, seed: render_seed }, step_limit)
}

fn expect_same_counts(effort: Effort, kernel: Kernel, runs: [lone_lane.Run?]) {
  expect (effort.total, effort.branches) == lockstep.count(kernel, runs)
  expect effort.instructions == lockstep.count_instructions(kernel, runs)
}

// Lane n goes around n times, so it runs 4 + 3 * n instructions.
fn countdown() -> Kernel {
  var k = Builder.new()
  (top, done) = (k.label(), k.label())
  (left, one) = (k.input(:column), k.number(1.0))
  k.place(top)
  k.branch_unless("more", left, done)
  k.emit(:binary(left, :subtract, left, one))
  k.jump(top)
  k.place(done)
  k.paint(one, left, left)
  k.finish()
}

const red = Color { red: 255 }

test "every lane can leave a loop on a different pass" {
  warp = run_row(countdown())
  for lane in 0..lane_count {
    expect warp.outcome(lane) == :finished(red) and warp.steps[lane] == 4 + 3 * lane
  }
}

test "a lane may use exactly its limit, and those that need more don't hold it back" {
  warp = run_row(countdown(), step_limit: 10)
  expect warp.outcome(2) == :finished(red) and warp.steps[2] == 10
  expect warp.outcome(3) == :runaway(4) and warp.steps[3] == 10
  expect run_row(countdown(), step_limit: 9).outcome(2) == :runaway(5)
}

test "a loop whose way out is never taken is stopped" {
  var k = Builder.new()
  k.begin_loop()
  k.break_if("never", k.register())
  k.end_loop()
  expect run_row(k.finish()).outcome(each(0, 31)) == :runaway(0)
}

test "an empty kernel needs no steps" {
  expect run_row(Builder.new().finish(), step_limit: 0).outcome(0) == :finished(Color {})
}

test "a bad address stops only the lane that has it" {
  var k = Builder.new(memory_size: 2)
  (address, one, zero) = (k.input(:column), k.number(1.0), k.register())
  k.store(address, one)
  k.paint(k.load(address), zero, zero)

  warp = run_row(k.finish())
  expect warp.outcome(1) == :finished(red) and warp.outcome(2) == :bad_address(2)
}

test "each lane ends as it would alone, down to its registers and memory" (seed: u32) {
  var rng = random.new(seed)
  kernel = tangled_kernel(edit rng)
  lanes = if rng.chance(0.7) { all_lanes } else { u32.wrap(rng.next()) }
  step_limit = rng.below(400)
  var rig = Rig.without_plan(kernel)
  _ = rig.run(job(lanes, step_limit))
  (warp, planned) = (rig.warp, run_row(kernel, lanes, step_limit))

  for lane in 0..lane_count {
    is_launched = (lanes >> lane) % 2 == 1
    expected = alone(kernel, lane, if is_launched { step_limit } else { 0 })
    if is_launched { expect warp.outcome(lane) == expected.outcome }
    expect warp.steps[lane] == expected.path.size
    expect (warp.file.registers[..kernel.register_count] + warp.file.memory).map(
      row => row[lane].bits()
    ) == (expected.lane.registers + expected.lane.memory).map(value => value.bits())

    // A plan doesn't write a register that nothing will read, and is otherwise the same.
    expect planned.outcome(lane) == warp.outcome(lane) and planned.steps[lane] == warp.steps[lane]
    expect planned.file.memory.map(row => row[lane].bits())
      == expected.lane.memory.map(value => value.bits())
  }
}

test "the generated kernels mix every outcome in one warp" {
  expect List.filled_by(100, seed => seed).any(seed => {
    var rng = random.new(seed)
    warp = run_row(tangled_kernel(edit rng), step_limit: 200)
    outcomes = List.filled_by(lane_count, lane => warp.outcome(lane))
    outcomes.any(outcome => outcome is :finished(_))
      and outcomes.any(outcome => outcome is :runaway(_))
      and outcomes.any(outcome => outcome is :bad_address(_))
  })
}

test "lanes that leave a loop early wait for the last, and the exit takes the blame" {
  Effort { total, branches, .. } = run_and_count(countdown()).1

  // Lane n waits while lane 31 makes 31 - n more passes. Those add up to 496 passes of 3 steps.
  expect total == Tally { issued: 97, active: 32 * 97 - 1488, idle_at_branches: 1488 }
  expect branches == [BranchTally { issued: 32, splits: 31, idle: 1488 }]
}

test "an inner branch is blamed only for the lanes that came to it" {
  var k = Builder.new()
  (inner_end, outer_end) = (k.label(), k.label())
  column = k.input(:column)
  k.branch_unless("below 8", k.less(column, k.number(8.0)), outer_end)
  k.branch_unless("below 2", k.less(column, k.number(2.0)), inner_end)
  k.assign(column, column)
  k.place(inner_end)
  k.assign(column, column)
  k.place(outer_end)
  k.assign(column, column)

  Effort { total, branches, .. } = run_and_count(k.finish()).1
  expect total.issued == 10
  expect branches.map(branch => branch.idle) == [24 * 5, 6 * 1]
}

test "no branch is blamed for a lane that has stopped or has no pixel" {
  var k = Builder.new(memory_size: 1)
  value = k.load(k.input(:column))
  k.paint(value, value, value)
  expect run_row(k.finish(), lanes: 0b111).tally()
    == Tally { issued: 3, active: 7, idle_stopped: 2, idle_off_picture: 29 * 3 }
}

test "the counts are those of a replay that asks every lane at every step" (seed: u32) {
  var rng = random.new(seed)
  kernel = tangled_kernel(edit rng)
  lanes = if rng.chance(0.7) { all_lanes } else { u32.wrap(rng.next()) }
  step_limit = rng.below(300)
  runs = List<lone_lane.Run?>.filled_by(lane_count, lane => {
    if (lanes >> lane) % 2 == 1 { alone(kernel, lane, step_limit) } else { none }
  })

  expect_same_counts(run_and_count(kernel, lanes, step_limit).1, kernel, runs)
}

fn expect_same_as_alone(kernel: Kernel, step_limit: Size) {
  runs = List<lone_lane.Run?>.filled_by(lane_count, lane => alone(kernel, lane, step_limit))
  (warp, effort) = run_and_count(kernel, all_lanes, step_limit)
  expect_same_counts(effort, kernel, runs)
  for lane in 0..lane_count {
    expected = runs[lane] else panic("every lane was run")
    expect warp.outcome(lane) == expected.outcome and warp.steps[lane] == expected.path.size
    expect warp.file.memory.map(row => row[lane].bits())
      == expected.lane.memory.map(value => value.bits())
  }
}

test "a plan keeps every bit of a dense kernel's results, and every count" (seed: u32) {
  expect_same_as_alone(dense_kernel(seed), 100 + seed % 300)
}

test "an escape-time loop keeps every bit and every count" (seed: u32) {
  expect_same_as_alone(escape_kernel(seed), 40 + seed % 400)
}

test "most of the generated loops are run many passes at a time" {
  kernels = List.filled_by(40, seed => escape_kernel(u32(seed)))
  expect kernels.count(kernel => not usual_plan(kernel).escape_loops.is_empty()) >= 28
}

// Makes three passes from x + y i, adding c + d i, and stores y and the count.
fn three_passes(x: F64, y: F64, c: F64, d: F64, radius: F64, may_equal: Bool) -> Kernel {
  var k = Builder.new(memory_size: 2)
  (real, imaginary, count, one) = (k.number(x), k.number(y), k.number(3.0), k.number(1.0))
  k.begin_loop()
  (xx, yy) = (k.multiply(real, real), k.multiply(imaginary, imaginary))
  op: operations.Binary = if may_equal { :at_most } else { :less }
  k.break_unless("inside", k.binary(op, k.add(xx, yy), k.number(radius)))
  k.break_unless("passes left", count)
  k.assign(imaginary, k.add(k.multiply(k.add(real, real), imaginary), k.number(d)))
  k.assign(real, k.add(k.subtract(xx, yy), k.number(c)))
  k.assign(count, k.subtract(count, one))
  k.end_loop()
  k.store(k.register(), imaginary)
  k.store(one, count)
  k.finish()
}

test "a norm that lands exactly on the radius is tested as the kernel says" {
  expect_same_as_alone(three_passes(0.0, 0.0, 1.0, 0.0, 4.0, each(true, false)), 100)
}

test "a product that's nearly too small for a float is rounded as the kernel says" {
  expect_same_as_alone(three_passes(0.5, 5e-324, 0.25, each(0.0, 1e-323), 4.0, true), 100)
}

test "a trace can be cut anywhere, and share any number of registers" {
  var k = Builder.new(memory_size: 1)
  (column, sum, end) = (k.input(:column), k.register(), k.label())
  parts = List.filled_by(300, n => k.add(column, k.number(F64(n))))
  for n, part in parts {
    k.emit(:binary(sum, :add, sum, part))
    if n % 10 == 0 {
      k.branch_if("enough", k.less(k.number(6000.0 - F64(n)), sum), end)
    }
  }

  k.place(end)
  k.store(k.register(), sum)
  expect_same_as_alone(k.finish(), each(650, 2000))
}

test "a warp keeps nothing from the patch before" (seed: u32) {
  kernel = dense_kernel(seed)
  var rig = Rig.with_plan(kernel)
  _ = rig.run(job(step_limit: 200))
  _ = rig.run(PatchJob { ..job(step_limit: 200), columns: [7.0; lane_count] })

  (warp, expected) = (rig.warp, alone(kernel, 7, 200))
  for lane in 0..lane_count {
    expect warp.outcome(lane) == expected.outcome and warp.steps[lane] == expected.path.size
    expect warp.file.memory.map(row => row[lane].bits())
      == expected.lane.memory.map(value => value.bits())
  }
}

// Each column runs its own trace, which adds to a total and a cell that have to start at 0. With
// the lower limit, lanes run the kernel's own instructions.
test "a warp keeps nothing from the patch before, if that used little of a large kernel" {
  var k = Builder.new(memory_size: 400)
  (column, one) = (k.input(:column), k.number(1.0))
  for n in 0..400 {
    k.begin_if("its turn", k.binary(:equal, column, k.number(F64(n))))
    (total, later) = (k.register(), k.label())
    k.jump(later)
    k.place(later)
    k.emit(:binary(total, :add, total, one))
    k.store(column, k.add(total, k.load(column)))
    k.halt()
    k.end_if()
  }

  (kernel, step_limit) = (k.finish(), each(10, 1000))
  var rig = Rig.with_plan(kernel)
  _ = rig.run(job(step_limit: step_limit))
  for _ in 0..3 {
    _ = rig.run(PatchJob { ..job(step_limit: step_limit), columns: [0.0; lane_count] })
    memory = rig.warp.file.memory
    expect memory.map(row => row[0]) == alone(kernel, 0, step_limit).lane.memory
    expect memory[0] == [1.0; lane_count] and memory[1] == [0.0; lane_count]
  }
}

// Odd lanes take the second exit on their first pass. It leads back to the top of the loop, so that
// is where the even lanes have to wait for them.
test "lanes wait at the top of an escape-time loop, if that's where they rejoin" {
  var k = Builder.new(memory_size: 1)
  (top, refill, done) = (k.label(), k.label(), k.label())
  (column, one, two, four) = (k.input(:column), k.number(1.0), k.number(2.0), k.number(4.0))
  is_even = k.binary(:equal, k.multiply(k.unary(:floor, k.divide(column, two)), two), column)
  (count, c) = (k.multiply(is_even, k.number(20.0)), k.divide(column, k.number(32.0)))
  (x, y, d) = (k.number(0.0), k.number(0.0), k.number(0.3))
  k.place(top)
  (xx, yy) = (k.multiply(x, x), k.multiply(y, y))
  k.branch_if("escaped", k.less(four, k.add(xx, yy)), done)
  k.branch_unless("passes left", count, refill)
  k.assign(y, k.add(k.multiply(k.add(x, x), y), d))
  k.assign(x, k.add(k.subtract(xx, yy), c))
  k.assign(count, k.subtract(count, one))
  k.jump(top)
  k.place(refill)
  k.assign(count, k.number(20.0))
  k.jump(top)
  k.place(done)
  k.store(k.register(), count)

  kernel = k.finish()
  expect usual_plan(kernel).escape_loops.size == 1
  expect_same_as_alone(kernel, 500)
}

test "lanes that were to meet at the top of a loop don't run off the kernel's end" {
  expect_same_as_alone(escape_kernel(9766), 206)
}

test "a kernel that just misses one of the planner's patterns keeps every bit" (seed: u32) {
  kernel = if seed % 2 == 0 { escape_kernel(seed) } else { dense_kernel(seed) }
  expect_same_as_alone(altered(kernel, seed), 40 + seed % 400)
}

// Each of these makes it wrong to run many passes at once, and is too rare for the generators.
type Oddity = one_nan | fractional_count | huge_count | bound_is_x | both_tests_in_one

test "an odd escape-time loop is run as the kernel says" {
  oddity = each(Oddity.all)
  var k = Builder.new(memory_size: 2)
  (zero, column, one, four) = (k.register(), k.input(:column), k.number(1.0), k.number(4.0))
  c = match oddity {
    :one_nan => k.divide(k.divide(column, four), column)
    :huge_count => k.add(k.divide(column, k.number(400.0)), k.number(0.26))
    :bound_is_x => k.number(-1.9)
    else => k.number(0.25)
  }

  (start, end) = match oddity {
    :fractional_count => (F64(each(1..20)) / 100.0, 30.0)
    :huge_count => (9007199254740990.0, 1e17)
    :bound_is_x => (F64(each(-12..-4)), 0.0)
    else => (0.0, 30.0)
  }

  (x, y, d) =
    (k.number(if oddity is :bound_is_x { 1.9 } else { 0.0 }), k.number(0.0), k.number(0.0))
  (count, bound) = (k.number(start), k.number(end))
  k.begin_loop()
  (xx, yy) = (k.multiply(x, x), k.multiply(y, y))
  has_passes = k.less(count, if oddity is :bound_is_x { x } else { bound })
  if oddity is :both_tests_in_one {
    k.break_unless("going on", k.multiply(k.less(x, k.number(0.45)), k.less(k.add(xx, yy), four)))
  } else {
    k.break_if("escaped", k.less(four, k.add(xx, yy)))
  }

  k.break_unless("passes left", has_passes)
  k.assign(y, k.add(k.multiply(k.add(x, x), y), d))
  k.assign(x, k.add(k.subtract(xx, yy), c))
  k.assign(count, k.add(count, one))
  k.end_loop()
  k.store(zero, x)
  k.store(one, count)
  expect_same_as_alone(k.finish(), 600)
}

test "an escape-time loop draws on every pass, even if nothing reads the numbers" {
  var k = Builder.new(memory_size: 1)
  (x, y, c) = (k.register(), k.register(), k.random())
  add_escape_loop(edit k, (x, y), (c, c), :uncounted, (edit body) => { _ = body.random() })
  k.store(k.register(), k.random())
  expect_same_as_alone(k.finish(), 600)
}

test "an address that's moved by 0 keeps its sign" {
  var k = Builder.new(memory_size: 1)
  address = k.multiply(k.input(:column), k.number(-0.0))
  _ = k.load(address)
  k.store(address, k.binary(each(:add, :subtract), address, k.number(0.0)))
  expect_same_as_alone(k.finish(), 100)
}

test "registers past those that are followed still get from one trace to the next" {
  var k = Builder.new(memory_size: 1)
  (column, sum, later) = (k.input(:column), k.register(), k.label())
  parts = List.filled_by(300, n => k.add(column, k.number(F64(n))))
  k.jump(later)
  k.place(later)
  for part in parts { k.emit(:binary(sum, :add, sum, part)) }
  k.store(k.register(), sum)
  expect_same_as_alone(k.finish(), 1000)
}
