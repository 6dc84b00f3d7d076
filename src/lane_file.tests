import random
import ./builder { Builder }
import ./clearing { few_registers }
import ./operations { Register }
import ../tests/lone_lane { LoneLane, World }
import ../tests/rigs { PatchJob, Rig }

// These include good addresses, addresses that are nearly good, and values that compare oddly.
const odd_values: List<F64> = [
  0.0,
  -0.0,
  1.0,
  2.0,
  3.0,
  4.0,
  -1.0,
  0.5,
  -0.5,
  0.3,
  1e19,
  1e300,
  F64.infinity(),
  F64.nan(),
]

const table: List<F64> = [7.0, 8.0, 9.0, 10.0]

fn odd_rows(edit rng: random.Rng, count: Size) -> List<Row> {
  List.filled_by(count, _ => row_by(_ => odd_values[rng.below(odd_values.size)]))
}

// Lists an operation of every kind. With three registers, operands are often the same one.
fn every_operation(edit rng: random.Rng) -> List<Operation> {
  [a, b, c, d] = List.filled_by(4, _ => Register.numbered(rng.below(3))) else panic("there are 4")
  others: List<Operation> = [
    :set(a, 2.5),
    :random(a),
    :select(a, b, c, d),
    :load(a, b),
    :store(a, b),
    :look_up(a, b),
    :paint(a, b, c),
  ]

  others
    + Input.all.map(input => Operation.input(a, input))
    + Unary.all.map(op => Operation.unary(a, op, b))
    + Binary.all.map(op => Operation.binary(a, op, b, c))
}

fn LaneFile.lane(self, lane: Lane) -> LoneLane {
  LoneLane {
    registers: @registers.map(row => row[lane]),
    memory: @memory.map(row => row[lane]),
    color: @colors.of(lane),
  }
}

// Unlike the floats, their bits tell 0 from -0, and make a NaN equal to itself.
fn exact_contents(lane: LoneLane) -> (List<u64>, Color) {
  ((lane.registers + lane.memory).map(value => value.bits()), lane.color)
}

test "an active lane does what it would alone, and a masked one does nothing" (seed: u32) {
  var rng = random.new(seed)
  active = [0, u32.max_value(), u32.wrap(rng.next()), u32.wrap(rng.next())][rng.below(4)]
  columns = row_by(lane => F64(lane))
  var streams: [Stream; lane_count] = [0; lane_count]
  for lane, column in columns { streams[lane] = noise.first_stream(seed, column, 5.0) }
  before = LaneFile {
    registers: odd_rows(edit rng, 3),
    memory: odd_rows(edit rng, 3),
    colors: Colors.all(Color { red: 1, green: 2, blue: 3 }),
    streams,
    stored_cells: Trail.for_cells(3),
    entered_legs: EnteredLegs.new(Clearing {}),
  }

  around = Surroundings { columns, rows: [5.0; lane_count], width: 40.0, height: 6.0, table, seed }
  for operation in every_operation(edit rng) {
    var after = copy before
    faulted = after.execute(operation, active, around)
    for lane in 0..lane_count {
      var alone = before.lane(lane)
      world = World { column: lane, row: 5, width: 40, height: 6, table, seed }
      is_active = (active >> lane) % 2 == 1
      faults = is_active and not alone.apply(operation, world)
      expect exact_contents(after.lane(lane)) == exact_contents(alone)
      expect (after.streams[lane] != before.streams[lane]) == (alone.draws > 0)
      expect ((faulted >> lane) % 2 == 1) == faults
    }
  }
}

test "any value but zero is true, even a NaN" {
  var file = LaneFile.new(1, 0)
  file.registers[0][..4].copy_from([-0.0, -1.0, F64.nan(), 0.0])
  file.registers[0][31] = 0.1
  expect file.true_lanes(0) == 0x8000_0006
}

// Has blocks of every length, which some lanes or none enter on each of a loop's passes. Their
// registers are all read before they're written, so each has to start a patch at 0.
fn guarded_totals(edit rng: random.Rng) -> Kernel {
  var k = Builder.new()
  (column, one, left) = (k.input(:column), k.number(1.0), k.number(F64(1 + rng.below(3))))
  k.begin_loop()
  k.break_unless("passes left", left)
  for _ in 0..1 + rng.below(6) {
    k.begin_if("effect", k.less(column, k.number([0.0, 0.0, 5.0, 40.0][rng.below(4)])))
    if rng.chance(0.3) { k.begin_else() }
    for _ in 0..[1, 20, 200][rng.below(3)] + rng.below(3) {
      total = k.register()
      k.emit(:binary(total, :add, total, one))
    }

    k.end_if()
  }

  k.assign(left, k.subtract(left, one))
  k.end_loop()
  k.finish()
}

test "of many totals, the next patch clears just those that this one wrote" (seed: u32) {
  var rng = random.new(seed)
  kernel = guarded_totals(edit rng)
  job = PatchJob { step_limit: 10_000 }
  var rig = Rig.with_plan(kernel), written = Set<Size>()
  for at, counts in rig.run(job).instructions {
    if counts.tally.issued > 0 and kernel.written_at(at) is some(to) { written.add(to.number) }
  }

  var file = copy rig.warp.file
  file.registers.fill([7.0; lane_count])
  file.start(rig.plan, rig.surroundings(job))
  totals = rig.plan.clearing.registers
  are_all_cleared = totals.size <= few_registers
  for slot in totals {
    expect (file.registers[slot] == zeros) == (written.has(slot) or are_all_cleared)
  }
}
