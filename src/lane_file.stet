// The registers, memory and colors of thirty-two lanes, and what an operation does to them.
part escape_loop, lane_lemmas, lane_memory, ops_alone, plan_runner

import cpu/simd512
import ./kernel { Kernel, Position }
import ./lane_model {
  LaneState, OpCount, PlannedLane, Viewpoint, Whereabouts, binary_value, brightness, cell_named,
  new_lane, unary_value,
}
import ./ledger { Ledger }
import ./noise { Stream }
import ./operations { Binary, Input, Operation, Unary }
import ./plan {
  Access, Counter, EscapeLoop, Exit, Op, OpNumber, Plan, Slot, Square, the_next_ops_stay_before,
}
import ./tally { BranchTally, as_count, idle_of, too_many_steps }
import ./trail { Trail, Visits }

pub const lane_count = 32

pub type Lane = Int where 0 <= it < lane_count

// A set of lanes, in which bit k stands for lane k.
pub type Mask = u32

pub const all_lanes: Mask = 0xffff_ffff

pub inline fn has(mask: Mask, lane: Lane) -> Bool {
  claim result == ((Int(mask) >> lane) % 2 == 1)

  // Written with `!= 0`, this would cost each masked write a blend of its own.
  (u64(mask) & (u64(1) << lane)) > 0
}

// One value for each lane. They lie side by side so that an operation becomes vector instructions.
pub type Row = [F64; lane_count]

pub data Color { red: u8 = 0, green: u8 = 0, blue: u8 = 0 }

// One byte for each lane.
pub type Plane = [u8; lane_count]

// One color for each lane.
pub data Colors { reds: Plane, greens: Plane, blues: Plane }

pub inline fn Colors.all(color: Color) -> Colors {
  Colors {
    reds: [color.red; lane_count],
    greens: [color.green; lane_count],
    blues: [color.blue; lane_count],
  }
}

pub inline fn Colors.by(color_of: fn(Lane) -> Color) -> Colors {
  var colors = Colors.all(Color {})
  for lane in 0..lane_count {
    Color { red, green, blue } = color_of(lane)
    (colors.reds[lane], colors.greens[lane], colors.blues[lane]) = (red, green, blue)
  }

  colors
}

pub inline fn Colors.of(self, lane: Lane) -> Color {
  Color { red: @reds[lane], green: @greens[lane], blue: @blues[lane] }
}

pub inline fn Colors.are_all_the_same(self) -> Bool {
  claim if result {
    every lane in 0..lane_count { @of(lane) == @of(0) }
  }

  var differences: u8 = 0
  for lane in 0..lane_count {
    differences |= (@reds[lane] ^ @reds[0])
      | (@greens[lane] ^ @greens[0])
      | (@blues[lane] ^ @blues[0])
  }

  differences == 0
}

// What the lanes can read and can't change.
pub data Surroundings { columns: Row, rows: Row, width: F64, height: F64, table: [F64], seed: Int }

pub spec fn Surroundings.seen_by(self, lane: Lane) -> Viewpoint {
  Viewpoint {
    column: @columns[lane],
    row: @rows[lane],
    width: @width,
    height: @height,
    table: @table,
    seed: @seed,
  }
}

pub type LaneFile {
  pub readonly registers: List<Row>,
  pub readonly memory: List<Row>,
  pub readonly colors: Colors,
  streams: [Stream; lane_count] = [0; lane_count],
  stored_cells: Trail,
  entered_legs: Visits,
}
  claim is_zero_off_trail(@memory, @stored_cells)

pub spec fn LaneFile.fits(self, kernel: Kernel, plan: Plan) -> Bool {
  @registers.size == plan.row_count and @memory.size == kernel.memory_size
}

pub spec fn LaneFile.has_blank_memory(self) -> Bool {
  every row in @memory { is_zero(row) }
}

// Returns one lane's share of the file.
pub spec fn LaneFile.state_of(self, lane: Lane) -> LaneState {
  LaneState {
    registers: @registers.map(row => row[lane]),
    memory: @memory.map(row => row[lane]),
    color: @colors.of(lane),
    stream: @streams[lane],
  }
}

// Whether every lane outside the mask has the registers, the memory, the color and the random
// numbers to come that it had before.
pub spec fn LaneFile.differs_only_in(self, mask: Mask, before: LaneFile) -> Bool {
  rows_differ_only_in(mask, @registers, before.registers)
    and rows_differ_only_in(mask, @memory, before.memory)
    and every lane in 0..lane_count {
      has(mask, lane)
        or (@colors.of(lane) == before.colors.of(lane) and @streams[lane] == before.streams[lane])
    }
}

spec fn rows_differ_only_in(mask: Mask, now: [Row], before: [Row]) -> Bool {
  now.size == before.size and every at in 0..now.size {
    every lane in 0..lane_count {
      has(mask, lane) or identical(now[at][lane], before[at][lane])
    }
  }
}

const zeros: Row = [0.0; lane_count]

// `cleared_after` is that of the plan that the file will run.
pub fn LaneFile.new(
  register_count: Size,
  memory_size: Size,
  cleared_after: [List<Slot>] = [],
) -> LaneFile {
  LaneFile {
    registers: List.filled(register_count, zeros),
    memory: List.filled(memory_size, zeros),
    colors: Colors.all(Color {}),
    stored_cells: Trail.for_rows(memory_size),
    entered_legs: Visits.new(cleared_after.map(slots => not slots.is_empty())),
  }
}

pub inline fn LaneFile.set_constants(edit self, plan: Plan) {
  proved require @registers.size == plan.row_count

  for constant in plan.constants { @registers[constant.slot] = [constant.number; lane_count] }
}

// Readies the file for a patch, by giving each lane its place and forgetting the last one's work.
pub inline fn LaneFile.start(edit self, plan: Plan, around: Surroundings) {
  proved require @registers.size == plan.row_count
  claim never panics
  claim @registers.size == (old @registers).size and @memory.size == (old @memory).size
  claim @has_blank_memory()
  claim every kernel: Kernel {
    if plan.is_empty_for(kernel) and @fits(kernel, plan) {
      every lane in 0..lane_count {
        identical(@state_of(lane), new_lane(kernel, around.seen_by(lane)).state)
      }
    }
  }

  (@registers[plan.columns], @registers[plan.rows]) = (around.columns, around.rows)
  clear_registers(edit @registers, edit @entered_legs, plan)
  clear_memory(edit @memory, edit @stored_cells)
  @colors = Colors.all(Color {})
  if plan.may_draw { start_streams(edit @streams, around) } else { @streams.fill(0) }
}

inline fn start_streams(edit streams: [Stream; lane_count], around: Surroundings) {
  for lane in 0..lane_count {
    streams[lane] = noise.first_stream(around.seed, around.columns[lane], around.rows[lane])
  }
}

// A patch may run only a little of a long kernel, so this goes by the legs that it entered.
inline fn clear_registers(edit registers: [Row], edit entered_legs: Visits, plan: Plan) {
  proved require registers.size == plan.row_count

  if plan.ops.is_empty() or not is_worth_following(entered_legs, plan) {
    clear_rows(edit registers, plan.cleared)
  } else {
    for at in entered_legs.marks {
      if plan.cleared_after.get(at) is some(slots) { clear_rows(edit registers, slots) }
    }
  }

  entered_legs.clear()
}

// Many legs may write the same registers, so following them can be more work than clearing all.
fn is_worth_following(entered_legs: Visits, plan: Plan) -> Bool {
  if not entered_legs.is_on() { return false }

  var spared = plan.cleared.size
  for at in entered_legs.marks {
    spared -= plan.cleared_after.get(at)?.size else 0
    if spared <= 0 { return false }
  }

  true
}

inline fn clear_rows(edit rows: [Row], slots: [Slot]) {
  proved require every slot in slots { slot < rows.size }
  claim every row in 0..rows.size {
    identical(rows[row], if slots.any(slot => slot == row) { zeros } else { (old rows)[row] })
  }

  for slot in slots { rows[slot] = zeros }
}

// Lanes are about to run from this position. If a leg starts there, the next patch will clear the
// registers that the leg writes.
pub inline fn LaneFile.note_entry(edit self, at: Position) {
  claim identical(self, LaneFile { ..old self, entered_legs: @entered_legs })

  @entered_legs.note(at)
}

// Runs the operation in the active lanes. Returns those that gave it a bad address, which it leaves
// as they were.
pub inline fn LaneFile.execute(
  edit self,
  operation: Operation,
  active: Mask,
  around: Surroundings,
) -> Mask {
  proved require operation.is_within(@registers.size)
  claim never panics
  claim @differs_only_in(active, old self)
  claim (result & ~active) == 0

  // Each active lane gets what it would alone.
  claim every lane in 0..lane_count {
    if has(active, lane) {
      identical(@state_of(lane), (old self).state_of(lane).after(operation, around.seen_by(lane)))
        and has(result, lane)
          == (old self).state_of(lane).has_bad_address(operation, around.seen_by(lane))
    }
  }

  match operation {
    :set(to, value) => @write(to.number, [value; lane_count], active)
    :input(to, input) => @write(to.number, around.row(input), active)
    :random(to) => @draw(to.number, active)
    :unary(to, op, a) => @write(to.number, unary_row(op, @registers[a.number]), active)
    :binary(to, op, a, b) => {
      @write(to.number, binary_row(op, @registers[a.number], @registers[b.number]), active)
    }
    :select(to, condition, a, b) => {
      chosen = select_row(@registers[condition.number], @registers[a.number], @registers[b.number])
      @write(to.number, chosen, active)
    }
    :load(to, address) => return @load(to.number, address.number, active)
    :store(address, from) => return @store(address.number, from.number, active)
    :look_up(to, address) => return @look_up(to.number, address.number, active, around.table)
    :paint(red, green, blue) => @paint(red.number, green.number, blue.number, active)
  }

  0
}

// Returns the lanes in which the register is true, whether or not they're active.
pub inline fn LaneFile.true_lanes(self, condition: Size) -> Mask {
  claim every lane in 0..lane_count { has(result, lane) == @state_of(lane).is_true(condition) }

  values = @registers[condition]
  lanes_where(lane => values[lane] != 0.0)
}

inline fn LaneFile.write(edit self, to: Size, values: Row, active: Mask) {
  require to < @registers.size
  claim @differs_only_in(active, old self)
  claim every lane in 0..lane_count {
    if has(active, lane) {
      identical(@state_of(lane), (old self).state_of(lane).with_register(to, values[lane]))
    }
  }

  claim @keeps_rows_but(to, old self)

  blend(edit @registers[to], values, active)
}

inline fn blend(edit row: Row, values: Row, active: Mask) {
  for lane in 0..lane_count {
    row[lane] = if has(active, lane) { values[lane] } else { row[lane] }
  }
}

// Gives each active lane its next random number.
inline fn LaneFile.draw(edit self, to: Size, active: Mask) {
  require to < @registers.size
  claim @differs_only_in(active, old self) and @keeps_rows_but(to, old self)
  claim every lane in 0..lane_count {
    if has(active, lane) {
      identical(@state_of(lane), (old self).state_of(lane).drawn(to))
    }
  }

  // Whatever the model says, no lane is given a number that's out of range, or a NaN.
  claim every lane in 0..lane_count {
    if has(active, lane) { 0.0 <= @registers[to][lane] < 1.0 }
  }

  for lane in 0..lane_count {
    @streams[lane] = if has(active, lane) {
      noise.next_stream(@streams[lane])
    } else {
      @streams[lane]
    }
  }

  @write(to, row_by(lane => noise.number_at(@streams[lane])), active)
}

inline fn LaneFile.paint(edit self, red: Size, green: Size, blue: Size, active: Mask) {
  claim @differs_only_in(active, old self)
  claim every lane in 0..lane_count {
    if has(active, lane) {
      identical(@state_of(lane), (old self).state_of(lane).painted(red, green, blue))
    }
  }

  claim identical(@registers, old @registers)

  paint_plane(edit @colors.reds, @registers[red], active)
  paint_plane(edit @colors.greens, @registers[green], active)
  paint_plane(edit @colors.blues, @registers[blue], active)
}

inline fn paint_plane(edit plane: Plane, levels: Row, active: Mask) {
  for lane in 0..lane_count {
    painted = channel(levels[lane])
    plane[lane] = if has(active, lane) { painted } else { plane[lane] }
  }
}

// A level that's out of range is clamped, as on a real display, and a NaN is dark.
pub inline fn channel(level: F64) -> u8 { u8((level * 255.0 + 0.5).to_int_clamped(0, 255)) }

inline fn Surroundings.row(self, input: Input) -> Row {
  match input {
    :column => @columns
    :row => @rows
    :width => [@width; lane_count]
    :height => [@height; lane_count]
  }
}

// This and the next work out a constant, which would take far longer in every lane of a row.
pub fn unary_number(op: Unary, a: F64) -> F64 {
  claim identical(result, unary_value(op, a))

  match op {
    :same => a
    :negate => -a
    :abs => a.abs()
    :floor => a.floor()
    :sqrt => a.sqrt()
    :log2 => a.log2()
    :sin => if is_wide(a) { a.sin_full_range() } else { a.sin() }
    :cos => if is_wide(a) { a.cos_full_range() } else { a.cos() }
  }
}

pub fn binary_number(op: Binary, a: F64, b: F64) -> F64 {
  claim identical(result, binary_value(op, a, b))

  match op {
    :add => a + b
    :subtract => a - b
    :multiply => a * b
    :divide => a / b
    :min => a.min_ignoring_nan(b)
    :max => a.max_ignoring_nan(b)
    :less => F64(Int(a < b))
    :at_most => F64(Int(a <= b))
    :equal => F64(Int(a == b))
  }
}

inline fn unary_row(op: Unary, a: Row) -> Row {
  claim every lane in 0..lane_count { identical(result[lane], unary_value(op, a[lane])) }

  match op {
    :same => a
    :negate => row_by(lane => -a[lane])
    :abs => row_by(lane => a[lane].abs())
    :floor => row_by(lane => a[lane].floor())
    :sqrt => row_by(lane => a[lane].sqrt())
    :log2 => row_by(lane => a[lane].log2())
    :sin => of_angles(a, angle => angle.sin(), angle => angle.sin_full_range())
    :cos => of_angles(a, angle => angle.cos(), angle => angle.cos_full_range())
  }
}

// Past 2^53, `sin` and `cos` give NaN. Their full-range versions can't be vectorized, and may round
// a smaller angle differently, so they're kept for the lanes that need them.
inline fn is_wide(angle: F64) -> Bool { angle.abs() > F64(1 << 53) }

inline fn of_angles(angles: Row, usual: fn(F64) -> F64, full_range: fn(F64) -> F64) -> Row {
  claim every lane in 0..lane_count {
    angle = angles[lane]
    identical(result[lane], if is_wide(angle) { full_range(angle) } else { usual(angle) })
  }

  values = row_by(lane => usual(angles[lane]))
  prove every lane in 0..lane_count { identical(values[lane], usual(angles[lane])) }
  wide = lanes_where(lane => is_wide(angles[lane]))
  if wide == 0 { return values }
  row_by(lane => if is_wide(angles[lane]) { full_range(angles[lane]) } else { values[lane] })
}

inline fn binary_row(op: Binary, a: Row, b: Row) -> Row {
  claim every lane in 0..lane_count { identical(result[lane], binary_value(op, a[lane], b[lane])) }

  match op {
    :add => row_by(lane => a[lane] + b[lane])
    :subtract => row_by(lane => a[lane] - b[lane])
    :multiply => row_by(lane => a[lane] * b[lane])
    :divide => row_by(lane => a[lane] / b[lane])
    :min => row_by(lane => a[lane].min_ignoring_nan(b[lane]))
    :max => row_by(lane => a[lane].max_ignoring_nan(b[lane]))
    :less => row_by(lane => if a[lane] < b[lane] { 1.0 } else { 0.0 })
    :at_most => row_by(lane => if a[lane] <= b[lane] { 1.0 } else { 0.0 })
    :equal => row_by(lane => if a[lane] == b[lane] { 1.0 } else { 0.0 })
  }
}

inline fn select_row(condition: Row, if_true: Row, if_false: Row) -> Row {
  row_by(lane => if condition[lane] != 0.0 { if_true[lane] } else { if_false[lane] })
}

pub inline fn row_by(value_of: fn(Lane) -> F64) -> Row {
  var row = zeros
  for lane in 0..lane_count { row[lane] = value_of(lane) }
  row
}

pub inline fn lanes_where(holds: fn(Lane) -> Bool) -> Mask {
  claim every lane in 0..lane_count { has(result, lane) == holds(lane) }

  eight_where(0, holds) | eight_where(8, holds) | eight_where(16, holds) | eight_where(24, holds)
}

// Eight floats fill the widest vector, and comparing them gives these bits in one instruction.
inline fn eight_where(first: Lane, holds: fn(Lane) -> Bool) -> Mask {
  require first <= lane_count - 8
  claim every lane in 0..lane_count {
    has(result, lane) == (first <= lane < first + 8 and holds(lane))
  }

  var found: u8 = 0
  for k in 0..8 {
    invariant every lane in 0..lane_count {
      has(u32(found) << first, lane) == (first <= lane < first + k and holds(lane))
    }

    proof one_lane_is_added(found, first, k)
    found |= if holds(first + k) { u8(1) << k } else { 0 }
  }

  u32(found) << first
}
