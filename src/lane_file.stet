// The registers, memory and colors of thirty-two lanes, and what an operation does to them.
part escape_loop, lane_lemmas, lane_memory, ops_alone, plan_runner

import cpu/simd512
import ./arithmetic { binary_row, select_row, unary_row }
import ./clearing {
  Clearing, EnteredLegs, Trail, clear_memory, clear_registers, is_zero, is_zero_off_trail,
}
import ./kernel { Kernel, Position }
import ./lane_model {
  LaneState, OpCount, PlannedLane, Viewpoint, Whereabouts, brightness, cell_named, new_lane,
}
import ./lane_vectors { Lane, Mask, Row, all_lanes, has, lane_count, lanes_where, row_by, zeros }
import ./ledger { Ledger }
import ./noise { Stream }
import ./operations { Binary, Input, Operation, Unary }
import ./plan {
  Access, Counter, EscapeLoop, Exit, Op, OpNumber, Plan, Slot, Square, the_next_ops_stay_before,
}
import ./rgb { Color, Colors, Plane, channel }
import ./tally { BranchTally, as_count, idle_of, too_many_steps }

// What the lanes can read and can't change.
pub data Surroundings { columns: Row, rows: Row, width: F64, height: F64, table: [F64], seed: Int }

pub spec fn Surroundings.seen_by(self, lane: Lane) -> Viewpoint {
  Viewpoint {
    column: @columns[lane],
    row: @rows[lane],
    width: @width,
    height: @height,
    table: @table,
    seed: @seed,
  }
}

pub type LaneFile {
  pub readonly registers: List<Row>,
  pub readonly memory: List<Row>,
  pub readonly colors: Colors,
  streams: [Stream; lane_count] = [0; lane_count],
  stored_cells: Trail,
  entered_legs: EnteredLegs,
}
  claim is_zero_off_trail(@memory, @stored_cells)

pub spec fn LaneFile.fits(self, kernel: Kernel, plan: Plan) -> Bool {
  @registers.size == plan.row_count
    and @memory.size == kernel.memory_size
    and @entered_legs.limit() == plan.clearing.trail_limit
}

pub spec fn LaneFile.has_blank_memory(self) -> Bool {
  every row in @memory { is_zero(row) }
}

// Returns one lane's share of the file.
pub spec fn LaneFile.state_of(self, lane: Lane) -> LaneState {
  LaneState {
    registers: @registers.map(row => row[lane]),
    memory: @memory.map(row => row[lane]),
    color: @colors.of(lane),
    stream: @streams[lane],
  }
}

// Whether every lane outside the mask has the registers, the memory, the color and the random
// numbers to come that it had before.
pub spec fn LaneFile.differs_only_in(self, mask: Mask, before: LaneFile) -> Bool {
  rows_differ_only_in(mask, @registers, before.registers)
    and rows_differ_only_in(mask, @memory, before.memory)
    and every lane in 0..lane_count {
      has(mask, lane)
        or (@colors.of(lane) == before.colors.of(lane) and @streams[lane] == before.streams[lane])
    }
}

spec fn rows_differ_only_in(mask: Mask, now: [Row], before: [Row]) -> Bool {
  now.size == before.size and every at in 0..now.size {
    every lane in 0..lane_count {
      has(mask, lane) or identical(now[at][lane], before[at][lane])
    }
  }
}

// `clearing` is that of the plan that the file will run.
pub fn LaneFile.new(
  register_count: Size,
  memory_size: Size,
  clearing: Clearing = Clearing {},
) -> LaneFile {
  LaneFile {
    registers: List.filled(register_count, zeros),
    memory: List.filled(memory_size, zeros),
    colors: Colors.all(Color {}),
    stored_cells: Trail.for_cells(memory_size),
    entered_legs: EnteredLegs.new(clearing),
  }
}

pub inline fn LaneFile.set_constants(edit self, plan: Plan) {
  proved require @registers.size == plan.row_count

  for constant in plan.constants { @registers[constant.slot] = [constant.number; lane_count] }
}

// Readies the file for a patch, by giving each lane its place and forgetting the last one's work.
pub inline fn LaneFile.start(edit self, plan: Plan, around: Surroundings) {
  proved require @registers.size == plan.row_count
  claim never panics
  claim @registers.size == (old @registers).size and @memory.size == (old @memory).size
  claim @has_blank_memory()
  claim every kernel: Kernel {
    if plan.is_empty_for(kernel) and @fits(kernel, plan) {
      every lane in 0..lane_count {
        identical(@state_of(lane), new_lane(kernel, around.seen_by(lane)).state)
      }
    }
  }

  (@registers[plan.columns], @registers[plan.rows]) = (around.columns, around.rows)
  clear_registers(edit @registers, edit @entered_legs, plan.clearing)
  clear_memory(edit @memory, edit @stored_cells)
  @colors = Colors.all(Color {})
  if plan.may_draw { start_streams(edit @streams, around) } else { @streams.fill(0) }
}

inline fn start_streams(edit streams: [Stream; lane_count], around: Surroundings) {
  for lane in 0..lane_count {
    streams[lane] = noise.first_stream(around.seed, around.columns[lane], around.rows[lane])
  }
}

// Lanes are about to run from this position. clearing.stet says where this has to be called.
pub inline fn LaneFile.note_entry(edit self, plan: Plan, at: Position) {
  claim identical(self, LaneFile { ..old self, entered_legs: @entered_legs })

  @entered_legs.note(plan.clearing, at)
}

// Runs the operation in the active lanes. Returns those that gave it a bad address, which it leaves
// as they were.
pub inline fn LaneFile.execute(
  edit self,
  operation: Operation,
  active: Mask,
  around: Surroundings,
) -> Mask {
  proved require operation.is_within(@registers.size)
  claim never panics
  claim @differs_only_in(active, old self)
  claim (result & ~active) == 0

  // Each active lane gets what it would alone.
  claim every lane in 0..lane_count {
    if has(active, lane) {
      identical(@state_of(lane), (old self).state_of(lane).after(operation, around.seen_by(lane)))
        and has(result, lane)
          == (old self).state_of(lane).has_bad_address(operation, around.seen_by(lane))
    }
  }

  match operation {
    :set(to, value) => @write(to.number, [value; lane_count], active)
    :input(to, input) => @write(to.number, around.row(input), active)
    :random(to) => @draw(to.number, active)
    :unary(to, op, a) => @write(to.number, unary_row(op, @registers[a.number]), active)
    :binary(to, op, a, b) => {
      @write(to.number, binary_row(op, @registers[a.number], @registers[b.number]), active)
    }
    :select(to, condition, a, b) => {
      chosen = select_row(@registers[condition.number], @registers[a.number], @registers[b.number])
      @write(to.number, chosen, active)
    }
    :load(to, address) => return @load(to.number, address.number, active)
    :store(address, from) => return @store(address.number, from.number, active)
    :look_up(to, address) => return @look_up(to.number, address.number, active, around.table)
    :paint(red, green, blue) => @paint(red.number, green.number, blue.number, active)
  }

  0
}

// Returns the lanes in which the register is true, whether or not they're active.
pub inline fn LaneFile.true_lanes(self, condition: Size) -> Mask {
  claim every lane in 0..lane_count { has(result, lane) == @state_of(lane).is_true(condition) }

  values = @registers[condition]
  lanes_where(lane => values[lane] != 0.0)
}

inline fn LaneFile.write(edit self, to: Size, values: Row, active: Mask) {
  require to < @registers.size
  claim @differs_only_in(active, old self)
  claim every lane in 0..lane_count {
    if has(active, lane) {
      identical(@state_of(lane), (old self).state_of(lane).with_register(to, values[lane]))
    }
  }

  claim @keeps_rows_but(to, old self)

  blend(edit @registers[to], values, active)
}

inline fn blend(edit row: Row, values: Row, active: Mask) {
  for lane in 0..lane_count {
    row[lane] = if has(active, lane) { values[lane] } else { row[lane] }
  }
}

// Gives each active lane its next random number.
inline fn LaneFile.draw(edit self, to: Size, active: Mask) {
  require to < @registers.size
  claim @differs_only_in(active, old self) and @keeps_rows_but(to, old self)
  claim every lane in 0..lane_count {
    if has(active, lane) {
      identical(@state_of(lane), (old self).state_of(lane).drawn(to))
    }
  }

  // Whatever the model says, no lane is given a number that's out of range, or a NaN.
  claim every lane in 0..lane_count {
    if has(active, lane) { 0.0 <= @registers[to][lane] < 1.0 }
  }

  for lane in 0..lane_count {
    @streams[lane] = if has(active, lane) {
      noise.next_stream(@streams[lane])
    } else {
      @streams[lane]
    }
  }

  @write(to, row_by(lane => noise.number_at(@streams[lane])), active)
}

inline fn LaneFile.paint(edit self, red: Size, green: Size, blue: Size, active: Mask) {
  claim @differs_only_in(active, old self)
  claim every lane in 0..lane_count {
    if has(active, lane) {
      identical(@state_of(lane), (old self).state_of(lane).painted(red, green, blue))
    }
  }

  claim identical(@registers, old @registers)

  paint_plane(edit @colors.reds, @registers[red], active)
  paint_plane(edit @colors.greens, @registers[green], active)
  paint_plane(edit @colors.blues, @registers[blue], active)
}

inline fn paint_plane(edit plane: Plane, levels: Row, active: Mask) {
  for lane in 0..lane_count {
    painted = channel(levels[lane])
    plane[lane] = if has(active, lane) { painted } else { plane[lane] }
  }
}

inline fn Surroundings.row(self, input: Input) -> Row {
  match input {
    :column => @columns
    :row => @rows
    :width => [@width; lane_count]
    :height => [@height; lane_count]
  }
}
