// Has each patch start with its registers and memory at 0, though its warp has run others before.
//
// If every patch cleared every row, its time would grow with the size of the memory and the length
// of the kernel, however little of them it used. So a patch leaves a trail of the cells that it
// stores to, and another of the legs that it enters (see flow.stet). The next patch clears just
// those cells, and the registers that those legs write.
//
// A trail is full once it leads to as many rows as there are to clear. It then takes no more notes,
// and everything is cleared. That's the only way in which "clear everything" is said: where notes
// wouldn't be worth taking, the trail has a limit of 0, and so is full from the start.
//
// No register is written until lanes have entered the leg of the instruction that writes it, since
// a plan may put off a write but never brings one forward. A leg starts at a head or just after a
// branch, and there are four ways to run on from there. Each calls `LaneFile.note_entry`.
// 1. The warp runs the kernel's own instructions, in `Warp.run_singly`.
// 2. The warp starts on a plan's ops, or goes back to them after a pause, in `Warp.run_planned`.
// 3. The ops pass a branch at which the lanes agree, in `LaneFile.run_op`.
// 4. The ops jump to the next trace, also in `LaneFile.run_op`.
// The fast path of an escape-time loop needs no call, since it only repeats a pass that the ops
// have just made.
//
// It's proved that memory starts at 0, and that registers do if the plan has no ops. That the four
// calls miss no leg is only tested.
import ./flow { Flow }
import ./kernel { Kernel, Position }
import ./lane_vectors { Row, lane_count, zeros }
import ./operations { Register }
import ./plan { Slot }

// It's quicker to clear this many cells, or this many registers, than to keep a trail of them.
pub const few_cells = 64
pub const few_registers = 8

fn trail_limit(rows: Size, few: Size) -> Size {
  if rows <= few { 0 } else { rows }
}

// The places that a patch has been to, each of which leads to some rows that have to be cleared.
pub type Trail {
  marks: List<Size> = [],
  limit: Size,
  room: Int,  // The limit, less the rows that the marks lead to.
}
  claim @room <= @limit

fn Trail.new(limit: Size) -> Trail { Trail { limit, room: limit } }

inline fn Trail.is_full(self) -> Bool { @room <= 0 }

// Whether the next patch will clear what this place leads to.
spec fn Trail.covers(self, place: Int) -> Bool { @room <= 0 or @marks.any(mark => mark == place) }

pub inline fn Trail.note(edit self, place: Size, rows: Size = 1) {
  claim @covers(place) and @limit == old @limit
  claim every earlier: Int {
    if (old self).covers(earlier) { @covers(earlier) }
  }

  if not @is_full() {
    @marks.push(place)
    @room -= rows
  }
}

inline fn Trail.restart(edit self) {
  @marks.clear()
  @room = @limit
}

// Returns a trail for the cells that are stored to, in a memory of this size.
pub fn Trail.for_cells(memory_size: Size) -> Trail {
  Trail.new(trail_limit(memory_size, few_cells))
}

pub inline fn clear_memory(edit memory: [Row], edit stored_cells: Trail) {
  proved require is_zero_off_trail(memory, stored_cells)
  claim every row in memory { is_zero(row) }

  if stored_cells.is_full() {
    memory.fill(zeros)
  } else {
    for cell in stored_cells.marks { memory[cell] = zeros }
  }

  stored_cells.restart()
}

// Whether the trail has only cells that exist, and every cell that it leaves out is still 0.
pub spec fn is_zero_off_trail(memory: [Row], trail: Trail) -> Bool {
  (every cell in trail.marks { cell < memory.size })
    and every cell in 0..memory.size { trail.covers(cell) or is_zero(memory[cell]) }
}

pub spec fn is_zero(row: Row) -> Bool {
  every lane in 0..lane_count { identical(row[lane], 0.0) }
}

// The part of a plan that says which registers have to be cleared.
pub data Clearing {
  registers: List<Slot> = [],     // These are all that a lane might read before it writes them.
  trail_limit: Size = 0,          // This is for the trail of legs.
  by_leg: List<List<Slot>> = [],  // Those of them that each leg writes, at the leg's start.
}

// This is for a plan with no ops, which knows nothing of the kernel's legs.
pub fn Clearing.of_all(kernel: Kernel) -> Clearing {
  Clearing { registers: List.filled_by(kernel.register_count, number => Slot(number)) }
}

pub fn Clearing.of(kernel: Kernel, flow: Flow, is_written: fn(Register) -> Bool) -> Clearing {
  var registers = List<Slot>()
  for number in 0..kernel.register_count {
    register = Register.numbered(number)
    if is_written(register) and flow.is_live(register, 0) { registers.push(Slot(number)) }
  }

  limit = trail_limit(registers.size, few_registers)
  if limit == 0 { return Clearing { registers } }
  Clearing { registers, trail_limit: limit, by_leg: registers_by_leg(kernel, flow) }
}

fn registers_by_leg(kernel: Kernel, flow: Flow) -> List<List<Slot>> {
  var by_start = List.filled(kernel.code.size, List<Slot>())
  for trace in flow.traces {
    var start = trace.head
    for at in trace.head..trace.end {
      if kernel.code[at] is :branch(_) { start = at + 1 }
      if kernel.written_at(at) is some(register) and flow.is_live(register, 0) {
        by_start[start].push_unique(Slot(register.number))
      }
    }
  }

  by_start
}

pub fn Clearing.is_within(self, row_count: Size) -> Bool {
  @registers.all(slot => slot < row_count)
    and @by_leg.all(slots => slots.all(slot => slot < row_count))
}

// A trail of legs, which notes each just once, so that a loop can't fill it.
pub type EnteredLegs {
  trail: Trail,
  is_awaited: List<Bool>,  // Whether a leg starts here that has registers to clear, and no mark.
}

pub fn EnteredLegs.new(clearing: Clearing) -> EnteredLegs {
  EnteredLegs {
    trail: Trail.new(clearing.trail_limit),
    is_awaited: clearing.by_leg.map(slots => not slots.is_empty()),
  }
}

pub spec fn EnteredLegs.limit(self) -> Size { @trail.limit }

pub inline fn EnteredLegs.is_full(self) -> Bool { @trail.is_full() }

// Lanes are about to run from this position, which needn't be the start of a leg.
pub inline fn EnteredLegs.note(edit self, clearing: Clearing, at: Position) {
  claim @limit() == (old self).limit()

  if edit @is_awaited.get(at) is some(is_awaited)
      and is_awaited
      and not @trail.is_full()
      and clearing.by_leg.get(at) is some(slots) {
    is_awaited = false
    @trail.note(at, slots.size)
  }
}

pub inline fn clear_registers(edit registers: [Row], edit legs: EnteredLegs, clearing: Clearing) {
  proved require clearing.is_within(registers.size)

  if legs.is_full() {
    clear_rows(edit registers, clearing.registers)
  } else {
    for at in legs.trail.marks {
      if clearing.by_leg.get(at) is some(slots) { clear_rows(edit registers, slots) }
    }
  }

  for at in legs.trail.marks {
    if edit legs.is_awaited.get(at) is some(is_awaited) { is_awaited = true }
  }

  legs.trail.restart()
}

inline fn clear_rows(edit rows: [Row], slots: [Slot]) {
  proved require every slot in slots { slot < rows.size }
  claim every row in 0..rows.size {
    identical(rows[row], if slots.any(slot => slot == row) { zeros } else { (old rows)[row] })
  }

  for slot in slots { rows[slot] = zeros }
}
