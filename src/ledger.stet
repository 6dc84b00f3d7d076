// Notes where in the kernel a batch of patches issued its instructions.
//
// Lanes run straight from one jump to the next, and each instruction on the way costs the same. So
// the ledger only adds that cost where such a run starts, and takes it off again where it ends. An
// instruction's counts are the sum of the changes up to it. Code that no lane runs has no changes.
import ./kernel { Position }
import ./lane_file { Mask, lane_count }
import ./tally { Tally, as_count }

// A tally, or the difference between two. The lane steps that it leaves out are idle at branches.
pub data Cost { issued: Int = 0, active: Int = 0, stopped: Int = 0, absent: Int = 0 }

pub inline fn Cost.plus(self, other: Cost) -> Cost {
  Cost {
    issued: @issued + other.issued,
    active: @active + other.active,
    stopped: @stopped + other.stopped,
    absent: @absent + other.absent,
  }
}

pub inline fn Cost.times(self, factor: Int) -> Cost {
  Cost {
    issued: @issued * factor,
    active: @active * factor,
    stopped: @stopped * factor,
    absent: @absent * factor,
  }
}

pub fn Cost.tally(self) -> Tally {
  Tally {
    issued: @issued,
    active: @active,
    idle_at_branches: lane_count * @issued - @active - @stopped - @absent,
    idle_stopped: @stopped,
    idle_off_picture: @absent,
  }
}

// How much more the instruction at this position cost than the one before it.
pub data Change { at: Position, cost: Cost }

pub data Stops { runaways: Size = 0, bad_addresses: Size = 0 }

// What's kept of a ledger when its batch is done.
pub data Entries { changes: List<Change> = [], stops: Map<Position, Stops> = Map() }

pub type Ledger {
  changes: List<Change> = [],
  stops: Map<Position, Stops> = Map(),
  hints: List<u32>,  // Where to look for each position's change. What's found there is checked.

  // The rest are for the stretch that's being run, in which the mask stays the same.
  cost: Cost = Cost {},     // The cost of each of its instructions.
  run_start: Position = 0,  // Where the lanes last jumped to, or else began.
  issued_before: Size = 0,  // How many it had issued by then.
}

pub fn Ledger.new(code_size: Size) -> Ledger {
  Ledger { hints: List.filled(code_size + 1, u32(0)) }
}

pub inline fn Ledger.begin_stretch(edit self, at: Position, cost: Cost) {
  (@cost, @run_start, @issued_before) = (cost, at, 0)
}

// The lanes go on from this position, now that the stretch has issued this many instructions.
pub inline fn Ledger.note_jump(edit self, issued: Size, to: Position) {
  if to == @run_end(issued) { return }

  @end_run(issued)
  (@run_start, @issued_before) = (to, issued)
}

// The lanes have run straight on, until the stretch had issued this many instructions.
pub inline fn Ledger.end_run(edit self, issued: Size) {
  @charge(@run_start, @run_end(issued), @cost)
}

inline fn Ledger.run_end(self, issued: Size) -> Position { @run_start + (issued - @issued_before) }

// Adds the cost to each instruction from one position up to the other.
pub inline fn Ledger.charge(edit self, from: Position, end: Position, cost: Cost) {
  if from == end { return }

  @change(from, cost)
  @change(end, cost.times(-1))
}

inline fn Ledger.change(edit self, at: Position, cost: Cost) {
  if edit @changes.get(@hints[at]) is some(change) and change.at == at {
    change.cost = change.cost.plus(cost)
  } else {
    @hints[at] = u32.wrap(@changes.size)
    @changes.push(Change { at, cost })
  }
}

pub fn Ledger.note_runaways(edit self, at: Position, lanes: Mask) {
  edit stops = @stops.get_or_insert(at, Stops {})
  stops.runaways = as_count(stops.runaways + lanes.count_ones())
}

pub fn Ledger.note_bad_addresses(edit self, at: Position, lanes: Mask) {
  edit stops = @stops.get_or_insert(at, Stops {})
  stops.bad_addresses = as_count(stops.bad_addresses + lanes.count_ones())
}

pub fn Ledger.close(take self) -> Entries { Entries { changes: take @changes, stops: take @stops } }
