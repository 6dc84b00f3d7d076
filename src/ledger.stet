// Notes where in the kernel a batch of patches issued its instructions.
//
// Under one mask, each instruction costs the same. So the ledger only notes where lanes start, jump
// and pause. An instruction's cost is that of the one before, plus what moved to it, less what
// moved away. Code that no lane runs takes no room.
import ./kernel { Position }
import ./lane_file { Mask }
import ./moves { Cost, Move, MoveList, add_at_once, add_cost, no_cost, pause_key, start_key }
import ./tally { as_count }
import ./watch { Watch }

pub data Stops { runaways: Size = 0, bad_addresses: Size = 0 }

// What's kept of a ledger when its batch is done.
pub data Entries { moves: List<Move> = [], stops: Map<Position, Stops> = Map() }

pub type Ledger {
  end: Position,
  watch: read Watch,
  is_watching: Bool,        // This saves each jump a load.
  watched: Cost = no_cost,  // What the watched section has cost since this was last taken.
  list: MoveList,
  stops: Map<Position, Stops> = Map(),

  // The rest are for the stretch that's being run, in which the mask stays the same.
  cost: Cost = no_cost,     // The cost of each of its instructions.
  origin: Int = 0,          // The lanes' position, less the instructions that it has issued.
  watched_origin: Int = 0,  // The same, counting only the watched instructions.

  // Its latest jump back, which is kept here for as long as a loop repeats it.
  lap: Move = Move {},
}

pub fn Ledger.new(code_size: Size, watch: Watch) -> Ledger {
  Ledger { end: code_size, watch, is_watching: watch.is_on(), list: MoveList.new(code_size) }
}

pub inline fn Ledger.begin_stretch(edit self, at: Position, cost: Cost) {
  (@cost, @origin, @watched_origin) = (cost, at, @watch.before(at))
  @list.add(start_key(at), @end, at, cost)
}

// The lanes go on from this position, now that the stretch has issued this many instructions.
pub inline fn Ledger.note_jump(edit self, issued: Int, to: Position) {
  from = @origin + issued
  if from == to { return }

  @origin = to - issued
  if @is_watching { @watched_origin += @watch.before(to) - @watch.before(from) }

  if from < to {
    @list.add(from, from, to, @cost)
  } else if from == @lap.from and to == @lap.to {
    add_at_once(edit @lap.cost, @cost)
  } else {
    @end_laps()
    @lap = Move { from, to, cost: @cost }
  }
}

pub inline fn Ledger.end_stretch(edit self, issued: Size) {
  @end_laps()
  at = @origin + issued
  @list.add(pause_key(at), at, @end, @cost)
  if @is_watching {
    add_cost(edit @watched, @cost, @watch.before(at) - @watched_origin)
  }
}

pub inline fn Ledger.take_watched(edit self) -> Cost { replace(edit @watched, no_cost) }

inline fn Ledger.end_laps(edit self) {
  if @lap.from == @lap.to { return }

  Move { from, to, cost } = replace(edit @lap, Move {})
  @list.add(from, from, to, cost)
}

// Adds the cost to each instruction from one position up to the other.
pub inline fn Ledger.charge(edit self, from: Position, until: Position, cost: Cost) {
  @begin_stretch(from, cost)
  @end_stretch(until - from)
}

pub fn Ledger.note_runaways(edit self, at: Position, lanes: Mask) {
  edit stops = @stops.get_or_insert(at, Stops {})
  stops.runaways = as_count(stops.runaways + lanes.count_ones())
}

pub fn Ledger.note_bad_addresses(edit self, at: Position, lanes: Mask) {
  edit stops = @stops.get_or_insert(at, Stops {})
  stops.bad_addresses = as_count(stops.bad_addresses + lanes.count_ones())
}

pub fn Ledger.close(take self) -> Entries {
  Entries { moves: (take @list).into_moves(), stops: take @stops }
}
