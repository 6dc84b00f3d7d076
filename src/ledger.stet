// Notes where in the kernel a batch of patches issued its instructions.
//
// Under one mask, each instruction costs the same. So the ledger only notes where lanes start, jump
// and pause. An instruction's cost is that of the one before, plus what moved to it, less what
// moved away. Code that no lane runs takes no room.
import hint
import ./kernel { Position }
import ./lane_file { Mask, lane_count }
import ./tally { Tally, as_count }
import ./watch { Watch }

// A tally, or the difference between two, as one vector. It has the instructions issued, and the
// steps of active, stopped and absent lanes. The other lane steps are idle at branches.
pub type Cost = [Int; 4]

pub const no_cost: Cost = [0; 4]

pub inline fn cost_of(issued: Int, active: Int, stopped: Int, absent: Int) -> Cost {
  [issued, active, stopped, absent]
}

pub fn tally_of(cost: Cost) -> Tally {
  [issued, active, idle_stopped, idle_off_picture] = cost
  idle_at_branches = lane_count * issued - active - idle_stopped - idle_off_picture
  Tally { issued, active, idle_at_branches, idle_stopped, idle_off_picture }
}

pub inline fn add_cost(edit total: Cost, cost: Cost, times: Int = 1) {
  for part in 0..4 { total[part] += cost[part] * times }
}

// The sums can't wrap. With `+=` each would be tested, and this wouldn't be one vector add.
inline fn add_at_once(edit total: Cost, cost: Cost) {
  var sum = total
  for part in 0..4 { sum[part] +%= cost[part] }
  total = sum
}

// Lanes that had come to one position went on from another. Those that aren't running are taken to
// be at the kernel's end. The cost is that of one instruction, for each time that this happened.
pub data Move { from: Position = 0, to: Position = 0, cost: Cost = no_cost }

pub data Stops { runaways: Size = 0, bad_addresses: Size = 0 }

// What's kept of a ledger when its batch is done.
pub data Entries { moves: List<Move> = [], stops: Map<Position, Stops> = Map() }

pub type Ledger {
  end: Position,
  watch: read Watch,
  is_watching: Bool,        // This saves each jump a load.
  watched: Cost = no_cost,  // What the watched section has cost since this was last taken.
  moves: List<Move> = [],
  stops: Map<Position, Stops> = Map(),

  // Where to look for a move, by its key's low bits. A wrong hint only gets the move listed again.
  hints: List<u32>,
  keys: List<Int> = [],  // There's one for each move.

  // The rest are for the stretch that's being run, in which the mask stays the same.
  cost: Cost = no_cost,     // The cost of each of its instructions.
  origin: Int = 0,          // The lanes' position, less the instructions that it has issued.
  // Its latest jump back, which is kept here for as long as a loop repeats it.
  watched_origin: Int = 0,  // The same, counting only the watched instructions.
  lap: Move = Move {},
} where hints.size > 0

// An instruction can jump to just one place, so a jump's key is the position that it's from. That
// leaves the negative keys for these.
inline fn start_key(at: Position) -> Int { -1 - 2 * at }

inline fn pause_key(at: Position) -> Int { -2 - 2 * at }

// With this many hints, which is a power of two, each key has its own.
fn most_hints(code_size: Size) -> Int { 1 << u64(3 * (code_size + 1)).bit_width() }

const no_hint = u32.max_value()

// A longer kernel's ledger gets more hints only when two moves need the same one.
const most_hints_at_first = 1024

pub fn Ledger.new(code_size: Size, watch: Watch) -> Ledger {
  count = min(most_hints(code_size), most_hints_at_first)
  var moves = List<Move>()
  moves.reserve(count / 8)
  Ledger {
    end: code_size,
    watch,
    is_watching: watch.is_on(),
    moves,
    hints: List.filled(count, no_hint),
  }
}

pub inline fn Ledger.begin_stretch(edit self, at: Position, cost: Cost) {
  (@cost, @origin, @watched_origin) = (cost, at, @watch.before(at))
  @add(start_key(at), @end, at, cost)
}

// The lanes go on from this position, now that the stretch has issued this many instructions.
pub inline fn Ledger.note_jump(edit self, issued: Int, to: Position) {
  from = @origin + issued
  if from == to { return }

  @origin = to - issued
  if @is_watching { @watched_origin += @watch.before(to) - @watch.before(from) }

  if from < to {
    @add(from, from, to, @cost)
  } else if from == @lap.from and to == @lap.to {
    add_at_once(edit @lap.cost, @cost)
  } else {
    @end_laps()
    @lap = Move { from, to, cost: @cost }
  }
}

pub inline fn Ledger.end_stretch(edit self, issued: Size) {
  @end_laps()
  at = @origin + issued
  @add(pause_key(at), at, @end, @cost)
  if @is_watching {
    add_cost(edit @watched, @cost, @watch.before(at) - @watched_origin)
  }
}

pub inline fn Ledger.take_watched(edit self) -> Cost { replace(edit @watched, no_cost) }

inline fn Ledger.end_laps(edit self) {
  if @lap.from == @lap.to { return }

  Move { from, to, cost } = replace(edit @lap, Move {})
  @add(from, from, to, cost)
}

// Adds the cost to each instruction from one position up to the other.
pub inline fn Ledger.charge(edit self, from: Position, until: Position, cost: Cost) {
  @begin_stretch(from, cost)
  @end_stretch(until - from)
}

inline fn Ledger.add(edit self, key: Int, from: Int, to: Position, cost: Cost) {
  number = @hints[key & (@hints.size - 1)]
  if edit @moves.get(number) is some(move) and move.from == from and move.to == to {
    add_at_once(edit move.cost, cost)
  } else {
    hint.cold_path()
    @list(key, Move { from, to, cost })
  }
}

fn Ledger.list(edit self, key: Int, move: Move) {
  if @hints[key & (@hints.size - 1)] != no_hint and @hints.size < most_hints(@end) {
    @hints = List.filled(min(16 * @hints.size, most_hints(@end)), no_hint)
    for number, earlier in @keys { leave_hint(edit @hints, earlier, number) }
  }

  leave_hint(edit @hints, key, @moves.size)
  @moves.push(move)
  @keys.push(key)
}

inline fn leave_hint(edit hints: [u32], key: Int, number: Size) {
  require hints.size > 0

  hints[key & (hints.size - 1)] = u32.of(number) else no_hint
}

pub fn Ledger.note_runaways(edit self, at: Position, lanes: Mask) {
  edit stops = @stops.get_or_insert(at, Stops {})
  stops.runaways = as_count(stops.runaways + lanes.count_ones())
}

pub fn Ledger.note_bad_addresses(edit self, at: Position, lanes: Mask) {
  edit stops = @stops.get_or_insert(at, Stops {})
  stops.bad_addresses = as_count(stops.bad_addresses + lanes.count_ones())
}

pub fn Ledger.close(take self) -> Entries { Entries { moves: take @moves, stops: take @stops } }
