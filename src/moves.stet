// Adds up the cost of each way that lanes went from one position to another.
import hint
import ./kernel { Position }
import ./lane_file { lane_count }
import ./tally { Tally }

// A tally, or the difference between two, as one vector. It has the instructions issued, and the
// steps of active, stopped and absent lanes. The other lane steps are idle at branches.
pub type Cost = [Int; 4]

pub const no_cost: Cost = [0; 4]

pub inline fn cost_of(issued: Int, active: Int, stopped: Int, absent: Int) -> Cost {
  [issued, active, stopped, absent]
}

pub fn tally_of(cost: Cost) -> Tally {
  [issued, active, idle_stopped, idle_off_picture] = cost
  idle_at_branches = lane_count * issued - active - idle_stopped - idle_off_picture
  Tally { issued, active, idle_at_branches, idle_stopped, idle_off_picture }
}

pub inline fn add_cost(edit total: Cost, cost: Cost, times: Int = 1) {
  for part in 0..4 { total[part] += cost[part] * times }
}

// The sums can't wrap. With `+=` each would be tested, and this wouldn't be one vector add.
pub inline fn add_at_once(edit total: Cost, cost: Cost) {
  var sum = total
  for part in 0..4 { sum[part] +%= cost[part] }
  total = sum
}

// Lanes that had come to one position went on from another. Those that aren't running are taken to
// be at the kernel's end. The cost is that of one instruction, for each time that this happened.
pub data Move { from: Position = 0, to: Position = 0, cost: Cost = no_cost }

pub type MoveList {
  pub readonly moves: List<Move>,
  keys: List<Int> = [],  // There's one for each move.

  // Where to look for a move, by its key's low bits. A wrong hint only gets the move listed again.
  hints: List<u32>,
  most_hints: Int,  // With this many, which is a power of two, each key has its own.
} where hints.size > 0

// An instruction can jump to just one place, so a jump's key is the position that it's from. That
// leaves the negative keys for these.
pub inline fn start_key(at: Position) -> Int { -1 - 2 * at }

pub inline fn pause_key(at: Position) -> Int { -2 - 2 * at }

const no_hint = u32.max_value()

// A longer kernel's list gets more hints only when two moves need the same one.
const most_hints_at_first = 1024

pub fn MoveList.new(code_size: Size) -> MoveList {
  most_hints = 1 << u64(3 * (code_size + 1)).bit_width()
  hints = List.filled(min(most_hints, most_hints_at_first), no_hint)
  var moves = List<Move>()
  moves.reserve(hints.size / 8)
  MoveList { moves, hints, most_hints }
}

pub inline fn MoveList.add(edit self, key: Int, from: Int, to: Position, cost: Cost) {
  number = @hints[key & (@hints.size - 1)]
  if edit @moves.get(number) is some(move) and move.from == from and move.to == to {
    add_at_once(edit move.cost, cost)
  } else {
    hint.cold_path()
    @list(key, Move { from, to, cost })
  }
}

fn MoveList.list(edit self, key: Int, move: Move) {
  if @hints[key & (@hints.size - 1)] != no_hint and @hints.size < @most_hints {
    @hints = List.filled(min(16 * @hints.size, @most_hints), no_hint)
    for number, earlier in @keys { leave_hint(edit @hints, earlier, number) }
  }

  leave_hint(edit @hints, key, @moves.size)
  @moves.push(move)
  @keys.push(key)
}

inline fn leave_hint(edit hints: [u32], key: Int, number: Size) {
  require hints.size > 0

  hints[key & (hints.size - 1)] = u32.of(number) else no_hint
}

pub fn MoveList.into_moves(take self) -> List<Move> { take @moves }
