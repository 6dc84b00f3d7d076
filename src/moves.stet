// Adds up the cost of each way that lanes went from one position to another.
import ./kernel { Position }
import ./lane_vectors { lane_count }
import ./outline { Extent, count_before }
import ./tally { Tally }
import ./watch { Watch }

// A tally, or the difference between two, as one vector. It has the instructions issued, and the
// steps of active, stopped and absent lanes. The other lane steps are idle at branches.
pub type Cost = [Int; 4]

pub const no_cost: Cost = [0; 4]

pub inline fn cost_of(issued: Int, active: Int, stopped: Int, absent: Int) -> Cost {
  [issued, active, stopped, absent]
}

pub type Part = Int where 0 <= it < 4

pub spec fn part_of(tally: Tally, part: Part) -> Int {
  match part {
    0 => tally.issued
    1 => tally.active
    2 => tally.idle_stopped
    else => tally.idle_off_picture
  }
}

// Whether it's no more than this many instructions can cost.
pub spec fn is_within(cost: Cost, instructions: Int) -> Bool {
  every part in 0..4 { 0 <= cost[part] <= 32 * instructions }
}

pub fn tally_of(cost: Cost) -> Tally {
  claim every part in 0..4 { part_of(result, part) == cost[part] }

  [issued, active, idle_stopped, idle_off_picture] = cost
  idle_at_branches = lane_count * issued - active - idle_stopped - idle_off_picture
  Tally { issued, active, idle_at_branches, idle_stopped, idle_off_picture }
}

pub inline fn add_cost(edit total: Cost, cost: Cost, times: Int = 1) {
  claim every part in 0..4 { total[part] == (old total)[part] + cost[part] * times }

  for part in 0..4 { total[part] += cost[part] * times }
}

// The sums can't wrap. With `+=` each would be tested, and this wouldn't be one vector add.
pub inline fn add_at_once(edit total: Cost, cost: Cost) {
  proved require every part in 0..4 { 0 <= total[part] + cost[part] <= Int.max_value() }
  claim every part in 0..4 { total[part] == (old total)[part] + cost[part] }

  var sum = total
  for part in 0..4 { sum[part] +%= cost[part] }
  total = sum
}

// Lanes that had come to one position went on from another. Those that aren't running are taken to
// be at the kernel's end. The cost is that of one instruction, for each time that this happened.
pub data Move { from: Position = 0, to: Position = 0, cost: Cost = no_cost }

// Returns what the move adds to the cost of all the instructions.
pub spec fn Move.total(self, part: Part) -> Int { @cost[part] * (@from - @to) }

// Returns the same for those in some extents.
pub spec fn Move.total_in(self, extents: [Extent], part: Part) -> Int {
  @cost[part] * (count_before(extents, @from) - count_before(extents, @to))
}

// Returns the same for one instruction.
pub spec fn Move.cost_at(self, at: Int, part: Part) -> Int {
  (if @to <= at { @cost[part] } else { 0 }) - (if @from <= at { @cost[part] } else { 0 })
}

// Returns the same for those before a position.
pub spec fn Move.cost_before(self, end: Int, part: Part) -> Int {
  @cost[part] * (min(end, @from) - min(end, @to))
}

pub spec fn total_of(moves: [Move], part: Part) -> Int { moves.sum(move => move.total(part)) }

pub spec fn total_in(moves: [Move], extents: [Extent], part: Part) -> Int {
  moves.sum(move => move.total_in(extents, part))
}

pub type MoveList {
  pub readonly moves: List<Move>,
  keys: List<Int> = [],  // There's one for each move.

  // Where to look for a move, by its key's low bits. A wrong hint only gets the move listed again.
  hints: List<u32>,
  most_hints: Int,  // With this many, which is a power of two, each key has its own.
} where hints.size > 0 and keys.size == moves.size

// An instruction can jump to just one place, so a jump's key is the position that it's from. That
// leaves the negative keys for these.
pub inline fn start_key(at: Position) -> Int { -1 - 2 * at }

pub inline fn pause_key(at: Position) -> Int { -2 - 2 * at }

const no_hint = u32.max_value()

// A longer kernel's list gets more hints only when two moves need the same one.
const most_hints_at_first = 1024

pub fn MoveList.new(code_size: Size) -> MoveList {
  claim never panics
  claim result.moves.is_empty()

  most_hints = 1 << u64(3 * (code_size + 1)).bit_width()
  hints = List.filled(min(most_hints, most_hints_at_first), no_hint)
  var moves = List<Move>()
  moves.reserve(hints.size / 8)
  MoveList { moves, hints, most_hints }
}

pub inline fn MoveList.add(edit self, key: Int, from: Int, to: Position, cost: Cost) {
  proved require 0 <= from <= Size.largest()
  proved require every move in @moves {
    every part in 0..4 { 0 <= move.cost[part] + cost[part] <= Int.max_value() }
  }

  spec added = Move { from, to, cost }
  claim never panics
  claim every part in 0..4 {
    total_of(@moves, part) == total_of(old @moves, part) + added.total(part)
  }

  claim every watch: Watch, part: Part {
    total_in(@moves, watch.extents, part)
      == total_in(old @moves, watch.extents, part) + added.total_in(watch.extents, part)
  }

  claim every number, move in @moves {
    earlier = (old @moves).get(number)?.cost else no_cost
    move.cost == earlier or every part in 0..4 { move.cost[part] == earlier[part] + cost[part] }
  }

  number = @hints[key & (@hints.size - 1)]
  if edit @moves.get(number) is some(move) and move.from == from and move.to == to {
    add_at_once(edit move.cost, cost)
  } else {
    @list(key, Move { from, to, cost })
  }
}

fn MoveList.list(edit self, key: Int, move: Move) {
  claim never panics
  claim @moves == old @moves + [move]

  if @hints[key & (@hints.size - 1)] != no_hint and @hints.size < @most_hints {
    @hints = List.filled(min(16 * @hints.size, @most_hints), no_hint)
    for number, earlier in @keys { leave_hint(edit @hints, earlier, number) }
  }

  leave_hint(edit @hints, key, @moves.size)
  @moves.push(move)
  @keys.push(key)
}

inline fn leave_hint(edit hints: [u32], key: Int, number: Size) {
  require hints.size > 0

  hints[key & (hints.size - 1)] = u32.of(number) else no_hint
}

pub fn MoveList.into_moves(take self) -> List<Move> { take @moves }
