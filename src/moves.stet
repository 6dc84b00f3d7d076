// Adds up the cost of each way that lanes went from one position to another.
import ./costs { Cost, Part, add_at_once, no_cost }
import ./kernel { Position }
import ./outline { Extent, count_before }
import ./watch { Watch }

// Lanes that had come to one position went on from another. Those that aren't running are taken to
// be at the kernel's end. The cost is that of one instruction, for each time that this happened.
pub data Move { from: Position = 0, to: Position = 0, cost: Cost = no_cost }

// Returns what the move adds to the cost of all the instructions.
pub spec fn Move.total(self, part: Part) -> Int { @cost.of(part) * (@from - @to) }

// Returns the same for those in some extents.
pub spec fn Move.total_in(self, extents: [Extent], part: Part) -> Int {
  @cost.of(part) * (count_before(extents, @from) - count_before(extents, @to))
}

// Returns the same for one instruction.
pub spec fn Move.cost_at(self, at: Int, part: Part) -> Int {
  (if @to <= at { @cost.of(part) } else { 0 }) - (if @from <= at { @cost.of(part) } else { 0 })
}

// Returns the same for those before a position.
pub spec fn Move.cost_before(self, end: Int, part: Part) -> Int {
  @cost.of(part) * (min(end, @from) - min(end, @to))
}

pub spec fn total_of(moves: [Move], part: Part) -> Int { moves.sum(move => move.total(part)) }

pub spec fn total_in(moves: [Move], extents: [Extent], part: Part) -> Int {
  moves.sum(move => move.total_in(extents, part))
}

pub type MoveList {
  pub readonly moves: List<Move>,
  keys: List<Int> = [],  // There's one for each move.

  // Where to look for a move, by its key's low bits. A wrong hint only gets the move listed again.
  hints: List<u32>,
  most_hints: Int,  // With this many, which is a power of two, each key has its own.
} where hints.size > 0 and keys.size == moves.size

// An instruction can jump to just one place, so a jump's key is the position that it's from. That
// leaves the negative keys for these.
pub inline fn start_key(at: Position) -> Int { -1 - 2 * at }

pub inline fn pause_key(at: Position) -> Int { -2 - 2 * at }

const no_hint = u32.max_value()

// A longer kernel's list gets more hints only when two moves need the same one.
const most_hints_at_first = 1024

pub fn MoveList.new(code_size: Size) -> MoveList {
  claim never panics
  claim result.moves.is_empty()

  most_hints = 1 << u64(3 * (code_size + 1)).bit_width()
  hints = List.filled(min(most_hints, most_hints_at_first), no_hint)
  var moves = List<Move>()
  moves.reserve(hints.size / 8)
  MoveList { moves, hints, most_hints }
}

pub inline fn MoveList.add(edit self, key: Int, from: Int, to: Position, cost: Cost) {
  proved require 0 <= from <= Size.largest()
  proved require every move in @moves {
    every part: Part { 0 <= move.cost.of(part) + cost.of(part) <= Int.max_value() }
  }

  spec added = Move { from, to, cost }
  claim never panics
  claim every part: Part {
    total_of(@moves, part) == total_of(old @moves, part) + added.total(part)
  }

  claim every watch: Watch, part: Part {
    total_in(@moves, watch.extents, part)
      == total_in(old @moves, watch.extents, part) + added.total_in(watch.extents, part)
  }

  claim every number, move in @moves {
    earlier = (old @moves).get(number)?.cost else no_cost
    move.cost == earlier
      or every part: Part { move.cost.of(part) == earlier.of(part) + cost.of(part) }
  }

  number = @hints[key & (@hints.size - 1)]
  if edit @moves.get(number) is some(move) and move.from == from and move.to == to {
    add_at_once(edit move.cost, cost)
  } else {
    @list(key, Move { from, to, cost })
  }
}

fn MoveList.list(edit self, key: Int, move: Move) {
  claim never panics
  claim @moves == old @moves + [move]

  if @hints[key & (@hints.size - 1)] != no_hint and @hints.size < @most_hints {
    @hints = List.filled(min(16 * @hints.size, @most_hints), no_hint)
    for number, earlier in @keys { leave_hint(edit @hints, earlier, number) }
  }

  leave_hint(edit @hints, key, @moves.size)
  @moves.push(move)
  @keys.push(key)
}

inline fn leave_hint(edit hints: [u32], key: Int, number: Size) {
  require hints.size > 0

  hints[key & (hints.size - 1)] = u32.of(number) else no_hint
}

pub fn MoveList.into_moves(take self) -> List<Move> { take @moves }
