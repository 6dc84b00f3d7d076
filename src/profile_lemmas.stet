// How a ledger's moves add up to the instructions' counts. None of this is compiled.
part of profile

pub spec fn moves_in(ledgers: [Entries]) -> [Move] { ledgers.flat_map(entries => entries.moves) }

// Returns the cost of the instruction at this position.
spec fn cost_at(moves: [Move], at: Int, part: Part) -> Int {
  moves.sum(move => move.cost_at(at, part))
}

// Returns the cost of all the instructions before this position.
spec fn cost_before(moves: [Move], end: Int, part: Part) -> Int {
  moves.sum(move => move.cost_before(end, part))
}

spec fn are_changes_of(changes: [Cost], moves: [Move]) -> Bool {
  (every move in moves { move.from < changes.size and move.to < changes.size })
    and every at, change in changes {
      every part: Part {
        change.of(part) == cost_at(moves, at, part) - cost_at(moves, at - 1, part)
      }
    }
}

spec fn are_counts_of(instructions: [Counts], moves: [Move]) -> Bool {
  (every move in moves {
    move.from <= instructions.size and move.to <= instructions.size
  })
    and every at, counts in instructions {
      every part: Part { part_of(counts.tally, part) == cost_at(moves, at, part) }
    }
}

pub spec fn steps_in(counts: [Counts], part: Part) -> Int {
  counts.sum(each => part_of(each.tally, part))
}

spec fn steps_within(instructions: [Counts], extents: [Extent], part: Part) -> Int {
  extents.sum(
    extent => steps_before(instructions, extent.end, part)
      - steps_before(instructions, extent.from, part)
  )
}

spec fn steps_before(instructions: [Counts], end: Size, part: Part) -> Int {
  steps_in(instructions[..min(end, instructions.size)], part)
}

proof fn one_more_instruction(moves: [Move], at: Int, part: Part) {
  claim cost_before(moves, at + 1, part) == cost_before(moves, at, part) + cost_at(moves, at, part)

  if moves.last() is some(move) { one_more_instruction(moves[..moves.size - 1], at, part) }
}

proof fn instructions_add_up(instructions: [Counts], moves: [Move], end: Size, part: Part) {
  require are_counts_of(instructions, moves), end <= instructions.size
  claim steps_before(instructions, end, part) == cost_before(moves, end, part)
  decreases end

  if end > 0 {
    instructions_add_up(instructions, moves, end - 1, part)
    one_more_instruction(moves, end - 1, part)
  }
}

proof fn one_more_extent(moves: [Move], extents: [Extent], extent: Extent, part: Part) {
  claim total_in(moves, extents + [extent], part)
    == total_in(moves, extents, part)
      + cost_before(moves, extent.end, part)
      - cost_before(moves, extent.from, part)

  if moves.last() is some(move) {
    one_more_extent(moves[..moves.size - 1], extents, extent, part)
    prove move.total_in(extents + [extent], part)
      == move.total_in(extents, part)
        + move.cost_before(extent.end, part)
        - move.cost_before(extent.from, part)
  }
}

proof fn extents_add_up(instructions: [Counts], moves: [Move], extents: [Extent], part: Part) {
  require are_counts_of(instructions, moves),
    every extent in extents { extent.end <= instructions.size }
  claim steps_within(instructions, extents, part) == total_in(moves, extents, part)

  if extents.last() is some(extent) {
    extents_add_up(instructions, moves, extents[..extents.size - 1], part)
    one_more_extent(moves, extents[..extents.size - 1], extent, part)

    // An extent's cost is the difference between the running totals at its two ends.
    instructions_add_up(instructions, moves, extent.from, part)
    instructions_add_up(instructions, moves, extent.end, part)
  }
}

proof fn all_instructions_add_up(instructions: [Counts], moves: [Move], part: Part) {
  require are_counts_of(instructions, moves), instructions.size <= Size.largest()
  claim steps_in(instructions, part) == total_of(moves, part)

  instructions_add_up(instructions, moves, instructions.size, part)
}

// The rule of thirty-two gives the fifth count.
pub proof fn four_parts_are_enough(total: Tally, tallies: [Tally]) {
  require every part: Part {
    part_of(total, part) == tallies.sum(tally => part_of(tally, part))
  }

  claim total.is_sum_of(tallies)

  prove total.idle_off_picture == tallies.sum(tally => tally.idle_off_picture)
}
