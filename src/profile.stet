// Works out from a frame's ledgers where in the kernel its effort went.
part profile_lemmas

import ./costs { Cost, Part, add_cost, no_cost, part_of, tally_of }
import ./ledger { Entries }
import ./moves { Move, total_in, total_of }
import ./outline { Extent, Outline }
import ./tally { Tally }

// The steps of some instructions, and how many pixels' outcomes name one of them.
pub data Counts { tally: Tally = Tally {}, runaways: Size = 0, bad_addresses: Size = 0 }

pub fn Counts.stopped_pixels(self) -> Int { @runaways + @bad_addresses }

pub data SectionReport {
  name: Text,
  own: Counts,    // The instructions whose innermost section this is.
  whole: Counts,  // All that are in it, each taken once.
}

pub data Profile {
  instructions: List<Counts>,     // There's one for each position in the kernel's code.
  sections: List<SectionReport>,  // These are in the order in which they were first begun.
  outside: Counts,                // The instructions that are in no section.
}

internal fn Profile.of(ledgers: [Entries], outline: Outline) -> Profile {
  spec moves = moves_in(ledgers)
  claim every part: Part { steps_in(result.instructions, part) == total_of(moves, part) }
  claim every part: Part {
    result.sections.sum(section => part_of(section.own.tally, part))
        + part_of(result.outside.tally, part)
      == total_of(moves, part)
  }

  claim result.sections.size == outline.names.size and every number, section in result.sections {
    section.name == outline.names[number] and every part: Part {
      part_of(section.whole.tally, part) == total_in(moves, outline.extents_of(number), part)
    }
  }

  instructions = count_instructions(ledgers, outline.innermost.size)
  (own, outside) = count_own(instructions, outline)
  whole = count_whole(instructions, outline)
  sections = List.filled_by(outline.names.size, number => {
    SectionReport { name: outline.names[number], own: own[number], whole: whole[number] }
  })

  prove every part: Part { steps_in(instructions, part) == total_of(moves, part) } by {
    all_instructions_add_up(instructions, moves, part)
  }

  prove every number in 0..whole.size {
    every part: Part {
      part_of(whole[number].tally, part) == total_in(moves, outline.extents_of(number), part)
    }
  } by {
    extents_add_up(instructions, moves, outline.extents_of(number), part)
  }

  Profile { instructions, sections, outside }
}

pub fn count_instructions(ledgers: [Entries], code_size: Size) -> List<Counts> {
  claim result.size == code_size and are_counts_of(result, moves_in(ledgers))

  // Each of these is how much more an instruction cost than the one before it.
  var changes = List.filled(code_size + 1, no_cost)
  for number, entries in ledgers {
    add_moves(edit changes, entries.moves, proof_only(moves_in(ledgers[..number])))
  }

  var instructions = List<Counts>(), cost = no_cost
  for at in 0..code_size {
    invariant instructions.size == at
    invariant every part: Part { cost.of(part) == cost_at(moves_in(ledgers), at - 1, part) }
    invariant every earlier, counts in instructions {
      every part: Part {
        part_of(counts.tally, part) == cost_at(moves_in(ledgers), earlier, part)
      }
    }

    add_cost(edit cost, changes[at])
    instructions.push(Counts { tally: tally_of(cost) })
  }

  add_stops(edit instructions, ledgers)
  instructions
}

fn add_moves(edit changes: [Cost], moves: [Move], earlier: ProofOnly<List<Move>>) {
  proved require are_changes_of(changes, earlier)
  claim are_changes_of(changes, earlier + moves)

  for number, move in moves {
    invariant are_changes_of(changes, earlier + moves[..number])

    add_cost(edit changes[move.from], move.cost, -1)
    add_cost(edit changes[move.to], move.cost)
  }
}

fn add_stops(edit instructions: [Counts], ledgers: [Entries]) {
  claim every at, counts in instructions { counts.tally == (old instructions)[at].tally }

  for entries in ledgers {
    for at, stops in entries.stops {
      instructions[at].runaways += stops.runaways
      instructions[at].bad_addresses += stops.bad_addresses
    }
  }
}

// Returns each section's own counts, and those of the outside.
fn count_own(instructions: [Counts], outline: Outline) -> (List<Counts>, Counts) {
  claim result.0.size == outline.names.size
  claim every part: Part {
    steps_in(result.0, part) + part_of(result.1.tally, part) == steps_in(instructions, part)
  }

  var own = List.filled(outline.names.size, Counts {}), outside = Counts {}
  for at, counts in instructions {
    invariant every part: Part {
      steps_in(own, part) + part_of(outside.tally, part) == steps_in(instructions[..at], part)
    }

    match outline.innermost[at] {
      some(section) => own[section] = own[section].plus(counts)
      none => outside = outside.plus(counts)
    }
  }

  (own, outside)
}

// Each extent takes one subtraction of running totals, so deep nesting costs no more than none.
fn count_whole(instructions: [Counts], outline: Outline) -> List<Counts> {
  claim result.size == outline.names.size
  claim every extent in outline.extents { extent.end <= instructions.size }
  claim every section, counts in result {
    every part: Part {
      part_of(counts.tally, part) == steps_within(instructions, outline.extents_of(section), part)
    }
  }

  var before: List<Counts> = [Counts {}]
  for at, counts in instructions {
    invariant before.size == at + 1 and every end, sum in before {
      every part: Part {
        part_of(sum.tally, part) == steps_before(instructions, end, part)
      }
    }

    before.push(before[at].plus(counts))
  }

  var whole = List.filled(outline.names.size, Counts {})
  for number, extent in outline.extents {
    invariant every section, sum in whole {
      done = outline.extents[..number].filter(earlier => earlier.section == section)
      every part: Part {
        part_of(sum.tally, part) == steps_within(instructions, done, part)
      }
    }

    counts = before[extent.end].minus(before[extent.from])
    whole[extent.section] = whole[extent.section].plus(counts)
  }

  whole
}

fn Counts.plus(self, other: Counts) -> Counts {
  Counts {
    tally: @tally.plus(other.tally),
    runaways: @runaways + other.runaways,
    bad_addresses: @bad_addresses + other.bad_addresses,
  }
}

fn Counts.minus(self, part: Counts) -> Counts {
  Counts {
    tally: @tally.minus(part.tally),
    runaways: @runaways - part.runaways,
    bad_addresses: @bad_addresses - part.bad_addresses,
  }
}
