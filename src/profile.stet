// Works out from a frame's ledgers where in the kernel its effort went.
import ./ledger { Entries }
import ./moves { add_cost, no_cost, tally_of }
import ./outline { Outline }
import ./tally { Tally }

// The steps of some instructions, and how many pixels' outcomes name one of them.
pub data Counts { tally: Tally = Tally {}, runaways: Size = 0, bad_addresses: Size = 0 }

pub fn Counts.stopped_pixels(self) -> Int { @runaways + @bad_addresses }

pub data SectionReport {
  name: Text,
  own: Counts,    // The instructions whose innermost section this is.
  whole: Counts,  // All that are in it, each taken once.
}

pub data Profile {
  instructions: List<Counts>,     // There's one for each position in the kernel's code.
  sections: List<SectionReport>,  // These are in the order in which they were first begun.
  outside: Counts,                // The instructions that are in no section.
}

internal fn Profile.of(ledgers: [Entries], outline: Outline) -> Profile {
  instructions = count_instructions(ledgers, outline.innermost.size)
  (own, outside) = count_own(instructions, outline)
  whole = count_whole(instructions, outline)
  sections = List.filled_by(outline.names.size, number => {
    SectionReport { name: outline.names[number], own: own[number], whole: whole[number] }
  })

  Profile { instructions, sections, outside }
}

pub fn count_instructions(ledgers: [Entries], code_size: Size) -> List<Counts> {
  var changes = List.filled(code_size + 1, no_cost)
  for entries in ledgers {
    for move in entries.moves {
      add_cost(edit changes[move.from], move.cost, -1)
      add_cost(edit changes[move.to], move.cost)
    }
  }

  var instructions = List<Counts>(), cost = no_cost
  for change in changes[..code_size] {
    add_cost(edit cost, change)
    instructions.push(Counts { tally: tally_of(cost) })
  }

  for entries in ledgers {
    for at, stops in entries.stops {
      instructions[at].runaways += stops.runaways
      instructions[at].bad_addresses += stops.bad_addresses
    }
  }

  instructions
}

// Returns each section's own counts, and those of the outside.
fn count_own(instructions: [Counts], outline: Outline) -> (List<Counts>, Counts) {
  var own = List.filled(outline.names.size, Counts {}), outside = Counts {}
  for at, counts in instructions {
    match outline.innermost[at] {
      some(section) => own[section] = own[section].plus(counts)
      none => outside = outside.plus(counts)
    }
  }

  (own, outside)
}

// Each extent takes one subtraction of running totals, so deep nesting costs no more than none.
fn count_whole(instructions: [Counts], outline: Outline) -> List<Counts> {
  var before: List<Counts> = [Counts {}]
  for at, counts in instructions { before.push(before[at].plus(counts)) }

  var whole = List.filled(outline.names.size, Counts {})
  for extent in outline.extents {
    counts = before[extent.end].minus(before[extent.from])
    whole[extent.section] = whole[extent.section].plus(counts)
  }

  whole
}

fn Counts.plus(self, other: Counts) -> Counts {
  Counts {
    tally: @tally.plus(other.tally),
    runaways: @runaways + other.runaways,
    bad_addresses: @bad_addresses + other.bad_addresses,
  }
}

fn Counts.minus(self, part: Counts) -> Counts {
  Counts {
    tally: @tally.minus(part.tally),
    runaways: @runaways - part.runaways,
    bad_addresses: @bad_addresses - part.bad_addresses,
  }
}
