// Works out from a frame's ledgers where in the kernel its effort went.
import ./ledger { Entries, add_cost, no_cost, tally_of }
import ./tally { Tally }

// The steps of some instructions, and how many pixels' outcomes name one of them.
pub data Counts { tally: Tally = Tally {}, runaways: Size = 0, bad_addresses: Size = 0 }

pub data Profile {
  instructions: List<Counts>,  // There's one for each position in the kernel's code.
}

internal fn Profile.of(ledgers: [Entries], code_size: Size) -> Profile {
  Profile { instructions: count_instructions(ledgers, code_size) }
}

pub fn count_instructions(ledgers: [Entries], code_size: Size) -> List<Counts> {
  var changes = List.filled(code_size + 1, no_cost)
  for entries in ledgers {
    for move in entries.moves {
      add_cost(edit changes[move.from], move.cost, -1)
      add_cost(edit changes[move.to], move.cost)
    }
  }

  var instructions = List<Counts>(), cost = no_cost
  for change in changes[..code_size] {
    add_cost(edit cost, change)
    instructions.push(Counts { tally: tally_of(cost) })
  }

  for entries in ledgers {
    for at, stops in entries.stops {
      instructions[at].runaways += stops.runaways
      instructions[at].bad_addresses += stops.bad_addresses
    }
  }

  instructions
}
