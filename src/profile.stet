// Works out from a frame's ledgers where in the kernel its effort went.
import ./ledger { Cost, Entries }
import ./tally { Tally }

// The steps of some instructions, and how many pixels' outcomes name one of them.
pub data Counts { tally: Tally = Tally {}, runaways: Size = 0, bad_addresses: Size = 0 }

pub data Profile {
  instructions: List<Counts>,  // There's one for each position in the kernel's code.
}

internal fn Profile.of(ledgers: [Entries], code_size: Size) -> Profile {
  Profile { instructions: count_instructions(ledgers, code_size) }
}

pub fn count_instructions(ledgers: [Entries], code_size: Size) -> List<Counts> {
  var changes = List.filled(code_size + 1, Cost {})
  for entries in ledgers {
    for change in entries.changes { changes[change.at] = changes[change.at].plus(change.cost) }
  }

  var instructions = List<Counts>(), cost = Cost {}
  for change in changes[..code_size] {
    cost = cost.plus(change)
    instructions.push(Counts { tally: cost.tally() })
  }

  for entries in ledgers {
    for at, stops in entries.stops {
      instructions[at].runaways += stops.runaways
      instructions[at].bad_addresses += stops.bad_addresses
    }
  }

  instructions
}
