import ./watch { no_watch }

test "a ledger's size goes by the places that lanes jump from, and not by how often they do" {
  gap = each(7, 1 << 10, 1 << 14)
  var ledger = Ledger.new(10 * gap, no_watch)
  for _ in 0..100 {
    ledger.begin_stretch(0, Cost.new(issued: 1, active: 32))
    for jumps in 1..=10 { ledger.note_jump(jumps, jumps * gap) }
    ledger.end_stretch(10)
  }

  // A few are listed twice, before the hints have grown enough to tell them apart.
  expect 12 <= ledger.list.moves.size <= 24
  expect ledger.list.moves.sum(move => move.cost.issued()) == 1200
}
