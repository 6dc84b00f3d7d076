test "a trail of a few cells is full from the start, and a longer one when it has them all" {
  expect Trail.for_cells(few_cells).is_full()

  var trail = Trail.for_cells(few_cells + 1)
  for cell in 0..few_cells { trail.note(cell) }
  expect not trail.is_full()
  trail.note(few_cells)
  expect trail.is_full()
}

// Enters these legs in each of two patches, and returns the registers that are then cleared.
fn cleared_after(entered: [Position]) -> List<Size> {
  clearing = Clearing { registers: [0, 1, 2, 3], trail_limit: 4, by_leg: [[0, 1], [], [0, 1], [2]] }
  var legs = EnteredLegs.new(clearing), registers = List<Row>()
  for _ in 0..2 {
    registers = List.filled(5, [7.0; lane_count])
    for at in entered { legs.note(clearing, at) }
    clear_registers(edit registers, edit legs, clearing)
  }

  List<Size>.filled_by(5, number => number).filter(number => registers[number] == zeros)
}

test "a loop doesn't fill the trail of legs, but legs that write the same registers can" {
  expect cleared_after([1]) == []
  expect cleared_after([0, 3, 0, 3, 0, 3]) == [0, 1, 2]
  expect cleared_after([0, 2]) == [0, 1, 2, 3]
}
