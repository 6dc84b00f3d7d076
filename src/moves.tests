test "code that no lane runs takes no room" {
  end = 1_000_000_000
  var list = MoveList.new(end)
  list.add(start_key(0), end, 0, Cost.new(issued: 1, active: 32))
  list.add(pause_key(5), 5, end, Cost.new(issued: 1, active: 32))
  expect list.hints.size == most_hints_at_first and list.moves.size == 2
}
