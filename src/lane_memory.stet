// Loads, stores and look-ups, in which each lane has its own address.
part of lane_file

// Neighbors mostly use the same few addresses, and each of those is one move of a masked row. With
// more than this many, going lane by lane is quicker.
const max_groups = 6

// The active lanes, grouped by their address. It's worked out once for a run of loads and stores
// that use those addresses, each with its own offset.
type Aim {
  count: Size = 0,  // It's 0 if the lanes weren't grouped.
  cells: [Size; max_groups] = [0; max_groups],
  lanes: [Mask; max_groups] = [0; max_groups],
  lowest: Int = 0,
  highest: Int = 0,
} where count <= max_groups

inline fn Aim.regroup(edit self, addresses: Row, active: Mask, memory_size: Size) {
  (@count, @lowest, @highest) = (0, memory_size, 0)
  var left = active
  for group in 0..max_groups {
    address = addresses[left.trailing_zeros()]
    if not is_cell(address, memory_size) { return }
    cell = cell_number(address)
    lanes = left & lanes_where(lane => addresses[lane] == address)
    (@cells[group], @lanes[group]) = (cell, lanes)
    (@lowest, @highest) = (min(@lowest, cell), max(@highest, cell))
    left &= ~lanes
    if left == 0 {
      @count = group + 1
      return
    }
  }
}

inline fn Aim.covers(self, offset: i32, memory_size: Size) -> Bool {
  @count > 0 and @lowest + offset >= 0 and @highest + offset < memory_size
}

inline fn LaneFile.load_aimed(edit self, op: Op, offset: i32, aim: Aim, active: Mask) -> Mask {
  if not aim.covers(offset, @memory.size) { return @load(op.to, op.a, active, offset) }

  var values = copy @memory[aim.cells[0] + offset]
  for group in 1..aim.count {
    blend(edit values, @memory[aim.cells[group] + offset], aim.lanes[group])
  }

  @write(op.to, values, active)
  0
}

inline fn LaneFile.store_aimed(edit self, op: Op, offset: i32, aim: Aim, active: Mask) -> Mask {
  if not aim.covers(offset, @memory.size) { return @store(op.a, op.b, active, offset) }

  for group in 0..aim.count {
    blend(edit @memory[aim.cells[group] + offset], @registers[op.b], active & aim.lanes[group])
  }

  0
}

// This and the next two return the lanes whose address is bad.
simd fn LaneFile.load(edit self, to: Size, address: Size, active: Mask, offset: i32 = 0) -> Mask {
  addresses = plus(@registers[address], offset)
  edit row = @registers[to]
  each_cell(addresses, active, @memory.size, (lane, cell) => { row[lane] = @memory[cell][lane] })
}

simd fn LaneFile.store(
  edit self,
  address: Size,
  from: Size,
  active: Mask,
  offset: i32 = 0,
) -> Mask {
  addresses = plus(@registers[address], offset)
  row = @registers[from]
  each_cell(addresses, active, @memory.size, (lane, cell) => { @memory[cell][lane] = row[lane] })
}

simd fn LaneFile.look_up(edit self, to: Size, address: Size, active: Mask, table: [F64]) -> Mask {
  addresses = copy @registers[address]
  edit row = @registers[to]
  each_cell(addresses, active, table.size, (lane, cell) => { row[lane] = table[cell] })
}

inline fn plus(addresses: Row, offset: i32) -> Row { row_by(lane => addresses[lane] + F64(offset)) }

// Visits each active lane whose address is a cell's number, and returns the others.
inline fn each_cell(addresses: Row, active: Mask, size: Size, visit: fn(Lane, Size)) -> Mask {
  good = lanes_where(lane => is_cell(addresses[lane], size))
  var left = active & good
  while left != 0 {
    decreases left

    lane = left.trailing_zeros()
    visit(lane, cell_number(addresses[lane]))
    left &= left - 1
  }

  active & ~good
}

// An address with a fraction is refused and not rounded, since it's most likely a slip.
inline fn is_cell(address: F64, size: Size) -> Bool {
  (address >= 0.0) & (address < F64(size)) & (address.floor() == address)
}

inline fn cell_number(address: F64) -> Size {
  address.to_int(0, Size.largest()) else panic("the address has been tested")
}
