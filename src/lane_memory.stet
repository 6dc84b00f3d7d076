// Loads, stores and look-ups, in which each lane has its own address.
part of lane_file

// Neighbors mostly use the same few addresses, and each of those is one move of a masked row. With
// more than this many, going lane by lane is quicker.
const max_groups = 6

// The active lanes, grouped by their address. It's worked out once for a run of loads and stores
// that use those addresses, each with its own offset.
pub type Aim {
  only_cell: Int = no_cell,  // The cell that every lane has, if they agree.
  count: Size = 0,           // Otherwise, how many groups there are, or 0 if they weren't grouped.
  cells: [Size; max_groups] = [0; max_groups],
  lanes: [Mask; max_groups] = [0; max_groups],
} where count <= max_groups and no_cell <= only_cell <= Size.largest()

// No offset can bring this up to a cell's number.
const no_cell = -(1 << 32)

pub fn Aim.new() -> Aim { Aim {} }

inline fn Aim.forget(edit self) { (@only_cell, @count) = (no_cell, 0) }

inline fn Aim.regroup(edit self, addresses: Row, active: Mask, memory_size: Size) {
  @forget()
  var left = active, count: Size = 0
  while left != 0 {
    decreases max_groups - count

    address = addresses[left.trailing_zeros()]
    cell = address.to_int(0, memory_size) else return
    if F64(cell) != address or count == max_groups { return }

    lanes = left & lanes_where(lane => addresses[lane] == address)
    if lanes == active {
      @only_cell = cell
      return
    }

    (@cells[count], @lanes[count]) = (cell, lanes)
    (left, count) = (left & ~lanes, count + 1)
  }

  @count = count
}

// This and the next go lane by lane if any address is bad, and return the lanes that have one.
inline fn LaneFile.load_aimed(edit self, op: Op, offset: i32, aim: Aim, active: Mask) -> Mask {
  if 0 <= aim.only_cell + offset < @memory.size {
    @write(op.to, @memory[aim.only_cell + offset], active)
    return 0
  }

  var values = zeros, moved: Size = 0
  while moved < aim.count and @memory.get(aim.cells[moved] + offset) is some(row) {
    blend_group(edit values, row, aim.lanes[moved])
    moved += 1
  }

  if moved == 0 or moved < aim.count { return @load(op.to, op.a, active, offset) }
  @write(op.to, values, active)
  0
}

inline fn LaneFile.store_aimed(edit self, op: Op, offset: i32, aim: Aim, active: Mask) -> Mask {
  if 0 <= aim.only_cell + offset < @memory.size {
    blend(edit @memory[aim.only_cell + offset], @registers[op.b], active)
    return 0
  }

  var moved: Size = 0
  while moved < aim.count and 0 <= aim.cells[moved] + offset < @memory.size {
    blend_group(
      edit @memory[aim.cells[moved] + offset],
      @registers[op.b],
      active & aim.lanes[moved],
    )
    moved += 1
  }

  if moved == 0 or moved < aim.count { @store(op.a, op.b, active, offset) } else { 0 }
}

// This and the next two return the lanes whose address is bad.
simd fn LaneFile.load(edit self, to: Size, address: Size, active: Mask, offset: i32 = 0) -> Mask {
  claim @differs_only_in(active, old self) and (result & ~active) == 0

  addresses = plus(@registers[address], offset)
  edit row = @registers[to]
  each_cell(addresses, active, @memory.size, (lane, cell) => { row[lane] = @memory[cell][lane] })
}

simd fn LaneFile.store(
  edit self,
  address: Size,
  from: Size,
  active: Mask,
  offset: i32 = 0,
) -> Mask {
  claim @differs_only_in(active, old self) and (result & ~active) == 0

  addresses = plus(@registers[address], offset)
  row = @registers[from]
  each_cell(addresses, active, @memory.size, (lane, cell) => { @memory[cell][lane] = row[lane] })
}

simd fn LaneFile.look_up(edit self, to: Size, address: Size, active: Mask, table: [F64]) -> Mask {
  claim @differs_only_in(active, old self) and (result & ~active) == 0

  addresses = copy @registers[address]
  edit row = @registers[to]
  each_cell(addresses, active, table.size, (lane, cell) => { row[lane] = table[cell] })
}

inline fn plus(addresses: Row, offset: i32) -> Row { row_by(lane => addresses[lane] + F64(offset)) }

// Visits each active lane whose address is a cell's number, and returns the others.
inline fn each_cell(addresses: Row, active: Mask, size: Size, visit: fn(Lane, Size)) -> Mask {
  good = lanes_where(lane => is_cell(addresses[lane], size))
  var left = active & good
  while left != 0 {
    decreases left

    lane = left.trailing_zeros()
    visit(lane, cell_number(addresses[lane]))
    left &= left - 1
  }

  active & ~good
}

// An address with a fraction is refused and not rounded, since it's most likely a slip.
inline fn is_cell(address: F64, size: Size) -> Bool {
  (address >= 0.0) & (address < F64(size)) & (address.floor() == address)
}

inline fn cell_number(address: F64) -> Size {
  address.to_int(0, Size.largest()) else panic("the address has been tested")
}

// This is `blend` for a mask that's used only once, and spelled so that it's quick to unpack.
inline fn blend_group(edit row: Row, values: Row, lanes: Mask) {
  for lane in 0..lane_count {
    row[lane] = if (lanes & (u32(1) << lane)) != 0 { values[lane] } else { row[lane] }
  }
}
