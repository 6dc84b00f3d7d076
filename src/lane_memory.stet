// Loads, stores and look-ups, in which each lane has its own address.
part of lane_file

// Neighbors mostly use the same few addresses, and each of those is one move of a masked row. With
// more than this many, going lane by lane is quicker.
const max_groups = 6

// The active lanes, grouped by their address. It's worked out once for a run of loads and stores
// that use those addresses, each with its own offset.
pub type Aim {
  only_cell: Int = no_cell,  // The cell that every lane has, if they agree.
  count: Size = 0,           // Otherwise, how many groups there are, or 0 if they weren't grouped.
  cells: [Size; max_groups] = [0; max_groups],
  lanes: [Mask; max_groups] = [0; max_groups],
} where count <= max_groups and no_cell <= only_cell <= Size.largest()

// No offset can bring this up to a cell's number.
const no_cell = -(1 << 32)

pub fn Aim.new() -> Aim { Aim {} }

// Whether each active lane is in a group, and each group's cell is the address of all its lanes. An
// aim that's been forgotten says nothing.
spec fn Aim.describes(self, addresses: Row, active: Mask) -> Bool {
  opaque

  (@only_cell == no_cell or is_group(@only_cell, active, addresses))
    and (every group in 0..@count { is_group(@cells[group], @lanes[group], addresses) })
    and (@count == 0 or every lane in 0..lane_count {
      if has(active, lane) {
        any group in 0..@count { has(@lanes[group], lane) }
      }
    })
}

spec fn is_group(cell: Int, lanes: Mask, addresses: Row) -> Bool {
  0 <= cell <= 1 << 48 and every lane in 0..lane_count {
    if has(lanes, lane) { addresses[lane] == F64(cell) }
  }
}

spec fn LaneFile.is_aimed(self, aim: Aim, slot: Int, active: Mask) -> Bool {
  if @registers.get(slot) is some(addresses) { aim.describes(addresses, active) }
}

inline fn Aim.forget(edit self) { (@only_cell, @count) = (no_cell, 0) }

inline fn Aim.regroup(edit self, addresses: Row, active: Mask, memory_size: Size) {
  proved require memory_size <= 1 << 48
  claim @describes(addresses, active)

  @forget()
  var left = active, count: Size = 0
  while left != 0 {
    invariant every group in 0..count { is_group(@cells[group], @lanes[group], addresses) }
    invariant every lane in 0..lane_count {
      if has(active & ~left, lane) {
        any group in 0..count { has(@lanes[group], lane) }
      }
    }

    decreases max_groups - count

    address = addresses[left.trailing_zeros()]
    cell = address.to_int(0, memory_size) else return
    if F64(cell) != address or count == max_groups { return }

    lanes = left & lanes_where(lane => addresses[lane] == address)
    if lanes == active {
      @only_cell = cell
      return
    }

    (@cells[count], @lanes[count]) = (cell, lanes)
    (left, count) = (left & ~lanes, count + 1)
  }

  @count = count
}

// This and the next go lane by lane if any address is bad, and return the lanes that have one.
inline fn LaneFile.load_aimed(edit self, op: Op, offset: i32, aim: Aim, active: Mask) -> Mask {
  require op.is_within(@registers.size)
  proved require @is_aimed(aim, op.a, active)
  claim never panics
  claim @differs_only_in(active, old self) and (result & ~active) == 0
  claim @has_loaded(old self, op.to, op.a, offset, active, result)
  claim @keeps_rows_but(op.to, old self)

  spec addresses = @registers[op.a]
  if 0 <= aim.only_cell + offset < @memory.size {
    proof a_group_names_one_cell(aim.only_cell, active, addresses, offset, @memory.size)
    @write(op.to, @memory[aim.only_cell + offset], active)
    return 0
  }

  var values = zeros, moved: Size = 0
  while moved < aim.count and @memory.get(aim.cells[moved] + offset) is some(row) {
    invariant moved <= aim.count and every lane in 0..lane_count {
      if any group in 0..moved { has(aim.lanes[group], lane) } {
        cell_named(addresses[lane] + F64(offset), @memory.size) is some(cell)
          and identical(values[lane], @memory[cell][lane])
      }
    }

    proof a_group_names_one_cell(
      aim.cells[moved],
      aim.lanes[moved],
      addresses,
      offset,
      @memory.size,
    )
    blend_group(edit values, row, aim.lanes[moved])
    moved += 1
  }

  if moved == 0 or moved < aim.count { return @load(op.to, op.a, active, offset) }
  @write(op.to, values, active)
  0
}

inline fn LaneFile.store_aimed(edit self, op: Op, offset: i32, aim: Aim, active: Mask) -> Mask {
  require op.is_within(@registers.size)
  proved require @is_aimed(aim, op.a, active)
  claim never panics
  claim @differs_only_in(active, old self) and (result & ~active) == 0
  claim @has_stored(old self, op.a, op.b, offset, active, result)
  claim identical(@registers, old @registers)

  spec addresses = plus(@registers[op.a], offset)
  spec values = @registers[op.b]
  if 0 <= aim.only_cell + offset < @memory.size {
    proof a_group_names_one_cell(aim.only_cell, active, @registers[op.a], offset, @memory.size)
    @stored_cells.note(aim.only_cell + offset)
    blend(edit @memory[aim.only_cell + offset], @registers[op.b], active)
    proof scattering_stores(self, old self, op.a, op.b, offset, addresses, active, 0)
    return 0
  }

  var moved: Size = 0
  spec var done: Mask = 0
  while moved < aim.count and 0 <= aim.cells[moved] + offset < @memory.size {
    invariant moved <= aim.count and (done & ~active) == 0
    invariant every group in 0..moved { (active & aim.lanes[group] & ~done) == 0 }

    proof a_group_names_one_cell(
      aim.cells[moved],
      aim.lanes[moved],
      @registers[op.a],
      offset,
      @memory.size,
    )
    spec before = @memory
    @stored_cells.note(aim.cells[moved] + offset)
    blend_group(
      edit @memory[aim.cells[moved] + offset],
      @registers[op.b],
      active & aim.lanes[moved],
    )
    proof a_group_is_scattered(
      @memory,
      before,
      old @memory,
      addresses,
      done,
      values,
      aim.cells[moved] + offset,
      active & aim.lanes[moved],
    )
    spec done |= active & aim.lanes[moved]
    moved += 1
  }

  prove if 0 < moved == aim.count { done == active }

  var faulted: Mask = 0
  if moved == 0 or moved < aim.count { faulted = @store(op.a, op.b, active, offset) }

  proof scattering_stores(self, old self, op.a, op.b, offset, addresses, active, faulted)
  faulted
}

// This and the next two return the lanes whose address is bad.
simd fn LaneFile.load(edit self, to: Size, address: Size, active: Mask, offset: i32 = 0) -> Mask {
  proved require to < @registers.size, address < @registers.size
  claim never panics
  claim @differs_only_in(active, old self) and (result & ~active) == 0
  claim @has_loaded(old self, to, address, offset, active, result)
  claim @keeps_rows_but(to, old self)

  addresses = plus(@registers[address], offset)
  gather(edit @registers[to], addresses, active, @memory.size, (lane, cell) => @memory[cell][lane])
}

simd fn LaneFile.store(
  edit self,
  address: Size,
  from: Size,
  active: Mask,
  offset: i32 = 0,
) -> Mask {
  proved require from < @registers.size, address < @registers.size
  claim never panics
  claim @differs_only_in(active, old self) and (result & ~active) == 0
  claim @has_stored(old self, address, from, offset, active, result)
  claim identical(@registers, old @registers)
    and @colors == old @colors
    and @streams == old @streams
  claim address < @registers.size
    and from < @registers.size
    and has_scattered(
      @memory,
      old @memory,
      plus(@registers[address], offset),
      active,
      @registers[from],
      result,
    )

  scatter(
    edit @memory,
    edit @stored_cells,
    plus(@registers[address], offset),
    active,
    @registers[from],
  )
}

simd fn LaneFile.look_up(edit self, to: Size, address: Size, active: Mask, table: [F64]) -> Mask {
  proved require to < @registers.size, address < @registers.size
  claim never panics
  claim @differs_only_in(active, old self) and (result & ~active) == 0
  claim every lane in 0..lane_count {
    if has(active, lane) {
      before = (old self).state_of(lane)
      identical(@state_of(lane), before.loaded(to, table, before.register(address)))
        and has(result, lane) == (cell_named(before.register(address), table.size) is none)
    }
  }

  claim @keeps_rows_but(to, old self)

  addresses = copy @registers[address]
  gather(edit @registers[to], addresses, active, table.size, (_, cell) => table[cell])
}

// Whether each active lane has loaded what it would alone, or else is one of those that faulted.
spec fn LaneFile.has_loaded(
  self,
  before: LaneFile,
  to: Int,
  address: Int,
  offset: i32,
  active: Mask,
  faulted: Mask,
) -> Bool {
  every lane in 0..lane_count {
    if has(active, lane) {
      state = before.state_of(lane)
      place = state.register(address) + F64(offset)
      identical(@state_of(lane), state.loaded(to, state.memory, place))
        and has(faulted, lane) == (cell_named(place, state.memory.size) is none)
    }
  }
}

spec fn LaneFile.has_stored(
  self,
  before: LaneFile,
  address: Int,
  from: Int,
  offset: i32,
  active: Mask,
  faulted: Mask,
) -> Bool {
  every lane in 0..lane_count {
    if has(active, lane) {
      state = before.state_of(lane)
      place = state.register(address) + F64(offset)
      identical(@state_of(lane), state.stored(place, state.register(from)))
        and has(faulted, lane) == (cell_named(place, state.memory.size) is none)
    }
  }
}

inline fn plus(addresses: Row, offset: i32) -> Row {
  claim every lane in 0..lane_count { identical(result[lane], addresses[lane] + F64(offset)) }

  row_by(lane => addresses[lane] + F64(offset))
}

// Gives each active lane the value of its cell, and returns the lanes whose address names none.
inline fn gather(
  edit row: Row,
  addresses: Row,
  active: Mask,
  size: Size,
  value_at: fn(Lane, Size) -> F64,
) -> Mask {
  var left = active, bad: Mask = 0
  while left != 0 {
    invariant (left & ~active) == 0 and (bad & ~active) == 0
    invariant every lane in 0..lane_count {
      is_done = has(active & ~left, lane)
      found = cell_named(addresses[lane], size)
      has(bad, lane) == (is_done and found is none)
        and identical(
          row[lane],
          if is_done and found is some(cell) { value_at(lane, cell) } else { (old row)[lane] },
        )
    }

    decreases left

    lane = left.trailing_zeros()
    match cell_at(addresses[lane], size) {
      some(cell) => row[lane] = value_at(lane, cell)
      none => bad |= u32(1) << lane
    }

    left &= left - 1
  }

  bad
}

// Writes each active lane's value to its cell, and returns the lanes whose address names none.
inline fn scatter(
  edit memory: [Row],
  edit stored_cells: Trail,
  addresses: Row,
  active: Mask,
  values: Row,
) -> Mask {
  proved require is_zero_off_trail(memory, stored_cells)
  claim is_zero_off_trail(memory, stored_cells)
  claim (result & ~active) == 0
  claim has_scattered(memory, old memory, addresses, active, values, result)

  var left = active, bad: Mask = 0
  while left != 0 {
    invariant has_scattered(memory, old memory, addresses, active & ~left, values, bad)
    decreases left

    lane = left.trailing_zeros()
    proof lowest_lane_is_next(active, left)
    match cell_at(addresses[lane], memory.size) {
      some(cell) => {
        stored_cells.note(cell)
        memory[cell][lane] = values[lane]
      }
      none => bad |= u32(1) << lane
    }

    left &= left - 1
  }

  bad
}

spec fn has_scattered(
  memory: [Row],
  before: [Row],
  addresses: Row,
  done: Mask,
  values: Row,
  bad: Mask,
) -> Bool {
  memory.size == before.size and every lane in 0..lane_count {
    found = cell_named(addresses[lane], memory.size)
    has(bad, lane) == (has(done, lane) and found is none) and every cell in 0..memory.size {
      identical(
        memory[cell][lane],
        if has(done, lane) and found == cell { values[lane] } else { before[cell][lane] },
      )
    }
  }
}

// An address with a fraction is refused and not rounded, since it's most likely a slip.
inline fn cell_at(address: F64, size: Size) -> Size? {
  claim result == cell_named(address, size)

  cell = try address.to_int(0, Size.largest())
  if cell < size and F64(cell) == address { cell } else { none }
}

// This is `blend` for a mask that's used only once, and spelled so that it's quick to unpack.
inline fn blend_group(edit row: Row, values: Row, lanes: Mask) {
  claim every lane in 0..lane_count {
    identical(row[lane], if has(lanes, lane) { values[lane] } else { (old row)[lane] })
  }

  for lane in 0..lane_count {
    row[lane] = if (lanes & (u32(1) << lane)) != 0 { values[lane] } else { row[lane] }
  }
}
