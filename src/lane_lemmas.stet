// The terms and lemmas that the lane file's proofs use. None of this is compiled.
part of lane_file

proof fn lowest_lane_is_next(active: Mask, left: Mask) {
  require left != 0, (left & ~active) == 0
  claim every lane in 0..lane_count {
    has(active & ~(left & (left - 1)), lane)
      == (has(active & ~left, lane) or lane == left.trailing_zeros())
  }

  claim not has(active & ~left, left.trailing_zeros())
}

spec fn still_in(log: [Departure], active: Mask, departures: Int) -> Mask {
  claim (result & ~active) == 0

  if not 0 < departures <= log.size { return active }
  still_in(log, active, departures - 1) & ~log[departures - 1].lanes
}

spec fn is_log(log: [Departure], active: Mask, departures: Int, passes: Int) -> Bool {
  departures <= log.size and every number in 0..departures {
    (log[number].lanes & ~still_in(log, active, number)) == 0
      and log[number].passes < passes
      and (number == 0 or log[number - 1].passes < log[number].passes)
  }
}

// Each departure has taken at least one lane, and some are still inside, so the log has room.
spec fn is_log_so_far(
  log: [Departure],
  active: Mask,
  logged: Int,
  passes: Int,
  inside: Mask,
) -> Bool {
  logged + max(inside.count_ones(), 1) <= lane_count
    and inside == still_in(log, active, logged)
    and is_log(log, active, logged, passes)
}

proof fn pass_is_logged(
  log: [Departure],
  active: Mask,
  logged: Size,
  passes: Size,
  inside: Mask,
  staying: Mask,
) {
  require log.size == lane_count, is_log_so_far(log, active, logged, passes, inside)
  require staying != 0, (staying & ~inside) == 0

  spec after = log.with_item_at(logged, Departure { lanes: inside ^ staying, passes })
  claim is_log_so_far(after, active, logged + Int(staying != inside), passes + 1, staying)

  part_is_smaller(staying, inside)
  prove every number in 0..=logged {
    still_in(after, active, number) == still_in(log, active, number)
  }

  prove inside & ~(inside ^ staying) == staying and ((inside ^ staying) & ~inside) == 0
}

proof fn part_is_smaller(some_lanes: Mask, whole: Mask) {
  require (some_lanes & ~whole) == 0, some_lanes != 0
  claim 1 <= some_lanes.count_ones() <= whole.count_ones() - Int(some_lanes != whole)
}

pub proof fn masked_lanes_keep_their_state(now: LaneFile, before: LaneFile, mask: Mask) {
  require now.differs_only_in(mask, before)
  claim every lane in 0..lane_count {
    has(mask, lane) or identical(now.state_of(lane), before.state_of(lane))
  }
}

// Whole numbers of this size add up exactly.
proof fn a_group_names_one_cell(cell: Int, lanes: Mask, addresses: Row, offset: i32, count: Size) {
  require is_group(cell, lanes, addresses), 0 <= cell + offset < count
  claim every lane in 0..lane_count {
    if has(lanes, lane) {
      cell_named(addresses[lane] + F64(offset), count) == cell + offset
    }
  } by {
    prove addresses[lane] + F64(offset) == F64(cell) + F64(offset)
    prove F64(cell) + F64(offset) == F64(cell + offset)
  }
}

proof fn scattering_stores(
  now: LaneFile,
  before: LaneFile,
  address: Size,
  from: Size,
  offset: i32,
  addresses: Row,
  active: Mask,
  bad: Mask,
) {
  require address < before.registers.size, from < before.registers.size
  require identical(now.registers, before.registers), now.colors == before.colors
  require now.streams == before.streams
  require every lane in 0..lane_count {
    identical(addresses[lane], before.registers[address][lane] + F64(offset))
  }

  require has_scattered(now.memory, before.memory, addresses, active, before.registers[from], bad)
  claim now.differs_only_in(active, before)
    and now.has_stored(before, address, from, offset, active, bad)
}

spec fn LaneFile.keeps_rows_but(self, written: Int, before: LaneFile) -> Bool {
  @registers.size == before.registers.size and every row in 0..@registers.size {
    row == written or identical(@registers[row], before.registers[row])
  }
}

spec fn LaneFile.keeps_rows(self, before: LaneFile, op: Op) -> Bool {
  @registers.size == before.registers.size and every row: Slot {
    row >= @registers.size or op.may_write(row) or identical(@registers[row], before.registers[row])
  }
}

proof fn a_group_is_scattered(
  now: [Row],
  midway: [Row],
  before: [Row],
  addresses: Row,
  done: Mask,
  values: Row,
  cell: Int,
  group: Mask,
) {
  require has_scattered(midway, before, addresses, done, values, 0),
    0 <= cell < midway.size,
    now.size == midway.size
  require every row in 0..now.size { row == cell or identical(now[row], midway[row]) }
  require every lane in 0..lane_count {
    if has(group, lane) {
      cell_named(addresses[lane], now.size) == cell and identical(now[cell][lane], values[lane])
    } else {
      identical(now[cell][lane], midway[cell][lane])
    }
  }

  claim has_scattered(now, before, addresses, done | group, values, 0)
}
