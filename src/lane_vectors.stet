// The thirty-two lanes, and the masks and rows that hold a bit or a number for each of them.

pub const lane_count = 32

pub type Lane = Int where 0 <= it < lane_count

// A set of lanes, in which bit k stands for lane k.
pub type Mask = u32

pub const all_lanes: Mask = 0xffff_ffff

pub inline fn has(mask: Mask, lane: Lane) -> Bool {
  claim result == ((Int(mask) >> lane) % 2 == 1)

  // Written with `!= 0`, this would cost each masked write a blend of its own.
  (u64(mask) & (u64(1) << lane)) > 0
}

// One value for each lane. They lie side by side so that an operation becomes vector instructions.
pub type Row = [F64; lane_count]

pub const zeros: Row = [0.0; lane_count]

pub inline fn row_by(value_of: fn(Lane) -> F64) -> Row {
  var row = zeros
  for lane in 0..lane_count { row[lane] = value_of(lane) }
  row
}

pub inline fn lanes_where(holds: fn(Lane) -> Bool) -> Mask {
  claim every lane in 0..lane_count { has(result, lane) == holds(lane) }

  eight_where(0, holds) | eight_where(8, holds) | eight_where(16, holds) | eight_where(24, holds)
}

// Eight floats fill the widest vector, and comparing them gives these bits in one instruction.
inline fn eight_where(first: Lane, holds: fn(Lane) -> Bool) -> Mask {
  require first <= lane_count - 8
  claim every lane in 0..lane_count {
    has(result, lane) == (first <= lane < first + 8 and holds(lane))
  }

  var found: u8 = 0
  for k in 0..8 {
    invariant every lane in 0..lane_count {
      has(u32(found) << first, lane) == (first <= lane < first + k and holds(lane))
    }

    proof one_lane_is_added(found, first, k)
    found |= if holds(first + k) { u8(1) << k } else { 0 }
  }

  u32(found) << first
}

proof fn one_lane_is_added(found: u8, first: Lane, k: Int) {
  require first <= lane_count - 8, 0 <= k < 8
  claim every lane in 0..lane_count {
    has(u32(found | (u8(1) << k)) << first, lane)
      == (has(u32(found) << first, lane) or lane == first + k)
  }
}
