// The random numbers of one lane that runs alone. None of this is compiled.
part of lane_model

pub spec fn Viewpoint.first_stream(self) -> u64 {
  mixed(mixed(mixed(u64.wrap(@seed)) +% @row.bits()) +% @column.bits())
}

// Returns the lane's state after it has drawn a number into this register.
pub spec fn LaneState.drawn(self, to: Int) -> LaneState {
  stream = @stream +% 0x9e37_79b9_7f4a_7c15
  LaneState { ..self, stream }.with_register(to, random_value(stream))
}

pub spec fn random_value(stream: u64) -> F64 { F64(mixed(stream) >> 12) * F64.epsilon() }

pub spec fn mixed(word: u64) -> u64 {
  once = (word ^ (word >> 30)) *% 0xbf58_476d_1ce4_e5b9
  twice = (once ^ (once >> 27)) *% 0x94d0_49bb_1331_11eb
  twice ^ (twice >> 31)
}
