// The random numbers of one lane that runs alone. None of this is compiled.
part of lane_model

pub spec fn Viewpoint.first_stream(self) -> u64 {
  mixed(mixed(mixed(u64.wrap(@seed)) +% @row.bits()) +% @column.bits())
}

// Returns the lane's state after it has drawn a number into this register.
pub spec fn LaneState.drawn(self, to: Int) -> LaneState {
  stream = @stream +% 0x9e37_79b9_7f4a_7c15
  LaneState { ..self, stream }.with_register(to, random_value(stream))
}

pub spec fn random_value(stream: u64) -> F64 {
  claim 0.0 <= result < 1.0

  F64(mixed(stream) >> 12) * F64.epsilon()
}

pub spec fn mixed(word: u64) -> u64 {
  once = (word ^ (word >> 30)) *% 0xbf58_476d_1ce4_e5b9
  twice = (once ^ (once >> 27)) *% 0x94d0_49bb_1331_11eb
  twice ^ (twice >> 31)
}

// If a kernel has no `random`, a lane runs it in the same way with any seed.
pub proof fn an_unused_seed_changes_nothing(
  kernel: Kernel,
  view: Viewpoint,
  seed: Int,
  steps: Int,
) {
  require every instruction in kernel.code { instruction is not :compute(:random(_)) }

  spec reseeded = Viewpoint { ..view, seed }
  claim identical(
    new_lane(kernel, view).after_steps(kernel, view, steps),
    new_lane(kernel, reseeded).after_steps(kernel, reseeded, steps),
  )

  decreases max(steps, 0)

  if steps > 0 {
    an_unused_seed_changes_nothing(kernel, view, seed, steps - 1)
  }
}
