// Counts each lane's steps, and stops the lanes that can't go on.
part of warp

// Returns how many instructions every active lane can still run. No lane has run more than the warp
// has issued, so far from the limit that's a good enough count for them all.
inline fn Warp.allowance(self, step_limit: Size) -> Int {
  claim every lane in 0..lane_count {
    if has(@active, lane) { @steps[lane] + result <= step_limit }
  }

  claim result >= max_trace_size
    or @active == 0
    or any lane in 0..lane_count { has(@active, lane) and @steps[lane] + result == step_limit }

  if step_limit - @issued >= max_trace_size { return step_limit - @issued }
  step_limit - @most_active_steps()
}

// Returns the cost of issuing an instruction this many times, if no more lanes are stopped.
inline fn Warp.cost(self, times: Size, active_steps: Int) -> Cost {
  Cost.new(
    issued: times,
    active: active_steps,
    stopped: @stopped.count_ones() * times,
    absent: @absent.count_ones() * times,
  )
}

inline fn Warp.count_steps(edit self, issued: Size) {
  claim never panics except [too_many_steps]
  claim identical(self, Warp {
    ..old self,
    issued: old @issued + issued,
    idle_stopped: @idle_stopped,
    steps: @steps,
    history: @history,
  })

  claim @has_charged_nothing(old self)

  claim every lane in 0..lane_count {
    @steps[lane] == (old @steps)[lane] + if has(@active, lane) { issued } else { 0 }
  }

  claim @steps.sum() == (old @steps).sum() + @active.count_ones() * issued
  claim @idle_stopped == old @idle_stopped + @stopped.count_ones() * issued

  @history = proof_only(@history + [Stretch { length: issued, splits: @splits }])
  @issued = as_count(@issued + issued)
  @idle_stopped = as_count(@idle_stopped + @stopped.count_ones() * issued)
  add_steps(edit @steps, @active, issued)
}

simd fn add_steps(edit steps: [Int; lane_count], lanes: Mask, count: Size) {
  require every k in 0..lane_count { 0 <= steps[k] <= Size.largest() }
  claim steps.sum() == (old steps).sum() + lanes.count_ones() * count
  claim every k in 0..lane_count {
    steps[k] == (old steps)[k] + if has(lanes, k) { count } else { 0 }
  }

  simd512.enable()
  for lane in 0..lane_count {
    invariant steps.sum() == (old steps).sum() + count_below(lanes, lane) * count

    proof count_below_grows(lanes, lane)
    steps[lane] += if has(lanes, lane) { count } else { 0 }
  }
}

simd fn Warp.most_active_steps(self) -> Int {
  claim every k in 0..lane_count {
    if has(@active, k) { @steps[k] <= result }
  }

  claim result == 0 or any k in 0..lane_count { has(@active, k) and @steps[k] == result }

  var most = 0
  for lane in 0..lane_count {
    most = max(most, if has(@active, lane) { @steps[lane] } else { 0 })
  }

  most
}

fn Warp.exhausted_lanes(self, step_limit: Size) -> Mask {
  claim (result & ~@active) == 0
  claim every lane in 0..lane_count {
    has(result, lane) == (has(@active, lane) and @steps[lane] >= step_limit)
  }

  @active & masks.bitmask_x32(lane => @steps[lane] >= step_limit)
}

// Takes active lanes out of the warp for good. No split holds them, so they never come back.
fn Warp.stop(edit self, lanes: Mask, outcome: Outcome) {
  proved require (lanes & ~@active) == 0, outcome is not :finished(_)
  claim every lane in 0..lane_count {
    @stops[lane] == if has(lanes, lane) { outcome } else { (old @stops)[lane] }
  }

  claim if lanes != 0 { @stopped.count_ones() > (old @stopped).count_ones() }
  claim @has_moved(old self, lanes, none)
  claim identical(self, Warp {
    ..old self,
    active: old @active & ~lanes,
    stopped: old @stopped | lanes,
    stops: @stops,
  })

  proof counts_divide(@active, lanes)
  proof counts_add(@stopped, lanes)
  @active &= ~lanes
  @stopped |= lanes
  for lane in 0..lane_count {
    if has(lanes, lane) { @stops[lane] = outcome }
  }
}
