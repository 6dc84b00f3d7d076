// The terms and lemmas that the warp's proofs use. None of this is compiled.
part of warp

spec fn parked_count(splits: [Split]) -> Int { splits.sum(split => split.parked.count_ones()) }

// The steps that the lanes which are parked now have spent waiting so far.
spec fn uncounted_idle(splits: [Split], issued: Int) -> Int {
  parked_count(splits) * issued
    - splits.sum(split => split.parked.count_ones() * split.parked_since)
}

// Returns the split in which a lane is parked.
spec fn holder(splits: [Split], lane: Lane) -> Split? {
  claim if result is some(split) { splits.has(split) and has(split.parked, lane) }

  newest = try splits.last()
  if has(newest.parked, lane) { newest } else { holder(splits[..splits.size - 1], lane) }
}

// Returns where a lane will go on from, unless it's stopped or has no pixel.
spec fn Warp.place_of(self, lane: Lane) -> Place? {
  if has(@active, lane) { @at } else { holder(@splits, lane)?.parked_at }
}

// Whether these lanes are now at this place, and all the others are where they were.
spec fn Warp.has_moved(self, before: Warp, lanes: Mask, place: Place?) -> Bool {
  every lane in 0..lane_count {
    @place_of(lane) == if has(lanes, lane) { place } else { before.place_of(lane) }
  }
}

// Whether no lane has run or been stopped.
spec fn Warp.has_same_lanes(self, before: Warp) -> Bool {
  identical(
    (@file, @passes, @stops, @steps, @stopped, @absent, @issued),
    (
      before.file,
      before.passes,
      before.stops,
      before.steps,
      before.stopped,
      before.absent,
      before.issued,
    ),
  )
}

// Counts the lanes whose numbers are below `end`.
spec fn count_below(lanes: Mask, end: Int) -> Int {
  if 0 <= end < 32 { (lanes & ((u32(1) << end) - 1)).count_ones() } else { lanes.count_ones() }
}

proof fn count_below_grows(lanes: Mask, lane: Lane) {
  claim count_below(lanes, lane + 1) == count_below(lanes, lane) + Int(has(lanes, lane))
}

proof fn counts_add(a: Mask, b: Mask) {
  require (a & b) == 0
  claim (a | b).count_ones() == a.count_ones() + b.count_ones()
}

proof fn counts_divide(whole: Mask, some_lanes: Mask) {
  require (some_lanes & ~whole) == 0
  claim whole.count_ones() == some_lanes.count_ones() + (whole & ~some_lanes).count_ones()
}

spec fn sides_left(splits: [Split]) -> Int {
  claim result >= 0

  splits.sum(split => if split.parked_at == :instruction(split.rejoin) { 1 } else { 2 })
}
