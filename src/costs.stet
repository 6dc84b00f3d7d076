// What issuing instructions costs, in the forms that the ledger and its proofs use.
//
// The same counts have three shapes, since each of them does a job that the others can't.
// - A `Tally` (tally.stet) is what callers see. It has five counts, none of which is negative, and
//   it's checked against the rule of thirty-two whenever one is made.
// - A `Cost` is what the ledger adds up as lanes run. It leaves out the steps that are idle at
//   branches, which that rule gives, so it fits in one vector. It's never checked, and it can be
//   negative, since the profile works with the difference between two instructions.
// - `Sums` is a Cost for proofs. Its numbers have no limit, so a claim can add them up without
//   first showing that they don't overflow.
//
// A claim says `every part: Part` to speak of all four counts, in any of the shapes.
import ./lane_vectors { lane_count }
import ./tally { Tally }

pub type Part =
  | issued   // Instructions.
  | active   // The steps of lanes that ran them.
  | stopped  // The steps of lanes that had been stopped.
  | absent   // The steps of lanes whose pixels are off the picture.

const part_count = 4

// With a field for each part, the compiler adds them one by one, which makes jumps a fifth slower.
pub type Cost { counts: [Int; part_count] }

pub const no_cost = Cost.new()

pub inline fn Cost.new(
  issued: Int = 0,
  active: Int = 0,
  stopped: Int = 0,
  absent: Int = 0,
) -> Cost {
  Cost { counts: [issued, active, stopped, absent] }
}

pub inline fn Cost.of(self, part: Part) -> Int {
  [issued, active, stopped, absent] = @counts
  match part {
    :issued => issued
    :active => active
    :stopped => stopped
    :absent => absent
  }
}

pub inline fn Cost.issued(self) -> Int { @of(:issued) }

// Whether it's no more than this many instructions can cost.
pub spec fn is_within(cost: Cost, instructions: Int) -> Bool {
  every part: Part { 0 <= cost.of(part) <= 32 * instructions }
}

pub inline fn add_cost(edit total: Cost, cost: Cost, times: Int = 1) {
  claim every part: Part {
    total.of(part) == (old total).of(part) + cost.of(part) * times
  }

  for at in 0..part_count { total.counts[at] += cost.counts[at] * times }
}

// The sums can't wrap. With `+=` each would be tested, and this wouldn't be one vector add.
pub inline fn add_at_once(edit total: Cost, cost: Cost) {
  proved require every part: Part { 0 <= total.of(part) + cost.of(part) <= Int.max_value() }
  claim every part: Part { total.of(part) == (old total).of(part) + cost.of(part) }

  var sum = total
  for at in 0..part_count { sum.counts[at] +%= cost.counts[at] }
  total = sum
}

pub spec fn part_of(tally: Tally, part: Part) -> Int {
  match part {
    :issued => tally.issued
    :active => tally.active
    :stopped => tally.idle_stopped
    :absent => tally.idle_off_picture
  }
}

pub fn tally_of(cost: Cost) -> Tally {
  claim every part: Part { part_of(result, part) == cost.of(part) }

  [issued, active, stopped, absent] = cost.counts
  idle_at_branches = lane_count * issued - active - stopped - absent
  Tally { issued, active, idle_at_branches, idle_stopped: stopped, idle_off_picture: absent }
}

pub spec data Sums { issued: Int = 0, active: Int = 0, stopped: Int = 0, absent: Int = 0 }

pub spec fn Sums.of(self, part: Part) -> Int {
  match part {
    :issued => @issued
    :active => @active
    :stopped => @stopped
    :absent => @absent
  }
}

pub spec fn Sums.plus(self, cost: Cost, times: Int) -> Sums {
  Sums {
    issued: @issued + cost.of(:issued) * times,
    active: @active + cost.of(:active) * times,
    stopped: @stopped + cost.of(:stopped) * times,
    absent: @absent + cost.of(:absent) * times,
  }
}

pub spec fn sums_of(tally: Tally) -> Sums {
  Sums {
    issued: tally.issued,
    active: tally.active,
    stopped: tally.idle_stopped,
    absent: tally.idle_off_picture,
  }
}
