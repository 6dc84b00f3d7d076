// Runs many passes of an escape-time loop at once, which is where most fractals spend their time.
//
// Such a loop squares a complex number and adds to it until it's too large, and may count its
// passes. Here the numbers stay in the processor's vectors, and a lane that escapes just stops
// changing. The warp is then told which lanes left on which pass. Whatever is out of the ordinary,
// including the last pass, is left to the loop's ops.
part of lane_file

// The lanes that took a loop's exit together, after this many whole passes.
pub data Departure { lanes: Mask = 0, passes: Size = 0 }

// Some lane stays through every pass, so there are fewer departures than lanes.
pub type Passes {
  pub readonly count: Size = 0,
  departure_count: Size = 0,
  log: [Departure; lane_count] = [Departure {}; lane_count],
} where departure_count < lane_count

pub fn Passes.new() -> Passes { Passes {} }

pub fn Passes.departures(self) -> [Departure] { @log[..@departure_count] }

// Returns the lanes that are still in the loop after this many departures.
pub spec fn Passes.staying(self, active: Mask, departures: Int) -> Mask {
  still_in(@log, active, departures)
}

// Whether the departures are in order, and only lanes that were still in the loop left it.
pub spec fn Passes.is_log_of(self, active: Mask) -> Bool {
  is_log(@log, active, @departure_count, @count)
}

// If everything starts within this, nothing overflows or is a NaN, since a lane stops when its norm
// passes the radius. So the ways to write the test, or to double a factor, all agree.
const largest_tame = 1e100

// A lane that's given this for x fails the test on every pass, and so never changes.
const out_of_reach = 1e150

// Runs up to this many passes, which may be none, from the top of the loop. The active lanes must
// have just been through a whole pass.
pub simd fn LaneFile.run_passes(
  edit self,
  escape: EscapeLoop,
  active: Mask,
  most: Size,
  edit passes: Passes,
) {
  proved require escape.is_within(@registers.size), active != 0
  claim never panics
  claim @differs_only_in(active, old self)
  claim passes.count <= most and passes.is_log_of(active)

  (passes.count, passes.departure_count) = (0, 0)
  allowed = if escape.counter is some(counter) { min(most, @room(counter, active)) } else { most }
  radius = @registers[escape.radius][0]
  if allowed == 0 or not (radius.abs() <= largest_tame) or not @is_tame(escape, active) { return }

  limit = if escape.stays_at_radius { radius } else { radius.nextafter(-F64.infinity()) }
  match (escape.square.doubling, escape.square.is_folded) {
    (:x | :y, false) => @orbit(escape, active, allowed, limit, edit passes, (x, y) => (x + x) * y)
    (:product, false) => @orbit(escape, active, allowed, limit, edit passes, (x, y) => x * y * 2.0)
    (:x | :y, true) =>
      @orbit(escape, active, allowed, limit, edit passes, (x, y) => ((x + x) * y).abs())
    (:product, true) =>
      @orbit(escape, active, allowed, limit, edit passes, (x, y) => (x * y * 2.0).abs())
  }

  if escape.counter is some(counter) { @count_passes(counter, active, passes) }
}

inline fn LaneFile.is_tame(self, escape: EscapeLoop, active: Mask) -> Bool {
  (x, y) = (@registers[escape.x], @registers[escape.y])
  (c, d) = (@registers[escape.c], @registers[escape.d])
  tame = lanes_where(
    lane => x[lane].abs() + y[lane].abs() + c[lane].abs() + d[lane].abs() <= largest_tame
  )
  (active & ~tame) == 0
}

// A float counts exactly, one at a time, from any whole number up to this and as far again.
const largest_count = 1 << 30

// Returns how many passes can be made at once. The lanes stayed in the loop on the pass before, so
// their test can't come out differently until the counter gets to the bound. The pass before that
// is left to the ops, since it may write registers for the lanes that then leave.
inline fn LaneFile.room(self, counter: Counter, active: Mask) -> Size {
  (counts, bounds) = (@registers[counter.count], @registers[counter.bound])
  first = active.trailing_zeros()
  (count, bound) = (counts[first], bounds[first])
  alike = lanes_where(lane => (counts[lane] == count) & (bounds[lane] == bound))
  if (active & ~alike) != 0 or count.floor() != count or count.abs() > F64(largest_count) {
    return 0
  }

  ((bound - count) * counter.step - 1.0).to_int_clamped(0, largest_count)
}

inline fn LaneFile.orbit(
  edit self,
  escape: EscapeLoop,
  active: Mask,
  allowed: Size,
  limit: F64,
  edit passes: Passes,
  cross: fn(F64, F64) -> F64,
) {
  proved require escape.is_within(@registers.size)
  claim never panics
  claim @differs_only_in(active, old self)
  claim passes.count <= allowed and passes.is_log_of(active)

  sign = if escape.square.subtracts_d { -1.0 } else { 1.0 }
  c = row_by(lane => @registers[escape.c][lane])
  d = row_by(lane => @registers[escape.d][lane] * sign)
  var x = row_by(lane => if has(active, lane) { @registers[escape.x][lane] } else { out_of_reach })
  var y = row_by(lane => @registers[escape.y][lane])

  var inside = active, count: Size = 0, logged: Size = 0
  while count < allowed {
    invariant count <= allowed and is_log_so_far(passes.log, active, logged, count, inside)

    var staying: Mask = 0
    for eighth in 0..4 {
      var found: u8 = 0
      for k in 0..8 {
        lane = 8 * eighth + k
        (xx, yy) = (x[lane] * x[lane], y[lane] * y[lane])
        stays = xx + yy <= limit
        y[lane] = if stays { cross(x[lane], y[lane]) + d[lane] } else { y[lane] }
        x[lane] = if stays { xx - yy + c[lane] } else { x[lane] }
        found |= if stays { u8(1) << k } else { 0 }
      }

      staying |= u32(found) << (8 * eighth)
    }

    // The others have failed the test again, but that would take a proof about floats.
    staying &= inside
    if staying == 0 { break }

    // Whether a lane leaves can't be predicted, so the log is written either way, with no branch.
    proof pass_is_logged(passes.log, active, logged, count, inside, staying)
    passes.log[logged] = Departure { lanes: inside ^ staying, passes: count }
    logged += Int(staying != inside)
    (inside, count) = (staying, count + 1)
  }

  (passes.count, passes.departure_count) = (count, logged)
  @write(escape.x, x, active)
  @write(escape.y, y, active)
}

inline fn LaneFile.count_passes(edit self, counter: Counter, active: Mask, passes: Passes) {
  start = @registers[counter.count][active.trailing_zeros()]
  var counts = [start + F64(passes.count) * counter.step; lane_count]
  for departure in passes.departures() {
    blend(edit counts, [start + F64(departure.passes) * counter.step; lane_count], departure.lanes)
  }

  @write(counter.count, counts, active)
}
