// Tests the sine and cosine, from the smallest angle to the largest, against what's known of them.
import random
import ../divergent { Builder, Color, Tally, Unary, render }
import ../src/lane_file { LaneFile, Surroundings }
import ../src/lane_vectors { Row, all_lanes, lane_count, row_by }

const two_to_the_53 = 9007199254740992.0

// The wider picture is run from a plan, which works out a constant's sine only once.
test "a wide angle paints its sine and cosine" {
  (angle, red, green): (F64, u8, u8) = each(
    (two_to_the_53, 216, 135),
    (two_to_the_53 + 2.0, 32, 253),
    (1e17, 118, 226),
    (-1e22, 217, 133),
    (1.7976931348623157e308, 1, 255),
    (F64.infinity(), 0, 0),
  )

  var k = Builder.new()
  given = k.number(angle)
  k.paint(k.unary(:abs, k.unary(:sin, given)), k.unary(:abs, k.unary(:cos, given)), k.number(0.0))

  width = each(8, 32)
  drawn = render(k.finish(), width, 4)
  expect drawn.count_pixels(outcome => outcome == :finished(Color { red, green })) == 4 * width
}

test "a wide angle's sine chooses the side of a branch" {
  var k = Builder.new()
  sine = k.unary(:sin, k.multiply(k.input(:column), k.number(1e17)))
  k.begin_if("low", k.less(sine, k.register()))
  one = k.number(1.0)
  k.paint(one, one, one)
  k.end_if()

  drawn = render(k.finish(), 8, 16)
  for row in 0..16 {
    for column in 0..8 {
      level: u8 = if column is 1 | 3 | 5 { 255 } else { 0 }
      expect drawn.pixel(column, row).outcome
        == :finished(Color { red: level, green: level, blue: level })
    }
  }

  expect drawn.total == Tally { issued: 32, active: 864, idle_at_branches: 160 }
  low = drawn.branches[0].tally
  expect (low.issued, low.splits, low.idle) == (4, 4, 160)
}

// Returns what the processor gives lanes that each have their own angle.
fn in_lanes(op: Unary, angles: Row) -> Row {
  around = Surroundings {
    columns: angles,
    rows: angles,
    width: 1.0,
    height: 1.0,
    table: [],
    seed: 0,
  }

  var k = Builder.new()
  register = k.register()
  var file = LaneFile.new(1, 0)
  _ = file.execute(:input(register, :column), all_lanes, around)
  _ = file.execute(:unary(register, op, register), all_lanes, around)
  file.registers[0]
}

// Doubling a float is exact, so this ties each angle's results to those of one that's small.
test "every finite angle is a point on the unit circle, and twice as far round as its half" (
  seed: u32,
) {
  var rng = random.new(seed)
  for first_power in -64..1024 by lane_count {
    angles = row_by(lane => (2.0 * rng.float() - 1.0).ldexp(first_power + lane + 1))
    halves = row_by(lane => angles[lane] / 2.0)
    (sines, cosines) = (in_lanes(:sin, angles), in_lanes(:cos, angles))
    (half_sines, half_cosines) = (in_lanes(:sin, halves), in_lanes(:cos, halves))
    for lane in 0..lane_count {
      (sine, cosine, y, x) = (sines[lane], cosines[lane], half_sines[lane], half_cosines[lane])
      expect -1.0 <= sine <= 1.0 and -1.0 <= cosine <= 1.0
      expect (sine * sine + cosine * cosine - 1.0).abs() < 1e-15
      expect (sine - 2.0 * x * y).abs() < 1e-15 and (cosine - (x * x - y * y)).abs() < 1e-15
    }
  }
}

// These were worked out with 1,400 bits of pi. The fifth is the float that's nearest to a right
// angle, so its cosine is the hardest to get right.
test "a wide angle's sine and cosine are within one unit in the last place" {
  (angle, sine, cosine) = each(
    (two_to_the_53 + 2.0, -0.1272965508935216, 0.9918647025328672),
    (1e17, -0.4645301048353727, -0.8855573282976307),
    (-1e22, 0.8522008497671888, 0.523214785395139),
    (1e100, -0.3806377310050287, 0.9247242387519338),
    (5.319372648326541e255, 1.0, -4.687165924254628e-19),
    (1.7976931348623157e308, 0.004961954789184062, -0.9999876894265599),
  )

  for (op, exact) in [(Unary.sin, sine), (Unary.cos, cosine)] {
    found = in_lanes(op, [angle; lane_count])[0]
    expect exact.nextafter(-1.0) <= found <= exact.nextafter(1.0)
  }
}

test "a wide angle doesn't change the lanes beside it, and only a finite one has a sine" (
  seed: u32,
) {
  var rng = random.new(seed)
  var angles = row_by(lane => (2.0 * rng.float() - 1.0).ldexp(22 + lane))
  angles[..6].copy_from([1e300, F64.infinity(), -F64.infinity(), F64.nan(), -0.0, two_to_the_53])
  (sines, cosines) = (in_lanes(:sin, angles), in_lanes(:cos, angles))
  for lane in 1..4 { expect sines[lane].is_nan() and cosines[lane].is_nan() }
  for lane in 4..lane_count {
    expect sines[lane].bits() == angles[lane].sin().bits()
    expect cosines[lane].bits() == angles[lane].cos().bits()
  }
}
