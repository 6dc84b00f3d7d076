// Checks that random numbers are even and show no pattern, which takes many millions of them.
import divergent { Builder, Color, Kernel, Options, Register, render }
import ../tests/script_checks { check }

const side = 256
const white = Color { red: 255, green: 255, blue: 255 }

// Draws a number, skips this many of its binary places, and returns whether the next one is 0.
fn coin(edit k: Builder, skipped: Int) -> Register {
  var number = k.random()
  if skipped > 0 {
    shifted = k.multiply(number, k.number(2.0.powi(skipped)))
    number = k.subtract(shifted, k.unary(:floor, shifted))
  }

  k.less(number, k.number(0.5))
}

fn two_coins(skipped: Int) -> Kernel {
  var k = Builder.new()
  k.paint(coin(edit k, skipped), coin(edit k, skipped), k.number(0.0))
  k.finish()
}

// Whether about a quarter of an image's pixels have the color of the other's, this far away.
fn match_by_chance(image: [Color], other: [Color], right: Size = 0, down: Size = 0) -> Bool {
  var same = 0
  for row in 0..side - down {
    for column in 0..side - right {
      same += Int(image[row * side + column] == other[(row + down) * side + column + right])
    }
  }

  pairs = (side - right) * (side - down)
  24 * pairs <= 100 * same <= 26 * pairs
}

fn check_coins(seed: Int, skipped: Int) {
  kernel = two_coins(skipped)
  image = render(kernel, side, side, Options { seed }).image().colors
  for color in [Color {}, Color { red: 255 }, Color { green: 255 }, Color { ..white, blue: 0 }] {
    check(15_700 <= image.count(each => each == color) <= 17_100, "each color has a quarter")
  }

  for (right, down) in [(1, 0), (0, 1), (32, 0), (8, 0), (0, 4), (1, 1)] {
    check(match_by_chance(image, image, right, down), "one pixel says nothing of another")
  }

  next = render(kernel, side, side, Options { seed: seed + 1 }).image().colors
  for (right, down) in [(0, 0), (1, 0), (0, 1)] {
    check(match_by_chance(next, image, right, down), "one seed says nothing of the next")
  }
}

fn check_sums(seed: Int) {
  var k = Builder.new()
  (sum, left, one) = (k.register(), k.number(1000.0), k.number(1.0))
  k.begin_loop()
  k.break_unless("passes left", left)
  k.assign(sum, k.add(sum, k.random()))
  k.assign(left, k.subtract(left, one))
  k.end_loop()
  is_near = k.multiply(k.less(k.number(440.0), sum), k.less(sum, k.number(560.0)))
  k.paint(is_near, is_near, is_near)

  frame = render(k.finish(), 64, 64, Options { seed })
  check(
    frame.count_pixels(outcome => outcome == :finished(white)) == 64 * 64,
    "a thousand draws add up to about five hundred",
  )
}

fn check_addresses(seed: Int) {
  var k = Builder.new()
  _ = k.look_up(k.unary(:floor, k.multiply(k.random(), k.number(4.0))))
  kernel = k.finish()

  check(bad_share(kernel, 4, seed) == 0.0, "every number is in one of four quarters")
  check(0.248 <= bad_share(kernel, 3, seed) <= 0.252, "the last quarter has its share")
}

fn bad_share(kernel: Kernel, cells: Size, seed: Int) -> F64 {
  frame = render(kernel, 1920, 1080, Options { table: List.filled(cells, 0.0), seed })
  F64(frame.count_pixels(outcome => outcome is :bad_address(_))) / F64(1920 * 1080)
}

fn main() {
  for seed in [0, -1, 1, Int.min_value(), Int.max_value() - 1] {
    // If the numbers had fewer than 2^32 values, the last of these coins would always be the same.
    for skipped in [0, 15, 31] { check_coins(seed, skipped) }
    check_sums(seed)
    check_addresses(seed)
  }
}
