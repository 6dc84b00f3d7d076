// The sine and cosine, through the public builder, from the smallest angle to the largest.
import ../divergent { Builder, Color, Tally, render }

const two_to_the_53 = 9007199254740992.0

// The wider picture is run from a plan, which works out a constant's sine only once.
test "a wide angle paints its sine and cosine" {
  (angle, red, green): (F64, u8, u8) = each(
    (two_to_the_53, 216, 135),
    (two_to_the_53 + 2.0, 32, 253),
    (1e17, 118, 226),
    (-1e22, 217, 133),
    (1.7976931348623157e308, 1, 255),
    (F64.infinity(), 0, 0),
  )

  var k = Builder.new()
  given = k.number(angle)
  k.paint(k.unary(:abs, k.unary(:sin, given)), k.unary(:abs, k.unary(:cos, given)), k.number(0.0))

  width = each(8, 32)
  drawn = render(k.finish(), width, 4)
  expect drawn.count_pixels(outcome => outcome == :finished(Color { red, green })) == 4 * width
}

test "a wide angle's sine chooses the side of a branch" {
  var k = Builder.new()
  sine = k.unary(:sin, k.multiply(k.input(:column), k.number(1e17)))
  k.begin_if("low", k.less(sine, k.register()))
  one = k.number(1.0)
  k.paint(one, one, one)
  k.end_if()

  drawn = render(k.finish(), 8, 16)
  for row in 0..16 {
    for column in 0..8 {
      level: u8 = if column is 1 | 3 | 5 { 255 } else { 0 }
      expect drawn.pixel(column, row).outcome
        == :finished(Color { red: level, green: level, blue: level })
    }
  }

  expect drawn.total == Tally { issued: 32, active: 864, idle_at_branches: 160 }
  low = drawn.branches[0].tally
  expect (low.issued, low.splits, low.idle) == (4, 4, 160)
}
