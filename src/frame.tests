import ./builder { Builder }

// In a picture that's 10 by 4, column 0 runs away, column 1 has a bad address, and the rest are
// white.
fn troubled_frame() -> Frame {
  var k = Builder.new()
  (column, one) = (k.input(:column), k.number(1.0))
  k.begin_if("bad address", k.binary(:equal, column, one))
  _ = k.load(one)
  k.end_if()
  k.begin_loop()
  k.break_if("not column 0", column)
  k.end_loop()
  k.paint(one, one, one)
  render(k.finish(), 10, 4, Options { step_limit: 20 })
}

const black = Color {}
const white = Color { red: 255, green: 255, blue: 255 }

test "a stopped pixel stands out in the image" {
  expect troubled_frame().image().colors[10..13] == [runaway_color, bad_address_color, white]
}

test "the maps are brightest where lanes idled most" {
  frame = troubled_frame()

  // The first patch issues 22 instructions, of which column 1 runs 5. The second issues 6.
  expect frame.idle_by_pixel().colors[..2] == [heat(2.0 / 17.0), white]
  expect frame.idle_by_pixel().colors[8] == black
  expect frame.idle_by_patch().colors[7..9] == [white, heat(144.0 / 460.0)]
}

expect heat(1.0 / 9.0) == Color { red: 255 }

test "the report has the worst first, and says that pixels were stopped" {
  expect troubled_frame().report(patch_rows: 1) == """
    Lane steps            count   share
    active                  292   32.6%
    idle at branches        388   43.3%
    idle once stopped        72    8.0%
    idle off the picture    144   16.1%
    32 x 28 issued          896  100.0%

    Branch        at  issued  splits  idle steps  of all idle
    not column 0   5       9       1         360        59.6%
    bad address    3       2       1          28         4.6%

    Patch at  idle steps  of its steps
    0, 0             460         65.3%

    Stopped pixels: 4 runaway, 4 with a bad address
    """
}

test "a frame in which nothing ran can be shown" {
  frame = render(Builder.new().finish(), 1, 1)
  expect frame.idle_by_pixel().colors == [black] and frame.idle_by_patch().colors == [black]
  expect frame.report().ends_with("0, 0               0             -")
}
