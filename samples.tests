import ./divergent { Color, Options, render }

const black = Color {}

// The point at a pixel's center, in a picture that's 24 by 16.
fn point(view: View, column: Int, row: Int) -> (F64, F64) {
  size = view.span / 16.0
  (view.x + (F64(column) - 11.5) * size, view.y + (7.5 - F64(row)) * size)
}

fn escapes(start: (F64, F64), c: (F64, F64), max_passes: Int) -> Bool {
  var x = start.0, y = start.1
  for _ in 0..=max_passes {
    if x * x + y * y > 256.0 { return true }
    (x, y) = (x * x - y * y + c.0, 2.0 * x * y + c.1)
  }

  false
}

test "a Mandelbrot pixel is black just if its point doesn't escape" {
  view = View { x: -0.7, y: 0.1, span: 2.0 }
  picture = render(mandelbrot(view, 30), 24, 16)
  for row in 0..16 {
    for column in 0..24 {
      expect picture.pixel(column, row).outcome is :finished(color)
        and (color != black) == escapes((0.0, 0.0), point(view, column, row), 30)
    }
  }
}

test "a Julia pixel is black just if its point doesn't escape" {
  view = View { span: 2.0 }
  picture = render(julia(-0.12, 0.75, view, 30), 24, 16)
  for row in 0..16 {
    for column in 0..24 {
      expect picture.pixel(column, row).outcome is :finished(color)
        and (color != black) == escapes(point(view, column, row), (-0.12, 0.75), 30)
    }
  }
}

test "a pass of the escape loop takes 14 steps" {
  inside = View { x: -1.0, span: 0.01 }
  steps = [10, 11].map(passes => render(mandelbrot(inside, u32(passes)), 1, 1).total.active)
  expect steps[1] - steps[0] == 14
}

test "square patches leave fewer lanes idle than rows do" {
  idle = [divergent.PatchShape.shape_8x4, :shape_32x1].map(
    patch_shape => render(mandelbrot(max_passes: 30), 64, 64, Options { patch_shape }).total.idle()
  )

  expect idle[0] < idle[1]
}
