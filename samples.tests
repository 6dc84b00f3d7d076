import ./divergent { Color, Counts, Options, render }

const black = Color {}

// The point at a pixel's center, in a picture that's 24 by 16.
fn point(view: View, column: Int, row: Int) -> (F64, F64) {
  size = view.span / 16.0
  (view.x + (F64(column) - 11.5) * size, view.y + (7.5 - F64(row)) * size)
}

fn escapes(start: (F64, F64), c: (F64, F64), max_passes: Int) -> Bool {
  var x = start.0, y = start.1
  for _ in 0..=max_passes {
    if x * x + y * y > 256.0 { return true }
    (x, y) = (x * x - y * y + c.0, 2.0 * x * y + c.1)
  }

  false
}

test "a Mandelbrot pixel is black just if its point doesn't escape" {
  view = View { x: -0.7, y: 0.1, span: 2.0 }
  picture = render(mandelbrot(view, 30), 24, 16)
  for row in 0..16 {
    for column in 0..24 {
      expect picture.pixel(column, row).outcome is :finished(color)
        and (color != black) == escapes((0.0, 0.0), point(view, column, row), 30)
    }
  }
}

test "a Julia pixel is black just if its point doesn't escape" {
  view = View { span: 2.0 }
  picture = render(julia(-0.12, 0.75, view, 30), 24, 16)
  for row in 0..16 {
    for column in 0..24 {
      expect picture.pixel(column, row).outcome is :finished(color)
        and (color != black) == escapes(point(view, column, row), (-0.12, 0.75), 30)
    }
  }
}

test "a pass of the escape loop takes 14 steps" {
  inside = View { x: -1.0, span: 0.01 }
  steps = [10, 11].map(passes => render(mandelbrot(inside, u32(passes)), 1, 1).total.active)
  expect steps[1] - steps[0] == 14
}

test "square patches leave fewer lanes idle than rows do" {
  idle = [divergent.PatchShape.shape_8x4, :shape_32x1].map(
    patch_shape => render(mandelbrot(max_passes: 30), 64, 64, Options { patch_shape }).total.idle()
  )

  expect idle[0] < idle[1]
}

// Grows the whole tree from the base of its trunk, and returns the lowest level that has the point.
fn level_at(p: (F64, F64), a: (F64, F64), b: (F64, F64), level: Int, levels: Int) -> Int {
  if level == levels { return levels }
  (dx, dy) = (b.0 - a.0, b.1 - a.1)
  along = ((p.0 - a.0) * dx + (p.1 - a.1) * dy) / (dx * dx + dy * dy)
  up = ((p.1 - a.1) * dx - (p.0 - a.0) * dy) / (dx * dx + dy * dy)
  if 0.0 <= along <= 1.0 and 0.0 <= up <= 1.0 { return level }

  left = (a.0 - dy, a.1 + dx)
  right = (b.0 - dy, b.1 + dx)
  apex = (left.0 + 0.64 * dx - 0.48 * dy, left.1 + 0.64 * dy + 0.48 * dx)
  min(level_at(p, left, apex, level + 1, levels), level_at(p, apex, right, level + 1, levels))
}

test "the tree's search finds the same squares as growing all of them" {
  view = View { x: -0.213, y: 2.071, span: 4.567 }
  picture = render(tree(view, 7), 24, 16)
  greens = [56, 77, 98, 119, 141, 162, 183, 242]  // One for each level, and then the sky's.
  for row in 0..16 {
    for column in 0..24 {
      level = level_at(point(view, column, row), (0.0, 0.0), (1.0, 0.0), 0, 7)
      expect picture.pixel(column, row).outcome is :finished(color) and color.green == greens[level]
    }
  }
}

test "a tree with no levels is all sky" {
  expect render(tree(levels: 0), 1, 1).pixel(0, 0).outcome is :finished(Color { green: 242, .. })
}

test "all of a sample's effort is in its setup, its loop and its color" {
  kernel = each(mandelbrot(max_passes: 30), julia(max_passes: 30), tree(levels: 4))
  profile = render(kernel, 16, 16).profile()
  expect profile.sections.map(section => section.name) == ["setup", "loop", "color"]
  expect profile.sections.all(
    section => section.own.tally.issued > 0 and section.own == section.whole
  )
  expect profile.outside == Counts {}
}
