// Checks the `random` instruction as a caller sees it.
import divergent { Builder, Kernel, Options, PatchShape, Tally, render }

fn grain() -> Kernel {
  var k = Builder.new()
  k.begin_section("noise")
  level = k.random()
  k.end_section()
  k.paint(level, level, level)
  k.finish()
}

test "a draw takes one step, and is counted like any other instruction" {
  drawn = render(grain(), 8, 3)
  expect drawn.total == Tally { issued: 2, active: 48, idle_off_picture: 16 }

  (profile, one_step) = (drawn.profile(), Tally { issued: 1, active: 24, idle_off_picture: 8 })
  expect profile.instructions[0].tally == one_step
  expect profile.sections.map(section => (section.name, section.own.tally, section.whole.tally))
    == [("noise", one_step, one_step)]
}

test "a seed makes the same picture again, and is 0 by default" {
  expect render(grain(), 256, 256, Options { seed: 7 }).image()
    == render(grain(), 256, 256, Options { seed: 7 }).image()
  expect render(grain(), 256, 256).image() == render(grain(), 256, 256, Options { seed: 0 }).image()
}

test "another seed changes nearly every pixel" {
  images = [-1, 0, 1, 2].map(seed => render(grain(), 256, 256, Options { seed }).image().colors)
  for number, image in images {
    for other in images[..number] {
      var changed = 0
      for at, color in image { changed += Int(color != other[at]) }
      expect 100 * changed >= 99 * 256 * 256
    }
  }
}

// The smallest picture has no plan.
test "a pixel's numbers don't depend on the patches, a watch or the picture's size" {
  usual = render(grain(), 40, 40)
  side = each(2, 33)
  other = render(grain(), side, side, Options { patch_shape: each(PatchShape.all), watch: "noise" })
  for row in 0..side {
    for column in 0..side { expect other.pixel(column, row) == usual.pixel(column, row) }
  }
}

test "a draw can write an existing register, and uses up a number even if nothing reads it" {
  var fresh = Builder.new()
  (first, second) = (fresh.random(), fresh.random())
  fresh.paint(first, first, first)
  fresh.paint(second, second, second)

  var reusing = Builder.new()
  level = reusing.random()
  reusing.emit(:random(level))
  reusing.paint(level, level, level)

  image = render(reusing.finish(), 16, 16).image()
  expect image == render(fresh.finish(), 16, 16).image()
    and image != render(grain(), 16, 16).image()
}

// This is README.md's example.
fn smooth_disk() -> Kernel {
  var k = Builder.new()
  (column, row) = (k.input(:column), k.input(:row))
  (hits, left, samples) = (k.register(), k.number(16.0), k.number(16.0))
  (one, radius_squared) = (k.number(1.0), k.number(50.0 * 50.0))

  k.begin_loop()
  k.break_unless("samples left", left)
  (x, y) = (k.add(column, k.random()), k.add(row, k.random()))
  k.assign(hits, k.add(hits, k.less(k.add(k.multiply(x, x), k.multiply(y, y)), radius_squared)))
  k.assign(left, k.subtract(left, one))
  k.end_loop()

  level = k.divide(hits, samples)
  k.paint(level, level, level)
  k.finish()
}

test "jitter blends the pixels on an edge, and no others" {
  colors = render(smooth_disk(), 64, 64, Options { seed: 7 }).image().colors
  var on_edge = 0, blended = 0
  for at, color in colors {
    (column, row) = (at % 64, at / 64)
    if (column + 1).pow(2) + (row + 1).pow(2) <= 50 * 50 {
      expect color.red == 255
    } else if column.pow(2) + row.pow(2) >= 50 * 50 {
      expect color.red == 0
    } else {
      on_edge += 1
      blended += Int(0 < color.red < 255)
    }
  }

  expect 2 * blended > on_edge
}
