// Times an artist's run of frames, as an ordinary caller would make them. The checksums that it
// prints cover every report and PNG file, so two builds can be compared. Times go to the log.
import crc
import divergent { Builder, Kernel, Options, PatchShape }
import ../samples { View, point_in_view }

const width = 1920
const height = 1080
const rounds = 6
const palette_size = 256

// A caller's own kernel, which takes its colors from the table.
fn burning_ship(view: View, max_passes: F64) -> Kernel {
  var k = Builder.new()
  (c_x, c_y) = point_in_view(edit k, view)
  (x, y, passes) = (k.number(0.0), k.number(0.0), k.number(0.0))
  (one, four, limit) = (k.number(1.0), k.number(4.0), k.number(max_passes))

  k.begin_loop()
  (xx, yy) = (k.multiply(x, x), k.multiply(y, y))
  k.break_if("escaped", k.less(four, k.add(xx, yy)))
  k.break_unless("passes left", k.less(passes, limit))
  k.assign(y, k.subtract(k.unary(:abs, k.multiply(k.add(x, x), y)), c_y))
  k.assign(x, k.add(k.subtract(xx, yy), c_x))
  k.assign(passes, k.add(passes, one))
  k.end_loop()

  k.begin_if("outside", k.less(passes, limit))
  size = k.number(F64(palette_size))
  shade = k.subtract(passes, k.multiply(k.unary(:floor, k.divide(passes, size)), size))
  red = k.multiply(shade, k.number(3.0))
  green = k.add(red, one)
  k.paint(k.look_up(red), k.look_up(green), k.look_up(k.add(green, one)))
  k.end_if()
  k.finish() catch mistake { panic("{mistake}") }
}

fn palette() -> List<F64> {
  List.filled_by(3 * palette_size, at => 0.5 + 0.5 * (F64(at / 3) / 20.0 + F64(at % 3)).sin())
}

fn show(name: Str, kernel: Kernel, options: Options) {
  start = Clock.monotonic()
  frame = divergent.render(kernel, width, height, options)
  rendered = Clock.monotonic()
  var sum = crc.crc32(0, frame.report())
  sum = crc.crc32(sum, frame.image().png())
  sum = crc.crc32(sum, frame.idle_by_pixel().png())
  sum = crc.crc32(sum, frame.idle_by_patch().png())
  shown = Clock.monotonic()

  steps = (32 * frame.total.issued).with_commas()
  Console.print("{name} in {options.patch_shape.name}: {steps} lane steps, checksum {sum}")
  Log.line("{name}: rendered in {rendered - start}, shown in {shown - rendered}")
}

fn main() {
  for round in 0..rounds {
    patch_shape: PatchShape = if round % 2 == 0 { :shape_8x4 } else { :shape_32x1 }
    (options, zoom) = (Options { patch_shape }, 0.6.powi(round))

    edge = View { x: -0.743643887, y: 0.131825904, span: 0.004 * zoom }
    show("mandelbrot", samples.mandelbrot(edge, 2000), options)
    show("julia", samples.julia(-0.8, 0.156 + 0.001 * F64(round), View { span: 2.0 }), options)
    show("tree", samples.tree(View { x: -0.04, y: 2.1, span: 4.6 - 0.2 * F64(round) }), options)
    ship = burning_ship(View { x: -1.755, y: 0.03, span: 0.1 - 0.005 * F64(round) }, 400.0)
    show("ship", ship, Options { patch_shape, table: palette() })
  }
}
