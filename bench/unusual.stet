// Times inputs that are unlike the frames of bench/frames.stet, so that tuning for those doesn't
// slow these unseen. The checksums are printed, and the times go to the log.
import crc
import divergent { Builder, Frame, Kernel, Options }
import ../samples { View }

fn checksum(frame: Frame) -> u32 {
  var sum = crc.crc32(0, frame.report())
  sum = crc.crc32(sum, frame.image().png())
  sum = crc.crc32(sum, frame.idle_by_pixel().png())
  crc.crc32(sum, frame.idle_by_patch().png())
}

fn time(name: Str, times: Int, work: fn() -> Int) {
  start = Clock.monotonic()
  var sum = 0
  for _ in 0..times { sum += work() }
  Console.print("{name}: {sum}")
  Log.line("{name}: {(Clock.monotonic() - start) / times} each")
}

fn time_frame(name: Str, kernel: Kernel, width: Int, height: Int, options: Options = Options {}) {
  time(name, 1, () => checksum(divergent.render(kernel, width, height, options)))
}

// Repeats the body, which is given a number that differs from lane to lane and from pass to pass.
fn looping(memory_size: Size, passes: F64, body: fn(edit Builder, divergent.Register)) -> Kernel {
  var k = Builder.new(memory_size)
  (value, left, one) = (k.add(k.input(:column), k.input(:row)), k.number(passes), k.number(1.0))
  k.begin_loop()
  k.break_unless("passes left", left)
  body(edit k, value)
  k.assign(left, k.subtract(left, one))
  k.end_loop()
  k.paint(k.unary(:sin, value), one, one)
  k.finish() catch mistake { panic("{mistake}") }
}

fn scatter(edit k: Builder, value: divergent.Register) {
  (size, next) = (k.number(61.0), k.add(k.multiply(value, k.number(7.0)), k.number(3.0)))
  k.assign(value, k.subtract(next, k.multiply(k.unary(:floor, k.divide(next, size)), size)))
  k.store(value, k.add(k.load(value), next))
}

fn newton(edit k: Builder, value: divergent.Register) {
  k.assign(
    value,
    k.subtract(
      value,
      k.divide(k.subtract(k.multiply(value, value), k.number(-2.0)), k.add(value, value)),
    ),
  )
}

fn long_body(edit k: Builder, value: divergent.Register) {
  for n in 0..20_000 {
    k.assign(value, k.binary(:max, k.subtract(k.number(F64(n)), value), value))
  }
}

fn main() {
  mandelbrot = samples.mandelbrot()
  time("one pixel", 20_000, () => divergent.render(mandelbrot, 1, 1).total.issued)
  time(
    "one pixel, built and shown",
    20_000,
    () => checksum(divergent.render(samples.julia(), 1, 1)),
  )
  time("32 by 32", 500, () => checksum(divergent.render(mandelbrot, 32, 32)))
  time_frame("one column", mandelbrot, 1, 500_000)
  time_frame("low step limit", samples.tree(), 1000, 1000, Options { step_limit: 100 })
  time_frame("NaNs", samples.julia(F64.nan(), 0.0, View { span: 3.0 }, 200), 512, 512)
  time_frame("Newton's method", looping(0, 200.0, newton), 512, 512)
  time_frame("scattered addresses", looping(61, 100.0, scatter), 512, 512)
  time_frame("long kernel, tiny picture", looping(0, 1.0, long_body), 8, 4)
  time_frame("long kernel", looping(0, 1.0, long_body), 128, 128)
}
