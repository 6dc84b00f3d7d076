// Checks that many sections, nested deeply in code that no lane runs, cost little time.
//
// It should also take under 400 MB, which `/usr/bin/time -v` shows of the built program.
import divergent { Builder, Counts, Options, Tally }
import ../samples { View, point_in_view }
import ../tests/script_checks { check }
import ../tests/usual_loop { add_escape_loop }

const depth = 100_000
const time_allowed = 5s

fn add_mandelbrot(edit k: Builder) {
  c = point_in_view(edit k, View { x: -0.7, span: 2.7 })
  (x, y, passes, limit) = (k.number(0.0), k.number(0.0), k.number(0.0), k.number(1000.0))
  add_escape_loop(edit k, (x, y), c, :up(passes, limit))
  k.paint(k.divide(passes, limit), x, y)
}

// With fewer names than levels, sections are nested in themselves.
fn check_nest(name_count: Size) {
  var k = Builder.new()
  add_mandelbrot(edit k)
  zero = k.register()
  k.begin_if("never", zero)
  for level in 0..depth {
    k.begin_section("level {level % name_count}")
    for _ in 0..3 { k.paint(zero, zero, zero) }
  }

  for _ in 0..depth { k.end_section() }
  k.end_if()

  start = Clock.monotonic()
  frame = divergent.render(k.finish(), 1920, 1080, Options { watch: "level 0" })
  report = frame.report()
  elapsed = Clock.monotonic() - start
  Console.print("{name_count.with_commas()} names: finished, rendered and reported in {elapsed}")
  check(elapsed < time_allowed, "it takes under 5 seconds")

  profile = frame.profile()
  check(profile.sections.size == name_count, "each section is listed")
  check(report.count("\nlevel ") == name_count, "each has a row in the report")
  check(
    profile.sections.all(section => section.own == Counts {} and section.whole == Counts {}),
    "their counts are 0",
  )
  check(frame.watched == List.filled(frame.patches.size, Tally {}), "so are each patch's")
  check(profile.outside.tally == frame.total, "the outside has everything")
}

fn main() {
  check_nest(depth)
  check_nest(2)
}
