// Writes the usual escape-time loop, for tests that need a fractal and are about something else.
import ../src/builder { Builder }
import ../src/operations { Register }

// How a loop counts its passes, so as to leave even if it never escapes.
pub type PassCount = uncounted | up(passes: Register, limit: Register) | down(left: Register)

// Repeats z = z^2 + c, until z is further than 2 from 0. Each pass runs `after_squaring` before
// it's counted.
pub fn add_escape_loop(
  edit k: Builder,
  z: (Register, Register),
  c: (Register, Register),
  count: PassCount,
  after_squaring: fn(edit Builder) = add_nothing,
) {
  (x, y) = z
  (one, four) = (k.number(1.0), k.number(4.0))
  k.begin_loop()
  (xx, yy) = (k.multiply(x, x), k.multiply(y, y))
  k.break_if("escaped", k.less(four, k.add(xx, yy)))
  match count {
    :uncounted => {}
    :up(passes, limit) => k.break_unless("passes left", k.less(passes, limit))
    :down(left) => k.break_unless("passes left", left)
  }

  k.assign(y, k.add(k.multiply(k.add(x, x), y), c.1))
  k.assign(x, k.add(k.subtract(xx, yy), c.0))
  after_squaring(edit k)
  match count {
    :uncounted => {}
    :up(passes, _) => k.assign(passes, k.add(passes, one))
    :down(left) => k.assign(left, k.subtract(left, one))
  }

  k.end_loop()
}

pub fn add_nothing(edit _k: Builder) {}
