// Generates kernels that jump anywhere, so that loops overlap, have several entrances or never end.
import random
import ./drawn_jumps { Jumps, accepted_kernel }
import ../src/builder { Builder }
import ../src/kernel { Kernel }
import ../src/operations { Binary, Register, Unary }

// The kernels look things up in this.
pub const table: List<F64> = [0.25, -3.0, 0.0, 11.0]

// Returns a register with a number from 0 to 1 that differs in each lane, and on each visit.
fn draw(edit k: Builder, state: Register, salt: F64) -> Register {
  k.emit(:unary(state, :sin, k.multiply(k.add(state, k.number(salt)), k.number(1234.5))))
  k.unary(:abs, state)
}

pub fn tangled_kernel(edit rng: random.Rng) -> Kernel {
  start = rng
  accepted_kernel(jumps => {
    rng = start
    write(edit rng, jumps)
  })
}

fn write(edit rng: random.Rng, jumps: Jumps) -> Builder {
  var k = Builder.new(memory_size: 4)
  state = k.add(k.input(:column), k.divide(k.input(:row), k.input(:height)))
  pool = [k.input(:column), k.input(:width), k.register()]
  labels = List.filled_by(1 + rng.below(12), _ => k.label())

  for label in labels {
    k.place(label)
    (a, b, c) = (pool[rng.below(3)], pool[rng.below(3)], pool[rng.below(3)])
    drawn = if rng.chance(0.2) { k.random() } else { draw(edit k, state, rng.float()) }

    // Now and then, some lanes get an address that's one too high.
    address = k.unary(:floor, k.multiply(drawn, k.number(if rng.chance(0.1) { 4.1 } else { 3.9 })))
    match rng.below(8) {
      0 => k.emit(:binary(a, Binary.all[rng.below(Binary.all.size)], b, drawn))
      1 => k.emit(:unary(a, Unary.all[rng.below(Unary.all.size)], b))
      2 => k.emit(:select(a, k.less(drawn, b), c, drawn))
      3 => k.emit(:load(a, address))
      4 => k.store(address, drawn)
      5 => k.emit(:look_up(a, address))
      6 => k.emit(:random(a))
      else => k.paint(a, drawn, b)
    }

    condition = k.less(drawn, k.number([0.1, 0.5, 0.7, 0.99, 2.0][rng.below(5)]))
    target = labels[rng.below(labels.size)]
    match rng.below(16) {
      0 => k.halt()
      1 => jumps.add(edit k, target)
      2..=7 => k.branch_if("if", condition, target)
      8..=13 => k.branch_unless("unless", condition, target)
      else => {}
    }
  }

  k.paint(k.unary(:abs, state), k.unary(:sin, pool[0]), k.load(k.number(F64(rng.below(4)))))
  k
}
