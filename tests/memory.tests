// Holds README.md's estimate of a render's memory against the rows that each core is given.
import ../src/builder { Builder }
import ../src/kernel { Kernel }
import ../src/planner { plan_of }

// This is what README.md says that each core needs. Change the two together.
fn estimated_bytes(kernel: Kernel) -> Int {
  256 * (kernel.register_count + kernel.memory_size + kernel.code.size)
}

fn bytes_in_rows(kernel: Kernel) -> Int {
  32 * 8 * (plan_of(kernel, 32, 32).row_count + kernel.memory_size)
}

// bench/memory.stet renders a hundred times as much of this, for measuring the whole program.
test "the estimate is within a factor of two for a long kernel with two registers" {
  var k = Builder.new()
  (a, sum) = (k.register(), k.register())
  for n in 0..5_000 {
    k.emit(:set(a, F64(n)))
    k.emit(:binary(sum, :add, sum, a))
  }

  k.paint(sum, sum, sum)
  kernel = k.finish()
  expect estimated_bytes(kernel) / 2 <= bytes_in_rows(kernel) <= 2 * estimated_bytes(kernel)
}

type Statement = constant | sum | swap | fresh | store | next_cell

// Repeats one or two kinds of statement on a few registers, in groups that have some ways out.
fn repetitive_kernel(kinds: [Statement], exits: Int, memory_size: Size) -> Kernel {
  var k = Builder.new(memory_size)
  r = List.filled_by(64, _ => k.register())
  (spare, address, one, out) = (k.register(), k.register(), k.number(1.0), k.label())
  for _ in 0..6 {
    k.store(address, one)
    for n in 0..32 {
      (a, b) = (r[2 * n], r[2 * n + 1])
      match kinds[n % kinds.size] {
        :constant => k.emit(:set(a, F64(n)))
        :sum => k.emit(:binary(a, :add, a, b))
        :swap => for (to, from) in [(spare, a), (a, b), (b, spare)] { k.assign(to, from) }
        :fresh => k.assign(a, k.multiply(a, b))
        :store => k.store(address, a)
        :next_cell => k.emit(:binary(address, :add, address, one))
      }
    }

    for _ in 0..exits { k.branch_if("out", r[0], out) }
  }

  k.place(out)
  for register in r { k.paint(register, register, register) }
  k.finish() catch mistake { panic("{mistake}") }
}

test "no kind of kernel takes twice the estimate" (first: Statement, second: Statement, cells: u8) {
  for kinds in [[first, first], [first, second]] {
    for exits in [0, 8] {
      kernel = repetitive_kernel(kinds, exits, cells)
      expect bytes_in_rows(kernel) < 2 * estimated_bytes(kernel)
    }
  }
}
