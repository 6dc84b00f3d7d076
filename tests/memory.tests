// Holds README.md's estimate of a render's memory against the rows that each core is given.
import ../src/builder { Builder }
import ../src/kernel { Kernel }
import ../src/planner { plan_of }

// This is what README.md says that each core needs. Change the two together.
fn estimated_bytes(kernel: Kernel) -> Int { 256 * (kernel.register_count + kernel.memory_size) }

fn bytes_in_rows(kernel: Kernel) -> Int {
  32 * 8 * (plan_of(kernel, 32, 32).row_count + kernel.memory_size)
}

// bench/memory.stet renders a hundred times as much of this, for measuring the whole program.
test "the estimate is within a factor of two for a long kernel with two registers" {
  var k = Builder.new()
  (a, sum) = (k.register(), k.register())
  for n in 0..5_000 {
    k.emit(:set(a, F64(n)))
    k.emit(:binary(sum, :add, sum, a))
  }

  k.paint(sum, sum, sum)
  kernel = k.finish()
  expect estimated_bytes(kernel) / 2 <= bytes_in_rows(kernel) <= 2 * estimated_bytes(kernel)
}
