// Renders a kernel of a million instructions and two registers. Measure this program's peak memory,
// and compare it with README.md's estimate.
import divergent { Builder }

fn main() {
  var k = Builder.new()
  (a, sum) = (k.register(), k.register())
  for n in 0..500_000 {
    k.emit(:set(a, F64(n)))
    k.emit(:binary(sum, :add, sum, a))
  }

  k.paint(sum, sum, sum)
  Console.print(divergent.render(k.finish(), 32, 32).report())
}
