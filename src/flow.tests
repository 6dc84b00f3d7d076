import random
import ./builder { Builder }
import ../tests/altered_kernels { altered }
import ../tests/dense_kernels { dense_kernel }
import ../tests/tangled_kernels { tangled_kernel }

fn successors(kernel: Kernel, at: Position) -> List<Position> {
  match kernel.code[at] {
    :compute(_) => [at + 1]
    :jump(to) => [to]
    :branch(index) => [kernel.branches[index].if_true, kernel.branches[index].if_false]
  }
}

// The plain version searches forward for a read that no write comes before.
fn is_read_first(kernel: Kernel, register: Register, from: Position) -> Bool {
  var waiting: List<Position> = [from], seen = Set<Position>()
  while waiting.pop() is some(at) {
    if at == kernel.code.size or seen.has(at) { continue }
    seen.add(at)

    // An operation lists the register that it writes first.
    (written, reads) = match kernel.code[at] {
      :compute(operation) => {
        count = Int(operation is not :store(_, _) | :paint(_, _, _))
        (copy operation.registers()[..count], copy operation.registers()[count..])
      }
      :jump(_) => (List<Register>(), List<Register>())
      :branch(index) => (List<Register>(), List.filled(1, kernel.branches[index].condition))
    }

    if reads.has(register) { return true }
    if not written.has(register) { waiting.append(successors(kernel, at)) }
  }

  false
}

test "a register is live at a head just if some path from there reads it first" (seed: u32) {
  var rng = random.new(seed)
  kernel = tangled_kernel(edit rng)
  flow = Flow.of(kernel)
  trace = flow.traces[rng.below(flow.traces.size)]
  for number in 0..min(kernel.register_count, 40) {
    register = Register.numbered(number)
    expect flow.is_live(register, trace.head) == is_read_first(kernel, register, trace.head)
  }
}

test "lanes enter a trace, and rejoin, only at its head" (seed: u32) {
  var rng = random.new(seed)
  kernel = tangled_kernel(edit rng)
  traces = Flow.of(kernel).traces
  heads = traces.map(trace => trace.head) + List<Position>.filled(1, kernel.code.size)

  expect heads[0] == 0 and traces.map(trace => trace.end) == heads[1..]
  expect kernel.branches.all(branch => heads.has(kernel.rejoin_point(branch)))
  for at in 0..kernel.code.size {
    expect successors(kernel, at).all(to => to == at + 1 or heads.has(to))
  }
}

test "a register that isn't followed is live at every head from which some path reads it first" (
  seed: u32,
) {
  var rng = random.new(seed)
  kernel = if seed % 2 == 0 { tangled_kernel(edit rng) } else { altered(dense_kernel(seed), seed) }
  flow = Flow.of(kernel, to_follow: 0)
  for _ in 0..20 {
    register = Register.numbered(rng.below(kernel.register_count))
    for trace in flow.traces {
      expect flow.is_live(register, trace.head) or not is_read_first(kernel, register, trace.head)
    }
  }
}

test "a register that isn't followed is live before its write, if lanes can jump past that" {
  var k = Builder.new()
  (top, bottom, flag) = (k.label(), k.label(), k.register())
  k.branch_if("skip", flag, bottom)
  number = k.number(1.0)
  k.place(top)
  k.paint(number, number, number)
  k.place(bottom)
  k.branch_if("again", flag, top)
  expect Flow.of(k.finish(), to_follow: 0).is_live(number, 0)
}

test "registers that are too many to follow are taken to be live from their writes on" {
  var k = Builder.new()
  numbers = List.filled_by(max_followed + 2 * max_trace_size, n => k.number(F64(n)))
  for number in numbers { k.paint(number, number, number) }

  flow = Flow.of(k.finish())
  expect flow.traces.all(trace => trace.end - trace.head <= max_trace_size)
  last_head = flow.traces[flow.traces.size - 1].head
  expect not flow.is_live(numbers[max_followed - 1], 0)
    and not flow.is_live(numbers[max_followed], 0)
  expect not flow.is_live(numbers[max_followed - 1], last_head)
  expect flow.is_live(numbers[max_followed], last_head)
}

// Adds ifs and loops, which read the registers that every path to them has written, and totals that
// nothing has. Returns the registers that aren't totals.
fn add_blocks(
  edit k: Builder,
  edit rng: random.Rng,
  outer: [Register],
  depth: Size,
) -> List<Register> {
  var known = copy outer, inner = List<Register>()
  for _ in 0..1 + rng.below(4) {
    condition = known[rng.below(known.size)]
    known.push(k.unary(:abs, condition))
    if depth == 0 { continue }

    match rng.below(4) {
      0 => for total in List.filled_by(150, _ => k.register()) { k.assign(total, total) }
      1 => {
        k.begin_loop()
        k.break_if("leave", condition)
        inner.append(add_blocks(edit k, edit rng, known, depth - 1))
        k.end_loop()
      }
      else => {
        k.begin_if("enter", condition)
        if rng.chance(0.3) { k.begin_else() }
        inner.append(add_blocks(edit k, edit rng, known, depth - 1))
        k.end_if()
      }
    }
  }

  inner + known[outer.size..]
}

test "no other code makes a register live at the start, if it's written before it's read" (
  seed: u32,
) {
  var k = Builder.new(), rng = random.new(seed)
  written_first = add_blocks(edit k, edit rng, [k.input(:column)], 3)
  flow = Flow.of(k.finish())
  expect written_first.all(register => not flow.is_live(register, 0))
}

// Each of the loop's tops reads a register of its own, which then has to be carried all the way
// round.
test "if following the registers would take too long, they're all taken to be live in their spans" {
  var k = Builder.new()
  (tops, read_at_tops) =
    (List.filled_by(250, _ => k.label()), List.filled_by(250, _ => k.register()))
  for number, top in tops {
    k.place(top)
    k.paint(read_at_tops[number], read_at_tops[number], read_at_tops[number])
  }

  one = k.number(1.0)
  for _ in 0..20_000 { k.paint(one, one, one) }
  for top in tops { k.branch_if("again", one, top) }

  flow = Flow.of(k.finish())
  expect not flow.scopes.any(scope => scope is :followed(_))
  expect read_at_tops.all(register => flow.traces.all(trace => flow.is_live(register, trace.head)))
  expect not flow.is_live(one, 0) and flow.is_live(one, flow.traces[flow.traces.size - 1].head)
}
