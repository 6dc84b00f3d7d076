// Checks that a million instructions that no lane runs add under three seconds to a render.
//
// It tries each kind of instruction in the shape that's hardest to plan, and then drawn mixtures.
// To try other mixtures, pass a seed.
import divergent { Builder, Color, Register, Tally, Unary }
import random
import ../tests/script_checks { Stopwatch, check }

const instruction_count = 1_000_000
const time_allowed = 3s
const most_tries = 5

// Each group paints with 90 registers, moves each into the next, and then has eight ways out.
fn add_rotations(edit k: Builder, x: Register) {
  (r, out) = (List.filled_by(90, _ => k.register()), k.label())
  for _ in 0..7_800 {
    for i in 0..90 by 3 { k.paint(r[i], r[i + 1], r[i + 2]) }
    for i in reverse 1..90 { k.assign(r[i], r[i - 1]) }
    k.emit(:binary(r[0], :add, r[0], x))
    for _ in 0..8 { k.branch_if("out", x, out) }
  }

  k.place(out)
  for register in r { k.paint(register, register, register) }
}

// Sums and choices read their neighbors in a ring of registers, so each write waits for another.
type Kind =
  | move
  | swap
  | sum
  | choice
  | square
  | total
  | chain
  | paint
  | draw
  | access
  | empty_if
  | of_huge  // This and the next are functions of a constant, which are slow to work out.
  | of_tiny

// Where a group's ways out lead.
type Target = end | next_group | own_top

type Shape {
  kinds: List<Kind>,
  ring_size: Int = 120,
  length: Int = 120,
  exits: Int = 8,
  to: Target,
}

type Writer { x: Register, one: Register, huge: Register, tiny: Register, ring: List<Register> }

// Adds the nth statement of a group, and returns how many instructions that took.
fn Writer.add(self, edit k: Builder, kind: Kind, nth: Int) -> Int {
  (a, b, c) = (@in_ring(nth), @in_ring(nth + 1), @in_ring(nth + 7))
  match kind {
    :move => k.assign(a, b)
    :swap => {
      saved = k.unary(:same, a)
      k.assign(a, b)
      k.assign(b, saved)
      return 3
    }
    :sum => k.emit(:binary(a, :add, a, b))
    :choice => k.emit(:select(a, b, c, k.register()))
    :square => {
      difference = k.subtract(k.multiply(a, a), k.multiply(b, b))
      k.emit(:binary(b, :add, k.multiply(k.add(a, a), b), @x))
      k.emit(:binary(a, :add, difference, @x))
      return 7
    }
    :total => {
      total = k.register()
      k.emit(:select(total, total, k.register(), k.register()))
    }
    :chain => k.emit(:unary(@ring[0], :sqrt, @ring[0]))
    :paint => k.paint(a, b, c)
    :draw => k.emit(:random(a))
    :access => {
      k.store(@ring[0], b)
      k.emit(:binary(@ring[0], :add, @ring[0], @one))
      return 2
    }
    :empty_if => {
      k.begin_if("empty", a)
      k.end_if()
    }
    :of_huge => _ = k.unary([Unary.sin, :cos][nth % 2], @huge)
    :of_tiny => _ = k.unary([Unary.cos, :sin, :log2, :cos][nth % 4], @tiny)
  }

  1
}

fn Writer.in_ring(self, nth: Int) -> Register { @ring[nth % @ring.size] }

fn add_groups(edit k: Builder, x: Register, shape: Shape) {
  (one, huge, tiny) = (k.number(1.0), k.number(1e300), k.number(1e-155))
  writer = Writer { x, one, huge, tiny, ring: List.filled_by(shape.ring_size, _ => k.register()) }
  end = k.label()
  var count = 0
  while count < instruction_count {
    (top, next) = (k.label(), k.label())
    k.place(top)
    var added = 0
    while added < shape.length {
      added += writer.add(edit k, shape.kinds[added % shape.kinds.size], added)
    }

    for _ in 0..shape.exits { k.branch_if("out", x, [end, next, top][Int(shape.to)]) }
    k.place(next)
    count += added + shape.exits
  }

  k.place(end)
  for register in writer.ring { k.paint(register, register, register) }
}

fn drawn_shape(edit rng: random.Rng) -> Shape {
  Shape {
    kinds: List.filled_by(2 + rng.below(3), _ => Kind.all[rng.below(Kind.all.size)]),
    ring_size: [3, 40, 120, 250, 1000][rng.below(5)],
    length: [2, 16, 60, 120, 500][rng.below(5)],
    exits: [0, 1, 8, 8][rng.below(4)],
    to: Target.all[rng.below(Target.all.size)],
  }
}

// A long loop has many tops. Each reads a register of its own, which is then live all the way
// round.
fn add_many_tops(edit k: Builder, x: Register) {
  tops = List.filled_by(250, _ => k.label())
  for top in tops {
    k.place(top)
    k.paint(k.register(), x, x)
  }

  for _ in 0..instruction_count {
    k.begin_if("empty", x)
    k.end_if()
  }

  for top in tops { k.branch_if("again", x, top) }
}

// Renders a kernel that reads its column, and skips all the rest.
fn check_unrun(name: Str, width: Int, height: Int, add_code: fn(edit Builder, Register)) {
  var k = Builder.new()
  x = k.input(:column)
  k.begin_if("never", k.register())
  add_code(edit k, x)
  k.end_if()
  kernel = k.finish()
  check(kernel.code.size >= instruction_count * 99 / 100, "{name} is a million instructions")

  pixels = width * height
  var stopwatch = Stopwatch.new()
  while stopwatch.should_try(most_tries, time_allowed) {
    frame = stopwatch.render(kernel, width, height)
    check(frame.total == Tally { issued: 2 * pixels / 32, active: 2 * pixels }, "{name} is skipped")
    check(
      frame.count_pixels(outcome => outcome == :finished(Color {})) == pixels,
      "{name} leaves every pixel black",
    )
  }

  Console.print("{name} at {width} by {height}: {stopwatch.quickest}")
  check(stopwatch.quickest < time_allowed, "it renders in under 3 seconds")
}

fn check_shape(shape: Shape, width: Int, height: Int) {
  kinds = shape.kinds.map(kind => kind.name).join(", ")
  name =
    "{shape.length} of {kinds} in {shape.ring_size}, with {shape.exits} exits to {shape.to.name}"
  check_unrun(name, width, height, (edit k, x) => add_groups(edit k, x, shape))
}

fn main() {
  var rng = random.new(Env.args().first()?.to_int() else 0)
  check_unrun("rotations", 32, 4, add_rotations)
  check_unrun("many tops", 32, 4, add_many_tops)

  // The smaller picture has no plan, and the larger has a warp for each of many batches.
  check_shape(Shape { kinds: [:total], to: :end }, 24, 4)
  for kind in Kind.all { check_shape(Shape { kinds: [kind], to: :end }, 512, 512) }
  for _ in 0..6 { check_shape(drawn_shape(edit rng), 512, 512) }
}
