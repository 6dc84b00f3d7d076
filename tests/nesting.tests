// Checks nested ifs and loops from end to end, against a walk over the tree that they were built
// from. The walk knows nothing of labels, positions or masks.
import divergent { Builder, Color, Options, Register }
import random

// Each lane has a state from 0 to 250. A condition is that the state is below some limit.
type Statement =
  | mix(salt: Int)
  | choose(limit: Int, yes: List<Statement>, no: List<Statement>)
  | repeat(times: Int, body: List<Statement>)
  | break_below(limit: Int)
  | halt_below(limit: Int)

fn any_block(edit rng: random.Rng, depth: Int, is_in_loop: Bool) -> List<Statement> {
  var block = List<Statement>()
  for _ in 0..rng.below(4) {
    block.push(:mix(rng.below(251)))
    match rng.below(8) {
      0..=2 if depth > 0 => {
        yes = any_block(edit rng, depth - 1, is_in_loop)
        no = any_block(edit rng, depth - 1, is_in_loop)
        block.push(:choose(rng.below(251), yes, no))
      }
      3..=4 if depth > 0 => block.push(:repeat(rng.below(4), any_block(edit rng, depth - 1, true)))
      5..=6 if is_in_loop => block.push(:break_below(rng.below(125)))
      7 => block.push(:halt_below(rng.below(20)))
      else => {}
    }
  }

  block
}

type Flow = goes_on | breaks | halts

fn walk(block: [Statement], edit state: Int) -> Flow {
  for statement in block {
    match statement {
      :mix(salt) => state = (state * 31 + salt) % 251
      :choose(limit, yes, no) => {
        flow = walk(if state < limit { yes } else { no }, edit state)
        if flow is not :goes_on { return flow }
      }
      :repeat(times, body) => for _ in 0..times {
        flow = walk(body, edit state)
        if flow is :halts { return :halts }
        if flow is :breaks { break }
      }
      :break_below(limit) => if state < limit { return :breaks }
      :halt_below(limit) => if state < limit { return :halts }
    }
  }

  :goes_on
}

fn whole(edit k: Builder, n: Int) -> Register { k.number(F64(n)) }

fn show(edit k: Builder, state: Register) {
  k.paint(k.divide(state, whole(edit k, 255)), k.register(), k.register())
}

fn build(block: [Statement], edit k: Builder, state: Register) {
  for statement in block {
    match statement {
      :mix(salt) => {
        sum = k.add(k.multiply(state, whole(edit k, 31)), whole(edit k, salt))
        modulus = whole(edit k, 251)
        k.assign(
          state,
          k.subtract(sum, k.multiply(k.unary(:floor, k.divide(sum, modulus)), modulus)),
        )
      }
      :choose(limit, yes, no) => {
        k.begin_if("choose", k.less(state, whole(edit k, limit)))
        build(yes, edit k, state)
        if not no.is_empty() {
          k.begin_else()
          build(no, edit k, state)
        }

        k.end_if()
      }
      :repeat(times, body) => {
        left = whole(edit k, times)
        k.begin_loop()
        k.break_unless("repeat", left)
        k.assign(left, k.subtract(left, whole(edit k, 1)))
        build(body, edit k, state)
        k.end_loop()
      }
      :break_below(limit) => k.break_if("break", k.less(state, whole(edit k, limit)))
      :halt_below(limit) => {
        k.begin_if("halt", k.less(state, whole(edit k, limit)))
        show(edit k, state)
        k.halt()
        k.end_if()
      }
    }
  }
}

test "ifs, loops, breaks and halts mean the same however they're nested" (seed: u32) {
  var rng = random.new(seed), k = Builder.new()
  program = any_block(edit rng, 5, false)
  state = k.input(:column)
  build(program, edit k, state)
  show(edit k, state)

  picture = divergent.render(k.finish(), 128, 1, Options { patch_shape: :shape_32x1 })
  for column in 0..128 {
    var expected: Int = column
    _ = walk(program, edit expected)
    expect picture.pixel(column, 0).outcome == :finished(Color { red: u8(expected) })
  }
}

test "ifs can be nested far deeper than there are lanes" {
  var k = Builder.new()
  (target, depth) = (k.input(:column), k.register())
  for level in 0..200 {
    k.begin_if("deeper", k.less(whole(edit k, level), target))
    k.assign(depth, whole(edit k, level + 1))
  }

  for _ in 0..200 { k.end_if() }
  show(edit k, depth)

  picture = divergent.render(k.finish(), 224, 1, Options { patch_shape: :shape_32x1 })
  for column in 0..224 {
    expect picture.pixel(column, 0).outcome == :finished(Color { red: u8(min(column, 200)) })
  }
}
