test "each call adds one instruction, with a new register for its result" {
  var k = Builder.new(memory_size: 4)
  two = k.number(2.0)
  column = k.input(:column)
  sum = k.add(two, column)
  k.assign(two, sum)

  kernel = k.finish()
  expect kernel.register_count == 3 and kernel.memory_size == 4
  expect kernel.code == [
    :compute(:set(two, 2.0)),
    :compute(:input(column, :column)),
    :compute(:binary(sum, :add, two, column)),
    :compute(:unary(two, :same, sum)),
  ]
}

test "labels become positions, whether they're behind, ahead or at the end" {
  var k = Builder.new()
  (top, end) = (k.label(), k.label())
  flag = k.number(1.0)
  k.place(top)
  k.branch_if("leave", flag, end)
  k.branch_unless("again", flag, top)
  k.jump(top)
  k.halt()
  k.place(end)

  kernel = k.finish()
  expect kernel.code[1..] == [:branch(0), :branch(1), :jump(1), :jump(5)]
  expect kernel.branches.map(b => (b.name, b.at, b.if_true, b.if_false))
    == [("leave", 1, 5, 2), ("again", 2, 3, 1)]
}

test "a branch rejoins where its sides meet, which is the end if one of them can halt" {
  halts = each(false, true)
  var k = Builder.new()
  (other_side, after) = (k.label(), k.label())
  flag = k.register()
  k.branch_if("side", flag, other_side)
  if halts { k.halt() } else { k.jump(after) }
  k.place(other_side)
  k.assign(flag, flag)
  k.place(after)
  k.paint(flag, flag, flag)

  kernel = k.finish()
  expect kernel.rejoin_point(kernel.branches[0]) == if halts { 4 } else { 3 }
}

test "a label has to be placed only if something goes to it" {
  var k = Builder.new()
  nowhere = k.label()
  flag = k.number(1.0)
  expect k.finish() succeeds
  k.branch_if("lost", flag, nowhere)
  expect k.finish() fails :unplaced_label(1)
}

test "a label can't be in two places, and the first mistake is the one reported" {
  var k = Builder.new()
  label = k.label()
  for _ in 0..3 {
    k.place(label)
    k.halt()
  }

  expect k.finish() fails :label_placed_twice(1)
}

test "a label that this builder doesn't have is refused" {
  var other = Builder.new(), k = Builder.new()
  label = other.label()
  match each(0..3) {
    0 => k.place(label)
    1 => k.jump(label)
    else => k.branch_if("astray", k.register(), label)
  }

  expect k.finish() fails :foreign_label(0)
}

test "a register that this builder doesn't have is refused" {
  var other = Builder.new(), k = Builder.new()
  _ = other.register()
  (own, foreign) = (k.register(), other.register())
  match each(0..4) {
    0 => k.assign(foreign, own)
    1 => k.paint(own, own, foreign)
    2 => k.emit(:select(own, own, own, foreign))
    else => k.branch_if("astray", foreign, k.label())
  }

  expect k.finish() fails :foreign_register(0)
}

test "an else, an end or a break needs an open block of its own kind" {
  var k = Builder.new()
  flag = k.register()
  match each(0..8) {
    0 => k.begin_else()
    1 => k.end_if()
    2 => k.end_loop()
    3 => {
      k.begin_if("outside a loop", flag)
      k.break_if("break", flag)
    }
    4 => {
      k.begin_if("if", flag)
      k.end_loop()
    }
    5 => {
      k.begin_loop()
      k.end_if()
    }
    6 => {
      k.begin_loop()
      k.begin_else()
    }
    else => {
      k.begin_if("if", flag)
      k.begin_else()
      k.begin_else()
    }
  }

  expect k.finish() fails :unmatched_call(k.drafts.size)
}

test "a block has to be ended" {
  var k = Builder.new()
  k.begin_if("if", k.number(1.0))
  k.begin_else()
  expect k.finish() fails :unended_block(1)
  k.end_if()
  k.begin_loop()
  expect k.finish() fails :unended_block(3)
}

expect "{BuildError.unplaced_label(3)}" == "instruction 3 goes to a label that was never placed"

test "sections add no instruction, and those with the same name are one" {
  var k = Builder.new()
  for name in ["b", "a", "b", "B", ""] {
    k.begin_section(name)
    k.end_section()
  }

  kernel = k.finish()
  expect kernel.code.is_empty() and kernel.section_names() == ["b", "a", "B", ""]
}

fn mistake_in(k: Builder) -> Text? {
  _ = k.finish() catch mistake { return "{mistake}" }
  none
}

test "each mistake is put in words, with its position" {
  var other = Builder.new(), k = Builder.new()
  _ = other.register()
  column = k.input(:column)
  words = match each(0..5) {
    0 => {
      label = k.label()
      for _ in 0..2 { k.place(label) }
      "a label is placed for a second time at instruction 1"
    }
    1 => {
      k.jump(other.label())
      "the label at instruction 1 is from another builder"
    }
    2 => {
      k.assign(column, other.register())
      "instruction 1 has a register from another builder"
    }
    3 => {
      k.end_if()
      "the else, end or break at instruction 1 has no block to match"
    }
    else => {
      k.begin_loop()
      "the if or loop that begins at instruction 1 is never ended"
    }
  }

  expect mistake_in(k) == words
}

test "ending a section when none is open is a mistake, which is reported in its turn" {
  var k = Builder.new()
  _ = k.input(:column)
  var other = copy k
  k.end_section()
  expect mistake_in(k) == "there is no section to end at instruction 1"
  k.end_if()
  k.begin_section("a")
  expect k.finish() fails :no_section_to_end(1)

  other.end_if()
  other.end_section()
  expect other.finish() fails :unmatched_call(1)
}

test "the innermost section that's left open is named, before a loop with no way out" {
  var k = Builder.new()
  column = k.input(:column)
  k.begin_section("a")
  k.paint(column, column, column)
  k.begin_section(each("b", "a"))
  k.begin_loop()
  k.end_loop()
  expect mistake_in(k) == "the section that begins at instruction 2 is never ended"
}

test "an unended section ranks after an unended block, and before an unplaced label" {
  var k = Builder.new()
  k.jump(k.label())
  k.begin_if("if", k.register())
  k.begin_section("a")
  expect k.finish() fails :unended_block(1)
  k.end_if()
  expect k.finish() fails :unended_section(2)
  k.end_section()
  expect k.finish() fails :unplaced_label(0)
}
