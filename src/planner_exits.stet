// Writes the registers that lanes will need when they leave a trace.
//
// A trace has several exits, and each may write a register for each of its instructions. So the
// work for one register mustn't go through all the others.
part of planner

// Writes the registers whose last values are needed on both sides of a branch, before the lanes
// part. That's one op in place of two, and often leaves the exit with nothing to do.
fn Planner.write_shared_registers(edit self, target: Position, at: Position) {
  next = if @kernel.code[@trace.end - 1] is :jump(to) { to } else { @trace.end }
  if next == @trace.head { return }  // A loop's own exits are seldom taken.

  var writes = @live_writes(target)
  writes.retain(write => {
    @values[write.value].home != write.to
      and not (@last_writes[write.to] is some(last) and last > at)
      and @flow.is_live(Register.numbered(write.to), next)
  })

  if writes.is_empty() { return }
  still_needed = @rows_needed_for_others()
  for write in writes {
    if still_needed.has(write.to) { continue }

    op = @op_for(write.value, write.to)
    @trace_ops.push(op)
    @contents[write.to] = @given(write.to)
  }
}

// Lists the registers that the trace has used and that are live at a head, with what they hold.
fn Planner.live_writes(self, head: Position) -> List<Write> {
  @contents.filter_map((register, value) => {
    if @flow.is_live(Register.numbered(register), head) {
      Write { to: Slot(register), value }
    } else {
      none
    }
  })
}

// The registers whose contents are worked out from a value.
type Users = no_register | only(register: Size) | several

fn Users.plus(self, others: Users) -> Users {
  if self is :no_register or self == others { others } else { :several }
}

// Returns the rows that an op that's still to come might read for some other register's sake.
fn Planner.rows_needed_for_others(self) -> Set<Slot> {
  var users = List.filled(@values.size, Users.no_register), rows = Set<Slot>()
  for register, value in @contents { users[value] = users[value].plus(:only(register)) }
  for number, value in reverse @values {
    its_users = users[number]
    if its_users is :no_register { continue }
    if its_users != :only(value.home) { rows.add(value.home) }
    if value.cell is some(cell) { users[cell.address] = users[cell.address].plus(its_users) }
    value.formula.each_operand(operand => { users[operand] = users[operand].plus(its_users) })
  }

  rows
}

fn Planner.write_live_registers(edit self, head: Position) {
  var writes = List<Write>()
  for write in @live_writes(head) {
    if @values[write.value].home == write.to { _ = @ready(write.value) } else { writes.push(write) }
  }

  var ops = List<Op>(), squared = List<Slot>()
  for write in writes {
    if @square_op(write, writes) is some(op) and not op.written().any(slot => squared.has(slot)) {
      ops.push(op)
      squared.extend(op.written())
    }
  }

  for write in writes {
    if not squared.has(write.to) { ops.push(@op_for(write.value, write.to)) }
  }

  @write_at_once(ops)
}

// Which op will write a register, and the row in which the others can read what it held before.
type Overwrite { op: Size, old_row: Slot }

// Adds ops in an order in which each reads the registers as they were before any of them.
fn Planner.write_at_once(edit self, ops: [Op]) {
  for number, op in ops {
    for slot in op.written() { @overwrites[slot] = Overwrite { op: number, old_row: slot } }
  }

  // Each op waits for the others' reads of what it writes. Its count is negative once it's added.
  var waits = List.filled(ops.size, 0), unblocked = List<Size>()
  for number, op in ops {
    @each_held_up(op, number, other => { waits[other] += 1 })
  }

  for number in reverse 0..ops.size {
    if waits[number] == 0 { unblocked.push(number) }
  }

  var copies: Size = 0
  for _ in 0..ops.size {
    number = unblocked.pop() else waits.find_where(count => count > 0) else panic("one is left")
    op = ops[number].reading(slot => @overwrite_of(slot)?.old_row else slot)

    // If they all wait for each other, the rest are given a copy of what this one overwrites.
    if replace(edit waits[number], -1) > 0 {
      for slot in op.written() { @save_old_value(slot, edit copies) }
    }

    @trace_ops.push(op)
    @each_held_up(ops[number], number, other => {
      waits[other] -= 1
      if waits[other] == 0 { unblocked.push(other) }
    })
  }

  for op in ops {
    for slot in op.written() { @overwrites[slot] = none }
  }
}

fn Planner.overwrite_of(self, slot: Slot) -> Overwrite? { try @overwrites.get(slot) }

// Visits the other op that writes each of this one's operands, if there is one.
fn Planner.each_held_up(self, op: Op, number: Size, visit: fn(Size)) {
  for slot in [op.a, op.b, op.c, op.d] {
    if @overwrite_of(slot) is some(overwrite) and overwrite.op != number { visit(overwrite.op) }
  }
}

fn Planner.save_old_value(edit self, slot: Slot, edit copies: Size) {
  if @overwrite_of(slot) is some(overwrite) and overwrite.old_row == slot {
    if copies == @copy_rows.size {
      row = @new_row()
      @copy_rows.push(row)
    }

    old_row = @copy_rows[copies]
    copies += 1
    @trace_ops.push(Op.of(:same, old_row, [slot]))
    @overwrites[slot] = Overwrite { ..overwrite, old_row }
  }
}
