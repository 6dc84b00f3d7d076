// The instructions that compute, as opposed to those that choose what runs next.
//
// Every register holds a 64-bit float, which is exact for counters and addresses too. A comparison
// gives 1 or 0, and a condition is true if it isn't 0.

// Each lane has its own copy of every register, which starts at 0.
pub type Register { pub readonly number: Size }

internal fn Register.numbered(number: Size) -> Register { Register { number } }

// What a lane can ask about its pixel. Columns count from the left, and rows from the top.
pub type Input = column | row | width | height

pub type Unary = same | negate | abs | floor | sqrt | log2 | sin | cos

pub type Binary = add | subtract | multiply | divide | min | max | less | at_most | equal

pub type Operation =
  | set(to: Register, value: F64)
  | input(to: Register, input: Input)
  | random(to: Register)  // Draws a fresh number, which is at least 0 and less than 1.
  | unary(to: Register, op: Unary, a: Register)
  | binary(to: Register, op: Binary, a: Register, b: Register)
  | select(to: Register, condition: Register, if_true: Register, if_false: Register)
  | load(to: Register, address: Register)     // Reads the lane's own memory.
  | store(address: Register, from: Register)  // Writes the lane's own memory.
  | look_up(to: Register, address: Register)  // Reads the table that all lanes share.
  | paint(red: Register, green: Register, blue: Register)

// Lists every register that the operation reads or writes.
pub fn Operation.registers(self) -> List<Register> {
  match self {
    :set(a, _) | :input(a, _) | :random(a) => [a]
    :unary(a, _, b) | :load(a, b) | :store(a, b) | :look_up(a, b) => [a, b]
    :binary(a, _, b, c) | :paint(a, b, c) => [a, b, c]
    :select(a, b, c, d) => [a, b, c, d]
  }
}

internal fn Operation.is_within(self, register_count: Size) -> Bool {
  register_count > match self {
    :set(a, _) | :input(a, _) | :random(a) => a.number
    :unary(a, _, b) | :load(a, b) | :store(a, b) | :look_up(a, b) => max(a.number, b.number)
    :binary(a, _, b, c) | :paint(a, b, c) => max(a.number, max(b.number, c.number))
    :select(a, b, c, d) => max(max(a.number, b.number), max(c.number, d.number))
  }
}

internal fn Operation.written(self) -> Register? {
  match self {
    :set(to, _) | :input(to, _) | :random(to) | :load(to, _) | :look_up(to, _) => to
    :unary(to, _, _) | :binary(to, _, _, _) | :select(to, _, _, _) => to
    :store(_, _) | :paint(_, _, _) => none
  }
}

internal fn Operation.each_read(self, visit: fn(Register)) {
  match self {
    :set(_, _) | :input(_, _) | :random(_) => {}
    :unary(_, _, a) | :load(_, a) | :look_up(_, a) => visit(a)
    :binary(_, _, a, b) | :store(a, b) => for register in [a, b] { visit(register) }
    :select(_, a, b, c) | :paint(a, b, c) => for register in [a, b, c] { visit(register) }
  }
}
