// The plain version of a lane, which runs by itself and has no mask. It shares no code with the
// processor, so that one slip can't change both.
import ../src/kernel { Kernel }
import ../src/operations { Binary, Operation, Unary }
import ../src/rgb { Color }
import ../src/warp { Outcome }

pub data World { column: Int, row: Int, width: Int, height: Int, table: List<F64>, seed: Int }

pub data LoneLane {
  registers: List<F64>,
  memory: List<F64>,
  color: Color = Color {},
  draws: u64 = 0,
}

pub data Run {
  outcome: Outcome,
  path: List<Int>,       // The position of each instruction that the lane ran.
  true_steps: Set<Int>,  // The places in the path at which a branch's condition was true.
  lane: LoneLane,
}

pub fn run(kernel: Kernel, world: World, step_limit: Int) -> Run {
  var at: Size = 0, path = List<Int>(), true_steps = Set<Int>()
  var lane = LoneLane {
    registers: List.filled(kernel.register_count, 0.0),
    memory: List.filled(kernel.memory_size, 0.0),
  }

  while at < kernel.code.size {
    if path.size == step_limit { return Run { outcome: :runaway(at), path, true_steps, lane } }
    path.push(at)
    match kernel.code[at] {
      :compute(operation) => {
        if not lane.apply(operation, world) {
          return Run { outcome: :bad_address(at), path, true_steps, lane }
        }

        at += 1
      }
      :jump(to) => at = to
      :branch(index) => {
        branch = kernel.branches[index]
        is_false = lane.registers[branch.condition.number] == 0.0
        if not is_false { true_steps.add(path.size - 1) }
        at = if is_false { branch.if_false } else { branch.if_true }
      }
    }
  }

  Run { outcome: :finished(lane.color), path, true_steps, lane }
}

// Returns false for a bad address.
pub fn LoneLane.apply(edit self, operation: Operation, world: World) -> Bool {
  match operation {
    :set(to, value) => @registers[to.number] = value
    :input(to, :column) => @registers[to.number] = F64(world.column)
    :input(to, :row) => @registers[to.number] = F64(world.row)
    :input(to, :width) => @registers[to.number] = F64(world.width)
    :input(to, :height) => @registers[to.number] = F64(world.height)
    :random(to) => {
      @draws += 1
      @registers[to.number] = random_number(world, @draws)
    }
    :unary(to, op, a) => @registers[to.number] = unary(op, @registers[a.number])
    :binary(to, op, a, b) => {
      @registers[to.number] = binary(op, @registers[a.number], @registers[b.number])
    }
    :select(to, condition, a, b) => {
      from = if @registers[condition.number] == 0.0 { b } else { a }
      @registers[to.number] = @registers[from.number]
    }
    :load(to, address) => {
      cell = find_cell(@memory, @registers[address.number]) else return false
      @registers[to.number] = @memory[cell]
    }
    :store(address, from) => {
      cell = find_cell(@memory, @registers[address.number]) else return false
      @memory[cell] = @registers[from.number]
    }
    :look_up(to, address) => {
      cell = find_cell(world.table, @registers[address.number]) else return false
      @registers[to.number] = world.table[cell]
    }
    :paint(red, green, blue) => {
      @color.red = brightness(@registers[red.number])
      @color.green = brightness(@registers[green.number])
      @color.blue = brightness(@registers[blue.number])
    }
  }

  true
}

// Works out a pixel's nth number afresh, with no stream to keep.
fn random_number(world: World, nth: u64) -> F64 {
  var word: u64 = 0
  parts = [
    u64.wrap(world.seed),
    F64(world.row).bits(),
    F64(world.column).bits(),
    nth *% 0x9e37_79b9_7f4a_7c15,
  ]
  for part in parts {
    word = word +% part
    word = (word ^ (word >> 30)) *% 0xbf58_476d_1ce4_e5b9
    word = (word ^ (word >> 27)) *% 0x94d0_49bb_1331_11eb
    word ^= word >> 31
  }

  F64(word / 4096) / F64(1 << 52)
}

fn find_cell(cells: [F64], address: F64) -> Int? {
  for cell in 0..cells.size {
    if F64(cell) == address { return cell }
  }

  none
}

fn brightness(level: F64) -> u8 {
  if level >= 1.0 { return 255 }
  if not (level > 0.0) { return 0 }
  u8((level * 255.0 + 0.5).floor().to_int() else panic("the level is between 0 and 1"))
}

fn unary(op: Unary, a: F64) -> F64 {
  match op {
    :same => a
    :negate => -a
    :abs => a.abs()
    :floor => a.floor()
    :sqrt => a.sqrt()
    :log2 => a.log2()
    :sin => if a.sin().is_nan() { a.sin_full_range() } else { a.sin() }
    :cos => if a.cos().is_nan() { a.cos_full_range() } else { a.cos() }
  }
}

fn binary(op: Binary, a: F64, b: F64) -> F64 {
  match op {
    :add => a + b
    :subtract => a - b
    :multiply => a * b
    :divide => a / b
    :min => if a.is_nan() or b < a { b } else { a }
    :max => if a.is_nan() or b > a { b } else { a }
    :less => F64(Int(a < b))
    :at_most => F64(Int(a <= b))
    :equal => F64(Int(a == b))
  }
}
