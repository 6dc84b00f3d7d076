// Cuts a kernel into traces, and finds which registers carry a value from one trace to another.
//
// A trace is a run of instructions that lanes enter only at the first, which is its head. They can
// leave early at a branch. Lanes only rejoin at a head, so within a trace none is ever added.
// Its branches divide it into legs. A lane that enters a leg runs all of it, unless it's stopped.
import ./kernel { Kernel, Position }
import ./live_spans { Span }
import ./operations { Register }

// A trace is also cut at these sizes, which keeps the work of planning it in proportion.
pub const max_trace_size = 128
const max_exits = 8

pub data Trace { head: Position, end: Position }

// This many of the registers that traces share are followed. Any others are taken to be live all
// through their spans, which is a little slower to run and just as right.
const max_followed = 256

type RegisterSet { words: [u64; max_followed / 64] = [0; max_followed / 64] }

fn RegisterSet.has(self, bit: u8) -> Bool { ((@words[bit / 64] >> (bit % 64)) & 1) == 1 }

fn RegisterSet.add(edit self, bit: u8) { @words[bit / 64] |= u64(1) << (bit % 64) }

fn RegisterSet.remove(edit self, bit: u8) { @words[bit / 64] &= ~(u64(1) << (bit % 64)) }

fn RegisterSet.add_all(edit self, other: RegisterSet) {
  for at, edit word in @words { word |= other.words[at] }
}

// A register is local if each trace that reads it has written it first.
type Scope = local | followed(bit: u8) | unfollowed

pub type Flow {
  pub readonly traces: List<Trace>,  // These are in the order of the code.
  trace_numbers: List<Size>,         // The trace that each instruction is in, and then the end's.
  scopes: List<Scope>,
  spans: List<Span>,        // If any register is unfollowed, there's one for each.
  live: List<RegisterSet>,  // The followed registers that are live at each head, and at the end.
}

pub fn Flow.of(kernel: Kernel, to_follow: Size = max_followed) -> Flow {
  require to_follow <= max_followed

  traces = cut_into_traces(kernel)
  var trace_numbers = List<Size>()
  for number, trace in traces { trace_numbers.grow_to(trace.end, number) }
  trace_numbers.push(traces.size)

  scopes = find_scopes(kernel, traces, to_follow)
  live = List.filled(traces.size + 1, RegisterSet {})
  var flow = Flow { traces, trace_numbers, scopes, spans: [], live }
  if not flow.find_live_registers(kernel) { flow.scopes = find_scopes(kernel, flow.traces, 0) }
  if flow.scopes.has(:unfollowed) { flow.spans = live_spans.of_registers(kernel) }
  flow
}

// Whether a lane that comes to this head might read the register before it writes it.
pub fn Flow.is_live(self, register: Register, head: Position) -> Bool {
  match @scopes[register.number] {
    :local => false
    :followed(bit) => @live[@trace_numbers[head]].has(bit)
    :unfollowed => @spans[register.number].after < head < @spans[register.number].before
  }
}

fn cut_into_traces(kernel: Kernel) -> List<Trace> {
  var is_head = List.filled(kernel.code.size + 1, false)
  is_head[kernel.code.size] = true
  for at, instruction in kernel.code {
    if instruction is :jump(to) { (is_head[to], is_head[at + 1]) = (true, true) }
  }

  for branch in kernel.branches {
    is_head[branch.target()] = true
    is_head[kernel.rejoin_point(branch)] = true
  }

  var traces = List<Trace>(), head: Position = 0, exits = 0
  for at, instruction in kernel.code {
    exits += Int(instruction is :branch(_))
    if is_head[at + 1] or at + 1 - head == max_trace_size or exits == max_exits {
      traces.push(Trace { head, end: at + 1 })
      (head, exits) = (at + 1, 0)
    }
  }

  traces
}

fn find_scopes(kernel: Kernel, traces: [Trace], to_follow: Size) -> List<Scope> {
  var scopes = List.filled(kernel.register_count, Scope.local), followed = 0
  var last_writer = List.filled(kernel.register_count, -1)
  for number, trace in traces {
    for at in trace.head..trace.end {
      kernel.each_read(at, register => {
        if last_writer[register.number] != number and scopes[register.number] is :local {
          scopes[register.number] = if followed < to_follow {
            :followed(u8(followed))
          } else {
            :unfollowed
          }

          followed += 1
        }
      })

      if kernel.written_at(at) is some(register) { last_writer[register.number] = number }
    }
  }

  scopes
}

// Looking at this many instructions takes about a tenth of a second at the most.
const usual_work = 1 << 22

// Works backward from each read. A trace is looked at again only when one that follows it changes.
// That can happen for each register in turn, so in a long kernel it may give up, and return false.
fn Flow.find_live_registers(edit self, kernel: Kernel) -> Bool {
  claim terminates

  var predecessors = List.filled(@traces.size + 1, List<Size>())
  for number, trace in @traces {
    for at in trace.head..trace.end {
      if kernel.target_at(at) is some(to) { predecessors[@trace_numbers[to]].push(number) }
    }

    if kernel.code[trace.end - 1] is not :jump(_) { predecessors[number + 1].push(number) }
  }

  var waiting = List<Size>.filled_by(@traces.size, number => number)
  var is_waiting = List.filled(@traces.size, true)
  var work_left = usual_work + 4 * kernel.code.size
  while waiting.pop() is some(number) {
    decreases work_left

    work_left -= max(@traces[number].end - @traces[number].head, 1) + predecessors[number].size
    if work_left < 0 { return false }

    is_waiting[number] = false
    live = @live_at_head(kernel, number)
    if live == @live[number] { continue }

    @live[number] = live
    for earlier in predecessors[number] {
      if not is_waiting[earlier] { waiting.push(earlier) }
      is_waiting[earlier] = true
    }
  }

  true
}

fn Flow.live_at_head(self, kernel: Kernel, number: Size) -> RegisterSet {
  trace = @traces[number]
  var live = if kernel.code[trace.end - 1] is :jump(_) { RegisterSet {} } else { @live[number + 1] }
  for at in reverse trace.head..trace.end {
    if kernel.target_at(at) is some(to) { live.add_all(@live[@trace_numbers[to]]) }
    if kernel.written_at(at) is some(register) and @scopes[register.number] is :followed(bit) {
      live.remove(bit)
    }

    kernel.each_read(at, register => {
      if @scopes[register.number] is :followed(bit) { live.add(bit) }
    })
  }

  live
}
