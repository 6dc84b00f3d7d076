// Bounds where each register can be live, in time that only grows with the kernel's length. It's
// rougher than following a register, but no other register can change what it finds.
import ./kernel { Kernel, Position }

// A register can only be live between these positions, and not at either.
pub data Span { after: Int = 0, before: Position = 0 }

// If a register's reads are all in the region of its first write, it isn't live outside that.
pub fn of_registers(kernel: Kernel) -> List<Span> {
  (regions, unused) = (find_regions(kernel), Span {})
  var spans = List.filled(kernel.register_count, unused)
  for at in 0..kernel.code.size {
    kernel.each_read(at, register => {
      if at >= spans[register.number].before {
        spans[register.number] = Span { after: -1, before: kernel.code.size }
      }
    })

    if kernel.written_at(at) is some(register) and spans[register.number] == unused {
      is_closed = regions[at].last_source < regions[at].end
      spans[register.number] = Span {
        after: at,
        before: if is_closed { regions[at].end } else { at + 1 },
      }
    }
  }

  spans
}

// The code from one instruction up to the first place that an earlier one jumps to. If nothing
// jumps into it from past its end either, lanes can only enter it by that instruction.
type Region { end: Position, last_source: Position }

// The first and the last of the instructions that jump or branch to a position.
type Sources { first: Position, last: Position }

fn find_regions(kernel: Kernel) -> List<Region> {
  claim terminates

  size = kernel.code.size
  var sources = List.filled(size + 1, Sources { first: size, last: 0 })
  for at in 0..size {
    to = kernel.target_at(at) else continue
    sources[to] = Sources { first: min(sources[to].first, at), last: at }
  }

  // A region takes in the later ones whole, so each is passed over just once.
  var regions = List.filled(size, Region { end: size, last_source: 0 })
  for start in reverse 0..size {
    invariant every at, region in regions { region.end > at }

    var end = start + 1, last_source: Position = 0
    while end < size and sources[end].first >= start {
      decreases size - end

      last_source = max(last_source, max(sources[end].last, regions[end].last_source))
      end = regions[end].end
    }

    regions[start] = Region { end, last_source }
  }

  regions
}
