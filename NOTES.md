# Notes

## Open questions
- **Should lanes share writable memory?** SPEC.md speaks of memory, and also wants each pixel to be
  what its lane would make alone. Lanes that wrote to one memory would see each other's writes, so
  each lane has its own, and what they share is a table that they can only read.
- **Is "the builder" who designs the instruction set the package's author, or its caller?** It's
  taken to be the author, so the instruction set is fixed.
- **Should lanes rejoin inside a loop that has no way out?** They don't, since no path from there
  reaches the end. So if an artist forgets a loop's break, an `if` inside it parts the lanes for good
  and is blamed for their idle steps. At 512 by 512, one such kernel took 46 s to be stopped, and 4 s
  with a break that's never taken. `finish` could refuse such a loop, or treat it as having an exit.
- **Should a register or a label from another builder always be refused?** If this builder has one
  with the same number, it's silently taken for that one, and the picture is wrong. Telling them apart
  needs an id for each builder, from the caller or from a permission that the package doesn't ask for.
- **Should a render that's too large for the machine be refused?** A picture of a million pixels on a
  side, or a lane memory of 2^40 cells, stops the caller's program as out of memory. Refusing it would
  need a limit, which SPEC.md doesn't give, and `render` could then fail.
- **How large a kernel has to build quickly?** `finish` can take time that grows with the square of the
  branches. A jump table whose cases fall through took 0.07 s for 3,000 cases, 7 s for 30,000 and 76 s
  for 100,000. Mending that means proving another post-dominator algorithm.
- **Should maps of idle steps have a scale that the caller can fix?** Each is scaled to its own
  brightest place, so a change that halves the idle steps everywhere leaves the map as it was.

## Rules that must always hold
1. Each pixel comes out exactly as it would if its lane had run alone, however branches and loops
   are nested, and even if a lane beside it runs away or faults.
2. A masked lane never changes a register or memory.
3. Active and idle lane steps total thirty-two for each instruction issued.
4. Lanes that part at a branch rejoin at its immediate post-dominator, no sooner and no later.
5. Each idle step is blamed once, on the branch that caused it and on the patch where it happened.
6. Every render ends, and a pixel that was stopped is never passed off as a finished one.
7. A fractal of a hundred million lane steps renders in seconds, however much memory, or code
   that no lane runs, its kernel has to spare.

## Other rules
- At a split, the lanes whose condition is true run first.
- An idle lane is blamed on the branch at which it parted from the lanes that are running. A lane that
  halts early waits at the kernel's end, and is blamed in the same way.
- No branch is blamed for a lane that's been stopped, or whose pixel is past the picture's edge. A
  patch's idle steps include both.
- Post-dominators count only paths that reach the end. A branch with no such path rejoins at the end,
  and a loop with no way out is accepted, and stopped by the step limit.
- Jumps and branches take a step each. `begin_else` and `end_loop` add a jump, and `end_if`,
  `begin_loop` and `place` add nothing.
- A lane may use exactly `step_limit` steps. An instruction with a bad address counts as an active
  step, and changes nothing.
- An address with a fraction is a bad address, and isn't rounded. Memory starts at 0 for each pixel.
- Arithmetic never stops a lane: it follows IEEE 754. A NaN is true as a condition, and `:min` and
  `:max` ignore it.
- `paint` clamps its levels, and takes a NaN as 0. The last paint wins, and an unpainted pixel is black.
- A register or a label from another builder is refused only if this builder has none with its number.
- Each map of idle steps is scaled to its own brightest place, so two maps can't be compared by color.
- A picture's sides are from 1 to 2^31 - 1 pixels, as a PNG's are.
