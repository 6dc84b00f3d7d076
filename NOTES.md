# Notes

## Open questions
None.

## Rules that must always hold
1. Each pixel comes out exactly as it would if its lane had run alone, however branches and loops
   are nested, and even if a lane beside it runs away or faults.
2. A masked lane never changes a register or memory, and never uses up a random number.
3. Active and idle lane steps total thirty-two for each instruction issued.
4. Lanes that part at a branch rejoin at its immediate post-dominator, no sooner and no later.
5. Each idle step is blamed once, on the branch that caused it and on the patch where it happened.
6. Every render ends, and a pixel that was stopped is never passed off as a finished one.
7. A fractal of a hundred million lane steps renders in seconds, however much memory, or code
   that no lane runs, its kernel has to spare.
8. In a kernel that `finish` accepts, there's a path to the end from everywhere that a lane can get to.
9. A kernel with no other mistake is accepted if it has such a path from everywhere that its start
   leads to.
10. Each branch's counts, and the total, are the sums over all the patches, at any size of picture.
11. Each issued instruction is counted once, where it happened. The instructions add up to the total,
    and so do the sections' own counts with the outside. A watched section's patches add up to its
    whole counts.
12. An instruction's active steps are the times that the picture's pixels would run it, each alone.
13. Marking or watching sections changes no pixel, and no count by pixel, patch or branch.
14. Many sections, deep nesting and code that no lane runs stay cheap in time and memory. Counting by
    instruction may add a quarter to a render's time, and with a watch it may double it.
15. A random number is at least 0 and less than 1.
16. The same kernel, size and options always give the same frame.
17. A kernel that has no `random` gives the same frame whatever the seed, and isn't slowed by random
    numbers.
18. The sine and cosine of every finite angle are numbers from -1 to 1.
19. Code that no lane runs costs a render little time, in one block or in many. A block's length adds
    little to each patch's time, and a million such instructions add under 3 s, whatever they are.
20. README.md's estimate of a render's memory counts the kernel's length, and a long kernel doesn't
    take twice as much as it says.

## Other rules
- Each lane has its own memory, and lanes share only the table that they read.
- The package's author fixes the instruction set.
- At a split, the lanes whose condition is true run first.
- An idle lane is blamed on the branch at which it parted from the lanes that are running. A lane that
  halts early waits at the kernel's end, and is blamed in the same way.
- No branch is blamed for a lane that's been stopped, or whose pixel is past the picture's edge. A
  patch's idle steps include both.
- Post-dominators count only paths that reach the end. A branch with no such path rejoins at the end,
  and can only be in code that the start doesn't lead to.
- `:no_way_out(at)` names the lowest position that the start leads to, and that can be reached again
  from everywhere that it leads. Every other mistake is reported before it.
- The time to check for a way out grows in step with the kernel's length.
- Jumps and branches take a step each. `begin_else` and `end_loop` add a jump, and `end_if`,
  `begin_loop` and `place` add nothing.
- A lane may use exactly `step_limit` steps. An instruction with a bad address counts as an active
  step, and changes nothing.
- An address with a fraction is a bad address, and isn't rounded. Memory starts at 0 for each pixel.
- Arithmetic never stops a lane: it follows IEEE 754. A NaN is true as a condition, and `:min` and
  `:max` ignore it.
- An angle of up to 2^53 gets the sine and cosine of Stet's `sin` and `cos`, bit for bit, whatever the
  lanes beside it have.
- A random number depends only on the seed, the pixel's column and row, and how many that pixel has
  drawn. A draw counts even if nothing reads it.
- Random numbers are spread evenly over 2^52 values, with no pattern between pixels, draws or seeds.
- A seed is any `Int`, and all 64 of its bits count.
- `paint` clamps its levels, and takes a NaN as 0. The last paint wins, and an unpainted pixel is black.
- A register or a label from another builder is refused only if this builder has none with its number.
  The package needs no permissions.
- A map is scaled to its own brightest place, unless it's given the count that's white. That count is
  at least 1, and larger counts are white too.
- An instruction is in the sections that were open when it was added. So the jump of a `begin_else` or
  an `end_loop` is in those that are open at that call.
- Sections whose names are the same, byte for byte, are one section. Any text is a name, even "" or
  "(no section)".
- A runaway is counted at the instruction that it had no step left for, which may never be issued.
- Ending a section when none is open is reported in its turn. A section that's left open ranks just
  after an unended if or loop, and the position is that of the innermost `begin_section` with no end.
- The report's sections go by own issued, most first. Ties keep the order in which they were first
  begun, and "(no section)" loses them. That row's whole issued is its own.
- A section's idle steps, in the report and on its map, are all three kinds. Its stopped pixels are its
  runaways and its bad addresses.
- A watched section that's empty, or that no lane runs, has counts of 0 and black maps. They're absent
  only if nothing is watched, or the kernel has no section of that name.
- The demo refuses to watch a section that the sample lacks. It exits with 2, and saves nothing.
- A picture's sides are from 1 to 2^31 - 1 pixels, as a PNG's are.
- Nothing refuses a render that's too large for the machine.
- `finish` may take seconds, or longer, on tens of thousands of branches.
