# Notes

## Open questions
None.

## Rules that must always hold
1. Each pixel comes out exactly as it would if its lane had run alone, however branches and loops
   are nested, and even if a lane beside it runs away or faults.
2. A masked lane never changes a register or memory, and never uses up a random number.
3. Active and idle lane steps total thirty-two for each instruction issued. An instruction's active
   steps are the times that the picture's pixels would run it, each alone.
4. Lanes that part at a branch rejoin at its immediate post-dominator, no sooner and no later.
5. Each idle step is blamed once, on the branch that caused it and on the patch where it happened.
6. Each issued instruction is counted once, where it happened, so the counts add up at any size of
   picture. The patches add up to the total and to each branch's counts. The instructions add up to
   the total, and so do the sections' own counts with the outside. A watched section's patches add
   up to its whole counts.
7. Every render ends, and a pixel that was stopped is never passed off as a finished one.
8. A kernel with no other mistake is accepted if, and only if, there's a path to the end from
   everywhere that its start leads to.
9. The same kernel, size and options always give the same frame. For a kernel that has no `random`,
   the seed changes nothing, and random numbers cost no time.
10. Marking or watching sections changes no pixel, and no count by pixel, patch or branch. Counting
    by instruction may add a quarter to a render's time, and with a watch it may double it.
11. A random number is at least 0 and less than 1.
12. The sine and cosine of every finite angle are numbers from -1 to 1.
13. A fractal of a hundred million lane steps renders in seconds, however much its kernel has to
    spare. Unused memory costs little time. Many sections, deep nesting and code that no lane runs,
    in one block or in many, stay cheap in time and memory. Such a block's length adds little to
    each patch's time, and a million such instructions add under 3 s, whatever they are.
14. However long its kernel is, a render doesn't take twice the memory that README.md estimates.

## Other rules
Lanes and branches:
- An idle lane is blamed on the branch at which it parted from the lanes that are running. A lane that
  halts early waits at the kernel's end, and is blamed in the same way.
- No branch is blamed for a lane that's been stopped, or whose pixel is past the picture's edge. A
  patch's idle steps include both.
- Post-dominators count only paths that reach the end. A branch with no such path rejoins at the end,
  and can only be in code that the start doesn't lead to.

Instructions:
- `begin_else` and `end_loop` add a jump, which takes a step. `end_if`, `begin_loop` and `place` add
  nothing.
- An address with a fraction is a bad address, and isn't rounded. An instruction with a bad address
  counts as an active step, and changes nothing.
- Arithmetic never stops a lane: it follows IEEE 754. A NaN is true as a condition, and `:min` and
  `:max` ignore it.
- An angle of up to 2^53 gets the sine and cosine of Stet's `sin` and `cos`, bit for bit.
- A draw counts even if nothing reads it, and all 64 bits of the seed count.
- `paint` clamps its levels, and takes a NaN as 0. The last paint wins, and an unpainted pixel is black.

Mistakes:
- `:no_way_out(at)` names the lowest position that the start leads to, and that can be reached again
  from everywhere that it leads. Every other mistake is reported before it. The time to check for it
  grows in step with the kernel's length.
- Ending a section when none is open is reported in its turn. A section that's left open ranks just
  after an unended if or loop, and the position is that of the innermost `begin_section` with no end.
- A picture's sides are from 1 to 2^31 - 1 pixels, as a PNG's are.
- The demo exits with 2 if it's asked to watch a section that the sample lacks.

Sections and the report:
- An instruction is in the sections that were open when it was added. So the jump of a `begin_else` or
  an `end_loop` is in those that are open at that call.
- Sections' names are compared byte for byte. Any text is a name, even "" or "(no section)".
- A runaway is counted at the instruction that it had no step left for, which may never be issued.
- The report's sections go by own issued, most first. Ties keep the order in which they were first
  begun, and "(no section)" loses them. That row's whole issued is its own.
- A section's idle steps, in the report and on its map, are all three kinds. Its stopped pixels are its
  runaways and its bad addresses.
- A watched section that's empty, or that no lane runs, has counts of 0 and black maps.
