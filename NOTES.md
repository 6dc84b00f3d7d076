# Notes

## Open questions
- **Should lanes share writable memory?** SPEC.md speaks of memory, and also wants each pixel to be
  what its lane would make alone. Lanes that wrote to one memory would see each other's writes, so
  each lane has its own, and what they share is a table that they can only read.
- **Is "the builder" who designs the instruction set the package's author, or its caller?** It's
  taken to be the author, so the instruction set is fixed.

## Rules that must always hold
1. Each pixel comes out exactly as it would if its lane had run alone, however branches and loops
   are nested, and even if a lane beside it runs away or faults.
2. A masked lane never changes a register or memory.
3. Active and idle lane steps total thirty-two for each instruction issued.
4. Lanes that part at a branch rejoin at its immediate post-dominator, no sooner and no later.
5. Each idle step is blamed once, on the branch that caused it and on the patch where it happened.
6. Every render ends, and a pixel that was stopped is never passed off as a finished one.
7. A fractal of a hundred million lane steps renders in seconds.
