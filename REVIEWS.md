# Reviews

## 2027-01-07, at 94c0571

**No bug found.**

### What was tried
All but the demo ran from a separate project that had added this one with `stet add`.

- 52,000 generated kernels, against a new step-by-step simulator. It compared each pixel's outcome and
  active steps, the image, each patch's issued count, and each branch's and instruction's steps. They
  had up to 400 variables, escape-time loops with other work mixed in, draws under masks, jumps into
  blocks, bad addresses, infinities and NaNs. They ran with every patch shape, low step limits and the
  extreme seeds, mostly on enough patches that a warp is used again. None differed.
- Random numbers at 700 by 700, with eight seeds, between each two seeds and between pixels at eleven
  distances. No pattern showed, and the patch shape changed no pixel.
- PNG files near the block and chunk boundaries, from 1 by 1 to 2,000,000 by 1, read back with zlib.
- A hundred million lane steps with 8 million spare cells, with stores scattered over a million, and
  with up to a million instructions of several shapes that no lane runs. Each rendered in under 1 s.
  A 512 by 512 picture of nothing but runaways took 1.4 s.
- An empty kernel, step limits of 0 and 2^56, trees of 0 and 255 levels, names with control characters,
  and the demo with good and bad arguments.

### For the owner to decide
README.md names the first three gaps, and they behave as it says.

1. **A register from another builder can give a wrong picture with no warning.** With
   `white = a.number(1.0)`, and then `b.number(0.0)` and `b.paint(white, white, white)`, `b.finish()`
   succeeds and the pixel is black.
2. **A picture that's too large ends the caller's program.** The Julia sample at 100,000,000 on a side
   stopped as out of memory. `render` has no failure to catch.
3. **`finish` is slow on a large jump table** whose cases fall through. It took 2.9 s for 30,000 cases.
   As many else-ifs, breaks, halts or nested loops took under 0.03 s.
4. **README.md's estimate of a render's memory leaves out the kernel's length.** It gives 256 bytes on
   each core for each register and cell. A kernel with two registers, and 500,000 pairs of
   `emit(:set(x, n))` and `emit(:binary(s, :add, s, x))`, peaked at 1.1 GB for a 32 by 32 picture on
   four cores. That's about 256 bytes on each core for each instruction. Only a very long kernel that
   reuses its registers would notice.

## 2027-01-07, at 824f034

**No bug found.** No answer was wrong. Two contrived kernels were slowed a great deal by code that no
lane runs, and they're items 1 and 2 below.

### What was tried
This review looked where the one above didn't.

- 13,000 generated kernels, through the public API, against a new simulator in Python. Besides pixels
  and branches, it compared all five counts of each patch and instruction, each section's own and whole
  counts, a watch's patches, every pixel of the five maps, with and without `white`, and the report's
  exact text. The kernels had sections that begin and end anywhere, rotations of up to 140 registers,
  runs of twelve exits, stacks in memory, halts and stopped lanes. None differed.
- The samples against known answers. The tree matched one that was drawn square by square, at up to 19
  levels and in three views. Mandelbrot and Julia matched plain complex arithmetic, at the cardioid's
  cusp, at a span of 1e-11, and with 0 to 3 passes. No pixel differed.
- Builds with `--no-avx512`, which ran 3,000 of those kernels. The demo's files and reports were the
  same with it as without. So were Julia's on one core.
- test/plans.stet on 9 million new seeds, a million of them without AVX-512. No plan was wrong.
- 24 renders of one kernel at once, by `parallel.map` and by `tasks.map`. Each matched its lone render.
- A watch on kernels of two instructions, at up to 4096 on a side. It added at most 54% to the time.
- The demo's folder as a link, a file, a name that isn't UTF-8, and shared by four runs at once.
  README.md's two examples also ran as written.
- About twenty shapes of code that no lane runs, chosen from reading the planner.

### For the owner to decide
No code has changed since the review above, so its four items are still open. The times here are on
four cores, and the rules are those of NOTES.md.

1. **Code that no lane runs can take 22 s for each million instructions.** Rule 7 says that a render
   takes seconds "however much" of it there is, and test/spare_room.stet allows 10 s for about that much.
   Take 90 registers `r`, and `x = input(:column)`. Inside an if that's never true, repeat this group
   7,800 times: paint the registers in threes, `assign(r[i], r[i - 1])` for `i` from 89 down to 1, add `x`
   to `r[0]`, and call `branch_if("out", x, out)` eight times. Then place `out`, and paint each register.
   A 32 by 4 picture took 22 s, and one of 24 by 4 took 5 ms. A tenth of the code took 2.1 s. I don't
   count it as a bug, since I can't see a user writing such a kernel.
2. **Blocks that every lane skips can make a render a hundred times slower.** Take 400 ifs in a row that
   are never true, each with 127 of `emit(:binary(total, :add, total, x))`, on a new register every time.
   At 1920 by 1080 that took 13.6 s. With one instruction in each if, it took 0.12 s, for the same 832
   million lane steps. The worst that I saw for a hundred million was 7.4 s, which rule 7 allows. But
   README.md says that room that lanes don't use "costs little time".
3. **`finish` is also slow on a loop with many branches back to its top,** as a `continue` would make.
   It took 2.7 s for 30,000 of them, and 10.6 s for 60,000. README.md's warning covers this, though its
   only example is a jump table.
4. **The demo leaves an earlier run's watched maps beside a new picture.** After `julia DIR --watch loop`
   and then `tree DIR`, the folder has the tree's four files and Julia's watched-effort.png and
   watched-idle.png. Nothing says that they're from another run.
