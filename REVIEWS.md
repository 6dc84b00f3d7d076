# Reviews

## 2027-01-07, at 94c0571

**No bug found.**

### What was tried
All but the demo ran from a separate project that had added this one with `stet add`.

- 52,000 generated kernels, against a new step-by-step simulator. It compared each pixel's outcome and
  active steps, the image, each patch's issued count, and each branch's and instruction's steps. They
  had up to 400 variables, escape-time loops with other work mixed in, draws under masks, jumps into
  blocks, bad addresses, infinities and NaNs. They ran with every patch shape, low step limits and the
  extreme seeds, mostly on enough patches that a warp is used again. None differed.
- Random numbers at 700 by 700, with eight seeds, between each two seeds and between pixels at eleven
  distances. No pattern showed, and the patch shape changed no pixel.
- PNG files near the block and chunk boundaries, from 1 by 1 to 2,000,000 by 1, read back with zlib.
- A hundred million lane steps with 8 million spare cells, with stores scattered over a million, and
  with up to a million instructions of several shapes that no lane runs. Each rendered in under 1 s.
  A 512 by 512 picture of nothing but runaways took 1.4 s.
- An empty kernel, step limits of 0 and 2^56, trees of 0 and 255 levels, names with control characters,
  and the demo with good and bad arguments.

### For the owner to decide
README.md names the first three gaps, and they behave as it says.

1. **A register from another builder can give a wrong picture with no warning.** With
   `white = a.number(1.0)`, and then `b.number(0.0)` and `b.paint(white, white, white)`, `b.finish()`
   succeeds and the pixel is black.
2. **A picture that's too large ends the caller's program.** The Julia sample at 100,000,000 on a side
   stopped as out of memory. `render` has no failure to catch.
3. **`finish` is slow on a large jump table** whose cases fall through. It took 2.9 s for 30,000 cases.
   As many else-ifs, breaks, halts or nested loops took under 0.03 s.
4. **README.md's estimate of a render's memory leaves out the kernel's length.** It gives 256 bytes on
   each core for each register and cell. A kernel with two registers, and 500,000 pairs of
   `emit(:set(x, n))` and `emit(:binary(s, :add, s, x))`, peaked at 1.1 GB for a 32 by 32 picture on
   four cores. That's about 256 bytes on each core for each instruction. Only a very long kernel that
   reuses its registers would notice.
