# divergent

A simulated graphics processor that runs thirty-two lanes under one program counter, and shows which
branches and pixels of a fractal leave lanes idle, and where the effort goes.

You build a kernel by calls, and it runs once for each pixel, a patch of thirty-two pixels at a time.
When lanes disagree at a branch, each side runs under a mask while the other lanes idle, and a stack
rejoins them at the branch's immediate post-dominator. You get the image, the idle steps by branch, by
patch and by pixel, and the effort by instruction, by section and by patch.

## Try the demo

    stet build demo/main.stet -o tmp/demo
    tmp/demo mandelbrot tmp/pictures

That saves image.png, idle-by-pixel.png, idle-by-patch.png and effort-by-patch.png, and prints a
report that begins:

    Lane steps                    count   share
    active                  209,029,944   61.9%
    idle at branches        128,713,672   38.1%
    idle once stopped                 0    0.0%
    idle off the picture              0    0.0%
    32 x 10,554,488 issued  337,743,616  100.0%

    Branch                at   issued  splits  idle steps  of all idle
    escaped               38  724,862  13,150  95,620,180        74.3%
    outside the cardioid  29    8,192     160  32,985,020        25.6%
    needs a color         48    6,944     382     108,472         0.1%
    passes left           40  718,560       0           0         0.0%

    Section       own issued  share  whole issued  share   idle steps  stopped pixels
    loop          10,086,856  95.6%    10,086,856  95.6%  128,532,060               0
    setup            273,536   2.6%       273,536   2.6%        9,680               0
    color            194,096   1.8%       194,096   1.8%      171,932               0
    (no section)           0   0.0%             0   0.0%            0               0

Add `--watch color`, or `setup` or `loop`, to save that section's watched-effort.png and
watched-idle.png too. Any other name is refused. A run with no watch removes those two files from its
folder, if they're there, and leaves alone every other file that it doesn't save. A run that's refused
changes nothing.

The other samples are `julia` and `tree`. Add `--patch shape-32x1` to see what rows cost in place of
squares. Each sample is 512 pixels on a side and over 300 million lane steps, and took under a tenth
of a second on a server processor, even with one core.

## Write a kernel

Add the package to your project with `stet add PATH_TO_THIS_FOLDER art/divergent`. This program draws
the Burning Ship. To let it save its pictures, put `may edit ship.png, ship-idle.png` under the limits
in your package.stet. The package itself needs no permissions.

```stet
import io
import art/divergent { Builder }
import art/divergent/samples { View, point_in_view }

fn main() {
  var k = Builder.new()
  (c_x, c_y) = point_in_view(edit k, View { x: -1.755, y: 0.035, span: 0.11 })
  (x, y, passes) = (k.number(0.0), k.number(0.0), k.number(0.0))
  (one, four, limit) = (k.number(1.0), k.number(4.0), k.number(100.0))

  k.begin_section("loop")
  k.begin_loop()
  (xx, yy) = (k.multiply(x, x), k.multiply(y, y))
  k.break_if("escaped", k.less(four, k.add(xx, yy)))
  k.break_unless("passes left", k.less(passes, limit))
  k.assign(y, k.subtract(k.unary(:abs, k.multiply(k.add(x, x), y)), c_y))
  k.assign(x, k.add(k.subtract(xx, yy), c_x))
  k.assign(passes, k.add(passes, one))
  k.end_loop()
  k.end_section()

  k.begin_if("outside", k.less(passes, limit))
  glow = k.divide(passes, k.number(50.0))
  k.paint(glow, k.multiply(glow, glow), k.number(0.15))
  k.end_if()

  frame = divergent.render(k.finish(), 400, 400)
  io.save("ship.png", frame.image().png())
  io.save("ship-idle.png", frame.idle_by_pixel().png())
  Console.print(frame.report())
}
```

Every register holds a 64-bit float and starts at 0. A comparison gives 1 or 0, and any value but 0
is true. Each instruction takes one step, whatever it does, and that includes `number`, so call it
before a loop. A call that computes returns a new register. Angles are in radians. Every finite one has
its sine and cosine, which past 2^53 are within one unit in the last place, and an infinity or a NaN
gives NaN.

| Builder call | What the lane does |
|-|-|
| `number(v)`, `input(i)` | Gets a constant, or its pixel's `:column` or `:row`, or the picture's `:width` or `:height` |
| `random()` | Draws a fresh number, which is at least 0 and less than 1. `emit(:random(x))` writes one to `x` |
| `add`, `subtract`, `multiply`, `divide`, `less` | Works on two registers. `binary(op, a, b)` also has `:min`, `:max`, `:at_most` and `:equal` |
| `unary(op, a)` | `:negate`, `:abs`, `:floor`, `:sqrt`, `:log2`, `:sin`, `:cos` or `:same` |
| `select(condition, a, b)` | Chooses a value without a branch |
| `assign(to, from)`, `emit(operation)` | Writes an existing register, as in `emit(:binary(x, :add, x, one))` |
| `load(address)`, `store(address, from)` | Uses its own memory, whose size you give to `Builder.new` |
| `look_up(address)` | Reads the table that all lanes share, such as a palette |
| `paint(red, green, blue)` | Sets its pixel's color, from levels between 0 and 1 |
| `begin_if`, `begin_else`, `end_if` | Takes one side. A branch's name appears in the report |
| `begin_loop`, `break_if`, `break_unless`, `end_loop` | Repeats until it breaks out |
| `label`, `place`, `jump`, `branch_if`, `branch_unless`, `halt` | Goes anywhere, even into a loop |
| `begin_section(name)`, `end_section()` | Nothing. The instructions between them are counted under that name |

`finish()` returns the kernel, or fails with the first mistake, such as a loop that isn't ended.
`kernel.rejoin_point(branch)` gives the immediate post-dominator of one of `kernel.branches`.

A loop needs a way out, such as a break or a `halt`, and so does one that's made of labels. If a path
from the start comes to an instruction from which no path reaches the end, `finish` fails with
`:no_way_out(at)`, where `at` is the first position in the loop that can't be left. A path may take
either side of any branch, so a loop whose way out is never taken is accepted, and its lanes run away.

`render` also takes `Options { step_limit, patch_shape, table, watch, seed }`. A lane that needs more
than `step_limit` instructions, which is 100,000 by default, is stopped as a runaway. So is one whose
address isn't a cell's number, and the other lanes carry on. In the image, a runaway is magenta and a
bad address is cyan.

| On the frame | What it gives |
|-|-|
| `pixel(column, row)` | The outcome (`:finished(color)`, `:runaway(at)` or `:bad_address(at)`), and the lane's active and idle steps |
| `count_pixels(test)` | How many outcomes pass a test |
| `branches` | For each branch, how often it was issued, how often it split the lanes, and the idle steps that it caused |
| `patches`, `patch_at(column, row)`, `total` | Instructions issued, active steps, and idle steps by cause |
| `profile()` | The counts of each of the `instructions` and `sections`, and those `outside` every section |
| `watched` | The watched section's counts in each of `patches`, or none |
| `image()` | A picture, with `colors` and `png()` |
| `idle_by_pixel()`, `idle_by_patch()`, `effort_by_patch()` | Maps of idle steps, and of instructions issued, as pictures |
| `watched_effort()`, `watched_idle()` | The watched section's maps by patch, or none |
| `report()` | The tables above, and the patches that idled most |

## Jitter a pixel's position

Add a `random()` to the column and another to the row, and you have a point anywhere in the pixel. This
smooths the edge of a disk around the picture's corner, by counting how many of sixteen points are in it.

```stet
var k = Builder.new()
(column, row) = (k.input(:column), k.input(:row))
(hits, left, samples) = (k.register(), k.number(16.0), k.number(16.0))
(one, radius_squared) = (k.number(1.0), k.number(50.0 * 50.0))

k.begin_loop()
k.break_unless("samples left", left)
(x, y) = (k.add(column, k.random()), k.add(row, k.random()))
k.assign(hits, k.add(hits, k.less(k.add(k.multiply(x, x), k.multiply(y, y)), radius_squared)))
k.assign(left, k.subtract(left, one))
k.end_loop()

level = k.divide(hits, samples)
k.paint(level, level, level)
frame = divergent.render(k.finish(), 64, 64, divergent.Options { seed: 7 })
```

`point_in_view` gives the pixel's center. To jitter that, add a draw less a half, times the size of a
pixel, to each of its coordinates.

The `seed` is any `Int`, and is 0 by default. Change it for each frame of an animation, and keep it to
make a picture again. A number depends only on the seed, the pixel's column and row, and how many that
pixel has drawn, so the patches' shape doesn't matter. The generator is SplitMix64, which is spread
evenly over 2^52 values here, and isn't fit for secrets.

## See where the effort goes

`frame.profile().instructions` has a `Counts` for each position in the kernel. Its `tally` has the same
five counts as `total`, over the times that the instruction was issued. Its `runaways` and
`bad_addresses` are the pixels whose outcomes name that position.

Sections nest in each other, but needn't line up with ifs or loops, and jumps may enter or leave them.
Those with the same name are one section. `finish` fails if one is left open, or if `end_section` had
none to end. The profile's `sections` are in the order in which they were first begun, as
`kernel.section_names()` are. Each has its `own` counts, over the instructions whose innermost section
it is, and its `whole` counts, over all that are in it.

To see where in the picture one section costs most, render with `Options { watch: "loop" }`.
`frame.watched` then has its whole counts in each patch. If the kernel has no section of that name,
that and its two maps are none.

Any map can be given the count that it shows as white, as in `effort_by_patch(white: 5000)`. That's at
least 1, and larger counts are white too.

## What to watch for

- **Two maps can be compared by color only if they're given the same `white`.** Otherwise each is scaled
  to its own brightest place, so a change that halves the steps everywhere leaves the map as it was.
- **`profile()` goes through the whole kernel on each call,** so keep its result.
- **A `random` inside an escape-time loop takes it off the fast path** (see below). One such render took
  over four times as long. Jitter before the loop cost nothing that could be measured.
- **Keep each register and label with the builder that made it.** One from another builder is refused
  only if this builder has none with its number. Otherwise it's silently taken for that one, and the
  picture is wrong.
- **Nothing refuses a render that's too large for the machine.** It stops your program as out of
  memory. A frame takes about 2 to 8 bytes for each pixel, or a few more where lanes were stopped.
  It also keeps about 12 to 24 KB for each place where lanes jump or pause all over a large picture.
  While it renders, each core needs about 256 bytes for each of the kernel's instructions, registers
  and cells. It's often less, by half if each instruction has a register of its own. The builder, the
  kernel and its plan also take about 200 bytes for each instruction, or up to 800 with many branches.
  So a million instructions on two registers come to 1.2 GB on four cores. bench/memory.stet has
  those, and took 1.1 GB.
- **`finish` may take seconds, or longer, on tens of thousands of branches.** A jump table whose cases
  fall through took 7 s for 30,000 cases, and 76 s for 100,000.

## How it runs

The counts are those of a processor that issues one instruction at a time, but the simulator doesn't
work that way. It cuts the kernel into traces (src/flow.stet), and plans each as a few vector ops that
keep the same mask and stack (src/planner.stet). A loop that only squares a complex number, tests its
size and counts its passes runs many passes at once (src/escape_loop.stet), and is about twice as
quick as it would be otherwise. Lanes that are near the step limit run the kernel's own instructions.

Between patches, a large memory or a long kernel is cleared only where the last patch went
(src/clearing.stet), so the length of a block that no lane enters adds next to nothing to a patch's time.
It's still planned, and given room, once for each render. On four cores that took 2 to 4 ms for a
thousand instructions, a tenth of a second for fifty thousand, and at most 1.4 s for a million.

To count by instruction, a batch of patches only notes where its lanes start, jump and pause
(src/ledger.stet), and `profile()` adds that up. It makes the samples 3% to 10% slower to render, and a
kernel that does nothing but jump nearly a quarter slower. A watch adds a little to that.

bench/frames.stet times 24 frames of 1920 by 1080, with their reports and PNG files. That's 92 billion
lane steps, and took 1.5 to 2.3 s and 32 MB on four shared cores with AVX-512. bench/unusual.stet times
tiny and odd inputs.

## What's proved, and what's tested

A picture of four patches or more is run from a *plan*, which is a faster rewrite of its kernel (see
"How it runs"). A smaller one runs the kernel's own instructions.

### Each pixel is as if its lane had run alone

**That's proved only for a picture of under four patches.** There, each lane ends with the outcome,
steps, registers and memory that a model of one lane gives it (src/kernel_model.stet). In that model,
the seed changes nothing for a kernel that has no `random`.

**For any larger picture, it's only tested that the plan computes what the kernel does.** That covers:
- each result and color, which side of a branch a lane takes, and whether it's stopped for a bad address
- that each pixel starts black, with its own column and row and its registers at 0, and draws its own
  random numbers in order
- all that the fast path of an escape-time loop computes, including the pass on which each lane leaves,
  and so how long it waits.

Two parts of that are proved. Outside the fast path, a lane gets from the plan's ops what it would by
running them alone (src/op_model.stet). And the tables that choose one op for one or two instructions
keep their exact result, as does the arithmetic that the planner does on constants.

### Proved, for every kernel and size of picture

These hold whatever a plan computes, once it has passed the check that's described below.

- **Masks.** No instruction changes a masked lane's registers, memory or color, or uses up one of its
  random numbers.
- **Random numbers.** Each draw gives a number that's at least 0 and less than 1, whatever the seed.
- **Memory.** Each pixel's memory starts at 0, whatever earlier pixels stored.
- **Steps.** In each patch, active and idle lane steps total thirty-two for each instruction issued.
- **Ending.** Making a plan ends, and so does running each patch. No lane passes the step limit. A lane
  is called finished only if it got to the kernel's end, and a runaway only if it used every step
  without getting there.
- **Ways out.** In a kernel that `finish` accepts, there's a path to the end from everywhere that the
  start leads to. No code that has such paths is refused as `:no_way_out`. Turning the builder's calls
  into that code is only tested.
- **Rejoining.** `rejoin_point` is the branch's immediate post-dominator. A split sends each active lane
  to the side that it chose, and moves no other. No lane goes past the rejoin point of a split that
  it's in, and the two sides merge only there.
- **Blame.** A branch is blamed for just the steps that lanes spend waiting because they split there. A
  frame's branches add up to its `idle_at_branches`.
- **Totals.** Each count in `total` and in `branches` is the sum over all the patches, and each branch's
  row has its own name and position. That a patch counts a branch's `issued` and `splits` correctly is
  only tested.
- **Effort.** In all five counts, the instructions add up to `total`, and so do the sections' own counts
  with the outside. A watched section's patches add up to its whole counts. That each count goes to
  the right instruction, section and patch is only tested.
- **Pixels.** `pixel` gives the outcome and the steps of the lane that drew that column and row, so it
  never gives a stopped pixel as a finished one. For `image`, only the choice of magenta or cyan for a
  stopped lane is proved. That it's drawn in the picture is only tested.
- **Panics.** Running patches and storing their pixels can't panic, unless a count passes 2^56 or the
  machine's memory runs out. Nor can `pixel` or `patch_at`, for a pixel that's in the picture.

### Checked at run time

- Each plan is checked against its kernel as it's made (src/plan_check.stet). It has to keep to the
  kernel's paths, and count each instruction once. The check doesn't look at what the plan computes,
  even for a branch's condition. A plan that failed would panic, and that none does is only tested.
- A finished kernel is checked to name only its own positions, branches and registers.
- The rule of thirty-two is checked on the picture's total.
- No count of an instruction or a section is negative, and no instruction is in a watched section twice.
- Indexes and sums are checked in the builder, the planner, the code that hands out batches and adds
  them up, the profile, the pictures and the report. So it isn't proved that a whole render never
  panics, or that `finish` ends.

Asking for a pixel outside the picture does panic, and so does a `white` of less than 1.

### Only tested

- The planner's rewrites and the fast path. test/plans.stet runs half a million generated kernels with
  a plan and without one, and compares every outcome, count and bit of memory. Most of them just miss
  one of the planner's patterns. Other tests compare with a one-lane interpreter, and with a tree
  walker on nested ifs and loops. A plan doesn't write a register that nothing will read, so registers
  are compared only when there's no plan.
- How often a patch issued each branch and split at it, how its other idle steps divide between
  stopped lanes and those off the picture, and that the true side runs first. A step-by-step replay
  finds all the counts of small pictures again. Those of larger ones, up to 1920 by 1080, are compared
  with running each patch by itself.
- Each instruction's seven counts, against that replay, and its active steps against the paths that
  the pixels take alone. test/plans.stet compares them too.
- Each section's counts, and a watch's in each patch, against a list of what was open at each
  instruction, in generated kernels whose sections begin and end anywhere. The same tests check that
  marking and watching change no pixel and no other count.
- That 100,000 nested sections take under 5 s (test/many_sections.stet). They took 0.2 s and 140 MB.
  That memory, and the time that counting adds to a render, were measured by hand.
- Which position `:no_way_out` names, against a plain version, on every kernel of up to four
  instructions and on drawn ones. test/long_kernels.stet times the check on a million branches.
- That random numbers are even, and show no pattern between pixels, draws or seeds
  (test/random_numbers.stet). That a seed gives the same frame again, and that an unused one changes no
  frame. That a kernel with no `random` is as fast as before was measured by hand.
- That sines and cosines are right, and from -1 to 1, on drawn angles of every size and against a few
  exact values (tests/angles.tests). The proofs take them from Stet's library.
- The pictures and their PNG files are those of plain versions.
- That long blocks which every lane skips make a large render at most four times as slow as short ones
  do (test/skipped_blocks.stet), and that a patch clears only what its lanes wrote. That a million
  instructions which no lane runs take under 3 s, in 22 shapes (test/unrun_code.stet).
- That what a core is given stays under twice the estimate of memory (tests/memory.tests). Whole
  programs were measured by hand.
- The builder's code and its refusals, the samples, the report, and speed at full size, even with a
  million cells, or hundreds of thousands of instructions, that lanes don't use.
