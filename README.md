# divergent

This package shows why a fractal is slow to draw on a graphics processor. It simulates one that runs
thirty-two lanes under one program counter, and tells you which branches and pixels leave lanes idle,
and where the effort goes.

You build a *kernel*, which is the program that draws one pixel, from a fixed set of instructions. The
processor runs it on a *patch* of thirty-two pixels at a time, with one lane for each. When the lanes
disagree at a branch, those for which it's true run first while the others idle, and then they trade
places. They rejoin at the branch's *immediate post-dominator*, which is the first instruction that
every path from there to the end goes through.

You get the image, the idle steps by branch, by patch and by pixel, and the effort by instruction, by
section and by patch. Much of that is proved to be right, and the rest is tested.
[What's proved, and what's tested](#whats-proved-and-whats-tested) says which is which.

## Try the demo

Run these in this folder:

    stet build demo/main.stet -o tmp/demo
    tmp/demo mandelbrot tmp/pictures

That saves image.png, idle-by-pixel.png, idle-by-patch.png and effort-by-patch.png, and prints a
report that begins:

    Lane steps                    count   share
    active                  209,029,944   61.9%
    idle at branches        128,713,672   38.1%
    idle once stopped                 0    0.0%
    idle off the picture              0    0.0%
    32 x 10,554,488 issued  337,743,616  100.0%

    Branch                at   issued  splits  idle steps  of all idle
    escaped               38  724,862  13,150  95,620,180        74.3%
    outside the cardioid  29    8,192     160  32,985,020        25.6%
    needs a color         48    6,944     382     108,472         0.1%
    passes left           40  718,560       0           0         0.0%

    Section       own issued  share  whole issued  share   idle steps  stopped pixels
    loop          10,086,856  95.6%    10,086,856  95.6%  128,532,060               0
    setup            273,536   2.6%       273,536   2.6%        9,680               0
    color            194,096   1.8%       194,096   1.8%      171,932               0
    (no section)           0   0.0%             0   0.0%            0               0

Add `--watch color`, or `setup` or `loop`, to save that section's watched-effort.png and
watched-idle.png too. Any other name is refused. A run with no watch removes those two files from its
folder, if they're there, and leaves alone every other file that it doesn't save. A run that's refused
changes nothing.

The other samples are `julia` and `tree`. Add `--patch shape-32x1` to see what rows cost in place of
squares. Each sample is 512 pixels on a side and over 300 million lane steps, and took under a tenth
of a second on a server processor, even with one core.

## Write a kernel

Make a project, and add the package to it:

    stet new ship tool empty
    cd ship
    stet add PATH_TO_THIS_FOLDER art/divergent

The program below draws the Burning Ship. Save it as src/main.stet. To let it save its pictures, change
the line `may run nothing` in package.stet to `may edit ship.png, ship-idle.png`. The package itself
needs no permissions. Then run it with `stet build` and `tmp/main`.

```stet
import io
import art/divergent { Builder }
import art/divergent/samples { View, point_in_view }

fn main() {
  var k = Builder.new()
  (c_x, c_y) = point_in_view(edit k, View { x: -1.755, y: 0.035, span: 0.11 })
  (x, y, passes) = (k.number(0.0), k.number(0.0), k.number(0.0))
  (one, four, limit) = (k.number(1.0), k.number(4.0), k.number(100.0))

  k.begin_section("loop")
  k.begin_loop()
  (xx, yy) = (k.multiply(x, x), k.multiply(y, y))
  k.break_if("escaped", k.less(four, k.add(xx, yy)))
  k.break_unless("passes left", k.less(passes, limit))
  k.assign(y, k.subtract(k.unary(:abs, k.multiply(k.add(x, x), y)), c_y))
  k.assign(x, k.add(k.subtract(xx, yy), c_x))
  k.assign(passes, k.add(passes, one))
  k.end_loop()
  k.end_section()

  k.begin_if("outside", k.less(passes, limit))
  glow = k.divide(passes, k.number(50.0))
  k.paint(glow, k.multiply(glow, glow), k.number(0.15))
  k.end_if()

  frame = divergent.render(k.finish(), 400, 400)
  io.save("ship.png", frame.image().png())
  io.save("ship-idle.png", frame.idle_by_pixel().png())
  Console.print(frame.report())
}
```

Every register and every cell of memory holds a 64-bit float, and starts at 0. A comparison gives 1 or 0, and any value but 0
is true. Each instruction takes one step, whatever it does, and that includes `number`, so call it
before a loop. A call that computes returns a new register. Angles are in radians. Every finite one has
its sine and cosine, which past 2^53 are within one unit in the last place, and an infinity or a NaN
gives NaN.

| Builder call | What the lane does |
|-|-|
| `number(v)`, `input(i)` | Gets a constant, or its pixel's `:column` or `:row`, or the picture's `:width` or `:height` |
| `random()` | Draws a fresh number, which is at least 0 and less than 1. `emit(:random(x))` writes one to `x` |
| `add`, `subtract`, `multiply`, `divide`, `less` | Works on two registers. `binary(op, a, b)` also has `:min`, `:max`, `:at_most` and `:equal` |
| `unary(op, a)` | `:negate`, `:abs`, `:floor`, `:sqrt`, `:log2`, `:sin`, `:cos` or `:same` |
| `select(condition, a, b)` | Chooses a value without a branch |
| `assign(to, from)`, `emit(operation)` | Writes an existing register, as in `emit(:binary(x, :add, x, one))` |
| `load(address)`, `store(address, from)` | Uses its own memory, whose size you give to `Builder.new` |
| `look_up(address)` | Reads the table that all lanes share, such as a palette |
| `paint(red, green, blue)` | Sets its pixel's color, from levels between 0 and 1 |
| `begin_if`, `begin_else`, `end_if` | Takes one side. A branch's name appears in the report |
| `begin_loop`, `break_if`, `break_unless`, `end_loop` | Repeats until it breaks out |
| `label`, `place`, `jump`, `branch_if`, `branch_unless`, `halt` | Goes anywhere, even into a loop |
| `begin_section(name)`, `end_section()` | Nothing. The instructions between them are counted under that name |

`finish()` returns the kernel, or fails with the first mistake, such as a loop that isn't ended.
`kernel.rejoin_point(branch)` gives the immediate post-dominator of one of `kernel.branches`.

A loop needs a way out, such as a break or a `halt`, and so does one that's made of labels. If a path
from the start comes to an instruction from which no path reaches the end, `finish` fails with
`:no_way_out(at)`, where `at` is the first position in the loop that can't be left. A path may take
either side of any branch, so a loop whose way out is never taken is accepted, and its lanes run away.

`render` also takes `Options { step_limit, patch_shape, table, watch, seed }`. A lane that needs more
than `step_limit` instructions, which is 100,000 by default, is stopped as a runaway. So is one whose
address isn't a cell's number, and the other lanes carry on. In the image, a runaway is magenta and a
bad address is cyan.

| On the frame | What it gives |
|-|-|
| `pixel(column, row)` | The outcome (`:finished(color)`, `:runaway(at)` or `:bad_address(at)`), and the lane's active and idle steps |
| `count_pixels(test)` | How many outcomes pass a test |
| `branches` | For each branch, how often it was issued, how often it split the lanes, and the idle steps that it caused |
| `patches`, `patch_at(column, row)`, `total` | Instructions issued, active steps, and idle steps by cause |
| `profile()` | The counts of each of the `instructions` and `sections`, and those `outside` every section |
| `watched` | The watched section's counts in each of `patches`, or none |
| `image()` | A picture, with `colors` and `png()` |
| `idle_by_pixel()`, `idle_by_patch()`, `effort_by_patch()` | Maps of idle steps, and of instructions issued, as pictures |
| `watched_effort()`, `watched_idle()` | The watched section's maps by patch, or none |
| `report()` | The tables above, and the patches that idled most |

## Jitter a pixel's position

Add a `random()` to the column and another to the row, and you have a point anywhere in the pixel. This
program smooths the edge of a disk around the picture's corner, by counting how many of sixteen points
are in it. It runs in the same project, in place of the first.

```stet
import art/divergent { Builder, Options }

fn main() {
  var k = Builder.new()
  (column, row) = (k.input(:column), k.input(:row))
  (hits, left, samples) = (k.register(), k.number(16.0), k.number(16.0))
  (one, radius_squared) = (k.number(1.0), k.number(50.0 * 50.0))

  k.begin_loop()
  k.break_unless("samples left", left)
  (x, y) = (k.add(column, k.random()), k.add(row, k.random()))
  k.assign(hits, k.add(hits, k.less(k.add(k.multiply(x, x), k.multiply(y, y)), radius_squared)))
  k.assign(left, k.subtract(left, one))
  k.end_loop()

  level = k.divide(hits, samples)
  k.paint(level, level, level)

  image = divergent.render(k.finish(), 64, 64, Options { seed: 7 }).image()
  across_the_edge = image.colors[45 * 64..][18..25]
  Console.print("{across_the_edge.map(color => Int(color.red))}")
}
```

It prints the levels of seven pixels in row 45, which fade from white to black across the edge:

    [255, 255, 143, 64, 0, 0, 0]

`point_in_view` gives the pixel's center. To jitter that, add a draw less a half, times the size of a
pixel, to each of its coordinates.

The `seed` is any `Int`, and is 0 by default. Change it for each frame of an animation, and keep it to
make a picture again. A number depends only on the seed, the pixel's column and row, and how many that
pixel has drawn, so the patches' shape doesn't matter. The generator is SplitMix64, which is spread
evenly over 2^52 values here, and isn't fit for secrets.

## See where the effort goes

`frame.profile().instructions` has a `Counts` for each position in the kernel. Its `tally` has the same
five counts as `total`, over the times that the instruction was issued. Its `runaways` and
`bad_addresses` are the pixels whose outcomes name that position.

Sections nest in each other, but needn't line up with ifs or loops, and jumps may enter or leave them.
Those with the same name are one section. `finish` fails if one is left open, or if `end_section` had
none to end. The profile's `sections` are in the order in which they were first begun, as
`kernel.section_names()` are. Each has its `own` counts, over the instructions whose innermost section
it is, and its `whole` counts, over all that are in it.

To see where in the picture one section costs most, render with `Options { watch: "loop" }`.
`frame.watched` then has its whole counts in each patch. If the kernel has no section of that name,
that and its two maps are none.

Any map can be given the count that it shows as white, as in `effort_by_patch(white: 5000)`. That's at
least 1, and larger counts are white too.

## What to watch for

- **Two maps can be compared by color only if they're given the same `white`.** Otherwise each is scaled
  to its own brightest place, so a change that halves the steps everywhere leaves the map as it was.
- **`profile()` goes through the whole kernel on each call,** so keep its result.
- **A `random` inside an escape-time loop takes it off the fast path** (see "How it runs"). One such render took
  over four times as long. Jitter before the loop cost nothing that could be measured.
- **Keep each register and label with the builder that made it.** One from another builder is refused
  only if this builder has none with its number. Otherwise it's silently taken for that one, and the
  picture is wrong.
- **Nothing refuses a render that's too large for the machine.** It stops your program as out of
  memory. A frame takes about 2 to 8 bytes for each pixel, or a few more where lanes were stopped.
  It also keeps about 12 to 24 KB for each place where lanes jump or pause all over a large picture.
  While it renders, each core needs about 256 bytes for each of the kernel's instructions, registers
  and cells. It's often less, by half if each instruction has a register of its own. The builder, the
  kernel and its plan also take about 200 bytes for each instruction, or up to 800 with many branches.
  So a million instructions on two registers come to 1.2 GB on four cores. bench/memory.stet has
  those, and took 1.1 GB.
- **Code that no lane runs still has to be planned,** and given room, once for each render. On four
  cores that takes 2 to 4 ms for a thousand instructions, a tenth of a second for fifty thousand, and
  up to 1.4 s for a million. It can be most of a quick render's time. A kernel with 20 skipped blocks of
  1,000 instructions took 37 ms, against 8.7 ms with short blocks.
- **`finish` may take seconds, or longer, on tens of thousands of branches.** A jump table whose cases
  fall through took 7 s for 30,000 cases, and 76 s for 100,000.

## What's proved, and what's tested

A proof holds for every input, and a test only for those that it tries. In short:

- **It's proved that the processor keeps its rules,** for every kernel and size of picture. A masked
  lane changes nothing, lanes rejoin at the right place, the counts add up, and every patch ends.
- **That each pixel is as if its lane had run alone is proved only for a picture of under four
  patches.** A larger picture is run from a *plan*, which is a faster rewrite of its kernel. That a
  plan computes what its kernel does is only tested, on half a million generated kernels.
- **The rest is only tested, or checked as it runs.** That includes the builder, which instruction and
  section each count goes to, the pictures, the report, and all that's said here of time and memory.

The sections below give the limits of each proof. `stet prove --thorough` checks the proofs, and
`stet test --thorough --scripts` runs the tests.

### Each pixel is as if its lane had run alone

A picture of under four patches runs the kernel's own instructions. It's proved that each of its lanes
ends with the outcome, steps, registers and memory that a model of one lane gives it
(src/kernel_model.stet). In that model, the seed changes nothing for a kernel that has no `random`.

For any larger picture, these are only tested:
- The plan gives each result and color, takes each lane to the right side of a branch, and stops a lane
  just when it has a bad address.
- Each pixel starts black, with its own column and row and its registers at 0, and draws its own random
  numbers in order.
- The fast path of an escape-time loop (see "How it runs") is right in all that it computes. That
  includes the pass on which each lane leaves, and so how long it waits.

Two things about a plan are proved. Outside the fast path, a lane gets from the plan's ops what it
would by running them alone (src/op_model.stet). And the tables that choose one op for one or two
instructions keep their exact result, as does the arithmetic that the planner does on constants.

### Proved, for every kernel and size of picture

These hold whatever a plan computes, once it has passed the check that's described below.

- **Masks.** No instruction changes a masked lane's registers, memory or color, or uses up one of its
  random numbers.
- **Random numbers.** Each draw gives a number that's at least 0 and less than 1, whatever the seed.
- **Memory.** Each pixel's memory starts at 0, whatever earlier pixels stored.
- **Steps.** In each patch, active and idle lane steps total thirty-two for each instruction issued.
- **Ending.** Making a plan ends, and so does running each patch. No lane passes the step limit. A lane
  is called finished only if it got to the kernel's end, and a runaway only if it used every step
  without getting there.
- **Ways out.** In a kernel that `finish` accepts, there's a path to the end from everywhere that the
  start leads to. No code that has such paths is refused as `:no_way_out`. Turning the builder's calls
  into that code is only tested.
- **Rejoining.** `rejoin_point` is the branch's immediate post-dominator. A split sends each active lane
  to the side that it chose, and moves no other. No lane goes past the rejoin point of a split that
  it's in, and the two sides merge only there.
- **Blame.** A branch is blamed for just the steps that lanes spend waiting because they split there. A
  frame's branches add up to its `idle_at_branches`.
- **Totals.** Each count in `total` and in `branches` is the sum over all the patches, and each branch's
  row has its own name and position. That a patch counts a branch's `issued` and `splits` correctly is
  only tested.
- **Effort.** In all five counts, the instructions add up to `total`, and so do the sections' own counts
  with the outside. A watched section's patches add up to its whole counts. That each count goes to
  the right instruction, section and patch is only tested.
- **Pixels.** `pixel` gives the outcome and the steps of the lane that drew that column and row, so it
  never gives a stopped pixel as a finished one. For `image`, only the choice of magenta or cyan for a
  stopped lane is proved. That it's drawn in the picture is only tested.
- **Panics.** Running patches and storing their pixels can't panic, unless a count passes 2^56 or the
  machine's memory runs out. Nor can `pixel` or `patch_at`, for a pixel that's in the picture.

### Checked at run time

- Each plan is checked against its kernel as it's made (src/plan_check.stet). It has to keep to the
  kernel's paths, and count each instruction once. The check doesn't look at what the plan computes,
  even for a branch's condition. A plan that failed would panic, and that none does is only tested.
- A finished kernel is checked to name only its own positions, branches and registers.
- The rule of thirty-two is checked on the picture's total.
- It's checked that no count of an instruction or a section is negative, and that no instruction is in a
  watched section twice.
- Indexes and sums are checked in the builder, the planner, the code that hands out batches and adds
  them up, the profile, the pictures and the report. So it isn't proved that a whole render never
  panics, or that `finish` ends.

Asking for a pixel outside the picture does panic, and so does a `white` of less than 1.

### How the rest is tested

- **Plans.** test/plans.stet runs half a million generated kernels with a plan and without one, and
  compares every outcome, count and bit of memory. Most of them just miss one of the planner's patterns.
  Other tests compare with a one-lane interpreter, and with a tree walker on nested ifs and loops. A
  plan doesn't write a register that nothing will read, so registers are compared only when there's no
  plan.
- **Counts.** A step-by-step replay finds all the counts of small pictures again, and each instruction's
  active steps are compared with the paths that the pixels take alone. That covers how often a patch
  issued each branch and split at it, how its other idle steps divide between stopped lanes and those
  off the picture, and that the true side runs first. Larger pictures, up to 1920 by 1080, are compared
  with running each patch by itself.
- **Sections.** Each section's counts, and a watch's in each patch, are compared with a list of what was
  open at each instruction, in generated kernels whose sections begin and end anywhere. The same tests
  check that marking and watching change no pixel and no other count.
- **The builder.** Its code and its refusals are tested on examples. The position that `:no_way_out`
  names is compared with a plain version, on every kernel of up to four instructions and on drawn ones.
- **Random numbers.** test/random_numbers.stet checks that they're even, and show no pattern between
  pixels, draws or seeds. Other tests check that a seed gives the same frame again, and that an unused
  one changes no frame.
- **Sines and cosines.** The proofs take them from Stet's library. tests/angles.tests checks that
  they're right, and from -1 to 1, on drawn angles of every size and against a few exact values.
- **What you see.** The pictures and their PNG files are compared with plain versions. The samples and
  the report are tested on examples.
- **Speed.** A hundred million lane steps have to render in under 10 s, even with a million cells, or
  hundreds of thousands of instructions, that lanes don't use (test/full_size.stet and
  test/spare_room.stet). A million instructions that no lane runs have to take under 3 s, in 22 shapes
  (test/unrun_code.stet), and 100,000 nested sections under 5 s (test/many_sections.stet). A loop with
  no way out has to be found among a million branches in under 10 s (test/long_kernels.stet).
- **Skipped blocks.** test/skipped_blocks.stet renders three kernels at 1920 by 1080. They have 400
  blocks of 127 instructions that every lane skips, 20 blocks of 100, and 20 blocks of 100 before a
  Julia set. Each has to be at most four times as slow as it is with one instruction in each block.
  That's no promise for other kernels, as "What to watch for" shows. Another test checks that a patch
  of a long kernel clears only the registers that the one before it wrote.
- **Memory.** tests/memory.tests checks that the rows which a core is given stay under twice the
  estimate.

The memory of whole programs has only been measured by hand. So has the time that counting by
instruction takes, and that random numbers cost nothing in a kernel that draws none.

## How it runs

The counts are those of a processor that issues one instruction at a time, but the simulator doesn't
work that way. To follow it through the code, read these in order:

1. `render`, in src/frame.stet, plans the kernel, shares the patches among the cores in batches, and
   adds up what they found.
2. A *warp* is the thirty-two lanes that run a patch. src/warp.stet has its main loop, and
   src/warp_splits.stet has the stack on which lanes part and rejoin.
3. The planner cuts the kernel into traces (src/flow.stet), and turns each into a few vector ops that
   keep the same mask and stack (src/planner.stet). Lanes that are near the step limit run the kernel's
   own instructions instead.
4. A loop that only squares a complex number, tests its size and counts its passes takes a *fast path*
   (src/escape_loop.stet). That runs many passes at once, and is about twice as quick.
5. Between patches, a large memory or a long kernel is cleared only where the last patch went
   (src/clearing.stet). So a block that no lane enters adds next to nothing to a patch's time, however
   long it is.
6. To count by instruction, a batch only notes where its lanes start, jump and pause (src/ledger.stet),
   and `profile()` adds that up. Those notes take under a tenth of a sample's render, and about a fifth
   of the time for a kernel that does nothing but jump. A watch adds a little to that.

bench/frames.stet times 24 frames of 1920 by 1080, with their reports and PNG files. That's 92 billion
lane steps, and takes about 2 s and 32 MB on four shared cores with AVX-512. bench/unusual.stet times
tiny and odd inputs.
