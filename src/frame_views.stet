// Shows a frame to a person: its image, maps of its effort and its idle lanes, and a report.
part of frame

const runaway_color = Color { red: 255, blue: 255 }
const bad_address_color = Color { green: 255, blue: 255 }

// Returns what the kernel painted. A runaway's pixel is magenta, and one with a bad address is
// cyan.
pub fn Frame.image(self) -> Picture { @picture(:image) }

// The count that a map shows as white, as it does any that's larger. Maps that are given the same
// one can be compared. A map that's given none takes that of its own brightest place.
pub type WhiteCount = Int where it >= 1

// Shows each pixel's idle steps, from black for none, through red and yellow, to white.
pub fn Frame.idle_by_pixel(self, white: WhiteCount? = none) -> Picture {
  var most = 1
  for batch in @batches { most = max(most, batch.most_idle) }
  @picture(:idle_by_pixel(F64(white else most)))
}

// Shows each patch's idle steps in the same way.
pub fn Frame.idle_by_patch(self, white: WhiteCount? = none) -> Picture { @patch_map(:idle, white) }

// Shows the instructions that each patch issued.
pub fn Frame.effort_by_patch(self, white: WhiteCount? = none) -> Picture {
  @patch_map(:effort, white)
}

// Shows the instructions of the watched section that each patch issued.
pub fn Frame.watched_effort(self, white: WhiteCount? = none) -> Picture? {
  if @watched is none { none } else { @patch_map(:watched_effort, white) }
}

// Shows each patch's idle steps in those instructions.
pub fn Frame.watched_idle(self, white: WhiteCount? = none) -> Picture? {
  if @watched is none { none } else { @patch_map(:watched_idle, white) }
}

// What a map by patch counts.
type Measure = idle | effort | watched_idle | watched_effort

inline fn Frame.measure(self, measure: Measure, patch_number: Size) -> Int {
  match measure {
    :idle => @patches[patch_number].tally.idle()
    :effort => @patches[patch_number].tally.issued
    :watched_idle => @watched_tally(patch_number).idle()
    :watched_effort => @watched_tally(patch_number).issued
  }
}

inline fn Frame.watched_tally(self, patch_number: Size) -> Tally {
  tallies = @watched else panic("only a frame with a watch has its maps")
  tallies[patch_number]
}

fn Frame.patch_map(self, measure: Measure, white: WhiteCount?) -> Picture {
  var most = 1
  for number in 0..@patches.size { most = max(most, @measure(measure, number)) }
  @picture(:by_patch(measure, F64(white else most)))
}

// What a picture of a frame shows.
type Subject = image | idle_by_pixel(white: F64) | by_patch(measure: Measure, white: F64)

fn Frame.picture(self, subject: Subject) -> Picture {
  Picture.drawn_in_strips(@width, @height, @patch_shape.height, (number, edit strip) => {
    @draw_strip(number, edit strip, subject)
  })
}

// Draws one row of patches. A patch that's all black is left as it is.
simd fn Frame.draw_strip(self, row: Size, edit strip: [Color], subject: Subject) {
  (across, strip_height) = (@patches_across(), strip.size / @width)
  var by_lane = [Color {}; lane_count]
  for number in row * across..(row + 1) * across {
    patch = @patches[number]
    match subject {
      :image => {
        if patch.packing.only_color == Color {} and not patch.packing.has_stops() { continue }
        prove patch.is_kept_in(@pixels_of(number))
        interleave(shown_colors(@pixels_of(number), patch.packing), edit by_lane)
      }
      :idle_by_pixel(white) => {
        if not patch.packing.has_idle_lanes() { continue }
        interleave(
          heat_of_each(@pixels_of(number).idle_of_each(patch.packing), white),
          edit by_lane,
        )
      }
      :by_patch(measure, white) => {
        count = @measure(measure, number)
        if count == 0 { continue }
        interleave(Colors.all(heat(F64(count) / white)), edit by_lane)
      }
    }

    // A copy whose size is a constant needs no call.
    edit corner = strip[patch.left..]
    match min(@patch_shape.width, @width - patch.left) {
      8 => @copy_lines(by_lane, edit corner, 8, strip_height)
      32 => @copy_lines(by_lane, edit corner, 32, strip_height)
      visible => @copy_lines(by_lane, edit corner, visible, strip_height)
    }
  }
}

inline fn Frame.copy_lines(
  self,
  by_lane: [Color],
  edit corner: [Color],
  width: Size,
  height: Size,
) {
  for line in 0..height {
    corner[line * @width..][..width].copy_from(by_lane[line * @patch_shape.width..][..width])
  }
}

// Over a slice, this loop becomes a few shuffles. Over an array, it would move each byte.
simd fn interleave(colors: Colors, edit by_lane: [Color]) {
  require by_lane.size <= lane_count

  for lane, edit color in by_lane { color = colors.of(lane) }
}

inline fn shown_colors(pixels: PackedPixels, packing: Packing) -> Colors {
  proved require pixels.has_patch(packing)
  claim every warp: Warp, lanes: Mask {
    if pixels.holds(packing, warp, lanes) {
      every lane in 0..lane_count {
        result.of(lane) == match warp.outcome(lane) {
          :finished(color) => color
          :runaway(_) => runaway_color
          :bad_address(_) => bad_address_color
        }
      }
    }
  }

  if packing.has_stops() { colors_with_stops(pixels, packing) } else { pixels.colors(packing) }
}

fn colors_with_stops(pixels: PackedPixels, packing: Packing) -> Colors {
  proved require pixels.has_patch(packing)

  Colors.by(lane => match pixels.outcome(packing, lane) {
    :finished(color) => color
    :runaway(_) => runaway_color
    :bad_address(_) => bad_address_color
  })
}

inline fn heat_of_each(idle: [Int; lane_count], white: F64) -> Colors {
  Colors.by(lane => heat(F64(idle[lane]) / white))
}

// The square root keeps a few very idle places from leaving all the others black.
inline fn heat(share: F64) -> Color {
  level = share.sqrt() * 3.0
  Color { red: channel(level), green: channel(level - 1.0), blue: channel(level - 2.0) }
}

// Counts the pixels whose outcome passes the test.
pub fn Frame.count_pixels(self, matches: fn(Outcome) -> Bool) -> Int {
  var count = 0
  for row in 0..@height {
    for column in 0..@width { count += Int(matches(@pixel(column, row).outcome)) }
  }

  count
}

// Returns tables of where the lane steps went, with the branches and patches that idled most first.
// If the kernel has sections, those that issued most come first in theirs.
pub fn Frame.report(self, patch_rows: Size = 5) -> Text {
  var parts: List<Text> = [@totals_table(), @branch_table()]
  if not @outline.names.is_empty() { parts.push(@section_table()) }
  parts.push(@patch_table(patch_rows))

  runaways = @batches.sum(batch => batch.runaways)
  faults = @batches.sum(batch => batch.bad_addresses)
  stopped =
    "Stopped pixels: {runaways.with_commas()} runaway, {faults.with_commas()} with a bad address"
  if runaways + faults > 0 { parts.push(stopped) }
  parts.map(text => text.trim_end()).join("\n\n")
}

fn Frame.totals_table(self) -> Text {
  all = lane_count * @total.issued
  counts: List<(Text, Int)> = [
    ("active", @total.active),
    ("idle at branches", @total.idle_at_branches),
    ("idle once stopped", @total.idle_stopped),
    ("idle off the picture", @total.idle_off_picture),
    ("{lane_count} x {@total.issued.with_commas()} issued", all),
  ]

  rows = counts.map(((name, steps)) => cells([name, steps.with_commas(), percent(steps, all)]))
  table_text(["Lane steps", "count", "share"], rows)
}

fn Frame.branch_table(self) -> Text {
  rows = @branches.sorted_by(branch => -branch.tally.idle).map(branch => {
    counts = [branch.at, branch.tally.issued, branch.tally.splits, branch.tally.idle]
    cells([branch.name])
      + counts.map(count => count.with_commas())
      + cells([percent(branch.tally.idle, @total.idle())])
  })

  table_text(["Branch", "at", "issued", "splits", "idle steps", "of all idle"], rows)
}

fn Frame.section_table(self) -> Text {
  Profile { sections, outside, .. } = @profile()

  // The sort is stable, so the outside loses ties.
  var listed = sections
  listed.push(SectionReport { name: "(no section)", own: outside, whole: outside })
  listed.sort_by_int(section => -section.own.tally.issued)
  rows = listed.map(section => {
    (own, whole) = (section.own.tally, section.whole.tally)
    cells([
      section.name,
      own.issued.with_commas(),
      percent(own.issued, @total.issued),
      whole.issued.with_commas(),
      percent(whole.issued, @total.issued),
      own.idle().with_commas(),
      section.own.stopped_pixels().with_commas(),
    ])
  })

  table_text(
    ["Section", "own issued", "share", "whole issued", "share", "idle steps", "stopped pixels"],
    rows,
  )
}

fn Frame.patch_table(self, row_count: Size) -> Text {
  rows = @idlest_patches(row_count).map(at => {
    patch = @patches[at]
    idle = patch.tally.idle()
    share = percent(idle, patch.tally.active + idle)
    cells(["{patch.left}, {patch.top}", idle.with_commas(), share])
  })

  table_text(["Patch at", "idle steps", "of its steps"], rows)
}

// Returns the numbers of the patches that idled most, worst first, and in reading order for a tie.
fn Frame.idlest_patches(self, count: Size) -> List<Size> {
  if count == 0 { return [] }

  // Whenever there are twice as many as needed, the worse half is kept, and the bar is raised.
  var idlest = List<Size>(), bar = -1
  for number, patch in @patches {
    if patch.tally.idle() > bar { idlest.push(number) }
    if idlest.size == 2 * count {
      @keep_idlest(edit idlest, count)
      bar = @patches[idlest[count - 1]].tally.idle()
    }
  }

  @keep_idlest(edit idlest, count)
  idlest
}

fn Frame.keep_idlest(self, edit numbers: List<Size>, count: Size) {
  numbers.sort_by(number => -@patches[number].tally.idle())
  numbers.truncate(count)
}

fn cells(texts: [Text]) -> List<Text> { copy texts }

fn table_text(heading: [Text], rows: [List<Text>]) -> Text {
  alignments =
    List<unicode.Align>.filled_by(heading.size, at => if at == 0 { :left } else { :right })
  unicode.format_table([cells(heading)] + rows, alignments)
}

fn percent(part: Int, whole: Int) -> Text {
  if whole == 0 { "-" } else { "{(100.0 * F64(part) / F64(whole)).to_fixed(1)}%" }
}
