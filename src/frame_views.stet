// Shows a frame to a person: its image, maps of its idle lanes, and a report.
part of frame

const runaway_color = Color { red: 255, blue: 255 }
const bad_address_color = Color { green: 255, blue: 255 }

// Returns what the kernel painted. A runaway's pixel is magenta, and one with a bad address is
// cyan.
pub fn Frame.image(self) -> Picture {
  Picture.filled_by(@width, @height, (column, row) => match @pixel(column, row).outcome {
    :finished(color) => color
    :runaway(_) => runaway_color
    :bad_address(_) => bad_address_color
  })
}

// Shows each pixel's idle steps, from black for none, through red and yellow, to white for the
// most.
pub fn Frame.idle_by_pixel(self) -> Picture { @heat_map((column, row) => @pixel(column, row).idle) }

// Shows each patch's idle steps in the same way.
pub fn Frame.idle_by_patch(self) -> Picture {
  @heat_map((column, row) => @patch_at(column, row).tally.idle())
}

fn Frame.heat_map(self, idle_at: fn(Int, Int) -> Int) -> Picture {
  var most = 1
  for row in 0..@height {
    for column in 0..@width { most = max(most, idle_at(column, row)) }
  }

  Picture.filled_by(@width, @height, (column, row) => heat(F64(idle_at(column, row)) / F64(most)))
}

// The square root keeps a few very idle places from leaving all the others black.
fn heat(share: F64) -> Color {
  level = share.sqrt() * 3.0
  Color { red: channel(level), green: channel(level - 1.0), blue: channel(level - 2.0) }
}

// Counts the pixels whose outcome passes the test.
pub fn Frame.count_pixels(self, matches: fn(Outcome) -> Bool) -> Int {
  var count = 0
  for row in 0..@height {
    for column in 0..@width { count += Int(matches(@pixel(column, row).outcome)) }
  }

  count
}

// Returns tables of where the lane steps went, with the branches and patches that idled most first.
pub fn Frame.report(self, patch_rows: Size = 5) -> Text {
  var sections =
    [@totals_table(), @branch_table(), @patch_table(patch_rows)].map(text => text.trim_end())
  runaways = @count_pixels(outcome => outcome is :runaway(_))
  faults = @count_pixels(outcome => outcome is :bad_address(_))
  stopped =
    "Stopped pixels: {runaways.with_commas()} runaway, {faults.with_commas()} with a bad address"
  if runaways + faults > 0 { sections.push(stopped) }
  sections.join("\n\n")
}

fn Frame.totals_table(self) -> Text {
  all = lane_count * @total.issued
  counts: List<(Text, Int)> = [
    ("active", @total.active),
    ("idle at branches", @total.idle_at_branches),
    ("idle once stopped", @total.idle_stopped),
    ("idle off the picture", @total.idle_off_picture),
    ("{lane_count} x {@total.issued.with_commas()} issued", all),
  ]

  rows = counts.map(((name, steps)) => cells([name, steps.with_commas(), percent(steps, all)]))
  table_text(["Lane steps", "count", "share"], rows)
}

fn Frame.branch_table(self) -> Text {
  rows = @branches.sorted_by(branch => -branch.tally.idle).map(branch => {
    counts = [branch.at, branch.tally.issued, branch.tally.splits, branch.tally.idle]
    cells([branch.name])
      + counts.map(count => count.with_commas())
      + cells([percent(branch.tally.idle, @total.idle())])
  })

  table_text(["Branch", "at", "issued", "splits", "idle steps", "of all idle"], rows)
}

fn Frame.patch_table(self, row_count: Size) -> Text {
  by_idle = List.filled_by(@patches.size, at => at).sorted_by(at => -@patches[at].tally.idle())
  rows = by_idle.first_items(row_count).map(at => {
    patch = @patches[at]
    idle = patch.tally.idle()
    share = percent(idle, patch.tally.active + idle)
    cells(["{patch.left}, {patch.top}", idle.with_commas(), share])
  })

  table_text(["Patch at", "idle steps", "of its steps"], rows)
}

fn cells(texts: [Text]) -> List<Text> { copy texts }

fn table_text(heading: [Text], rows: [List<Text>]) -> Text {
  alignments =
    List<unicode.Align>.filled_by(heading.size, at => if at == 0 { :left } else { :right })
  unicode.format_table([cells(heading)] + rows, alignments)
}

fn percent(part: Int, whole: Int) -> Text {
  if whole == 0 { "-" } else { "{(100.0 * F64(part) / F64(whole)).to_fixed(1)}%" }
}
