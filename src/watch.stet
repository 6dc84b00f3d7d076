// Says how many of the instructions in any straight run are in the section that's watched.
import ./kernel { Position }
import ./outline { Extent, Outline, SectionNumber, count_before }

pub type Watch {
  pub readonly section: SectionNumber? = none,
  pub readonly extents: ProofOnly<List<Extent>> = proof_only([]),
  counts: List<Size> = [],  // If there's a section, its instructions before each position.
}
  claim if @section is none { @extents.is_empty() }
  claim every at, count in @counts { count == count_before(@extents, at) }
  claim rise_by_0_or_1(@counts)

spec fn rise_by_0_or_1(counts: [Size]) -> Bool {
  every end in 0..counts.size {
    every from in 0..=end { 0 <= counts[end] - counts[from] <= end - from }
  }
}

pub const no_watch = Watch {}

// How many of one section's extents an instruction is in.
type Cover = Int where 0 <= it <= 1

// Nothing is watched if no section has the name.
pub fn Watch.of(outline: Outline, name: Text?) -> Watch {
  claim result.fits(outline.innermost.size)
  claim result.section == if name is some(wanted) { outline.names.find(wanted) } else { none }
  claim if result.section is some(number) { identical(result.extents, outline.extents_of(number)) }

  wanted = name else return no_watch
  section = outline.names.find(wanted) else return no_watch

  extents = outline.extents.filter(extent => extent.section == section)
  var counts: List<Size> = [0]
  for at, cover in covers_of(extents, outline.innermost.size) { counts.push(counts[at] + cover) }

  Watch { section, extents: proof_only(extents), counts }
}

fn covers_of(extents: [Extent], code_size: Size) -> List<Cover> {
  claim result.size == code_size
  claim every at, cover in result {
    cover == count_before(extents, at + 1) - count_before(extents, at)
  }

  var covers = List<Cover>.filled(code_size, 0)
  for extent in extents {
    invariant covers.size == code_size

    for at in extent.from..extent.end { covers[at] += 1 }
  }

  covers
}

pub spec fn Watch.fits(self, code_size: Int) -> Bool {
  @section is none or @counts.size == code_size + 1
}

pub inline fn Watch.is_on(self) -> Bool { @section is not none }

// Returns how many of the instructions before this position are watched.
pub inline fn Watch.before(self, at: Position) -> Size {
  claim result == count_before(@extents, at)

  if @is_on() { @counts[at] } else { 0 }
}

pub proof fn no_instruction_is_watched_twice(watch: Watch, from: Int, end: Int, code_size: Int) {
  require watch.fits(code_size), 0 <= from <= end <= code_size
  claim 0 <= count_before(watch.extents, end) - count_before(watch.extents, from) <= end - from
  claim if not watch.is_on() {
    count_before(watch.extents, end) == 0 and count_before(watch.extents, from) == 0
  }
}
