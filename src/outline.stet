// Says which of a kernel's instructions are in which named sections.
import ./kernel { Position }

// A section's place in the order in which they were first begun.
pub type SectionNumber = Size

// Some instructions in a row that are all in a section.
pub data Extent { section: SectionNumber, from: Position, end: Position } where from <= end

pub data Outline {
  names: List<Text> = [],
  innermost: List<SectionNumber?> = [],  // There's one for each instruction.

  // A section that's nested in itself gets no extent for that, so its own never overlap.
  extents: List<Extent> = [],
}

pub spec fn Outline.extents_of(self, section: Int) -> [Extent] {
  @extents.filter(extent => extent.section == section)
}

// Counts the extents' instructions that come before a position.
pub spec fn count_before(extents: [Extent], at: Int) -> Int {
  opaque

  extents.sum(extent => min(at, extent.end) - min(at, extent.from))
}

// Makes an outline, as a builder's calls come in.
pub type Outliner {
  outline: Outline = Outline {},
  numbers: Map<Text, SectionNumber> = Map(),
  is_open: List<Bool> = [],      // There's one for each section.
  openings: List<Opening> = [],  // The innermost is last.
}

type Opening { section: SectionNumber, at: Position, is_in_itself: Bool }

pub fn Outliner.new() -> Outliner { Outliner {} }

pub fn Outliner.begin(edit self, name: Str, at: Position) {
  section = @numbers.get(name) else @add_section(name)
  @catch_up(at)
  @openings.push(Opening { section, at, is_in_itself: @is_open[section] })
  @is_open[section] = true
}

fn Outliner.add_section(edit self, name: Str) -> SectionNumber {
  section = @outline.names.size
  @numbers[name] = section
  @outline.names.push(name)
  @is_open.push(false)
  section
}

// Ends the innermost section. Returns false if none is open.
pub fn Outliner.end(edit self, end: Position) -> Bool {
  @catch_up(end)
  Opening { section, at, is_in_itself } = @openings.pop() else return false
  @is_open[section] = is_in_itself
  if not is_in_itself { @outline.extents.push(Extent { section, from: at, end }) }
  true
}

// Gives the innermost section the instructions that have been added since the last call.
fn Outliner.catch_up(edit self, code_size: Size) {
  @outline.innermost.grow_to(code_size, @openings.last()?.section)
}

// Returns where the innermost open section begins.
pub fn Outliner.unended(self) -> Position? { @openings.last()?.at }

pub fn Outliner.finish(self, code_size: Size) -> Outline {
  require @unended() is none

  var outline = @outline
  outline.innermost.grow_to(code_size, none)
  outline
}
