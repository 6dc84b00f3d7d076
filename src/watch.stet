// Says how many of the instructions in any straight run are in the section that's watched.
import ./kernel { Position }
import ./outline { Outline, SectionNumber }

pub type Watch {
  pub readonly section: SectionNumber? = none,
  counts: List<Size> = [],  // If there's a section, its instructions before each position.
}

pub const no_watch = Watch {}

// Nothing is watched if no section has the name.
pub fn Watch.of(outline: Outline, name: Text?) -> Watch {
  wanted = name else return no_watch
  section = outline.names.find(wanted) else return no_watch

  var is_inside = List.filled(outline.innermost.size, false)
  for extent in outline.extents {
    if extent.section == section { is_inside[extent.from..extent.end].fill(true) }
  }

  var counts: List<Size> = [0]
  for at, is_in in is_inside { counts.push(counts[at] + Int(is_in)) }
  Watch { section, counts }
}

pub inline fn Watch.is_on(self) -> Bool { @section is not none }

// Returns how many of the instructions before this position are watched.
pub inline fn Watch.before(self, at: Position) -> Size {
  if @is_on() { @counts[at] } else { 0 }
}
