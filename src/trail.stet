// Notes where a patch has been, so that only those places have to be cleared for the next one.

// Once a trail is full, it stops taking notes, and everything has to be cleared.
pub type Trail { pub readonly marks: List<Size> = [], pub readonly limit: Size }

// It's quicker to clear this many rows than to note which of them were written.
const few_rows = 64

// Returns a trail that's full when it has as many marks as there are rows to clear.
pub fn Trail.for_rows(count: Size) -> Trail {
  Trail { limit: if count <= few_rows { 0 } else { count } }
}

pub fn Trail.is_full(self) -> Bool { @marks.size >= @limit }

// Whether the patch may have been to this place.
pub spec fn Trail.covers(self, place: Int) -> Bool {
  @marks.size >= @limit or @marks.any(mark => mark == place)
}

pub inline fn Trail.note(edit self, place: Size) {
  claim @covers(place)
  claim every earlier: Int {
    if (old self).covers(earlier) { @covers(earlier) }
  }

  if not @is_full() { @marks.push(place) }
}

pub fn Trail.clear(edit self) { @marks.clear() }

// A trail of positions in a kernel. It notes each just once, however often a loop comes back to it,
// so it's never full.
pub type Visits { pub readonly marks: List<Size> = [], is_awaited: List<Bool> }

// Only the positions for which this is true are noted.
pub fn Visits.new(take is_awaited: List<Bool>) -> Visits { Visits { is_awaited } }

pub inline fn Visits.is_on(self) -> Bool { not @is_awaited.is_empty() }

pub inline fn Visits.note(edit self, at: Size) {
  if edit @is_awaited.get(at) is some(is_awaited) and is_awaited {
    is_awaited = false
    @marks.push(at)
  }
}

pub inline fn Visits.clear(edit self) {
  for at in @marks {
    if edit @is_awaited.get(at) is some(is_awaited) { is_awaited = true }
  }

  @marks.clear()
}
