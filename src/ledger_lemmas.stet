// The terms that the ledger's proofs use. None of this is compiled.
part of ledger

// Whether it's between stretches, in a kernel of this size.
pub spec fn Ledger.is_ready(self, code_size: Int) -> Bool {
  @end == code_size and @jumped_after is none
}

// Whether it's in a stretch that issues each instruction once as lanes come to it.
pub spec fn Ledger.is_following(self, code_size: Int) -> Bool {
  @end == code_size and @cost.issued() == 1
}

pub spec fn Ledger.is_same_job(self, before: Ledger) -> Bool {
  @end == before.end and identical(@watch, before.watch) and identical(@taken, before.taken)
}

pub spec fn Ledger.is_same_stretch(self, before: Ledger) -> Bool {
  @is_same_job(before) and identical(@cost, before.cost) and @booked == before.booked
}

// Whether the lanes are still in the kernel, if they've run straight on since their last jump.
pub spec fn Ledger.has_run(self, issued: Int) -> Bool {
  @jumped_after is some(earlier)
    and earlier <= issued <= Size.largest()
    and @origin + issued <= @end
}

pub spec fn Ledger.is_at(self, position: Int, issued: Int) -> Bool {
  @has_run(issued) and @origin + issued == position
}

// Each jump takes an instruction.
pub spec fn Ledger.can_go_to(self, position: Int, issued: Int) -> Bool {
  @has_run(issued) and (@jumped_after != issued or @origin + issued == position)
}

spec fn Ledger.has_its_place(self) -> Bool {
  if @jumped_after is some(issued) {
    0 <= @origin + issued <= @end
      and 0 <= count_before(@watch.extents, @origin + issued) - @watched_origin <= issued
      and (@is_watching or @watched_origin == 0)
      and is_within(@cost, @cost.issued())
      and @cost.issued() <= Size.largest()
      and (issued == 0 or @cost.issued() == 1)
      and (@lap.from != @lap.to or @lap == Move {})
  } else {
    @lap == Move {}
  }
}

spec fn Ledger.is_bounded(self) -> Bool {
  opaque

  most = @bound + (@jumped_after else 0)
  is_within(@watched, @bound) and is_within(@lap.cost, most) and every move in @list.moves {
    every part: Part { 0 <= move.cost.of(part) <= 32 * most - @lap.cost.of(part) }
  }
}

// Until a stretch has ended, its lanes are charged as if they'd run straight to the kernel's end.
spec fn Ledger.is_balanced(self) -> Bool {
  opaque

  ahead = if @jumped_after is none { 0 } else { @end - @origin }
  every part: Part {
    total_of(@list.moves, part) + @lap.total(part) == @booked.of(part) + @cost.of(part) * ahead
  }
}

spec fn Ledger.watched_total(self, part: Part) -> Int {
  total_in(@list.moves, @watch.extents, part) + @lap.total_in(@watch.extents, part)
}

spec fn Ledger.has_watched_all(self) -> Bool {
  opaque

  ahead = if @jumped_after is none {
    0
  } else {
    count_before(@watch.extents, @end) - @watched_origin
  }

  every part: Part {
    @watched_total(part)
      == @taken.sum(cost => cost.of(part)) + @watched.of(part) + @cost.of(part) * ahead
  }
}
