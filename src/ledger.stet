// Notes where in the kernel a batch of patches issued its instructions.
//
// Under one mask, each instruction costs the same. So the ledger only notes where lanes start, jump
// and pause. An instruction's cost is that of the one before, plus what moved to it, less what
// moved away. Code that no lane runs takes no room.
part ledger_lemmas

import ./costs { Cost, Part, Sums, add_at_once, add_cost, is_within, no_cost }
import ./kernel { Position }
import ./lane_vectors { Mask }
import ./moves { Move, MoveList, pause_key, start_key, total_in, total_of }
import ./outline { count_before }
import ./tally { as_count, too_many_steps }
import ./watch { Watch, no_instruction_is_watched_twice }

pub data Stops { runaways: Size = 0, bad_addresses: Size = 0 }

// What's kept of a ledger when its batch is done.
pub data Entries { moves: List<Move> = [], stops: Map<Position, Stops> = Map() }

pub type Ledger {
  pub readonly end: Position,
  pub readonly watch: read Watch,
  is_watching: Bool,  // This saves each jump a load.
  // What the watched section has cost since this was last taken.
  pub readonly watched: Cost = no_cost,
  list: MoveList,
  // No move has cost more than this many instructions do, which rules out overflow.
  bound: Size = 0,
  // The cost of the stretches that have ended.
  pub readonly booked: ProofOnly<Sums> = proof_only(Sums {}),
  pub readonly taken: ProofOnly<List<Cost>> = proof_only([]),
  stops: Map<Position, Stops> = Map(),

  // The rest are for the stretch that's being run, in which the mask stays the same.
  pub readonly cost: Cost = no_cost,  // The cost of each of its instructions.
  origin: Int = 0,  // The lanes' position, less the instructions that it has issued.
  watched_origin: Int = 0,  // The same, counting only the watched instructions.

  // Its latest jump back, which is kept here for as long as a loop repeats it.
  lap: Move = Move {},
  jumped_after: ProofOnly<Size?> = proof_only(none),  // This is none between stretches.
}
  claim @watch.fits(@end) and @is_watching == @watch.is_on()
  claim @has_its_place()
  claim @is_bounded()

  // The moves give the instructions all that was booked, and the watched ones all that's taken.
  claim @is_balanced()
  claim @has_watched_all()

pub fn Ledger.new(code_size: Size, watch: Watch) -> Ledger {
  proved require watch.fits(code_size)
  claim never panics
  claim result.is_ready(code_size) and identical(result.watch, watch) and result.taken.is_empty()
  claim result.booked == Sums {} and result.watched == no_cost

  Ledger { end: code_size, watch, is_watching: watch.is_on(), list: MoveList.new(code_size) }
}

pub inline fn Ledger.begin_stretch(edit self, at: Position, cost: Cost) {
  proved require @is_ready(@end),
    at <= @end,
    is_within(cost, cost.issued()),
    cost.issued() <= Size.largest()
  claim never panics except [too_many_steps]
  claim @is_at(at, 0) and @cost == cost and @booked == old @booked and @is_same_job(old self)

  @bound = as_count(@bound + cost.issued())
  (@cost, @origin, @watched_origin) = (cost, at, @watch.before(at))
  @jumped_after = proof_only(0)
  @list.add(start_key(at), @end, at, cost)
}

// The lanes go on from this position, now that the stretch has issued this many instructions.
pub inline fn Ledger.note_jump(edit self, issued: Int, to: Position) {
  proved require @has_run(issued), @cost.issued() == 1, to <= @end, @can_go_to(to, issued)
  claim never panics
  claim @is_at(to, issued) and @is_same_stretch(old self)

  from = @origin + issued
  if from == to { return }

  proof no_instruction_is_watched_twice(@watch, @origin + (@jumped_after else 0), from, @end)
  proof no_instruction_is_watched_twice(@watch, 0, to, @end)
  @jumped_after = proof_only(issued)
  @origin = to - issued
  if @is_watching { @watched_origin += @watch.before(to) - @watch.before(from) }

  if from < to {
    @list.add(from, from, to, @cost)
  } else if from == @lap.from and to == @lap.to {
    add_at_once(edit @lap.cost, @cost)
  } else {
    end_laps(edit @list, edit @lap)
    @lap = Move { from, to, cost: @cost }
  }

  // The jump was added once, whether to the list or to the lap.
  prove every part: Part {
    total_of(@list.moves, part) + @lap.total(part)
      == total_of(old @list.moves, part) + (old @lap).total(part) + @cost.of(part) * (from - to)
  } by {
    cases part  // Without this, the ledger's claims take a long search.
  }

  prove every part: Part {
    total_in(@list.moves, @watch.extents, part) + @lap.total_in(@watch.extents, part)
      == (old self).watched_total(part) + @cost.of(part) * (old @watched_origin - @watched_origin)
  }
}

pub inline fn Ledger.end_stretch(edit self, issued: Size) {
  proved require @has_run(issued), issued * @cost.issued() <= Size.largest()
  claim never panics except [too_many_steps]
  claim @is_ready(@end) and @is_same_job(old self)
  claim @booked == (old @booked).plus(old @cost, issued)

  @bound = as_count(@bound + (issued + 1) * @cost.issued())
  end_laps(edit @list, edit @lap)
  at = @origin + issued
  proof no_instruction_is_watched_twice(@watch, @origin + (@jumped_after else 0), at, @end)
  proof no_instruction_is_watched_twice(@watch, at, @end, @end)
  @list.add(pause_key(at), at, @end, @cost)
  prove every part: Part {
    total_in(@list.moves, @watch.extents, part)
      == (old self).watched_total(part)
        + Move { from: at, to: @end, cost: @cost }.total_in(@watch.extents, part)
  }

  if @is_watching {
    watched = @watch.before(at) - @watched_origin
    prove 0 <= watched <= issued
    prove every part: Part {
      0 <= @cost.of(part) * watched <= 32 * issued * @cost.issued()
    }

    add_cost(edit @watched, @cost, watched)
  }

  @booked = proof_only(@booked.plus(@cost, issued))
  @jumped_after = proof_only(none)
}

pub inline fn Ledger.take_watched(edit self) -> Cost {
  claim identical(self, Ledger { ..old self, watched: no_cost, taken: @taken })
  claim @taken == old @taken + [result]

  @taken = proof_only(@taken + [@watched])
  replace(edit @watched, no_cost)
}

inline fn end_laps(edit list: MoveList, edit lap: Move) {
  if lap.from == lap.to { return }

  Move { from, to, cost } = replace(edit lap, Move {})
  list.add(from, from, to, cost)
}

// Adds the cost to each instruction from one position up to the other.
pub inline fn Ledger.charge(edit self, from: Position, until: Position, cost: Cost) {
  proved require @is_ready(@end), from < until <= @end, is_within(cost, cost.issued())
  proved require (until - from) * cost.issued() <= Size.largest()
  claim never panics except [too_many_steps]
  claim @is_ready(@end) and @is_same_job(old self)
  claim @booked == (old @booked).plus(cost, until - from)

  @begin_stretch(from, cost)
  @end_stretch(until - from)
}

pub fn Ledger.note_runaways(edit self, at: Position, lanes: Mask) {
  claim never panics except [too_many_steps]
  claim identical(self, Ledger { ..old self, stops: @stops })

  edit stops = @stops.get_or_insert(at, Stops {})
  stops.runaways = as_count(stops.runaways + lanes.count_ones())
}

pub fn Ledger.note_bad_addresses(edit self, at: Position, lanes: Mask) {
  claim never panics except [too_many_steps]
  claim identical(self, Ledger { ..old self, stops: @stops })

  edit stops = @stops.get_or_insert(at, Stops {})
  stops.bad_addresses = as_count(stops.bad_addresses + lanes.count_ones())
}

pub fn Ledger.close(take self) -> Entries {
  proved require @is_ready(@end)
  claim never panics
  claim every part: Part { total_of(result.moves, part) == (old @booked).of(part) }
  claim every part: Part {
    total_in(result.moves, (old @watch).extents, part)
      == (old @taken).sum(cost => cost.of(part)) + (old @watched).of(part)
  }

  Entries { moves: (take @list).into_moves(), stops: take @stops }
}
