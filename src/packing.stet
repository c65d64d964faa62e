// Decides whether pieces of several sizes all fit in a row of slots, each starting in its window.
//
// That's NP-complete, since pins cut the row into bins. So this is a search, which fills the row
// from the top and backs out of dead ends. Each dead end yields a jam: some pieces that can't all
// fit from that slot on, even with no others about. On the way back, only a choice that could
// loosen the jam is tried again. If every piece has size 1, none could.

part proofs/exhausted, proofs/path

import bitset { BitSet }

import ./crowding { Deadlines, are_walls }
import ./proofs/fit {
  Packing, cannot_fit, is_jam, is_jam_but, is_subset, jam_cannot_fit, wider_jam, wider_jam_but,
}
import ./rule { Window }

// The id is the caller's own name for the piece.
pub data Piece { id: Size, size: Size, starts: Window } where size >= 1

// Where the piece with this id starts.
pub data Spot { id: Size, start: Int }

pub type Packed =
  // A spot for every piece, from the top down.
  | fits(List<Spot>)
  // The ids of some pieces that can't all fit.
  | jammed(List<Size>)
  // The search would have had to take more steps back than it was allowed.
  | gave_up

// Packs the pieces from slot `from` on. Slots may be left empty.
pub fn pack(pieces: [Piece], from: Int, max_steps_back: Int? = none) -> Packed {
  claim if result is :jammed(ids) { are_jammed(ids, pieces, from) }
  claim if result is :gave_up { max_steps_back is not none }

  var search = Search(pieces), path = List<Choice>()
  match search.run(from, edit path, max_steps_back) {
    :placed_all => :fits(search.spots_along(path))
    :out_of_steps => :gave_up
    :stuck(jam) => {
      ids = jam.list().map(index => search.pieces[index].id)
      proof if pieces.all_distinct(piece => piece.id) {
        jam_cannot_fit(jam, search.pieces, search.unplaced, ids, pieces, from)
      }

      :jammed(ids)
    }
  }
}

pub spec fn are_jammed(ids: [Size], pieces: [Piece], from: Int) -> Bool {
  (every id in ids {
    any piece in pieces { piece.id == id }
  }) and if pieces.all_distinct(piece => piece.id) { cannot_fit(ids, pieces, from) } else { true }
}

// Here a piece is known by its index in `pieces`. It has arrived once the search has reached its
// window, and is ready from then until it's placed.
type Search {
  // By size, and then most urgent first.
  pieces: List<Piece>,
  // The pieces in the order that they arrive, and how many of them have.
  arrivals: List<Size>,
  arrived: Size = 0,
  // The pieces that can only start in one slot, in the same order.
  walls: List<Size>,
  // This is filled in when it's first needed, since most searches never have to try again.
  deadlines: Deadlines? = none,
  ready: BitSet = BitSet(),
  unplaced: BitSet,
  jams_by_slot: Map<Int, List<BitSet>> = Map(),
}
  claim are_by_size_and_urgency(@pieces)
  claim are_in_arrival_order(@arrivals, @pieces) and @arrived <= @arrivals.size
  claim are_walls(@walls, @pieces)
  claim if @deadlines is some(known) { known.pieces == @pieces }
  claim are_jams(@jams_by_slot, @pieces)

// The choice of what starts in one slot.
type Choice {
  slot: Int,
  // The most urgent ready piece of each size, most urgent first. No other needs trying, since it
  // could swap places with one of these.
  candidates: List<Size>,
  next_wall: Size?,
  tried: List<Move> = [],
  // The first slot that any try has left free, and the jams that the tries have led to.
  soonest_free: Int? = none,
  jam: BitSet = BitSet(),
  // The pieces that were unplaced when the search came to this choice.
  unplaced: ProofOnly<BitSet>,
}

fn Search.new(unsorted: [Piece]) -> Search {
  claim is_permutation(result.pieces, unsorted) and result.is_up_to_date()
  claim every piece: Size {
    if piece < result.pieces.size { result.unplaced.has(piece) }
  }

  pieces = unsorted.sorted_by(piece => (piece.size, piece.starts.last))
  var arrivals: List<Size> = List.filled_by(pieces.size, index => Size(index))
  arrivals.sort_by_int(index => pieces[index].starts.first)
  walls = arrivals.filter(index => pieces[index].starts.is_one_slot())
  unplaced = BitSet.of(arrivals)
  Search { pieces, arrivals, walls, unplaced }
}

// The search either goes on to the first free slot, or goes back with a jam.
type Step = forward(Int) | back(BitSet)

type Ending = placed_all | stuck(BitSet) | out_of_steps

// The path is a list, since it can be deeper than the call stack.
fn Search.run(edit self, from: Int, edit path: List<Choice>, max_steps_back: Int?) -> Ending {
  proved require path.is_empty()
  proved require @is_up_to_date() and placed_have_arrived(@unplaced, from, @pieces)
  claim @pieces == old @pieces
  claim if result is :stuck(jam) { is_jam(jam, @pieces, @unplaced, from) }
  claim if result is :out_of_steps { max_steps_back is not none }

  var step = Step.forward(from), steps_back = 0
  spec var reached = from
  while not @unplaced.is_empty() {
    invariant is_path(path, from, reached, @unplaced, @pieces)
    invariant if step is :forward(slot) {
      slot == reached and placed_have_arrived(@unplaced, slot, @pieces)
    }

    // A jam that's carried back is real, for the pieces that are unplaced at that point.
    invariant if step is :back(jam) { is_jam(jam, @pieces, @unplaced, reached) }

    match take step {
      :forward(slot) => {
        @move_to(slot)
        var choice = @choice_at(slot)
        step = if @known_jam(choice) is some(jam) { :back(jam) } else { @try_next(edit choice) }
        spec reached = if step is :forward(free) { free } else { slot }
        if step is :forward(_) { path.push(choice) }
      }
      :back(jam) => {
        var choice = path.pop() else return :stuck(jam)
        if steps_back == max_steps_back { return :out_of_steps }
        steps_back += 1
        @take_back(edit choice, jam, proof_only(reached))
        proof same_pieces_same_path(path, from, choice.slot, choice.unplaced, @unplaced, @pieces)
        step = @try_next(edit choice)
        spec reached = if step is :forward(free) { free } else { choice.slot }

        match step {
          :forward(_) => path.push(choice)
          :back(found) => @jams_by_slot.get_or_insert(choice.slot, []).push(found)
        }
      }
    }
  }

  :placed_all
}

fn Search.spots_along(self, path: [Choice]) -> List<Spot> {
  path.filter_map(choice => {
    some(:place(piece)) = choice.tried.last() else return none
    Spot { id: @pieces[piece].id, start: choice.slot }
  })
}

// Brings `ready` up to date, going either way.
fn Search.move_to(edit self, slot: Int) {
  proved require @is_up_to_date() and placed_have_arrived(@unplaced, slot, @pieces)
  claim @is_at(slot)
  claim @pieces == old @pieces and identical(@unplaced, old @unplaced)

  while @arrived < @arrivals.size and @arrival_of(@arrivals[@arrived]) <= slot {
    @ready.add(@arrivals[@arrived])
    @arrived += 1
  }

  while @arrived > 0 and @arrival_of(@arrivals[@arrived - 1]) > slot {
    invariant @is_up_to_date()

    @arrived -= 1
    @ready.remove(@arrivals[@arrived])
  }
}

fn Search.arrival_of(self, piece: Size) -> Int { @pieces[piece].starts.first }

fn Search.choice_at(self, slot: Int) -> Choice {
  proved require @is_at(slot)
  claim @faces(result) and result.has_failed_so_far(@pieces)
  claim result.slot == slot and identical(result.unplaced, @unplaced)

  var candidates = List<Size>(), from = 0
  while @ready.first_from(from) is some(piece) {
    invariant every candidate in candidates { @ready.has(candidate) }
    invariant every other: Size {
      if @ready.has(other) and other < from {
        any candidate in candidates {
          candidate <= other and @pieces[candidate].size == @pieces[other].size
        }
      }
    }

    candidates.push(piece)
    from = @pieces.partition_point(other => other.size <= @pieces[piece].size)
  }

  // A tie goes to the larger piece, which saves the small ones for filling what's left of a gap.
  candidates.sort_by(piece => (@pieces[piece].starts.last, -@pieces[piece].size))
  next_wall = @walls.get(@walls.partition_point(wall => @arrival_of(wall) <= slot))
  Choice { slot, candidates, next_wall, unplaced: proof_only(@unplaced) }
}

// Returns a piece that has missed its window, or a jam that another path has met at this slot.
fn Search.known_jam(self, choice: Choice) -> BitSet? {
  proved require @faces(choice)
  claim if result is some(jam) { is_jam(jam, @pieces, @unplaced, choice.slot) } by {
    jam = result else BitSet()
    if not (choice.candidates.first() is some(late) and @pieces[late].starts.last < choice.slot) {
      wider_jam(jam, jam, jam, @unplaced, @pieces, choice.slot)
    }
  }

  if choice.candidates.first() is some(piece) and @pieces[piece].starts.last < choice.slot {
    return BitSet.of([piece])
  }

  jams = try @jams_by_slot.get(choice.slot)
  jams.first_where(jam => @unplaced.has_all(jam))
}

fn Search.try_next(edit self, edit choice: Choice) -> Step {
  proved require @faces(choice) and choice.has_failed_so_far(@pieces)
  claim @pieces == old @pieces and @is_up_to_date()
  claim choice.slot == old choice.slot and identical(choice.unplaced, old choice.unplaced)
  claim if result is :forward(slot) {
    choice.leads_to(slot, @unplaced, @pieces) and placed_have_arrived(@unplaced, slot, @pieces)
  }

  claim if result is :back(jam) {
    identical(@unplaced, old @unplaced) and is_jam(jam, @pieces, @unplaced, choice.slot)
  }

  move = @next_move(choice) else return :back(@jam_of_exhausted(choice))
  if not choice.tried.is_empty() and @find_crowd(choice) is some(crowd) { return :back(crowd) }
  :forward(@make(edit choice, move))
}

// Start a piece in the slot, or leave a gap until the next piece arrives.
type Move = place(Size) | wait

// Returns none if nothing else is worth a try.
fn Search.next_move(self, choice: Choice) -> Move? {
  proved require @faces(choice)
  claim if result is some(:place(piece)) {
    choice.is_ready(piece, @pieces) and not choice.is_walled_off(piece, @pieces)
  }

  claim if result is none { choice.has_nothing_to_try(@pieces) }

  is_worth_ending_sooner = @is_worth_ending_sooner(choice)
  for piece in choice.candidates {
    if choice.tried.has(:place(piece)) or @wall_in_way(choice, piece) is not none { continue }
    if is_worth_ending_sooner or @stands_for_jammed(choice, piece) { return :place(piece) }
  }

  if is_worth_ending_sooner { :wait } else { none }
}

// Returns the first slot that's free after the move.
fn Search.make(edit self, edit choice: Choice, move: Move) -> Int {
  proved require @faces(choice) and choice.has_failed_so_far(@pieces)
  proved require if move is :place(piece) {
    choice.is_ready(piece, @pieces) and not choice.is_walled_off(piece, @pieces)
  }

  claim @pieces == old @pieces
    and @is_up_to_date()
    and placed_have_arrived(@unplaced, result, @pieces)
  claim choice.slot == old choice.slot and identical(choice.unplaced, old choice.unplaced)
  claim choice.leads_to(result, @unplaced, @pieces)

  free_slot = match move {
    :place(piece) => {
      @ready.remove(piece)
      @unplaced.remove(piece)
      choice.slot + @pieces[piece].size
    }
    :wait => @arrival_of(@arrivals[@arrived])
  }

  choice.tried.push(move)
  choice.soonest_free = min(free_slot, choice.soonest_free else free_slot)
  free_slot
}

// Whether every try so far has kept a jammed piece waiting after it arrived.
fn Search.is_worth_ending_sooner(self, choice: Choice) -> Bool {
  proved require @is_at(choice.slot)
  claim result or choice.has_kept_none_waiting(@pieces)

  soonest_free = choice.soonest_free else return true
  for piece in @arrivals[@arrived..] {
    if @arrival_of(piece) >= soonest_free { break }
    if choice.jam.has(piece) { return true }
  }

  false
}

// Whether a jammed piece is ready, and is this candidate's size.
fn Search.stands_for_jammed(self, choice: Choice, candidate: Size) -> Bool {
  proved require @faces(choice)
  claim if choice.stands_for_jammed(candidate, @pieces) { result }

  var jammed = copy choice.jam
  jammed.retain_all(@ready)
  jammed.first_from(candidate) is some(piece) and @pieces[piece].size == @pieces[candidate].size
}

fn Search.wall_in_way(self, choice: Choice, candidate: Size) -> Size? {
  wall = try choice.next_wall
  if choice.slot + @pieces[candidate].size > @arrival_of(wall) { wall } else { none }
}

// Undoes the latest move, which met this jam at slot `reached`.
fn Search.take_back(edit self, edit choice: Choice, jam: BitSet, reached: ProofOnly<Int>) {
  proved require @is_up_to_date() and choice.leads_to(reached, @unplaced, @pieces)
  proved require is_jam(jam, @pieces, @unplaced, reached)
  claim @pieces == old @pieces and @faces(choice)
  claim choice.slot == old choice.slot and identical(choice.unplaced, old choice.unplaced)
  claim choice.has_failed_so_far(@pieces) by {
    latest_move_has_failed(old choice, choice, jam, reached, old @unplaced, @pieces)
  }

  @move_to(choice.slot)
  if choice.tried.last() is some(:place(piece)) {
    @ready.add(piece)
    @unplaced.add(piece)
  }

  choice.jam.add_all(jam)
}

// Returns the jam of a choice that has nothing left to try. To be a jam with no
// other pieces about, it has to include whatever kept its own pieces from being tried.
fn Search.jam_of_exhausted(self, choice: Choice) -> BitSet {
  proved require @faces(choice)
    and choice.has_failed_so_far(@pieces)
    and choice.has_nothing_to_try(@pieces)
  claim is_jam(result, @pieces, @unplaced, choice.slot) by {
    exhausted_choice_is_jammed(choice, result, @pieces)
  }

  var jam = choice.jam
  for at, piece in choice.candidates {
    invariant is_subset(choice.jam, jam)
    invariant every candidate in choice.candidates[..at] {
      if choice.stands_for_jammed(candidate, @pieces) { choice.is_stopped(candidate, jam, @pieces) }
    }

    if @stands_for_jammed(choice, piece) { jam.add(@wall_in_way(choice, piece) else piece) }
  }

  jam
}

// Looks for a jam that would make any further try useless.
fn Search.find_crowd(edit self, choice: Choice) -> BitSet? {
  claim identical(self, Search { ..old self, deadlines: @deadlines })
  claim if result is some(jam) { is_jam(jam, @pieces, @unplaced, choice.slot) }

  deadlines = @deadlines.take() else Deadlines(@pieces, @walls)
  var units: List<Size> = [1]
  for piece in choice.jam.iter() {
    invariant every unit in units { unit >= 1 }

    units.push_unique(@pieces[piece].size)
  }

  var crowd: BitSet? = none
  for unit in units {
    crowd = deadlines.find_crowd(@unplaced, choice.slot, unit)
    if crowd is not none { break }
  }

  @deadlines = deadlines
  crowd
}
