import random

// Each row is a size, a first start and a last start.
fn pieces_of(rows: [(Size, Int, Int)]) -> List<Piece> {
  List.filled_by(rows.size, id => {
    (size, first, last) = rows[id]
    Piece { id, size, starts: Window { first, last } }
  })
}

// Returns none if they fit.
fn find_jam(pieces: [Piece], from: Int) -> List<Size>? {
  match pack(pieces, from) {
    :fits(_) => none
    :jammed(ids) => ids
    :gave_up => panic("it has no limit")
  }
}

test "a slot is left empty when a long piece would crowd out one that arrives later" {
  expect find_jam(pieces_of([(3, 0, 9), (1, 1, 2)]), 0) is none
}

test "the most urgent piece isn't always the one to place" {
  expect find_jam(pieces_of([(2, 0, 4), (3, 0, 5), (1, 3, 3), (1, 6, 6)]), 0) is none
}

test "a jam has the walls that are in the way, and no bystanders" {
  pieces = pieces_of([(2, 0, 2), (1, 1, 1), (1, 3, 3), (1, 0, 9), (1, 7, 7)])
  expect find_jam(pieces, 0)?.sorted() == [0, 1, 2]
}

test "pieces that fit are given their spots, from the top down" {
  expect pack(pieces_of([(3, 0, 9), (1, 1, 2)]), 0)
    == :fits([Spot { id: 1, start: 1 }, Spot { id: 0, start: 2 }])
}

test "a search gives up only if it needs more steps back than it's allowed" {
  pieces = pieces_of([(3, 0, 9), (1, 1, 2)])
  expect pack(pieces, 0, max_steps_back: 0) is :gave_up
  expect pack(pieces, 0, max_steps_back: 1) == pack(pieces, 0)
}

// Tries every start for every piece. A bit of `taken` is a slot that isn't free.
fn fits_somehow(pieces: [Piece], taken: u64) -> Bool {
  piece = pieces.first() else return true
  for start in piece.starts.first..=piece.starts.last {
    slots = ((u64(1) << piece.size) - 1) << start
    if (slots & taken) == 0 and fits_somehow(pieces[1..], slots | taken) { return true }
  }

  false
}

test "a jam is found exactly when no way fits, and it doesn't fit by itself either" {
  var rng = random.new(1), jams = 0
  for _ in 0..20_000 {
    from = rng.below(3)
    pieces = List.filled_by(3 + rng.below(7), id => {
      first = max(0, rng.below(18) - 4)
      last = if rng.below(4) == 0 { first } else { first + rng.below(17 - first) }
      Piece { id, size: 1 + rng.below(1 + rng.below(5)), starts: Window { first, last } }
    })

    taken = (u64(1) << from) - 1
    if find_jam(pieces, from) is some(jam) {
      expect not fits_somehow(jam.map(id => pieces[id]), taken)
      jams += 1
    } else {
      expect fits_somehow(pieces, taken)
    }
  }

  expect 5000 < jams < 15_000
}

// Without counting, each of these would take the search through some 2^40 subsets.
test "forty sizes that are one slot short are refused at once" {
  room = 40 * 41 / 2 - 1
  by_deadline = List.filled_by(40, at => (Size(at + 1), 0, room - at - 1))
  expect find_jam(pieces_of(by_deadline), 0)?.size == 40

  by_wall = List.filled_by(40, at => (Size(at + 1), 0, room - 1))
  expect find_jam(pieces_of(by_wall + [(1, room, room)]), 0)?.size == 41
}

// No answer shows this shortcut either, since the try would fail.
test "a piece that would run into a wall isn't tried" {
  var search = Search(pieces_of([(2, 0, 5), (1, 1, 1)]))
  search.move_to(0)
  expect search.next_move(search.choice_at(0)) == :wait
}
