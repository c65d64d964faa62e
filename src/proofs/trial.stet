// Why a jam of blocks is a clash of rules: a list that met the rules would be a way to fit them.

part of trial

spec fn are_pieces_for(rules: [Rule], pieces: [Piece], blocks: [Block], size: Int) -> Bool {
  pieces.size == blocks.size and share_no_item(blocks) and every id, piece in pieces {
    piece.id == id
      and piece.size == blocks[id].ranks.size
      and piece.starts == blocks[id].starts
      and blocks[id].follows_from(rules, size)
  }
}

spec fn has_items_of(ranks: [Size], ids: [Size], blocks: [Block]) -> Bool {
  every id in ids {
    id < blocks.size and every rank in blocks[id].ranks { ranks.has(rank) }
  }
}

proof fn jam_is_clash(
  ids: [Size],
  pieces: [Piece],
  blocks: [Block],
  ranks: [Size],
  rules: [Rule],
  size: Int,
) {
  require are_pieces_for(rules, pieces, blocks, size),
    has_items_of(ranks, ids, blocks),
    cannot_fit(ids, pieces, 0)
  claim is_clash(ranks, rules, size)

  prove every seating: Seating {
    not (seating.is_list_of(size) and seating.meets_those_on(ranks, rules))
  } by {
    packed = Packing { starts: blocks.map(one => seating.slot(one.ranks.first() else 0)) }
    prove every id in ids {
      max(0, pieces[id].starts.first) <= packed.start(id) <= pieces[id].starts.last
        and every at, rank in blocks[id].ranks { seating.slot(rank) == packed.start(id) + at }
    } by {
      block_is_seated_whole(blocks[id], seating, rules, size)
    }

    prove every id in ids {
      every other in ids {
        other == id or not 0 <= packed.start(other) - packed.start(id) < pieces[id].size
      }
    } by {
      shared_rank = blocks[id].ranks[packed.start(other) - packed.start(id)]
      prove shared_rank == blocks[other].ranks[0]
    }
  }
}
