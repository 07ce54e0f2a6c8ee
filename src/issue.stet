// What the editor has decided: the pieces in her order, and how they're printed. An edit that the
// pins couldn't survive is refused here, so every Issue can be laid out.
import ./piece { Piece, piece_pin_share, pin_total, pin_totals_from, whole_page }
import ./press { Press }

pub type Issue { pub press: Press = Press {}, pub readonly pieces: List<Piece> = [] }
  claim every piece in @pieces { piece.has_valid_pin() }
  // Pinned advertisements never need more of a page than there is.
  claim every page: Int { pin_total(@pieces, page) <= 4 }

pub type Refusal = not_an_ad | spread_starts_on_left | page_is_pinned(Int) | is_pinned

pub fn Refusal.message(self) -> Text {
  match self {
    :not_an_ad => "Only an advertisement can be pinned."
    :spread_starts_on_left => "A double-page ad has to be pinned to an even, right-hand page."
    :page_is_pinned(page) => "Another ad is pinned to page {page}. Too little room is left."
    :is_pinned => "A pinned ad never moves. Unpin it first."
  }
}

pub fn Issue.new(press: Press = Press {}) -> Issue { Issue { press } }

// Fails unless the piece can have its pin beside all of these, apart from the one that it replaces.
fn check_pin(piece: Piece, others: [Piece], replaced: Size?) {
  claim succeeds
    == (piece.has_valid_pin() and every page: Int { has_room_on(page, piece, others, replaced) })
  claim if fails Refusal.page_is_pinned(page) { not has_room_on(page, piece, others, replaced) }

  start = piece.pin else return
  if piece.kind is not :ad { fail Refusal.not_an_ad }
  if not piece.has_valid_pin() { fail Refusal.spread_starts_on_left }

  for at, needed in pin_totals_from(others, start, piece.run_size()) {
    invariant every page in start..start + at { has_room_on(page, piece, others, replaced) }

    freed = if replaced is some(index) { others[index].pin_share(start + at) } else { 0 }
    if needed - freed + piece.run_share(at) > whole_page { fail Refusal.page_is_pinned(start + at) }
  }
}

spec fn has_room_on(page: Int, piece: Piece, others: [Piece], replaced: Size?) -> Bool {
  rest = if replaced is some(index) and index < others.size {
    others.without(index)
  } else {
    others
  }

  piece_pin_share(piece, page) == 0 or pin_total(rest, page) + piece_pin_share(piece, page) <= 4
}

pub fn Issue.insert(edit self, index: Size, take piece: Piece) {
  require index <= @pieces.size

  claim if piece.pin is none { succeeds }
  claim if succeeds {
    @pieces == (old @pieces)[..index] + [piece] + (old @pieces)[index..]
  }

  claim if fails { @pieces == old @pieces }

  check_pin(piece, @pieces, none)
  @pieces.insert(index, piece)
}

pub fn Issue.replace(edit self, index: Size, take piece: Piece) {
  require index < @pieces.size

  claim if piece.pin is none { succeeds }
  claim if succeeds {
    @pieces == (old @pieces)[..index] + [piece] + (old @pieces)[index + 1..]
  }

  claim if fails { @pieces == old @pieces }

  check_pin(piece, @pieces, index)
  @pieces[index] = piece
}

pub fn Issue.remove(edit self, index: Size) {
  require index < @pieces.size

  claim @pieces == (old @pieces)[..index] + (old @pieces)[index + 1..]

  _ = @pieces.remove(index)
}

// The list with one item taken out, and put back so that its index is `to`.
pub spec fn moved<T: Exact>(items: [T], from: Int, to: Int) -> [T] {
  if not (0 <= from < items.size and 0 <= to < items.size) { return items }
  rest = items.without(from)
  rest[..to] + [items[from]] + rest[to..]
}

// No piece is lost or repeated by a move.
pub proof fn moving_loses_nothing(pieces: [Piece], from: Size, to: Size) {
  claim is_permutation(moved(pieces, from, to), pieces)
  claim every piece in pieces { moved(pieces, from, to).has(piece) }
}

// Moves a piece so that its index becomes `to`. The others keep their order.
pub fn Issue.move(edit self, from: Size, to: Size) {
  require from < @pieces.size and to < @pieces.size

  claim fails == ((old @pieces)[from].pin is not none)
  claim @pieces.size == old @pieces.size
  claim if succeeds { @pieces == moved(old @pieces, from, to) }
  claim if succeeds {
    every i in 0..@pieces.size { @pieces[i] == (old @pieces)[index_before_move(i, from, to)] }
  }

  claim if fails { @pieces == old @pieces }

  if @pieces[from].pin is not none { fail Refusal.is_pinned }
  piece = @pieces.remove(from)
  @pieces.insert(to, piece)
}

// Returns where the piece that's at `index` after a move was before it.
pub fn index_before_move(index: Size, from: Size, to: Size) -> Int {
  if index == to { return from }
  if from <= index < to { return index + 1 }
  if to < index <= from { return index - 1 }
  index
}
