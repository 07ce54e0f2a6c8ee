import ./press { Press }
import ./samples { Sketch, ad, essay, plan_from, plan_of, poem }

// Draws each page as the index of its piece, or a dot if it's unfilled.
fn drawn(plan: Plan) -> Text {
  plan.owners.map(owner => if owner is some(index) { "{index}" } else { "." }).join("")
}

test "the issue is filled out to a whole section" {
  expect drawn(plan_of([])) == "........"
  expect drawn(plan_of([essay(3), poem(1)])) == "0001...."
  expect drawn(plan_of([essay(8)])) == "00000000"
  expect drawn(plan_of([essay(8), poem(1)])) == "000000001......."
  expect plan_of([essay(8), poem(1)]).unfilled_count() == 7
}

test "a double page waits for a right-hand page, and nothing jumps into the gap" {
  expect drawn(plan_of([each(essay(2), poem(2), ad(2)), poem(1)])) == ".001...."
  expect drawn(plan_of([poem(1), poem(2)])) == "011....."
}

test "an essay runs around a pinned ad, and other pieces wait until they fit" {
  expect drawn(plan_of([essay(4), ad(1, pin: 3)])) == "00100..."
  expect drawn(plan_of([poem(3), ad(1, pin: 3)])) == "..1000.."
  expect drawn(plan_of([essay(2), ad(1, pin: 3)])) == "..100..."
  expect drawn(plan_of([ad(1, pin: 2), ad(1, pin: 5), poem(2)])) == ".0..122."
}

test "a pin past the last piece keeps its page, and the issue reaches it" {
  expect drawn(plan_of([ad(2, pin: 8), poem(1)])) == "1......00......."
}

// Tries each start in turn, as someone would with a pencil.
fn pages_by_hand(piece: Piece, free: [Int]) -> List<Int> {
  for at in 0..free.size {
    pages = copy free[at..at + piece.run_size()]
    is_run = pages[piece.run_size() - 1] - pages[0] == piece.run_size() - 1
    if piece.quarters == 8 {
      if is_run and pages[0] % 2 == 0 { return pages }
    } else if is_run or piece.kind is :essay {
      return pages
    }
  }

  panic("there are always enough free pages")
}

test "each piece gets the earliest pages that it can have" (sketches: List<Sketch>, press: Press) {
  plan = plan_from(sketches, press)
  pieces = plan.issue.pieces
  var free = List.filled_by(40 + 6 * pieces.size, i => i + 1)
  free.retain(
    page => not pieces.any(ad => ad.pin is some(pin) and pin <= page < pin + ad.run_size())
  )
  for index, piece in pieces {
    if piece.pin is some(pin) {
      expect plan.first_page(index) == pin
    } else {
      expect plan.places[index] == pages_by_hand(piece, free)
      free.retain(page => page > plan.last_page(index))
    }
  }

  expect plan.unfilled_count() == plan.page_count() - pieces.sum(piece => piece.run_size())
}
