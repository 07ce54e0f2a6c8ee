import ./by_hand
import ./press { Press }
import ./samples { Sketch, ad, essay, for_back_cover, plan_from, plan_of, poem, shared_pages }

// Draws each page as the index of its piece, or a dot if it's unfilled. Those of a shared page are
// in brackets.
fn drawn(plan: Plan) -> Text {
  pages = List.filled_by(plan.page_count(), at => {
    indexes = plan.parts_on(at + 1).map(part => "{part.index}")
    if indexes.size > 1 { "({indexes.join("")})" } else { indexes.first() else "." }
  })

  pages.join("")
}

test "the issue is filled out to a whole section" {
  expect drawn(plan_of([])) == "........"
  expect drawn(plan_of([essay(3), poem(1)])) == "0001...."
  expect drawn(plan_of([essay(8)])) == "00000000"
  expect drawn(plan_of([essay(8), poem(1)])) == "000000001......."
  expect plan_of([essay(8), poem(1)]).unfilled_quarters() == 7 * 4
}

test "a double page waits for a right-hand page, and nothing jumps into the gap" {
  expect drawn(plan_of([each(essay(2), poem(2), ad(2)), poem(1)])) == ".001...."
  expect drawn(plan_of([poem(1), poem(2)])) == "011....."
}

test "an essay runs around a pinned ad, and other pieces wait until they fit" {
  expect drawn(plan_of([essay(4), ad(1, pin: 3)])) == "00100..."
  expect drawn(plan_of([poem(3), ad(1, pin: 3)])) == "..1000.."
  expect drawn(plan_of([essay(2), ad(1, pin: 3)])) == "..100..."
  expect drawn(plan_of([ad(1, pin: 2), ad(1, pin: 5), poem(2)])) == ".0..122."
}

test "a pin past the last piece keeps its page, and the issue reaches it" {
  expect drawn(plan_of([ad(2, pin: 8), poem(1)])) == "1......00......."
}

test "a short piece takes the room after the one before it, if that's enough" {
  plan = plan_of(shared_pages())
  expect drawn(plan) == "011(12)(34)5.." and plan.unfilled_quarters() == 9
  expect plan.shares == [[4], [4, 4, 2], [1], [2], [2], [4]]
}

test "a short piece isn't split, even if it's an essay, and never jumps back" {
  expect drawn(plan_of([poem(0.5), essay(0.75), poem(0.5), poem(0.25)])) == "01(23)....."
  expect drawn(plan_of([essay(0.75), ad(0.5, pin: 1)])) == "10......"
}

test "a piece of a page or more starts on a later page than the one before it ends on" {
  expect drawn(plan_of([poem(0.25), each(essay(1), poem(1))])) == "01......"
}

test "an essay takes whatever room the pins leave" {
  plan = plan_of([ad(0.75, pin: 1), essay(1.5), ad(1, pin: 2), ad(0.25, pin: 3)])
  expect drawn(plan) == "(10)2(13)1...." and plan.shares[1] == [1, 3, 2]
}

test "any other piece waits for pages to itself, though a final fraction only needs room" {
  expect drawn(plan_of([poem(1.5), ad(0.5, pin: 2)])) == "0(01)......"
  expect drawn(plan_of([poem(1.75), ad(0.5, pin: 2)])) == ".100...."
  expect drawn(plan_of([poem(1), ad(0.25, pin: 1)])) == "10......"
}

test "only a length of exactly 2 is a double page, and it shares neither page" {
  expect drawn(plan_of([each(poem(1.75), essay(1.75))])) == "00......"
  expect drawn(plan_of([poem(2.25)])) == "000....."
  expect drawn(plan_of([each(poem(2), essay(2)), ad(0.25, pin: 3)])) == "..100..."
}

test "a page lists the unpinned pieces, and then the pinned ads" {
  plan = plan_of([ad(0.25, pin: 1), poem(0.25), ad(0.25, pin: 1), poem(0.25), poem(0.25)])
  expect drawn(plan) == "(1302)4......" and plan.reading_order() == [1, 3, 0, 2, 4]
}

test "the last unpinned piece goes to the end of the issue, if it's promised the back cover" {
  expect drawn(plan_of([essay(4), for_back_cover(ad(1))])) == "0000...1"
  expect drawn(plan_of([essay(8), for_back_cover(ad(1))])) == "00000000.......1"
  expect drawn(plan_of([for_back_cover(poem(3)), ad(1, pin: 9)])) == "........1....000"
  expect drawn(plan_of([poem(0.5), for_back_cover(poem(0.5))])) == "0......1"
  expect drawn(plan_of([for_back_cover(poem(1)), for_back_cover(poem(1))])) == "0......1"
}

test "it has whole pages and then any fraction, and they may overlap those that it had" {
  plan = plan_of([essay(4), for_back_cover(poem(2.25)), ad(0.75, pin: 8)])
  expect drawn(plan) == "0000.11(12)" and plan.shares[1] == [4, 4, 1]
}

test "an essay that a pin had split is sent in one run, or not at all" {
  expect drawn(plan_of([for_back_cover(essay(3)), ad(0.5, pin: 2)])) == ".1...000"
  expect drawn(plan_of([for_back_cover(essay(3)), ad(0.25, pin: each(6, 7, 8))])).starts_with("000")
}

test "a piece that already ends on the last page stays as it is" {
  plan = plan_of([poem(6), for_back_cover(essay(1.5)), ad(0.25, pin: 7)])
  expect drawn(plan) == "000000(12)1" and plan.shares[1] == [3, 3]
}

test "a piece stays if it's pinned, has an unpinned one after it, or can't have the room" {
  expect drawn(plan_of([for_back_cover(ad(1, pin: 3))])) == "..0....."
  expect drawn(plan_of([for_back_cover(ad(1)), poem(0.25)])) == "01......"
  expect drawn(plan_of([for_back_cover(ad(each(0.75, 1))), ad(0.5, pin: 8)])) == "0......1"
}

test "a double page stays too, since the last two pages don't face each other" {
  expect drawn(plan_of([for_back_cover(each(ad(2), essay(2)))])) == ".00....."
}

test "the closing pages may be past the last that a pin can name" {
  expect plan_of([essay(9999), essay(2), for_back_cover(ad(1.5))]).places[2] == [10_007, 10_008]
}

// Returns the pages and shares of a piece that starts here, if it can. `room` is by page number.
fn room_from(start: Int, piece: Piece, room: [Int]) -> List<(Int, Int)>? {
  var taken = List<(Int, Int)>()
  if piece.kind is :essay and piece.quarters >= 4 and piece.quarters != 8 {
    for page in start..room.size {
      share = min(room[page], piece.quarters - taken.sum(part => part.1))
      if share > 0 { taken.push((page, share)) }
    }

    return taken
  }

  if piece.quarters == 8 and start % 2 == 1 { return none }
  for page in start..start + piece.quarters / 4 { taken.push((page, 4)) }
  if piece.quarters % 4 > 0 { taken.push((start + piece.quarters / 4, piece.quarters % 4)) }
  if taken.all(((page, share)) => share <= room[page]) { taken } else { none }
}

// Rubs out a piece, and returns the closing pages if it can have them, or else those that it had.
fn room_at_end(
  piece: Piece,
  had: [(Int, Int)],
  page_count: Int,
  edit room: List<Int>,
) -> List<(Int, Int)> {
  if had.any(((page, _)) => page == page_count) { return had }
  for (page, share) in had { room[page] += share }

  // Even an essay has to be in one run.
  start = page_count - (piece.quarters - 1) / 4
  taken = room_from(start, Piece { ..piece, kind: :other }, room) else copy had
  for (page, share) in taken { room[page] -= share }
  taken
}

// Gives the pins their room, and then tries each start in turn, as someone would with a pencil.
fn expect_layout_by_hand(plan: Plan) {
  pieces = plan.issue.pieces
  var room = List.filled(64 + 6 * pieces.size, 4), previous_end = 0
  var penciled = List.filled(pieces.size, List<(Int, Int)>())
  for is_pinned in [true, false] {
    for index, piece in pieces {
      if (piece.pin is not none) != is_pinned { continue }
      var start = piece.pin
        else if piece.quarters < 4 { max(previous_end, 1) } else { previous_end + 1 }
      while not is_pinned and room_from(start, piece, room) is none { start += 1 }

      taken = room_from(start, piece, room) else panic("the pins were given too little room")
      penciled[index] = taken
      for (page, share) in taken {
        room[page] -= share
        if not is_pinned { previous_end = page }
      }
    }
  }

  var page_count: Int = plan.issue.press.section_size
  while room[page_count + 1..].any(left => left < 4) { page_count += plan.issue.press.section_size }
  expect plan.page_count() == page_count

  for index, piece in pieces {
    is_last = piece.pin is none and pieces[index + 1..].all(later => later.pin is not none)
    if is_last and piece.promises.has(:back_cover) {
      penciled[index] = room_at_end(piece, penciled[index], page_count, edit room)
    }

    expect by_hand.room_of(plan, index) == penciled[index]
  }

  for page in 1..=plan.page_count() {
    expect plan.room_on(page) == room[page]
    expect plan.parts_on(page).map(part => part.index) == by_hand.indexes_on(plan, page)
  }

  expect plan.unfilled_quarters() == room[1..plan.page_count() + 1].sum()
}

test "each piece gets the earliest room that it can have" (sketches: List<Sketch>, press: Press) {
  expect_layout_by_hand(plan_from(sketches, press))
}

test "so it does where short pieces and pins crowd a few pages" (sketches: List<Sketch>) {
  expect_layout_by_hand(plan_from(sketches.map(sketch => sketch.crowded()), Press {}))
}

// Every piece is promised the back cover. If it's crowded, pins are often on the closing pages.
fn promised_plan(sketches: [Sketch], press: Press, is_crowded: Bool) -> Plan {
  promised = sketches.map(sketch => sketch.for_back_cover())
  if not is_crowded { return plan_from(promised, press) }
  plan_from(promised.first_items(5).map(sketch => sketch.crowded()), Press { section_size: 4 })
}

test "the last piece gets the closing pages just when it can have them" (
  sketches: List<Sketch>,
  press: Press,
) {
  expect_layout_by_hand(promised_plan(sketches, press, each(false, true)))
}

test "promises add no page, and move no piece except to give it the back cover" (
  sketches: List<Sketch>,
  press: Press,
) {
  plan = each(
    plan_from(sketches, press),
    promised_plan(sketches, press, false),
    promised_plan(sketches, press, true),
  )
  bare = plan_of(plan.issue.pieces.map(piece => Piece { ..piece, promises: [] }), plan.issue.press)
  expect plan.page_count() == bare.page_count()
  for index, piece in plan.issue.pieces {
    if by_hand.room_of(plan, index) == by_hand.room_of(bare, index) { continue }
    expect piece.promises.has(:back_cover) and piece.pin is none
    expect by_hand.is_kept(:back_cover, plan, index)
      and not by_hand.is_kept(:back_cover, bare, index)
  }
}
