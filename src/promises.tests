import ./by_hand
import ./piece { Piece }
import ./press { Press }
import ./samples { Sketch, ad, cover, essay, plan_from, plan_of, poem, promised }

// Returns whether the promise would be kept, if it were made to the last of these pieces.
fn keeps(pieces: [Piece], promise: Promise) -> Bool {
  last = pieces.size - 1
  broken(plan_of(pieces[..last] + [promised(pieces[last], promise)]), last).is_empty()
}

test "a right-hand page is an even one, and it's the first page that counts" {
  expect keeps([poem(1), essay(4)], :right_hand) and not keeps([poem(1), essay(4)], :left_hand)
  expect keeps([essay(4)], :left_hand) and not keeps([essay(4)], :right_hand)
}

test "the center spread has to be covered, or for a single page, be on it" {
  expect keeps([essay(3), poem(2)], :center_spread)
  expect keeps([essay(8)], :center_spread)
  expect keeps([ad(1, pin: each(4, 5))], :center_spread)
  expect not keeps([ad(1, pin: each(3, 6))], :center_spread)
  expect not keeps([essay(4)], :center_spread)
  expect not keeps([ad(1, pin: 5), essay(6)], :center_spread)
}

test "an ad pinned to the back cover stays put when the issue grows, and its promise breaks" {
  expect keeps([essay(7), ad(1, pin: 8)], :back_cover)
  expect not keeps([essay(8), ad(1, pin: 8)], :back_cover)
}

test "editorial is an essay or a poem on the facing page, and not just the next page" {
  expect keeps([essay(4), ad(1)], :faces_editorial)
  expect keeps([poem(1), essay(1), ad(1)], :faces_editorial)
  expect not keeps([essay(3), ad(1)], :faces_editorial)
  expect not keeps([poem(1), ad(1), ad(1)], :faces_editorial)
  expect not keeps([essay(6), ad(1, pin: each(1, 8))], :faces_editorial)
  expect not keeps([poem(1), poem(2)], :faces_editorial)
}

test "an essay is interrupted by a pinned ad" {
  expect keeps([ad(1, pin: 4), essay(3)], :uninterrupted)
  expect not keeps([ad(1, pin: 4), essay(4)], :uninterrupted)
}

test "an essay is interrupted if it shares any page but its last" {
  expect keeps([ad(0.5, pin: 3), essay(2.5)], :uninterrupted)
  expect not keeps([ad(0.25, pin: each(1, 2)), essay(2.5)], :uninterrupted)
  expect keeps([poem(0.5), essay(0.5)], :uninterrupted)
}

test "part of a page is on the center spread, but doesn't face the rest of that page" {
  shop = Piece { ..ad(0.5), promises: [:center_spread, :faces_editorial] }
  pieces: List<Piece> = [cover, essay(2.5), shop]
  expect plan_of(pieces).owners_on(4) == [1, 2] and broken(plan_of(pieces), 2) == [:faces_editorial]
  with_rain = plan_of(pieces + [poem(0.25)])
  expect with_rain.places[3] == [5] and broken(with_rain, 2).is_empty()
}

test "a page number is about where the piece starts" {
  pieces = [essay(3), essay(3)]
  expect keeps(pieces, :on_page(4)) and not keeps(pieces, :on_page(each(3, 5)))
  expect keeps(pieces, :by_page(each(4, 5))) and not keeps(pieces, :by_page(3))
}

test "each of a piece's promises is judged by itself" {
  plan = plan_of([Piece { ..ad(1), promises: [:right_hand, :by_page(3), :back_cover] }, poem(1)])
  expect broken(plan, 0) == [:right_hand, :back_cover] and broken_count(plan) == 2
}

test "any promise to any piece is judged as a reader would" (sketches: List<Sketch>, setup: Press) {
  plan = plan_from(sketches.first_items(12), setup)
  for index, pages in plan.places {
    var offers: List<Promise> = [
      :right_hand,
      :left_hand,
      :center_spread,
      :back_cover,
      :faces_editorial,
      :uninterrupted,
    ]
    for page in max(pages[0] - 1, 1)..=pages[0] + 1 { offers += [:on_page(page), :by_page(page)] }
    for promise in offers {
      expect is_kept(promise, plan, index) == by_hand.is_kept(promise, plan, index)
    }

    expect broken(plan, index) == by_hand.broken(plan, index)
  }

  expect broken_count(plan) == by_hand.broken_count(plan)
}
