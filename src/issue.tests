import ./samples { ad, essay, issue_of, poem }

test "a pin is refused on another pin's page, and accepted right beside it" {
  var issue = issue_of([ad(3, pin: 5)])
  expect issue.insert(0, ad(2, pin: 4)) fails :page_is_pinned(5)
  expect issue.insert(0, ad(1, pin: 7)) fails :page_is_pinned(7)
  expect issue.insert(0, ad(9, pin: 1)) fails :page_is_pinned(5)
  issue.insert(0, ad(1, pin: 4))
  issue.insert(0, ad(2, pin: 8))
  expect issue.pieces.size == 3
}

test "a pinned ad can grow over its own pages, but not over its neighbor's" {
  var issue = issue_of([ad(1, pin: 4), ad(1, pin: 6)])
  issue.replace(0, ad(2, pin: 4))
  expect issue.replace(0, ad(3, pin: 4)) fails :page_is_pinned(6)
  expect issue.pieces[0] == ad(2, pin: 4)
}

test "pins share a page until they'd need more than all of it" {
  var issue = issue_of([ad(1.5, pin: 2), ad(0.25, pin: 3)])
  expect issue.insert(0, ad(0.25, pin: 2)) fails :page_is_pinned(2)
  expect issue.insert(0, each(ad(0.5, pin: 3), ad(1.25, pin: 3))) fails :page_is_pinned(3)
  issue.insert(2, ad(0.25, pin: 3))
  expect issue.replace(0, ad(1.75, pin: 2)) fails :page_is_pinned(3)
  issue.replace(1, ad(0.25, pin: 3))
  expect issue.pieces == [ad(1.5, pin: 2), ad(0.25, pin: 3), ad(0.25, pin: 3)]
}

test "a double-page ad can't be pinned back to back" {
  expect issue_of([ad(2, pin: 3)]) fails :spread_starts_on_left
  expect issue_of([ad(each(1.75, 2.25), pin: 3)]).pieces.size == 1
}

test "only an ad can be pinned" {
  expect issue_of([Piece { ..poem(1), pin: 3 }]) fails :not_an_ad
}

test "a piece moves up or down, unless it's pinned" {
  var issue = issue_of([essay(1), essay(2), essay(3), ad(4, pin: 9)])
  issue.move(0, 2)
  expect issue.pieces.map(piece => piece.quarters / 4) == [2, 3, 1, 4]
  issue.move(1, 0)
  expect issue.pieces.map(piece => piece.quarters / 4) == [3, 2, 1, 4]
  expect issue.move(3, 0) fails :is_pinned
}
