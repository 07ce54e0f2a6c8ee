// Sends the last unpinned piece to the end of the issue, if it's promised the back cover. This is
// done to a finished layout, so that the page count and the other pieces' pages are settled first.
part of plan

// The piece that's due at the end has the closing pages in one run, and any other is as it was.
spec fn follows_back_cover_rule(before: Plan, after: Plan) -> Bool {
  after.issue == before.issue and every index, piece in before.issue.pieces {
    if is_due_at_end(before, index) and has_room_at_end(before, index) {
      is_run_from(start_at_end(before, piece), piece, after.places[index], after.shares[index])
    } else {
      keeps_room(before, after, index)
    }
  }
}

// No page is added, and a piece only loses its place if that keeps a promise that was broken.
spec fn only_sends_to_back_cover(before: Plan, after: Plan) -> Bool {
  last = before.owners.size
  after.issue == before.issue
    and after.owners.size == last
    and every index, piece in before.issue.pieces {
      keeps_room(before, after, index)
        or (piece.promises.has(:back_cover)
          and after.places[index].has(last)
          and not before.places[index].has(last))
    }
}

spec fn keeps_room(before: Plan, after: Plan, index: Int) -> Bool {
  after.places.get(index) == before.places.get(index)
    and after.shares.get(index) == before.shares.get(index)
}

spec fn is_last_unpinned(pieces: [Piece], index: Int) -> Bool {
  0 <= index < pieces.size
    and pieces[index].pin is none
    and every later in index + 1..pieces.size { pieces[later].pin is not none }
}

spec fn is_due_at_end(plan: Plan, index: Int) -> Bool {
  is_last_unpinned(plan.issue.pieces, index)
    and plan.issue.pieces[index].promises.has(:back_cover)
    and not plan.places[index].has(plan.owners.size)
}

spec fn start_at_end(plan: Plan, piece: Piece) -> Int {
  plan.owners.size - (piece.quarters - 1) / 4
}

// No other piece is on the pages before the last, and that has room for the rest.
spec fn has_room_at_end(plan: Plan, index: Int) -> Bool {
  piece = plan.issue.pieces.get(index) else return false
  (start, last) = (start_at_end(plan, piece), plan.owners.size)
  piece.quarters != 8
    and filled_on(plan.places, plan.shares, last) + piece.quarters - 4 * (last - start) <= 4
    and every page in start..last {
      every other in 0..plan.places.size { other == index or not plan.places[other].has(page) }
    }
}

fn with_back_cover(take plan: Plan) -> Plan {
  claim follows_back_cover_rule(plan, result) and only_sends_to_back_cover(plan, result)
  claim if has_no_spare_section(plan) { has_no_spare_section(result) }

  index = plan.issue.pieces.find_last_where(piece => piece.pin is none) else return plan
  is_promised = plan.issue.pieces[index].promises.has(:back_cover)
  is_there = plan.last_page(index) == plan.page_count()
  if not is_promised or is_there or not plan.has_closing_pages_for(index) { return plan }
  with_piece_at_end(plan, index)
}

// The page that a piece starts on, if it ends the issue in one run.
fn Plan.closing_start(self, index: Size) -> Int {
  @page_count() + 1 - @issue.pieces[index].run_size()
}

// This is for a piece that isn't on the last page yet. It may be on the pages before that.
fn Plan.has_closing_pages_for(self, index: Size) -> Bool {
  claim result == has_room_at_end(self, index)

  piece = @issue.pieces[index]

  // The last two pages are back to back, and a double page has to lie open.
  if piece.is_double_page() { return false }

  (first, last) = (@closing_start(index), @page_count())
  @room_on(last) >= piece.run_share(last - first)
    and @owners[first - 1..last - 1].all(owners => owners.indexes().all(other => other == index))
}

fn with_piece_at_end(take plan: Plan, index: Size) -> Plan {
  proved require is_due_at_end(plan, index) and has_room_at_end(plan, index)

  spec piece = (old plan).issue.pieces[index]
  claim result.issue == plan.issue and result.owners.size == plan.owners.size
  claim is_run_from(start_at_end(plan, piece), piece, result.places[index], result.shares[index])
  claim every other in 0..plan.places.size { other == index or keeps_room(plan, result, other) }

  proof closing_pages_are_later(plan, index)
  Placement { pages, shares: taken } = run_from(plan.issue.pieces[index], plan.closing_start(index))
  page_count = plan.page_count()
  var places = plan.places, shares = plan.shares
  places[index] = pages
  shares[index] = taken
  prove every page in 1..=page_count { filled_on(places, shares, page) <= 4 } by {
    closing_pages_hold_it(old plan, index, places, shares, page)
  }

  owners = owners_of(places, page_count)
  Plan { issue: plan.issue, places, shares, owners }
}
