// Sends the last unpinned piece to the end of the issue, if it's promised the back cover. This is
// done to a finished layout, so that the page count and the other pieces' pages are settled first.
part of plan

fn with_back_cover(take plan: Plan) -> Plan {
  index = plan.issue.pieces.find_last_where(piece => piece.pin is none) else return plan
  is_promised = plan.issue.pieces[index].promises.has(:back_cover)
  is_there = plan.last_page(index) == plan.page_count()
  if not is_promised or is_there or not plan.has_closing_pages_for(index) { return plan }
  with_piece_at_end(plan, index)
}

// The page that a piece starts on, if it ends the issue in one run.
fn Plan.closing_start(self, index: Size) -> Int {
  @page_count() + 1 - @issue.pieces[index].run_size()
}

// This is for a piece that isn't on the last page yet. It may be on the pages before that.
fn Plan.has_closing_pages_for(self, index: Size) -> Bool {
  piece = @issue.pieces[index]

  // The last two pages are back to back, and a double page has to lie open.
  if piece.is_double_page() { return false }

  (first, last) = (@closing_start(index), @page_count())
  @room_on(last) >= piece.run_share(last - first)
    and @owners[first - 1..last - 1].all(owners => owners.indexes().all(other => other == index))
}

fn with_piece_at_end(take plan: Plan, index: Size) -> Plan {
  (pages, taken) = run_from(plan.issue.pieces[index], plan.closing_start(index))
  page_count = plan.page_count()
  var places = plan.places, shares = plan.shares
  places[index] = pages
  shares[index] = taken
  owners = owners_of(places, page_count)
  Plan { issue: plan.issue, places, shares, owners }
}
