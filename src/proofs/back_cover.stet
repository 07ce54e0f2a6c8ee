// Lemmas for the claims in src/back_cover.stet.
part of plan

// A piece that isn't on the last page starts before the closing pages would, so sending it there
// keeps it behind the pieces before it.
proof fn closing_pages_are_later(plan: Plan, index: Size) {
  require index < plan.places.size and not plan.places[index].has(plan.owners.size)

  claim plan.places[index][0] < start_at_end(plan, plan.issue.pieces[index])

  spec (pages, shares) = (plan.places[index], plan.shares[index])
  rising_pages_spread(pages, pages.size - 1)
}

proof fn rising_pages_spread(pages: [Int], at: Int) {
  require is_rising(pages) and 0 <= at < pages.size

  decreases at
  claim pages[at] >= pages[0] + at

  if at > 0 { rising_pages_spread(pages, at - 1) }
}

// No page is overfilled when one piece is given closing pages that have room for it.
proof fn closing_pages_hold_it(
  plan: Plan,
  index: Size,
  places: [List<Int>],
  shares: [List<Int>],
  page: Int,
) {
  require index < plan.places.size and 1 <= page <= plan.owners.size
  require is_due_at_end(plan, index) and has_room_at_end(plan, index)
  require places.size == plan.places.size and shares.size == places.size
  require is_run_from(
    start_at_end(plan, plan.issue.pieces[index]),
    plan.issue.pieces[index],
    places[index],
    shares[index],
  )
  require every other in 0..places.size {
    other == index or (places[other] == plan.places[other] and shares[other] == plan.shares[other])
  }

  claim filled_on(places, shares, page) <= 4

  spec start = start_at_end(plan, plan.issue.pieces[index])
  sum_differs_at(
    range_list(0, places.size),
    index,
    i => share_on(plan.places.get(i) else [], plan.shares.get(i) else [], page),
    i => share_on(places.get(i) else [], shares.get(i) else [], page),
  )
  if start <= page < plan.owners.size {
    sum_of_listed(
      [index],
      places.size,
      i => share_on(places.get(i) else [], shares.get(i) else [], page),
    )
  }
}
