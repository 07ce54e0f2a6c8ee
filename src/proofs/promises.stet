// Lemmas for the claims in src/promises.stet.
part of promises

// A piece is in one run just if no pinned ad splits it.
proof fn only_a_pin_interrupts(plan: Plan, index: Size) {
  require index < plan.places.size

  spec pages = plan.places[index]
  claim honors(plan, index, :uninterrupted) == (pages[pages.size - 1] - pages[0] + 1 == pages.size)

  if pages[pages.size - 1] - pages[0] + 1 == pages.size {
    has_every_page_between(pages)
    prove every other in 0..plan.places.size {
      other == index or not splits(plan.places[other], pages)
    } by {
      prove every page in plan.places[other] { other == index or not pages.has(page) }
    }
  } else {
    k = gap_in(pages)
    skipped = pages[k - 1] + 1

    // Only a pinned ad makes a piece skip a page, so that ad splits it.
    prove is_pinned_page(plan.issue.pieces, skipped)
    if plan.issue.pieces.find_where(
      ad => ad.pin is some(pin) and pin <= skipped < pin + ad.run_size()
    ) is some(other) and plan.issue.pieces[other].pin is some(pin) {
      prove plan.places[other][skipped - pin] == skipped
    }
  }
}

// Returns the position of a page that doesn't follow the one before it, if there's one.
spec fn gap_in(pages: [Int]) -> Int {
  claim if pages.size > 0 and pages[pages.size - 1] - pages[0] + 1 != pages.size {
    1 <= result < pages.size and pages[result - 1] + 1 != pages[result]
  }

  last = pages.size - 1
  if last < 1 or pages[last - 1] + 1 != pages[last] { last } else { gap_in(pages[..last]) }
}

proof fn has_every_page_between(pages: [Int]) {
  require pages.size > 0 and pages[pages.size - 1] - pages[0] + 1 == pages.size
  require every k in 1..pages.size { pages[k - 1] < pages[k] }

  claim every page in pages[0]..pages[0] + pages.size { pages.has(page) }

  // With no room for a gap, each page is as far along the list as it is from the first.
  prove every page in pages[0]..pages[0] + pages.size { pages[page - pages[0]] == page }
}
