// Lemmas for the claims in src/plan.stet.
part of plan

// A run's shares add up to the piece's length.
proof fn run_adds_up(quarters: Int, shares: [Int]) {
  require quarters >= 1 and every k in 0..shares.size { shares[k] == min(quarters - 4 * k, 4) }
  require shares.size <= (quarters + 3) / 4

  decreases shares.size
  claim shares.sum() == min(quarters, 4 * shares.size)

  if shares.size > 0 { run_adds_up(quarters, shares[..shares.size - 1]) }
}

// A piece that's placed adds its share to each page.
proof fn placing_fills(places: [List<Int>], shares: [List<Int>]) {
  require places.size > 0 and shares.size == places.size

  spec last = places.size - 1
  claim every page: Int {
    filled_on(places, shares, page)
      == filled_on(places[..last], shares[..last], page)
        + share_on(places[last], shares[last], page)
  }
}

// Adding up the pieces on a page is the same as adding up all of them, if the others count nothing.
proof fn sum_of_listed(listed: [Int], count: Int, amount: fn(Int) -> Int) {
  require count >= 0
  require every k, i in listed {
    0 <= i < count and every j in 0..k { listed[j] < i }
  }

  require every i in 0..count { listed.has(i) or amount(i) == 0 }

  decreases count
  claim listed.sum(amount) == range_list(0, count).sum(amount)

  if count == 0 {
    prove listed.size == 0 or listed[0] < 0
  } else if listed.last() == some(count - 1) {
    sum_of_listed(listed[..listed.size - 1], count - 1, amount)
  } else {
    sum_of_listed(listed, count - 1, amount)
  }
}
