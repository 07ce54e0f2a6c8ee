// Lemmas for the claims in src/plan.stet.
part of plan

// A piece that's placed adds its share to each page.
proof fn placing_fills(places: [List<Int>], shares: [List<Int>]) {
  require places.size > 0 and shares.size == places.size

  spec last = places.size - 1
  claim every page: Int {
    filled_on(places, shares, page)
      == filled_on(places[..last], shares[..last], page)
        + share_on(places[last], shares[last], page)
  }
}

// Adding up the pieces on a page is the same as adding up all of them, if the others count nothing.
proof fn sum_of_listed(listed: [Int], count: Int, amount: fn(Int) -> Int) {
  require count >= 0
  require every k, i in listed {
    0 <= i < count and every j in 0..k { listed[j] < i }
  }

  require every i in 0..count { listed.has(i) or amount(i) == 0 }

  decreases count
  claim listed.sum(amount) == range_list(0, count).sum(amount)

  if listed.last() == some(count - 1) {
    sum_of_listed(listed[..listed.size - 1], count - 1, amount)
  } else if count > 0 {
    sum_of_listed(listed, count - 1, amount)
  }
}
