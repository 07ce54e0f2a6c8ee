// Lemmas for the claims in src/promises.stet.
part of promises

// A page lists one piece alone just if that's on it, and no other is.
proof fn has_page_to_itself(plan: Plan, index: Size, page: Int) {
  require index < plan.places.size and 1 <= page <= plan.owners.size

  spec owners = plan.owners[page - 1].indexes()
  claim (owners == [index])
    == (plan.places[index].has(page)
      and every other in 0..plan.places.size { other == index or not plan.places[other].has(page) })

  prove if owners.size > 1 { owners[0] < owners[1] and plan.places[owners[1]].has(page) }
}
