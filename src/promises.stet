// Finds the placement promises that a plan breaks.
part proofs/promises

import ./piece { Promise }
import ./plan { Plan }
import ./press

// What each promise means, as NOTES.md gives it. This shares no helper with the code below.
pub spec fn honors(plan: Plan, index: Int, promise: Promise) -> Bool {
  pages = plan.places.get(index) else return false
  first = pages.first() else return false
  middle = plan.owners.size / 2
  match promise {
    :right_hand => first % 2 == 0
    :left_hand => first % 2 == 1
    :center_spread => if pages.size == 1 {
      pages.has(middle) or pages.has(middle + 1)
    } else {
      pages.has(middle) and pages.has(middle + 1)
    }
    :back_cover => pages.has(plan.owners.size)
    :faces_editorial => any other in 0..plan.places.size {
      other != index
        and plan.issue.pieces[other].kind is :essay | :poem
        and face_each_other(pages, plan.places[other])
    }
    :uninterrupted => every page in first..pages[pages.size - 1] {
      pages.has(page) and every other in 0..plan.places.size {
        other == index or not plan.places[other].has(page)
      }
    }
    :on_page(page) => first == page
    :by_page(page) => first <= page
  }
}

// Pages 2 and 3 lie open together, then 4 and 5, and so on.
spec fn face_each_other(pages: [Int], others: [Int]) -> Bool {
  any page in pages {
    any other in others { page != other and page / 2 == other / 2 }
  }
}

pub spec fn dishonored(plan: Plan, index: Int) -> [Promise] {
  piece = plan.issue.pieces.get(index) else return []
  piece.promises.filter(promise => not honors(plan, index, promise))
}

// Returns the promises to the piece at this index that the plan doesn't keep.
pub fn broken(plan: Plan, index: Size) -> List<Promise> {
  claim result == dishonored(plan, index)

  plan.issue.pieces[index].promises.filter(promise => not is_kept(promise, plan, index))
}

pub fn broken_count(plan: Plan) -> Int {
  claim result == range_list(0, plan.places.size).sum(index => dishonored(plan, index).size)

  var count = 0
  for index in 0..plan.places.size { count += broken(plan, index).size }
  count
}

fn is_kept(promise: Promise, plan: Plan, index: Size) -> Bool {
  require index < plan.places.size

  claim result == honors(plan, index, promise)

  pages = plan.places[index]
  (first, last) = (plan.first_page(index), plan.last_page(index))
  middle = plan.page_count() / 2
  prove every page in first..last {
    (plan.owners[page - 1].indexes() == [index])
      == (pages.has(page) and every other in 0..plan.places.size {
        other == index or not plan.places[other].has(page)
      })
  } by {
    has_page_to_itself(plan, index, page)
  }

  match promise {
    :right_hand => press.is_right_hand(first)
    :left_hand => not press.is_right_hand(first)
    :center_spread => if pages.size == 1 {
      first == middle or first == middle + 1
    } else {
      pages.has(middle) and pages.has(middle + 1)
    }
    :back_cover => last == plan.page_count()
    :faces_editorial => pages.any(page => faces_editorial(plan, index, page))
    :uninterrupted => plan.owners[first - 1..last - 1].all(owners => owners.indexes() == [index])
    :on_page(page) => first == page
    :by_page(page) => first <= page
  }
}

// A piece that faces only itself doesn't count.
fn faces_editorial(plan: Plan, index: Size, page: Int) -> Bool {
  opposite = press.facing_page(page, plan.page_count()) else return false
  plan.owners_on(opposite).any(other => {
    other != index and plan.issue.pieces[other].kind is :essay | :poem
  })
}
