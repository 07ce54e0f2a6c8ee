// Finds the placement promises that a plan breaks.
import ./piece { Promise }
import ./plan { Plan }
import ./press

// Returns the promises to the piece at this index that the plan doesn't keep.
pub fn broken(plan: Plan, index: Size) -> List<Promise> {
  plan.issue.pieces[index].promises.filter(promise => not is_kept(promise, plan, index))
}

pub fn broken_count(plan: Plan) -> Int {
  var count = 0
  for index in 0..plan.places.size { count += broken(plan, index).size }
  count
}

fn is_kept(promise: Promise, plan: Plan, index: Size) -> Bool {
  pages = plan.places[index]
  (first, last) = (plan.first_page(index), plan.last_page(index))
  middle = plan.page_count() / 2
  match promise {
    :right_hand => press.is_right_hand(first)
    :left_hand => not press.is_right_hand(first)
    :center_spread => if pages.size == 1 {
      first == middle or first == middle + 1
    } else {
      pages.has(middle) and pages.has(middle + 1)
    }
    :back_cover => last == plan.page_count()
    :faces_editorial => pages.any(page => faces_editorial(plan, index, page))
    :uninterrupted => last - first + 1 == pages.size
    :on_page(page) => first == page
    :by_page(page) => first <= page
  }
}

// A piece that faces only itself doesn't count.
fn faces_editorial(plan: Plan, index: Size, page: Int) -> Bool {
  opposite = press.facing_page(page, plan.page_count()) else return false
  other = plan.owners[opposite - 1] else return false
  other != index and plan.issue.pieces[other].kind is :essay | :poem
}
