// Judges a plan as someone would who leafed through the printed magazine. It looks only at what's
// on each page, and calls none of the code that it's compared with.
import ./piece { Promise }
import ./plan { Plan }

pub fn is_kept(promise: Promise, plan: Plan, index: Size) -> Bool {
  (book, pieces, this) = (plan.owners, plan.issue.pieces, some(index))
  first = book.find(this) else panic("every piece is in the magazine")
  last = book.find_last_where(owner => owner == this) else panic("it has a first page")

  // The covers aren't in a spread. Each spread has its right-hand page first.
  spreads = List.filled_by(book.size / 2 - 1, at => (book[at * 2 + 1], book[at * 2 + 2]))
  match promise {
    :right_hand => first % 2 == 1
    :left_hand => first % 2 == 0
    :center_spread => {
      (right, left) = spreads[spreads.size / 2]
      Int(right == this) + Int(left == this) == min(pieces[index].run_size(), 2)
    }
    :back_cover => book[book.size - 1] == this
    :faces_editorial => spreads.any(((right, left)) => {
      other =
        (if right == this { left } else if left == this { right } else { none }) else return false
      other != index and pieces[other].kind is :essay | :poem
    })
    :uninterrupted => book[first..last].all(owner => owner == this)
    :on_page(page) => page == first + 1
    :by_page(page) => book.first_items(page).has(this)
  }
}

pub fn broken(plan: Plan, index: Size) -> List<Promise> {
  plan.issue.pieces[index].promises.filter(promise => not is_kept(promise, plan, index))
}

pub fn broken_count(plan: Plan) -> Int {
  List.filled_by(plan.issue.pieces.size, index => broken(plan, index).size).sum()
}

// Returns the name of each side that has a color page, as in 1A, in the printer's order.
pub fn color_sides(plan: Plan) -> List<Text> {
  var sides = Set<Int>()
  for page in 1..=plan.owners.size {
    if plan.piece_on(page) is some(piece) and piece.is_color { sides.add(plan.side_of(page)) }
  }

  sides.keys().sorted().map(side => "{side / 2 + 1}{["A", "B"][side % 2]}")
}

pub fn cost(plan: Plan) -> Int {
  (press, color) = (plan.issue.press, color_sides(plan).size)
  color * press.color_price + (plan.owners.size * 2 / press.section_size - color) * press.mono_price
}
