// Judges a plan as someone would who leafed through the printed magazine. It looks only at what's
// on each page, and calls none of the code that it's compared with.
import ./piece { Piece, Promise }
import ./plan { Plan }

// Returns the index of each piece on a page: first those that flow, and then the pinned ones.
pub fn indexes_on(plan: Plan, page: Int) -> List<Size> {
  owners = plan.owners_on(page)
  owners.filter(owner => plan.issue.pieces[owner].pin is none)
    + owners.filter(owner => plan.issue.pieces[owner].pin is not none)
}

pub fn pieces_on(plan: Plan, page: Int) -> List<Piece> {
  indexes_on(plan, page).map(index => plan.issue.pieces[index])
}

// In quarters.
pub fn share_on(plan: Plan, index: Size, page: Int) -> Int {
  plan.shares[index][plan.places[index].find(page) else return 0]
}

// Returns the share of each page that a piece has, as in (4, 2) for half of page 4.
pub fn room_of(plan: Plan, index: Size) -> List<(Int, Int)> {
  plan.places[index].map(page => (page, share_on(plan, index, page)))
}

// Whether each pinned ad but the one that's left out is still there, with all the room that it had.
pub fn keeps_pinned_ads(before: Plan, after: Plan, apart_from: Size? = none) -> Bool {
  var found = pinned_ads(after, none)
  for ad in pinned_ads(before, apart_from) {
    // They keep their order too.
    at = found.find(ad) else return false
    found.remove_range(0, at + 1)
  }

  true
}

fn pinned_ads(plan: Plan, apart_from: Size?) -> List<(Piece, List<(Int, Int)>)> {
  var ads = List<(Piece, List<(Int, Int)>)>()
  for index, piece in plan.issue.pieces {
    if piece.pin is not none and some(index) != apart_from {
      ads.push((piece, room_of(plan, index)))
    }
  }

  ads
}

pub fn is_kept(promise: Promise, plan: Plan, index: Size) -> Bool {
  (book, pieces) = (plan.owners.map(page => copy page.indexes()), plan.issue.pieces)
  first = book.find_where(page => page.has(index)) else panic("every piece is in the magazine")
  last = book.find_last_where(page => page.has(index)) else panic("it has a first page")

  // The covers aren't in a spread. Each spread has its right-hand page first.
  spreads = List.filled_by(book.size / 2 - 1, at => (book[at * 2 + 1], book[at * 2 + 2]))
  match promise {
    :right_hand => first % 2 == 1
    :left_hand => first % 2 == 0
    :center_spread => {
      (right, left) = spreads[spreads.size / 2]
      Int(right.has(index)) + Int(left.has(index)) == if first == last { 1 } else { 2 }
    }
    :back_cover => book[book.size - 1].has(index)
    :faces_editorial => spreads.any(((right, left)) => {
      [(right, left), (left, right)].any(((near, far)) => {
        near.has(index)
          and far.any(other => other != index and pieces[other].kind is :essay | :poem)
      })
    })
    :uninterrupted => book[first..last].all(page => page.has(index) and page.size == 1)
    :on_page(page) => page == first + 1
    :by_page(page) => book.first_items(page).any(owners => owners.has(index))
  }
}

pub fn broken(plan: Plan, index: Size) -> List<Promise> {
  plan.issue.pieces[index].promises.filter(promise => not is_kept(promise, plan, index))
}

pub fn broken_count(plan: Plan) -> Int {
  List.filled_by(plan.issue.pieces.size, index => broken(plan, index).size).sum()
}

// Returns the name of each side that has a color page, as in 1A, in the printer's order.
pub fn color_sides(plan: Plan) -> List<Text> {
  var sides = Set<Int>()
  for page in 1..=plan.owners.size {
    if pieces_on(plan, page).any(piece => piece.is_color) { sides.add(plan.side_of(page)) }
  }

  sides.keys().sorted().map(side => "{side / 2 + 1}{["A", "B"][side % 2]}")
}

pub fn cost(plan: Plan) -> Int {
  (press, color) = (plan.issue.press, color_sides(plan).size)
  color * press.color_price + (plan.owners.size * 2 / press.section_size - color) * press.mono_price
}
