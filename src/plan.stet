// Lays an issue out on pages. Every edit makes a new Plan, so none is ever stale.
import ./issue { Issue }
import ./piece { Piece }
import ./press

pub type Plan {
  pub readonly issue: Issue,
  // The page numbers of each piece.
  pub readonly places: List<List<Int>>,
  // The index of the piece on each page, starting with page 1, or none if it's unfilled.
  pub readonly owners: List<Size?>,
}
  // The issue is a whole number of sections.
  claim @owners.size > 0 and @owners.size % @issue.press.section_size == 0
  claim @places.size == @issue.pieces.size
  claim every i in 0..@places.size { is_placed_properly(@issue.pieces[i], @places[i]) }
  claim keeps_order(@issue.pieces, @places)
  claim every pages in @places { skips_only_pins(@issue.pieces, pages) }
  // A page belongs to a piece just if that was placed there, so no two pieces share one.
  claim owners_match(@owners, @places)

spec fn is_placed_properly(piece: Piece, pages: [Int]) -> Bool {
  pages.size == piece.run_size()
    and is_rising(pages)
    // Anything but an essay is in one run.
    and (piece.kind is :essay or is_run_from(pages[0], pages))
    // A double page starts on the right, and ends on the page that faces it.
    and (piece.quarters != 8 or (pages[0] % 2 == 0 and pages[1] == pages[0] + 1))
    // A pinned advertisement is where it was pinned.
    and if piece.pin is some(pin) { is_run_from(pin, pages) } else { true }
}

spec fn is_rising(pages: [Int]) -> Bool {
  every k in 0..pages.size {
    pages[k] >= 1 and every j in 0..k { pages[j] < pages[k] }
  }
}

spec fn is_run_from(start: Int, pages: [Int]) -> Bool {
  every k in 0..pages.size { pages[k] == start + k }
}

// Whether some advertisement is pinned over this page.
pub spec fn is_pinned_page(pieces: [Piece], page: Int) -> Bool {
  any piece in pieces {
    piece.pin is some(pin) and pin <= page < pin + piece.run_size()
  }
}

// Whatever lies between two pages of a piece is a pinned advertisement.
pub spec fn skips_only_pins(pieces: [Piece], pages: [Int]) -> Bool {
  every k in 1..pages.size {
    every page in pages[k - 1] + 1..pages[k] { is_pinned_page(pieces, page) }
  }
}

// Of two pieces that aren't pinned, the earlier ends before the later starts.
spec fn keeps_order(pieces: [Piece], places: [List<Int>]) -> Bool {
  places.size <= pieces.size and every j in 0..places.size {
    every i in 0..j {
      if pieces[i].pin is none and pieces[j].pin is none {
        every earlier in places[i] {
          every later in places[j] { earlier < later }
        }
      }
    }
  }
}

spec fn owners_match(owners: [Size?], places: [List<Int>]) -> Bool {
  (every i in 0..places.size {
    every page in places[i] { 1 <= page <= owners.size and owners[page - 1] == some(i) }
  })
    and every at in 0..owners.size {
      if owners[at] is some(i) { i < places.size and places[i].has(at + 1) }
    }
}

spec fn share_no_page(places: [List<Int>]) -> Bool {
  every j in 0..places.size {
    every i in 0..j {
      every page in places[i] {
        every other in places[j] { page != other }
      }
    }
  }
}

pub fn Plan.of(take issue: Issue) -> Plan {
  claim result.issue == issue

  // No section is paid for after the last piece, though an empty issue has one.
  claim result.owners.size == issue.press.section_size or any pages in result.places {
    any page in pages { page > result.owners.size - issue.press.section_size }
  }

  places = place_all(issue)
  page_count = last_filled_page(places).round_up(issue.press.section_size)
  owners = owners_of(places, page_count)
  Plan { issue, places, owners }
}

fn place_all(issue: Issue) -> List<List<Int>> {
  claim result.size == issue.pieces.size
  claim every i in 0..result.size { is_placed_properly(issue.pieces[i], result[i]) }
  claim keeps_order(issue.pieces, result) and share_no_page(result)
  claim every pages in result { skips_only_pins(issue.pieces, pages) }

  pinned = pinned_pages(issue.pieces)
  var places = List<List<Int>>(), previous_end = 0
  for index, piece in issue.pieces {
    invariant places.size == index
    invariant every i in 0..index {
      every page in places[i] {
        if issue.pieces[i].pin is none {
          page <= previous_end and not pinned.has(page)
        } else {
          pinned.has(page)
        }
      }
    }

    if piece.pin is some(pin) {
      places.push(List.filled_by(piece.run_size(), k => pin + k))
    } else {
      pages = flow(piece, previous_end, pinned)
      previous_end = pages[pages.size - 1]
      places.push(pages)
    }
  }

  places
}

fn pinned_pages(pieces: [Piece]) -> Set<Int> {
  claim every piece in pieces {
    if piece.pin is some(pin) {
      every page in pin..pin + piece.run_size() { result.has(page) }
    }
  }

  claim every page: Int {
    if result.has(page) { is_pinned_page(pieces, page) }
  }

  var pinned = Set<Int>()
  for piece in pieces {
    if piece.pin is some(pin) {
      for page in pin..pin + piece.run_size() { pinned.add(page) }
    }
  }

  pinned
}

// Returns the earliest pages after `previous_end` that a piece can have.
fn flow(piece: Piece, previous_end: Size, pinned: Set<Int>) -> List<Int> {
  claim if piece.pin is none { is_placed_properly(piece, result) }
  claim every page in result { page > previous_end and not pinned.has(page) }
  claim every k in 1..result.size {
    every page in result[k - 1] + 1..result[k] { pinned.has(page) }
  }

  var pages = List<Int>(), page: Int = previous_end
  while pages.size < piece.run_size() {
    invariant pages.size <= piece.run_size() and is_rising(pages) and page >= previous_end
    invariant piece.may_be_interrupted() or is_run_from(page + 1 - pages.size, pages)
    invariant if piece.quarters == 8 and pages.size > 0 { pages[0] % 2 == 0 }

    page += 1
    if pinned.has(page) {
      if not piece.may_be_interrupted() { pages.clear() }
    } else if not (pages.is_empty() and piece.is_double_page()) or press.is_right_hand(page) {
      pages.push(page)
    }
  }

  pages
}

// This is 1 if there are no pieces.
fn last_filled_page(places: [List<Int>]) -> Size {
  claim result >= 1 and every pages in places {
    every page in pages { page <= result }
  }

  claim result == 1 or any pages in places { pages.has(result) }

  var last = 1
  for pages in places {
    for page in pages { last = max(last, page) }
  }

  last
}

fn owners_of(places: [List<Int>], page_count: Size) -> List<Size?> {
  proved require share_no_page(places)

  claim result.size == page_count and owners_match(result, places)

  var owners = List<Size?>.filled(page_count, none)
  for index, pages in places {
    for page in pages { owners[page - 1] = index }
  }

  owners
}

pub fn Plan.page_count(self) -> Size { @owners.size }

pub fn Plan.unfilled_count(self) -> Size { @owners.count(owner => owner is none) }

pub fn Plan.first_page(self, index: Size) -> Int { @places[index][0] }

pub fn Plan.last_page(self, index: Size) -> Int { @places[index][@places[index].size - 1] }

pub fn Plan.piece_on(self, page: Int) -> read Piece? { @issue.pieces[try @owners[page - 1]] }

pub fn Plan.side_of(self, page: Int) -> press.Side {
  // This ties the bill to what src/paper.stet proves of an issue of this size.
  claim result == @issue.press.side_of(page, @owners.size)

  @issue.press.side_of(page, @page_count())
}

// Returns the index of each piece, in the order that a reader meets them.
pub fn Plan.reading_order(self) -> List<Size> {
  List.filled_by(@places.size, index => Size(index)).sorted_by(index => @first_page(index))
}

// Returns the index of the first piece that isn't pinned and starts after this one, or the number
// of pieces if there's none.
pub fn Plan.next_flowing(self, index: Size) -> Size {
  for other, piece in @issue.pieces {
    if piece.pin is none and @first_page(other) > @first_page(index) { return other }
  }

  @places.size
}
