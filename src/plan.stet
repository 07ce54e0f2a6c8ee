// Lays an issue out on pages. Every edit makes a new Plan, so none is ever stale.
part back_cover, proofs/back_cover, proofs/plan

import ./issue { Issue }
import ./piece { Piece, piece_pin_share, pin_total, pin_totals_from, whole_page }
import ./press

pub type Plan {
  pub readonly issue: Issue,
  // The page numbers of each piece.
  pub readonly places: List<List<Int>>,
  // How many quarters each piece has of each of those pages.
  pub readonly shares: List<List<Int>>,
  // The pieces on each page, starting with page 1.
  pub readonly owners: List<Owners>,
}
  // The issue is a whole number of sections.
  claim @owners.size > 0 and @owners.size % @issue.press.section_size == 0
  claim @places.size == @issue.pieces.size and @shares.size == @places.size
  claim every i in 0..@places.size { is_placed_properly(@issue.pieces[i], @places[i], @shares[i]) }
  claim keeps_order(@issue.pieces, @places)
  claim every i in 0..@places.size { yields_only_to_pins(@issue.pieces, @places[i], @shares[i]) }
  // No page holds more than a page's worth.
  claim every page in 1..=@owners.size { filled_on(@places, @shares, page) <= 4 }
  claim owners_match(@owners, @places)

// The pieces on one page. Each has at least a quarter of it, so there are at most four. A List for
// each page would double the time that a layout takes.
pub type Owners { slots: [Size; 4] = [0; 4], count: OwnerCount = 0 }

type OwnerCount = Int where 0 <= it <= 4

// They're in rising order.
pub fn Owners.indexes(self) -> [Size] { @slots[..@count] }

fn Owners.add(edit self, index: Size) {
  claim @indexes() == (old self).indexes() + [index]

  @slots[@count] = index
  @count += 1
}

// The piece at this index has so many quarters of a page.
pub data Part { index: Size, quarters: Size }

// One piece's pages, and how many quarters it has of each.
data Placement { pages: List<Int>, shares: List<Int> }

// Every piece's pages and shares, as a Plan keeps them.
data Layout { places: List<List<Int>>, shares: List<List<Int>> }

spec fn is_placed_properly(piece: Piece, pages: [Int], shares: [Int]) -> Bool {
  pages.size > 0
    and shares.size == pages.size
    and is_rising(pages)
    and (every share in shares { 1 <= share <= 4 })
    // It gets exactly its length.
    and shares.sum() == piece.quarters
    // Only an essay of a page or more is ever split.
    and ((piece.kind is :essay and piece.quarters >= 4)
      or is_run_from(pages[0], piece, pages, shares))
    // A double page has all of a right-hand page, and of the one that faces it.
    and (piece.quarters != 8 or (pages[0] % 2 == 0 and is_run_from(pages[0], piece, pages, shares)))
    // A pinned advertisement is where it was pinned, with all of its room.
    and if piece.pin is some(pin) { is_run_from(pin, piece, pages, shares) } else { true }
}

spec fn is_rising(pages: [Int]) -> Bool {
  every k in 0..pages.size {
    pages[k] >= 1 and every j in 0..k { pages[j] < pages[k] }
  }
}

// It has whole pages, one after another, and then any fraction.
spec fn is_run_from(start: Int, piece: Piece, pages: [Int], shares: [Int]) -> Bool {
  pages.size == (piece.quarters + 3) / 4
    and shares.size == pages.size
    and every k in 0..pages.size {
      pages[k] == start + k and shares[k] == min(piece.quarters - 4 * k, 4)
    }
}

// Whatever a piece doesn't have, from its first page until its last, is held by pinned ads.
spec fn yields_only_to_pins(pieces: [Piece], pages: [Int], shares: [Int]) -> Bool {
  shares.size == pages.size and every k in 1..pages.size {
    shares[k - 1] + pin_total(pieces, pages[k - 1]) >= 4
      and every page in pages[k - 1] + 1..pages[k] { pin_total(pieces, page) >= 4 }
  }
}

// Of two pieces that aren't pinned, the later starts on a later page than the earlier ends on. If
// it's under a page, it may also start on that one.
spec fn keeps_order(pieces: [Piece], places: [List<Int>]) -> Bool {
  places.size <= pieces.size and every j in 0..places.size {
    every i in 0..j {
      if pieces[i].pin is none and pieces[j].pin is none {
        every earlier in places[i] {
          every later in places[j] {
            earlier < later or (earlier == later and pieces[j].quarters < 4)
          }
        }
      }
    }
  }
}

// How many quarters of a page a piece has, given its pages and its shares of them.
pub spec fn share_on(pages: [Int], shares: [Int], page: Int) -> Int {
  k = pages.find(page) else return 0
  shares.get(k) else 0
}

// How many quarters of a page all the pieces have.
pub spec fn filled_on(places: [List<Int>], shares: [List<Int>], page: Int) -> Int {
  range_list(0, places.size).sum(i => share_on(places.get(i) else [], shares.get(i) else [], page))
}

// A page lists just the pieces that were placed on it, each once.
spec fn owners_match(owners: [Owners], places: [List<Int>]) -> Bool {
  (every i in 0..places.size {
    every page in places[i] {
      1 <= page <= owners.size and owners[page - 1].indexes().has(i)
    }
  })
    and every at in 0..owners.size {
      every k, i in owners[at].indexes() {
        i < places.size
          and places[i].has(at + 1)
          and every j in 0..k { owners[at].indexes()[j] < i }
      }
    }
}

// No section is paid for after the last piece, though an empty issue has one.
spec fn has_no_spare_section(plan: Plan) -> Bool {
  plan.owners.size == plan.issue.press.section_size or any pages in plan.places {
    any page in pages { page > plan.owners.size - plan.issue.press.section_size }
  }
}

pub fn Plan.of(take issue: Issue) -> Plan {
  claim result.issue == issue and has_no_spare_section(result)
  claim follows_back_cover_rule(Plan.ignoring_promises(issue), result)
  claim only_sends_to_back_cover(Plan.ignoring_promises(issue), result)

  with_back_cover(Plan.ignoring_promises(issue))
}

fn Plan.ignoring_promises(take issue: Issue) -> Plan {
  claim result.issue == issue and has_no_spare_section(result)

  Layout { places, shares } = place_all(issue)
  page_count = last_filled_page(places).round_up(issue.press.section_size)
  owners = owners_of(places, page_count)
  Plan { issue, places, shares, owners }
}

fn place_all(issue: Issue) -> Layout {
  claim result.places.size == issue.pieces.size and result.shares.size == issue.pieces.size
  claim every i in 0..result.places.size {
    is_placed_properly(issue.pieces[i], result.places[i], result.shares[i])
  }

  claim keeps_order(issue.pieces, result.places)
  claim every i in 0..result.places.size {
    yields_only_to_pins(issue.pieces, result.places[i], result.shares[i])
  }

  claim every page: Int { filled_on(result.places, result.shares, page) <= 4 }

  pin_totals = pin_totals_from(issue.pieces, 1, last_pinned_page(issue.pieces))
  prove every page: Int {
    listed_pin_total(pin_totals, page) == pin_total(issue.pieces, page)
  }

  var places = List<List<Int>>(), shares = List<List<Int>>()

  // The page where the last unpinned piece ends, and how much of it is left.
  var previous_end: Size = 0, room_left = 0
  for index, piece in issue.pieces {
    invariant 0 <= room_left < 4 and (previous_end > 0 or room_left == 0)
    invariant every i in 0..index {
      every page in places[i] { issue.pieces[i].pin is not none or page <= previous_end }
    }

    // Beside what unpinned pieces have of a page, there's room for all of its pins.
    invariant every page: Int {
      flowed = filled_on(places, shares, page) - pin_total(issue.pieces[..index], page)
      (page <= previous_end or flowed == 0)
        and flowed
            + listed_pin_total(pin_totals, page)
            + (if page == previous_end { room_left } else { 0 })
          <= 4
    }

    spec (places_before, shares_before) = (places, shares)
    if piece.pin is some(pin) {
      Placement { pages, shares: taken } = run_from(piece, pin)
      places.push(pages)
      shares.push(taken)
    } else if piece.quarters <= room_left {
      room_left -= piece.quarters
      places.push([previous_end])
      shares.push([piece.quarters])
    } else {
      Placement { pages, shares: taken } = flow(piece, previous_end, pin_totals)
      previous_end = pages[pages.size - 1]
      room_left = room_beside_pins(pin_totals, previous_end) - taken[taken.size - 1]
      places.push(pages)
      shares.push(taken)
    }

    proof placing_fills(places, shares)
    prove places[..index] == places_before and shares[..index] == shares_before
    prove every page: Int {
      pin_total(issue.pieces[..index + 1], page)
        == pin_total(issue.pieces[..index], page) + piece_pin_share(piece, page)
    }
  }

  Layout { places, shares }
}

// Places a piece in one run from `start`.
fn run_from(piece: Piece, start: Int) -> Placement {
  proved require start >= 1 and (piece.quarters != 8 or start % 2 == 0)
  proved require if piece.pin is some(pin) { pin == start }

  claim is_placed_properly(piece, result.pages, result.shares)
    and is_run_from(start, piece, result.pages, result.shares)
  claim if piece.pin is not none {
    every page: Int {
      share_on(result.pages, result.shares, page) == piece_pin_share(piece, page)
    }
  }

  pages = List.filled_by(piece.run_size(), at => start + at)
  var shares = List.filled(pages.size, whole_page)
  shares[pages.size - 1] = piece.run_share(pages.size - 1)
  prove every page in start..start + pages.size { pages[page - start] == page }
  Placement { pages, shares }
}

// This is 0 if nothing is pinned.
fn last_pinned_page(pieces: [Piece]) -> Size {
  claim every piece in pieces {
    every page: Int { 1 <= page <= result or piece_pin_share(piece, page) == 0 }
  }

  var last: Size = 0
  for piece in pieces {
    if piece.pin is some(pin) { last = max(last, pin + piece.run_size() - 1) }
  }

  last
}

// `pin_totals` has each page's `pin_total`, from page 1 to the last that has a pin.
spec fn listed_pin_total(pin_totals: [Int], page: Int) -> Int { pin_totals.get(page - 1) else 0 }

fn room_beside_pins(pin_totals: [Int], page: Int) -> Int {
  claim result == 4 - listed_pin_total(pin_totals, page)

  if page <= pin_totals.size { whole_page - pin_totals[page - 1] } else { whole_page }
}

// Gives an unpinned piece the earliest pages after `previous_end` that it can have.
fn flow(piece: Piece, previous_end: Size, pin_totals: [Int]) -> Placement {
  proved require piece.pin is none and every quarters in pin_totals { 0 <= quarters <= 4 }

  claim is_placed_properly(piece, result.pages, result.shares)
  claim fits_after(previous_end, pin_totals, result.pages, result.shares)
  claim takes_all_room(pin_totals, result.pages, result.shares)

  if piece.may_be_interrupted() {
    flow_around_pins(piece, previous_end, pin_totals)
  } else {
    run_from(piece, first_free_run(piece, previous_end, pin_totals))
  }
}

// An essay takes whatever room the pins leave on each page, until it has its length.
fn flow_around_pins(essay: Piece, previous_end: Size, pin_totals: [Int]) -> Placement {
  proved require essay.pin is none and essay.may_be_interrupted()
  proved require every quarters in pin_totals { 0 <= quarters <= 4 }

  claim is_placed_properly(essay, result.pages, result.shares)
  claim fits_after(previous_end, pin_totals, result.pages, result.shares)
  claim takes_all_room(pin_totals, result.pages, result.shares)

  var pages = List<Int>(), shares = List<Int>()
  pages.reserve(essay.run_size())
  shares.reserve(essay.run_size())

  var page: Int = previous_end, unplaced: Int = essay.quarters
  while unplaced > 0 {
    invariant shares.size == pages.size and page >= previous_end and is_rising(pages)
    invariant unplaced >= 0 and shares.sum() + unplaced == essay.quarters
    invariant every k, place in pages {
      previous_end < place <= page
        and 1 <= shares[k]
        and shares[k] + listed_pin_total(pin_totals, place) <= 4
    }

    invariant if unplaced > 0 and pages.size > 0 {
      shares[pages.size - 1] + listed_pin_total(pin_totals, pages[pages.size - 1]) >= 4
        and every skipped in pages[pages.size - 1] + 1..page + 1 {
          listed_pin_total(pin_totals, skipped) >= 4
        }
    }

    page += 1
    share = min(room_beside_pins(pin_totals, page), unplaced)
    if share > 0 {
      pages.push(page)
      shares.push(share)
      unplaced -= share
    }
  }

  Placement { pages, shares }
}

// Any other piece waits for a run in which the pins leave it all that it needs of each page.
// Returns the first page of the earliest such run.
fn first_free_run(piece: Piece, previous_end: Size, pin_totals: [Int]) -> Int {
  claim result > previous_end and (piece.quarters != 8 or result % 2 == 0)
  claim every page in result..result + piece.run_size() {
    piece.run_share(page - result) + listed_pin_total(pin_totals, page) <= 4
  }

  var start = next_start(piece, previous_end)
  loop {
    blocked = first_blocked_page(piece, start, pin_totals) else return start

    // A later run that still had that page would need at least as much of it.
    start = next_start(piece, blocked)
  }
}

// A double page has to lie open, so it skips a left-hand page.
fn next_start(piece: Piece, after: Int) -> Int {
  if piece.is_double_page() and not press.is_right_hand(after + 1) { after + 2 } else { after + 1 }
}

// Returns the first page on which the pins leave too little room for a run from `start`.
fn first_blocked_page(piece: Piece, start: Int, pin_totals: [Int]) -> Int? {
  for page in start..start + piece.run_size() {
    if room_beside_pins(pin_totals, page) < piece.run_share(page - start) { return page }
  }

  none
}

// It has only pages after `previous_end`, and only room that the pins leave.
spec fn fits_after(previous_end: Int, pin_totals: [Int], pages: [Int], shares: [Int]) -> Bool {
  shares.size == pages.size and every k, page in pages {
    page > previous_end and shares[k] + listed_pin_total(pin_totals, page) <= 4
  }
}

spec fn takes_all_room(pin_totals: [Int], pages: [Int], shares: [Int]) -> Bool {
  shares.size == pages.size and every k in 1..pages.size {
    shares[k - 1] + listed_pin_total(pin_totals, pages[k - 1]) >= 4
      and every page in pages[k - 1] + 1..pages[k] { listed_pin_total(pin_totals, page) >= 4 }
  }
}

// This is 1 if there are no pieces.
fn last_filled_page(places: [List<Int>]) -> Size {
  claim result >= 1 and every pages in places {
    every page in pages { page <= result }
  }

  claim result == 1 or any pages in places { pages.has(result) }

  var last = 1
  for pages in places {
    for page in pages { last = max(last, page) }
  }

  last
}

fn owners_of(places: [List<Int>], page_count: Size) -> List<Owners> {
  proved require every pages in places { is_rising(pages) }

  claim result.size == page_count and owners_match(result, places)

  var owners = List.filled(page_count, Owners {})
  for index, pages in places {
    for done, page in pages {
      invariant every i in 0..index {
        every place in places[i] {
          1 <= place <= page_count and owners[place - 1].indexes().has(i)
        }
      }

      invariant every at in 0..page_count {
        every k, i in owners[at].indexes() {
          (i < index or (i == index and done > 0 and at + 1 <= pages[done - 1]))
            and places[i].has(at + 1)
            and every j in 0..k { owners[at].indexes()[j] < i }
        }
      }

      owners[page - 1].add(index)
    }
  }

  owners
}

pub fn Plan.page_count(self) -> Size { @owners.size }

pub fn Plan.unfilled_quarters(self) -> Size {
  @page_count() * whole_page - @issue.pieces.sum(piece => Int(piece.quarters))
}

pub fn Plan.first_page(self, index: Size) -> Int { @places[index][0] }

pub fn Plan.last_page(self, index: Size) -> Int { @places[index][@places[index].size - 1] }

pub fn Plan.owners_on(self, page: Int) -> [Size] { @owners[page - 1].indexes() }

// Returns how many of a piece's pages come before this one.
pub fn Plan.pages_before(self, index: Size, page: Int) -> Size {
  @places[index].partition_point(other => other < page)
}

// In quarters, for a page that the piece is on.
pub fn Plan.share_of(self, index: Size, page: Int) -> Size {
  claim if @places[index].has(page) { result == share_on(@places[index], @shares[index], page) }

  @shares[index][@pages_before(index, page)]
}

// Returns what's on a page: the unpinned pieces in the editor's order, and then the pinned ads.
pub fn Plan.parts_on(self, page: Int) -> List<Part> {
  claim every index, pages in @places {
    pages.has(page) == any part in result { part.index == index }
  }

  claim every part in result {
    part.index < @places.size
      and part.quarters == share_on(@places[part.index], @shares[part.index], page)
  }

  claim every k in 1..result.size {
    is_listed_before(@issue.pieces, result[k - 1].index, result[k].index)
  }

  @owners_on(page)
    .sorted_by(index => @issue.pieces[index].pin is not none)
    .map(index => Part { index, quarters: @share_of(index, page) })
}

spec fn is_listed_before(pieces: [Piece], a: Int, b: Int) -> Bool {
  (flows_a, flows_b) = (pieces.get(a)?.pin is none, pieces.get(b)?.pin is none)
  if flows_a == flows_b { a < b } else { flows_a }
}

// In quarters.
pub fn Plan.room_on(self, page: Int) -> Size {
  require 1 <= page <= @owners.size

  claim result == 4 - filled_on(@places, @shares, page)

  proof sum_of_listed(
    @owners_on(page),
    @places.size,
    i => share_on(@places.get(i) else [], @shares.get(i) else [], page),
  )
  whole_page - @owners_on(page).sum(index => @share_of(index, page))
}

pub fn Plan.is_color_page(self, page: Int) -> Bool {
  @owners_on(page).any(index => @issue.pieces[index].is_color)
}

pub fn Plan.side_of(self, page: Int) -> press.Side {
  // This ties the bill to what src/paper.stet proves of an issue of this size.
  claim result == @issue.press.side_of(page, @owners.size)

  @issue.press.side_of(page, @page_count())
}

// Returns the index of each piece, in the order that a reader meets them. Those that start on one
// page are as `parts_on` lists them.
pub fn Plan.reading_order(self) -> List<Size> {
  List
    .filled_by(@places.size, index => Size(index))
    .sorted_by(index => (@first_page(index), @issue.pieces[index].pin is not none))
}

// Returns the index of the first piece that isn't pinned and is read after this one, or the number
// of pieces if there's none.
pub fn Plan.next_flowing(self, index: Size) -> Size {
  is_pinned = @issue.pieces[index].pin is not none
  for other, piece in @issue.pieces {
    is_later = if is_pinned { @first_page(other) > @first_page(index) } else { other > index }
    if piece.pin is none and is_later { return other }
  }

  @places.size
}
