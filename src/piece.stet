// One row of the editor's table: an essay, a poem or an advertisement.
import ./press

// No magazine comes near this. It's here so that a slip of the finger can't fill the memory.
pub const max_pages = 9999

// A page number that the editor gave.
pub type Pages = Int where 1 <= it <= max_pages

// In quarters of a page.
pub const whole_page = 4

// A length, in quarters of a page.
pub type Quarters = Int where 1 <= it <= max_pages * whole_page

// `other` is for the cover, the contents and the like.
pub type Kind = essay | poem | ad | other

// What an author or an advertiser was told about where a piece would be. The layout only tries to
// keep `back_cover`, but the editor is shown each one that's broken.
pub type Promise =
  | right_hand
  | left_hand
  | center_spread
  | back_cover
  | faces_editorial
  | uninterrupted
  | on_page(Pages)
  | by_page(Pages)

pub fn Promise.label(self) -> Text {
  match self {
    :right_hand => "right-hand page"
    :left_hand => "left-hand page"
    :center_spread => "center spread"
    :back_cover => "back cover"
    :faces_editorial => "faces editorial"
    :uninterrupted => "uninterrupted"
    :on_page(page) => "on page {page}"
    :by_page(page) => "by page {page}"
  }
}

// The form has one field for each kind of page number, so it would lose a second.
pub fn fit_the_form(promises: [Promise]) -> Bool {
  promises.count(promise => promise is :on_page(_)) <= 1
    and promises.count(promise => promise is :by_page(_)) <= 1
}

// None is there twice, so none is counted twice.
pub type Promises = List<Promise> where Set.of(it).size == it.size and fit_the_form(it)

pub data Piece {
  title: Text,
  kind: Kind,
  quarters: Quarters,
  is_color: Bool = false,
  // The page that a pinned advertisement starts on. Other pieces flow around it.
  pin: Pages? = none,
  promises: Promises = [],
}

pub fn Piece.is_double_page(self) -> Bool { @quarters == 2 * whole_page }

// How many pages it's on, if it's in one run.
pub fn Piece.run_size(self) -> Int { @quarters.ceil_div(whole_page) }

// How many quarters it has of the page at this position in such a run.
pub fn Piece.run_share(self, at: Int) -> Int { min(@quarters - at * whole_page, whole_page) }

// A reader can follow an essay past an advertisement, but anything else is kept in one run.
pub fn Piece.may_be_interrupted(self) -> Bool {
  @kind is :essay and @quarters >= whole_page and not @is_double_page()
}

// How many quarters of a page one piece's pin holds. Any fraction is on its last page.
pub spec fn piece_pin_share(piece: Piece, page: Int) -> Int {
  pin = piece.pin else return 0
  if page < pin { 0 } else { max(min(piece.quarters - (page - pin) * 4, 4), 0) }
}

// How many quarters of a page all these pieces' pins need together.
pub spec fn pin_total(pieces: [Piece], page: Int) -> Int {
  pieces.sum(piece => piece_pin_share(piece, page))
}

pub fn Piece.pin_share(self, page: Int) -> Int {
  claim result == piece_pin_share(self, page)

  pin = @pin else return 0
  if pin <= page < pin + @run_size() { @run_share(page - pin) } else { 0 }
}

// Returns the `pin_total` of each of `count` pages, starting with `first`.
pub fn pin_totals_from(pieces: [Piece], first: Pages, count: Size) -> List<Int> {
  claim result.size == count
  claim every at in 0..count { result[at] == pin_total(pieces, first + at) }

  var needed = List.filled(count, 0)
  for piece in pieces {
    pin = piece.pin else continue
    for page in max(pin, first)..min(pin + piece.run_size(), first + count) {
      needed[page - first] += piece.run_share(page - pin)
    }
  }

  needed
}

// Only an advertisement is pinned, and a double-page one only to a right-hand page.
pub fn Piece.has_valid_pin(self) -> Bool {
  page = @pin else return true
  @kind is :ad and (not @is_double_page() or press.is_right_hand(page))
}
